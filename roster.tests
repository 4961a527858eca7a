const quiet = Notice { phase: :quiet, birth_mark: :even }
const recording = Notice { phase: :recording, birth_mark: :even }

fn Roster.answer(edit self, id: TaskId, edit heap: ObjectHeap) {
  while @task(id).owes_answer(@posted) { @step(id, edit heap) }
}

test "a handshake lasts until the last task has answered" {
  var heap = ObjectHeap(0, 1), roster = Roster(quiet)
  slow = roster.start(1)
  quick = roster.start(1)
  roster.post(recording)
  expect roster.check_next(edit heap, may_wait: true) == (quick, :awaited)

  roster.answer(quick, edit heap)
  expect roster.check_next(edit heap, may_wait: true) == (quick, :answered)
  expect roster.check_next(edit heap, may_wait: true) == (slow, :awaited)
  expect roster.task(slow).notice == quiet and not roster.have_all_answered()

  roster.answer(slow, edit heap)
  expect roster.check_next(edit heap, may_wait: true) == (slow, :answered)
  expect roster.have_all_answered()
}

test "a task that starts during a handshake isn't waited for" {
  var heap = ObjectHeap(0, 1), roster = Roster(quiet)
  first = roster.start(1)
  roster.post(recording)
  late = roster.start(1)
  roster.answer(first, edit heap)
  expect roster.check_next(edit heap, may_wait: true) == (first, :answered)
  expect roster.have_all_answered() and roster.task(late).notice == recording
}

test "an ended task is looked at once more, and no other task is skipped for it" {
  var heap = ObjectHeap(0, 1), roster = Roster(quiet)
  ids = List.filled_by(3, _ => roster.start(1))
  gone = ids[each(0..3)]
  roster.post(recording)
  late = roster.start(1)
  roster.end(gone)
  for id in reverse ids {
    if id != gone {
      expect roster.check_next(edit heap, may_wait: true) == (id, :awaited)
    }

    roster.answer(id, edit heap)
    expect roster.check_next(edit heap, may_wait: true) == (id, :answered)
  }

  expect roster.have_all_answered()
  expect Set.of(roster.members) == Set.of(ids.filter(id => id != gone) + [late])
}
