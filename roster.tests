const quiet = Notice { phase: :quiet, birth_mark: :even }
const recording = Notice { phase: :recording, birth_mark: :even }

fn Roster.answer(edit self, id: TaskId, edit heap: ObjectHeap) {
  while @task(id).owes_answer(@posted) { @step(id, edit heap) }
}

fn Roster.expect_handshake_with(edit self, ids: [TaskId], edit heap: ObjectHeap) {
  for id in reverse ids {
    expect @check_next(edit heap, may_wait: true) == (id, :awaited)
    @answer(id, edit heap)
    expect @check_next(edit heap, may_wait: true) == (id, :answered)
  }

  expect @have_all_answered()
}

test "a handshake lasts until the last task has answered" {
  var heap = ObjectHeap(0, 1), roster = Roster(quiet)
  slow = roster.start(1)
  quick = roster.start(1)
  roster.post(recording)
  expect roster.check_next(edit heap, may_wait: true) == (quick, :awaited)

  roster.answer(quick, edit heap)
  expect roster.check_next(edit heap, may_wait: true) == (quick, :answered)
  expect roster.check_next(edit heap, may_wait: true) == (slow, :awaited)
  expect roster.task(slow).notice == quiet and not roster.have_all_answered()

  roster.answer(slow, edit heap)
  expect roster.check_next(edit heap, may_wait: true) == (slow, :answered)
  expect roster.have_all_answered()
}

test "a task that starts during a handshake isn't waited for" {
  var heap = ObjectHeap(0, 1), roster = Roster(quiet)
  first = roster.start(1)
  roster.post(recording)
  late = roster.start(1)
  roster.answer(first, edit heap)
  expect roster.check_next(edit heap, may_wait: true) == (first, :answered)
  expect roster.have_all_answered() and roster.task(late).notice == recording
}

test "an ended task isn't looked at, and no other task is skipped for it" {
  var heap = ObjectHeap(0, 1), roster = Roster(quiet)
  ids = List.filled_by(5, _ => roster.start(1))
  gone = [each(ids), each(ids), each(ids)]
  ended_before_post = each(0..=3)
  for id in gone[..ended_before_post] { roster.end(id) }
  roster.post(recording)
  late = roster.start(1)
  for id in gone[ended_before_post..] { roster.end(id) }

  left = ids.filter(id => not gone.has(id))
  roster.expect_handshake_with(left, edit heap)
  roster.post(quiet)
  roster.expect_handshake_with(left + [late], edit heap)
}
