const quiet = Notice { phase: :quiet, birth_mark: :even }
const recording = Notice { phase: :recording, birth_mark: :even }

fn Roster.answer(edit self, id: TaskId, edit heap: ObjectHeap) {
  while @task(id).owes_answer(@posted) { @step(id, edit heap) }
}

test "a handshake lasts until the last task has answered" {
  var heap = ObjectHeap(0, 1), roster = Roster(quiet)
  slow = roster.start(1)
  quick = roster.start(1)
  roster.post(recording)
  expect roster.check_next() == (quick, :awaited)

  roster.answer(quick, edit heap)
  expect roster.check_next() == (quick, :answered)
  expect roster.check_next() == (slow, :awaited)
  expect roster.task(slow).notice == quiet and not roster.have_all_answered()

  roster.answer(slow, edit heap)
  expect roster.check_next() == (slow, :answered)
  expect roster.have_all_answered()
}

test "a task that starts during a handshake isn't waited for" {
  var heap = ObjectHeap(0, 1), roster = Roster(quiet)
  first = roster.start(1)
  roster.post(recording)
  late = roster.start(1)
  roster.answer(first, edit heap)
  expect roster.check_next() == (first, :answered)
  expect roster.have_all_answered() and roster.task(late).notice == recording
}
