import onthefly { Operation, Runtime, TaskId }
import ./helpers { allocate }

fn refusal_text(edit runtime: Runtime, id: TaskId, operation: Operation) -> Text? {
  runtime.run(id, operation) catch refusal { return "{refusal}" }
  none
}

test "each refusal says what was wrong" {
  var runtime = Runtime(capacity: 1, field_count: 1)
  id = runtime.start(2)
  _ = allocate(edit runtime, id, 0)
  expect refusal_text(edit runtime, id, :allocate(1)) == "the heap is at its capacity"
  expect refusal_text(edit runtime, id, :clear(2)) == "the task has no variable 2"
  expect refusal_text(edit runtime, id, :load(into: 1, object: 0, field: 1))
    == "objects have no field 1"
  expect refusal_text(edit runtime, id, :load(into: 1, object: 1, field: 0))
    == "variable 1 holds no object"

  var waking = ""
  runtime.wake(id) catch refusal { waking = "{refusal}" }
  expect waking == "the task's status is ready, and not asleep"

  runtime.sleep(id)
  expect refusal_text(edit runtime, id, :clear(0)) == "the task's status is asleep, and not ready"
}

test "a sleeping task's variables can be read, but not one that it lacks or has dropped by ending" {
  var runtime = Runtime(capacity: 10, field_count: 1)
  id = runtime.start(2)
  runtime.run(id, :allocate(0))
  runtime.sleep(id)
  expect runtime.object_in(id, 0)?.number == 1 and runtime.object_in(id, 1) is none
  expect runtime.object_in(id, 2) fails :no_such_variable(2)
  expect runtime.object_in(id, -1) fails :no_such_variable(-1)

  runtime.end(id)
  expect runtime.object_in(id, 0) fails :no_such_variable(0)
}

test "a task whose spawn is refused still notices a handshake, and can spawn once it has answered" {
  var runtime = Runtime(capacity: 10, field_count: 1)
  id = runtime.start(1)
  expect runtime.step_collector() == :posted(:recording)
  expect runtime.spawn(id, argument: 1, variable_count: 1) fails :no_such_variable(1)
  expect runtime.status(id) == :answering
  expect runtime.spawn(id, argument: 0, variable_count: 1) fails :not_ready(:answering)

  runtime.step(id)
  child = runtime.spawn(id, argument: 0, variable_count: 1)
  expect "{child}" == "task 1" and runtime.phase_of(child) == :recording
  expect runtime.object_in(child, 0) is none
}
