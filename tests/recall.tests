import onthefly { Object, Phase, Refusal, Runtime, TaskId }
import ./helpers { advance, advance_to, allocate, collect, drop_new_list, grow_list }

// A task with two empty variables, and two objects that nothing holds. The older refers to the
// newer, and the sweep comes to the newer first.
fn dropped_pair_to_newer() -> (Runtime, TaskId, Object, Object) {
  var runtime = Runtime(capacity: 10, field_count: 1)
  id = runtime.start(2)
  names = drop_new_list(edit runtime, id, 2, :to_newer)
  (runtime, id, names[0], names[1])
}

// A task with one empty variable, and an object that nothing holds and that fills the heap.
fn full_of_garbage() -> (Runtime, TaskId, Object) {
  var runtime = Runtime(capacity: 1, field_count: 1)
  id = runtime.start(1)
  x = allocate(edit runtime, id, 0)
  runtime.run(id, :clear(0))
  (runtime, id, x)
}

fn sweep_until_freed(edit runtime: Runtime, object: Object) {
  advance_to(edit runtime, :quiet)
  while not runtime.is_freed(object) { _ = advance(edit runtime) }
}

test "a recalled object has its fields as they were left, and is kept" {
  var (runtime, id, x, y) = dropped_pair_to_newer()
  runtime.begin(id, :recall(into: 1, name: x))
  expect runtime.status(id) == :ready and runtime.object_in(id, 1) == x
  runtime.run(id, :load(into: 0, object: 1, field: 0))
  expect runtime.object_in(id, 0) == y and runtime.object_count() == 2
  collect(edit runtime)
  expect not runtime.is_freed(x) and not runtime.is_freed(y)
}

test "a task can recall another's object, and it's freed once that task drops it" {
  var runtime = Runtime(capacity: 10, field_count: 1)
  (a, b) = (runtime.start(1), runtime.start(1))
  x = allocate(edit runtime, a, 0)
  runtime.run(b, :recall(0, x))
  runtime.end(a)
  collect(edit runtime)
  expect runtime.last_report()?.freed == 0
  runtime.run(b, :clear(0))
  collect(edit runtime)
  expect runtime.is_freed(x)
}

test "a recall works on a full heap" {
  var (runtime, id, x) = full_of_garbage()
  expect runtime.begin(id, :allocate(0)) fails :heap_full
  runtime.begin(id, :recall(0, x))
  expect runtime.object_in(id, 0) == x
}

test "a freed object is gone though a newer one has its room, and other refusals come first" {
  var (runtime, id, x) = full_of_garbage()
  collect(edit runtime)
  expect runtime.begin(id, :recall(0, x)) fails :gone(x)
  y = allocate(edit runtime, id, 0)
  expect runtime.begin(id, :recall(0, x)) fails :gone(x)
  expect runtime.object_in(id, 0) == y
  expect runtime.begin(id, :recall(1, x)) fails :no_such_variable(1)

  expect runtime.step_collector() == :posted(:recording)
  expect runtime.begin(id, :recall(0, x)) fails :gone(x)
  expect runtime.status(id) == :answering
  expect runtime.begin(id, :recall(each(0, 1), x)) fails :not_ready(:answering)
  expect runtime.current_report()?.refused == 0
  expect "{Refusal.gone(x)}" == "object 1 is gone"
}

test "a task answers after a recall, and the cycle frees only what wasn't recalled" {
  var runtime = Runtime(capacity: 10, field_count: 1)
  id = runtime.start(1)
  (x, y) = (allocate(edit runtime, id, 0), allocate(edit runtime, id, 0))
  runtime.run(id, :clear(0))
  expect runtime.step_collector() == :posted(:recording)
  runtime.begin(id, :recall(0, x))
  expect runtime.status(id) == :answering
  collect(edit runtime)
  expect runtime.is_freed(y) and not runtime.is_freed(x)
  expect runtime.longest_interruption(id) == 2
}

test "a recall keeps what the object leads to, even if the task has marked its variables" {
  var (runtime, id, x, y) = dropped_pair_to_newer()
  advance_to(edit runtime, each(:recording, :settling, :marking, :tracing))
  if each(false, true) { runtime.catch_up(id) }
  runtime.begin(id, :recall(0, x))
  expect runtime.status(id) != :writing
  collect(edit runtime)
  runtime.run(id, :load(into: 1, object: 0, field: 0))
  expect runtime.object_in(id, 1) == y and runtime.object_count() == 2
}

test "a recall into a variable that doesn't exist keeps nothing alive" {
  var (runtime, id, x, _) = dropped_pair_to_newer()
  advance_to(edit runtime, each(Phase.all))
  expect runtime.begin(id, :recall(2, x)) fails :no_such_variable(2)
  collect(edit runtime)
  expect runtime.object_count() == 0
}

test "an object is gone once the sweep has freed what it refers to, even if that room is reused" {
  var (runtime, id, x, y) = dropped_pair_to_newer()
  sweep_until_freed(edit runtime, y)
  held = if each(false, true) { allocate(edit runtime, id, 0) } else { none }
  expect not runtime.is_freed(x)
  expect runtime.begin(id, :recall(0, x)) fails :gone(x)
  expect runtime.object_in(id, 0) == held
  collect(edit runtime)
  expect runtime.is_freed(x)
}

test "an object that's waiting to be swept can be recalled, with all that it leads to" {
  var (runtime, id, x, y) = dropped_pair_to_newer()
  unrelated = allocate(edit runtime, id, 0)
  runtime.run(id, :clear(0))
  if each(false, true) {
    sweep_until_freed(edit runtime, unrelated)
  } else {
    advance_to(edit runtime, :quiet)
  }

  runtime.begin(id, :recall(0, x))
  expect runtime.status(id) != :writing

  // Writes aren't recorded any more, so nothing could find the second object after this.
  runtime.run(id, :load(into: 1, object: 0, field: 0))
  runtime.run(id, :store(object: 0, field: 0, from: 0))
  collect(edit runtime)
  expect runtime.object_in(id, 1) == y and runtime.object_count() == 2
}

test "during the sweep, a recall doesn't keep what leads to the object" {
  var (runtime, id, x, y) = dropped_pair_to_newer()
  advance_to(edit runtime, :quiet)
  runtime.run(id, :recall(0, y))
  collect(edit runtime)
  expect runtime.is_freed(x) and not runtime.is_freed(y)
}

test "during the sweep, an object can be recalled if it refers to one that was kept" {
  var (runtime, id, x, y) = dropped_pair_to_newer()
  runtime.run(id, :recall(1, y))
  unrelated = allocate(edit runtime, id, 0)
  runtime.run(id, :clear(0))
  sweep_until_freed(edit runtime, unrelated)
  runtime.run(id, :recall(0, x))
  collect(edit runtime)
  expect runtime.object_count() == 2
}

test "a ring can be recalled until the sweep frees part of it, and then none of it can" {
  var runtime = Runtime(capacity: 10, field_count: 2)
  id = runtime.start(2)
  ring = List.filled_by(4, _ => allocate(edit runtime, id, 0))
  for at, object in ring {
    runtime.run(id, :recall(0, object))
    runtime.run(id, :recall(1, ring[(at + 1) % ring.size]))
    runtime.run(id, :store(object: 0, field: at % 2, from: 1))
  }

  for variable in 0..2 { runtime.run(id, :clear(variable)) }
  is_in_time = each(false, true)
  if is_in_time {
    advance_to(edit runtime, :quiet)
    runtime.run(id, :recall(0, each(ring)))
  } else {
    sweep_until_freed(edit runtime, ring[3])
    for object in ring {
      expect runtime.run(id, :recall(0, object)) fails :gone(object)
    }
  }

  collect(edit runtime)
  expect runtime.object_count() == if is_in_time { ring.size } else { 0 }
}

test "a report gives the most objects that one recall saved from the sweep" {
  var runtime = Runtime(capacity: 1000, field_count: 1)
  id = runtime.start(2)
  names = drop_new_list(edit runtime, id, 1000, :to_newer)
  advance_to(edit runtime, :quiet)
  expect runtime.current_report()?.longest_search == 0
  for (at, longest) in [(700, 300), (0, 700), (0, 700)] {
    runtime.run(id, :recall(0, names[at]))
    expect runtime.current_report()?.longest_search == longest
  }

  collect(edit runtime)
  expect runtime.last_report()?.freed == 0 and runtime.last_report()?.longest_search == 700
  expect runtime.longest_interruption(id) == 3
  collect(edit runtime)
  expect runtime.last_report()?.longest_search == 0
}

test "a refused recall's search is reported too, and only in its own cycle" {
  var runtime = Runtime(capacity: 1000, field_count: 1)
  id = runtime.start(2)
  names = drop_new_list(edit runtime, id, 1000, :to_newer)
  (oldest, newest) = (names[0], names[999])
  sweep_until_freed(edit runtime, newest)
  expect runtime.run(id, :recall(0, newest)) fails :gone(newest)
  expect runtime.current_report()?.longest_search == 0
  expect runtime.run(id, :recall(0, oldest)) fails :gone(oldest)
  collect(edit runtime)
  expect runtime.last_report()?.longest_search == 999

  advance_to(edit runtime, :quiet)
  expect runtime.run(id, :recall(2, oldest)) fails :no_such_variable(2)
  expect runtime.run(id, :recall(0, oldest)) fails :gone(oldest)
  expect runtime.current_report()?.longest_search == 0
}

test "a refusal doesn't count against what the object leads to, or what later takes its room" {
  var runtime = Runtime(capacity: 3, field_count: 2)
  id = runtime.start(3)
  names = List.filled_by(3, variable => allocate(edit runtime, id, variable))
  (w, x, y) = (names[0], names[1], names[2])
  runtime.run(id, :store(object: 1, field: 0, from: 0))
  runtime.run(id, :store(object: 1, field: 1, from: 2))
  for variable in 0..3 { runtime.run(id, :clear(variable)) }
  sweep_until_freed(edit runtime, y)
  expect runtime.object_count() == 2
  for _ in 0..2 { expect runtime.run(id, :recall(0, x)) fails :gone(x) }
  runtime.run(id, :recall(0, w))
  collect(edit runtime)
  expect runtime.last_report()?.freed == 2 and runtime.is_freed(x) and not runtime.is_freed(w)

  newer = [allocate(edit runtime, id, 1), allocate(edit runtime, id, 2)]
  for variable in [1, 2] { runtime.run(id, :clear(variable)) }
  advance_to(edit runtime, :quiet)
  for name in newer {
    runtime.run(id, :recall(1, name))
    expect runtime.object_in(id, 1) == name
  }
}

fn freed_and_searched(runtime: Runtime) -> (Int, Int) {
  report = runtime.last_report() else panic("no cycle has finished")
  (report.freed, report.longest_search)
}

test "a search counts an object once however it's reached, and there's none until tracing ends" {
  (phase, searched) = each((Phase.quiet, 4), (Phase.tracing, 0))
  var runtime = Runtime(capacity: 10, field_count: 2)
  id = runtime.start(4)
  names = List.filled_by(4, variable => allocate(edit runtime, id, variable))
  (w, x, y, z) = (0, 1, 2, 3)
  for (object, field, from) in [(w, 0, x), (w, 1, y), (x, 0, z), (y, 0, z), (z, 0, w)] {
    runtime.run(id, :store(object, field, from))
  }

  for variable in 0..4 { runtime.run(id, :clear(variable)) }
  advance_to(edit runtime, phase)
  runtime.run(id, :recall(0, names[w]))
  runtime.run(id, :clear(0))
  collect(edit runtime)
  expect freed_and_searched(runtime) == (0, searched)
  collect(edit runtime)
  expect freed_and_searched(runtime) == (4, 0)
}

test "a search finds a freed object that's near before it follows a long list" {
  var runtime = Runtime(capacity: 102, field_count: 2)
  id = runtime.start(3)
  for _ in 0..100 { grow_list(edit runtime, id, :to_older) }
  newest = runtime.object_in(id, 0) else panic("the list is empty")
  (x, y) = (allocate(edit runtime, id, 1), allocate(edit runtime, id, 2))
  field_of_y = each(0, 1)
  runtime.run(id, :store(object: 1, field: 1 - field_of_y, from: 0))
  runtime.run(id, :store(object: 1, field: field_of_y, from: 2))
  for variable in 0..3 { runtime.run(id, :clear(variable)) }
  sweep_until_freed(edit runtime, y)
  expect runtime.object_count() == 101

  expect runtime.run(id, :recall(0, x)) fails :gone(x)
  expect runtime.current_report()?.longest_search == 1
  runtime.run(id, :recall(0, newest))
  expect runtime.current_report()?.longest_search == 100
  collect(edit runtime)
  expect freed_and_searched(runtime) == (2, 100) and runtime.is_freed(x)
}
