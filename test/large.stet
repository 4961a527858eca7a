// Checks and times a large heap, and a large number of tasks.

import onthefly { Runtime, TaskId }
import ../tests/helpers { advance, advance_to, collect, drop_new_list, grow_list, link_dropped }

const object_count = 20_000_000
const task_count = 1_000_000

fn timed(what: Str, count: Int, work: fn() fails onthefly.Refusal) {
  start = Clock.monotonic()
  work()
  nanoseconds = F64((Clock.monotonic() - start).micros()) * 1000.0 / F64(count)
  Console.print("{nanoseconds.to_fixed(1)} ns for each {what}")
}

fn long_list() {
  var runtime = Runtime(capacity: object_count, field_count: 2)
  id = runtime.start(2)
  timed("operation, as the heap grows", 3 * object_count, () => {
    for _ in 0..object_count { grow_list(edit runtime, id, :to_older) }
  })

  timed("object that's kept", object_count, () => collect(edit runtime))
  if runtime.object_count() != object_count { panic("part of the list was freed") }
  if runtime.longest_interruption(id) != 3 { panic("the interruption grew with the heap") }

  for variable in 0..2 { runtime.run(id, :clear(variable)) }
  timed("object that's freed", object_count, () => collect(edit runtime))
  if runtime.object_count() != 0 { panic("garbage was kept") }
}

// Recalls each object of a list that nothing holds. Then it drops the list again, and recalls all
// of it at once as the sweep is about to begin. Last, it drops the list as a ring, and recalls it
// once the sweep has freed the far end. Those two are the most that one step can have to do.
fn recalled_list() {
  var runtime = Runtime(capacity: object_count, field_count: 2)
  id = runtime.start(2)
  names = drop_new_list(edit runtime, id, object_count, :to_older)
  timed("recall", object_count, () => {
    for name in names { runtime.run(id, :recall(0, name)) }
  })

  runtime.run(id, :clear(0))
  advance_to(edit runtime, :quiet)
  timed("object that a recall saves from the sweep", object_count, () => {
    runtime.run(id, :recall(0, names[object_count - 1]))
  })

  collect(edit runtime)
  if runtime.object_count() != object_count { panic("part of the recalled list was freed") }

  link_dropped(edit runtime, id, from: names[0], to: names[object_count - 1])
  while advance(edit runtime) is not :freed(_) {}
  timed("object that a refused recall searches", object_count, () => {
    runtime.run(id, :recall(0, names[object_count - 2])) catch :gone(_) { return }
    panic("a ring that's gone was recalled")
  })

  if runtime.current_report()?.longest_search != object_count - 1 { panic("the search was missed") }
}

fn many_tasks() {
  var runtime = Runtime(capacity: task_count, field_count: 2)
  var ids = List<TaskId>()
  for number in 0..task_count {
    id = runtime.start(2)
    grow_list(edit runtime, id, :to_older)
    if number % 3 == 0 { runtime.sleep(id) }
    if number % 4 == 0 { runtime.end(id) }
    ids.push(id)
  }

  timed("task in a cycle", task_count, () => collect(edit runtime))
  if runtime.object_count() != task_count / 4 * 3 { panic("the wrong objects were freed") }
  if ids.any(id => runtime.longest_interruption(id) > 3) {
    panic("an interruption grew with the number of tasks")
  }
}

// No task takes a step, so the collector stands in for them all and every one is in the report.
fn many_stalled_tasks() {
  var runtime = Runtime(capacity: task_count, field_count: 2)
  runtime.set_patience(0)
  for number in 0..task_count {
    grow_list(edit runtime, runtime.start(2 + number % 3), :to_older)
  }

  timed("stalled task in a cycle", task_count, () => {
    if runtime.run_collector() is not none { panic("the collector waited") }
  })

  if runtime.object_count() != task_count { panic("a stalled task's object was freed") }
  timed("task in a report", task_count, () => {
    report = runtime.last_report() else panic("the cycle has no report")
    if report.holdups.size != task_count { panic("a task was left out of the report") }
    if report.holdups[0].task.number != 2 { panic("the wrong task came first") }
  })
}

fn main() {
  long_list()
  recalled_list()
  many_tasks()
  many_stalled_tasks()
}
