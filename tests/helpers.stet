// What the tests and the scripts share. It isn't a .tests file, since a script can't import one.

import onthefly { CollectorStep, Object, Phase, Runtime, TaskId }

pub fn allocate(edit runtime: Runtime, id: TaskId, variable: Int) -> Object {
  runtime.run(id, :allocate(variable))
  runtime.object_in(id, variable) else panic("it was just allocated")
}

// Runs the collector to the end of a cycle, and lets each task run only when it's waited for.
pub fn collect(edit runtime: Runtime) {
  while runtime.run_collector() is some(awaited) { runtime.catch_up(awaited) }
}

// Takes one of the collector's steps. If that's a wait, the task that it waited for catches up.
pub fn advance(edit runtime: Runtime) -> CollectorStep {
  step = runtime.step_collector()
  if step is :waiting_for(awaited) { runtime.catch_up(awaited) }
  step
}

// Stops as soon as a phase is posted, before any task has seen it.
pub fn advance_to(edit runtime: Runtime, phase: Phase) {
  while advance(edit runtime) != :posted(phase) {}
}

// Steps only the collector, to the end of a cycle, and returns what it did.
pub fn collect_alone(edit runtime: Runtime) -> List<CollectorStep> {
  var steps = List<CollectorStep>()
  while steps.last() != :finished {
    if steps.size >= 1000 { panic("the collector never finished") }
    steps.push(runtime.step_collector())
  }

  steps
}

// Each task in the last finished report, with its waits and its steps of standing in.
pub fn last_holdups(runtime: Runtime) -> List<(TaskId, Int, Int)> {
  report = runtime.last_report() else panic("no cycle has finished")
  report.holdups.map(each => (each.task, Int(each.waits), Int(each.stand_ins)))
}

// Which of its neighbors in a list each object holds in field 0. With `to_both`, that's the newer
// one, and field 1 holds the older.
pub type Links = to_older | to_newer | to_both

// Adds an object to a list. The variable `newest` holds the list's newest object, or nothing if the
// list is empty. That variable and the next both end up holding the new one.
pub fn grow_list(edit runtime: Runtime, id: TaskId, links: Links, newest: Int = 0) {
  added = newest + 1
  runtime.run(id, :allocate(into: added))
  if links != :to_older and runtime.object_in(id, newest) is not none {
    runtime.run(id, :store(object: newest, field: 0, from: added))
  }

  if links != :to_newer {
    runtime.run(id, :store(object: added, field: Int(links == :to_both), from: newest))
  }

  runtime.run(id, :assign(into: newest, from: added))
}

// Makes a list that nothing holds, and returns its objects, oldest first. It leaves empty the two
// variables that `grow_list` uses.
pub fn drop_new_list(
  edit runtime: Runtime,
  id: TaskId,
  length: Int,
  links: Links,
  newest: Int = 0,
) -> List<Object> {
  var names = List<Object>()
  for _ in 0..length {
    grow_list(edit runtime, id, links, newest)
    names.push(runtime.object_in(id, newest) else panic("it was just allocated"))
  }

  for variable in [newest, newest + 1] { runtime.run(id, :clear(variable)) }
  names
}

// Stores one object in field 0 of another, and leaves variables 0 and 1 empty.
pub fn link_dropped(edit runtime: Runtime, id: TaskId, from: Object, to: Object) {
  runtime.run(id, :recall(0, from))
  runtime.run(id, :recall(1, to))
  runtime.run(id, :store(object: 0, field: 0, from: 1))
  for variable in 0..2 { runtime.run(id, :clear(variable)) }
}
