// What the tests and the scripts share. It isn't a .tests file, since a script can't import one.

import onthefly { CollectorStep, Object, Phase, Runtime, TaskId }

pub fn allocate(edit runtime: Runtime, id: TaskId, variable: Int) -> Object {
  runtime.run(id, :allocate(variable))
  runtime.object_in(id, variable) else panic("it was just allocated")
}

// Runs the collector to the end of a cycle, and lets each task run only when it's waited for.
pub fn collect(edit runtime: Runtime) {
  while runtime.run_collector() is some(awaited) { runtime.catch_up(awaited) }
}

// Takes one of the collector's steps. If that's a wait, the task that it waited for catches up.
pub fn advance(edit runtime: Runtime) -> CollectorStep {
  step = runtime.step_collector()
  if step is :waiting_for(awaited) { runtime.catch_up(awaited) }
  step
}

// Stops as soon as a phase is posted, before any task has seen it.
pub fn advance_to(edit runtime: Runtime, phase: Phase) {
  while advance(edit runtime) != :posted(phase) {}
}

// Steps only the collector, to the end of a cycle, and returns what it did.
pub fn collect_alone(edit runtime: Runtime) -> List<CollectorStep> {
  var steps = List<CollectorStep>()
  while steps.last() != :finished {
    if steps.size >= 1000 { panic("the collector never finished") }
    steps.push(runtime.step_collector())
  }

  steps
}

// Each task in the last finished report, with its waits and its steps of standing in.
pub fn last_holdups(runtime: Runtime) -> List<(TaskId, Int, Int)> {
  report = runtime.last_report() else panic("no cycle has finished")
  report.holdups.map(each => (each.task, Int(each.waits), Int(each.stand_ins)))
}
