// Each test is a schedule that would lose an object without one of the collector's rules.

import onthefly { Operation, Runtime, TaskId }
import ./helpers { advance_to, allocate, collect }

// Two tasks whose variable 0 holds the same object, and whose variable 1 is empty.
fn two_tasks() -> (Runtime, TaskId, TaskId) {
  var runtime = Runtime(capacity: 3, field_count: 1)
  ann = runtime.start(2)
  _ = allocate(edit runtime, ann, 0)
  bo = runtime.spawn(ann, argument: 0, variable_count: 2)
  (runtime, ann, bo)
}

const put: Operation = :store(object: 0, field: 0, from: 1)
const get: Operation = :load(into: 1, object: 0, field: 0)

test "a write marks what it overwrites, which a task that has answered may just have loaded" {
  var (runtime, ann, bo) = two_tasks()
  prize = allocate(edit runtime, ann, 1)
  runtime.run(ann, put)
  runtime.run(ann, :clear(1))
  advance_to(edit runtime, each(:marking, :tracing))
  runtime.catch_up(ann)
  runtime.run(ann, get)
  runtime.catch_up(bo)
  runtime.run(bo, put)
  collect(edit runtime)
  expect runtime.object_in(ann, 1) == prize and not runtime.is_freed(prize)
}

test "a strict write marks what it stores, which a write that's under way won't see" {
  var (runtime, ann, bo) = two_tasks()
  prize = allocate(edit runtime, bo, 1)
  advance_to(edit runtime, :settling)
  for id in [ann, bo] { runtime.catch_up(id) }
  cy = runtime.spawn(ann, argument: 0, variable_count: 2)

  // Ann has read the empty field when Bo puts the prize there and forgets it.
  runtime.begin(ann, put)
  runtime.run(bo, put)
  runtime.run(bo, :clear(1))
  advance_to(edit runtime, :marking)
  runtime.catch_up(cy)
  runtime.run(cy, get)
  collect(edit runtime)
  expect runtime.object_in(cy, 1) == prize and not runtime.is_freed(prize)
}

test "no task marks its variables while a write from before everyone recorded is under way" {
  var (runtime, ann, bo) = two_tasks()
  prize = allocate(edit runtime, bo, 1)
  advance_to(edit runtime, :recording)
  runtime.catch_up(ann)

  // Ann has read the empty field when Bo, who isn't recording yet, puts the prize there.
  runtime.begin(ann, put)
  runtime.run(bo, put)
  runtime.run(bo, :clear(1))

  // If Bo marked his variables now, he could load the prize just before Ann overwrote it unseen.
  for _ in 0..3 {
    _ = runtime.run_collector()
    runtime.catch_up(bo)
  }

  expect runtime.phase_of(bo) == :settling
  runtime.run(bo, get)
  collect(edit runtime)
  expect runtime.object_in(bo, 1) == prize and not runtime.is_freed(prize)
}

test "writes stay strict until every task has marked its variables" {
  var (runtime, ann, bo) = two_tasks()
  advance_to(edit runtime, :marking)
  runtime.catch_up(bo)
  expect runtime.run_collector() == ann and runtime.phase_of(bo).barrier == :strict
  runtime.catch_up(ann)
  _ = runtime.run_collector()
  runtime.catch_up(bo)
  expect runtime.phase_of(bo).barrier == :overwritten
}

test "a spawn marks its argument, since the child won't mark its variables in this cycle" {
  var (runtime, ann, _) = two_tasks()
  prize = allocate(edit runtime, ann, 1)
  advance_to(edit runtime, :marking)
  child = runtime.spawn(ann, argument: 1, variable_count: 1)
  runtime.end(ann)
  collect(edit runtime)
  expect runtime.object_in(child, 0) == prize and not runtime.is_freed(prize)
}
