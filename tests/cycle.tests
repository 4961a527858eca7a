import onthefly { CollectorStep, Phase, Runtime }
import ./helpers { advance_to, allocate, collect, grow_list }

test "a cycle has five handshakes, and frees only the garbage" {
  var runtime = Runtime(capacity: 4, field_count: 1)
  id = runtime.start(1)
  garbage = allocate(edit runtime, id, 0)
  kept = allocate(edit runtime, id, 0)

  var steps = List<CollectorStep>()
  while steps.last() != :finished {
    steps.push(runtime.step_collector())
    runtime.catch_up(id)
  }

  expect steps == [
    :posted(:recording),
    :checked(id),
    :posted(:settling),
    :checked(id),
    :posted(:marking),
    :checked(id),
    :posted(:tracing),
    :checked(id),
    :traced,
    :posted(:quiet),
    :checked(id),
    :passed_over,
    :freed(garbage),
    :finished,
  ]

  expect runtime.is_freed(garbage) and not runtime.is_freed(kept)
  expect runtime.object_count() == 1 and not runtime.is_collecting()
}

test "a runtime with no tasks finishes its cycles" {
  var runtime = Runtime(capacity: 0, field_count: 1)
  expect runtime.run_collector() is none and runtime.run_collector() is none
}

test "a slow task holds up the collector, but not another task" {
  var runtime = Runtime(capacity: 100, field_count: 1)
  slow = runtime.start(1)
  busy = runtime.start(2)
  phase = each(Phase.all)
  advance_to(edit runtime, phase)

  for _ in 0..50 {
    grow_list(edit runtime, busy, :to_older)
    expect runtime.run_collector() == slow
  }

  expect runtime.posted_phase() == phase and runtime.phase_of(busy) == phase
  expect runtime.phase_of(slow) != phase
  collect(edit runtime)
  expect runtime.object_count() == 50
}

test "an interruption doesn't depend on the heap or on other tasks" {
  var runtime = Runtime(capacity: 1000, field_count: 1)
  small = runtime.start(2)
  large = runtime.start(40)
  bare = runtime.start(0)
  for _ in 0..each(0, 1000) { grow_list(edit runtime, small, :to_older) }
  expect runtime.longest_interruption(small) == 0
  for _ in 0..2 { collect(edit runtime) }
  expect [small, large, bare].map(id => runtime.longest_interruption(id)) == [3, 41, 1]
}

test "a task runs an operation between any two answers, however eager the collector is" {
  var runtime = Runtime(capacity: 1, field_count: 1)
  id = runtime.start(3)
  for _ in 0..20 {
    runtime.begin(id, :clear(0))
    for _ in 0..4 {
      _ = runtime.run_collector()
      if runtime.status(id) != :ready { runtime.step(id) }
    }

    expect runtime.status(id) == :ready
  }
}

test "a task that only retries on a full heap lets the collector make room" {
  var runtime = Runtime(capacity: 2, field_count: 1)
  id = runtime.start(1)
  first = allocate(edit runtime, id, 0)
  _ = allocate(edit runtime, id, 0)
  for _ in 0..5 {
    expect runtime.run_collector() == id
    expect runtime.run(id, :allocate(0)) fails :heap_full
    expect runtime.status(id) == :ready
  }

  expect runtime.run_collector() is none
  third = allocate(edit runtime, id, 0)
  expect third != first and runtime.is_freed(first) and not runtime.is_freed(third)
}

test "`run` first finishes the write and the answer that its task was in the middle of" {
  var runtime = Runtime(capacity: 1, field_count: 1)
  id = runtime.start(2)
  object = allocate(edit runtime, id, 0)
  phase = each(Phase.all)
  advance_to(edit runtime, phase)
  runtime.begin(id, :store(object: 0, field: 0, from: 0))
  for _ in 0..each(0..7) { runtime.step(id) }

  runtime.run(id, :load(into: 1, object: 0, field: 0))
  expect runtime.object_in(id, 1) == object
  expect runtime.status(id) == :ready and runtime.phase_of(id) == phase
}

test "every task can be answering at once, and then any of them can go on without the rest" {
  var runtime = Runtime(capacity: 1, field_count: 1)
  ids = List.filled_by(3, _ => runtime.start(2))
  advance_to(edit runtime, each(Phase.all))
  for id in ids { runtime.begin(id, :clear(0)) }
  expect ids.all(id => runtime.status(id) == :answering)

  first = ids[each(0..3)]
  for _ in 0..3 { runtime.step(first) }
  expect runtime.begin(first, :allocate(0)) succeeds
  expect ids.count(id => runtime.status(id) == :answering) == 2
}
