import onthefly { Phase, Runtime }
import ./helpers { advance_to, allocate, collect, collect_alone, last_holdups }

test "the collector answers for a task that falls asleep, and keeps its objects" {
  var runtime = Runtime(capacity: 2, field_count: 1)
  id = runtime.start(2)
  kept = allocate(edit runtime, id, 1)
  advance_to(edit runtime, each(Phase.all))
  expect runtime.run_collector() == id
  runtime.sleep(id)
  for _ in 0..3 { expect runtime.run_collector() is none }
  expect not runtime.is_freed(kept)

  runtime.wake(id)
  expect runtime.status(id) == :ready and runtime.object_in(id, 1) == kept
}

test "a task that wakes while its variables are being marked does the rest itself" {
  var runtime = Runtime(capacity: 3, field_count: 1)
  id = runtime.start(3)
  for variable in 0..3 { _ = allocate(edit runtime, id, variable) }
  runtime.sleep(id)
  advance_to(edit runtime, :marking)
  done = each(0..=3)
  for _ in 0..done { expect runtime.step_collector() == :helped(id) }

  runtime.wake(id)
  expect runtime.begin(id, :assign(into: 0, from: 2)) fails :not_ready(:answering)
  runtime.catch_up(id)
  expect runtime.longest_interruption(id) == 3 - done + 1
  collect(edit runtime)
  expect runtime.object_count() == 3
}

test "a task can't dodge a handshake by sleeping only while the collector isn't looking" {
  var runtime = Runtime(capacity: 0, field_count: 1)
  id = runtime.start(1)
  advance_to(edit runtime, each(Phase.all))
  runtime.sleep(id)
  runtime.wake(id)
  expect runtime.sleep(id) fails :not_ready(:answering)
}

test "a task that ends isn't waited for, whatever it was doing" {
  var runtime = Runtime(capacity: 1, field_count: 1)
  id = runtime.start(1)
  _ = allocate(edit runtime, id, 0)
  advance_to(edit runtime, each(Phase.all))
  runtime.begin(id, :store(object: 0, field: 0, from: 0))
  for _ in 0..each(0..6) { runtime.step(id) }
  interruption = runtime.longest_interruption(id)

  runtime.end(id)
  for _ in 0..2 { expect runtime.run_collector() is none }
  expect runtime.object_count() == 0 and runtime.longest_interruption(id) == interruption
}

test "a relay of tasks that each start the next and end can't stall a cycle, or lose its baton" {
  var runtime = Runtime(capacity: 1, field_count: 1)
  var runner = runtime.start(1)
  baton = allocate(edit runtime, runner, 0)
  var cycles = 0
  for _ in 0..100 {
    if runtime.step_collector() == :finished { cycles += 1 }
    if runtime.is_collecting() and runtime.phase_of(runner) == runtime.posted_phase() { continue }
    next = runtime.spawn(runner, argument: 0, variable_count: 1)
    runtime.end(runner)
    runner = next
  }

  expect cycles >= 3
  expect runtime.object_in(runner, 0) == baton and not runtime.is_freed(baton)
}

test "a task that starts in any phase keeps what it allocates" {
  var runtime = Runtime(capacity: 2, field_count: 1)
  advance_to(edit runtime, each(Phase.all))
  id = runtime.start(2)
  for variable in 0..2 { _ = allocate(edit runtime, id, variable) }
  runtime.run(id, :store(object: 0, field: 0, from: 1))
  runtime.run(id, :clear(1))
  for _ in 0..2 { collect(edit runtime) }
  expect runtime.object_count() == 2
}

test "a task that's asleep or has ended does nothing" {
  var runtime = Runtime(capacity: 1, field_count: 1)
  id = runtime.start(1)
  expect runtime.wake(id) fails :not_asleep(:ready)
  expect runtime.spawn(id, argument: 1, variable_count: 1) fails :no_such_variable(1)

  runtime.sleep(id)
  runtime.catch_up(id)
  expect runtime.run(id, :allocate(0)) fails :not_ready(:asleep)
  expect runtime.spawn(id, argument: 0, variable_count: 1) fails :not_ready(:asleep)

  runtime.end(id)
  runtime.catch_up(id)
  expect runtime.run(id, :allocate(0)) fails :not_ready(:ended)
  expect runtime.wake(id) fails :not_asleep(:ended)
  expect runtime.object_count() == 0
}

test "a slow task decides whether a sleeper's variables are marked for it, but not its limit" {
  var runtime = Runtime(capacity: 0, field_count: 1)
  sleeper = runtime.start(1000)
  runtime.sleep(sleeper)
  has_slow_task = each(false, true)
  if has_slow_task { _ = runtime.start(0) }
  advance_to(edit runtime, :marking)
  for _ in 0..1001 { _ = runtime.step_collector() }

  runtime.wake(sleeper)
  runtime.catch_up(sleeper)
  expect runtime.longest_interruption(sleeper) == if has_slow_task { 1001 } else { 0 }
}

test "a million tasks that have ended add no step to a cycle" {
  var runtime = Runtime(capacity: 10, field_count: 1)
  runtime.set_patience(0)
  _ = allocate(edit runtime, runtime.start(1), 0)
  for _ in 0..each(0, 1_000_000) { runtime.end(runtime.start(1)) }
  expect collect_alone(edit runtime).size == 19
}

test "a task that ends during a handshake hides no other, and its record can still be read" {
  var runtime = Runtime(capacity: 10, field_count: 1)
  (a, b, c) = (runtime.start(1), runtime.start(1), runtime.start(1))
  collect(edit runtime)
  expect runtime.step_collector() == :posted(:recording)
  runtime.catch_up(c)
  runtime.end(b)
  expect runtime.run_collector() == a and runtime.posted_phase() == :recording
  runtime.end(a)
  expect runtime.run_collector() == c and runtime.posted_phase() == :settling
  expect runtime.status(b) == :ended and runtime.longest_interruption(b) == 2
  expect runtime.phase_of(b) == :quiet
  expect last_holdups(runtime) == [(a, 5, 0), (b, 5, 0), (c, 5, 0)]

  collect(edit runtime)
  expect last_holdups(runtime) == [(c, 5, 0), (a, 1, 0)]
}

test "a task that ends partway through a write stores nothing, but what it marked lasts a cycle" {
  (steps, has_stored, freed_in_each) =
    each((0, false, [1, 0]), (1, false, [1, 0]), (2, false, [0, 1]), (3, true, [0, 0]))
  var runtime = Runtime(capacity: 10, field_count: 1)
  a = runtime.start(2)
  _ = allocate(edit runtime, a, 0)
  y = allocate(edit runtime, a, 1)
  b = runtime.spawn(a, argument: 0, variable_count: 2)
  expect runtime.step_collector() == :posted(:recording)
  runtime.catch_up(a)
  runtime.begin(a, :store(object: 0, field: 0, from: 1))
  for _ in 0..steps { runtime.step(a) }
  runtime.end(a)

  runtime.run(b, :load(into: 1, object: 0, field: 0))
  expect runtime.object_in(b, 1) == if has_stored { y } else { none }
  for freed in freed_in_each {
    collect(edit runtime)
    expect runtime.last_report()?.freed == freed
  }

  expect runtime.is_freed(y) == not has_stored
}

test "tasks that end without answering take no step and aren't reported, even if ended twice" {
  var runtime = Runtime(capacity: 10, field_count: 1)
  ids = List.filled_by(1000, _ => runtime.start(1))
  expect runtime.step_collector() == :posted(:recording)
  for id in ids + ids { runtime.end(id) }
  expect 1 + collect_alone(edit runtime).size == 6
  expect last_holdups(runtime) == []
}
