import onthefly { CollectorStep, CycleReport, Holdup, Phase, Runtime }
import ./helpers { advance_to, allocate, collect_alone, last_holdups }

fn with_patience(patience: Int) -> Runtime {
  var runtime = Runtime(capacity: 10, field_count: 1)
  runtime.set_patience(patience)
  runtime
}

fn take_steps(edit runtime: Runtime, count: Int) -> List<CollectorStep> {
  List.filled_by(count, _ => runtime.step_collector())
}

test "a patience starts as none, and can be read and changed" {
  var runtime = Runtime(capacity: 10, field_count: 1)
  expect runtime.patience() is none
  patience = each(0, 7, Int.max_value())
  runtime.set_patience(patience)
  expect runtime.patience() == patience
  runtime.set_patience(none)
  expect runtime.patience() is none
}

test "the collector alone finishes a cycle, and the task is ready throughout" {
  var runtime = with_patience(2)
  id = runtime.start(3)
  garbage = allocate(edit runtime, id, 0)
  kept = allocate(edit runtime, id, 0)
  while runtime.step_collector() != :finished { expect runtime.status(id) == :ready }

  expect runtime.is_freed(garbage) and not runtime.is_freed(kept)
  expect runtime.longest_interruption(id) == 0
  expect runtime.current_report() is none
  expect runtime.last_report() == CycleReport {
    number: 1,
    freed: 1,
    refused: 0,
    holdups: [Holdup { task: id, waits: 10, stand_ins: 8 }],
  }
}

test "waits from before a patience was set count toward it" {
  var runtime = Runtime(capacity: 1, field_count: 1)
  id = runtime.start(1)
  _ = allocate(edit runtime, id, 0)
  _ = take_steps(edit runtime, 1000)
  expect runtime.begin(id, :allocate(0)) fails :heap_full
  expect runtime.last_report() is none
  expect runtime.current_report() == CycleReport {
    number: 1,
    freed: 0,
    refused: 1,
    holdups: [Holdup { task: id, waits: 999, stand_ins: 0 }],
  }

  runtime.set_patience(5)
  expect runtime.step_collector() == :stood_in_for(id)
}

test "tasks share the patience of each handshake, and helping a sleeper takes none of it" {
  var runtime = with_patience(3)
  (a, b, c) = (runtime.start(1), runtime.start(1), runtime.start(1))
  runtime.sleep(c)
  steps = collect_alone(edit runtime)
  expect steps[1..10] == [
    :helped(c),
    :checked(c),
    :waiting_for(b),
    :waiting_for(b),
    :waiting_for(b),
    :stood_in_for(b),
    :checked(b),
    :stood_in_for(a),
    :checked(a),
  ]

  expect last_holdups(runtime) == [(b, 15, 6), (a, 0, 6)]

  runtime.set_patience(0)
  expect runtime.run_collector() is none
  expect runtime.last_report()?.number == 2 and last_holdups(runtime) == [(a, 0, 6), (b, 0, 6)]
}

test "standing in finishes a stalled write, one step at a time" {
  var runtime = with_patience(0)
  id = runtime.start(2)
  _ = allocate(edit runtime, id, 0)
  y = allocate(edit runtime, id, 1)
  expect take_steps(edit runtime, 2) == [:posted(:recording), :stood_in_for(id)]
  runtime.begin(id, :store(object: 0, field: 0, from: 1))
  advance_to(edit runtime, :settling)
  statuses = List.filled_by(4, _ => {
    expect runtime.step_collector() == :stood_in_for(id)
    runtime.status(id)
  })

  expect statuses == [:writing, :writing, :answering, :ready]
  _ = collect_alone(edit runtime)
  expect last_holdups(runtime) == [(id, 0, 10)]
  runtime.run(id, :load(into: 0, object: 0, field: 0))
  expect runtime.object_in(id, 0) == y and runtime.longest_interruption(id) == 0
}

test "a task with its variables half marked can allocate into any of them" {
  var runtime = with_patience(0)
  id = runtime.start(3)
  advance_to(edit runtime, :marking)
  expect take_steps(edit runtime, 2) == [:stood_in_for(id), :stood_in_for(id)]
  expect runtime.status(id) == :ready

  variable = each(0..3)
  runtime.begin(id, :allocate(variable))
  object = runtime.object_in(id, variable) else panic("it was just allocated")
  for _ in 0..2 { _ = collect_alone(edit runtime) }
  expect not runtime.is_freed(object)
}

test "a task with its variables half marked can write, spawn or sleep, and marks only the rest" {
  var runtime = with_patience(0)
  id = runtime.start(3)
  for variable in 0..3 { _ = allocate(edit runtime, id, variable) }
  advance_to(edit runtime, :marking)
  _ = take_steps(edit runtime, 2)
  match each(0..3) {
    0 => runtime.begin(id, :store(object: 0, field: 0, from: 2))
    1 => _ = runtime.spawn(id, argument: 2, variable_count: 1)
    else => {
      runtime.sleep(id)
      runtime.wake(id)
    }
  }

  runtime.catch_up(id)
  expect runtime.longest_interruption(id) == 2
  for _ in 0..2 { _ = collect_alone(edit runtime) }
  expect runtime.object_count() == 3
}

test "standing in goes on from where a task's answer got to" {
  var runtime = with_patience(0)
  id = runtime.start(5)
  advance_to(edit runtime, :marking)
  for _ in 0..3 { runtime.step(id) }
  for _ in 0..4 {
    expect runtime.status(id) == :answering
    expect runtime.step_collector() == :stood_in_for(id)
  }

  expect runtime.status(id) == :ready and runtime.longest_interruption(id) == 2
  expect runtime.phase_of(id) == :marking

  advance_to(edit runtime, :tracing)
  runtime.end(id)
  _ = collect_alone(edit runtime)
  expect last_holdups(runtime) == [(id, 0, 6)]
}

test "a run of the collector stops at each wait, and goes on through standing in" {
  var runtime = with_patience(2)
  id = runtime.start(1)
  for phase in [Phase.recording, :settling, :marking, :tracing, :quiet] {
    for _ in 0..2 {
      expect runtime.run_collector() == id and runtime.posted_phase() == phase
    }
  }

  expect runtime.run_collector() is none and last_holdups(runtime) == [(id, 10, 6)]
}

test "the collector waits again if its patience is raised, even partway through an answer" {
  var runtime = with_patience(1)
  id = runtime.start(3)
  advance_to(edit runtime, :marking)
  expect take_steps(edit runtime, 2) == [:waiting_for(id), :stood_in_for(id)]
  runtime.set_patience(2)
  expect take_steps(edit runtime, 2) == [:waiting_for(id), :stood_in_for(id)]
  runtime.set_patience(none)
  expect take_steps(edit runtime, 2) == [:waiting_for(id), :waiting_for(id)]
}
