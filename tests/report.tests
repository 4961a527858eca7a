import onthefly { CycleReport, Runtime }
import ./helpers { advance_to, allocate, collect, last_holdups }

fn refusals(report: CycleReport) -> (Int, Int) { (report.refused_before, report.refused) }

test "a report begins with its cycle's first step, and the last one stays until the next ends" {
  var runtime = Runtime(capacity: 10, field_count: 1)
  expect runtime.current_report() is none and runtime.last_report() is none
  for number in 1..=3 {
    earlier = runtime.last_report()
    blank = CycleReport { number, freed: 0, refused: 0, holdups: [] }
    while runtime.step_collector() != :finished {
      expect runtime.current_report() == blank and runtime.last_report() == earlier
    }

    expect runtime.current_report() is none and runtime.last_report() == blank
  }
}

test "`refused` counts only the refusals for a full heap that came while its cycle was under way" {
  var runtime = Runtime(capacity: 1, field_count: 1)
  id = runtime.start(1)
  _ = allocate(edit runtime, id, 0)
  expect runtime.run(id, :allocate(0)) fails :heap_full

  advance_to(edit runtime, :recording)
  expect runtime.begin(id, :allocate(0)) fails :heap_full
  expect runtime.begin(id, :allocate(0)) fails :not_ready(:answering)
  expect runtime.run(id, :allocate(1)) fails :no_such_variable(1)
  advance_to(edit runtime, :quiet)
  expect runtime.run(id, :allocate(0)) fails :heap_full
  collect(edit runtime)

  expect runtime.run(id, :allocate(0)) fails :heap_full
  expect runtime.last_report()?.refused == 2
  collect(edit runtime)
  expect runtime.last_report()?.refused == 0
}

test "the largest sum comes first, whichever count it's made of, and then the first to start" {
  var runtime = Runtime(capacity: 0, field_count: 1)
  runtime.set_patience(1)
  ids = [1, 9, 1, 6, 2].map(variable_count => runtime.start(variable_count))
  while runtime.run_collector() is not none {}
  expect last_holdups(runtime)
    == [(ids[1], 0, 14), (ids[4], 5, 7), (ids[3], 0, 11), (ids[0], 0, 6), (ids[2], 0, 6)]
}

test "a report counts the refusals from before its cycle separately, and no later one does" {
  var runtime = Runtime(capacity: 1, field_count: 1)
  id = runtime.start(1)
  _ = allocate(edit runtime, id, 0)
  for _ in 0..2 { expect runtime.run(id, :allocate(0)) fails :heap_full }
  expect runtime.step_collector() == :posted(:recording)
  expect runtime.run(id, :allocate(0)) fails :heap_full
  expect runtime.current_report().map(refusals) == (2, 1)
  collect(edit runtime)
  expect runtime.last_report().map(refusals) == (2, 1)
  collect(edit runtime)
  expect runtime.last_report().map(refusals) == (0, 0)
}

test "a caller who collects whenever the heap is full finds each refusal in a report" {
  var runtime = Runtime(capacity: 100, field_count: 1)
  id = runtime.start(1)
  for _ in 0..100_000 {
    runtime.run(id, :allocate(0)) catch :heap_full {
      collect(edit runtime)
      expect runtime.last_report().map(refusals) == (1, 0)
    }
  }

  expect runtime.last_report()?.number == 999
}
