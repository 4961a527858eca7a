// Checks that tasks which have ended cost the others nothing, in steps or in time.

import onthefly { Runtime }

// Returns how many steps each cycle took.
fn work_beside(short_lived_per_tick: Int) -> List<Int> {
  var runtime = Runtime(capacity: 1000, field_count: 1), cycles = List<Int>(), steps = 0
  runtime.set_patience(0)
  worker = runtime.start(1)
  for tick in 0..5_000_000 {
    steps += 1
    if runtime.step_collector() == :finished { cycles.push(replace(edit steps, 0)) }
    for _ in 0..short_lived_per_tick { runtime.end(runtime.start(1)) }
    if tick % 100 == 0 {
      runtime.run(worker, :allocate(0)) catch :heap_full { panic("the worker was starved") }
    } else {
      runtime.catch_up(worker)
    }
  }

  cycles
}

// This takes under a second, and would take hours if either loop looked at every task each time.
fn time_a_million_ended(is_oldest_first: Bool) {
  var runtime = Runtime(capacity: 0, field_count: 1)
  var ids = List.filled_by(1_000_002, _ => runtime.start(1))
  runtime.set_patience(0)
  if not is_oldest_first { ids.reverse() }

  deadline = Clock.monotonic() + 10s
  for id in ids[1..ids.size - 1] {
    runtime.end(id)
    if Clock.monotonic() > deadline { panic("ending a task took longer with more tasks") }
  }

  for _ in 0..1_000_000 {
    _ = runtime.run_collector()
    if Clock.monotonic() > deadline { panic("ended tasks slowed the handshakes") }
  }
}

fn main() {
  cycles = work_beside(short_lived_per_tick: 0)
  if work_beside(short_lived_per_tick: 2) != cycles {
    panic("ended tasks changed a cycle's length")
  }

  Console.print(
    "{cycles.size.with_commas()} cycles, each as long with short-lived tasks as without"
  )
  for is_oldest_first in [true, false] { time_a_million_ended(is_oldest_first) }
}
