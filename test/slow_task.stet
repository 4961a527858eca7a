// Shows where "a slow task holds up nobody else" stops. It never pauses another task, but the heap
// can fill with garbage while the collector waits for it. README.md quotes these numbers.

import onthefly { Runtime }

const capacity = 10_000
const variable_count = 4

// Four tasks take a step on each tick and keep allocating into one variable, the collector takes
// eight, and a fifth task takes one every `period` ticks. Returns the attempts and the refusals.
fn allocate_beside_slow_task(period: Int, is_asleep: Bool) -> (Int, Int) {
  var runtime = Runtime(capacity, field_count: 1), attempts = 0, refusals = 0
  busy = List.filled_by(4, _ => runtime.start(variable_count))
  slow = runtime.start(variable_count)
  if is_asleep { runtime.sleep(slow) }

  var last_ready = List.filled(busy.size, 0)
  for tick in 0..1_000_000 {
    for at, id in busy {
      if runtime.status(id) != :ready {
        if tick - last_ready[at] > variable_count + 1 { panic("a busy task was paused") }
        runtime.step(id)
        continue
      }

      last_ready[at] = tick
      attempts += 1
      runtime.begin(id, :allocate(into: 0)) catch :heap_full {
        if runtime.object_count() != capacity { panic("the heap had room") }
        refusals += 1
      }
    }

    for _ in 0..8 { _ = runtime.step_collector() }
    if tick % period == 0 { runtime.step(slow) }
  }

  (attempts, refusals)
}

fn main() {
  for (period, is_asleep, expected) in [(1000, false, 83), (1000, true, 0), (1, false, 0)] {
    (attempts, refusals) = allocate_beside_slow_task(period, is_asleep)
    Console.print("period {period}, asleep {is_asleep}: {refusals} of {attempts} were refused")
    if 100 * refusals / attempts != expected or (expected == 0 and refusals > 0) {
      panic("README.md says that {expected}% are refused")
    }
  }
}
