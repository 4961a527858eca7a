// Recalls each entry of a large linked cache once, after the sweep has freed one of them.

import onthefly { Object, Runtime, TaskId }
import random
import ../tests/helpers { Links, advance, drop_new_list, link_dropped }

const length = 200_000
const time_limit = 2s

type Shape = list | ring | doubly_linked
type Order = oldest_first | newest_first | shuffled

// In a ring, the newest entry refers back to the oldest.
fn drop_cache(edit runtime: Runtime, id: TaskId, shape: Shape) -> List<Object> {
  links: Links = if shape == :doubly_linked { :to_both } else { :to_newer }
  names = drop_new_list(edit runtime, id, length, links)
  if shape == :ring {
    link_dropped(edit runtime, id, from: names[length - 1], to: names[0])
  }

  names
}

fn time_refusals(shape: Shape, order: Order, has_steps_between: Bool) -> Duration {
  var runtime = Runtime(2 * length, field_count: if shape == :doubly_linked { 2 } else { 1 })
  id = runtime.start(2)
  var names = drop_cache(edit runtime, id, shape), rng = random.new(1)
  match order {
    :oldest_first => {}
    :newest_first => names.reverse()
    :shuffled => rng.shuffle(edit names)
  }

  while runtime.object_count() == length { _ = advance(edit runtime) }

  start = Clock.monotonic()
  var refusals = 0
  for name in names {
    runtime.run(id, :recall(0, name)) catch :gone(_) { refusals += 1 }
    if has_steps_between and runtime.is_collecting() { _ = advance(edit runtime) }
    if Clock.monotonic() - start > time_limit { panic("only {refusals} were refused in time") }
  }

  if refusals != length { panic("an entry that leads to a freed one was recalled") }
  Clock.monotonic() - start
}

fn main() {
  for shape in Shape.all {
    for order in Order.all {
      (alone, with_steps) = (time_refusals(shape, order, false), time_refusals(shape, order, true))
      Console.print("{shape}, {order}: {alone.ms()} ms, or {with_steps.ms()} with steps between")
    }
  }
}
