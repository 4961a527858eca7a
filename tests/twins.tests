// Runs one random schedule on two runtimes. One of them also has extra tasks, each of which ends
// before the next phase is posted. The collector has to take the very same steps in both.

import onthefly { CollectorStep, Runtime, TaskId }
import random

// The same task in each of the two runtimes.
data Pair { plain: TaskId, crowded: TaskId }

type Twins { plain: Runtime, crowded: Runtime, pairs: List<Pair> = [], extras: List<TaskId> = [] }

fn Twins.in_crowded(self, step: CollectorStep) -> CollectorStep {
  match step {
    :waiting_for(id) => :waiting_for(@pairs[id.number].crowded)
    :helped(id) => :helped(@pairs[id.number].crowded)
    :stood_in_for(id) => :stood_in_for(@pairs[id.number].crowded)
    :checked(id) => :checked(@pairs[id.number].crowded)
    else => step
  }
}

fn Twins.step_collector(edit self) {
  step = @plain.step_collector()
  if step is :posted(_) {
    for id in replace(edit @extras, []) { @crowded.end(id) }
  }

  expect @crowded.step_collector() == @in_crowded(step)
}

fn move_task(edit runtime: Runtime, id: TaskId, choice: Int) {
  match (choice, runtime.status(id)) {
    (0 | 1, _) => runtime.end(id)
    (2, :ready) => runtime.sleep(id)
    (2, :asleep) => runtime.wake(id)
    else => runtime.step(id)
  }
}

test "a task that ended before a phase was posted makes no difference to it" (seed: u64) {
  var rng = random.new(seed), twins = Twins { plain: Runtime(0, 1), crowded: Runtime(0, 1) }
  patience = each(none, 0, 2)
  twins.plain.set_patience(patience)
  twins.crowded.set_patience(patience)
  for _ in 0..600 {
    match rng.below(20) {
      0 => twins.pairs.push(Pair { plain: twins.plain.start(1), crowded: twins.crowded.start(1) })
      1..=3 => twins.extras.push(twins.crowded.start(1))
      4 | 5 => if rng.choice(twins.extras) is some(id) { twins.crowded.end(id) }
      6..=12 => if rng.choice(twins.pairs) is some(pair) {
        choice = rng.below(10)
        move_task(edit twins.plain, pair.plain, choice)
        move_task(edit twins.crowded, pair.crowded, choice)
      }
      else => twins.step_collector()
    }
  }
}
