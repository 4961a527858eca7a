// Shows what a slow task costs, and how a patience cures that. It never pauses another task, but
// the heap can fill with garbage while the collector waits for it. README.md quotes these numbers.

import onthefly { CycleReport, Patience, Runtime }

const capacity = 10_000
const variable_count = 4

type FifthTask = steps_every(ticks: Int) | asleep | never_steps

data Outcome { attempts: Int, refusals: Int, last_report: CycleReport? }

// Four tasks take a step on each tick and keep allocating into one variable, and the collector
// takes eight.
fn allocate_beside(fifth: FifthTask, patience: Patience?) -> Outcome {
  var runtime = Runtime(capacity, field_count: 1), attempts = 0, refusals = 0
  runtime.set_patience(patience)
  busy = List.filled_by(4, _ => runtime.start(variable_count))
  slow = runtime.start(variable_count)
  if fifth == :asleep { runtime.sleep(slow) }

  var last_ready = List.filled(busy.size, 0)
  for tick in 0..1_000_000 {
    for at, id in busy {
      if runtime.status(id) != :ready {
        if tick - last_ready[at] > variable_count + 1 { panic("a busy task was paused") }
        runtime.step(id)
        continue
      }

      last_ready[at] = tick
      attempts += 1
      runtime.begin(id, :allocate(into: 0)) catch :heap_full {
        if runtime.object_count() != capacity { panic("the heap had room") }
        refusals += 1
      }
    }

    for _ in 0..8 { _ = runtime.step_collector() }
    if fifth is :steps_every(period) and tick % period == 0 { runtime.step(slow) }
  }

  Outcome { attempts, refusals, last_report: runtime.last_report() }
}

// The percentage that's refused, and in the last finished report, the refusals, how many tasks are
// listed, and the first one's number, waits and steps of standing in.
fn Outcome.figures(self) -> Text {
  share = if @refusals == 0 { "none" } else { "{100 * @refusals / @attempts}%" }
  report = @last_report else return "{share}; no report"
  first = report.holdups[0]
  counts = "{first.task}, {first.waits} + {first.stand_ins}"
  "{share}; {report.refused} refused; {report.holdups.size} listed; {counts}"
}

const cases: List<(FifthTask, Patience?, Text)> = [
  (:steps_every(1), none, "none; 0 refused; 1 listed; task 4, 84 + 0"),
  (:steps_every(1), 100, "none; 0 refused; 1 listed; task 4, 84 + 0"),
  (:asleep, none, "none; 0 refused; 1 listed; task 3, 76 + 0"),
  (:asleep, 100, "none; 0 refused; 1 listed; task 3, 76 + 0"),
  (:steps_every(1000), none, "83%; 49968 refused; 1 listed; task 4, 109965 + 0"),
  (:steps_every(1000), 10_000, "66%; 19946 refused; 1 listed; task 4, 49915 + 7"),
  (:steps_every(1000), 2000, "14%; 1496 refused; 1 listed; task 4, 10000 + 9"),
  (:steps_every(1000), 1000, "none; 0 refused; 1 listed; task 4, 5000 + 9"),
  (:steps_every(1000), 100, "none; 0 refused; 1 listed; task 4, 500 + 9"),
  (:steps_every(1000), 10, "none; 0 refused; 5 listed; task 4, 50 + 9"),
  (:never_steps, none, "99%; no report"),
  (:never_steps, 100, "none; 0 refused; 1 listed; task 4, 500 + 9"),
]

fn main() {
  for (fifth, patience, expected) in cases {
    figures = allocate_beside(fifth, patience).figures()
    Console.print("{fifth}, patience {patience.map(steps => "{steps}") else "none"}: {figures}")
    if figures != expected { panic("README.md relies on {expected}") }
  }
}
