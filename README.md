# onthefly

An on-the-fly garbage collector for simulated tasks, after Doligez, Leroy and Gonthier. It changes
phase through a separate handshake with each task, so there is never a moment when all of them are
stopped. Several can be answering at once, but none waits for another, or for the collector. A slow
task does delay the collector, and so the others can run out of room, unless you limit the wait (see
"Patience"). Nothing runs by itself: you choose who takes each step, so you can try any interleaving
and repeat it exactly.

Add it to a program with `stet add DIR local/onthefly`, where DIR is this folder.

```stet
import local/onthefly { Runtime }

fn main() {
  var runtime = Runtime(capacity: 1000, field_count: 2)
  busy = runtime.start(variable_count: 2)
  runtime.run(busy, :allocate(into: 0))
  slow = runtime.spawn(busy, argument: 0, variable_count: 5)  // Both now hold that object.

  // The collector can't go on without the slow task, but the busy one can.
  _ = runtime.run_collector()
  for _ in 0..100 {
    runtime.run(busy, :allocate(into: 1))
    runtime.run(busy, :store(object: 0, field: 0, from: 1))
  }

  is_waiting = runtime.run_collector() == slow
  Console.print("{runtime.object_count()} objects, waiting for the slow task: {is_waiting}")

  // What was written during a cycle lasts until the next, so run two.
  for _ in 0..2 {
    while runtime.run_collector() is some(awaited) { runtime.catch_up(awaited) }
  }

  Console.print("{runtime.object_count()} objects")
  for id in [busy, slow] {
    Console.print("{id} was interrupted for at most {runtime.longest_interruption(id)} steps")
  }
}
```
```text
101 objects, waiting for the slow task: true
2 objects
task 0 was interrupted for at most 3 steps
task 1 was interrupted for at most 6 steps
```

demo/main.stet interleaves single steps, and prints a cycle as a timeline. Build it with
`stet build demo/main.stet -o tmp/demo`, and run `tmp/demo`.

## Calls
| To | Call |
|-|-|
| Manage tasks | `start`, `spawn`, `sleep`, `wake`, `end` |
| Take one step | `begin(task, operation)` if its `status` is `:ready`, and otherwise `step(task)`; `step_collector()` |
| Take many | `run(task, operation)`, `catch_up(task)`, `run_collector()` |
| Limit the collector's waits | `set_patience`, `patience` |
| See who held it up | `current_report`, `last_report` |
| Look | `longest_interruption`, `phase_of`, `posted_phase`, `is_collecting`, `object_in`, `is_freed`, `object_count` |

An operation is `:allocate`, `:assign`, `:clear`, `:load`, `:recall` or `:store`, on the task's own
numbered variables. One that can't be done fails with a `Refusal`, such as `:heap_full`. After each,
the task looks for a handshake. A task with nothing to do has to `sleep`, or be given `step`s, or
else it's a slow task like any other.

## Recalling an object
`object_in` gives an object's name, which keeps nothing alive. `:recall(into, name)` puts that
object back in a variable of any ready task, in one step and with its fields as they were left. If
it has been freed, the recall is refused as `:gone(name)`. So a cache can hold names:

```stet
import local/onthefly { Object, Runtime, TaskId }

// Remembers an object for each key, and keeps none of them alive.
type Cache { names: Map<Text, Object> = Map() }

// Puts a key's object in the task's variable 0, and makes one if there's none or it's gone.
fn Cache.fetch(edit self, edit runtime: Runtime, task: TaskId, key: Str) -> Object {
  if @names.get(key) is some(name) and try_recall(edit runtime, task, name) { return name }
  runtime.run(task, :allocate(into: 0))
  name = runtime.object_in(task, 0) else panic("it was just allocated")
  @names[key] = name
  name
}

fn try_recall(edit runtime: Runtime, task: TaskId, name: Object) -> Bool {
  runtime.run(task, :recall(into: 0, name: name)) catch :gone(_) { return false }
  true
}

fn main() {
  var runtime = Runtime(capacity: 10, field_count: 1), cache = Cache {}
  task = runtime.start(variable_count: 1)
  for key in ["ant", "bee", "ant"] {
    Console.print("{key}: {cache.fetch(edit runtime, task, key)}")
  }

  // The task holds only the ant, so a cycle frees the bee.
  while runtime.run_collector() is some(awaited) { runtime.catch_up(awaited) }

  for key in ["bee", "ant"] {
    Console.print("{key}: {cache.fetch(edit runtime, task, key)}")
  }
}
```
```text
ant: object 1
bee: object 2
ant: object 1
bee: object 3
ant: object 1
```

**Handle `:gone` even if `is_freed` has just said false.** The sweep frees one object in each step,
so it can have freed an object and not yet one that leads to it. That one is gone too, since it can
no longer be given back whole.

A recall marks its object, which then lasts through any cycle that's under way. Once `quiet` is
posted, nothing more is traced. So a recall of an object that's waiting to be swept looks at all the
garbage that it leads to, and marks all of it or none. That's still one step, but it takes time in
proportion to that garbage.

A refusal is remembered, for the object and for the others on its way to the freed one. So repeating
it takes a fixed time, and recalling every entry of a dropped list, doubly linked list or ring takes
time in proportion to its length, in any order and with or without collector steps between.

**One shape can still be slow: many gone objects that share a large piece of other garbage.** A
search goes nearest first, and stops at an object that's known to be gone. The garbage that it
passes on the way isn't remembered, since it may be whole now and gone after the sweep's next step.
So each of those recalls can search it again. Take a list of 40,000 whose entries all refer to one
dropped tree of 40,000. Recalling every 20th entry, from the freed end, took 1.6 s in all.

Nobody else runs during that search, and it's in no task's interruption. So each cycle's report has
`longest_search`: the most objects whose fields any one recall looked at, or 0 if none had to
search. For an accepted recall, those are just the objects that it saved from the sweep. For a
refused one, they're at most the garbage that it leads to, itself included.

## A cycle
The collector posts each phase, and waits until every task has answered. It answers for those that
are asleep, and stands in for the rest once its patience is used up. A new task starts in the posted
phase, and one that has ended costs the collector nothing, in steps or in time. Each task writes by
the last phase that it answered.

| Phase | To answer, a task | A write marks | Then the collector |
|-|-|-|-|
| `recording` | takes one step | the old and the new object | posts the next |
| `settling` | takes one step | the old and the new object | posts the next |
| `marking` | first marks its variables, one in each step | the old and the new object | posts the next |
| `tracing` | takes one step | the old object | traces, one field in each step |
| `quiet` | takes one step | nothing | sweeps, one slot in each step |

A recorded write reads, marks and stores in separate steps, and others can run between them. Marking
one object, allocating one, recalling one and starting a task are each one indivisible step. Every
step is seen by all at once, so weak memory ordering isn't simulated.

## What a slow task costs
The others keep running only while the heap has room. A cycle waits for each task five times, and
frees nothing until the last of those. If the heap fills meanwhile, every allocation fails with
`:heap_full`, however much of the heap is garbage. With no patience, a task that stays awake and
never takes a step stops all freeing for good.

For example, take a heap of 10,000, four tasks that keep allocating into one variable with a step on
each tick, and a collector with eight steps on each tick. Every task has four variables. Only four
objects are ever reachable, but over a million ticks (test/slow_task.stet):

| If a fifth task | Refused with no patience | With a patience of 100 |
|-|-|-|
| takes a step on each tick | none | none |
| is asleep | none | none |
| takes a step every 1,000 ticks | 83% | none |
| stays awake and never steps | over 99% | none |

So put a task to `sleep` before a pause that's planned, and set a patience for those that aren't.

## Patience
A patience is the most steps that the collector spends waiting in one handshake, for all tasks
together. It starts as `none`, which is no limit. You can change it at any time, and the waits that
the handshake has already had count toward the new one. Once it's used up, the collector *stands in*
for any task that it would have waited for, and that step is `:stood_in_for(task)`.

| If the task is | The collector | And the task |
|-|-|-|
| ready | marks one variable, or answers | stays ready, even with its variables half marked |
| writing | takes the write's next step | is answering once the write has stored |
| answering | marks the next variable, or answers | is ready once the answer is given |

The task can come back at any point and carry on by itself, and only its own steps count as its
interruption. Since the collector can change a task's `status`, read that just before you choose
between `begin` and `step`.

`current_report` covers the cycle under way, and `last_report` the last that finished, with or
without a patience. Each lists the tasks that the collector waited or stood in for, with the most
steps first. No older reports are kept.

A report also counts the allocations that were refused for a full heap: `refused` during its cycle,
and `refused_before` since the previous cycle finished, or since the runtime was made.

```stet
import local/onthefly { Runtime }

fn main() {
  var runtime = Runtime(capacity: 10, field_count: 1)
  runtime.set_patience(2)
  stalled = runtime.start(variable_count: 3)
  for _ in 0..2 { runtime.run(stalled, :allocate(into: 0)) }

  // The task takes no more steps, and the cycle finishes anyway.
  while runtime.run_collector() is not none {}

  if runtime.last_report() is some(report) {
    Console.print("cycle {report.number}: {report.freed} freed, {report.refused} refused")
    for each in report.holdups {
      Console.print("{each.task}: {each.waits} waits, {each.stand_ins} steps of standing in")
    }
  }
}
```
```text
cycle 1: 1 freed, 0 refused
task 0: 10 waits, 8 steps of standing in
```

### Choosing one
Run your real load, and read the reports. If no cycle finishes, `current_report` says why.
1. While `refused` is above 0 and the first task has many waits, lower the patience.
2. If tasks that aren't slow show steps of standing in, it's lower than it needs to be. That does
   them no harm, but the collector is doing their work, and they clutter the report.
3. Choose a value well inside those two bounds. If `refused` is above 0 even with a patience of 0,
   waiting isn't the cause, and you need a larger heap or more steps for the collector.
4. If `refused_before` is above 0, the heap was full while the collector was resting, and it waits
   for nobody then. So don't lower the patience for that count. Begin each cycle sooner, such as
   when `object_count` passes half the capacity, or use a larger heap. If you choose to run a cycle
   only once an allocation has been refused, expect 1 in each report.

Here's the heap above, with the fifth task stepping every 1,000 ticks. The last three columns are
from the last finished report, in which the fifth task always comes first.

| Patience | Refused in all | `refused` | Its waits + standing in | Other tasks listed |
|-|-|-|-|-|
| none | 83% | 49,968 | 109,965 + 0 | 0 |
| 10,000 | 66% | 19,946 | 49,915 + 7 | 0 |
| 2,000 | 14% | 1,496 | 10,000 + 9 | 0 |
| 1,000 | none | 0 | 5,000 + 9 | 0 |
| 100 | none | 0 | 500 + 9 | 0 |
| 10 | none | 0 | 50 + 9 | 4 |

So 2,000 is too high and 10 is too low, and 100 leaves room on both sides.

## What's proved
These hold for any number of objects, fields, tasks and variables, and on any schedule of single
steps, including recalls, standing in and any change of patience. The names in parentheses are laws
in proved.stet and its parts, or the methods that have the claims. The laws cover the calls that are
listed in proved.stet's `Move`, so a new call has to be added there.

Every limit here counts steps, and not time. A recall during the sweep is one step however much
garbage it searches. That shows in a report's `longest_search`, and in no interruption.

**What's freed**
- No object that a task can reach is freed, or loses its slot to another
  (`keeps_what_is_reachable`; safety.stet says why).
- What's unreachable when a cycle begins has been freed when it ends, unless a task has recalled it,
  or an object that leads to it (`frees_garbage`). A recall that's refused saves nothing.
- The collector reports each object that it frees, never reports a kept one as freed, and changes no
  variable (`Collector.step`). That it reports an object just once is only tested.
- It changes no field of an object that it keeps, except to store the write of a task that it's
  standing in for (`step_collector`).

**What a task holds**
- A variable keeps its object until its own task overwrites it or ends (`keeps_variables`), and
  `object_in` names that object. A new task's variables are empty, but for a spawn's argument.
- A field keeps its object until a task's write stores to it or it's freed, and a new object's
  fields are empty (`keeps_fields`). A write ends by storing what was asked, whoever takes its
  steps, unless its task is ended first (`stores_what_was_asked`). That it stores just once is only
  tested.
- Any other operation that's accepted has its effect at once. One that's refused changes no variable
  and no object (`begin`).
- A recall that's accepted gives the object that was named, allocates nothing and doesn't leave the
  task writing (`begin`). No object that it leads to has been freed, or replaced by a newer one
  (`keeps_what_is_reachable`, `tells_broken_fields`).

**Handshakes**
- While any task that hasn't ended has yet to acknowledge the posted phase, the collector doesn't
  post another, trace or free. Unless it stands in, its only change to the heap is to mark what's in
  a sleeping task's variables (`Collector.step`).
- It only waits or stands in for a task that's awake and has yet to answer. It stands in just when a
  patience is set and the waits since the last post have reached it (`Collector.step`,
  `count_waits`).
- A cycle finishes if the collector, and each task that it waits for, keep getting turns. No amount
  of starting, sleeping, waking, ending, allocating or writing prevents that. A cycle has exactly
  five phases (`count_posts`), and each has a limit that's fixed when it's posted
  (`count_handshake`, `count_phase`). The limit covers the collector's steps, other than waits, and
  the turns of tasks that owe an answer:

  | Part | At most |
  |-|-|
  | Each handshake | variables + 6 for each task that hasn't ended |
  | Then, in `tracing` | `capacity` × `field_count` |
  | Then, in `quiet` | `capacity` |

  A task that starts adds to later handshakes. With no patience, nothing limits how long a slow task
  takes to use its turn.

**Patience**
- While a patience is set, a cycle finishes within this many of the collector's steps, waits
  included, even if no task ever takes a step (`count_cycle`):

  5 × (patience + 1 + tasks) + `capacity` × (`field_count` + 1) + 1

  That holds from any point in a cycle. Here "patience" is the highest that's set from then on, and
  "tasks" is variables + 6 for each task that has been started by the time the cycle finishes, other
  than those that had already ended at that point.
- Standing in does what the table in "Patience" says. It changes no variable, no reported
  interruption and no other task, and marks at most one object. Each step brings a write nearer its
  end, and the collector stores only in a write's last step (`stands_in_harmlessly`,
  `step_collector`, `keeps_fields`).

**Reports**
- There's a report of the cycle under way just when there's such a cycle. Its number is one more
  than the last's. It counts exactly the frees, waits and stand-ins that `step_collector` returned
  during the cycle, and the times that `begin` failed with `:heap_full`. It becomes the last report
  as the cycle finishes (`count_for_report`, `keeps_last_report`).
- While a cycle is under way, the `refused` counts of its report and all earlier ones add up to the
  times that `begin` has failed with `:heap_full` during a cycle, and their `refused_before` counts
  to the times that it has outside one (`count_refusals`). So each is in just one report, once.
- A report lists each task that was waited or stood in for, once, and no other. The largest sum
  comes first, and ties go to the task that started first (`current_report`, `last_report`).

**Each task**
- Neither the collector nor another task can pause a task that's ready, or change one that's awake
  other than by standing in (`leaves_others_alone`). A task sleeps, wakes and ends only by the call
  that asks for that (`sleeps_and_ends_only_when_asked`).
- A ready task's operation is refused only if it names a variable or a field that doesn't exist,
  goes through an empty variable, allocates when the heap has `capacity` objects, garbage included,
  or recalls an object that has been freed or leads to one that has, whatever was recalled or
  refused before (`begin`, `tells_broken_fields`).
- Once a recall has been refused as gone, that name is never accepted again, and never searched for
  again (`repeats_refusal_at_once`).
- A handshake never stops a ready task from spawning or sleeping, or a sleeping one from waking.
- When `begin`, `spawn`, `sleep` or `wake` refuses, the reason that it gives is true.
- A task finishes a write within three more steps of its own, and an answer within one step for each
  of its variables and one more (`count_delay`).
- The interruption that's reported is exactly the most steps of its own that the task has spent on
  one answer (`count_interruption`), so it's never more than its variables + 1.
- A call of `step` marks at most one object. It has no loop, but no limit on its time is proved or
  tested. A call of `begin` can mark many, if it's a recall.

**Taking many steps**
- After `catch_up` or `run`, a task that's awake is ready and owes no answer.
- `run` refuses an operation only if the task is asleep or has ended, or if a ready task would be
  refused too. Otherwise the operation has its effect. Which reason it gives is only tested.
- `run_collector` returns a task that's awake and has yet to answer, or else leaves no cycle under
  way.

No call that manages tasks or takes steps panics, and nor does `object_in`, given the runtime's
own tasks and names, and enough memory. The exceptions are a `spawn` of no variables, and a count
that reaches 2^63, such as of allocations or waits.

## What's only tested
Besides the parts that are named above:
- Which objects a write marks in each phase. It's proved to mark enough.
- `run` and `run_collector` do no more than the single steps that they stand for, and
  `run_collector` begins a cycle if none is under way. Only hand-written schedules test that.
- A new runtime has no patience and no reports, and a refusal in `run` is counted once.
- The order in which the collector looks at tasks, and that one which ended before a phase was
  posted changes none of that phase's steps (tests/twins.tests).
- Ending a task, and jumping over those that have ended, take a fixed time
  (test/short_lived_tasks.stet).
- An object that's gone stays gone, even if nobody has tried to recall it.
- Recalling every entry of a list or a ring searches at most twice its length (heap.tests).
- A report's `longest_search`.
- What's kept for reports doesn't grow as cycles go by. It's at most five entries for each task in
  each of the two cycles. Measured by hand, 10 million cycles took the same memory as 1,000.
- The numbers in "What a slow task costs" and "Choosing one".

Tests also check the proved rules, apart from the proofs:
- Random schedules run against a model that never frees, and that works out each report for itself
  (tests/model.tests).
- Tasks that never let up, or that stall for good, run against the limits on each phase
  (tests/churn.tests).
- Every state of some small runtimes is visited, with up to three tasks or three objects: about
  7 million by test/every_schedule.stet, and 107 million by slow/every_schedule.stet. The collector
  both waits and stands in wherever it can. In each state, no reachable object has been freed, and
  cycles finish if only the collector and the awaited task go on from there, or the collector alone
  with a patience of 0.

test/large.stet runs 20 million objects and a million tasks. On one machine an operation took 7 ns,
and a cycle took 5 ns for each object that it kept, 4 ns for each that it freed, and 60 ns for each
task, or 70 if it stood in for them all. Reading a report took 200 ns for each task in it. A recall
took 7 ns, and during the sweep 100 ns for each object that it searched, or 2 s for all 20 million.
test/dropped_cache.stet has each entry of a list or a ring of 200,000 refused, which took 20 ms.
