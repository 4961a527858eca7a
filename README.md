# onthefly

This package is an on-the-fly garbage collector for simulated tasks, after Doligez, Leroy and
Gonthier. It's for a runtime designer who wants one slow task to be unable to freeze the others
during collection. The collector has a separate handshake with each task, so there is never a moment
when all of them are stopped. Nothing runs by itself: you choose who takes each step, so you can try
any interleaving and repeat it exactly.

## Running it
Add it to a program with `stet add DIR local/onthefly`, where DIR is this folder. This program keeps
one task busy while the collector waits for another, and then lets the collector finish.

```stet
import local/onthefly { Runtime }

fn main() {
  var runtime = Runtime(capacity: 1000, field_count: 2)
  busy = runtime.start(variable_count: 2)
  runtime.run(busy, :allocate(into: 0))
  slow = runtime.spawn(busy, argument: 0, variable_count: 5)  // Both now hold that object.

  // The collector can't go on without the slow task, but the busy one can.
  _ = runtime.run_collector()
  for _ in 0..100 {
    runtime.run(busy, :allocate(into: 1))
    runtime.run(busy, :store(object: 0, field: 0, from: 1))
  }

  is_waiting = runtime.run_collector() == slow
  Console.print("{runtime.object_count()} objects, waiting for the slow task: {is_waiting}")

  // What was written during a cycle lasts until the next, so run two.
  for _ in 0..2 {
    while runtime.run_collector() is some(awaited) { runtime.catch_up(awaited) }
  }

  Console.print("{runtime.object_count()} objects")
  for id in [busy, slow] {
    Console.print("{id} was interrupted for at most {runtime.longest_interruption(id)} steps")
  }
}
```
```text
101 objects, waiting for the slow task: true
2 objects
task 0 was interrupted for at most 3 steps
task 1 was interrupted for at most 6 steps
```

Tasks share a heap of objects, which all have the same number of fields. A field or a task's
variable holds an object or nothing. An object is garbage once no task's variables lead to it.

| To | Call |
|-|-|
| Manage tasks | `start`, `spawn`, `sleep`, `wake`, `end` |
| Take one step | `begin(task, operation)` if its `status` is `:ready`, and otherwise `step(task)`; `step_collector()` |
| Take many | `run(task, operation)`, `catch_up(task)`, `run_collector()` |
| Limit the collector's waits | `set_patience`, `patience` |
| See who held it up | `current_report`, `last_report` |
| Look | `longest_interruption`, `phase_of`, `posted_phase`, `is_collecting`, `object_in`, `is_freed`, `object_count` |

An operation is `:allocate`, `:assign`, `:clear`, `:load`, `:recall` or `:store`, on the task's own
numbered variables. One that can't be done fails at once with a `Refusal`, such as `:heap_full`.

To see a cycle as a timeline, run `stet build demo/main.stet -o tmp/demo`, and then `tmp/demo`.

## How a cycle works
In a cycle, the collector *marks* the objects that tasks hold, and *traces* their fields to mark all
that those lead to. It then *sweeps* the heap, which frees every object that isn't marked. Tasks go
on running meanwhile, so their writes have to mark objects too.

A cycle has five *phases*. The collector posts each one, and waits until every task has answered,
which is a *handshake*. A task looks for a new phase after each operation, and writes by the rule of
the last one that it answered. The steps that it spends on one answer are an *interruption*.

| Phase | To answer, a task | A write marks | Then the collector |
|-|-|-|-|
| `recording` | takes one step | the old and the new object | posts the next |
| `settling` | takes one step | the old and the new object | posts the next |
| `marking` | first marks its variables, one in each step | the old and the new object | posts the next |
| `tracing` | takes one step | the old object | traces, one field in each step |
| `quiet` | takes one step | nothing | sweeps, one slot in each step |

Several tasks can be answering at once, but none waits for another, or for the collector. The
collector answers for a task that's asleep, so one with nothing to do should `sleep`, or else be
given `step`s. A new task starts in the posted phase, and one that has ended costs the collector
nothing, in steps or in time.

A write that marks takes separate steps to read, mark and store, and others can run between them.
Marking one object, allocating one, recalling one and starting a task are each one indivisible step.
Every step is seen by all at once, so weak memory ordering isn't simulated.

## Patience
A slow task never pauses another, but it does delay the collector, which frees nothing until the
fifth handshake is over. If the heap fills meanwhile, every allocation is refused, however much of
the heap is garbage. A task that stays awake and never takes a step stops all freeing for good.

A *patience* cures that. It's the most steps, from 0 up, that the collector spends waiting in one
handshake, for all tasks together. It starts as `none`, which is no limit. You can change it at any
time, and the waits that the handshake has already had count toward the new one. Once it's used up,
the collector *stands in* for any task that it would have waited for. Each such step is
`:stood_in_for(task)`.

| If the task is | The collector | And the task |
|-|-|-|
| ready | marks one variable, or answers | stays ready, even with its variables half marked |
| writing | takes the write's next step | is answering once the write has stored |
| answering | marks the next variable, or answers | is ready once the answer is given |

The task can come back at any point and carry on by itself, and only its own steps count as its
interruption. Since standing in can change a task's `status`, read that just before you choose
between `begin` and `step`.

## Reports
`current_report` covers the cycle under way, and `last_report` the last that finished. No older ones
are kept. A report has the cycle's `number`, how many objects it `freed`, and these fields:
- `holdups` lists the tasks that the collector waited or stood in for, with the most steps first.
- `refused` counts the allocations that were refused for a full heap during the cycle.
- `refused_before` counts those since the previous cycle finished, or since the runtime was made.
- `longest_search` is explained under "Recall".

```stet
import local/onthefly { Runtime }

fn main() {
  var runtime = Runtime(capacity: 10, field_count: 1)
  runtime.set_patience(2)
  stalled = runtime.start(variable_count: 3)
  for _ in 0..2 { runtime.run(stalled, :allocate(into: 0)) }

  // The task takes no more steps, and the cycle finishes anyway.
  while runtime.run_collector() is not none {}

  if runtime.last_report() is some(report) {
    Console.print("cycle {report.number}: {report.freed} freed, {report.refused} refused")
    for each in report.holdups {
      Console.print("{each.task}: {each.waits} waits, {each.stand_ins} steps of standing in")
    }
  }
}
```
```text
cycle 1: 1 freed, 0 refused
task 0: 10 waits, 8 steps of standing in
```

To choose a patience, run your real load and read the reports. If no cycle finishes,
`current_report` says why.
1. While `refused` is above 0 and the first task has many waits, lower the patience. If it's above 0
   even with a patience of 0, you need a larger heap or more steps for the collector.
2. If tasks that aren't slow show steps of standing in, the patience is lower than it needs to be.
   That does them no harm, but the collector is doing their work.
3. If `refused_before` is above 0, the heap was full while the collector was resting, and no
   patience helps. Begin each cycle sooner, or use a larger heap. If you run a cycle only once an
   allocation has been refused, expect 1 in each report.

For example, test/slow_task.stet has a heap of 10,000 and five tasks of four variables. On each
tick, the collector takes eight steps, and four tasks take one and keep allocating garbage. The
fifth steps every 1,000 ticks. Here 2,000 is too high, 10 is too low, and 100 leaves room each way.

| Patience | Refused in a million ticks | The last report's `refused` | The slow task's waits + standing in | Other tasks listed |
|-|-|-|-|-|
| none | 83% | 49,968 | 109,965 + 0 | 0 |
| 10,000 | 66% | 19,946 | 49,915 + 7 | 0 |
| 2,000 | 14% | 1,496 | 10,000 + 9 | 0 |
| 1,000 | none | 0 | 5,000 + 9 | 0 |
| 100 | none | 0 | 500 + 9 | 0 |
| 10 | none | 0 | 50 + 9 | 4 |

## Recall
`object_in` gives an object's name, which keeps nothing alive. `:recall(into, name)` puts that
object back in a variable, in one step and with its fields as they were left. Any ready task can
recall any object, in any phase and on a full heap. So a cache can hold names:

```stet
import local/onthefly { Object, Runtime, TaskId }

// Remembers an object for each key, and keeps none of them alive.
type Cache { names: Map<Text, Object> = Map() }

// Puts a key's object in the task's variable 0, and makes one if there's none or it's gone.
fn Cache.fetch(edit self, edit runtime: Runtime, task: TaskId, key: Str) -> Object {
  if @names.get(key) is some(name) and try_recall(edit runtime, task, name) { return name }
  runtime.run(task, :allocate(into: 0))
  name = runtime.object_in(task, 0) else panic("it was just allocated")
  @names[key] = name
  name
}

fn try_recall(edit runtime: Runtime, task: TaskId, name: Object) -> Bool {
  runtime.run(task, :recall(into: 0, name: name)) catch :gone(_) { return false }
  true
}

fn main() {
  var runtime = Runtime(capacity: 10, field_count: 1), cache = Cache {}
  task = runtime.start(variable_count: 1)
  for key in ["ant", "bee", "ant"] {
    Console.print("{key}: {cache.fetch(edit runtime, task, key)}")
  }

  // The task holds only the ant, so a cycle frees the bee.
  while runtime.run_collector() is some(awaited) { runtime.catch_up(awaited) }

  for key in ["bee", "ant"] {
    Console.print("{key}: {cache.fetch(edit runtime, task, key)}")
  }
}
```
```text
ant: object 1
bee: object 2
ant: object 1
bee: object 3
ant: object 1
```

A recall is refused as `:gone(name)` if the object has been freed, even if a newer one has its room,
or if it leads to one that has been. The sweep frees one object in each step, so **handle `:gone`
even if `is_freed` has just said false.**

A recall marks its object. Once `quiet` is posted nothing more is traced, so a recall of an object
that's waiting to be swept *searches* all the garbage that it leads to, and marks all of it or none.
That's still one step, and it's in no task's interruption, but it takes time in proportion to that
garbage, and nobody else runs meanwhile. So a report's `longest_search` gives the most objects whose
fields any one recall looked at, or 0. For an accepted recall, those are just the objects that it
saved. For a refused one, they're at most the garbage that it leads to, itself included.

A refusal is remembered, for the object and for the others on its way to the freed one. So repeating
it takes a fixed time, and recalling every entry of a dropped list, doubly linked list or ring takes
time in proportion to its length, in any order and with or without collector steps between.

## Known limits
- **Recalling many gone objects is slow if they share a large piece of other garbage.** A search
  goes nearest first, and stops at an object that's known to be gone. The garbage that it passes
  isn't remembered, so each recall can search it again. In a list of 40,000 whose entries all refer
  to one dropped tree of 40,000, recalling every 20th entry from the freed end took 1.6 s in all.
- **A busy cache can keep the heap full.** An object that's recalled during a cycle lasts until the
  next, even if it's dropped at once.
- **A task that has ended keeps about 90 bytes for good,** since its record can still be read.
- **A task or a name from another runtime isn't detected.** The call either panics, or takes it for
  one of this runtime's own, so `end` could end the wrong task.

## What's proved
These hold for any number of objects, fields, tasks and variables, and on any schedule of single
steps. Every limit counts steps, and not time. The names in parentheses are laws in laws/, or the
methods that have the claims.

**What's freed**
- No object that a task can reach is freed, or loses its slot (`keeps_what_is_reachable`).
- What's unreachable when a cycle begins has been freed when it ends, unless a task has recalled it,
  or an object that leads to it (`frees_garbage`). A recall that's refused saves nothing.
- The collector reports each object that it frees, never reports a kept one as freed, and changes no
  variable (`Collector.step`).

**What a task holds**
- A variable keeps its object until its own task overwrites it or ends (`keeps_variables`), and
  `object_in` names that object. A new task's variables are empty, but for a spawn's argument.
- A field keeps its object until a task's write stores to it or it's freed, and a new object's
  fields are empty (`keeps_fields`). A write ends by storing what was asked, whoever takes its
  steps, unless its task is ended first (`stores_what_was_asked`).
- Any other operation that's accepted has its effect at once. One that's refused changes no variable
  and no object (`begin`).
- A recall that's accepted gives the object that was named, allocates nothing and doesn't leave the
  task writing (`begin`). No object that it leads to has been freed or replaced
  (`keeps_what_is_reachable`, `tells_broken_fields`).

**Handshakes and patience**
- While any task that hasn't ended has yet to answer, the collector doesn't post, trace or free.
  Unless it stands in, it changes the heap only to mark what a sleeper holds (`Collector.step`).
- It only waits or stands in for a task that's awake and has yet to answer. It stands in just when a
  patience is set and the waits since the last post have reached it (`Collector.step`,
  `count_waits`).
- Standing in does what the table in "Patience" says, and marks at most one object. It changes no
  variable, no reported interruption and no other task. Each step brings a write nearer its end, and
  only the last one stores (`stands_in_harmlessly`, `step_collector`, `keeps_fields`).
- A cycle finishes if the collector, and each task that it waits for, keep getting turns, whatever
  tasks do with them. It has exactly five phases (`count_posts`), and each has a limit that's fixed
  when it's posted (`count_handshake`, `count_phase`). That's variables + 6 for each task that
  hasn't ended, and then `capacity` × `field_count` in `tracing`, or `capacity` in `quiet`. It
  counts the collector's steps, other than waits, and the turns of tasks that owe an answer.
- While a patience is set, a cycle finishes within this many of the collector's steps from any
  point, waits included, even if no task ever takes a step (`count_cycle`):

  5 × (patience + 1 + tasks) + `capacity` × (`field_count` + 1) + 1

  Here "patience" is the highest that's set from then on, and "tasks" is variables + 6 for each task
  that hasn't ended at that point, or that starts before the cycle finishes.

**Reports**
- There's a current report just when a cycle is under way, and its number is one more than the
  last's. It counts exactly the frees, waits and stand-ins that `step_collector` returned during the
  cycle, and the times that `begin` failed with `:heap_full`. It becomes the last report as the
  cycle finishes (`count_for_report`, `keeps_last_report`).
- While a cycle is under way, the `refused` counts of all reports so far add up to the times that
  `begin` has failed with `:heap_full` during a cycle, and their `refused_before` counts to the
  times that it has outside one (`count_refusals`).
- A report lists each task that was waited or stood in for, once, and no other. The largest sum
  comes first, and ties go to the task that started first (`current_report`, `last_report`).

**Each task**
- Neither the collector nor another task can pause a task that's ready, or change one that's awake
  other than by standing in (`leaves_others_alone`). A task sleeps, wakes and ends only by the call
  that asks for that (`sleeps_and_ends_only_when_asked`).
- A ready task's operation is refused only if it names a variable or a field that doesn't exist,
  goes through an empty variable, allocates when the heap has `capacity` objects, garbage included,
  or recalls an object that's gone (`begin`, `tells_broken_fields`).
- A name that has been refused as gone is never accepted or searched for again
  (`repeats_refusal_at_once`).
- A handshake never stops a ready task from spawning or sleeping, or a sleeping one from waking.
  When `begin`, `spawn`, `sleep` or `wake` refuses, the reason that it gives is true.
- A task finishes a write within three more steps of its own, and an answer within variables + 1
  (`count_delay`). Its longest interruption is exactly the most steps of its own that it has spent
  on one answer (`count_interruption`). A call of `step` marks at most one object.

**Taking many steps**
- After `catch_up` or `run`, a task that's awake is ready and owes no answer.
- `run` refuses an operation only if the task is asleep or has ended, or if a ready task would be
  refused too. Otherwise the operation has its effect.
- `run_collector` returns a task that's awake and has yet to answer, or else leaves no cycle under
  way.

No call that manages tasks or takes steps panics, and nor does `object_in`, given the runtime's own
tasks and names, and enough memory. The exceptions are a `spawn` of no variables, which leaves no
room for its argument, and a count that reaches 2^63.

## What's only tested
- The collector reports each freed object just once, and a write stores just once.
- A write marks just the objects that the table of phases says. The proofs show only that it marks
  enough.
- `run` and `run_collector` do no more than the single steps that they stand for. `run` gives the
  right reason for a refusal and counts it once, and `run_collector` begins a cycle if none is under
  way. Only hand-written schedules test these.
- A new runtime has no patience and no reports.
- The collector looks at tasks newest first, and one that ended before a phase was posted changes
  none of that phase's steps (tests/twins.tests).
- Ending a task, and jumping over those that have ended, take a fixed time
  (test/short_lived_tasks.stet).
- An object that's gone stays gone, even if nobody has tried to recall it.
- Recalling every entry of a list or a ring searches at most twice its length (heap.tests).
- A report's `longest_search` is right, and so are the figures in "Reports".
- What's kept for reports doesn't grow as cycles go by. It's at most five entries for each task in
  each of the two cycles.

A call of `step` has no loop, but no limit on its time is either proved or tested.

Tests also check the proved rules. Random schedules run against a model that never frees
(tests/model.tests), and tasks that never let up run against the limits on each phase
(tests/churn.tests). Every state of some runtimes with up to three tasks or three objects is
visited: about 7 million by test/every_schedule.stet, and 107 million by slow/every_schedule.stet.

test/large.stet runs 20 million objects and a million tasks. On one machine an operation took 7 ns,
and a cycle took 5 ns for each object and 60 to 70 ns for each task. Reading a report took 200 ns
for each task in it, and a recall's search took 100 ns for each object.

## Which file holds what
- onthefly.stet has every public call.
- collector.stet and phase.stet have the cycle, roster.stet and gaps.stet have the handshake, and
  task.stet has a task's steps. heap.stet and recall.stet have the objects, and report.stet and
  count.stet have the reports.
- laws/ has the laws about whole schedules, in a file for each subject. They cover the calls that
  are listed in proved.stet's `Move`, so a new call has to be added there.
- specs/ has the definitions and lemmas that the proofs rest on, and proofs/ has the searches that
  Stet has saved. Nothing in proved.stet or these three folders runs.
- tests/ and the .tests files have the tests. test/ has the scripts that `stet test --scripts` runs,
  and slow/ has one to run by hand.
- NOTES.md has the rules that must always hold, and the finer ones that this page leaves out.
