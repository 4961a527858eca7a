# onthefly

An on-the-fly garbage collector for simulated tasks, after Doligez, Leroy and Gonthier. It changes
phase through a separate handshake with each task, so there is never a moment when all of them are
stopped. A slow task never pauses another, but it does delay the collector, and so the others can
run out of room (see "What a slow task costs"). Nothing runs by itself: you choose who takes each
step, so you can try any interleaving and repeat it exactly.

Add it to a program with `stet add DIR local/onthefly`, where DIR is this folder.

```stet
import local/onthefly { Runtime }

fn main() {
  var runtime = Runtime(capacity: 1000, field_count: 2)
  busy = runtime.start(variable_count: 2)
  runtime.run(busy, :allocate(into: 0))
  slow = runtime.spawn(busy, argument: 0, variable_count: 5)  // Both now hold that object.

  // The collector can't go on without the slow task, but the busy one can.
  _ = runtime.run_collector()
  for _ in 0..100 {
    runtime.run(busy, :allocate(into: 1))
    runtime.run(busy, :store(object: 0, field: 0, from: 1))
  }

  is_waiting = runtime.run_collector() == slow
  Console.print("{runtime.object_count()} objects, waiting for the slow task: {is_waiting}")

  // What was written during a cycle lasts until the next, so run two.
  for _ in 0..2 {
    while runtime.run_collector() is some(awaited) { runtime.catch_up(awaited) }
  }

  Console.print("{runtime.object_count()} objects")
  for id in [busy, slow] {
    Console.print("{id} was interrupted for at most {runtime.longest_interruption(id)} steps")
  }
}
```
```text
101 objects, waiting for the slow task: true
2 objects
task 0 was interrupted for at most 3 steps
task 1 was interrupted for at most 6 steps
```

demo/main.stet interleaves single steps, and prints a cycle as a timeline. Build it with
`stet build demo/main.stet -o tmp/demo`, and run `tmp/demo`.

## Calls
| To | Call |
|-|-|
| Manage tasks | `start`, `spawn`, `sleep`, `wake`, `end` |
| Take one step | `begin(task, operation)` if its `status` is `:ready`, and otherwise `step(task)`; `step_collector()` |
| Take many | `run(task, operation)`, `catch_up(task)`, `run_collector()` |
| Look | `longest_interruption`, `phase_of`, `posted_phase`, `is_collecting`, `object_in`, `is_freed`, `object_count` |

An operation is `:allocate`, `:assign`, `:clear`, `:load` or `:store`, on the task's own numbered
variables. One that can't be done fails with a `Refusal`, such as `:heap_full`. After each, the task
looks for a handshake. A task with nothing to do has to `sleep`, or be given `step`s, or else it's a
slow task like any other.

## A cycle
The collector posts each phase, and waits until every task has answered. It answers for those that
are asleep, and a new task starts in the posted phase. Each task writes by the last phase that it
answered.

| Phase | To answer, a task | A write marks | Then the collector |
|-|-|-|-|
| `recording` | takes one step | the old and the new object | posts the next |
| `settling` | takes one step | the old and the new object | posts the next |
| `marking` | first marks its variables, one in each step | the old and the new object | posts the next |
| `tracing` | takes one step | the old object | traces, one field in each step |
| `quiet` | takes one step | nothing | sweeps, one slot in each step |

A recorded write reads, marks and stores in separate steps, and others can run between them. Marking
one object, allocating one and starting a task are each one indivisible step. Every step is seen by
all at once, so weak memory ordering isn't simulated.

## What a slow task costs
The others are unaffected only while the heap has room. A cycle waits for each task five times, and
frees nothing until the last of those. If the heap fills meanwhile, every allocation fails with
`:heap_full`, however much of the heap is garbage. A task that stays awake and never takes a step
stops all freeing for good.

For example, take a heap of 10,000, four tasks that keep allocating into one variable with a step on
each tick, and a collector with eight steps on each tick. Every task has four variables. Only four
objects are ever reachable, but over a million ticks (test/slow_task.stet):

| If a fifth task | Allocations refused |
|-|-|
| takes a step on each tick | none |
| is asleep | none |
| takes a step every 1,000 ticks | 83% |

So put a task to `sleep` before a long pause, or leave room for all that's allocated in two cycles.

## What's proved
- While any task that hasn't ended has yet to acknowledge the posted phase, the collector doesn't
  post another, trace or free.
- The collector only ever reports waiting for a task that's awake and has yet to answer.
- On any schedule, a task finishes a write within three more steps of its own, and an answer within
  one step for each of its variables and one more. It's then free to go on, whatever the collector
  and the other tasks do (proved.stet). The interruption that's reported never exceeds that bound.

The proofs cover calls that return. Indexes and sums are checked at run time, as is that no freed
slot is marked, read or written.

## What's only tested
- **No object that a task can reach is freed.**
- Every cycle finishes if the tasks that are waited for take steps, however others start, sleep or
  end.
- What's unreachable when a cycle begins is freed by its end.
- The interruption that's reported is the true one.

The first two are checked in every state that small runtimes can reach, under any program and any
schedule: about 3 million states by test/every_schedule.stet, and 70 million by
slow/every_schedule.stet, with up to three tasks or three objects. All four are checked on random
schedules of larger ones, against a model that never frees.

test/large.stet runs 20 million objects and a million tasks. On one machine an operation took 15 ns,
and a cycle took 11 ns for each object that it kept, 4 ns for each that it freed and 90 ns for each
task.
