# Reviews

## 2027-01-09, at 412df66
One bug, in speed. No wrong answer, lost object or panic was found.

### Bug: looking up each entry of a cache once can take minutes during a sweep
**Input.** Use `Runtime(capacity: 400_000, field_count: 1)`, and one task with two variables.
1. Allocate 200,000 objects, store each in the field of the one before, and keep their names.
2. Clear both variables. Step the collector, with the task catching up, until it frees one object.
3. Recall each name once, oldest first.

**Right answer.** 200,000 refusals as gone, within seconds. This is the ticket's cache, with linked
entries, on a hundredth of the heap that README.md measures. The same recalls take 8 ms just before
that first object is freed, and 3 ms once all have been.

**What it did.** The refusals were right, but took 440 s. Lists of 10,000, 40,000 and 100,000 took
0.7 s, 12 s and 82 s. With a step of the collector's after each recall, 200,000 still took 278 s.
README.md warns that one recall can be slow, and so can repeating it. Here no name is tried twice,
and a recall averages just 2 ms.

### For the owner to decide
These gaps are already named in README.md or NOTES.md. Each was tried, and could hurt a user.
1. **A long recall is in no interruption** (NOTES.md, question 2). Nobody else can run during its one
   step, however much garbage it searches, so it's the kind of pause that SPEC.md wants to rule out.
   The task above reported a longest interruption of 3.
2. **An object that hasn't been freed can be refused as gone** (NOTES.md, question 1). Above, freeing
   one object got 199,999 others refused while `is_freed` was false for them. The ticket allows the
   refusal only for one that has been freed.

The owner has already settled two others, which behave as described: a name from another runtime was
taken for one of this runtime's own, and with no patience a stalled task got 99% of allocations
refused.

### What was tried
- README.md's three programs, the demo, and the figures in its two tables about a slow task.
- 82 million random moves against a new model, with capacities of 0 to 13, one to three fields, tasks
  with no variables, negative and huge indexes, calls in the wrong status, and patiences from 0 to
  the largest. They included 20,000 recalls that saved an object from the sweep. Nothing reachable
  was freed, no garbage outlasted its cycle, and nothing that was gone came back.
- In those same moves, `run`, `catch_up` and `run_collector` against a twin that took single steps.
- The largest capacity, objects of a million fields, a task of 10 million variables, and a report
  with a million tied tasks.

### What's called proved
Each of these slips was made in a scratch copy, and all 193 claims were still proved. The tests catch
each one, so these rules are only tested.
- A recorded write stores twice while `recording` is posted: as it begins, and in its last step.
- The sweep reports a vacant slot's old object as freed again, which inflates a report's `freed`.
- `run` gives `:heap_full` as the reason for a recall that's refused as gone.

## 2027-01-09, again, at 45c9d4d
No new bug. The code hasn't changed, so the one above still stands. This review looked at long runs,
memory, and use from another project.

### For the owner to decide
README.md or NOTES.md names each of these gaps, but not how much it can cost. The worst is first.
1. **Short-lived tasks can make each cycle far longer than the last, even with no waiting.** Use a
   capacity of 1,000, one field, a patience of 0 and one collector step on each tick. A worker with
   one variable allocates on every 100th tick, and catches up on the others. On each tick, also start
   two tasks and end them at once. The cycles took 181, 6,226 and 201,564 steps, and the fourth
   hadn't finished after 4.7 million. Only one object was ever reachable, but 97% of allocations were
   refused, and `current_report` listed no task, though README.md says that it tells why.
   - With one such task on each tick, 36% were refused over 5 million ticks. With nine in ten ticks,
     none were. Nor were any with two on each tick, if the collector took three steps.
   - Every cycle does end, as SPEC.md asks, and README.md says that "a task that starts adds to later
     handshakes". Should tasks that have already ended be able to starve the others?
2. **A busy cache can keep the heap full.** Use README.md's cache, a capacity of 1,000, eight fields,
   a patience of 0 and one task with one variable. Fetch one of 1,200 keys at random on each tick.
   From tick 3,000, give the collector two steps on each. Only one object is ever reachable, but
   158,404 of the next 997,000 fetches were refused for a full heap, at a steady rate. Allocating
   afresh each time, with no cache, had 10 refused. With four collector steps, the cache had 233.
   The ticket lets a recalled object outlast its cycle, but it wants a cache that keeps nothing alive.
3. **A report can say that nothing was refused when much was.** Refusals between cycles are in no
   report, and that's all of them for a caller who runs a whole cycle whenever the heap is full. One
   had 999 refusals, and every report said 0. README.md's "Choosing one" goes by that count.
4. **Ended tasks are never forgotten.** It's 80 bytes each, as NOTES.md says, so 100 million tasks
   that ran one at a time took 8 GB, with a heap of 100 objects.

### What was tried
- Adding the package to a new project, and building and releasing a program there. The compiler
  refuses to forge or alter a task's id or an object's name, or to read the heap.
- `stet release` of the package, and slow/every_schedule.stet, which the gate doesn't run. Both pass.
- "Choosing one" with the slow task started first, and with two slow tasks. A patience of 100 still
  cures both. But a task that never steps can be listed second, or with no patience not at all, if
  a newer one is slow too.
- The time of every single step, with 20 million objects and variables. No `step` or collector step
  took 1 ms, and no allocation took 4 ms.
- Recalls that save a list whose objects are from 1 to 4,096 slots apart: under 100 ns an object.
- The steps of a write in each phase, with the next one posted or not, and going back to a saved copy
  of a runtime.
- Reading `current_report` after every step, which made a cycle of 10,000 stalled tasks take 24 s.
  That's about the cost that README.md gives.
