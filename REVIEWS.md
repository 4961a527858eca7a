# Reviews

## 2027-01-09, at 412df66
One bug, in speed. No wrong answer, lost object or panic was found.

### Bug: looking up each entry of a cache once can take minutes during a sweep
**Input.** Use `Runtime(capacity: 400_000, field_count: 1)`, and one task with two variables.
1. Allocate 200,000 objects, store each in the field of the one before, and keep their names.
2. Clear both variables. Step the collector, with the task catching up, until it frees one object.
3. Recall each name once, oldest first.

**Right answer.** 200,000 refusals as gone, within seconds. This is the ticket's cache, with linked
entries, on a hundredth of the heap that README.md measures. The same recalls take 8 ms just before
that first object is freed, and 3 ms once all have been.

**What it did.** The refusals were right, but took 440 s. Lists of 10,000, 40,000 and 100,000 took
0.7 s, 12 s and 82 s. With a step of the collector's after each recall, 200,000 still took 278 s.
README.md warns that one recall can be slow, and so can repeating it. Here no name is tried twice,
and a recall averages just 2 ms.

### For the owner to decide
These gaps are already named in README.md or NOTES.md. Each was tried, and could hurt a user.
1. **A long recall is in no interruption** (NOTES.md, question 2). Nobody else can run during its one
   step, however much garbage it searches, so it's the kind of pause that SPEC.md wants to rule out.
   The task above reported a longest interruption of 3.
2. **An object that hasn't been freed can be refused as gone** (NOTES.md, question 1). Above, freeing
   one object got 199,999 others refused while `is_freed` was false for them. The ticket allows the
   refusal only for one that has been freed.

The owner has already settled two others, which behave as described: a name from another runtime was
taken for one of this runtime's own, and with no patience a stalled task got 99% of allocations
refused.

### What was tried
- README.md's three programs, the demo, and the figures in its two tables about a slow task.
- 82 million random moves against a new model, with capacities of 0 to 13, one to three fields, tasks
  with no variables, negative and huge indexes, calls in the wrong status, and patiences from 0 to
  the largest. They included 20,000 recalls that saved an object from the sweep. Nothing reachable
  was freed, no garbage outlasted its cycle, and nothing that was gone came back.
- In those same moves, `run`, `catch_up` and `run_collector` against a twin that took single steps.
- The largest capacity, objects of a million fields, a task of 10 million variables, and a report
  with a million tied tasks.

### What's called proved
Each of these slips was made in a scratch copy, and all 193 claims were still proved. The tests catch
each one, so these rules are only tested.
- A recorded write stores twice while `recording` is posted: as it begins, and in its last step.
- The sweep reports a vacant slot's old object as freed again, which inflates a report's `freed`.
- `run` gives `:heap_full` as the reason for a recall that's refused as gone.
