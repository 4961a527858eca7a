# Notes

## Open questions about the spec
- **Does starving the others of memory count as freezing them?** Nothing is freed while the
  collector waits for a slow task, so the heap can fill with garbage, and the others' allocations
  then fail (README.md has an example). If that counts, rule 3 isn't met on a full heap. The spec
  has the collector wait for every running task, so a cure would need a change there, such as
  letting it answer for a slow task that's between operations, as it does for a sleeping one.
- **Is "depend only on its own variables" a limit, or an exact figure?** It's built as a limit: a
  step for each variable, and one more. Below that, others have a say. A sleeper with 1,000
  variables reports 0 if the collector answers for it, and 1,001 if it wakes while a slow task is
  keeping the collector from doing so. An exact figure would have to count work that the task never
  did.
- **Is a task that's answering "stopped"?** It's taken not to be, since it needs nobody else in
  order to go on. So the collector posts to all at once, and every task can be answering at the
  same moment. To rule that out, tasks would have to take turns, and a slow one would then keep the
  rest from answering.
- **Should a task that has ended be forgotten?** Its record is kept so that it can still be reported
  on, and takes about 80 bytes: 10 million short tasks leave 760 MB. Freeing it would need a call
  that gives up a task's id.
- **"Until all have answered, writes follow stricter recording rules."** A task can't follow a rule
  that it hasn't heard of, so each task writes by the last phase that it acknowledged. Its writes
  are strict from its answer to a cycle's first handshake, and stay strict until every task has
  marked its variables and a further handshake has told it so.
- **What is an interruption?** Tasks are simulated, so it's counted in the task's own steps: those
  that it spends on one handshake. The steps that record a write, three at most, count as part of
  that write.
- **What if the heap is full?** The allocation fails at once. Waiting for the collector would let
  one slow task freeze the others.

## Rules that must always hold
1. An object that a task can reach is never freed, however the steps interleave.
2. The collector never moves on while a task has yet to acknowledge the phase.
3. A slow task never holds up another task.
4. The limit on my task's longest interruption depends only on how many variables it has.
5. A task that starts, sleeps or ends never leaves the collector waiting forever.
6. What's unreachable when a cycle begins has been freed when that cycle ends.
7. What my task can reach changes only when it or another task asks for that.

## Other rules
- A task's variables are the only roots. An object that no task holds or can reach is garbage.
- Every object in a runtime has the same number of fields, and a field holds an object or nothing.
- A task that wakes while the collector is marking its variables marks the rest itself. Only those
  steps count as its interruption, so one that sleeps through every handshake reports 0.
- Only a ready task can sleep or spawn. A task can be ended at any time, and an unfinished write is
  then dropped. Ending it again does nothing.
- A spawned task needs at least one variable, for its argument. Asking for none is the caller's bug,
  and panics.
- A task or an object from another runtime isn't detected. The call either panics, or takes it for
  one of this runtime's own, so `end` could end the wrong task.
