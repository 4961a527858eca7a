# Notes

## Open questions about the spec
- **Does starving the others of memory count as freezing them?** Nothing is freed while the
  collector waits for a slow task, so the heap can fill with garbage, and the others' allocations
  then fail (README.md has an example). If that counts, rule 3 isn't met on a full heap. The spec
  has the collector wait for every running task, so a cure would need a change there, such as
  letting it answer for a slow task that's between operations, as it does for a sleeping one.
- **"Until all have answered, writes follow stricter recording rules."** A task can't follow a rule
  that it hasn't heard of, so each task writes by the last phase that it acknowledged. Its writes
  are strict from its answer to a cycle's first handshake, and stay strict until every task has
  marked its variables and a further handshake has told it so.
- **What is an interruption?** Tasks are simulated, so it's counted in the task's own steps: those
  that it spends on one handshake. The steps that record a write, three at most, count as part of
  that write.
- **What if the heap is full?** The allocation fails at once. Waiting for the collector would let
  one slow task freeze the others.

## Rules that must always hold
1. An object that a task can reach is never freed, however the steps interleave.
2. The collector never moves on while a task has yet to acknowledge the phase.
3. A slow task never holds up another task.
4. My task's longest interruption depends only on how many variables it has.
5. A task that starts, sleeps or ends never leaves the collector waiting forever.
6. What's unreachable when a cycle begins has been freed when that cycle ends.

## Other rules
- A task's variables are the only roots. An object that no task holds or can reach is garbage.
- Every object in a runtime has the same number of fields, and a field holds an object or nothing.
- A task that wakes while the collector is marking its variables marks the rest itself. Only those
  steps count as its interruption, so one that sleeps through every handshake reports 0.
- Only a ready task can sleep or spawn. A task can be ended at any time, and an unfinished write is
  then dropped. Ending it again does nothing.
- A runtime keeps a small record of every task that has ended, so that it can still be reported on.
- A spawned task needs at least one variable, for its argument. Asking for none is the caller's bug,
  and panics. So may a task or an object from another runtime.
