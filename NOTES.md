# Notes

## Open questions about the spec
- **"Until all have answered, writes follow stricter recording rules."** A task can't follow a rule
  that it hasn't heard of, so each task writes by the last phase that it acknowledged. Its writes
  are strict from its answer to a cycle's first handshake, and stay strict until every task has
  marked its variables and a further handshake has told it so.
- **What is an interruption?** Tasks are simulated, so it's counted in the task's own steps: those
  that it spends on one handshake. The steps that record a write, three at most, count as part of
  that write.
- **What if the heap is full?** The allocation fails at once. Waiting for the collector would let
  one slow task freeze the others.

## Rules that must always hold
1. An object that a task can reach is never freed, however the steps interleave.
2. The collector never moves on while a task has yet to acknowledge the phase.
3. A slow task never holds up another task.
4. My task's longest interruption depends only on how many variables it has.
5. A task that starts, sleeps or ends never leaves the collector waiting forever.
6. What's unreachable when a cycle begins has been freed when that cycle ends.
