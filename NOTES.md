# Notes

## Rules that must always hold
1. An object that a task can reach is never freed, however the steps interleave, including those in
   which the collector stands in for a task.
2. What's unreachable when a cycle begins has been freed when that cycle ends, unless a task recalls
   it meanwhile, or recalls an object that leads to it. Keeping a name keeps nothing alive.
3. The collector never moves on while a task owes an answer, and one that it gives for a task counts
   as that task's. No task that starts, sleeps or ends makes it pass over another, or leaves it
   waiting forever. A handshake's length doesn't depend on tasks that ended before it was posted.
4. A slow task never holds up another, and standing in never pauses one that's ready. The limit on a
   task's longest interruption depends only on how many variables it has. Starving the others of
   memory doesn't count as holding them up, and patience is its cure.
5. What a task can reach changes only when it or another task asks for that. So standing in never
   changes a variable or loses a write.
6. With a patience set, every cycle finishes within a limited number of the collector's steps,
   whatever the tasks do or fail to do.
7. A recall gives exactly the object that was named, or is refused and changes no variable and no
   object. It's refused as gone only if that object has been freed or leads to one that has,
   whatever was recalled or refused before.
8. Once the next cycle has begun, every allocation refused for a full heap has been counted in
   exactly one cycle's report, once.

## Other rules
### Tasks
- Only a ready task can sleep or spawn. A task can be ended at any time, and an unfinished write is
  then dropped. Ending it again does nothing.
- The collector takes no step on a task that has ended, even if that was during the handshake.
- A ready task looks for a handshake after an operation that's refused, too.
- A task that's answering isn't "stopped", since it needs nobody else in order to go on.
- The steps that record a write are part of that write, and not of an interruption.
- A task that wakes while the collector is marking its variables marks the rest itself, and only
  those steps count. So one that sleeps or stalls through every handshake reports an interruption
  of 0.

### Patience
- A change applies from the collector's next step. If a patience that was used up is raised or
  removed, the collector waits again, even partway through a task's write or answer.
- If a ready task puts an object in a variable that the collector has already marked for it, that
  object is marked too, so it lasts until the next cycle.

### Reports
- A cycle is under way from the step that posts `recording` to the step that finishes it. An
  allocation that's refused between two cycles is in no report until the next begins.
- A task is still listed once it has ended. Helping a sleeper is neither a wait nor standing in.

### Recall
- A recall is refused first for a task that isn't ready, then for a variable that doesn't exist, and
  only then as gone. A refusal as gone isn't counted in `refused` or `refused_before`.
- A search counts an object once it has looked at any of its fields. A recall of a freed object, or
  of one that the sweep would keep, searches nothing.
