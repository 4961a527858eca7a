# Notes

## Open questions about the spec
None.

## Rules that must always hold
1. An object that a task can reach is never freed, however the steps interleave, including those in
   which the collector stands in for a task.
2. The collector never moves on while a task has yet to acknowledge the phase. An answer that it
   gives for a task counts as that task's acknowledgment.
3. A slow task never holds up another task. Starving the others of memory doesn't count as holding
   them up, and patience is its cure.
4. The limit on my task's longest interruption depends only on how many variables it has.
5. A task that starts, sleeps or ends never leaves the collector waiting forever.
6. What's unreachable when a cycle begins has been freed when that cycle ends, unless a task recalls
   it meanwhile, or recalls an object that leads to it. Keeping a name keeps nothing alive.
7. What my task can reach changes only when it or another task asks for that.
8. With a patience set, every cycle finishes within a limited number of the collector's steps,
   whatever the tasks do or fail to do.
9. Standing in never pauses a task that's ready, changes a variable or loses a write.
10. A recall gives exactly the object that was named, or is refused and changes no variable and no
    object. It's refused as gone only if that object has been freed or leads to one that has,
    whatever was recalled or refused before.
11. However tasks end, the collector never passes over one that owes an answer, and a handshake's
    length doesn't depend on tasks that ended before it was posted.
12. Once the next cycle has begun, every allocation refused for a full heap has been counted in
    exactly one cycle's report, once.

## Other rules
- A task's variables are the only roots. An object that no task holds or can reach is garbage.
- Every object in a runtime has the same number of fields, and a field holds an object or nothing.
- An allocation on a full heap fails at once, and never waits for the collector.
- An interruption is counted in the task's own steps: those that it spends on one handshake. The
  steps that record a write count as part of that write.
- Rule 4 gives a limit, and not an exact figure. A task that wakes, or comes back, while the
  collector is marking its variables marks the rest itself, and only those steps count. So one that
  sleeps or stalls through every handshake reports 0.
- A task that's answering isn't "stopped", since it needs nobody else in order to go on.
- Only a ready task can sleep or spawn. A task can be ended at any time, and an unfinished write is
  then dropped. Ending it again does nothing.
- The record of a task that has ended is kept for good, and takes about 90 bytes.
- The collector looks at tasks newest first. It takes no step on one that has ended, even if that
  was during the handshake.
- A spawned task needs at least one variable, for its argument. Asking for none is the caller's bug,
  and panics.
- A task or an object from another runtime is the caller's bug, and isn't detected. The call either
  panics, or takes it for one of this runtime's own, so `end` could end the wrong task.

### Recall
- Any ready task can recall any object, in any phase and on a full heap. It takes one step, and the
  object's fields are as they were left.
- It's refused as gone if the object has been freed, even if a newer one has its room, or if it
  leads to one that has been. No other object is gone, and one that's gone stays gone.
- One recall during the sweep may take time in proportion to the garbage that it leads to.
- A task that isn't ready, and then a variable that doesn't exist, are refused first. Accepted or
  refused, a ready task then looks for a handshake. A refusal as gone isn't counted in a report.
- An object that's recalled during a cycle lasts until the next, even if it's dropped at once. So a
  busy cache can keep the heap full.

### Patience
- A patience is a whole number from 0 up, or none, as it is at first. A change applies from the
  collector's next step.
- It's the most steps that the collector spends waiting in one handshake, for all tasks together.
  The count starts afresh as each phase is posted, and includes waits from before a change.
- Once it's used up, the collector stands in for any task that it would have waited for. If it's
  then raised or removed, the collector waits again, even partway through a task's write or answer.
- Standing in takes one step of a task's write or answer. A ready task stays ready, a writing one is
  answering once it has stored, and an answering one is ready once the answer is given.
- If a ready task puts an object in a variable that the collector has already marked for it, that
  object is marked too, so it lasts until the next cycle.

### Reports
- There's a report of the cycle under way and one of the last that finished, and no others are kept.
- A cycle is under way from the step that posts `recording` to the step that finishes it. An
  allocation that's refused between two cycles is in no report until the next begins.
- A recall's search counts an object once it has looked at any of its fields. A recall of a freed
  object, or of one that the sweep would keep, searches nothing.
- A report lists each task that was waited or stood in for, even if it has ended. The largest sum of
  the two counts comes first, and ties go to the task that started first. Helping a sleeper doesn't
  count.
