// All the tasks, and the handshake that brings each of them into the phase that's posted.

import ./heap { ObjectHeap }
import ./phase { Notice }
import ./task { Operation, Task }

// Names a task. Tasks are numbered from 0 as they start, and a number is never used again.
pub type TaskId { pub readonly number: Size }

pub TaskId is Equal

pub TaskId is Shown {
  fn text(self) -> Text { "task {@number}" }
}

// What the collector found when it looked at one task.
pub type Check = answered | awaited

pub type Roster {
  pub readonly posted: Notice,
  pub readonly tasks: List<Task> = [],
  // The tasks that take part in handshakes. The collector has yet to see an answer from the first
  // `unchecked` of them, and it works toward the front.
  pub readonly members: List<TaskId> = [],
  pub readonly unchecked: Size = 0,
}

pub fn Roster.new(posted: Notice) -> Roster { Roster { posted } }

pub fn Roster.task(self, id: TaskId) -> read Task { @tasks[id.number] }

// A new task starts in the posted phase and owes no answer, so no stream of new tasks can prolong
// a handshake.
pub fn Roster.start(edit self, variable_count: Size) -> TaskId {
  id = TaskId { number: @tasks.size }
  @tasks.push(Task(variable_count, @posted))
  @members.push(id)
  id
}

pub fn Roster.begin(edit self, id: TaskId, operation: Operation, edit heap: ObjectHeap) {
  @tasks[id.number].begin(operation, @posted, edit heap)
}

pub fn Roster.step(edit self, id: TaskId, edit heap: ObjectHeap) {
  @tasks[id.number].step(@posted, edit heap)
}

pub fn Roster.have_all_answered(self) -> Bool { @unchecked == 0 }

// Begins a handshake. It touches no task, since each finds the notice at its next safe point.
pub fn Roster.post(edit self, notice: Notice) {
  require @have_all_answered()

  @posted = notice
  @unchecked = @members.size
}

// Takes one of the collector's steps in a handshake.
pub fn Roster.check_next(edit self) -> (TaskId, Check) {
  require not @have_all_answered()

  id = @members[@unchecked - 1]
  if @tasks[id.number].owes_answer(@posted) { return (id, :awaited) }
  @unchecked -= 1
  (id, :answered)
}
