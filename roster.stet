// All the tasks, and the handshake that brings each of them into the phase that's posted.

import ./gaps { Gaps }
import ./heap { ObjectHeap }
import ./phase { Notice }
import ./task { Operation, Task }

// Names a task. Tasks are numbered from 0 as they start, and a number is never used again.
pub type TaskId { pub readonly number: Size }

pub TaskId is Equal

pub TaskId is Shown {
  fn text(self) -> Text { "task {@number}" }
}

// What the collector found when it looked at one task.
pub type Check = answered | awaited | helped | stood_in

pub type Roster {
  pub readonly posted: Notice,
  pub readonly tasks: List<Task> = [],
  // The numbers of those that have ended, which the collector jumps over.
  pub readonly ended: Gaps,
  // The collector has yet to see an answer from the first `unchecked` tasks, and it works toward
  // the front.
  pub readonly unchecked: Size = 0,
}
  claim @unchecked <= @tasks.size and @ended.size() == @tasks.size
  claim every number, task in @tasks { @ended.has(number) == (task.activity is :ended) }

  // No task is passed over while it owes an answer, and none is looked at once it has ended.
  claim every number in @unchecked..@tasks.size { not @tasks[number].owes_answer(@posted) }
  claim not @ended.has(@unchecked - 1)

  // Only a new handshake adds to the tasks that the collector has yet to look at.
  claim every pub method except [post] { @checks_left() <= (old self).checks_left() }

pub fn Roster.new(posted: Notice) -> Roster { Roster { posted, ended: Gaps() } }

pub fn Roster.task(self, id: TaskId) -> read Task { @tasks[id.number] }

pub fn Roster.start(edit self, variable_count: Size) -> TaskId {
  @add(Task(variable_count, @posted))
}

pub fn Roster.spawn(
  edit self,
  parent: TaskId,
  argument: Int,
  variable_count: Size,
  edit heap: ObjectHeap,
) -> TaskId {
  child = @tasks[parent.number].spawn(argument, variable_count, @posted, edit heap)
  @add(child)
}

// A new task starts in the posted phase and owes no answer, so no stream of new tasks can prolong
// a handshake.
fn Roster.add(edit self, take task: Task) -> TaskId {
  proved require task.notice == @posted, task.activity is :ready

  id = TaskId { number: @tasks.size }
  @tasks.push(task)
  @ended.grow()
  id
}

pub fn Roster.begin(edit self, id: TaskId, operation: Operation, edit heap: ObjectHeap) {
  @tasks[id.number].begin(operation, @posted, edit heap)
}

pub fn Roster.step(edit self, id: TaskId, edit heap: ObjectHeap) {
  @tasks[id.number].step(@posted, edit heap)
}

pub fn Roster.sleep(edit self, id: TaskId) { @tasks[id.number].sleep() }
pub fn Roster.wake(edit self, id: TaskId) { @tasks[id.number].wake(@posted) }

pub fn Roster.end(edit self, id: TaskId) {
  had_ended = @task(id).activity is :ended
  @tasks[id.number].end()
  if had_ended { return }
  if @unchecked == id.number + 1 { @unchecked = @ended.skip_down(id.number) }
  @ended.add(id.number)
}

pub fn Roster.have_all_answered(self) -> Bool { @unchecked == 0 }

pub spec fn Roster.checks_left(self) -> Int {
  opaque

  claim 0 <= result <= @tasks.count(task => task.activity is not :ended)

  @tasks[..@unchecked].count(task => task.activity is not :ended)
}

// Begins a handshake. It touches no task, since each finds the notice at its next safe point.
pub fn Roster.post(edit self, notice: Notice) {
  require @have_all_answered()

  @posted = notice
  @unchecked = @ended.skip_down(@tasks.size)
}

// Takes one of the collector's steps in a handshake. Unless it may wait, it stands in.
pub fn Roster.check_next(edit self, edit heap: ObjectHeap, may_wait: Bool) -> (TaskId, Check) {
  require not @have_all_answered()
  claim if result.1 == :answered { @checks_left() < (old self).checks_left() }

  id = TaskId { number: @unchecked - 1 }
  edit task = @tasks[id.number]
  if task.owes_answer(@posted) {
    if task.activity is :asleep {
      task.work_on_answer(@posted, edit heap)
      return (id, :helped)
    }

    if may_wait { return (id, :awaited) }
    task.stand_in(@posted, edit heap)
    return (id, :stood_in)
  }

  @unchecked = @ended.skip_down(id.number)
  (id, :answered)
}
