// An on-the-fly garbage collector for simulated tasks. It changes phase through a separate
// handshake with each task, so there is never a moment when all of them are stopped.
//
// Nothing runs by itself: the caller chooses who takes each step. A TaskId or an Object means
// something only to the Runtime that it came from.

pub module

import ./collector { Collector }
import ./count
import ./heap { Link, ObjectHeap, Slot, empty }
import ./phase { Notice }
import ./report { Ledger }
import ./roster { Roster }
import ./specs/progress
import ./specs/safety
import ./task

pub type Barrier = phase.Barrier
pub type CollectorStep = collector.CollectorStep
pub type CycleReport = report.CycleReport
pub type FieldCount = heap.FieldCount
pub type Holdup = report.Holdup
pub type Object = heap.Object
pub type Operation = task.Operation
pub type Patience = count.Count
pub type Phase = phase.Phase
pub type Refusal = task.Refusal
pub type Status = task.Status
pub type TaskId = roster.TaskId

// The fields are internal so that the laws in proved.stet can read them.
pub type Runtime {
  internal readonly heap: ObjectHeap,
  internal readonly roster: Roster,
  internal readonly collector: Collector,
  internal readonly ledger: Ledger,
}
  // Every method keeps the invariant that stops a reachable object from being freed.
  claim safety.holds(@collector, @roster, @heap)

  // No slot is lost, so the heap is only full when it has `capacity` objects.
  claim @heap.vacant_slots.size == @heap.marks.count(mark => mark == :vacant)

  // No handshake outlasts its cycle.
  claim @collector.is_collecting or @roster.unchecked == 0

  // A cycle traces each field and sweeps each slot at most once.
  claim @heap.most_left_to_trace() <= @heap.capacity * @heap.field_count
  claim @collector.last_unswept < @heap.marks.size

  // There's a report of the cycle under way just when there's such a cycle.
  claim (@ledger.current is not none) == @collector.is_collecting

  // Each interruption is counted from 0.
  claim every each in @roster.tasks { each.activity is :answering or each.interruption == 0 }

// Makes a runtime with no tasks. Its heap grows as it's used, up to `capacity` objects, each of
// which has `field_count` fields.
pub fn Runtime.new(capacity: u32, field_count: FieldCount) -> Runtime {
  objects = ObjectHeap(capacity, field_count)
  notice = Notice { phase: :quiet, birth_mark: objects.live_mark }
  Runtime { heap: objects, roster: Roster(notice), collector: Collector(), ledger: Ledger() }
}

// Starts a task whose variables are all empty.
pub fn Runtime.start(edit self, variable_count: Size) -> TaskId {
  claim never panics
  claim @status(result) == :ready and @longest_interruption(result) == 0
  claim result.number == (old self).roster.tasks.size
  claim @roster.tasks[result.number].variable_count == variable_count
  claim every slot in @roster.tasks[result.number].variables { slot == empty }

  @roster.start(variable_count)
}

// Has a ready task start another, and pass it the object in its variable `argument`. The new task
// finds that in its variable 0, and this is how tasks come to share objects.
pub fn Runtime.spawn(edit self, parent: TaskId, argument: Int, variable_count: Size) -> TaskId
    fails Refusal {
  require parent.number < @roster.tasks.size, variable_count >= 1

  spec before = (old self).roster.tasks[parent.number]
  spec status = before.status()

  claim never panics
  claim succeeds == (before.activity is :ready and 0 <= argument < before.variables.size)
  claim if status != :ready {
    fails :not_ready(status)
  } else {
    succeeds or fails :no_such_variable(argument)
  }

  claim if succeeds {
    child = @roster.tasks[result.number]
    result.number == (old self).roster.tasks.size
      and child.variable_count == variable_count
      and every at, slot in child.variables {
        slot == if at == 0 { before.variables[argument] } else { empty }
      }
  }

  claim if succeeds {
    @status(result) == :ready and @longest_interruption(result) == 0
  }

  @roster.spawn(parent, argument, variable_count, edit @heap)
}

// Puts a ready task to sleep. It keeps its objects, and the collector answers for it.
pub fn Runtime.sleep(edit self, id: TaskId) fails Refusal {
  require id.number < @roster.tasks.size

  spec status = (old self).status(id)

  claim never panics
  claim if status == :ready {
    succeeds and @status(id) == :asleep
  } else {
    fails :not_ready(status)
  }

  @roster.sleep(id)
}

// Wakes a sleeping task, at once. If it owes an answer, it gives that before any operation.
pub fn Runtime.wake(edit self, id: TaskId) fails Refusal {
  require id.number < @roster.tasks.size

  spec status = (old self).status(id)

  claim never panics
  claim if status == :asleep {
    succeeds and @status(id) is :ready | :answering
  } else {
    fails :not_asleep(status)
  }

  @roster.wake(id)
}

// Ends a task, whatever it's doing, and drops its variables and any unfinished write. Its longest
// interruption can still be read.
pub fn Runtime.end(edit self, id: TaskId) {
  require id.number < @roster.tasks.size

  claim never panics

  @roster.end(id)
}

// Has a ready task take the first step of an operation. Afterward it may have a write to finish or
// a handshake to answer, and `step` takes those steps. An operation that's refused changes no
// variable or object, but the task still notices a handshake.
pub fn Runtime.begin(edit self, id: TaskId, operation: Operation) fails Refusal {
  require id.number < @roster.tasks.size, operation.fits(@heap)

  spec before = (old self).roster.tasks[id.number]

  claim never panics except [ObjectHeap.next_number, count.one_more]

  // No task's answer decides whether an operation is accepted. The phase only says whether the
  // sweep can have freed what a recalled object leads to.
  claim succeeds
    == (before.activity is :ready and before.can_do(operation, old @roster.posted, old @heap))
  claim if succeeds { @roster.tasks[id.number].has_begun(operation, before, @heap) }
  claim @object_count() == (old self).object_count() + Int(succeeds and operation is :allocate(_))
  claim if fails refusal {
    before.is_rightly_refused(operation, refusal, old @roster.posted, old @heap)
      and @roster.tasks[id.number].variables == before.variables
      and @heap.has_only_searched(old @heap)
  }

  @roster.begin(id, operation, edit @heap) catch refusal {
    record_outcome(edit @ledger, operation, refusal, @heap)
    fail refusal
  }

  record_outcome(edit @ledger, operation, none, @heap)
}

// Adds an operation to the reports. This is inline so that one which adds nothing costs nothing.
inline fn record_outcome(
  edit ledger: Ledger,
  operation: Operation,
  refusal: Refusal?,
  objects: ObjectHeap,
) {
  if refusal == :heap_full { ledger.record_full_heap() }

  // A recall that's refused for any other reason never got to the heap, so `last_search` would be
  // an earlier one's.
  if operation is :recall(_, _) and refusal is none | some(:gone(_)) {
    ledger.record_search(objects.last_search)
  }
}

// Has a task take one step of its write or its answer. A ready task only looks for a handshake,
// and one that's asleep or has ended does nothing.
pub fn Runtime.step(edit self, id: TaskId) {
  require id.number < @roster.tasks.size

  spec before = (old self).roster.tasks[id.number]

  // Interruptions are counted in steps, so a step can't mark more than one object.
  claim @heap.marks == old @heap.marks or any slot: Slot { @heap.has_only_grayed(slot, old @heap) }

  claim never panics
  claim @has_only_stepped(id, old self)
  claim if before.status() is :writing | :answering {
    progress.steps_until_ready(@roster.tasks[id.number]) < progress.steps_until_ready(before)
  }

  claim if before.write_under_way() is some(write) {
    @roster.tasks[id.number].has_kept_to(write, @heap)
  }

  @roster.step(id, edit @heap)
}

// Steps a task until it has finished any write and answered any handshake that's posted.
pub fn Runtime.catch_up(edit self, id: TaskId) {
  require id.number < @roster.tasks.size

  claim never panics
  claim if (old self).status(id) is not :asleep | :ended { @is_caught_up(id) }
  claim @has_only_stepped(id, old self)

  @step(id)
  @finish(id)
}

// Has a task do a whole operation with nothing in between, and leaves it ready for another. It
// first finishes whatever it was in the middle of.
pub fn Runtime.run(edit self, id: TaskId, operation: Operation) fails Refusal {
  require id.number < @roster.tasks.size, operation.fits(@heap)

  spec before = (old self).roster.tasks[id.number]
  spec is_awake = before.activity is not :asleep | :ended

  claim never panics except [ObjectHeap.next_number, count.one_more]
  claim succeeds == (is_awake and before.can_do(operation, old @roster.posted, old @heap))
  claim if succeeds { @roster.tasks[id.number].has_begun(operation, before, @heap) }
  claim if is_awake { @is_caught_up(id) }

  @finish(id)
  @begin(id, operation) catch refusal {
    @finish(id)
    fail refusal
  }

  @finish(id)
}

fn Runtime.finish(edit self, id: TaskId) {
  require id.number < @roster.tasks.size

  spec was_busy = (old self).status(id) is :writing | :answering

  claim terminates
  claim if was_busy { @is_caught_up(id) } else { identical(self, old self) }
  claim @has_only_stepped(id, old self)

  while @status(id) is :writing | :answering {
    decreases progress.steps_until_ready(@roster.tasks[id.number])

    @step(id)
  }
}

// Sets the most steps that the collector spends waiting in one handshake, for all tasks together.
// After that it stands in for them. Waits that it has already made in this handshake count too.
// With none, which is how a runtime starts, it waits for as long as a task takes.
pub fn Runtime.set_patience(edit self, patience: Patience?) {
  claim never panics
  claim @patience() == patience and @collector.waits == old @collector.waits

  @collector.set_patience(patience)
}

pub fn Runtime.patience(self) -> Patience? { @collector.patience }

// Has the collector take one step. If it's resting, that begins a cycle.
//
// This and Collector.step are inline because a call at each step makes tracing take twice as long.
pub inline fn Runtime.step_collector(edit self) -> CollectorStep {
  claim never panics except [count.one_more]

  // Each step brings the end of the phase nearer, unless it waits for a task that can answer.
  claim match result {
    :posted(_) | :finished => true
    :waiting_for(id) =>
      identical(@heap, old @heap) and identical(@roster, old @roster) and @is_awaited(id)
    else => @work_left() < (old self).work_left()
  }

  claim if result is :stood_in_for(id) { @has_only_stepped(id, old self) }

  step = @collector.step(edit @roster, edit @heap)

  // Most steps are these two, which no report counts. Skipping them here speeds up a large cycle.
  if step is not :traced | :passed_over { @ledger.record_step(step) }
  step
}

// Steps the collector until it finishes a cycle or has to wait. Returns the task that it's waiting
// for, or none if it finished. The wait counts as one step of its patience.
pub fn Runtime.run_collector(edit self) -> TaskId? {
  claim never panics except [count.one_more]
  claim terminates
  claim match result {
    some(id) => @is_awaited(id)
    none => not @is_collecting()
  }

  loop {
    decreases (@posts_left(), @work_left())

    match @step_collector() {
      :waiting_for(id) => return id
      :finished => return none
      else => {}
    }
  }
}

pub fn Runtime.status(self, id: TaskId) -> Status { @roster.task(id).status() }

// The most steps that a task has spent on any one handshake. It's never more than one for each of
// the task's variables, and one to answer.
pub fn Runtime.longest_interruption(self, id: TaskId) -> Size {
  @roster.task(id).longest_interruption
}

// The last phase that a task acknowledged, which decides how it writes.
pub fn Runtime.phase_of(self, id: TaskId) -> Phase { @roster.task(id).notice.phase }

pub fn Runtime.posted_phase(self) -> Phase { @roster.posted.phase }

// Whether a cycle has begun and not yet finished.
pub fn Runtime.is_collecting(self) -> Bool { @collector.is_collecting }

// What has happened so far in the cycle under way, if there is one. Making a report sorts its
// tasks, so it costs more than a step does.
pub fn Runtime.current_report(self) -> CycleReport? {
  claim report.shows(result, @ledger.current)

  @ledger.current?.report()
}

// What happened in the last cycle that finished, if any has.
pub fn Runtime.last_report(self) -> CycleReport? {
  claim report.shows(result, @ledger.last)

  @ledger.last?.report()
}

// The object that one of a task's variables holds, if any.
pub fn Runtime.object_in(self, id: TaskId, variable: Int) -> Object? fails Refusal {
  require id.number < @roster.tasks.size

  spec variables = @roster.tasks[id.number].variables

  claim never panics
  claim if variables.get(variable) is some(held) {
    succeeds and match result {
      none => held == empty
      some(object) => held != empty and object == @heap.object_at(held) and not @is_freed(object)
    }
  } else {
    fails :no_such_variable(variable)
  }

  slot = @roster.task(id).get(variable)
  if slot == empty { none } else { @heap.object_at(slot) }
}

pub fn Runtime.is_freed(self, object: Object) -> Bool { @heap.is_freed(object) }

// How many objects have been allocated and not freed.
pub fn Runtime.object_count(self) -> Int { @heap.object_count() }

spec fn Runtime.is_awaited(self, id: TaskId) -> Bool {
  @roster.tasks.get(id.number) is some(awaited)
    and awaited.owes_answer(@roster.posted)
    and awaited.activity is not :asleep
}

spec fn Runtime.is_caught_up(self, id: TaskId) -> Bool {
  @roster.tasks.get(id.number) is some(own)
    and own.activity is :ready
    and not own.owes_answer(@roster.posted)
}

// Whether all that can have happened is that a task got on with its write or its answer.
spec fn Runtime.has_only_stepped(self, id: TaskId, before: Runtime) -> Bool {
  before.roster.tasks.get(id.number) is some(was)
    and @roster.tasks.get(id.number) is some(now)
    and @roster.tasks == before.roster.tasks.with_item_at(id.number, now)
    and (now.variables, now.variable_count) == (was.variables, was.variable_count)
    and (@collector, @roster.posted) == (before.collector, before.roster.posted)
    and @heap.numbers == before.heap.numbers
    and (every slot: Slot { @heap.has(slot) == before.heap.has(slot) })
    and (@roster.posted.phase != :quiet or @heap.has_same_white_objects(before.heap))
    and every link: Link {
      now.target_after_write(@heap, link) == was.target_after_write(before.heap, link)
    }
}

internal spec fn Runtime.work_left(self) -> Int { progress.work_left(@collector, @roster, @heap) }
internal spec fn Runtime.posts_left(self) -> Int { progress.posts_left(@collector, @roster.posted) }
