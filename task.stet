// One simulated task. Each of its steps reads or writes at most one field, or marks one object, so
// the collector and the other tasks can run between any two of those. The exceptions are in `set`,
// and in ObjectHeap.recall.
//
// A task looks for a new notice only at a safe point, which follows each operation. So it never
// answers in the middle of a write, and it runs an operation between any two answers, however
// quickly the collector posts them.

part specs/operations

import ./heap { Link, Object, ObjectHeap, Slot, empty }
import ./phase { Notice }
import ./specs/progress
import ./specs/safety

// Each number but `field` names one of the task's own variables.
pub type Operation =
  | allocate(into: Int)
  | assign(into: Int, from: Int)
  | clear(variable: Int)
  | load(into: Int, object: Int, field: Int)
  | recall(into: Int, name: Object)
  | store(object: Int, field: Int, from: Int)

// A name that fails this is from another runtime.
internal fn Operation.fits(self, heap: ObjectHeap) -> Bool {
  if self is :recall(_, name) { name.slot <= heap.last_slot() } else { true }
}

pub type Status = ready | writing | answering | asleep | ended

pub type Refusal =
  | not_ready(Status)
  | not_asleep(Status)
  | no_such_variable(Int)
  | no_such_field(Int)
  | empty_variable(Int)
  | heap_full
  | gone(Object)

pub Refusal is Shown {
  fn text(self) -> Text {
    match self {
      :not_ready(status) => "the task's status is {status.name}, and not ready"
      :not_asleep(status) => "the task's status is {status.name}, and not asleep"
      :no_such_variable(variable) => "the task has no variable {variable}"
      :no_such_field(field) => "objects have no field {field}"
      :empty_variable(variable) => "variable {variable} holds no object"
      :heap_full => "the heap is at its capacity"
      :gone(object) => "{object} is gone"
    }
  }
}

pub data Write { object: Slot, field: u32, target: Slot }

// What the task's next step will do.
pub type Activity =
  | ready
  | marking_overwritten(write: Write, overwritten: Slot)
  | marking_target(Write)
  | storing(Write)
  | answering
  | asleep
  | ended

pub type Task {
  pub readonly variable_count: Size,
  // These are dropped when the task ends.
  pub readonly variables: List<Slot>,
  // The last notice that the task acknowledged.
  pub readonly notice: Notice,
  pub readonly activity: Activity = :ready,
  // How many of its variables have been marked for the answer that it owes.
  pub readonly marked_count: Size = 0,
  // How many of its own steps it has spent on that answer, and the most that it has spent on any.
  pub readonly interruption: Size = 0,
  pub readonly longest_interruption: Size = 0,
}
  claim @interruption <= @marked_count <= @variables.size <= @variable_count
  claim @activity is :ended or @variables.size == @variable_count
  claim @interruption <= @longest_interruption <= @variable_count + 1
  claim every pub method except [sleep, wake, end] {
    (@activity is :asleep) == (old @activity is :asleep)
      and (@activity is :ended) == (old @activity is :ended)
  }

pub fn Task.new(variable_count: Size, notice: Notice) -> Task {
  Task { variable_count, variables: List.filled(variable_count, empty), notice }
}

pub fn Task.status(self) -> Status {
  match @activity {
    :ready => :ready
    :marking_overwritten(_, _) | :marking_target(_) | :storing(_) => :writing
    :answering => :answering
    :asleep => :asleep
    :ended => :ended
  }
}

pub fn Task.get(self, variable: Int) -> Slot {
  @variables.get(variable) else fail Refusal.no_such_variable(variable)
}

pub fn Task.owes_answer(self, posted: Notice) -> Bool {
  @activity is not :ended and @notice.phase != posted.phase
}

// Takes an operation's first step. Only a recorded write has more.
pub fn Task.begin(edit self, operation: Operation, posted: Notice, edit heap: ObjectHeap) {
  claim safety.is_kept(old self, self, posted, old heap, heap)
  claim if operation is :recall(_, name) {
    @has_only_recalled(name, old self, old heap, heap)
  } else {
    @has_stayed_within_reach(old self, old heap, heap)
  }

  claim if old @activity is :ready { progress.has_had_turn(old self, self, posted) }

  if @activity is not :ready { fail Refusal.not_ready(@status()) }

  // Without this safe point, a task that kept retrying on a full heap would never answer, and so
  // nothing would ever be freed for it.
  @perform(operation, posted, edit heap) catch refusal {
    @reach_safe_point(posted)
    fail refusal
  }

  if @activity is :ready { @reach_safe_point(posted) }
}

fn Task.perform(edit self, operation: Operation, posted: Notice, edit heap: ObjectHeap) {
  proved require @activity is :ready

  match operation {
    :allocate(into) => {
      _ = @get(into)
      slot = heap.allocate(@notice.birth_mark) else fail Refusal.heap_full
      @set(into, slot, edit heap)
    }
    :assign(into, from) => @set(into, @get(from), edit heap)
    :clear(variable) => @set(variable, empty, edit heap)
    :load(into, object, field) => {
      slot = heap.load(@object_in(object), checked_field(heap, field))

      // This shows that it hasn't been freed, and so that marking it can't panic.
      prove slot == heap.target(Link { slot: @variables[object], field })
      @set(into, slot, edit heap)
    }
    :recall(into, name) => {
      _ = @get(into)

      // This goes by the posted phase, since the task's own doesn't say whether tracing has ended.
      slot = heap.recall(name, posted.phase != :quiet) else fail Refusal.gone(name)
      @set(into, slot, edit heap)
    }
    :store(object, field, from) => {
      write = Write {
        object: @object_in(object),
        field: checked_field(heap, field),
        target: @get(from),
      }

      if @notice.phase.barrier == :off {
        heap.store(write.object, write.field, write.target)
      } else {
        @activity = :marking_overwritten(write, heap.load(write.object, write.field))
      }
    }
  }
}

// Takes the next step of whatever the task is in the middle of. A ready task only looks for a
// new notice.
pub fn Task.step(edit self, posted: Notice, edit heap: ObjectHeap) {
  claim safety.is_kept(old self, self, posted, old heap, heap)
  claim @has_stayed_within_reach(old self, old heap, heap)
  claim if old @activity is not :asleep { progress.has_had_turn(old self, self, posted) }

  match @activity {
    :ready => @reach_safe_point(posted)
    :marking_overwritten(write, overwritten) => {
      heap.mark(overwritten)
      @activity = if @is_strict() { :marking_target(write) } else { :storing(write) }
    }
    :marking_target(write) => {
      heap.mark(write.target)
      @activity = :storing(write)
    }
    :storing(write) => {
      heap.store(write.object, write.field, write.target)
      @reach_safe_point(posted)
    }
    :answering => {
      steps = @interruption + 1
      @longest_interruption = max(@longest_interruption, steps)
      @work_on_answer(posted, edit heap)
      if @owes_answer(posted) { @interruption = steps } else { @activity = :ready }
    }
    :asleep | :ended => {}
  }
}

// Takes one step for a task that's awake and owes an answer. It's the collector's step, so it isn't
// an interruption, and a ready task stays ready.
pub fn Task.stand_in(edit self, posted: Notice, edit heap: ObjectHeap) {
  require @owes_answer(posted), @activity is not :asleep
  claim safety.is_kept(old self, self, posted, old heap, heap)
  claim @has_stayed_within_reach(old self, old heap, heap)
  claim progress.has_had_turn(old self, self, posted)

  if @status() == :writing { return @step(posted, edit heap) }
  @work_on_answer(posted, edit heap)
  if not @owes_answer(posted) { @activity = :ready }
}

// Makes a task in the posted phase, whose first variable holds what one of this task's does.
pub fn Task.spawn(
  edit self,
  argument: Int,
  variable_count: Size,
  posted: Notice,
  edit heap: ObjectHeap,
) -> Task {
  require variable_count >= 1
  claim safety.is_kept(old self, self, posted, old heap, heap)
  claim @has_stayed_within_reach(old self, old heap, heap)
  claim if old @activity is :ready { progress.has_had_turn(old self, self, posted) }
  claim if succeeds { safety.is_kept(old self, result, posted, old heap, heap) }
  claim if succeeds { result.has_stayed_within_reach(old self, old heap, heap) }

  if @activity is not :ready { fail Refusal.not_ready(@status()) }
  @reach_safe_point(posted)
  slot = @get(argument)

  // The child may start out as having marked its variables while its parent has yet to, so this
  // is recorded as a write would be.
  if @is_strict() { heap.mark(slot) }
  var child = Task(variable_count, posted)
  child.variables[0] = slot
  child
}

// A task can't sleep in the middle of an answer. Otherwise it could be awake whenever the collector
// looked, and yet never answer.
pub fn Task.sleep(edit self) {
  if @activity is not :ready { fail Refusal.not_ready(@status()) }
  @activity = :asleep
}

// If the collector was partway through answering for the task, the task takes over from there. It
// doesn't wait, since the collector may be slow too.
pub fn Task.wake(edit self, posted: Notice) {
  if @activity is not :asleep { fail Refusal.not_asleep(@status()) }
  @reach_safe_point(posted)
}

// Any write that's under way is dropped. It has stored nothing yet, and at worst has marked an
// object that will now last one more cycle.
pub fn Task.end(edit self) {
  @activity = :ended
  @variables = []
  @marked_count = 0
  @interruption = 0
}

fn Task.reach_safe_point(edit self, posted: Notice) {
  proved require @activity is not :answering | :ended

  @activity = if @owes_answer(posted) { :answering } else { :ready }
}

// Marks one variable if the notice asks for that and any are left, and otherwise answers. The
// collector calls this directly for a task that's asleep.
pub fn Task.work_on_answer(edit self, posted: Notice, edit heap: ObjectHeap) {
  claim if @activity is :asleep and (old self).owes_answer(posted) {
    safety.is_kept(old self, self, posted, old heap, heap)
  }

  if posted.phase == :marking and @marked_count < @variables.size {
    heap.mark(@variables[@marked_count])
    @marked_count += 1
  } else {
    @notice = posted
    @marked_count = 0
    @interruption = 0
  }
}

fn Task.is_strict(self) -> Bool { @notice.phase.barrier == :strict }

fn Task.set(edit self, variable: Int, slot: Slot, edit heap: ObjectHeap) {
  _ = @get(variable)
  @variables[variable] = slot

  // The collector has stood in and marked this variable, and nobody will look at it again. Marking
  // in the same step hides no race, since nothing is freed until this task has answered.
  if variable < @marked_count { heap.mark(slot) }
}

fn Task.object_in(self, variable: Int) -> Slot {
  slot = @get(variable)
  if slot == empty { fail Refusal.empty_variable(variable) }
  slot
}

fn checked_field(heap: ObjectHeap, field: Int) -> u32 {
  if not 0 <= field < heap.field_count { fail Refusal.no_such_field(field) }
  u32(field)
}
