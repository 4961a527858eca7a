// One simulated task. Each of its steps reads or writes at most one field, or marks one object, so
// the collector and the other tasks can run between any two of those.

import ./heap { ObjectHeap, Slot, empty }
import ./phase { Notice }

// Each number but `field` names one of the task's own variables.
pub type Operation =
  | allocate(into: Int)
  | assign(into: Int, from: Int)
  | clear(variable: Int)
  | load(into: Int, object: Int, field: Int)
  | store(object: Int, field: Int, from: Int)

pub type Status = ready | writing

pub type Refusal =
  | not_ready(Status)
  | no_such_variable(Int)
  | no_such_field(Int)
  | empty_variable(Int)
  | heap_full

pub Refusal is Shown {
  fn text(self) -> Text {
    match self {
      :not_ready(status) => "the task can't do that while its status is {status.name}"
      :no_such_variable(variable) => "the task has no variable {variable}"
      :no_such_field(field) => "objects have no field {field}"
      :empty_variable(variable) => "variable {variable} holds no object"
      :heap_full => "the heap is at its capacity"
    }
  }
}

pub data Write { object: Slot, field: u32, target: Slot }

// What the task's next step will do.
pub type Activity =
  | ready
  | marking_overwritten(write: Write, overwritten: Slot)
  | marking_target(Write)
  | storing(Write)

pub type Task {
  pub readonly variables: List<Slot>,
  // The last notice that the task acknowledged.
  pub readonly notice: Notice,
  pub readonly activity: Activity = :ready,
}

pub fn Task.new(variable_count: Size, notice: Notice) -> Task {
  Task { variables: List.filled(variable_count, empty), notice }
}

pub fn Task.status(self) -> Status {
  match @activity {
    :ready => :ready
    :marking_overwritten(_, _) | :marking_target(_) | :storing(_) => :writing
  }
}

pub fn Task.get(self, variable: Int) -> Slot {
  @variables.get(variable) else fail Refusal.no_such_variable(variable)
}

// Takes an operation's first step. Only a recorded write has more.
pub fn Task.begin(edit self, operation: Operation, edit heap: ObjectHeap) {
  if @activity is not :ready { fail Refusal.not_ready(@status()) }

  match operation {
    :allocate(into) => {
      _ = @get(into)
      @variables[into] = heap.allocate(@notice.birth_mark) else fail Refusal.heap_full
    }
    :assign(into, from) => @set(into, @get(from))
    :clear(variable) => @set(variable, empty)
    :load(into, object, field) =>
      @set(into, heap.load(@object_in(object), checked_field(heap, field)))
    :store(object, field, from) => {
      write = Write {
        object: @object_in(object),
        field: checked_field(heap, field),
        target: @get(from),
      }

      if @notice.phase.barrier == :off {
        heap.store(write.object, write.field, write.target)
      } else {
        @activity = :marking_overwritten(write, heap.load(write.object, write.field))
      }
    }
  }
}

// Takes the next step of whatever the task is in the middle of.
pub fn Task.step(edit self, edit heap: ObjectHeap) {
  match @activity {
    :ready => {}
    :marking_overwritten(write, overwritten) => {
      heap.mark(overwritten)
      @activity = if @is_strict() { :marking_target(write) } else { :storing(write) }
    }
    :marking_target(write) => {
      heap.mark(write.target)
      @activity = :storing(write)
    }
    :storing(write) => {
      heap.store(write.object, write.field, write.target)
      @activity = :ready
    }
  }
}

fn Task.is_strict(self) -> Bool { @notice.phase.barrier == :strict }

fn Task.set(edit self, variable: Int, slot: Slot) {
  _ = @get(variable)
  @variables[variable] = slot
}

fn Task.object_in(self, variable: Int) -> Slot {
  slot = @get(variable)
  if slot == empty { fail Refusal.empty_variable(variable) }
  slot
}

pub fn checked_field(heap: ObjectHeap, field: Int) -> u32 {
  if not 0 <= field < heap.field_count { fail Refusal.no_such_field(field) }
  u32(field)
}
