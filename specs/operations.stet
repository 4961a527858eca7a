// When a task's operation is accepted, what it does, and what a step may touch. The claims on tasks
// are worded with these. None of this runs.

part of task

// Whether an operation names only what exists, there's room for what it allocates, and what it
// recalls isn't gone.
pub spec fn Task.can_do(self, operation: Operation, posted: Notice, heap: ObjectHeap) -> Bool {
  match operation {
    :allocate(into) => @has_variable(into) and heap.object_count() < heap.capacity
    :assign(into, from) => @has_variable(into) and @has_variable(from)
    :clear(variable) => @has_variable(variable)
    :recall(into, name) => @has_variable(into) and not heap.is_gone(name, posted.phase != :quiet)
    :load(variable, object, field) | :store(object, field, variable) => @has_variable(variable)
      and @has_variable(object)
      and @variables.get(object) != empty
      and 0 <= field < heap.field_count
  }
}

// Whether a refusal gives a reason that's true of this operation.
pub spec fn Task.is_rightly_refused(
  self,
  operation: Operation,
  refusal: Refusal,
  posted: Notice,
  heap: ObjectHeap,
) -> Bool {
  if @activity is not :ready { return refusal == :not_ready(@status()) }
  match refusal {
    :not_ready(_) | :not_asleep(_) => false
    :no_such_variable(variable) => operation.names(variable) and not @has_variable(variable)
    :no_such_field(field) => operation is :load(_, _, named) | :store(_, named, _)
      and field == named
      and not 0 <= field < heap.field_count
    :empty_variable(variable) => operation is :load(_, object, _) | :store(object, _, _)
      and variable == object
      and @variables.get(object) == empty
    :heap_full => operation is :allocate(_) and heap.object_count() == heap.capacity
    :gone(object) => operation is :recall(into, name)
      and object == name
      and @has_variable(into)
      and heap.is_gone(name, posted.phase != :quiet)
  }
}

spec fn Operation.names(self, variable: Int) -> Bool {
  match self {
    :allocate(only) | :clear(only) | :recall(only, _) => variable == only
    :assign(first, second) | :load(first, second, _) | :store(first, _, second) =>
      variable == first or variable == second
  }
}

spec fn Task.has_variable(self, variable: Int) -> Bool { 0 <= variable < @variable_count }

// Whether an operation has had its effect, or is a write that's now under way.
pub spec fn Task.has_begun(self, operation: Operation, before: Task, heap: ObjectHeap) -> Bool {
  match operation {
    :allocate(into) =>
      @held(into) != empty and heap.numbers.get(@held(into)) == heap.allocation_count
    :assign(into, from) => @held(into) == before.held(from)
    :clear(variable) => @held(variable) == empty
    :load(into, object, field) => Size.of(field) is some(at)
      and @held(into) == heap.target(Link { slot: before.held(object), field: at })
    :recall(into, name) => @activity is :ready | :answering
      and @held(into) == name.slot
      and heap.has(name.slot)
      and heap.numbers[name.slot] == name.number
    :store(object, field, from) => if @activity is :marking_overwritten(write, _) {
      write.object == @held(object) and write.field == field and write.target == @held(from)
    } else {
      Size.of(field) is some(at)
        and heap.target(Link { slot: @held(object), field: at }) == @held(from)
    }
  }
}

pub spec fn Write.link(self) -> Link { Link { slot: @object, field: @field } }
pub spec fn Write.has_landed(self, heap: ObjectHeap) -> Bool { heap.target(@link()) == @target }

pub spec fn Task.write_under_way(self) -> Write? {
  match @activity {
    :marking_overwritten(write, _) | :marking_target(write) | :storing(write) => write
    :ready | :answering | :asleep | :ended => none
  }
}

// Whether a write is still under way, or else has been stored.
pub spec fn Task.has_kept_to(self, write: Write, heap: ObjectHeap) -> Bool {
  if @write_under_way() is some(current) { current == write } else { write.has_landed(heap) }
}

// What a field will hold once the task has finished any write, if nobody else stores there.
pub spec fn Task.target_after_write(self, heap: ObjectHeap, link: Link) -> Slot {
  if @write_under_way() is some(write) and write.link() == link { return write.target }
  heap.target(link)
}

spec fn Task.held(self, variable: Int) -> Slot { @variables.get(variable) else empty }

// Whether a slot is in one of the task's variables, or its write has yet to mark or store it.
pub spec fn Task.refers_to(self, slot: Slot) -> Bool {
  opaque

  claim if @variables.has(slot) { result }

  @variables.has(slot) or match @activity {
    :marking_overwritten(write, overwritten) => slot == write.target or slot == overwritten
    :marking_target(write) | :storing(write) => slot == write.target
    :ready | :answering | :asleep | :ended => false
  }
}

// A step comes by an object only by loading or allocating it, stores only one that the task already
// referred to, and marks only one that it referred to or has just come by.
pub spec fn Task.has_stayed_within_reach(
  self,
  was: Task,
  before: ObjectHeap,
  after: ObjectHeap,
) -> Bool {
  before.marks.size <= after.marks.size
    and (every slot: Slot {
      if @refers_to(slot) and slot != empty and before.has(slot) and not was.refers_to(slot) {
        any link: Link { was.refers_to(link.slot) and before.target(link) == slot }
      }
    })
    and (every link: Link {
      target = after.target(link)
      target == before.target(link) or was.refers_to(target)
    })
    and every slot: Slot {
      if slot < before.marks.size {
        slot < after.marks.size
          and if after.numbers[slot] == before.numbers[slot] {
            after.marks[slot] == before.marks[slot]
              or ((was.refers_to(slot) or @refers_to(slot)) and after.is_marked(slot))
          } else {
            not before.has(slot) and after.numbers[slot] > before.numbers[slot]
          }
      }
    }
}

// A recall comes by the named object alone, marks only what that leads to, and changes no object.
spec fn Task.has_only_recalled(
  self,
  name: Object,
  was: Task,
  before: ObjectHeap,
  after: ObjectHeap,
) -> Bool {
  (after.numbers, after.fields) == (before.numbers, before.fields)
    and (every link: Link { after.target(link) == before.target(link) })
    and every slot: Slot {
      (slot == name.slot or was.refers_to(slot) or not @refers_to(slot))
        and (after.marks.get(slot) == before.marks.get(slot) or before.leads_to(name.slot, slot))
    }
}
