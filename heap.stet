// The objects that tasks share, and their marks. This module knows nothing of tasks or phases.
// Getting an object back by its name is in recall.stet.
//
// An object is white until it's marked, gray while it waits to have its fields traced, and then
// black. The meaning of the two marks is swapped for each cycle, so no pass has to clear them.

part recall, specs/reach

// Where an object is stored. A slot is used again once its object has been freed.
pub type Slot = u32

// What an empty variable or field holds. This slot has no object and always counts as marked, so
// marking needs no test for it.
pub const empty: Slot = 0

pub type FieldCount = Int where 1 <= it <= 0xffff_ffff

// `gone` is a kind of white. It notes that a recall found the object to be gone (recall.stet), so
// that none has to search it again. The sweep is sure to free it, which also clears the note.
pub type Mark = vacant | even | odd | gone

// Names an object, without keeping it alive. Objects are numbered from 1 as they're allocated, and
// a number is never used again.
pub type Object { internal readonly slot: Slot, pub readonly number: Int }

pub Object is Equal

pub Object is Shown {
  fn text(self) -> Text { "object {@number}" }
}

pub type ObjectHeap {
  pub readonly capacity: u32,
  pub readonly field_count: FieldCount,
  // The mark of the objects that the latest cycle has found.
  pub readonly live_mark: Mark = :even,
  pub readonly marks: List<Mark> = [:even],
  // Every slot's fields, one slot after another.
  pub readonly fields: List<Slot>,
  pub readonly numbers: List<Int> = [0],
  pub readonly allocation_count: Int = 0,
  // What that count was when tracing last ended. A white object can't refer to any later one.
  pub readonly count_before_sweep: Int = 0,
  // How many objects had their fields looked at by the latest recall, for Runtime.begin to report.
  // It can't be returned, since a recall may fail with a Refusal, which has no place for it.
  pub readonly last_search: Size = 0,
  pub readonly vacant_slots: List<Slot> = [],
  pub readonly gray: List<Slot> = [],
  // The fields that are left of the object that's being traced, as positions in `fields`.
  pub readonly trace_at: Size = 0,
  pub readonly trace_end: Size = 0,
  // The heap as it was when tasks were last asked to mark their variables (specs/safety.stet).
  pub readonly snapshot: ProofOnly<Snapshot> = proof_only(Snapshot { marks: [], fields: [] }),
}
  claim 1 <= @marks.size <= @capacity + 1 and @numbers.size == @marks.size
  claim @fields.size == @marks.size * @field_count
  claim @live_mark is :even | :odd and @marks[empty] == @live_mark
  claim @allocation_count >= 0 and every number in @numbers { number <= @allocation_count }
  claim @numbers[empty] == 0 and 0 <= @count_before_sweep <= @allocation_count

  // Only marked objects are traced.
  claim every slot in @gray { @marks.get(slot) == @live_mark }
  claim @trace_at <= @trace_end
  claim if @trace_at < @trace_end {
    slot = @trace_at / @field_count
    @marks.get(slot) == @live_mark and @trace_end == (slot + 1) * @field_count
  }

  // No slot is offered for reuse while it has an object, or offered twice.
  claim every slot in @vacant_slots { slot < @marks.size and @marks[slot] == :vacant }
  claim every later in 0..@vacant_slots.size {
    every earlier in 0..later { @vacant_slots[earlier] != @vacant_slots[later] }
  }

  // Nothing that a task does adds to the most that the collector may have to trace.
  claim every pub method except [unmark_all] {
    @most_left_to_trace() <= (old self).most_left_to_trace()
  }

pub fn ObjectHeap.new(capacity: u32, field_count: FieldCount) -> ObjectHeap {
  ObjectHeap { capacity, field_count, fields: List.filled(field_count, empty) }
}

// The highest slot that has ever been used.
pub fn ObjectHeap.last_slot(self) -> Slot { Slot(@marks.size - 1) }

pub fn ObjectHeap.object_count(self) -> Int { Int(@last_slot()) - @vacant_slots.size }

// The object that's in a slot, or was there last.
pub fn ObjectHeap.object_at(self, slot: Slot) -> Object { Object { slot, number: @numbers[slot] } }

pub fn ObjectHeap.is_freed(self, object: Object) -> Bool {
  @marks[object.slot] == :vacant or @numbers[object.slot] != object.number
}

// Whether a slot has an object, or is the empty one.
pub spec fn ObjectHeap.has(self, slot: Slot) -> Bool {
  slot < @marks.size and @marks[slot] != :vacant
}

pub spec fn ObjectHeap.is_marked(self, slot: Slot) -> Bool {
  slot < @marks.size and @marks[slot] == @live_mark
}

// Names one field of one slot.
pub data Link { slot: Slot, field: Size }

spec fn position(link: Link, field_count: Int) -> Int {
  opaque

  claim if field_count >= 0 { result >= 0 }

  link.slot * field_count + link.field
}

// What a field holds. One that doesn't exist, as in a freed object, counts as empty.
pub spec fn ObjectHeap.target(self, link: Link) -> Slot {
  target_in(@marks, @fields, @field_count, link)
}

pub spec data Snapshot { marks: List<Mark>, fields: List<Slot> }

pub fn ObjectHeap.take_snapshot(edit self) {
  claim every link: Link { @is_traced(link) == (old self).is_traced(link) }

  @snapshot = proof_only(Snapshot { marks: @marks, fields: @fields })
}

// What a field held in the snapshot.
pub spec fn ObjectHeap.original(self, link: Link) -> Slot {
  target_in(@snapshot.marks, @snapshot.fields, @field_count, link)
}

spec fn target_in(marks: [Mark], fields: [Slot], field_count: Int, link: Link) -> Slot {
  opaque

  if link.slot >= marks.size or marks[link.slot] == :vacant or link.field >= field_count {
    return empty
  }

  fields.get(position(link, field_count)) else empty
}

// Whether a field is a black object's, so that the collector won't look at it again.
pub spec fn ObjectHeap.is_traced(self, link: Link) -> Bool {
  opaque

  @is_marked(link.slot)
    and not @gray.has(link.slot)
    and not @trace_at <= position(link, @field_count) < @trace_end
}

pub spec fn ObjectHeap.has_gray(self) -> Bool { @gray.size > 0 or @trace_at != @trace_end }

// How many fields would be left to trace, if the heap filled up and all of it was then marked.
pub spec fn ObjectHeap.most_left_to_trace(self) -> Int {
  claim result >= 0

  unmarked = @capacity + 1 - @marks.count_of(@live_mark)
  (unmarked + @gray.size) * @field_count + @trace_end - @trace_at
}

// Whether the only change from `before` is that one white object has turned gray.
pub spec fn ObjectHeap.has_only_grayed(self, slot: Slot, before: ObjectHeap) -> Bool {
  before.has(slot)
    and not before.is_marked(slot)
    and @marks == before.marks.with_item_at(slot, before.live_mark)
    and @gray == before.gray + [slot]
    and (@live_mark, @trace_at, @trace_end) == (before.live_mark, before.trace_at, before.trace_end)
    and (@fields, @numbers, @vacant_slots) == (before.fields, before.numbers, before.vacant_slots)
}

// Makes an object whose fields are empty, or returns none if the heap is full.
pub fn ObjectHeap.allocate(edit self, mark: Mark) -> Slot? {
  claim (result is none) == ((old self).object_count() == @capacity)
  claim if result is some(slot) {
    not (old self).has(slot) and slot < @marks.size and @marks[slot] == mark
  }

  claim every other: Slot {
    result == other
      or (@has(other) == (old self).has(other) and @is_marked(other) == (old self).is_marked(other))
  }

  claim every link: Link { @target(link) == (old self).target(link) }
  claim every link: Link {
    result == link.slot or @is_traced(link) == (old self).is_traced(link)
  }

  claim if mark != :gone { @keeps_gone_marks_true(old self) } by { stays_gone(old self, self) }

  slot = @vacant_slots.pop() else { try @add_slot() }
  @allocation_count = @next_number()
  @marks[slot] = mark
  @numbers[slot] = @allocation_count
  first = @first_field(slot)
  @fields[first..first + @field_count].fill(empty)
  slot
}

// This overflows after 2^63 allocations, which is the one panic that an operation can reach.
fn ObjectHeap.next_number(self) -> Int { @allocation_count + 1 }

fn ObjectHeap.add_slot(edit self) -> Slot? {
  if @last_slot() == @capacity { return none }
  @marks.push(:vacant)
  @numbers.push(0)
  @fields.grow_by(@field_count, empty)
  @last_slot()
}

fn ObjectHeap.first_field(self, slot: Slot) -> Size { Int(slot) * @field_count }

pub fn ObjectHeap.load(self, slot: Slot, field: Size) -> Slot {
  require @marks[slot] != :vacant
  claim if field < @field_count { result == @target(Link { slot, field }) }

  @fields[@first_field(slot) + field]
}

pub fn ObjectHeap.store(edit self, slot: Slot, field: Size, target: Slot) {
  require @marks[slot] != :vacant
  claim if field < @field_count {
    every link: Link {
      @target(link) == if link == Link { slot, field } { target } else { (old self).target(link) }
    }
  }

  claim every link: Link { @is_traced(link) == (old self).is_traced(link) }
  claim if field < @field_count and @is_marked(slot) { @keeps_gone_marks_true(old self) } by {
    stays_gone(old self, self)
  }

  @fields[@first_field(slot) + field] = target
}

// Turns every object white.
pub fn ObjectHeap.unmark_all(edit self) {
  require @gray.is_empty(), @trace_at == @trace_end
  claim every link: Link { @target(link) == (old self).target(link) }

  @live_mark = if @live_mark == :even { :odd } else { :even }
  @marks[empty] = @live_mark
}

// Turns a white object gray, and leaves any other as it is.
pub fn ObjectHeap.mark(edit self, slot: Slot) {
  claim every other: Slot { @has(other) == (old self).has(other) }
  claim every other: Slot {
    @is_marked(other) == (other == slot or (old self).is_marked(other))
  }

  claim every link: Link { @target(link) == (old self).target(link) }
  claim every link: Link { @is_traced(link) == (old self).is_traced(link) }

  if @marks[slot] == @live_mark { return }
  if @marks[slot] == :vacant { panic("a freed object was reachable") }
  @marks[slot] = @live_mark
  @gray.push(slot)
}

// Marks what one field of a gray object refers to. Returns false if nothing was left to trace.
pub fn ObjectHeap.trace_field(edit self) -> Bool {
  claim result == (old self).has_gray()
  claim every slot: Slot {
    if @is_marked(slot) and not (old self).is_marked(slot) {
      any link: Link {
        (old self).is_marked(link.slot) and (old self).target(link) == slot
      }
    }
  }

  claim if result { @most_left_to_trace() < (old self).most_left_to_trace() }
  claim every link: Link { @target(link) == (old self).target(link) }
  claim every link: Link {
    if @is_traced(link) { (old self).is_traced(link) or @is_marked(@target(link)) }
  }

  if @trace_at == @trace_end {
    slot = @gray.pop() else return false
    @trace_at = @first_field(slot)
    @trace_end = @trace_at + @field_count
  }

  spec traced = Link { slot: Slot(@trace_at / @field_count), field: @trace_at % @field_count }
  prove (old self).is_marked(traced.slot) and (old self).target(traced) == @fields[@trace_at]
  @mark(@fields[@trace_at])
  @trace_at += 1
  true
}

pub fn ObjectHeap.end_tracing(edit self) { @count_before_sweep = @allocation_count }

// Frees a slot's object if it's white, and returns whether it did.
pub fn ObjectHeap.sweep(edit self, slot: Slot) -> Bool {
  claim result == ((old self).has(slot) and not (old self).is_marked(slot))
  claim every link: Link {
    @target(link) == if result and link.slot == slot { empty } else { (old self).target(link) }
  }

  claim @keeps_gone_marks_true(old self) by { stays_gone(old self, self) }

  if @marks[slot] == @live_mark or @marks[slot] == :vacant { return false }
  @marks[slot] = :vacant
  @vacant_slots.push(slot)
  true
}
