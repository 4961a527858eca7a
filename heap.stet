// The objects that tasks share, and their marks. This module knows nothing of tasks or phases.
//
// An object is white until it's marked, gray while it waits to have its fields traced, and then
// black. The meaning of the two marks is swapped for each cycle, so no pass has to clear them.

part reach

// Where an object is stored. A slot is used again once its object has been freed.
pub type Slot = u32

// What an empty variable or field holds. This slot has no object and always counts as marked, so
// marking needs no test for it.
pub const empty: Slot = 0

pub type FieldCount = Int where 1 <= it <= 0xffff_ffff

// `gone` is a kind of white. It notes that a recall found the object to lead to a freed one, so
// that none has to search it again. The sweep is sure to free it, which also clears the note.
pub type Mark = vacant | even | odd | gone

// Names an object, without keeping it alive. Objects are numbered from 1 as they're allocated, and
// a number is never used again.
pub type Object { internal readonly slot: Slot, pub readonly number: Int }

pub Object is Equal

pub Object is Shown {
  fn text(self) -> Text { "object {@number}" }
}

pub type ObjectHeap {
  pub readonly capacity: u32,
  pub readonly field_count: FieldCount,
  // The mark of the objects that the latest cycle has found.
  pub readonly live_mark: Mark = :even,
  pub readonly marks: List<Mark> = [:even],
  // Every slot's fields, one slot after another.
  pub readonly fields: List<Slot>,
  pub readonly numbers: List<Int> = [0],
  pub readonly allocation_count: Int = 0,
  // What that count was when tracing last ended. A white object can't refer to any later one.
  pub readonly count_before_sweep: Int = 0,
  // How many objects had their fields looked at by the latest recall.
  pub readonly last_search: Size = 0,
  pub readonly vacant_slots: List<Slot> = [],
  pub readonly gray: List<Slot> = [],
  // The fields that are left of the object that's being traced, as positions in `fields`.
  pub readonly trace_at: Size = 0,
  pub readonly trace_end: Size = 0,
  // The heap as it was when tasks were last asked to mark their variables (safety.stet).
  pub readonly snapshot: ProofOnly<Snapshot> = proof_only(Snapshot { marks: [], fields: [] }),
}
  claim 1 <= @marks.size <= @capacity + 1 and @numbers.size == @marks.size
  claim @fields.size == @marks.size * @field_count
  claim @live_mark is :even | :odd and @marks[empty] == @live_mark
  claim @allocation_count >= 0 and every number in @numbers { number <= @allocation_count }
  claim @numbers[empty] == 0 and 0 <= @count_before_sweep <= @allocation_count

  // Only marked objects are traced.
  claim every slot in @gray { @marks.get(slot) == @live_mark }
  claim @trace_at <= @trace_end
  claim if @trace_at < @trace_end {
    slot = @trace_at / @field_count
    @marks.get(slot) == @live_mark and @trace_end == (slot + 1) * @field_count
  }

  // No slot is offered for reuse while it has an object, or offered twice.
  claim every slot in @vacant_slots { slot < @marks.size and @marks[slot] == :vacant }
  claim every later in 0..@vacant_slots.size {
    every earlier in 0..later { @vacant_slots[earlier] != @vacant_slots[later] }
  }

  // Nothing that a task does adds to the most that the collector may have to trace.
  claim every pub method except [unmark_all] {
    @most_left_to_trace() <= (old self).most_left_to_trace()
  }

pub fn ObjectHeap.new(capacity: u32, field_count: FieldCount) -> ObjectHeap {
  ObjectHeap { capacity, field_count, fields: List.filled(field_count, empty) }
}

// The highest slot that has ever been used.
pub fn ObjectHeap.last_slot(self) -> Slot { Slot(@marks.size - 1) }

pub fn ObjectHeap.object_count(self) -> Int { Int(@last_slot()) - @vacant_slots.size }

// The object that's in a slot, or was there last.
pub fn ObjectHeap.object_at(self, slot: Slot) -> Object { Object { slot, number: @numbers[slot] } }

pub fn ObjectHeap.is_freed(self, object: Object) -> Bool {
  @marks[object.slot] == :vacant or @numbers[object.slot] != object.number
}

// Whether a recall can tell that an object is gone without a search.
pub fn ObjectHeap.is_known_gone(self, object: Object) -> Bool {
  @is_freed(object) or @marks[object.slot] == :gone
}

// Whether a slot has an object, or is the empty one.
pub spec fn ObjectHeap.has(self, slot: Slot) -> Bool {
  slot < @marks.size and @marks[slot] != :vacant
}

pub spec fn ObjectHeap.is_marked(self, slot: Slot) -> Bool {
  slot < @marks.size and @marks[slot] == @live_mark
}

// Names one field of one slot.
pub data Link { slot: Slot, field: Size }

spec fn position(link: Link, field_count: Int) -> Int {
  opaque

  claim if field_count >= 0 { result >= 0 }

  link.slot * field_count + link.field
}

// What a field holds. One that doesn't exist, as in a freed object, counts as empty.
pub spec fn ObjectHeap.target(self, link: Link) -> Slot {
  target_in(@marks, @fields, @field_count, link)
}

pub spec data Snapshot { marks: List<Mark>, fields: List<Slot> }

pub fn ObjectHeap.take_snapshot(edit self) {
  claim every link: Link { @is_traced(link) == (old self).is_traced(link) }

  @snapshot = proof_only(Snapshot { marks: @marks, fields: @fields })
}

// What a field held in the snapshot.
pub spec fn ObjectHeap.original(self, link: Link) -> Slot {
  target_in(@snapshot.marks, @snapshot.fields, @field_count, link)
}

spec fn target_in(marks: [Mark], fields: [Slot], field_count: Int, link: Link) -> Slot {
  opaque

  if link.slot >= marks.size or marks[link.slot] == :vacant or link.field >= field_count {
    return empty
  }

  fields.get(position(link, field_count)) else empty
}

// Whether a field is a black object's, so that the collector won't look at it again.
pub spec fn ObjectHeap.is_traced(self, link: Link) -> Bool {
  opaque

  @is_marked(link.slot)
    and not @gray.has(link.slot)
    and not @trace_at <= position(link, @field_count) < @trace_end
}

pub spec fn ObjectHeap.has_gray(self) -> Bool { @gray.size > 0 or @trace_at != @trace_end }

// How many fields would be left to trace, if the heap filled up and all of it was then marked.
pub spec fn ObjectHeap.most_left_to_trace(self) -> Int {
  claim result >= 0

  unmarked = @capacity + 1 - @marks.count_of(@live_mark)
  (unmarked + @gray.size) * @field_count + @trace_end - @trace_at
}

// Whether the only change from `before` is that one white object has turned gray.
pub spec fn ObjectHeap.has_only_grayed(self, slot: Slot, before: ObjectHeap) -> Bool {
  before.has(slot)
    and not before.is_marked(slot)
    and @marks == before.marks.with_item_at(slot, before.live_mark)
    and @gray == before.gray + [slot]
    and (@live_mark, @trace_at, @trace_end) == (before.live_mark, before.trace_at, before.trace_end)
    and (@fields, @numbers, @vacant_slots) == (before.fields, before.numbers, before.vacant_slots)
}

// Whether the only change from `before` is what a refused recall notes about its search.
pub spec fn ObjectHeap.has_only_searched(self, before: ObjectHeap) -> Bool {
  identical(self, ObjectHeap { ..before, marks: @marks, last_search: @last_search })
    and @marks.size == before.marks.size
    and every slot, mark in before.marks {
      @marks[slot] == mark or (@marks[slot] == :gone and mark != :vacant and mark != @live_mark)
    }
}

// Makes an object whose fields are empty, or returns none if the heap is full.
pub fn ObjectHeap.allocate(edit self, mark: Mark) -> Slot? {
  claim (result is none) == ((old self).object_count() == @capacity)
  claim if result is some(slot) {
    not (old self).has(slot) and slot < @marks.size and @marks[slot] == mark
  }

  claim every other: Slot {
    result == other
      or (@has(other) == (old self).has(other) and @is_marked(other) == (old self).is_marked(other))
  }

  claim every link: Link { @target(link) == (old self).target(link) }
  claim every link: Link {
    result == link.slot or @is_traced(link) == (old self).is_traced(link)
  }

  claim if mark != :gone { @keeps_gone_marks_true(old self) } by { stays_gone(old self, self) }

  slot = @vacant_slots.pop() else { try @add_slot() }
  @allocation_count = @next_number()
  @marks[slot] = mark
  @numbers[slot] = @allocation_count
  first = @first_field(slot)
  @fields[first..first + @field_count].fill(empty)
  slot
}

// This overflows after 2^63 allocations, which is the one panic that an operation can reach.
fn ObjectHeap.next_number(self) -> Int { @allocation_count + 1 }

fn ObjectHeap.add_slot(edit self) -> Slot? {
  if @last_slot() == @capacity { return none }
  @marks.push(:vacant)
  @numbers.push(0)
  @fields.grow_by(@field_count, empty)
  @last_slot()
}

fn ObjectHeap.first_field(self, slot: Slot) -> Size { Int(slot) * @field_count }

pub fn ObjectHeap.load(self, slot: Slot, field: Size) -> Slot {
  require @marks[slot] != :vacant
  claim if field < @field_count { result == @target(Link { slot, field }) }

  @fields[@first_field(slot) + field]
}

pub fn ObjectHeap.store(edit self, slot: Slot, field: Size, target: Slot) {
  require @marks[slot] != :vacant
  claim if field < @field_count {
    every link: Link {
      @target(link) == if link == Link { slot, field } { target } else { (old self).target(link) }
    }
  }

  claim every link: Link { @is_traced(link) == (old self).is_traced(link) }
  claim if field < @field_count and @is_marked(slot) { @keeps_gone_marks_true(old self) } by {
    stays_gone(old self, self)
  }

  @fields[@first_field(slot) + field] = target
}

// Turns every object white.
pub fn ObjectHeap.unmark_all(edit self) {
  require @gray.is_empty(), @trace_at == @trace_end
  claim every link: Link { @target(link) == (old self).target(link) }

  @live_mark = if @live_mark == :even { :odd } else { :even }
  @marks[empty] = @live_mark
}

// Turns a white object gray, and leaves any other as it is.
pub fn ObjectHeap.mark(edit self, slot: Slot) {
  claim every other: Slot { @has(other) == (old self).has(other) }
  claim every other: Slot {
    @is_marked(other) == (other == slot or (old self).is_marked(other))
  }

  claim every link: Link { @target(link) == (old self).target(link) }
  claim every link: Link { @is_traced(link) == (old self).is_traced(link) }

  if @marks[slot] == @live_mark { return }
  if @marks[slot] == :vacant { panic("a freed object was reachable") }
  @marks[slot] = @live_mark
  @gray.push(slot)
}

// Keeps a named object through this cycle and returns its slot, or returns none if it's gone.
// Nothing may refer to it, so the collector wouldn't find it unless it was marked here.
pub fn ObjectHeap.recall(edit self, object: Object, will_trace: Bool) -> Slot? {
  spec is_sound = (old self).has_sound_marks(will_trace)

  claim if is_sound { (result is none) == (old self).is_gone(object, will_trace) }
  claim if is_sound { @has_sound_marks(will_trace) } by { stays_gone(old self, self) }
  claim if result is none {
    @has_only_searched(old self)
  } else {
    result == object.slot and @is_marked(object.slot)
  }

  // A refusal is remembered, and then needs no search.
  claim if result is none { @is_known_gone(object) }
  claim if (old self).is_known_gone(object) { result is none and @last_search == 0 }
  claim if is_sound {
    every slot: Slot { (old @marks).get(slot) != :gone or @marks.get(slot) == :gone }
  }

  claim every slot: Slot { @has(slot) == (old self).has(slot) }
  claim @marks.count(mark => mark == :vacant) == (old @marks).count(mark => mark == :vacant)
  claim every link: Link { @target(link) == (old self).target(link) }

  // It marks only what the object leads to.
  claim every slot: Slot {
    if slot < @marks.size and @marks[slot] != (old @marks)[slot] {
      (result is none or @is_marked(slot)) and (old self).leads_to(object.slot, slot)
    }
  }

  // What it marks is either left to be traced, or is whole and refers only to marked objects.
  claim every link: Link {
    if will_trace {
      @is_traced(link) == (old self).is_traced(link)
    } else if @is_marked(link.slot) and not (old self).is_marked(link.slot) {
      @is_marked(@target(link)) and not (old self).is_broken(link)
    }
  }

  @last_search = 0
  proof stays_gone(old self, self)
  proof leads_to_same(old self, self, object.slot)
  if @is_known_gone(object) { return none }
  if will_trace {
    proof leads_to_itself(old self, object.slot)
    @mark(object.slot)
  } else if @marks[object.slot] != @live_mark {
    (searched, is_whole) = @search_from(object.slot)
    @last_search = searched.size
    proof stays_gone(old self, self)
    if not is_whole {
      @mark_gone(searched)
      return none
    }

    // The sweep would free all that it leads to, so those turn black together. Doing so in one
    // step holds up no other task's work, since none can reach a white object any more.
    @blacken(searched)
  } else {
    proof stays_in_group(old self, object.slot, [])
  }

  object.slot
}

fn ObjectHeap.blacken(edit self, slots: [Slot]) {
  proved require every slot in slots { @has(slot) }
  claim @marks.size == old @marks.size
  claim every slot: Slot {
    if slot < @marks.size {
      @marks[slot] == if slots.has(slot) { @live_mark } else { (old @marks)[slot] }
    }
  }

  claim @marks.count(mark => mark == :vacant) == (old @marks).count(mark => mark == :vacant)
  claim @marks.count_of(@live_mark) >= (old @marks).count_of(@live_mark)
  claim every link: Link { @target(link) == (old self).target(link) }

  for at, slot in slots {
    invariant every each: Slot {
      if each < @marks.size {
        @marks[each] == if slots[..at].has(each) { @live_mark } else { (old @marks)[each] }
      }
    }

    @marks[slot] = @live_mark
  }
}

// Goes back over a search that failed, and marks each object that refers to a lost one. An object
// was searched after the one that it was found through, so that covers the whole way from the root.
// The others may be whole, and are left as they are.
fn ObjectHeap.mark_gone(edit self, searched: [Slot]) {
  proved require every slot in searched { @has(slot) and not @is_marked(slot) }
  proved require @is_way_to_lost(searched)
  claim terminates
  claim @marks.get(searched[0]) == :gone
  claim @has_only_searched(old self)
  claim every slot, mark in old @marks { @marks[slot] == mark or searched.has(Slot(slot)) }
  claim @marks.count(mark => mark == :vacant) == (old @marks).count(mark => mark == :vacant)
  claim @marks.count_of(@live_mark) == (old @marks).count_of(@live_mark)
  claim every link: Link { @target(link) == (old self).target(link) }
  claim @keeps_gone_marks_true(old self)

  for at, slot in reverse searched {
    invariant @has_only_searched(old self)
    invariant every each, mark in old @marks { @marks[each] == mark or searched.has(Slot(each)) }
    invariant every link: Link { @target(link) == (old self).target(link) }
    invariant @keeps_gone_marks_true(old self)
    invariant @marks[searched[0]] == :gone
      or any link: Link { searched[..at].has(link.slot) and @is_lost_at(link) }

    spec before = self
    if @refers_to_lost(slot) {
      @marks[slot] = :gone
      proof stays_gone(before, self)
    }
  }
}

fn ObjectHeap.refers_to_lost(self, slot: Slot) -> Bool {
  proved require @has(slot), not @is_marked(slot)
  claim terminates
  claim result or every field: Size { not @is_lost_at(Link { slot, field }) }
  claim if result and @are_gone_marks_true() { @leads_to_freed(slot) }

  for field in 0..@field_count {
    invariant every earlier: Size {
      earlier >= field or not @is_lost_at(Link { slot, field: earlier })
    }

    target = @load(slot, field)
    prove target == @target(Link { slot, field })
    proof leads_back(self, Link { slot, field })
    if @is_lost(target) { return true }
  }

  false
}

// Searches a white object and all the others that it leads to, nearest first, and stops early if
// any is lost. Returns those whose fields it looked at, and whether all are whole. Going deepest
// first could follow a doubly linked list to its far end on every recall.
fn ObjectHeap.search_from(self, root: Slot) -> (List<Slot>, Bool) {
  proved require @has(root), not @is_marked(root)
  claim terminates
  claim if @are_gone_marks_true() { result.1 != @leads_to_freed(root) }
  claim result.0.first() == root
  claim every slot in result.0 {
    @has(slot) and not @is_marked(slot) and @leads_to(root, slot)
  }

  claim if result.1 {
    (every slot in result.0 { not @leads_to_freed(slot) }) and every link: Link {
      if result.0.has(link.slot) { @is_whole_within(result.0, link) }
    }
  } else {
    @is_way_to_lost(result.0)
  }

  proof leads_to_itself(self, root)
  var found = Set.of([root]), done = 0
  while done < found.size {
    invariant @has_searched(root, found, done, 0)
    invariant found.key_at(0) == root and @is_found_in_order(found.keys())
    decreases @marks.size - done

    proof pigeonhole_in_range(found.keys(), each => Int(each), 0, @marks.size)
    slot = found.key_at(done)
    for field in 0..@field_count {
      invariant found.position(slot) == done and @has_searched(root, found, done, field)
      invariant found.key_at(0) == root and @is_found_in_order(found.keys())

      target = @load(slot, field)
      proof leads_on(self, root, Link { slot, field })
      proof leads_through(self, root, target)
      if @is_lost(target) { return (found.keys()[..=done], false) }
      if @marks[target] != @live_mark { found.add(target) }
    }

    done += 1
  }

  prove every slot in found { not @leads_to_freed(slot) } by {
    stays_in_group(self, slot, found.keys())
  }

  (found.into_list(), true)
}

// If a white object refers to such a slot, what was there has been freed or is known to be gone.
fn ObjectHeap.is_lost(self, slot: Slot) -> Bool {
  @marks[slot] is :vacant | :gone or @numbers[slot] > @count_before_sweep
}

// Marks what one field of a gray object refers to. Returns false if nothing was left to trace.
pub fn ObjectHeap.trace_field(edit self) -> Bool {
  claim result == (old self).has_gray()
  claim every slot: Slot {
    if @is_marked(slot) and not (old self).is_marked(slot) {
      any link: Link {
        (old self).is_marked(link.slot) and (old self).target(link) == slot
      }
    }
  }

  claim if result { @most_left_to_trace() < (old self).most_left_to_trace() }
  claim every link: Link { @target(link) == (old self).target(link) }
  claim every link: Link {
    if @is_traced(link) { (old self).is_traced(link) or @is_marked(@target(link)) }
  }

  if @trace_at == @trace_end {
    slot = @gray.pop() else return false
    @trace_at = @first_field(slot)
    @trace_end = @trace_at + @field_count
  }

  spec traced = Link { slot: Slot(@trace_at / @field_count), field: @trace_at % @field_count }
  prove (old self).is_marked(traced.slot) and (old self).target(traced) == @fields[@trace_at]
  @mark(@fields[@trace_at])
  @trace_at += 1
  true
}

pub fn ObjectHeap.end_tracing(edit self) { @count_before_sweep = @allocation_count }

// Frees a slot's object if it's white, and returns whether it did.
pub fn ObjectHeap.sweep(edit self, slot: Slot) -> Bool {
  claim result == ((old self).has(slot) and not (old self).is_marked(slot))
  claim every link: Link {
    @target(link) == if result and link.slot == slot { empty } else { (old self).target(link) }
  }

  claim @keeps_gone_marks_true(old self) by { stays_gone(old self, self) }

  if @marks[slot] == @live_mark or @marks[slot] == :vacant { return false }
  @marks[slot] = :vacant
  @vacant_slots.push(slot)
  true
}
