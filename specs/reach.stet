// What a white object leads to, which decides whether it can be recalled once tracing has ended.
// recall.stet has the code, and says what broken and gone mean. None of this runs.

part of heap

// Where these fields lead from a slot, if they go through white objects alone.
spec fn ObjectHeap.follow_white(self, root: Slot, path: [Size]) -> Slot {
  field = path.last() else return root
  slot = @follow_white(root, path[..path.size - 1])
  if @is_marked(slot) { empty } else { @target(Link { slot, field }) }
}

spec data Route { fields: List<Size> }

pub spec fn ObjectHeap.leads_to(self, root: Slot, slot: Slot) -> Bool {
  opaque

  any route: Route { @follow_white(root, route.fields) == slot }
}

// Once tracing has ended, whether what a field referred to has been freed.
pub spec fn ObjectHeap.is_broken(self, link: Link) -> Bool {
  target = @target(link)
  not @is_marked(link.slot) and (not @has(target) or @numbers[target] > @count_before_sweep)
}

pub spec fn ObjectHeap.leads_to_freed(self, root: Slot) -> Bool {
  opaque

  any link: Link { @leads_to(root, link.slot) and @is_broken(link) }
}

// Whether every object that's marked as gone really is.
spec fn ObjectHeap.are_gone_marks_true(self) -> Bool {
  opaque

  every slot: Slot {
    if @marks.get(slot) == :gone { @leads_to_freed(slot) }
  }
}

// Nothing is gone until tracing has ended.
pub spec fn ObjectHeap.has_sound_marks(self, will_trace: Bool) -> Bool {
  if will_trace { @has_no_gone_marks() } else { @are_gone_marks_true() }
}

spec fn ObjectHeap.has_no_gone_marks(self) -> Bool {
  opaque

  claim if result { @are_gone_marks_true() }

  every slot: Slot { @marks.get(slot) != :gone }
}

spec fn ObjectHeap.keeps_gone_marks_true(self, before: ObjectHeap) -> Bool {
  if before.are_gone_marks_true() { @are_gone_marks_true() }
}

spec fn ObjectHeap.holds_known_gone(self, link: Link) -> Bool {
  @is_broken(link) or @marks.get(@target(link)) == :gone
}

// Whether an earlier object refers to each but the first.
spec fn ObjectHeap.is_found_in_order(self, slots: [Slot]) -> Bool {
  every at in 1..slots.size {
    any link: Link { slots[..at].has(link.slot) and @target(link) == slots[at] }
  }
}

spec fn ObjectHeap.is_way_to_known_gone(self, slots: [Slot]) -> Bool {
  @is_found_in_order(slots) and any link: Link { slots.has(link.slot) and @holds_known_gone(link) }
}

pub spec fn ObjectHeap.is_gone(self, object: Object, will_trace: Bool) -> Bool {
  not @has(object.slot)
    or @numbers[object.slot] != object.number
    or (not will_trace and @leads_to_freed(object.slot))
}

// Whether no white object refers into a group from outside it.
pub spec fn ObjectHeap.is_shut_off(self, group: [Slot]) -> Bool {
  not group.has(empty) and every link: Link {
    @is_marked(link.slot) or group.has(link.slot) or not group.has(@target(link))
  }
}

// Whether the objects are the same as in `before`, and no white one has changed.
pub spec fn ObjectHeap.has_same_white_objects(self, before: ObjectHeap) -> Bool {
  (@marks, @live_mark, @numbers) == (before.marks, before.live_mark, before.numbers)
    and @count_before_sweep == before.count_before_sweep
    and every link: Link {
      @is_marked(link.slot) or @target(link) == before.target(link)
    }
}

// Whether the only change from `before` is what a refused recall notes about its search.
pub spec fn ObjectHeap.has_only_searched(self, before: ObjectHeap) -> Bool {
  identical(self, ObjectHeap { ..before, marks: @marks, last_search: @last_search })
    and @marks.size == before.marks.size
    and every slot, mark in before.marks {
      @marks[slot] == mark or (@marks[slot] == :gone and mark != :vacant and mark != @live_mark)
    }
}

spec fn ObjectHeap.is_unbroken_within(self, group: [Slot], link: Link) -> Bool {
  not @is_broken(link) and (@is_marked(@target(link)) or group.has(@target(link)))
}

// Whether a search has found only what the root leads to, and has looked at every field of its
// first `done` objects and at the first `fields` of the next.
spec fn ObjectHeap.has_searched(
  self,
  root: Slot,
  found: Set<Slot>,
  done: Int,
  fields: Int,
) -> Bool {
  found.has(root)
    and (every slot in found {
      @has(slot) and not @is_marked(slot) and @leads_to(root, slot)
    })
    and every link: Link {
      if found.position(link.slot) is some(at)
          and (at < done or (at == done and link.field < fields)) {
        not @is_broken(link) and (@is_marked(@target(link)) or found.has(@target(link)))
      }
    }
}

proof fn leads_to_itself(heap: ObjectHeap, root: Slot) {
  claim heap.leads_to(root, root)

  prove heap.follow_white(root, Route { fields: [] }.fields) == root
}

proof fn leads_on(heap: ObjectHeap, root: Slot, link: Link) {
  require heap.leads_to(root, link.slot), not heap.is_marked(link.slot)
  claim heap.leads_to(root, heap.target(link))

  prove every route: Route {
    if heap.follow_white(root, route.fields) == link.slot {
      heap.follow_white(root, Route { fields: route.fields + [link.field] }.fields)
        == heap.target(link)
    }
  }
}

proof fn leads_through(heap: ObjectHeap, root: Slot, middle: Slot) {
  require heap.leads_to(root, middle)
  claim if heap.leads_to_freed(middle) { heap.leads_to_freed(root) }

  prove every link: Link {
    if heap.leads_to(root, link.slot) and not heap.is_marked(link.slot) {
      heap.leads_to(root, heap.target(link))
    }
  } by {
    leads_on(heap, root, link)
  }

  prove every route: Route {
    slot = heap.follow_white(middle, route.fields)
    slot == empty or heap.leads_to(root, slot)
  }
}

proof fn leads_back(heap: ObjectHeap, link: Link) {
  require not heap.is_marked(link.slot)
  claim if heap.is_broken(link) or heap.leads_to_freed(heap.target(link)) {
    heap.leads_to_freed(link.slot)
  }

  leads_to_itself(heap, link.slot)
  leads_on(heap, link.slot, link)
  leads_through(heap, link.slot, heap.target(link))
}

// Whether each object that led to a freed one has since been freed, or is as it was.
spec fn ObjectHeap.has_mended_nothing(self, before: ObjectHeap) -> Bool {
  every link: Link {
    if before.leads_to_freed(link.slot) and @has(link.slot) {
      not @is_marked(link.slot)
        and @target(link) == before.target(link)
        and (@is_broken(link) or not before.is_broken(link))
    }
  }
}

proof fn still_leads_to_freed(before: ObjectHeap, after: ObjectHeap, root: Slot) {
  require after.has_mended_nothing(before), before.leads_to_freed(root), after.has(root)
  claim after.leads_to_freed(root)

  leads_to_itself(after, root)
  prove every link: Link {
    if not before.is_marked(link.slot)
        and (before.is_broken(link) or before.leads_to_freed(before.target(link))) {
      before.leads_to_freed(link.slot)
    }
  } by {
    leads_back(before, link)
  }

  prove every link: Link {
    if after.leads_to(root, link.slot) and not after.is_marked(link.slot) {
      after.leads_to(root, after.target(link))
    }
  } by {
    leads_on(after, root, link)
  }

  only_white_lead_to_freed(before, empty)
  prove after.leads_to_freed(root) or every route: Route {
    slot = before.follow_white(root, route.fields)
    if before.leads_to_freed(slot) { after.leads_to(root, slot) and after.has(slot) }
  }
}

proof fn only_white_lead_to_freed(heap: ObjectHeap, root: Slot) {
  claim if heap.leads_to_freed(root) { heap.has(root) and not heap.is_marked(root) }

  prove if heap.is_marked(root) or not heap.has(root) {
    every route: Route {
      slot = heap.follow_white(root, route.fields)
      slot == root or slot == empty
    }
  }
}

proof fn stays_gone(before: ObjectHeap, after: ObjectHeap) {
  claim every slot: Slot {
    if before.leads_to_freed(slot) { before.has(slot) and not before.is_marked(slot) }
  } by {
    only_white_lead_to_freed(before, slot)
  }

  claim every slot: Slot {
    if after.has_mended_nothing(before) and before.leads_to_freed(slot) and after.has(slot) {
      after.leads_to_freed(slot)
    }
  } by {
    still_leads_to_freed(before, after, slot)
  }
}

proof fn stays_in_group(heap: ObjectHeap, root: Slot, group: [Slot]) {
  require heap.is_marked(root) or group.has(root)
  require every link: Link {
    if group.has(link.slot) { heap.is_unbroken_within(group, link) }
  }

  claim not heap.leads_to_freed(root)

  prove every route: Route {
    slot = heap.follow_white(root, route.fields)
    heap.is_marked(slot) or group.has(slot)
  }
}

pub proof fn stays_out_of_group(heap: ObjectHeap, root: Slot, group: [Slot]) {
  require heap.is_shut_off(group)
  claim if heap.is_marked(root) or not group.has(root) {
    every slot in group { slot == root or not heap.leads_to(root, slot) }
  }

  prove if heap.is_marked(root) or not group.has(root) {
    every route: Route {
      slot = heap.follow_white(root, route.fields)
      slot == root or not group.has(slot)
    }
  }
}

proof fn leads_to_same(before: ObjectHeap, after: ObjectHeap, root: Slot) {
  about after.has_same_white_objects(before), after.leads_to_freed(root)
  claim if after.has_same_white_objects(before) {
    after.leads_to_freed(root) == before.leads_to_freed(root)
      and every slot: Slot { after.leads_to(root, slot) == before.leads_to(root, slot) }
  }

  if after.has_same_white_objects(before) {
    prove every route: Route {
      after.follow_white(root, route.fields) == before.follow_white(root, route.fields)
    }
  }
}
