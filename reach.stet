// What a white object leads to, which decides whether it can be recalled once tracing has ended.
// None of this runs.

part of heap

// Where these fields lead from a slot, if they go through white objects alone.
spec fn ObjectHeap.follow_white(self, root: Slot, path: [Size]) -> Slot {
  field = path.last() else return root
  slot = @follow_white(root, path[..path.size - 1])
  if @is_marked(slot) { empty } else { @target(Link { slot, field }) }
}

spec data Route { fields: List<Size> }

pub spec fn ObjectHeap.leads_to(self, root: Slot, slot: Slot) -> Bool {
  opaque

  any route: Route { @follow_white(root, route.fields) == slot }
}

// Once tracing has ended, whether what a field referred to has been freed.
pub spec fn ObjectHeap.is_broken(self, link: Link) -> Bool {
  target = @target(link)
  not @is_marked(link.slot) and (not @has(target) or @numbers[target] > @count_before_sweep)
}

pub spec fn ObjectHeap.leads_to_freed(self, root: Slot) -> Bool {
  opaque

  any link: Link { @leads_to(root, link.slot) and @is_broken(link) }
}

pub spec fn ObjectHeap.is_gone(self, object: Object, will_trace: Bool) -> Bool {
  not @has(object.slot)
    or @numbers[object.slot] != object.number
    or (not will_trace and @leads_to_freed(object.slot))
}

// Whether no white object refers into a group from outside it.
pub spec fn ObjectHeap.is_shut_off(self, group: [Slot]) -> Bool {
  not group.has(empty) and every link: Link {
    @is_marked(link.slot) or group.has(link.slot) or not group.has(@target(link))
  }
}

// Whether the objects are the same as in `before`, and no white one has changed.
pub spec fn ObjectHeap.has_same_white_objects(self, before: ObjectHeap) -> Bool {
  (@marks, @live_mark, @numbers) == (before.marks, before.live_mark, before.numbers)
    and @count_before_sweep == before.count_before_sweep
    and every link: Link {
      @is_marked(link.slot) or @target(link) == before.target(link)
    }
}

spec fn ObjectHeap.is_whole_within(self, group: [Slot], link: Link) -> Bool {
  not @is_broken(link) and (@is_marked(@target(link)) or group.has(@target(link)))
}

// Whether a search has found only what the root leads to, and has looked at every field of its
// first `done` objects and at the first `fields` of the next.
spec fn ObjectHeap.has_searched(
  self,
  root: Slot,
  found: Set<Slot>,
  done: Int,
  fields: Int,
) -> Bool {
  found.has(root)
    and (every slot in found {
      @has(slot) and not @is_marked(slot) and @leads_to(root, slot)
    })
    and every link: Link {
      if found.position(link.slot) is some(at)
          and (at < done or (at == done and link.field < fields)) {
        not @is_broken(link) and (@is_marked(@target(link)) or found.has(@target(link)))
      }
    }
}

proof fn leads_to_itself(heap: ObjectHeap, root: Slot) {
  claim heap.leads_to(root, root)

  prove heap.follow_white(root, Route { fields: [] }.fields) == root
}

proof fn leads_on(heap: ObjectHeap, root: Slot, link: Link) {
  require heap.leads_to(root, link.slot), not heap.is_marked(link.slot)
  claim heap.leads_to(root, heap.target(link))

  prove every route: Route {
    if heap.follow_white(root, route.fields) == link.slot {
      heap.follow_white(root, Route { fields: route.fields + [link.field] }.fields)
        == heap.target(link)
    }
  }
}

proof fn stays_in_group(heap: ObjectHeap, root: Slot, group: [Slot]) {
  require heap.is_marked(root) or group.has(root)
  require every link: Link {
    if group.has(link.slot) { heap.is_whole_within(group, link) }
  }

  claim not heap.leads_to_freed(root)

  prove every route: Route {
    slot = heap.follow_white(root, route.fields)
    heap.is_marked(slot) or group.has(slot)
  }
}

pub proof fn stays_out_of_group(heap: ObjectHeap, root: Slot, group: [Slot]) {
  require heap.is_shut_off(group)
  claim if heap.is_marked(root) or not group.has(root) {
    every slot in group { slot == root or not heap.leads_to(root, slot) }
  }

  prove if heap.is_marked(root) or not group.has(root) {
    every route: Route {
      slot = heap.follow_white(root, route.fields)
      slot == root or not group.has(slot)
    }
  }
}

proof fn leads_to_same(before: ObjectHeap, after: ObjectHeap, root: Slot) {
  about after.has_same_white_objects(before), after.leads_to_freed(root)
  claim if after.has_same_white_objects(before) {
    after.leads_to_freed(root) == before.leads_to_freed(root)
  }

  if after.has_same_white_objects(before) {
    prove every route: Route {
      after.follow_white(root, route.fields) == before.follow_white(root, route.fields)
    }
  }
}
