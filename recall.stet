// Getting an object back by its name. Until tracing ends, that only has to mark the object. After
// that, the sweep may already have freed some of what it leads to, so a recall has to search.
//
// The code, the proofs and the tests all use these words:
// - An object is *freed* once the sweep has taken it, even if a newer one now has its slot.
// - A field is *broken* if its object is still in the heap, and the one that it held is freed.
// - An object is *gone* if it's freed, or leads to a broken field (`leads_to_freed`). A recall is
//   refused for just these objects.
// - An object is *known gone* if that takes no search to tell. Either it's freed, or an earlier
//   search found that it's gone and gave it the mark `:gone`.

part of heap

// Keeps a named object through this cycle and returns its slot, or returns none if it's gone.
// Nothing may refer to it, so the collector wouldn't find it unless it was marked here.
pub fn ObjectHeap.recall(edit self, object: Object, will_trace: Bool) -> Slot? {
  spec is_sound = (old self).has_sound_marks(will_trace)

  claim if is_sound { (result is none) == (old self).is_gone(object, will_trace) }
  claim if is_sound { @has_sound_marks(will_trace) } by { stays_gone(old self, self) }
  claim if result is none {
    @has_only_searched(old self)
  } else {
    result == object.slot and @is_marked(object.slot)
  }

  // A refusal is remembered, and then needs no search.
  claim if result is none { @is_known_gone(object) }
  claim if (old self).is_known_gone(object) { result is none and @last_search == 0 }
  claim if is_sound {
    every slot: Slot { (old @marks).get(slot) != :gone or @marks.get(slot) == :gone }
  }

  claim every slot: Slot { @has(slot) == (old self).has(slot) }
  claim @marks.count(mark => mark == :vacant) == (old @marks).count(mark => mark == :vacant)
  claim every link: Link { @target(link) == (old self).target(link) }

  // It marks only what the object leads to.
  claim every slot: Slot {
    if slot < @marks.size and @marks[slot] != (old @marks)[slot] {
      (result is none or @is_marked(slot)) and (old self).leads_to(object.slot, slot)
    }
  }

  // What it marks is either left to be traced, or refers only to marked objects, by unbroken
  // fields.
  claim every link: Link {
    if will_trace {
      @is_traced(link) == (old self).is_traced(link)
    } else if @is_marked(link.slot) and not (old self).is_marked(link.slot) {
      @is_marked(@target(link)) and not (old self).is_broken(link)
    }
  }

  @last_search = 0
  proof stays_gone(old self, self)
  proof leads_to_same(old self, self, object.slot)
  if @is_known_gone(object) { return none }
  if will_trace {
    proof leads_to_itself(old self, object.slot)
    @mark(object.slot)
  } else if @marks[object.slot] != @live_mark {
    search = @search_from(object.slot)
    @last_search = search.slots.size
    proof stays_gone(old self, self)
    if search.is_gone {
      @mark_gone(search.slots)
      return none
    }

    // The sweep would free all that it leads to, so those turn black together. Doing so in one
    // step holds up no other task's work, since none can reach a white object any more.
    @blacken(search.slots)
  } else {
    proof stays_in_group(old self, object.slot, [])
  }

  object.slot
}

fn ObjectHeap.blacken(edit self, slots: [Slot]) {
  proved require every slot in slots { @has(slot) }
  claim @marks.size == old @marks.size
  claim every slot: Slot {
    if slot < @marks.size {
      @marks[slot] == if slots.has(slot) { @live_mark } else { (old @marks)[slot] }
    }
  }

  claim @marks.count(mark => mark == :vacant) == (old @marks).count(mark => mark == :vacant)
  claim @marks.count_of(@live_mark) >= (old @marks).count_of(@live_mark)
  claim every link: Link { @target(link) == (old self).target(link) }

  for at, slot in slots {
    invariant every each: Slot {
      if each < @marks.size {
        @marks[each] == if slots[..at].has(each) { @live_mark } else { (old @marks)[each] }
      }
    }

    @marks[slot] = @live_mark
  }
}

// Goes back over a search that stopped early, and marks each object that refers to one that's known
// gone. An object was searched after the one that it was found through, so that covers all the way
// from the root. The others may not be gone, and are left as they are.
fn ObjectHeap.mark_gone(edit self, searched: [Slot]) {
  proved require every slot in searched { @has(slot) and not @is_marked(slot) }
  proved require @is_way_to_known_gone(searched)
  claim terminates
  claim @marks.get(searched[0]) == :gone
  claim @has_only_searched(old self)
  claim every slot, mark in old @marks { @marks[slot] == mark or searched.has(Slot(slot)) }
  claim @marks.count(mark => mark == :vacant) == (old @marks).count(mark => mark == :vacant)
  claim @marks.count_of(@live_mark) == (old @marks).count_of(@live_mark)
  claim every link: Link { @target(link) == (old self).target(link) }
  claim @keeps_gone_marks_true(old self)

  for at, slot in reverse searched {
    invariant @has_only_searched(old self)
    invariant every each, mark in old @marks { @marks[each] == mark or searched.has(Slot(each)) }
    invariant every link: Link { @target(link) == (old self).target(link) }
    invariant @keeps_gone_marks_true(old self)
    invariant @marks[searched[0]] == :gone
      or any link: Link { searched[..at].has(link.slot) and @holds_known_gone(link) }

    spec before = self
    if @refers_to_known_gone(slot) {
      @marks[slot] = :gone
      proof stays_gone(before, self)
    }
  }
}

fn ObjectHeap.refers_to_known_gone(self, slot: Slot) -> Bool {
  proved require @has(slot), not @is_marked(slot)
  claim terminates
  claim result or every field: Size { not @holds_known_gone(Link { slot, field }) }
  claim if result and @are_gone_marks_true() { @leads_to_freed(slot) }

  for field in 0..@field_count {
    invariant every earlier: Size {
      earlier >= field or not @holds_known_gone(Link { slot, field: earlier })
    }

    target = @load(slot, field)
    prove target == @target(Link { slot, field })
    proof leads_back(self, Link { slot, field })
    if @is_known_gone_target(target) { return true }
  }

  false
}

// The objects whose fields a search looked at, in that order, and whether its root is gone.
data Search { slots: List<Slot>, is_gone: Bool }

// Searches a white object and all the others that it leads to, nearest first, and stops early if
// any is known gone. Going deepest first could follow a doubly linked list to its far end on every
// recall.
fn ObjectHeap.search_from(self, root: Slot) -> Search {
  proved require @has(root), not @is_marked(root)
  claim terminates
  claim if @are_gone_marks_true() { result.is_gone == @leads_to_freed(root) }
  claim result.slots.first() == root
  claim every slot in result.slots {
    @has(slot) and not @is_marked(slot) and @leads_to(root, slot)
  }

  claim if result.is_gone {
    @is_way_to_known_gone(result.slots)
  } else {
    (every slot in result.slots { not @leads_to_freed(slot) }) and every link: Link {
      if result.slots.has(link.slot) { @is_unbroken_within(result.slots, link) }
    }
  }

  proof leads_to_itself(self, root)
  var found = Set.of([root]), done = 0
  while done < found.size {
    invariant @has_searched(root, found, done, 0)
    invariant found.key_at(0) == root and @is_found_in_order(found.keys())
    decreases @marks.size - done

    proof pigeonhole_in_range(found.keys(), each => Int(each), 0, @marks.size)
    slot = found.key_at(done)
    for field in 0..@field_count {
      invariant found.position(slot) == done and @has_searched(root, found, done, field)
      invariant found.key_at(0) == root and @is_found_in_order(found.keys())

      target = @load(slot, field)
      proof leads_on(self, root, Link { slot, field })
      proof leads_through(self, root, target)
      if @is_known_gone_target(target) {
        return Search { slots: found.keys()[..=done], is_gone: true }
      }

      if @marks[target] != @live_mark { found.add(target) }
    }

    done += 1
  }

  prove every slot in found { not @leads_to_freed(slot) } by {
    stays_in_group(self, slot, found.keys())
  }

  Search { slots: found.into_list(), is_gone: false }
}

// Whether a recall can tell that an object is gone without a search.
pub fn ObjectHeap.is_known_gone(self, object: Object) -> Bool {
  @is_freed(object) or @marks[object.slot] == :gone
}

// Whether the object that a white object's field holds is known gone. The field has only a slot and
// no number, but any object that took the slot during the sweep is newer than the field.
fn ObjectHeap.is_known_gone_target(self, slot: Slot) -> Bool {
  @marks[slot] is :vacant | :gone or @numbers[slot] > @count_before_sweep
}
