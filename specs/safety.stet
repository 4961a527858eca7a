// The invariant that shows why no reachable object is freed. None of this runs.
//
// Take a snapshot of the heap as `marking` is posted. An object is *promised* if the snapshot has a
// path to it from an object that's marked. Then, until tracing ends:
// - Each of the snapshot's links is still in place and yet to be traced, or its target is marked.
//   So once nothing is gray, every promised object is marked.
// - A task that has marked its variables holds only promised objects, and no other kind is stored.
// So when the sweep begins, tasks and marked objects refer only to marked objects.
//
// A recall marks its object, and so promises it. Once tracing has ended, it has to mark all that
// the object leads to. One that's refused marks objects as gone, and no later step can mend those.

import ../collector { Collector }
import ../heap { Link, Mark, ObjectHeap, Slot, empty }
import ../phase { Notice, next_phase }
import ../roster { Roster }
import ../task { Task, Write }

pub spec fn holds(collector: Collector, roster: Roster, heap: ObjectHeap) -> Bool {
  is_heap_safe(heap, roster.posted)
    and is_sweep_safe(collector, roster.posted, heap)
    and every task in roster.tasks { is_task_safe(task, roster.posted, heap) }
}

// A task's step keeps the invariant for itself, for the heap and for every other task.
pub spec fn is_kept(
  task_before: Task,
  task_after: Task,
  posted: Notice,
  before: ObjectHeap,
  after: ObjectHeap,
) -> Bool {
  if is_heap_safe(before, posted) and is_task_safe(task_before, posted, before) {
    is_harmless_to_others(before, after, posted)
      and is_heap_safe(after, posted)
      and is_task_safe(task_after, posted, after)
  }
}

// The sweep leaves no white object behind it. One that it missed would turn black when the marks
// were next swapped, and so would never be traced.
spec fn is_sweep_safe(collector: Collector, posted: Notice, heap: ObjectHeap) -> Bool {
  if posted.phase != :quiet { return collector.is_collecting }
  (collector.is_collecting or collector.last_unswept == 0) and every slot: Slot {
    if slot > collector.last_unswept and heap.has(slot) { heap.is_marked(slot) }
  }
}

spec fn is_heap_safe(heap: ObjectHeap, posted: Notice) -> Bool {
  posted.birth_mark is :even | :odd
    and (posted.birth_mark != heap.live_mark) == (posted.phase is :recording | :settling)
    and (posted.phase != :quiet or not heap.has_gray())
    and heap.has_sound_marks(posted.phase != :quiet)
    and every link: Link { is_link_safe(heap, posted, link) }
}

spec fn is_link_safe(heap: ObjectHeap, posted: Notice, link: Link) -> Bool {
  target = heap.target(link)
  original = heap.original(link)
  if link.slot == empty { return target == empty and original == empty }
  match posted.phase {
    :quiet => if heap.is_marked(link.slot) {
      heap.is_marked(target)
    } else {
      target < heap.marks.size
    }
    :recording | :settling => heap.has(target) and not heap.is_traced(link)
    :marking | :tracing => heap.has(target)
      and if target != original or heap.is_traced(link) {
        heap.is_marked(original) and is_promised(heap, target)
      }
  }
}

spec fn is_task_safe(task: Task, posted: Notice, heap: ObjectHeap) -> Bool {
  if task.activity is :ended { return task.variables.is_empty() }
  is_notice_safe(task.notice, posted, heap.live_mark)
    and are_variables_safe(task, posted, heap)
    and match task.activity {
      :marking_overwritten(write, overwritten) =>
        is_write_safe(task, posted, heap, write, overwritten)
      :marking_target(write) => is_write_safe(task, posted, heap, write, empty)
      :storing(write) => is_write_safe(task, posted, heap, write, empty)
        and (task.notice.phase == :tracing or heap.is_marked(write.target))
      :answering => task.owes_answer(posted)
      :ready | :asleep | :ended => true
    }
}

// A task is at most one phase behind. Its objects are born white from when a cycle begins until it
// has marked its variables.
spec fn is_notice_safe(notice: Notice, posted: Notice, live_mark: Mark) -> Bool {
  is_born_black = notice.phase is :marking | :tracing or posted.phase == :quiet
  (notice.phase == posted.phase or next_phase(notice.phase) == posted.phase)
    and notice.birth_mark is :even | :odd
    and (notice.birth_mark == live_mark) == is_born_black
}

// A task can run an operation while only some of its variables are marked, so it has to keep those
// marked.
spec fn are_variables_safe(task: Task, posted: Notice, heap: ObjectHeap) -> Bool {
  is_marking = posted.phase == :marking and task.owes_answer(posted)
  (task.marked_count == 0 or is_marking) and every at, slot in task.variables {
    may_hold(task, posted, heap, slot) and if at < task.marked_count { heap.is_marked(slot) }
  }
}

// What a write read may have been replaced before it stores. So if the snapshot's link isn't
// `to_mark`, which the write has yet to mark, it has to be marked already. The settling handshake
// is there to make this true of every write before the snapshot is taken.
spec fn is_write_safe(
  task: Task,
  posted: Notice,
  heap: ObjectHeap,
  write: Write,
  to_mark: Slot,
) -> Bool {
  link = write.link()
  at_risk = match posted.phase {
    :settling if task.notice.phase == :settling => heap.target(link)
    :marking | :tracing => heap.original(link)
    else => empty
  }

  task.notice.phase != :quiet
    and write.object != empty
    and write.field < heap.field_count
    and may_hold(task, posted, heap, write.object)
    and may_hold(task, posted, heap, write.target)
    and may_hold(task, posted, heap, to_mark)
    and (at_risk == to_mark or heap.is_marked(at_risk))
}

spec fn may_hold(task: Task, posted: Notice, heap: ObjectHeap, slot: Slot) -> Bool {
  is_usable(heap, posted, slot)
    and if task.notice.phase is :marking | :tracing { is_promised(heap, slot) }
}

// Once tracing has ended, a white object is as good as freed.
pub spec fn is_usable(heap: ObjectHeap, posted: Notice, slot: Slot) -> Bool {
  if posted.phase == :quiet { heap.is_marked(slot) } else { heap.has(slot) }
}

// All that `is_task_safe` and `is_sweep_safe` need to know of some other task's step.
spec fn is_harmless_to_others(before: ObjectHeap, after: ObjectHeap, posted: Notice) -> Bool {
  keeps_marks(before, after)
    and (every slot: Slot { not is_usable(before, posted, slot) or after.has(slot) })
    and match posted.phase {
      :quiet => every slot: Slot { before.has(slot) or after.has(slot) == after.is_marked(slot) }
      :settling => every link: Link {
        after.target(link) == before.target(link) or after.is_marked(after.target(link))
      }
      :recording | :marking | :tracing => true
    }
}

spec fn keeps_marks(before: ObjectHeap, after: ObjectHeap) -> Bool {
  after.live_mark == before.live_mark
    and after.field_count == before.field_count
    and after.snapshot == before.snapshot
    and every slot: Slot { not before.is_marked(slot) or after.is_marked(slot) }
}

// Saying "marked in every possible outcome", in place of "there's a path", needs no induction.
spec fn is_promised(heap: ObjectHeap, slot: Slot) -> Bool {
  opaque

  claim if heap.is_marked(slot) { result }

  every marks: List<Mark> {
    if could_end_as(heap, marks) { marks.get(slot) == heap.live_mark }
  }
}

// These marks include the heap's own, and no link of the snapshot leads out of them.
spec fn could_end_as(heap: ObjectHeap, marks: [Mark]) -> Bool {
  opaque

  (every slot: Slot {
    not heap.is_marked(slot) or marks.get(slot) == heap.live_mark
  })
    and every link: Link {
      if marks.get(link.slot) == heap.live_mark { marks.get(heap.original(link)) == heap.live_mark }
    }
}

proof fn stays_promised(before: ObjectHeap, after: ObjectHeap, slot: Slot) {
  about is_promised(before, slot), is_promised(after, slot)
  claim if keeps_marks(before, after) and is_promised(before, slot) { is_promised(after, slot) }
}

proof fn promise_follows_link(heap: ObjectHeap, link: Link) {
  about is_promised(heap, link.slot), heap.original(link)
  claim if is_promised(heap, link.slot) { is_promised(heap, heap.original(link)) }
}

pub proof fn promises_are_met(heap: ObjectHeap, posted: Notice) {
  require posted.phase == :tracing, not heap.has_gray()

  claim if is_heap_safe(heap, posted) {
    every slot: Slot {
      if is_promised(heap, slot) { heap.is_marked(slot) }
    }
  } by {
    // With nothing left to trace, the marks as they stand are one of the possible outcomes.
    prove could_end_as(heap, heap.marks)
  }
}
