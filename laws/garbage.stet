// The law that a cycle frees whatever was unreachable when it began. None of this runs.

part of proved

// Follows any schedule from rest until a task recalls some of `garbage`, and returns whether a
// cycle ended first. That's any group of objects that no variable and no other object refers to,
// such as an unreachable one and all that lead to it.
pub fn frees_garbage(edit runtime: Runtime, garbage: [Slot], schedule: [Move]) -> Bool {
  require not runtime.is_collecting()
  spec first = (old runtime).heap

  proved require is_unreachable(runtime, garbage)
  claim if result {
    every slot in garbage { runtime.is_freed(first.object_at(slot)) }
  }

  at_first = runtime.heap
  for move in schedule {
    invariant is_doomed(runtime, garbage, first.numbers)

    if move is :begin(id, :recall(into, name)) {
      is_recalled =
        recall_keeping_doomed(edit runtime, id, into, name, garbage, proof_only(first.numbers))
      if is_recalled and garbage.has(name.slot) and name == at_first.object_at(name.slot) { break }
    } else if move != :collect {
      make_keeping_doomed(edit runtime, move, garbage, proof_only(first.numbers))
    } else if collect_keeping_doomed(edit runtime, garbage, proof_only(first.numbers)) {
      return true
    }
  }

  false
}

// Each kind of move keeps the garbage doomed for its own reason, so each has a function to prove
// that in. A recall does unless it's of the garbage itself. Returns whether it was accepted.
fn recall_keeping_doomed(
  edit runtime: Runtime,
  id: TaskId,
  into: Int,
  name: Object,
  garbage: [Slot],
  numbers: ProofOnly<List<Int>>,
) -> Bool {
  proved require is_doomed(runtime, garbage, numbers)
  claim is_doomed(runtime, garbage, numbers)
    or (result and garbage.has(name.slot) and numbers.get(name.slot) == name.number)

  spec before = runtime.heap
  proof heap.stays_out_of_group(before, name.slot, garbage)
  runtime.begin(id, :recall(into, name)) catch _ { return false }
  true
}

// Any other move of a task's can't reach the garbage.
fn make_keeping_doomed(
  edit runtime: Runtime,
  move: Move,
  garbage: [Slot],
  numbers: ProofOnly<List<Int>>,
) {
  proved require move is not :collect | :begin(_, :recall(_, _)),
    is_doomed(runtime, garbage, numbers)
  claim is_doomed(runtime, garbage, numbers)

  spec before = runtime.heap
  spec was_sweeping = is_sweeping(runtime)
  prove every task in runtime.roster.tasks {
    every slot: Slot {
      if was_sweeping and task.refers_to(slot) { before.is_marked(slot) }
    }
  }

  make(edit runtime, move)
  spec after = runtime.heap

  prove if move is :begin(id, _) | :step(id) {
    now = runtime.roster.tasks[id.number]
    runtime.roster.tasks == (old runtime).roster.tasks.with_item_at(id.number, now)
      and now.has_stayed_within_reach((old runtime).roster.tasks[id.number], before, after)
  }

  // A task's move leaves the cycle where it was.
  prove runtime.collector.is_collecting == (old runtime).collector.is_collecting
    and runtime.collector.last_unswept == (old runtime).collector.last_unswept
    and runtime.roster.posted == (old runtime).roster.posted
  prove every slot in garbage {
    (after.numbers[slot] == before.numbers[slot] and after.marks[slot] == before.marks[slot])
      or (not before.has(slot) and after.numbers[slot] > before.numbers[slot])
  }

  prove was_sweeping or every task in runtime.roster.tasks {
    every slot in garbage { not task.refers_to(slot) }
  }

  // No task refers to the garbage, so none can have stored it in another object.
  prove was_sweeping or every link: Link {
    garbage.has(link.slot) or not garbage.has(after.target(link))
  }

  prove if was_sweeping {
    every link: Link {
      after.is_marked(link.slot) or after.target(link) == before.target(link)
    }
  }
}

// A step of the collector's keeps the garbage doomed, or ends the cycle with all of it freed.
// Returns whether the cycle ended.
fn collect_keeping_doomed(
  edit runtime: Runtime,
  garbage: [Slot],
  numbers: ProofOnly<List<Int>>,
) -> Bool {
  proved require is_doomed(runtime, garbage, numbers)
  claim if result {
    is_swept_above(0, runtime.heap, garbage, numbers)
  } else {
    is_doomed(runtime, garbage, numbers)
  }

  spec before = runtime.heap
  spec was_sweeping = is_sweeping(runtime)
  step = runtime.step_collector()
  spec after = runtime.heap

  // Standing in is a task's own step, so it can no more reach the garbage than the task can.
  prove if step is :stood_in_for(_) {
    every slot in garbage { after.marks[slot] == before.marks[slot] }
  }

  prove was_sweeping or every task in runtime.roster.tasks {
    every slot in garbage { not task.refers_to(slot) }
  }

  prove was_sweeping or every link: Link {
    garbage.has(link.slot) or not garbage.has(after.target(link))
  }

  step is :finished
}

// Whether tracing has ended and the cycle hasn't. That includes the handshake before the sweep.
spec fn is_sweeping(runtime: Runtime) -> Bool {
  runtime.is_collecting() and runtime.posted_phase() == :quiet
}

spec fn is_unreachable(runtime: Runtime, garbage: [Slot]) -> Bool {
  (every slot in garbage { slot != empty and runtime.heap.has(slot) })
    and (every task in runtime.roster.tasks {
      every slot in garbage { not task.variables.has(slot) }
    })
    and every link: Link {
      garbage.has(link.slot) or not garbage.has(runtime.heap.target(link))
    }
}

// Whether the garbage is sure to be freed. Until the sweep, it stays out of reach and so stays
// white. `numbers` says which object each slot had at first.
spec fn is_doomed(runtime: Runtime, garbage: [Slot], numbers: [Int]) -> Bool {
  heap = runtime.heap
  if is_sweeping(runtime) {
    return is_swept_above(runtime.collector.last_unswept, heap, garbage, numbers)
      and heap.is_shut_off(garbage)
  }

  is_unreachable(runtime, garbage)
    and (every task in runtime.roster.tasks {
      every slot in garbage { not task.refers_to(slot) }
    })
    and every slot in garbage {
      heap.numbers.get(slot) == numbers.get(slot)
        and not (runtime.collector.is_collecting and heap.is_marked(slot))
    }
}

// Each object has been freed, or is white and has yet to be swept. Any that took its slot is black.
spec fn is_swept_above(
  last_unswept: Slot,
  heap: ObjectHeap,
  garbage: [Slot],
  numbers: [Int],
) -> Bool {
  every slot in garbage {
    numbers.get(slot) is some(first)
      and heap.numbers.get(slot) is some(now)
      and first <= now
      and if heap.has(slot) {
        if first < now {
          heap.is_marked(slot)
        } else {
          slot <= last_unswept and not heap.is_marked(slot)
        }
      }
  }
}
