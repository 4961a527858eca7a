// The law that nothing a task can reach is freed. specs/safety.stet says why it holds.
// None of this runs.

part of proved

// No move frees an object that a task can reach, through any number of fields, or gives its slot
// to another. Every Runtime is covered, so this holds at each move of any schedule.
pub fn keeps_what_is_reachable(edit runtime: Runtime, move: Move, root: Slot, path: [Size]) {
  spec reached = follow((old runtime).heap, root, path)

  claim if is_root(old runtime, root) {
    (old runtime).heap.has(reached) and not runtime.is_freed((old runtime).heap.object_at(reached))
  }

  // Nor does a recall bring within reach an object with a broken field.
  claim if is_root(old runtime, root) {
    every field: Size { not has_broken(runtime, Link { slot: reached, field }) }
  }

  proof reaches_only_usable(runtime, root, path)
  make(edit runtime, move)
}

spec fn is_root(runtime: Runtime, slot: Slot) -> Bool {
  any task in runtime.roster.tasks { task.variables.has(slot) }
}

// Where a task gets to from a slot, if it loads each of these fields in turn.
spec fn follow(heap: ObjectHeap, root: Slot, path: [Size]) -> Slot {
  field = path.last() else return root
  heap.target(Link { slot: follow(heap, root, path[..path.size - 1]), field })
}

proof fn reaches_only_usable(runtime: Runtime, root: Slot, path: [Size]) {
  claim if is_root(runtime, root) {
    safety.is_usable(runtime.heap, runtime.roster.posted, follow(runtime.heap, root, path))
  }

  if path.size > 0 { reaches_only_usable(runtime, root, path[..path.size - 1]) }
}
