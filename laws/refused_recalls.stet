// The laws that a recall is refused for just the objects that are gone, and that a refusal lasts.
// None of this runs.

part of proved

// A field is broken from just the move that frees its object, whatever then takes that slot. So a
// recall isn't refused for an object that isn't gone, and never passes off a newer object as an old
// one.
pub fn tells_broken_fields(edit runtime: Runtime, move: Move, link: Link) {
  spec before = (old runtime).heap

  claim if runtime.heap.has(link.slot) {
    has_broken(runtime, link)
      == (has_broken(old runtime, link) or runtime.is_freed(before.object_at(before.target(link))))
  }

  make(edit runtime, move)
  spec after = runtime.heap
  spec target = before.target(link)
  prove target < before.marks.size and before.numbers[target] <= before.allocation_count
  prove if (old runtime).posted_phase() == :quiet {
    after.count_before_sweep == before.count_before_sweep
  } else if runtime.posted_phase() == :quiet {
    after.count_before_sweep == before.allocation_count
  }

  prove if runtime.posted_phase() == :quiet
      and after.has(link.slot)
      and not after.is_marked(link.slot) {
    before.has(link.slot) and not before.is_marked(link.slot) and after.target(link) == target
  }

  // No move mends a field. Its object stays white until it's freed, which the prover needs to see
  // for one move at a time, and the next object in its target's slot is a new one.
  spec was_broken = has_broken(old runtime, link)
  spec is_still_white = runtime.posted_phase() == :quiet and not after.is_marked(link.slot)
  prove if was_broken { before.has(link.slot) and (old runtime).is_collecting() }
  prove if was_broken and move == :collect { is_still_white }
  prove if was_broken and move is :step(_) { is_still_white }
  prove if was_broken and move is :spawn(_, _, _) { is_still_white }
  prove if was_broken and move is :begin(_, :recall(_, _)) { is_still_white }
  prove if was_broken and move is :begin(_, _) { is_still_white }
  prove if was_broken { is_still_white }
  prove if after.numbers[target] == before.numbers[target] {
    before.has(target) or not after.has(target)
  } else {
    after.numbers[target] > before.allocation_count
  }
}

spec fn has_broken(runtime: Runtime, link: Link) -> Bool {
  runtime.posted_phase() == :quiet and runtime.heap.is_broken(link)
}

// Recalls a name before and after any schedule, and returns the two refusals. Once it has been
// refused as gone, it's never accepted, and never searched for again.
pub fn repeats_refusal_at_once(
  edit runtime: Runtime,
  name: Object,
  first: (TaskId, Int),
  schedule: [Move],
  second: (TaskId, Int),
) -> (Refusal?, Refusal?) {
  require runtime.heap.numbers.get(name.slot) is some(latest) and name.number <= latest

  claim if result.0 == :gone(name) {
    result.1 is some(again) and (again != :gone(name) or runtime.heap.last_search == 0)
  }

  refusal = try_recall(edit runtime, first.0, first.1, name)
  for move in schedule {
    // The slot's numbers only rise, so a freed object's name never fits again.
    invariant name.slot < runtime.heap.marks.size and name.number <= runtime.heap.numbers[name.slot]

    // The refusal is remembered, which is why the second recall needs no search.
    invariant refusal != :gone(name) or runtime.heap.is_known_gone(name)

    make_keeping_known_gone(edit runtime, move, name)
  }

  (refusal, try_recall(edit runtime, second.0, second.1, name))
}

// Makes any move. An object that's known gone keeps its mark until it's freed, and stays freed.
fn make_keeping_known_gone(edit runtime: Runtime, move: Move, name: Object) {
  proved require name.slot < runtime.heap.marks.size
  spec before = (old runtime).heap
  spec slot = name.slot

  claim slot < runtime.heap.marks.size and before.numbers[slot] <= runtime.heap.numbers[slot]
  claim if before.marks[slot] is :vacant | :gone {
    runtime.heap.marks[slot] is :vacant | :gone or before.numbers[slot] < runtime.heap.numbers[slot]
  }

  prove every task in runtime.roster.tasks {
    not task.refers_to(slot) or before.marks[slot] is not :vacant | :gone
  }

  // These do just what `make` does, but the proof needs them apart.
  match move {
    :collect => _ = runtime.step_collector()
    :begin(id, :recall(into, other)) => runtime.begin(id, :recall(into, other)) catch _ {}
    else => make(edit runtime, move)
  }

  // The prover needs these moves one at a time.
  spec is_kept = before.marks[slot] is not :vacant | :gone
    or runtime.heap.marks[slot] is :vacant | :gone
    or before.numbers[slot] < runtime.heap.numbers[slot]
  prove move != :collect or is_kept
  prove move is not :begin(_, :recall(_, _)) or is_kept
  prove move is not :begin(_, _) or is_kept
}

fn try_recall(edit runtime: Runtime, id: TaskId, into: Int, name: Object) -> Refusal? {
  claim runtime.heap.numbers == (old runtime).heap.numbers
  claim if result == :gone(name) { runtime.heap.is_known_gone(name) }
  claim if (old runtime).heap.is_known_gone(name) {
    result is some(refusal) and (refusal != :gone(name) or runtime.heap.last_search == 0)
  }

  runtime.begin(id, :recall(into, name)) catch refusal { return refusal }
  none
}
