// The laws that a task finds its objects where it left them. Without these, a call could drop a
// reference, and the collector would then be right to free the object. This is only here for its
// proofs.

part of proved

// A variable keeps what it holds, awake or asleep, until its own task overwrites it or ends.
pub fn keeps_variables(edit runtime: Runtime, move: Move, id: TaskId, variable: Int) {
  require id.number < runtime.roster.tasks.size
  spec before = (old runtime).roster.tasks[id.number]

  claim if not may_overwrite(move, id, variable) {
    runtime.roster.tasks[id.number].variables.get(variable) == before.variables.get(variable)
  }

  make(edit runtime, move)
}

spec fn may_overwrite(move: Move, id: TaskId, variable: Int) -> Bool {
  :begin(mover, operation) = move else return move == :end(id)
  mover == id and match operation {
    :allocate(into) | :assign(into, _) | :clear(into) | :load(into, _, _) => into == variable
    :recall(into, _) => into == variable
    :store(_, _, _) => false
  }
}

// A field keeps what it holds until a task stores to it, or its object is freed. A freed object's
// fields count as empty, so this also says that a new object's fields are empty.
pub fn keeps_fields(edit runtime: Runtime, move: Move, link: Link) {
  claim if runtime.heap.has(link.slot) and not may_store(old runtime, move, link) {
    runtime.heap.target(link) == (old runtime).heap.target(link)
  }

  if move != :collect { return make(edit runtime, move) }
  step = runtime.step_collector()

  // Standing in changes a field only in the last step of a write.
  prove if step is :stood_in_for(id) {
    task = (old runtime).roster.tasks[id.number]
    may_stand_in(old runtime, move, task)
      and (is_about_to_store(task, link)
        or runtime.heap.target(link) == (old runtime).heap.target(link))
  }
}

spec fn may_store(runtime: Runtime, move: Move, link: Link) -> Bool {
  match move {
    :begin(id, :store(object, field, _)) => runtime.roster.tasks.get(id.number) is some(task)
      and task.variables.get(object) == link.slot
      and field == link.field
    :step(id) => runtime.roster.tasks.get(id.number) is some(task) and is_about_to_store(task, link)
    :collect => any task in runtime.roster.tasks {
      may_stand_in(runtime, move, task) and is_about_to_store(task, link)
    }
    else => false
  }
}

spec fn is_about_to_store(task: Task, link: Link) -> Bool {
  task.activity is :storing(write) and link == write.link()
}

// A field is broken from just the move that frees its object, whatever then takes that slot. So a
// recall isn't refused for an object that isn't gone, and never passes off a newer object as an old
// one.
pub fn tells_broken_fields(edit runtime: Runtime, move: Move, link: Link) {
  spec before = (old runtime).heap

  claim if runtime.heap.has(link.slot) {
    has_broken(runtime, link)
      == (has_broken(old runtime, link) or runtime.is_freed(before.object_at(before.target(link))))
  }

  make(edit runtime, move)
  spec after = runtime.heap
  spec target = before.target(link)
  prove target < before.marks.size and before.numbers[target] <= before.allocation_count
  prove if (old runtime).posted_phase() == :quiet {
    after.count_before_sweep == before.count_before_sweep
  } else if runtime.posted_phase() == :quiet {
    after.count_before_sweep == before.allocation_count
  }

  prove if runtime.posted_phase() == :quiet
      and after.has(link.slot)
      and not after.is_marked(link.slot) {
    before.has(link.slot) and not before.is_marked(link.slot) and after.target(link) == target
  }
}

spec fn has_broken(runtime: Runtime, link: Link) -> Bool {
  runtime.posted_phase() == :quiet and runtime.heap.is_broken(link)
}

// Recalls a name before and after any schedule, and returns the two refusals. Once it has been
// refused as gone, it's never accepted, and never searched for again.
pub fn repeats_refusal_at_once(
  edit runtime: Runtime,
  name: Object,
  first: (TaskId, Int),
  schedule: [Move],
  second: (TaskId, Int),
) -> (Refusal?, Refusal?) {
  require runtime.heap.numbers.get(name.slot) is some(latest) and name.number <= latest

  claim if result.0 == :gone(name) {
    result.1 is some(again) and (again != :gone(name) or runtime.heap.last_search == 0)
  }

  refusal = try_recall(edit runtime, first.0, first.1, name)
  for move in schedule {
    // The slot's numbers only rise, and a gone mark lasts until its object is freed.
    invariant name.slot < runtime.heap.marks.size and name.number <= runtime.heap.numbers[name.slot]
    invariant refusal != :gone(name) or runtime.heap.is_known_gone(name)

    make_with_gone(edit runtime, move, name)
  }

  (refusal, try_recall(edit runtime, second.0, second.1, name))
}

fn make_with_gone(edit runtime: Runtime, move: Move, name: Object) {
  proved require name.slot < runtime.heap.marks.size
  spec before = (old runtime).heap
  spec slot = name.slot

  claim slot < runtime.heap.marks.size and before.numbers[slot] <= runtime.heap.numbers[slot]
  claim if before.marks[slot] is :vacant | :gone {
    runtime.heap.marks[slot] is :vacant | :gone or before.numbers[slot] < runtime.heap.numbers[slot]
  }

  prove every task in runtime.roster.tasks {
    not task.refers_to(slot) or before.marks[slot] is not :vacant | :gone
  }

  // These do just what `make` does, but the proof needs them apart.
  match move {
    :collect => _ = runtime.step_collector()
    :begin(id, :recall(into, other)) => runtime.begin(id, :recall(into, other)) catch _ {}
    else => make(edit runtime, move)
  }
}

fn try_recall(edit runtime: Runtime, id: TaskId, into: Int, name: Object) -> Refusal? {
  claim runtime.heap.numbers == (old runtime).heap.numbers
  claim if result == :gone(name) { runtime.heap.is_known_gone(name) }
  claim if (old runtime).heap.is_known_gone(name) {
    result is some(refusal) and (refusal != :gone(name) or runtime.heap.last_search == 0)
  }

  runtime.begin(id, :recall(into, name)) catch refusal { return refusal }
  none
}

// Begins a write, and follows any schedule until it's over. Returns whether it is. Unless the task
// has ended, the field then holds what was asked, whatever the others stored there meanwhile.
pub fn stores_what_was_asked(
  edit runtime: Runtime,
  id: TaskId,
  object: Size,
  field: u32,
  from: Size,
  schedule: [Move],
) -> Bool {
  require id.number < runtime.roster.tasks.size
  spec variables = (old runtime).roster.tasks[id.number].variables
  spec asked = Write { object: variables[object], field, target: variables[from] }

  claim if succeeds and result and runtime.status(id) != :ended { asked.has_landed(runtime.heap) }

  runtime.begin(id, :store(object, field, from))
  for move in schedule {
    invariant runtime.status(id) == :ended
      or runtime.roster.tasks[id.number].has_kept_to(asked, runtime.heap)

    if runtime.status(id) != :writing { break }
    spec before = runtime.roster.tasks[id.number]
    make(edit runtime, move)

    // Only three moves affect a task that's writing.
    prove move == :step(id)
      or move == :end(id)
      or move == :collect
      or runtime.roster.tasks[id.number] == before
  }

  runtime.status(id) != :writing
}
