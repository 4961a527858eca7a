// The laws that a task finds its objects where it left them. Without these, a call could drop a
// reference, and the collector would then be right to free the object. None of this runs.

part of proved

// A variable keeps what it holds, awake or asleep, until its own task overwrites it or ends.
pub fn keeps_variables(edit runtime: Runtime, move: Move, id: TaskId, variable: Int) {
  require id.number < runtime.roster.tasks.size
  spec before = (old runtime).roster.tasks[id.number]

  claim if not may_overwrite(move, id, variable) {
    runtime.roster.tasks[id.number].variables.get(variable) == before.variables.get(variable)
  }

  make(edit runtime, move)
}

spec fn may_overwrite(move: Move, id: TaskId, variable: Int) -> Bool {
  :begin(mover, operation) = move else return move == :end(id)
  mover == id and match operation {
    :allocate(into) | :assign(into, _) | :clear(into) | :load(into, _, _) => into == variable
    :recall(into, _) => into == variable
    :store(_, _, _) => false
  }
}

// A field keeps what it holds until a task stores to it, or its object is freed. A freed object's
// fields count as empty, so this also says that a new object's fields are empty.
pub fn keeps_fields(edit runtime: Runtime, move: Move, link: Link) {
  claim if runtime.heap.has(link.slot) and not may_store(old runtime, move, link) {
    runtime.heap.target(link) == (old runtime).heap.target(link)
  }

  if move != :collect { return make(edit runtime, move) }
  step = runtime.step_collector()

  // Standing in changes a field only in the last step of a write.
  prove if step is :stood_in_for(id) {
    task = (old runtime).roster.tasks[id.number]
    may_stand_in(old runtime, move, task)
      and (is_about_to_store(task, link)
        or runtime.heap.target(link) == (old runtime).heap.target(link))
  }
}

spec fn may_store(runtime: Runtime, move: Move, link: Link) -> Bool {
  match move {
    :begin(id, :store(object, field, _)) => runtime.roster.tasks.get(id.number) is some(task)
      and task.variables.get(object) == link.slot
      and field == link.field
    :step(id) => runtime.roster.tasks.get(id.number) is some(task) and is_about_to_store(task, link)
    :collect => any task in runtime.roster.tasks {
      may_stand_in(runtime, move, task) and is_about_to_store(task, link)
    }
    else => false
  }
}

spec fn is_about_to_store(task: Task, link: Link) -> Bool {
  task.activity is :storing(write) and link == write.link()
}

// Begins a write, and follows any schedule until it's over. Returns whether it is. Unless the task
// has ended, the field then holds what was asked, whatever the others stored there meanwhile.
pub fn stores_what_was_asked(
  edit runtime: Runtime,
  id: TaskId,
  object: Size,
  field: u32,
  from: Size,
  schedule: [Move],
) -> Bool {
  require id.number < runtime.roster.tasks.size
  spec variables = (old runtime).roster.tasks[id.number].variables
  spec asked = Write { object: variables[object], field, target: variables[from] }

  claim if succeeds and result and runtime.status(id) != :ended { asked.has_landed(runtime.heap) }

  runtime.begin(id, :store(object, field, from))
  for move in schedule {
    invariant runtime.status(id) == :ended
      or runtime.roster.tasks[id.number].has_kept_to(asked, runtime.heap)

    if runtime.status(id) != :writing { break }
    spec before = runtime.roster.tasks[id.number]
    make(edit runtime, move)

    // Only three moves affect a task that's writing.
    prove move == :step(id)
      or move == :end(id)
      or move == :collect
      or runtime.roster.tasks[id.number] == before
  }

  runtime.status(id) != :writing
}
