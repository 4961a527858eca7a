// The laws that a task finds its objects where it left them. Without these, a call could drop a
// reference, and the collector would then be right to free the object. This is only here for its
// proofs.

part of proved

// A variable keeps what it holds, awake or asleep, until its own task overwrites it or ends.
pub fn keeps_variables(edit runtime: Runtime, move: Move, id: TaskId, variable: Int) {
  require id.number < runtime.roster.tasks.size
  spec before = (old runtime).roster.tasks[id.number]

  claim if not may_overwrite(move, id, variable) {
    runtime.roster.tasks[id.number].variables.get(variable) == before.variables.get(variable)
  }

  make(edit runtime, move)
}

spec fn may_overwrite(move: Move, id: TaskId, variable: Int) -> Bool {
  :begin(mover, operation) = move else return move == :end(id)
  mover == id and match operation {
    :allocate(into) | :assign(into, _) | :clear(into) | :load(into, _, _) => into == variable
    :store(_, _, _) => false
  }
}
