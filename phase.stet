// The phases of a cycle, and the rule that a task's writes follow in each.

import ./heap { Mark }

// What a write marks before it stores: nothing, the object that it overwrites, or both that and
// the object that it stores.
pub type Barrier = off | overwritten | strict

// A cycle goes from `quiet` through each phase in turn and back, with a handshake for each change.
pub table Phase | barrier: Barrier {
  // The collector sweeps, and then rests.
  quiet         | :off
  // Tasks start to record their writes. Those that haven't answered still don't.
  recording     | :strict
  // A write that began in the last phase may overwrite an unrecorded one without having seen it.
  // This handshake waits for all such writes to end, before any task marks its variables.
  settling      | :strict
  // Each task marks its own variables before it answers.
  marking       | :strict
  // Every task has marked its variables, so whatever one stores is sure to be found anyway.
  tracing       | :overwritten
}

pub table next_phase(phase: Phase) -> Phase {
  :quiet     => :recording
  :recording => :settling
  :settling  => :marking
  :marking   => :tracing
  :tracing   => :quiet
}

// What the collector posts, and a task copies when it answers. A task acts on its own copy alone.
// Its new objects get `birth_mark`, which is white until it has marked its variables.
pub data Notice { phase: Phase, birth_mark: Mark }
