// The laws that nobody else holds a task up, and that its interruptions are short and are counted
// rightly. None of this runs.

part of proved

// Nobody else can stop a task that's awake, or change anything about it except by standing in.
pub fn leaves_others_alone(edit runtime: Runtime, move: Move, id: TaskId) {
  require id.number < runtime.roster.tasks.size
  spec before = (old runtime).roster.tasks[id.number]

  claim if not move.is_by(id) and before.activity is not :asleep {
    runtime.roster.tasks[id.number] == before or may_stand_in(old runtime, move, before)
  }

  claim if not move.is_by(id) and before.activity is :ready { runtime.status(id) == :ready }

  make(edit runtime, move)
}

// A task falls asleep, wakes or ends only by the call that asks for that. So one that stops writing
// or answering has finished, and a sleeper is never waited for unless its caller woke it.
pub fn sleeps_and_ends_only_when_asked(edit runtime: Runtime, move: Move, id: TaskId) {
  require id.number < runtime.roster.tasks.size
  spec before = (old runtime).status(id)

  claim (runtime.status(id) == :ended) == (before == :ended or move == :end(id))
  claim if runtime.status(id) == :asleep { before == :asleep or move == :sleep(id) }
  claim if before == :asleep and runtime.status(id) is not :asleep | :ended { move == :wake(id) }

  make(edit runtime, move)
}

// Follows any schedule, and counts the most steps in a row that a task spends on answering. The
// report is exactly that, unless it was already higher.
pub fn count_interruption(edit runtime: Runtime, id: TaskId, schedule: [Move]) -> Int {
  require id.number < runtime.roster.tasks.size, runtime.status(id) != :answering
  spec earlier = (old runtime).longest_interruption(id)

  claim runtime.longest_interruption(id) == max(earlier, result)

  var steps = 0, longest = 0
  for move in schedule {
    invariant steps == runtime.roster.tasks[id.number].interruption
    invariant runtime.roster.tasks[id.number].longest_interruption == max(earlier, longest)

    if move == :step(id) and runtime.status(id) == :answering { steps += 1 }
    longest = max(longest, steps)
    make(edit runtime, move)
    if runtime.status(id) != :answering { steps = 0 }
  }

  longest
}

// Follows any schedule for as long as one task is kept from its next operation, and counts the
// steps that it takes to finish its write and to answer. Neither count depends on the heap, or on
// what the collector and the other tasks do or don't do.
pub fn count_delay(edit runtime: Runtime, id: TaskId, schedule: [Move]) -> (Int, Int) {
  require id.number < runtime.roster.tasks.size
  spec variable_count = (old runtime).roster.tasks[id.number].variable_count

  claim result.0 <= 3 and result.1 <= variable_count + 1

  var write_steps = 0, answer_steps = 0
  for move in schedule {
    invariant id.number < runtime.roster.tasks.size
    invariant write_steps + write_steps_left(runtime.roster.tasks[id.number]) <= 3
    invariant answer_steps + answer_steps_left(runtime.roster.tasks[id.number])
      <= variable_count + 1

    status = runtime.status(id)
    if status is not :writing | :answering { break }
    if move == :step(id) {
      if status == :writing { write_steps += 1 } else { answer_steps += 1 }
    }

    spec before = runtime.roster.tasks[id.number]
    make(edit runtime, move)

    // Only three moves affect a task that's busy.
    prove move == :step(id)
      or move == :end(id)
      or move == :collect
      or runtime.roster.tasks[id.number] == before
    spec left = answer_steps_left(runtime.roster.tasks[id.number])
    prove move != :collect or left <= answer_steps_left(before)
    prove move != :end(id) or left == 0
    prove move != :step(id) or left + Int(status == :answering) <= answer_steps_left(before)
  }

  (write_steps, answer_steps)
}
