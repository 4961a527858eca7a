// Laws about whole schedules. This file is only here for its proofs, and users can't import it.

part contents, garbage, patience, reporting

import ./heap { FieldCount, Link, Object, ObjectHeap, Slot, empty }
import ./onthefly { Operation, Patience, Refusal, Runtime, TaskId }
import ./phase { Notice }
import ./report { CycleReport, Tally }
import ./specs/progress { answer_steps_left, write_steps_left }
import ./specs/safety
import ./task { Task, Write }

// Everything that a caller can make happen. The Runtime's other calls are loops of these.
pub type Move =
  | collect
  | set_patience(Patience?)
  | start(variable_count: Size)
  | spawn(parent: TaskId, argument: Int, variable_count: Size)
  | sleep(TaskId)
  | wake(TaskId)
  | end(TaskId)
  | begin(TaskId, Operation)
  | step(TaskId)

fn make(edit runtime: Runtime, move: Move) {
  match move {
    :collect => _ = runtime.step_collector()
    :set_patience(patience) => runtime.set_patience(patience)
    :start(count) => _ = runtime.start(count)
    :spawn(parent, argument, count) => _ = runtime.spawn(parent, argument, count) catch _ { return }
    :sleep(id) => runtime.sleep(id) catch _ {}
    :wake(id) => runtime.wake(id) catch _ {}
    :end(id) => runtime.end(id)
    :begin(id, operation) => runtime.begin(id, operation) catch _ {}
    :step(id) => runtime.step(id)
  }
}

// Whether this is a move that the task itself makes.
fn Move.is_by(self, id: TaskId) -> Bool {
  match self {
    :collect | :set_patience(_) | :start(_) => false
    :spawn(mover, _, _) | :begin(mover, _) => mover == id
    :sleep(mover) | :wake(mover) | :end(mover) | :step(mover) => mover == id
  }
}

// No move frees an object that a task can reach, through any number of fields, or gives its slot
// to another. Every Runtime is covered, so this holds at each move of any schedule.
pub fn keeps_what_is_reachable(edit runtime: Runtime, move: Move, root: Slot, path: [Size]) {
  spec reached = follow((old runtime).heap, root, path)

  claim if is_root(old runtime, root) {
    (old runtime).heap.has(reached) and not runtime.is_freed((old runtime).heap.object_at(reached))
  }

  // Nor does a recall bring within reach an object with a broken field.
  claim if is_root(old runtime, root) {
    every field: Size { not has_broken(runtime, Link { slot: reached, field }) }
  }

  proof reaches_only_usable(runtime, root, path)
  make(edit runtime, move)
}

spec fn is_root(runtime: Runtime, slot: Slot) -> Bool {
  any task in runtime.roster.tasks { task.variables.has(slot) }
}

// Where a task gets to from a slot, if it loads each of these fields in turn.
spec fn follow(heap: ObjectHeap, root: Slot, path: [Size]) -> Slot {
  field = path.last() else return root
  heap.target(Link { slot: follow(heap, root, path[..path.size - 1]), field })
}

proof fn reaches_only_usable(runtime: Runtime, root: Slot, path: [Size]) {
  claim if is_root(runtime, root) {
    safety.is_usable(runtime.heap, runtime.roster.posted, follow(runtime.heap, root, path))
  }

  if path.size > 0 { reaches_only_usable(runtime, root, path[..path.size - 1]) }
}

// Whether a move is a step of the collector's in which it may stand in for a task.
spec fn may_stand_in(runtime: Runtime, move: Move, task: Task) -> Bool {
  move == :collect
    and runtime.collector.is_out_of_patience()
    and task.owes_answer(runtime.roster.posted)
}

// Nobody else can stop a task that's awake, or change anything about it except by standing in.
pub fn leaves_others_alone(edit runtime: Runtime, move: Move, id: TaskId) {
  require id.number < runtime.roster.tasks.size
  spec before = (old runtime).roster.tasks[id.number]

  claim if not move.is_by(id) and before.activity is not :asleep {
    runtime.roster.tasks[id.number] == before or may_stand_in(old runtime, move, before)
  }

  claim if not move.is_by(id) and before.activity is :ready { runtime.status(id) == :ready }

  make(edit runtime, move)
}

// A task falls asleep, wakes or ends only by the call that asks for that. So one that stops writing
// or answering has finished, and a sleeper is never waited for unless its caller woke it.
pub fn sleeps_and_ends_only_when_asked(edit runtime: Runtime, move: Move, id: TaskId) {
  require id.number < runtime.roster.tasks.size
  spec before = (old runtime).status(id)

  claim (runtime.status(id) == :ended) == (before == :ended or move == :end(id))
  claim if runtime.status(id) == :asleep { before == :asleep or move == :sleep(id) }
  claim if before == :asleep and runtime.status(id) is not :asleep | :ended { move == :wake(id) }

  make(edit runtime, move)
}

// Follows any schedule, and counts the most steps in a row that a task spends on answering. The
// report is exactly that, unless it was already higher.
pub fn count_interruption(edit runtime: Runtime, id: TaskId, schedule: [Move]) -> Int {
  require id.number < runtime.roster.tasks.size, runtime.status(id) != :answering
  spec earlier = (old runtime).longest_interruption(id)

  claim runtime.longest_interruption(id) == max(earlier, result)

  var steps = 0, longest = 0
  for move in schedule {
    invariant steps == runtime.roster.tasks[id.number].interruption
    invariant runtime.roster.tasks[id.number].longest_interruption == max(earlier, longest)

    if move == :step(id) and runtime.status(id) == :answering { steps += 1 }
    longest = max(longest, steps)
    make(edit runtime, move)
    if runtime.status(id) != :answering { steps = 0 }
  }

  longest
}

// Follows any schedule for as long as one task is kept from its next operation, and counts the
// steps that it takes to finish its write and to answer. Neither count depends on the heap, or on
// what the collector and the other tasks do or don't do.
pub fn count_delay(edit runtime: Runtime, id: TaskId, schedule: [Move]) -> (Int, Int) {
  require id.number < runtime.roster.tasks.size
  spec variable_count = (old runtime).roster.tasks[id.number].variable_count

  claim result.0 <= 3 and result.1 <= variable_count + 1

  var write_steps = 0, answer_steps = 0
  for move in schedule {
    invariant id.number < runtime.roster.tasks.size
    invariant write_steps + write_steps_left(runtime.roster.tasks[id.number]) <= 3
    invariant answer_steps + answer_steps_left(runtime.roster.tasks[id.number])
      <= variable_count + 1

    status = runtime.status(id)
    if status is not :writing | :answering { break }
    if move == :step(id) {
      if status == :writing { write_steps += 1 } else { answer_steps += 1 }
    }

    spec before = runtime.roster.tasks[id.number]
    make(edit runtime, move)

    // Only three moves affect a task that's busy.
    prove move == :step(id)
      or move == :end(id)
      or move == :collect
      or runtime.roster.tasks[id.number] == before
    spec left = answer_steps_left(runtime.roster.tasks[id.number])
    prove move != :collect or left <= answer_steps_left(before)
    prove move != :end(id) or left == 0
    prove move != :step(id) or left + Int(status == :answering) <= answer_steps_left(before)
  }

  (write_steps, answer_steps)
}

// Whether a move gives a turn to a task that owes an answer. Any operation is a turn, even one that
// fails, and only a call that the task's status rules out isn't.
fn is_awaited_turn(runtime: Runtime, move: Move) -> Bool {
  (id, is_possible) = match move {
    :collect | :set_patience(_) | :start(_) => return false
    :spawn(id, _, _) | :sleep(id) | :begin(id, _) => (id, runtime.status(id) == :ready)
    :wake(id) => (id, runtime.status(id) == :asleep)
    :step(id) => (id, runtime.status(id) is not :asleep | :ended)
    :end(id) => (id, runtime.status(id) != :ended)
  }

  is_possible and runtime.phase_of(id) != runtime.posted_phase()
}

// Makes a task's move, which never adds to the collector's work.
fn make_for_task(edit runtime: Runtime, move: Move) {
  proved require move != :collect
  spec turns = Int(is_awaited_turn(old runtime, move))

  claim progress.handshake_left(runtime.roster) + turns
    <= progress.handshake_left((old runtime).roster)
  claim runtime.work_left() + turns <= (old runtime).work_left()

  make(edit runtime, move)
  prove runtime.roster.checks_left() <= (old runtime).roster.checks_left()

  // The prover needs the moves one at a time.
  spec has_gained =
    progress.turns_left(runtime.roster) + turns <= progress.turns_left((old runtime).roster)
  prove move is not :begin(_, _) or has_gained
  prove move is not :step(_) or has_gained
  prove move is not :start(_) or has_gained
  prove move is not :spawn(_, _, _) or has_gained
  prove move is not :sleep(_) | :wake(_) or has_gained
  prove move is not :end(_) or has_gained
}

// A task that has ended, or that starts later, has no part in this limit.
spec fn handshake_limit(runtime: Runtime) -> Int {
  claim progress.handshake_left(runtime.roster) <= result

  runtime.roster.tasks.sum(task => if task.activity is :ended {
    0
  } else {
    task.variable_count + 6
  })
}

// Follows any schedule to the end of a handshake. It counts the collector's steps, other than
// waits, and the turns of the tasks that it could be waiting for.
pub fn count_handshake(edit runtime: Runtime, schedule: [Move]) -> Int {
  spec limit = handshake_limit(old runtime)

  claim result <= limit

  var count = 0
  for move in schedule {
    invariant count + progress.handshake_left(runtime.roster) <= limit

    if runtime.roster.have_all_answered() { break }
    if move == :collect {
      spec before = runtime
      if runtime.step_collector() is not :waiting_for(_) { count += 1 }
      prove runtime.roster.posted == before.roster.posted
        and runtime.collector.last_unswept == before.collector.last_unswept
    } else {
      if is_awaited_turn(runtime, move) { count += 1 }
      make_for_task(edit runtime, move)
    }
  }

  count
}

// Counts the same, until the collector posts the next phase or finishes.
pub fn count_phase(edit runtime: Runtime, schedule: [Move]) -> Int {
  spec heap = (old runtime).heap
  spec limit = handshake_limit(old runtime) + match (old runtime).posted_phase() {
    :tracing => heap.capacity * heap.field_count
    :quiet => Int(heap.capacity)
    :recording | :settling | :marking => 0
  }

  claim result <= limit

  var count = 0
  for move in schedule {
    invariant count + runtime.work_left() <= limit

    if move == :collect {
      match runtime.step_collector() {
        :posted(_) | :finished => break
        :waiting_for(_) => {}
        else => count += 1
      }
    } else {
      if is_awaited_turn(runtime, move) { count += 1 }
      make_for_task(edit runtime, move)
    }
  }

  count
}

// Follows any schedule from rest to the end of a cycle, and counts the phases that are posted. So
// no cycle can go on by repeating one. It also returns whether the cycle ended.
pub fn count_posts(edit runtime: Runtime, schedule: [Move]) -> (Int, Bool) {
  require not runtime.is_collecting()

  claim result.0 <= 5
  claim if result.1 { result.0 == 5 and not runtime.is_collecting() }

  var posts = 0
  for move in schedule {
    invariant posts + runtime.posts_left() == 5

    if move != :collect {
      make(edit runtime, move)
      continue
    }

    match runtime.step_collector() {
      :posted(_) => posts += 1
      :finished => return (posts, true)
      else => {}
    }
  }

  (posts, false)
}
