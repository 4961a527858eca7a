// The laws that limit the steps in a handshake, a phase and a cycle. specs/progress.stet says why
// they hold. None of this runs.

part of proved

// Whether a move gives a turn to a task that owes an answer. Any operation is a turn, even one that
// fails, and only a call that the task's status rules out isn't.
fn is_awaited_turn(runtime: Runtime, move: Move) -> Bool {
  (id, is_possible) = match move {
    :collect | :set_patience(_) | :start(_) => return false
    :spawn(id, _, _) | :sleep(id) | :begin(id, _) => (id, runtime.status(id) == :ready)
    :wake(id) => (id, runtime.status(id) == :asleep)
    :step(id) => (id, runtime.status(id) is not :asleep | :ended)
    :end(id) => (id, runtime.status(id) != :ended)
  }

  is_possible and runtime.phase_of(id) != runtime.posted_phase()
}

// Makes a task's move, which never adds to the collector's work.
fn make_for_task(edit runtime: Runtime, move: Move) {
  proved require move != :collect
  spec turns = Int(is_awaited_turn(old runtime, move))

  claim progress.handshake_left(runtime.roster) + turns
    <= progress.handshake_left((old runtime).roster)
  claim runtime.work_left() + turns <= (old runtime).work_left()

  make(edit runtime, move)
  prove runtime.roster.checks_left() <= (old runtime).roster.checks_left()

  // The prover needs the moves one at a time.
  spec has_gained =
    progress.turns_left(runtime.roster) + turns <= progress.turns_left((old runtime).roster)
  prove move is not :begin(_, _) or has_gained
  prove move is not :step(_) or has_gained
  prove move is not :start(_) or has_gained
  prove move is not :spawn(_, _, _) or has_gained
  prove move is not :sleep(_) | :wake(_) or has_gained
  prove move is not :end(_) or has_gained
}

// A task that has ended, or that starts later, has no part in this limit.
spec fn handshake_limit(runtime: Runtime) -> Int {
  claim progress.handshake_left(runtime.roster) <= result

  runtime.roster.tasks.sum(task => if task.activity is :ended {
    0
  } else {
    task.variable_count + 6
  })
}

// Follows any schedule to the end of a handshake. It counts the collector's steps, other than
// waits, and the turns of the tasks that it could be waiting for.
pub fn count_handshake(edit runtime: Runtime, schedule: [Move]) -> Int {
  spec limit = handshake_limit(old runtime)

  claim result <= limit

  var count = 0
  for move in schedule {
    invariant count + progress.handshake_left(runtime.roster) <= limit

    if runtime.roster.have_all_answered() { break }
    if move == :collect {
      spec before = runtime
      if runtime.step_collector() is not :waiting_for(_) { count += 1 }
      prove runtime.roster.posted == before.roster.posted
        and runtime.collector.last_unswept == before.collector.last_unswept
    } else {
      if is_awaited_turn(runtime, move) { count += 1 }
      make_for_task(edit runtime, move)
    }
  }

  count
}

// Counts the same, until the collector posts the next phase or finishes.
pub fn count_phase(edit runtime: Runtime, schedule: [Move]) -> Int {
  spec heap = (old runtime).heap
  spec limit = handshake_limit(old runtime) + match (old runtime).posted_phase() {
    :tracing => heap.capacity * heap.field_count
    :quiet => Int(heap.capacity)
    :recording | :settling | :marking => 0
  }

  claim result <= limit

  var count = 0
  for move in schedule {
    invariant count + runtime.work_left() <= limit

    if move == :collect {
      match runtime.step_collector() {
        :posted(_) | :finished => break
        :waiting_for(_) => {}
        else => count += 1
      }
    } else {
      if is_awaited_turn(runtime, move) { count += 1 }
      make_for_task(edit runtime, move)
    }
  }

  count
}

// Follows any schedule from rest to the end of a cycle, and counts the phases that are posted. So
// no cycle can go on by repeating one. It also returns whether the cycle ended.
pub fn count_posts(edit runtime: Runtime, schedule: [Move]) -> (Int, Bool) {
  require not runtime.is_collecting()

  claim result.0 <= 5
  claim if result.1 { result.0 == 5 and not runtime.is_collecting() }

  var posts = 0
  for move in schedule {
    invariant posts + runtime.posts_left() == 5

    if move != :collect {
      make(edit runtime, move)
      continue
    }

    match runtime.step_collector() {
      :posted(_) => posts += 1
      :finished => return (posts, true)
      else => {}
    }
  }

  (posts, false)
}

// Follows any schedule from any point to the end of a cycle, for as long as the patience is at most
// `most`, and counts every step of the collector's. No task has to take a single step, and
// one that has already ended adds nothing.
pub fn count_cycle(edit runtime: Runtime, most: Patience, schedule: [Move]) -> Int {
  spec heap = (old runtime).heap
  spec ended = ended_steps(old runtime)

  claim result
    <= 5 * (most + 1 + task_steps(runtime) - ended) + heap.capacity * (heap.field_count + 1) + 1

  var count = 0
  for move in schedule {
    invariant ended <= ended_steps(runtime) and count <= most_steps_so_far(runtime, most, ended)

    if not (runtime.patience() is some(patience) and patience <= most) { break }
    if move != :collect {
      make_without_delaying(edit runtime, move)
      continue
    }

    if collect_within(edit runtime, most, proof_only(Steps { count: ended })) { return count + 1 }
    count += 1
  }

  count
}

fn make_without_delaying(edit runtime: Runtime, move: Move) {
  proved require move != :collect
  claim ended_steps(runtime) >= ended_steps(old runtime)
  claim task_steps(runtime) >= task_steps(old runtime)
  claim runtime.work_left() <= (old runtime).work_left()

  spec before = runtime.roster.tasks
  make_for_task(edit runtime, move)
  proof keeps_steps(before, runtime.roster.tasks)
}

proof fn keeps_steps(before: [Task], after: [Task]) {
  require before.size <= after.size
  require every number, task in before {
    after[number].variable_count == task.variable_count
      and (task.activity is not :ended or after[number].activity is :ended)
  }

  claim after.sum(task => task.variable_count + 6) >= before.sum(task => task.variable_count + 6)
  claim after.sum(task => if task.activity is :ended { task.variable_count + 6 } else { 0 })
    >= before.sum(task => if task.activity is :ended { task.variable_count + 6 } else { 0 })
}

// Returns whether the cycle ended.
fn collect_within(edit runtime: Runtime, most: Patience, ended: ProofOnly<Steps>) -> Bool {
  proved require runtime.patience() is some(patience) and patience <= most
  proved require ended.count <= ended_steps(runtime)
  claim task_steps(runtime) == task_steps(old runtime)
  claim ended_steps(runtime) == ended_steps(old runtime)
  claim result
    or most_steps_so_far(runtime, most, ended.count)
      > most_steps_so_far(old runtime, most, ended.count)

  runtime.step_collector() is :finished
}

spec data Steps { count: Int }

// Six steps for each task that has been started, and one for each of its variables.
spec fn task_steps(runtime: Runtime) -> Int {
  claim handshake_limit(runtime) == result - ended_steps(runtime)

  runtime.roster.tasks.sum(task => task.variable_count + 6)
}

// The same, for just the tasks that have ended.
spec fn ended_steps(runtime: Runtime) -> Int {
  runtime.roster.tasks.sum(task => if task.activity is :ended {
    task.variable_count + 6
  } else {
    0
  })
}

// The most steps that the cycle can have taken so far: what's allowed for the phases that have been
// posted, less what the latest of them may still need.
spec fn most_steps_so_far(runtime: Runtime, most: Int, ended: Int) -> Int {
  if not runtime.is_collecting() { return 0 }
  handshake = most + 1 + task_steps(runtime) - ended
  tracing = runtime.heap.capacity * runtime.heap.field_count
  allowed = match runtime.posted_phase() {
    :recording => handshake
    :settling => 2 * handshake
    :marking => 3 * handshake
    :tracing => 4 * handshake + tracing
    :quiet => 5 * handshake + tracing + runtime.heap.capacity
  }

  allowed - runtime.work_left() - max(most - runtime.collector.waits, 0)
}
