// The laws that limit the steps in a handshake, a phase and a cycle. specs/progress.stet says why
// they hold. None of this runs.

part of proved

// The most that one task can add to a handshake. At worst it takes the 4 steps of a write, marks
// each variable and takes 1 step to answer, and then the collector takes 1 to check that it has.
spec fn handshake_steps(task: Task) -> Int { task.variable_count + 6 }

// A task that has ended, or that starts later, has no part in this limit.
spec fn handshake_limit(runtime: Runtime) -> Int {
  claim progress.handshake_left(runtime.roster) <= result

  steps_unless_ended(runtime.roster.tasks)
}

spec fn steps_unless_ended(tasks: [Task]) -> Int {
  tasks.sum(task => if task.activity is :ended { 0 } else { handshake_steps(task) })
}

// Whether a move gives a turn to a task that owes an answer. Any operation is a turn, even one that
// fails, and only a call that the task's status rules out isn't.
fn is_awaited_turn(runtime: Runtime, move: Move) -> Bool {
  (id, is_possible) = match move {
    :collect | :set_patience(_) | :start(_) => return false
    :spawn(id, _, _) | :sleep(id) | :begin(id, _) => (id, runtime.status(id) == :ready)
    :wake(id) => (id, runtime.status(id) == :asleep)
    :step(id) => (id, runtime.status(id) is not :asleep | :ended)
    :end(id) => (id, runtime.status(id) != :ended)
  }

  is_possible and runtime.phase_of(id) != runtime.posted_phase()
}

// Makes a task's move, which never adds to the collector's work.
fn make_for_task(edit runtime: Runtime, move: Move) {
  proved require move != :collect
  spec turns = Int(is_awaited_turn(old runtime, move))

  claim progress.handshake_left(runtime.roster) + turns
    <= progress.handshake_left((old runtime).roster)
  claim runtime.work_left() + turns <= (old runtime).work_left()

  make(edit runtime, move)
  prove runtime.roster.checks_left() <= (old runtime).roster.checks_left()

  // The prover needs the moves one at a time.
  spec has_gained =
    progress.turns_left(runtime.roster) + turns <= progress.turns_left((old runtime).roster)
  prove move is not :begin(_, _) or has_gained
  prove move is not :step(_) or has_gained
  prove move is not :start(_) or has_gained
  prove move is not :spawn(_, _, _) or has_gained
  prove move is not :sleep(_) | :wake(_) or has_gained
  prove move is not :end(_) or has_gained
}

// Follows any schedule to the end of a handshake. It counts the collector's steps, other than
// waits, and the turns of the tasks that it could be waiting for.
pub fn count_handshake(edit runtime: Runtime, schedule: [Move]) -> Int {
  spec limit = handshake_limit(old runtime)

  claim result <= limit

  var count = 0
  for move in schedule {
    invariant count + progress.handshake_left(runtime.roster) <= limit

    if runtime.roster.have_all_answered() { break }
    if move == :collect {
      spec before = runtime
      if runtime.step_collector() is not :waiting_for(_) { count += 1 }
      prove runtime.roster.posted == before.roster.posted
        and runtime.collector.last_unswept == before.collector.last_unswept
    } else {
      if is_awaited_turn(runtime, move) { count += 1 }
      make_for_task(edit runtime, move)
    }
  }

  count
}

// Counts the same, until the collector posts the next phase or finishes.
pub fn count_phase(edit runtime: Runtime, schedule: [Move]) -> Int {
  spec heap = (old runtime).heap
  spec limit = handshake_limit(old runtime) + match (old runtime).posted_phase() {
    :tracing => heap.capacity * heap.field_count
    :quiet => Int(heap.capacity)
    :recording | :settling | :marking => 0
  }

  claim result <= limit

  var count = 0
  for move in schedule {
    invariant count + runtime.work_left() <= limit

    if move == :collect {
      match runtime.step_collector() {
        :posted(_) | :finished => break
        :waiting_for(_) => {}
        else => count += 1
      }
    } else {
      if is_awaited_turn(runtime, move) { count += 1 }
      make_for_task(edit runtime, move)
    }
  }

  count
}

// Follows any schedule from rest to the end of a cycle, and counts the phases that are posted. So
// no cycle can go on by repeating one. It also returns whether the cycle ended.
pub fn count_posts(edit runtime: Runtime, schedule: [Move]) -> (Int, Bool) {
  require not runtime.is_collecting()

  claim result.0 <= 5
  claim if result.1 { result.0 == 5 and not runtime.is_collecting() }

  var posts = 0
  for move in schedule {
    invariant posts + runtime.posts_left() == 5

    if move != :collect {
      make(edit runtime, move)
      continue
    }

    match runtime.step_collector() {
      :posted(_) => posts += 1
      :finished => return (posts, true)
      else => {}
    }
  }

  (posts, false)
}

// The most that tasks can add to any handshake from `first` until `now`. That's the limit at first,
// and more for each task that has started since, even if it has ended too.
spec fn task_steps(first: Runtime, now: Runtime) -> Int {
  handshake_limit(first) + steps_from(now.roster.tasks, first.roster.tasks.size)
}

spec fn steps_from(tasks: [Task], number: Size) -> Int {
  tasks[min(number, tasks.size)..].sum(task => handshake_steps(task))
}

// Follows any schedule from any point to the end of a cycle, for as long as the patience is at most
// `most`, and counts every step of the collector's. No task has to take a single step.
pub fn count_cycle(edit runtime: Runtime, most: Patience, schedule: [Move]) -> Int {
  spec heap = (old runtime).heap
  spec tracing_and_sweep = heap.capacity * (heap.field_count + 1)

  claim result <= 5 * (most + 1 + task_steps(old runtime, runtime)) + tracing_and_sweep + 1

  first = runtime
  var count = 0
  for move in schedule {
    invariant covers_every_task(first, runtime)
    invariant count <= most_steps_so_far(runtime, most, task_steps(first, runtime))

    if not (runtime.patience() is some(patience) and patience <= most) { break }
    if move != :collect {
      make_keeping_cycle_limit(edit runtime, move, first)
      continue
    }

    if runtime.step_collector() is :finished { return count + 1 }
    count += 1
  }

  count
}

// Whether `task_steps` is enough for a handshake that's posted now.
spec fn covers_every_task(first: Runtime, now: Runtime) -> Bool {
  first.roster.tasks.size <= now.roster.tasks.size
    and handshake_limit(now) <= task_steps(first, now)
}

// A task's move never lowers the limit, and never adds to the work that has to fit in it.
fn make_keeping_cycle_limit(edit runtime: Runtime, move: Move, first: Runtime) {
  proved require move != :collect, covers_every_task(first, runtime)
  claim covers_every_task(first, runtime)
  claim task_steps(first, runtime) >= task_steps(first, old runtime)
  claim runtime.work_left() <= (old runtime).work_left()

  spec before = runtime.roster.tasks
  make_for_task(edit runtime, move)
  proof only_new_tasks_add(before, runtime.roster.tasks, first.roster.tasks.size)
}

// This takes lists, since the prover doesn't find these facts about the tasks of whole runtimes.
proof fn only_new_tasks_add(before: [Task], after: [Task], first_new: Size) {
  require first_new <= before.size <= after.size
  require every number, task in before {
    after[number].variable_count == task.variable_count
      and (task.activity is not :ended or after[number].activity is :ended)
  }

  spec added = steps_from(after, first_new) - steps_from(before, first_new)
  claim added >= 0 and steps_unless_ended(after) <= steps_unless_ended(before) + added
}

// The most steps that the cycle can have taken so far: what's allowed for the phases that have been
// posted, less what the latest of them may still need. Each handshake is allowed its waits, the
// step that posts it, and the tasks' steps.
spec fn most_steps_so_far(runtime: Runtime, most: Int, tasks: Int) -> Int {
  if not runtime.is_collecting() { return 0 }
  handshake = most + 1 + tasks
  tracing = runtime.heap.capacity * runtime.heap.field_count
  allowed = match runtime.posted_phase() {
    :recording => handshake
    :settling => 2 * handshake
    :marking => 3 * handshake
    :tracing => 4 * handshake + tracing
    :quiet => 5 * handshake + tracing + runtime.heap.capacity
  }

  allowed - runtime.work_left() - max(most - runtime.collector.waits, 0)
}
