// The laws about patience and standing in. This is only here for its proofs.

part of proved

// Takes one of the collector's steps. If it stands in, that's one step of the task's own work, and
// the task loses nothing by it.
pub fn stands_in_harmlessly(edit runtime: Runtime, id: TaskId) -> Bool {
  require id.number < runtime.roster.tasks.size
  spec before = (old runtime).roster.tasks[id.number]

  claim if result {
    has_taken_step_for(before, runtime.roster.tasks[id.number], runtime.roster.posted, runtime.heap)
  } else {
    before.activity is :asleep or runtime.roster.tasks[id.number] == before
  }

  claim if result {
    runtime.heap.marks == (old runtime).heap.marks
      or any slot: Slot { runtime.heap.has_only_grayed(slot, (old runtime).heap) }
  }

  runtime.step_collector() == :stood_in_for(id)
}

spec fn has_taken_step_for(before: Task, after: Task, posted: Notice, heap: ObjectHeap) -> Bool {
  has_answered = after.notice == posted
  has_marked_next = after.marked_count == before.marked_count + 1
  after.variables == before.variables
    and after.longest_interruption == before.longest_interruption
    and match before.status() {
      :ready => after.status() == :ready and (has_answered or has_marked_next)
      :answering => if has_answered {
        after.status() == :ready
      } else {
        after.status() == :answering and has_marked_next
      }
      :writing => before.write_under_way() is some(write)
        and after.has_kept_to(write, heap)
        and after.status() is :writing | :answering
        and write_steps_left(after) < write_steps_left(before)
      :asleep | :ended => false
    }
}

// Follows any schedule, and counts the collector's waits since it last posted a phase. That's the
// count that its patience is compared with, and only `set_patience` changes the patience.
pub fn count_waits(edit runtime: Runtime, schedule: [Move]) -> (Int, Patience?) {
  claim result == (runtime.collector.waits, runtime.patience())

  var waits: Int = runtime.collector.waits, patience = runtime.patience()
  for move in schedule {
    invariant waits == runtime.collector.waits and patience == runtime.collector.patience

    if move is :set_patience(changed) { patience = changed }
    if move != :collect {
      make(edit runtime, move)
      continue
    }

    match runtime.step_collector() {
      :posted(_) => waits = 0
      :waiting_for(_) => waits += 1
      else => {}
    }
  }

  (waits, patience)
}

// Follows any schedule from any point to the end of a cycle, for as long as the patience is at most
// `most`, and counts every step of the collector's. No task has to take a single step, and
// one that has already ended adds nothing.
pub fn count_cycle(edit runtime: Runtime, most: Patience, schedule: [Move]) -> Int {
  spec heap = (old runtime).heap
  spec ended = ended_steps(old runtime)

  claim result
    <= 5 * (most + 1 + task_steps(runtime) - ended) + heap.capacity * (heap.field_count + 1) + 1

  var count = 0
  for move in schedule {
    invariant ended <= ended_steps(runtime) and count <= most_steps_so_far(runtime, most, ended)

    if not (runtime.patience() is some(patience) and patience <= most) { break }
    if move != :collect {
      make_without_delaying(edit runtime, move)
      continue
    }

    if collect_within(edit runtime, most, proof_only(Steps { count: ended })) { return count + 1 }
    count += 1
  }

  count
}

fn make_without_delaying(edit runtime: Runtime, move: Move) {
  proved require move != :collect
  claim ended_steps(runtime) >= ended_steps(old runtime)
  claim task_steps(runtime) >= task_steps(old runtime)
  claim runtime.work_left() <= (old runtime).work_left()

  spec before = runtime.roster.tasks
  make_for_task(edit runtime, move)
  proof keeps_steps(before, runtime.roster.tasks)
}

proof fn keeps_steps(before: [Task], after: [Task]) {
  require before.size <= after.size
  require every number, task in before {
    after[number].variable_count == task.variable_count
      and (task.activity is not :ended or after[number].activity is :ended)
  }

  claim after.sum(task => task.variable_count + 6) >= before.sum(task => task.variable_count + 6)
  claim after.sum(task => if task.activity is :ended { task.variable_count + 6 } else { 0 })
    >= before.sum(task => if task.activity is :ended { task.variable_count + 6 } else { 0 })
}

// Returns whether the cycle ended.
fn collect_within(edit runtime: Runtime, most: Patience, ended: ProofOnly<Steps>) -> Bool {
  proved require runtime.patience() is some(patience) and patience <= most
  proved require ended.count <= ended_steps(runtime)
  claim task_steps(runtime) == task_steps(old runtime)
  claim ended_steps(runtime) == ended_steps(old runtime)
  claim result
    or most_steps_so_far(runtime, most, ended.count)
      > most_steps_so_far(old runtime, most, ended.count)

  runtime.step_collector() is :finished
}

spec data Steps { count: Int }

// Six steps for each task that has been started, and one for each of its variables.
spec fn task_steps(runtime: Runtime) -> Int {
  claim handshake_limit(runtime) == result - ended_steps(runtime)

  runtime.roster.tasks.sum(task => task.variable_count + 6)
}

// The same, for just the tasks that have ended.
spec fn ended_steps(runtime: Runtime) -> Int {
  runtime.roster.tasks.sum(task => if task.activity is :ended {
    task.variable_count + 6
  } else {
    0
  })
}

// The most steps that the cycle can have taken so far: what's allowed for the phases that have been
// posted, less what the latest of them may still need.
spec fn most_steps_so_far(runtime: Runtime, most: Int, ended: Int) -> Int {
  if not runtime.is_collecting() { return 0 }
  handshake = most + 1 + task_steps(runtime) - ended
  tracing = runtime.heap.capacity * runtime.heap.field_count
  allowed = match runtime.posted_phase() {
    :recording => handshake
    :settling => 2 * handshake
    :marking => 3 * handshake
    :tracing => 4 * handshake + tracing
    :quiet => 5 * handshake + tracing + runtime.heap.capacity
  }

  allowed - runtime.work_left() - max(most - runtime.collector.waits, 0)
}
