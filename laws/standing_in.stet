// The laws on when the collector stands in for a task, and what that does. None of this runs.

part of proved

// Takes one of the collector's steps. If it stands in, that's one step of the task's own work, and
// the task loses nothing by it.
pub fn stands_in_harmlessly(edit runtime: Runtime, id: TaskId) -> Bool {
  require id.number < runtime.roster.tasks.size
  spec before = (old runtime).roster.tasks[id.number]

  claim if result {
    has_taken_step_for(before, runtime.roster.tasks[id.number], runtime.roster.posted, runtime.heap)
  } else {
    before.activity is :asleep or runtime.roster.tasks[id.number] == before
  }

  claim if result {
    runtime.heap.marks == (old runtime).heap.marks
      or any slot: Slot { runtime.heap.has_only_grayed(slot, (old runtime).heap) }
  }

  runtime.step_collector() == :stood_in_for(id)
}

spec fn has_taken_step_for(before: Task, after: Task, posted: Notice, heap: ObjectHeap) -> Bool {
  has_answered = after.notice == posted
  has_marked_next = after.marked_count == before.marked_count + 1
  after.variables == before.variables
    and after.longest_interruption == before.longest_interruption
    and match before.status() {
      :ready => after.status() == :ready and (has_answered or has_marked_next)
      :answering => if has_answered {
        after.status() == :ready
      } else {
        after.status() == :answering and has_marked_next
      }
      :writing => before.write_under_way() is some(write)
        and after.has_kept_to(write, heap)
        and after.status() is :writing | :answering
        and write_steps_left(after) < write_steps_left(before)
      :asleep | :ended => false
    }
}

// Follows any schedule, and counts the collector's waits since it last posted a phase. That's the
// count that its patience is compared with, and only `set_patience` changes the patience.
pub fn count_waits(edit runtime: Runtime, schedule: [Move]) -> (Int, Patience?) {
  claim result == (runtime.collector.waits, runtime.patience())

  var waits: Int = runtime.collector.waits, patience = runtime.patience()
  for move in schedule {
    invariant waits == runtime.collector.waits and patience == runtime.collector.patience

    if move is :set_patience(changed) { patience = changed }
    if move != :collect {
      make(edit runtime, move)
      continue
    }

    match runtime.step_collector() {
      :posted(_) => waits = 0
      :waiting_for(_) => waits += 1
      else => {}
    }
  }

  (waits, patience)
}
