// The work that's left in a phase, which shows why every cycle finishes. None of this runs.
//
// No move of any task adds to it. Each of the collector's steps takes from it, unless the collector
// is waiting for a task, and then each turn of that task's does.

import ../collector { Collector }
import ../heap { ObjectHeap }
import ../phase { Notice }
import ../roster { Roster }
import ../task { Task }

pub spec fn posts_left(collector: Collector, posted: Notice) -> Int {
  match posted.phase {
    :quiet => if collector.is_collecting { 0 } else { 5 }
    :recording => 4
    :settling => 3
    :marking => 2
    :tracing => 1
  }
}

pub spec fn work_left(collector: Collector, roster: Roster, heap: ObjectHeap) -> Int {
  own_work = match roster.posted.phase {
    :quiet => Int(collector.last_unswept)
    :tracing => heap.most_left_to_trace()
    :recording | :settling | :marking => 0
  }

  handshake_left(roster) + own_work
}

pub spec fn handshake_left(roster: Roster) -> Int {
  claim result >= 0

  roster.checks_left() + turns_left(roster)
}

pub spec fn turns_left(roster: Roster) -> Int {
  roster.tasks.sum(task => turns_to_answer(task, roster.posted))
}

// At worst a task begins a write, takes its three steps, marks each variable and answers. Sleeping
// and waking are a shorter way to the same answer, and can't be repeated before it.
pub spec fn turns_to_answer(task: Task, posted: Notice) -> Int {
  claim 0 <= result <= task.variable_count + 5

  if not task.owes_answer(posted) { return 0 }
  answer_steps = task.variables.size - task.marked_count + 1
  answer_steps + match task.activity {
    :ready => 4
    :asleep => 1
    else => write_steps_left(task)
  }
}

pub spec fn has_had_turn(before: Task, after: Task, posted: Notice) -> Bool {
  turns_to_answer(after, posted) + Int(before.owes_answer(posted))
    <= turns_to_answer(before, posted)
}

pub spec fn steps_until_ready(task: Task) -> Int {
  opaque

  claim result >= 0

  write_steps_left(task) + answer_steps_left(task)
}

pub spec fn write_steps_left(task: Task) -> Int {
  match task.activity {
    :marking_overwritten(_, _) => 3
    :marking_target(_) => 2
    :storing(_) => 1
    :ready | :answering | :asleep | :ended => 0
  }
}

pub spec fn answer_steps_left(task: Task) -> Int {
  if task.activity is :ready | :asleep | :ended { return 0 }
  task.variables.size - task.marked_count + 1
}
