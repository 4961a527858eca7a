// Laws about whole schedules. Each is a `pub` function in laws/, which makes the real calls and
// claims something of them. This file has the moves that they all share. None of it runs, and users
// can't import it. It's at the top because Stet proves only the modules beside and below it.

part laws/contents, laws/each_task, laws/garbage, laws/limits, laws/reachable
part laws/refused_recalls, laws/report_counts, laws/standing_in

import ./heap { FieldCount, Link, Object, ObjectHeap, Slot, empty }
import ./onthefly { Operation, Patience, Refusal, Runtime, TaskId }
import ./phase { Notice }
import ./report { CycleReport, Tally }
import ./specs/progress { answer_steps_left, write_steps_left }
import ./specs/safety
import ./task { Task, Write }

// Everything that a caller can make happen. The Runtime's other calls are loops of these.
pub type Move =
  | collect
  | set_patience(Patience?)
  | start(variable_count: Size)
  | spawn(parent: TaskId, argument: Int, variable_count: Size)
  | sleep(TaskId)
  | wake(TaskId)
  | end(TaskId)
  | begin(TaskId, Operation)
  | step(TaskId)

fn make(edit runtime: Runtime, move: Move) {
  match move {
    :collect => _ = runtime.step_collector()
    :set_patience(patience) => runtime.set_patience(patience)
    :start(count) => _ = runtime.start(count)
    :spawn(parent, argument, count) => _ = runtime.spawn(parent, argument, count) catch _ { return }
    :sleep(id) => runtime.sleep(id) catch _ {}
    :wake(id) => runtime.wake(id) catch _ {}
    :end(id) => runtime.end(id)
    :begin(id, operation) => runtime.begin(id, operation) catch _ {}
    :step(id) => runtime.step(id)
  }
}

// Whether this is a move that the task itself makes.
fn Move.is_by(self, id: TaskId) -> Bool {
  match self {
    :collect | :set_patience(_) | :start(_) => false
    :spawn(mover, _, _) | :begin(mover, _) => mover == id
    :sleep(mover) | :wake(mover) | :end(mover) | :step(mover) => mover == id
  }
}

// Whether a move is a step of the collector's in which it may stand in for a task.
spec fn may_stand_in(runtime: Runtime, move: Move, task: Task) -> Bool {
  move == :collect
    and runtime.collector.is_out_of_patience()
    and task.owes_answer(runtime.roster.posted)
}
