// What happened in the cycle under way and in the last that finished. The collector never reads
// any of this.

import ./collector { CollectorStep }
import ./count { Count, one_more }
import ./roster { TaskId }

pub data CycleReport {
  // Cycles are numbered from 1.
  number: Count,
  freed: Count,
  // The allocations that were refused for a full heap while the cycle was under way.
  refused: Count,
  // The task with the most steps comes first, and in a tie, the one that started first.
  holdups: List<Holdup>,
}

// How many steps of one cycle the collector spent waiting for a task, and standing in for it.
pub data Holdup { task: TaskId, waits: Count = 0, stand_ins: Count = 0 }

// A cycle's counts. They're only merged and sorted for a report, since looking a task up in a Map
// at each wait made a cycle with a million tasks three times as slow.
pub type Tally {
  pub readonly number: Count,
  pub readonly freed: Count = 0,
  pub readonly refused: Count = 0,
  // One for each run of steps on the same task. The collector stays with a task until it has
  // answered, so a task has at most one in each handshake.
  pub readonly runs: List<Holdup> = [],
}

pub fn Tally.report(self) -> CycleReport {
  var totals = Map<TaskId, Holdup>()
  for run in @runs {
    edit total = totals.get_or_insert(run.task, Holdup { task: run.task })
    total.waits += run.waits
    total.stand_ins += run.stand_ins
  }

  var holdups = totals.values()
  holdups.sort_by(each => (-(i128(each.waits) + each.stand_ins), each.task.number))
  CycleReport { number: @number, freed: @freed, refused: @refused, holdups }
}

fn Tally.record_step(edit self, step: CollectorStep) {
  match step {
    :waiting_for(task) => {
      edit run = @runs[@run_for(task)]
      run.waits = one_more(run.waits)
    }
    :stood_in_for(task) => {
      edit run = @runs[@run_for(task)]
      run.stand_ins = one_more(run.stand_ins)
    }
    :freed(_) => @freed = one_more(@freed)
    :posted(_) | :helped(_) | :checked(_) | :traced | :passed_over | :finished => {}
  }
}

// Returns the position of the last run, after starting one if that was another task's.
fn Tally.run_for(edit self, task: TaskId) -> Size {
  if @runs.last()?.task != task { @runs.push(Holdup { task }) }
  @runs.size - 1
}

pub type Ledger { pub readonly current: Tally? = none, pub readonly last: Tally? = none }

pub fn Ledger.new() -> Ledger { Ledger {} }

pub fn Ledger.record_step(edit self, step: CollectorStep) {
  if step is :finished {
    @last = @current.take()
  } else if edit @current is some(tally) {
    tally.record_step(step)
  } else {
    // The collector was resting, so this step began a cycle.
    @current = Tally { number: one_more(@last?.number else 0) }
  }
}

pub fn Ledger.record_full_heap(edit self) {
  if edit @current is some(tally) { tally.refused = one_more(tally.refused) }
}
