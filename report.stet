// What happened in the cycle under way and in the last that finished. The collector never reads
// any of this.

import ./collector { CollectorStep }
import ./count { Count, one_more }
import ./roster { TaskId }

// Two counts have defaults because they were added later, and callers' code that builds a report
// without them has to keep compiling. The runtime always gives every field.
pub data CycleReport {
  // Cycles are numbered from 1.
  number: Count,
  freed: Count,
  // The allocations that were refused for a full heap while the cycle was under way.
  refused: Count,
  // Those that were refused before it began, since the last cycle finished or the runtime was made.
  refused_before: Count = 0,
  // The most objects whose fields any one recall looked at. Nobody else could run meanwhile.
  longest_search: Count = 0,
  // The task with the most steps comes first, and in a tie, the one that started first.
  holdups: List<Holdup>,
}

// How many steps of one cycle the collector spent waiting for a task, and standing in for it.
pub data Holdup { task: TaskId, waits: Count = 0, stand_ins: Count = 0 }

// A cycle's counts. They're only merged and sorted for a report, since looking a task up in a Map
// at each wait made a cycle with a million tasks three times as slow.
pub type Tally {
  pub readonly number: Count,
  pub readonly freed: Count = 0,
  pub readonly refused: Count = 0,
  pub readonly refused_before: Count,
  pub readonly longest_search: Count = 0,
  // One for each run of steps on the same task. The collector stays with a task until it has
  // answered, so a task has at most one in each handshake.
  pub readonly runs: List<Holdup> = [],
}
  claim every run in @runs { run.waits + run.stand_ins > 0 }

pub spec fn waits_for(runs: [Holdup], task: TaskId) -> Int {
  runs.sum(run => if run.task == task { run.waits } else { 0 })
}

pub spec fn stand_ins_for(runs: [Holdup], task: TaskId) -> Int {
  runs.sum(run => if run.task == task { run.stand_ins } else { 0 })
}

spec fn is_total_of(holdup: Holdup, runs: [Holdup]) -> Bool {
  holdup.waits == waits_for(runs, holdup.task)
    and holdup.stand_ins == stand_ins_for(runs, holdup.task)
    and holdup.waits + holdup.stand_ins > 0
}

spec fn comes_before(first: Holdup, second: Holdup) -> Bool {
  lead = first.waits + first.stand_ins - second.waits - second.stand_ins
  lead > 0 or (lead == 0 and first.task.number < second.task.number)
}

// Whether a report has a tally's counts, and lists each of its tasks once and in order.
pub spec fn Tally.is_shown_by(self, report: CycleReport) -> Bool {
  holdups = report.holdups
  (report.number, report.freed, report.refused) == (@number, @freed, @refused)
    and (report.refused_before, report.longest_search) == (@refused_before, @longest_search)
    and (every holdup in holdups { is_total_of(holdup, @runs) })
    and (every run in @runs {
      any holdup in holdups { holdup.task == run.task }
    })
    and every at in 1..holdups.size { comes_before(holdups[at - 1], holdups[at]) }
}

pub spec fn shows(report: CycleReport?, tally: Tally?) -> Bool {
  if tally is some(counts) {
    report is some(shown) and counts.is_shown_by(shown)
  } else {
    report is none
  }
}

pub fn Tally.report(self) -> CycleReport {
  claim @is_shown_by(result)

  var totals = Map<TaskId, Holdup>()
  for at, run in @runs {
    invariant every task, total in totals { total.task == task and is_total_of(total, @runs[..at]) }
    invariant every task: TaskId {
      totals.has(task)
        or (waits_for(@runs[..at], task) == 0 and stand_ins_for(@runs[..at], task) == 0)
    }

    invariant every earlier in @runs[..at] { totals.has(earlier.task) }

    edit total = totals.get_or_insert(run.task, Holdup { task: run.task })
    total.waits += run.waits
    total.stand_ins += run.stand_ins
  }

  var holdups = totals.values()
  holdups.sort_by(each => (-(i128(each.waits) + each.stand_ins), each.task.number))
  CycleReport {
    number: @number,
    freed: @freed,
    refused: @refused,
    refused_before: @refused_before,
    longest_search: @longest_search,
    holdups,
  }
}

fn Tally.record_step(edit self, step: CollectorStep) {
  match step {
    :waiting_for(task) | :stood_in_for(task) => {
      if @runs.last()?.task != task { @runs.push(Holdup { task }) }
      edit run = @runs[@runs.size - 1]
      edit steps = if step is :waiting_for(_) { run.waits } else { run.stand_ins }
      steps = one_more(steps)
    }
    :freed(_) => @freed = one_more(@freed)
    :posted(_) | :helped(_) | :checked(_) | :traced | :passed_over | :finished => {}
  }
}

pub type Ledger {
  pub readonly current: Tally? = none,
  pub readonly last: Tally? = none,
  // Refusals between cycles wait here for the next one's tally.
  pub readonly refused_at_rest: Count = 0,
}

pub fn Ledger.new() -> Ledger { Ledger {} }

pub fn Ledger.record_step(edit self, step: CollectorStep) {
  if step is :finished {
    @last = @current.take()
  } else if edit @current is some(tally) {
    tally.record_step(step)
  } else {
    // The collector was resting, so this step began a cycle.
    @current = Tally {
      number: one_more(@last?.number else 0),
      refused_before: replace(edit @refused_at_rest, 0),
    }
  }
}

pub fn Ledger.record_full_heap(edit self) {
  if edit @current is some(tally) {
    tally.refused = one_more(tally.refused)
  } else {
    @refused_at_rest = one_more(@refused_at_rest)
  }
}

// No recall searches between cycles, since every object is marked then.
pub fn Ledger.record_search(edit self, objects: Count) {
  if edit @current is some(tally) { tally.longest_search = max(tally.longest_search, objects) }
}
