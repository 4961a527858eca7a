// Works out what the reports should say, from what model.tests tells it has happened.

import onthefly { CollectorStep, CycleReport, Holdup, TaskId }

// All that has happened in one cycle.
data Cycle {
  number: Int,
  refused_before: Int,
  refused: Int = 0,
  longest_search: Int = 0,
  steps: List<CollectorStep> = [],
}

pub type ReportModel {
  // Every task that has been started, oldest first.
  tasks: List<TaskId> = [],
  cycle: Cycle? = none,
  refused_between_cycles: Int = 0,
  pub readonly last: CycleReport? = none,
}

pub fn ReportModel.new() -> ReportModel { ReportModel {} }

pub fn ReportModel.add_task(edit self, id: TaskId) { @tasks.push(id) }

pub fn ReportModel.count_step(edit self, step: CollectorStep) {
  if @cycle is none {
    refused_before = replace(edit @refused_between_cycles, 0)
    @cycle = Cycle { number: (@last?.number else 0) + 1, refused_before }
  }

  if edit @cycle is some(cycle) { cycle.steps.push(step) }
  if step == :finished {
    @last = @current()
    @cycle = none
  }
}

pub fn ReportModel.count_full_heap(edit self) {
  if edit @cycle is some(cycle) { cycle.refused += 1 } else { @refused_between_cycles += 1 }
}

pub fn ReportModel.count_search(edit self, objects: Int) {
  if edit @cycle is some(cycle) { cycle.longest_search = max(cycle.longest_search, objects) }
}

// A search that's refused may stop early, so the model can't tell its size. It checks the runtime's
// figure against the most that it could be, and then takes that as its own.
pub fn ReportModel.follow_refused_search(edit self, at_most: Int, actual: CycleReport?) {
  if edit @cycle is some(cycle) {
    longest = actual?.longest_search else panic("the cycle has no report")
    expect cycle.longest_search <= longest <= max(cycle.longest_search, at_most)
    cycle.longest_search = longest
  }
}

pub fn ReportModel.current(self) -> CycleReport? {
  cycle = try @cycle
  CycleReport {
    number: cycle.number,
    freed: cycle.steps.count(step => step is :freed(_)),
    refused: cycle.refused,
    refused_before: cycle.refused_before,
    longest_search: cycle.longest_search,
    holdups: holdups_in(cycle.steps, @tasks),
  }
}

fn holdups_in(steps: [CollectorStep], tasks: [TaskId]) -> List<Holdup> {
  var unlisted = tasks.map(task => Holdup {
    task,
    waits: steps.count(step => step == :waiting_for(task)),
    stand_ins: steps.count(step => step == :stood_in_for(task)),
  })

  var holdups = List<Holdup>()
  while unlisted.map(steps_of).max() is some(most) and most > 0 {
    holdups.extend(unlisted.filter(each => steps_of(each) == most))
    unlisted.retain(each => steps_of(each) < most)
  }

  holdups
}

fn steps_of(holdup: Holdup) -> Int { holdup.waits + holdup.stand_ins }
