// Runs random schedules beside a plain model that never frees anything. As it goes, it checks what
// each task holds, what's freed and when, each refusal, who's waited or stood in for, the tasks'
// interruptions and the reports. The model uses only the package's public calls.
//
// It doesn't check the limits on a phase (churn.tests), that ended tasks cost nothing (twins.tests)
// or that a cycle can finish from every state (explorer.stet).

import onthefly { CollectorStep, Object, Operation, Patience, Refusal, Runtime, Status, TaskId }
import random
import ./report_model { ReportModel }

const field_count = 2
const capacity = 16

data Write { object: Object, field: Int, target: Object? }

data ModelTask {
  id: TaskId,
  variables: List<Object?>,
  write: Write? = none,
  // The steps that it has taken since it was last ready, and how many of those were to answer.
  busy_steps: Int = 0,
  answer_steps: Int = 0,
  longest_interruption: Int = 0,
}

type World {
  runtime: Runtime,
  tasks: List<ModelTask> = [],
  fields: Map<Object, List<Object?>> = Map(),
  unfreed: Set<Object> = Set(),
  // What was unreachable when the cycle began, less what recalls have led to since.
  garbage_at_cycle_start: List<Object> = [],
  has_recalls: Bool,
  patience: Patience? = none,
  // The steps that the collector has spent waiting since it last posted a phase.
  waits: Int = 0,
  reports: ReportModel,
}

fn World.add_task(edit self, id: TaskId, take variables: List<Object?>) {
  @tasks.push(ModelTask { id, variables })
  @reports.add_task(id)
}

fn World.reachable(self) -> Set<Object> { @reachable_from(@tasks.flat_map(task => task.variables)) }

fn World.reachable_from(self, take pending: List<Object?>) -> Set<Object> {
  var found = Set<Object>()
  while pending.pop() is some(reference) {
    if reference is some(object) and not found.has(object) {
      found.add(object)
      pending.extend(@fields[object])
    }
  }

  found
}

fn World.is_gone(self, object: Object) -> Bool { not @unfreed.has_all(@reachable_from([object])) }

fn World.garbage(self) -> List<Object> {
  reachable = @reachable()
  @unfreed.keys().filter(object => not reachable.has(object))
}

// How many of the objects that this one leads to, itself included, are waiting to be swept. A copy
// of the runtime finishes its sweep to find out.
fn World.count_unswept_from(self, object: Object) -> Int {
  if not @runtime.is_collecting() or @runtime.posted_phase() != :quiet { return 0 }
  var swept = copy @runtime
  swept.set_patience(0)
  _ = swept.run_collector()
  @reachable_from([object]).count(each => @unfreed.has(each) and swept.is_freed(each))
}

fn World.step_collector(edit self) {
  was_collecting = @runtime.is_collecting()
  phase = @runtime.posted_phase()
  laggards = @tasks.map(task => task.id).filter(id => @runtime.phase_of(id) != phase)
  statuses = @tasks.map(task => @runtime.status(task.id))

  step = @runtime.step_collector()
  @follow_handshake(step, laggards)
  @follow_statuses(step, statuses)
  if not was_collecting { @garbage_at_cycle_start = @garbage() }
  @follow_sweep(step)
  @reports.count_step(step)
}

// The laggards are the tasks that had yet to answer when the step was taken.
fn World.follow_handshake(edit self, step: CollectorStep, laggards: [TaskId]) {
  is_out_of_patience = @patience is some(patience) and @waits >= patience
  match step {
    :waiting_for(id) => {
      expect laggards.has(id) and @runtime.status(id) != :asleep and not is_out_of_patience
      @waits += 1
    }
    :stood_in_for(id) => expect laggards.has(id) and is_out_of_patience
    :helped(id) => expect laggards.has(id) and @runtime.status(id) == :asleep
    :checked(id) => expect not laggards.has(id)
    else => expect laggards == []
  }

  if step is :posted(_) { @waits = 0 }
}

// Only standing in can change a task's status from what it was before the step.
fn World.follow_statuses(edit self, step: CollectorStep, statuses: [Status]) {
  for at, before in statuses {
    if step == :stood_in_for(@tasks[at].id) {
      @follow_stand_in(at, before)
    } else {
      expect @runtime.status(@tasks[at].id) == before
    }
  }
}

fn World.follow_sweep(edit self, step: CollectorStep) {
  if step is :freed(object) {
    expect @garbage().has(object) and @runtime.is_freed(object)
    _ = @unfreed.swap_remove(object)
  }

  if step is :finished {
    expect @garbage_at_cycle_start.all(object => not @unfreed.has(object))
  }
}

fn World.follow_stand_in(edit self, at: Int, before: Status) {
  edit task = @tasks[at]
  status = @runtime.status(task.id)
  has_answered = @runtime.phase_of(task.id) == @runtime.posted_phase()
  expect match before {
    :ready => status == :ready
    :writing => status is :writing | :answering and not has_answered
    :answering => status == if has_answered { :ready } else { :answering }
    :asleep | :ended => false
  }

  if status == :ready {
    task.busy_steps = 0
    task.answer_steps = 0
  }

  @land_write(at)
}

fn World.step_task(edit self, at: Int) {
  edit task = @tasks[at]
  status = @runtime.status(task.id)
  @runtime.step(task.id)
  if status is :writing | :answering { task.busy_steps += 1 }
  if status == :answering { task.answer_steps += 1 }
  task.longest_interruption = max(task.longest_interruption, task.answer_steps)

  // No matter what the others do, it's ready again after three steps of a write and one answer.
  expect task.busy_steps <= 3 + task.variables.size + 1
  expect task.answer_steps <= task.variables.size + 1
  if @runtime.status(task.id) == :ready {
    task.busy_steps = 0
    task.answer_steps = 0
  }

  @land_write(at)
}

fn World.catch_up(edit self, at: Int) {
  @step_task(at)
  while @runtime.status(@tasks[at].id) is :writing | :answering { @step_task(at) }
}

// A write takes effect in its last step.
fn World.land_write(edit self, at: Int) {
  if @runtime.status(@tasks[at].id) != :writing and @tasks[at].write.take() is some(write) {
    @fields[write.object][write.field] = write.target
  }
}

fn World.begin(edit self, at: Int, operation: Operation) {
  unswept = if operation is :recall(_, name) { @count_unswept_from(name) } else { 0 }
  @runtime.begin(@tasks[at].id, operation) catch refusal {
    expect @is_rightly_refused(@tasks[at], operation, refusal)
    if refusal == :heap_full { @reports.count_full_heap() }
    if refusal is :gone(_) {
      @reports.follow_refused_search(unswept, @runtime.current_report())
    }

    return
  }

  if operation is :recall(_, name) {
    expect not @is_gone(name)
    @reports.count_search(unswept)
  }

  @apply(at, operation)
}

fn World.is_rightly_refused(self, task: ModelTask, operation: Operation, refusal: Refusal) -> Bool {
  match operation {
    :allocate(_) => refusal == :heap_full and @unfreed.size == capacity
    :load(_, object, _) | :store(object, _, _) =>
      refusal == :empty_variable(object) and task.variables[object] is none
    :recall(_, name) => refusal == :gone(name) and @is_gone(name)
    else => false
  }
}

// Does in the model an operation that the runtime has accepted.
fn World.apply(edit self, at: Int, operation: Operation) {
  edit task = @tasks[at]
  match operation {
    :allocate(into) => {
      object = @runtime.object_in(task.id, into) else panic("nothing was allocated")
      expect not @fields.has(object)
      @fields[object] = List.filled(field_count, none)
      @unfreed.add(object)
      task.variables[into] = object
    }
    :assign(into, from) => task.variables[into] = task.variables[from]
    :clear(variable) => task.variables[variable] = none
    :load(into, object, field) => task.variables[into] = @fields[task.held(object)][field]
    :recall(into, name) => {
      expect @runtime.status(task.id) != :writing
      task.variables[into] = name
      recalled = @reachable_from([name])
      @garbage_at_cycle_start.retain(object => not recalled.has(object))
    }
    :store(object, field, from) => task.write = Write {
      object: task.held(object),
      field,
      target: task.variables[from],
    }
  }

  @land_write(at)
}

fn ModelTask.held(self, variable: Int) -> Object {
  @variables[variable] else panic("an empty variable wasn't refused")
}

// Tasks that soon drop what they share can't race, so variable 0 is often used and seldom changed.
fn random_operation(edit rng: random.Rng, variable_count: Int) -> Operation {
  into = if rng.below(200) == 0 { 0 } else { 1 + rng.below(variable_count - 1) }
  object = if rng.below(2) == 0 { 0 } else { rng.below(variable_count) }
  (from, field) = (rng.below(variable_count), rng.below(field_count))
  match rng.below(12) {
    0..=2 => :allocate(into)
    3 => :assign(into, from)
    4 => :clear(into)
    5..=7 => :load(into, object, field)
    else => :store(object, field, from)
  }
}

// Most names are of freed objects, so this favors the others.
fn World.random_name(self, edit rng: random.Rng) -> Object {
  names = if @unfreed.is_empty() or rng.below(8) == 0 { @fields.keys() } else { @unfreed.keys() }
  names[rng.below(names.size)]
}

fn World.move_task(edit self, at: Int, edit rng: random.Rng) {
  id = @tasks[at].id
  variables = copy @tasks[at].variables
  choice = rng.below(100)
  if choice == 0 and @tasks.size > 1 {
    @runtime.end(id)
    @tasks.remove(at)
  } else if @runtime.status(id) == :asleep {
    if choice < 30 { @runtime.wake(id) }
  } else if @runtime.status(id) != :ready or choice < 10 {
    @step_task(at)
  } else if choice < 14 {
    @runtime.sleep(id)
  } else if choice < 19 and @tasks.size < 4 {
    argument = if rng.below(4) == 0 { rng.below(variables.size) } else { 0 }
    others = 1 + rng.below(2)
    child = @runtime.spawn(id, argument, 1 + others)
    @add_task(child, [variables[argument]] + List.filled(others, none))
  } else if choice >= 90 and @has_recalls {
    @begin(at, :recall(into: 1 + rng.below(variables.size - 1), name: @random_name(edit rng)))
  } else {
    @begin(at, random_operation(edit rng, variables.size))
  }
}

fn World.check_agreement(self) {
  expect @runtime.object_count() == @unfreed.size
  expect @runtime.last_report() == @reports.last
  expect @runtime.current_report() == @reports.current()
  expect @runtime.is_collecting() == (@reports.current() is not none)
  for task in @tasks {
    expect @runtime.longest_interruption(task.id) == task.longest_interruption
    for variable, object in task.variables {
      expect @runtime.object_in(task.id, variable) == object
    }
  }
}

test "the model agrees on a random schedule" (seed: u64) {
  follow_random_schedule(seed, patiences: [none])
}

test "the model agrees on a random schedule in which the patience keeps changing" (seed: u64) {
  follow_random_schedule(seed, patiences: [none, 0, 0, 1, 3, 20])
}

test "the model agrees on a random schedule in which tasks recall objects" (seed: u64) {
  follow_random_schedule(seed, patiences: [none, 0, 0, 1, 3, 20], has_recalls: true)
}

fn follow_random_schedule(seed: u64, patiences: [Patience?], has_recalls: Bool = false) {
  var rng = random.new(seed)
  var world = World { runtime: Runtime(capacity, field_count), reports: ReportModel(), has_recalls }
  first = world.runtime.start(3)
  world.add_task(first, List.filled(3, none))
  world.begin(0, :allocate(0))

  // Steps come in bursts, so that a task is often left partway through a write while others go on.
  // The collector's bursts vary widely, since an object is lost only if the sweep comes soon after.
  for _ in 0..1000 {
    if rng.below(10) == 0 {
      world.patience = patiences[rng.below(patiences.size)]
      world.runtime.set_patience(world.patience)
    }

    actor = rng.below(world.tasks.size + 3)
    longest_burst = if actor < world.tasks.size { 12 } else { 1 << rng.below(7) }
    for _ in 0..=rng.below(longest_burst) {
      if actor < world.tasks.size {
        world.move_task(actor, edit rng)
      } else {
        world.step_collector()
      }
    }

    // Writes mark most of the heap, unless the tasks are sometimes idle for a few phases.
    if rng.below(3) == 0 {
      for at in 0..world.tasks.size { world.catch_up(at) }
    }

    world.check_agreement()
  }

  // Once the tasks stop changing things, the rest of this cycle and one more leave no garbage.
  for at in 0..world.tasks.size {
    world.catch_up(at)
    if world.runtime.status(world.tasks[at].id) == :ready {
      world.runtime.sleep(world.tasks[at].id)
    }
  }

  for _ in 0..2 {
    world.step_collector()
    while world.runtime.is_collecting() { world.step_collector() }
  }

  expect world.garbage() == []
  expect world.reachable().all(object => not world.runtime.is_freed(object))
}
