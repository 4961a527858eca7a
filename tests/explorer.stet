// Visits every state that a small runtime can get into, under every program and every schedule and
// for any number of cycles, and panics at the first that breaks a rule. The races that matter here
// need a dozen steps in one exact order, which random schedules seldom find.
//
// At each of its steps the collector both waits and stands in, which covers every patience and
// every change of it.

import ../collector { Collector }
import ../heap { FieldCount, Mark, ObjectHeap, Slot, empty }
import ../phase { Notice }
import ../roster { Roster, TaskId }
import ../task { Operation, Task, Write }

// There's a task for each item of `variables`, which says how many variables it has. With
// `has_turnover`, tasks also sleep, wake and end, and others start in their place.
pub data Bounds { objects: u8, fields: FieldCount, variables: List<Size>, has_turnover: Bool }

type Move =
  | collect(is_patient: Bool)
  | step(TaskId)
  | begin(TaskId, Operation)
  | recall(TaskId, into: Int, slot: Slot)
  | sleep(TaskId)
  | wake(TaskId)
  | end(TaskId)
  | start(variable_count: Size)
  | spawn(parent: TaskId, argument: Int, variable_count: Size)

type World {
  heap: ObjectHeap,
  roster: Roster,
  collector: Collector,
  // The tasks that haven't ended, oldest first.
  members: List<TaskId>,
  // The objects that are gone but still in the heap, since they led to one that has been freed.
  gone: List<Slot> = [],
}

// Returns how many states there were.
pub fn explore(bounds: Bounds) -> Int {
  var seen = Set<i128>(), frontier: List<World> = [first_world(bounds)]
  while not frontier.is_empty() {
    for world in replace(edit frontier, []) {
      for move in world.moves(bounds) {
        var next = copy world
        next.make(move) catch :heap_full | :empty_variable(_) {}
        if not seen.add(next.key()) { continue }
        next.check_nothing_reachable_is_freed()
        for is_patient in [true, false] { check_cycles_finish(copy next, is_patient) }
        frontier.push(next)
      }
    }
  }

  seen.size
}

// The tasks begin by sharing one object.
fn first_world(bounds: Bounds) -> World {
  var heap = ObjectHeap(bounds.objects, bounds.fields)
  var roster = Roster(Notice { phase: :quiet, birth_mark: heap.live_mark })
  first = roster.start(bounds.variables[0])
  roster.begin(first, :allocate(0), edit heap)
  var members: List<TaskId> = [first]
  for count in bounds.variables[1..] { members.push(roster.spawn(first, 0, count, edit heap)) }
  World { heap, roster, collector: Collector(), members }
}

fn World.moves(self, bounds: Bounds) -> List<Move> {
  var moves: List<Move> = [:collect(is_patient: true), :collect(is_patient: false)]
  var vacancies = copy bounds.variables
  for id in @members {
    if vacancies.find(@roster.task(id).variables.size) is some(at) { vacancies.remove(at) }
  }

  for count in vacancies { moves.push(:start(count)) }

  for id in @members {
    task = @roster.task(id)
    if bounds.has_turnover { moves.push(:end(id)) }
    moves.push(if task.status() == :asleep { :wake(id) } else { :step(id) })
    if task.status() != :ready { continue }

    if bounds.has_turnover { moves.push(:sleep(id)) }
    for a in 0..task.variables.size {
      for count in vacancies { moves.push(:spawn(id, a, count)) }
      moves.extend([:begin(id, :allocate(a)), :begin(id, :clear(a))])
      for slot in 1..=@heap.last_slot() { moves.push(:recall(id, a, slot)) }
      for b in 0..task.variables.size {
        if a != b { moves.push(:begin(id, :assign(a, b))) }
        for field in 0..bounds.fields {
          moves.extend([:begin(id, :load(a, b, field)), :begin(id, :store(a, field, b))])
        }
      }
    }
  }

  moves
}

fn World.make(edit self, move: Move) {
  match move {
    :collect(is_patient) => @step_collector(is_patient)
    :step(id) => @roster.step(id, edit @heap)
    :begin(id, operation) => @roster.begin(id, operation, edit @heap)
    :recall(id, into, slot) => @recall(id, into, slot)
    :sleep(id) => @roster.sleep(id)
    :wake(id) => @roster.wake(id)
    :end(id) => {
      @roster.end(id)
      @members.retain(member => member != id)
    }
    :start(count) => @members.push(@roster.start(count))
    :spawn(id, argument, count) => @members.push(@roster.spawn(id, argument, count, edit @heap))
  }
}

fn World.recall(edit self, id: TaskId, into: Int, slot: Slot) {
  is_gone = @heap.marks[slot] == :vacant or @gone.has(slot)
  @roster.begin(id, :recall(into, @heap.object_at(slot)), edit @heap) catch :gone(_) {
    if not is_gone { panic("an object that isn't gone couldn't be recalled") }
    return
  }

  if is_gone { panic("an object that's gone was recalled") }
}

fn World.step_collector(edit self, is_patient: Bool) {
  @collector.set_patience(if is_patient { none } else { 0 })
  phase = @roster.posted.phase
  has_laggard = @roster.tasks.any(task => task.status() != :ended and task.notice.phase != phase)
  swept = @collector.last_unswept
  step = @collector.step(edit @roster, edit @heap)
  if step is :freed(_) {
    for slot in 1..=@heap.last_slot() {
      if @slots_from([slot]).has(swept) { @gone.push_unique(slot) }
    }

    @gone.retain(slot => slot != swept)
  }

  if has_laggard and step is not :waiting_for(_) | :helped(_) | :stood_in_for(_) | :checked(_) {
    panic("the collector went on before every task had answered")
  }
}

fn World.reachable(self) -> List<Slot> {
  @slots_from(@roster.tasks.flat_map(task => task.variables))
}

fn World.check_nothing_reachable_is_freed(self) {
  if @reachable().any(slot => @heap.marks[slot] == :vacant) {
    panic("a reachable object was freed")
  }
}

// These slots and all that they lead to, including any that are vacant.
fn World.slots_from(self, take pending: List<Slot>) -> List<Slot> {
  var found = List<Slot>()
  while pending.pop() is some(slot) {
    if slot == empty or found.has(slot) { continue }
    found.push(slot)
    if @heap.marks[slot] == :vacant { continue }
    for field in 0..@heap.field_count { pending.push(@heap.load(slot, field)) }
  }

  found
}

// From any state, the collector needs nothing but a few steps from each running task to finish a
// cycle, and without patience it needs none. Two more cycles then leave no garbage, even if a write
// that was under way made some.
fn check_cycles_finish(take world: World, is_patient: Bool) {
  world.collector.set_patience(if is_patient { none } else { 0 })
  var cycles = 0
  for _ in 0..1000 {
    match world.collector.step(edit world.roster, edit world.heap) {
      :waiting_for(id) if is_patient => world.roster.step(id, edit world.heap)
      :finished => cycles += 1
      else => {}
    }

    if cycles == 3 {
      world.check_nothing_reachable_is_freed()
      if world.heap.object_count() != world.reachable().size { panic("garbage was kept") }
      return
    }
  }

  panic("the collector never finished")
}

// Packs all that can affect what happens next. It leaves out ids, ended tasks, reports, the
// patience and its count, the fields of freed objects, and which of the two marks means black.
fn World.key(self) -> i128 {
  var key = StateKey { live_mark: @heap.live_mark }
  key.add_notice(@roster.posted)
  key.add(@members.count(id => id.number < @roster.unchecked))
  key.add(Int(@collector.is_collecting), width: 1)
  key.add(@collector.last_unswept)
  key.add(if @heap.trace_at == @heap.trace_end { 0 } else { @heap.trace_at }, width: 4)
  key.add_slots(@heap.gray)
  key.add_slots(@heap.vacant_slots)
  key.add(@heap.last_slot())
  for slot in 1..=@heap.last_slot() {
    if @heap.marks[slot] == :vacant { continue }
    key.add_mark(@heap.marks[slot])
    key.add(Int(@gone.has(slot)), width: 1)
    key.add(Int(@heap.marks[slot] == :gone), width: 1)
    is_condemned = @roster.posted.phase == :quiet and @heap.marks[slot] != @heap.live_mark
    for field in 0..@heap.field_count {
      target = @heap.load(slot, field)
      key.add(target)
      if is_condemned {
        key.add(Int(@heap.numbers[target] > @heap.count_before_sweep), width: 1)
      }
    }
  }

  for id in @members { key.add_task(@roster.task(id)) }
  key.bits
}

type StateKey { live_mark: Mark, bits: i128 = 1 }

// This panics, and doesn't confuse two states, if the bounds are too large for a key.
fn StateKey.add(edit self, part: Int, width: Int = 2) {
  require 1 <= width <= 4, 0 <= part < 1 << width

  @bits = @bits * i128(1 << width) + i128(part)
}

fn StateKey.add_mark(edit self, mark: Mark) { @add(Int(mark == @live_mark), width: 1) }

fn StateKey.add_slots(edit self, slots: [Slot]) {
  @add(slots.size)
  for slot in slots { @add(slot) }
}

fn StateKey.add_notice(edit self, notice: Notice) {
  @add(Int(notice.phase), width: 3)
  @add_mark(notice.birth_mark)
}

fn StateKey.add_task(edit self, task: Task) {
  @add(Int(task.status()), width: 3)
  @add_slots(task.variables)
  @add_notice(task.notice)
  @add(task.marked_count)
  match task.activity {
    :marking_overwritten(write, overwritten) => {
      @add_write(0, write)
      @add(overwritten)
    }
    :marking_target(write) => @add_write(1, write)
    :storing(write) => @add_write(2, write)
    :ready | :answering | :asleep | :ended => {}
  }
}

fn StateKey.add_write(edit self, stage: Int, write: Write) {
  for part in [stage, Int(write.object), Int(write.field), Int(write.target)] { @add(part) }
}
