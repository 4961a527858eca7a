// Prints one cycle as a timeline. One task makes garbage as fast as it can, one gets a turn only
// now and then, and one is asleep. The collector waits for the slow one, and the busy one doesn't.

import onthefly { CollectorStep, Operation, Runtime, TaskId }

const slow_period = 3
const column_width = 24

// The task's program is a loop that replaces the object in the shared object's field.
const program: List<Operation> = [:allocate(into: 1), :store(object: 0, field: 0, from: 1)]

data Worker { id: TaskId, operation_count: Int = 0 }

// Gives a task one step, and says what it did with it.
fn Worker.take_turn(edit self, edit runtime: Runtime) -> Text {
  status = runtime.status(@id)
  if status == :ready {
    operation = program[@operation_count % program.size]
    runtime.begin(@id, operation)
    @operation_count += 1
    return if operation is :allocate(_) { "allocates" } else { "writes" }
  }

  runtime.step(@id)
  if status == :writing { return "writes (recorded)" }
  if runtime.status(@id) == :answering { return "MARKS A VARIABLE" }
  "ANSWERS {runtime.phase_of(@id).name}"
}

fn describe(step: CollectorStep) -> Text {
  match step {
    :posted(phase) => "POSTS {phase.name}"
    :waiting_for(id) => "waits for {id}"
    :helped(id) => "acts for {id}"
    :stood_in_for(id) => "stands in for {id}"
    :checked(id) => "is done with {id}"
    :traced => "traces a field"
    :passed_over => "sweeps"
    :freed(object) => "frees {object}"
    :finished => "FINISHES"
  }
}

fn print_row(cells: [Text]) {
  Console.print(cells.map(cell => cell.pad_end(column_width)).join("").trim_end())
}

fn main() {
  var runtime = Runtime(capacity: 100, field_count: 1)
  var busy = Worker { id: runtime.start(variable_count: 2) }
  runtime.run(busy.id, :allocate(into: 0))
  var slow = Worker { id: runtime.spawn(busy.id, argument: 0, variable_count: 3) }
  sleeper = runtime.spawn(busy.id, argument: 0, variable_count: 2)
  runtime.sleep(sleeper)
  for _ in 0..8 { _ = busy.take_turn(edit runtime) }

  print_row(["collector", "{busy.id} (busy)", "{slow.id} (slow)"])
  var tick = 0
  while tick == 0 or runtime.is_collecting() {
    tick += 1
    collector_did = describe(runtime.step_collector())
    busy_did = busy.take_turn(edit runtime)
    slow_did = if tick % slow_period == 0 { slow.take_turn(edit runtime) } else { "" }
    print_row([collector_did, busy_did, slow_did])
  }

  Console.print("\nLongest interruptions, at most a step for each variable and one to answer:")
  for (name, id) in [("busy", busy.id), ("slow", slow.id), ("asleep", sleeper)] {
    Console.print("  {id} ({name}): {runtime.longest_interruption(id).with_noun("step", "steps")}")
  }
}
