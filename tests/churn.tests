// Tasks that never let up, and that act between every two of the collector's steps, can't keep a
// cycle going. The limits are worked out from README.md, with only the package's public calls.

import onthefly { Object, Patience, Phase, Runtime, TaskId }
import ./helpers { allocate, drop_new_list }

const capacity = 12
const field_count = 2
const variable_count = 3

type Habit = starting | relaying | napping | growing_a_list | rewriting | recalling

type Crowd { runtime: Runtime, worker: TaskId, names: List<Object> }

// Gives the worker one turn. Its variable 0 always holds the first object.
fn Crowd.act(edit self, habit: Habit, turn: Int) {
  match @runtime.status(@worker) {
    :asleep => return @runtime.wake(@worker)
    :writing | :answering => return @runtime.step(@worker)
    :ready => {}
    :ended => panic("the worker hands over before it ends")
  }

  match habit {
    :starting => {
      @runtime.end(@runtime.start(variable_count))
      @runtime.step(@worker)
    }
    :relaying => {
      next = @runtime.spawn(@worker, argument: 0, variable_count: variable_count)
      @runtime.end(replace(edit @worker, next))
    }
    :napping => @runtime.sleep(@worker)
    :growing_a_list => {
      @runtime.run(@worker, :allocate(into: 2)) catch :heap_full { return }
      @runtime.run(@worker, :store(object: 2, field: 0, from: 1))
      @runtime.begin(@worker, :assign(into: 1, from: 2))
    }
    :rewriting => @runtime.begin(@worker, :store(0, turn % field_count, turn % variable_count))
    :recalling => @runtime.begin(@worker, :recall(2, @names[turn % @names.size])) catch :gone(_) {}
  }
}

fn phase_limit(phase: Phase) -> Int {
  // Every task but the worker has ended.
  handshake = variable_count + 6
  match phase {
    :tracing => handshake + capacity * field_count
    :quiet => handshake + capacity
    :recording | :settling | :marking => handshake
  }
}

test "each phase ends within the limit that it began with, whatever tasks go on doing" {
  check_phase_limits(patience: none, turns_per_step: each(1, 2), stall_after: none)
}

test "with a patience, each phase ends within its limit even if the worker stalls for good" {
  check_phase_limits(patience: each(0, 2), turns_per_step: 1, stall_after: each(0..40))
}

fn check_phase_limits(patience: Patience?, turns_per_step: Int, stall_after: Int?) {
  habits = [each(Habit.all), each(Habit.all)]
  var runtime = Runtime(capacity, field_count)
  runtime.set_patience(patience)
  worker = runtime.start(variable_count)
  first = allocate(edit runtime, worker, 0)
  dropped = if habits.has(:recalling) { capacity / 2 } else { 0 }
  names = drop_new_list(edit runtime, worker, dropped, :to_older, newest: 1)
  var crowd = Crowd { runtime, worker, names }, phases = List<Phase>(), steps_left = 0, turn = 0
  loop {
    match crowd.runtime.step_collector() {
      :finished => break
      :posted(phase) => {
        phases.push(phase)
        steps_left = phase_limit(phase) + (patience else 0)
      }
      // A wait counts too, since it either uses up patience or is followed by the worker's turn.
      else => steps_left -= 1
    }

    expect steps_left >= 0 and phases.size <= 5
    for _ in 0..turns_per_step {
      if turn == stall_after { break }
      crowd.act(habits[turn % 2], turn)
      turn += 1
    }
  }

  expect phases == [:recording, :settling, :marking, :tracing, :quiet]
  expect crowd.runtime.object_in(crowd.worker, 0) == first and not crowd.runtime.is_freed(first)
}
