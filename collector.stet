// The collector. It posts a phase, waits for every task's answer, does that phase's work, and then
// posts the next. If its patience runs out, it takes a slow task's steps in place of waiting.

import ./count { Count, one_more }
import ./heap { Link, Object, ObjectHeap, Slot }
import ./phase { Notice, Phase, next_phase }
import ./roster { Roster, TaskId }
import ./specs/safety

// What one step of the collector did.
pub type CollectorStep =
  | posted(Phase)
  // It did nothing, since the task has yet to answer.
  | waiting_for(TaskId)
  // It marked a variable of a sleeping task, or answered for it.
  | helped(TaskId)
  // Its patience was used up, so it took one step of an awake task's write or answer.
  | stood_in_for(TaskId)
  // The task owes no answer.
  | checked(TaskId)
  | traced
  // It swept a slot that held no garbage.
  | passed_over
  | freed(Object)
  // The cycle is over, and the next step begins another.
  | finished

pub type Collector {
  pub readonly is_collecting: Bool = false,
  // The sweep works down from this slot, so that the lowest slots are the first to be reused.
  pub readonly last_unswept: Slot = 0,
  pub readonly patience: Count? = none,
  // The steps spent waiting since the phase was posted. They're counted without a patience too,
  // since one may be set later.
  pub readonly waits: Count = 0,
}

pub fn Collector.new() -> Collector { Collector {} }

pub fn Collector.set_patience(edit self, patience: Count?) { @patience = patience }

fn Collector.may_wait(self) -> Bool {
  patience = @patience else return true
  @waits < patience
}

pub spec fn Collector.is_out_of_patience(self) -> Bool {
  @patience is some(patience) and @waits >= patience
}

pub inline fn Collector.step(
  edit self,
  edit roster: Roster,
  edit heap: ObjectHeap,
) -> CollectorStep {
  // While any task that hasn't ended is in another phase, the collector posts nothing, traces
  // nothing and frees nothing. Unless it stands in, at most it marks what a sleeping task holds.
  claim if (old roster).tasks.any(
    task => task.activity is not :ended and task.notice.phase != (old roster).posted.phase
  ) {
    result is :waiting_for(_) | :helped(_) | :stood_in_for(_) | :checked(_)
      and roster.posted == (old roster).posted
      and identical(self, Collector { ..old self, waits: @waits })
      and if result is not :stood_in_for(_) and not identical(heap, old heap) {
        result is :helped(id)
          and roster.task(id).activity is :asleep
          and any slot in roster.task(id).variables { heap.has_only_grayed(slot, old heap) }
      }
  }

  // It frees just the object that it reports, and changes no variable. It changes no other object's
  // fields either, unless it stands in (see Runtime.step_collector).
  claim heap.numbers == (old heap).numbers
  claim every slot in 0..heap.marks.size {
    object = heap.object_at(Slot(slot))
    heap.is_freed(object) == ((old heap).is_freed(object) or result == :freed(object))
  }

  claim result is :stood_in_for(_) or every link: Link {
    not heap.has(link.slot) or heap.target(link) == (old heap).target(link)
  }

  claim roster.tasks.size == (old roster).tasks.size
  claim every number, task in roster.tasks {
    task.variables == (old roster).tasks[number].variables
  }

  claim if safety.holds(old self, old roster, old heap) { safety.holds(self, roster, heap) }

  // It waits or stands in only for a task that's awake and has yet to answer, and only its patience
  // decides which.
  claim if result is :waiting_for(id) | :stood_in_for(id) {
    (old roster).task(id).activity is not :asleep | :ended
      and (old roster).task(id).notice.phase != roster.posted.phase
      and (result is :stood_in_for(_)) == (old self).is_out_of_patience()
  }

  claim @patience == old @patience
  claim @waits == match result {
    :posted(_) => 0
    :waiting_for(_) => old @waits + 1
    else => old @waits
  }

  if not roster.have_all_answered() {
    (id, check) = roster.check_next(edit heap, @may_wait())
    if check == :awaited { @waits = one_more(@waits) }
    return match check {
      :answered => :checked(id)
      :awaited => :waiting_for(id)
      :helped => :helped(id)
      :stood_in => :stood_in_for(id)
    }
  }

  var birth_mark = roster.posted.birth_mark
  match roster.posted.phase {
    :quiet if @is_collecting => return @sweep_next(edit heap)
    :quiet => {
      @is_collecting = true
      heap.unmark_all()
    }
    :recording | :marking => {}
    // Nothing looks at a task's variables twice, so once they're marked its objects are born black.
    :settling => {
      birth_mark = heap.live_mark
      heap.take_snapshot()
    }
    :tracing => {
      if heap.trace_field() { return :traced }

      // All that's reachable is black now, so even a write that's under way can't mark any more.
      proof safety.promises_are_met(heap, roster.posted)
      heap.end_tracing()
      @last_unswept = heap.last_slot()
    }
  }

  phase = next_phase(roster.posted.phase)
  roster.post(Notice { phase, birth_mark })
  @waits = 0
  :posted(phase)
}

fn Collector.sweep_next(edit self, edit heap: ObjectHeap) -> CollectorStep {
  slot = @last_unswept
  if slot == 0 {
    @is_collecting = false
    return :finished
  }

  @last_unswept -= 1
  if heap.sweep(slot) { :freed(heap.object_at(slot)) } else { :passed_over }
}
