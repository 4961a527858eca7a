// The laws that a report counts what really happened. None of this runs.

part of proved

// What a caller saw of one cycle, and of one task in it.
pub data Seen { freed: Int = 0, refused: Int = 0, waits: Int = 0, stand_ins: Int = 0 }

// Begins a cycle, follows any schedule until it finishes or the schedule runs out, and counts what
// the calls return. The cycle's report has those same counts.
pub fn count_for_report(edit runtime: Runtime, id: TaskId, schedule: [Move]) -> Seen {
  require not runtime.is_collecting()
  spec earlier = (old runtime).ledger.last
  spec number = (earlier?.number else 0) + 1

  claim if runtime.is_collecting() {
    is_tally_of(runtime.ledger.current, number, id, result) and runtime.ledger.last == earlier
  } else {
    is_tally_of(runtime.ledger.last, number, id, result)
  }

  _ = runtime.step_collector()
  var seen = Seen {}
  for move in schedule {
    invariant is_tally_of(runtime.ledger.current, number, id, seen)

    match move {
      :collect => match runtime.step_collector() {
        :waiting_for(task) if task == id => seen.waits += 1
        :stood_in_for(task) if task == id => seen.stand_ins += 1
        :freed(_) => seen.freed += 1
        :finished => break
        else => {}
      }
      :begin(task, operation) => runtime.begin(task, operation) catch refusal {
        if refusal == :heap_full { seen.refused += 1 }
      }
      else => make(edit runtime, move)
    }
  }

  seen
}

spec fn is_tally_of(tally: Tally?, number: Int, id: TaskId, seen: Seen) -> Bool {
  tally is some(counts)
    and counts.number == number
    and (counts.freed, counts.refused) == (seen.freed, seen.refused)
    and report.waits_for(counts.runs, id) == seen.waits
    and report.stand_ins_for(counts.runs, id) == seen.stand_ins
}

// Allocations that were refused for a full heap, between cycles and during them.
pub data Refusals { before: Int = 0, during: Int = 0 }

// Follows any schedule on a new runtime. It counts the refusals that `begin` gives, and adds up
// those in every cycle's report. While a cycle is under way, none is missing or counted twice.
pub fn count_refusals(
  capacity: u32,
  field_count: FieldCount,
  schedule: [Move],
) -> (Refusals, Refusals)? {
  claim if result is some((seen, reported)) { seen == reported }

  var runtime = Runtime(capacity, field_count), seen = Refusals {}, reported = Refusals {}
  for move in schedule {
    invariant if runtime.ledger.current is some(tally) {
      runtime.ledger.refused_at_rest == 0
        and seen.before == reported.before + tally.refused_before
        and seen.during == reported.during + tally.refused
    } else {
      seen.before == reported.before + runtime.ledger.refused_at_rest
        and seen.during == reported.during
    }

    match move {
      :collect => if runtime.step_collector() == :finished { reported.add(runtime.last_report()) }
      :begin(task, operation) => runtime.begin(task, operation) catch refusal {
        if refusal == :heap_full {
          if runtime.is_collecting() { seen.during += 1 } else { seen.before += 1 }
        }
      }
      else => make(edit runtime, move)
    }
  }

  if not runtime.is_collecting() { return none }
  reported.add(runtime.current_report())
  (seen, reported)
}

fn Refusals.add(edit self, cycle: CycleReport?) {
  @before += cycle?.refused_before else 0
  @during += cycle?.refused else 0
}

// Between cycles too, only the collector replaces the last report.
pub fn keeps_last_report(edit runtime: Runtime, move: Move) {
  claim move == :collect or runtime.ledger.last == (old runtime).ledger.last

  make(edit runtime, move)
}
