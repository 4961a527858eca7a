import random

fn ObjectHeap.add(edit self) -> Slot { @allocate(@live_mark) else panic("the heap has room") }

// Runs a whole cycle with nothing else going on, and returns the slots that it freed.
fn ObjectHeap.collect(edit self, roots: [Slot]) -> List<Slot> {
  @unmark_all()
  for root in roots { @mark(root) }
  while @trace_field() {}

  var freed = List<Slot>()
  for slot in 0..=@last_slot() {
    if @sweep(slot) { freed.push(slot) }
  }

  freed
}

test "a ring of objects is kept while it has a root, and then freed once" {
  var heap = ObjectHeap(10, 2)
  first = heap.add()
  second = heap.add()
  stray = heap.add()
  heap.store(first, 1, second)
  heap.store(second, 0, first)
  heap.store(stray, 0, first)
  expect heap.collect([first]) == [stray]
  expect heap.collect([second, empty]) == []
  expect heap.collect([]) == [first, second]
  expect heap.collect([]) == []
  expect heap.object_count() == 0
}

test "a heap holds as many objects as its capacity" {
  capacity = each(0, 1, 5)
  var heap = ObjectHeap(u32(capacity), 1)
  for _ in 0..capacity { _ = heap.add() }
  expect heap.allocate(heap.live_mark) is none
  expect heap.object_count() == capacity
}

test "an object in a reused slot has empty fields and a new number" {
  var heap = ObjectHeap(1, 2)
  slot = heap.add()
  heap.store(slot, 0, slot)
  heap.store(slot, 1, slot)
  _ = heap.collect([])
  expect heap.add() == slot
  expect heap.load(slot, 0) == empty and heap.load(slot, 1) == empty
  expect heap.numbers[slot] == 2
}

type Chain { is_doubly_linked: Bool, is_ring: Bool, forward_field: Size }

// Links the slots in this order, and leaves them all white with the sweep about to begin.
fn ObjectHeap.drop_chain(edit self, slots: [Slot], chain: Chain) {
  for at in 0..slots.size - Int(not chain.is_ring) {
    next = slots[(at + 1) % slots.size]
    @store(slots[at], chain.forward_field, next)
    if chain.is_doubly_linked { @store(next, 1 - chain.forward_field, slots[at]) }
  }

  @unmark_all()
  @end_tracing()
}

// Upward or downward, in strides of any size, or else shuffled.
fn in_some_order(slots: [Slot], edit rng: random.Rng) -> List<Slot> {
  stride = if rng.below(2) == 0 { 1 } else { 2 + rng.below(9) }
  var ordered = slots.sorted_by(slot => (Int(slot) % stride, slot))
  match rng.below(3) {
    0 => {}
    1 => ordered.reverse()
    else => rng.shuffle(edit ordered)
  }

  ordered
}

test "recalling all of a list or a ring searches twice its length at most" (seed: u64) {
  var rng = random.new(seed), heap = ObjectHeap(100, 2)
  slots = List.filled_by(1 + rng.below(100), _ => heap.add())
  names = in_some_order(slots, edit rng).map(slot => heap.object_at(slot))
  heap.drop_chain(in_some_order(slots, edit rng), Chain {
    is_doubly_linked: each(false, true),
    is_ring: each(false, true),
    forward_field: each(0, 1),
  })

  var unswept = heap.last_slot(), searched = 0
  sweep_period = each(1, 7, 1000)
  for at, name in names {
    if at % sweep_period == 0 {
      if heap.sweep(unswept) and rng.below(2) == 0 { _ = heap.add() }
      unswept -= 1
    }

    answer = heap.recall(name, will_trace: false)
    searched += heap.last_search
    expect heap.recall(name, will_trace: false) == answer and heap.last_search == 0
  }

  expect searched <= 2 * slots.size
}
