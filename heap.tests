fn ObjectHeap.add(edit self) -> Slot { @allocate(@live_mark) else panic("the heap has room") }

// Runs a whole cycle with nothing else going on, and returns the slots that it freed.
fn ObjectHeap.collect(edit self, roots: [Slot]) -> List<Slot> {
  @unmark_all()
  for root in roots { @mark(root) }
  while @trace_field() {}

  var freed = List<Slot>()
  for slot in 0..=@last_slot() {
    if @sweep(slot) { freed.push(slot) }
  }

  freed
}

test "a ring of objects is kept while it has a root, and then freed once" {
  var heap = ObjectHeap(10, 2)
  first = heap.add()
  second = heap.add()
  stray = heap.add()
  heap.store(first, 1, second)
  heap.store(second, 0, first)
  heap.store(stray, 0, first)
  expect heap.collect([first]) == [stray]
  expect heap.collect([second, empty]) == []
  expect heap.collect([]) == [first, second]
  expect heap.collect([]) == []
  expect heap.object_count() == 0
}

test "a heap holds as many objects as its capacity" {
  capacity = each(0, 1, 5)
  var heap = ObjectHeap(u32(capacity), 1)
  for _ in 0..capacity { _ = heap.add() }
  expect heap.allocate(heap.live_mark) is none
  expect heap.object_count() == capacity
}

test "an object in a reused slot has empty fields and a new number" {
  var heap = ObjectHeap(1, 2)
  slot = heap.add()
  heap.store(slot, 0, slot)
  heap.store(slot, 1, slot)
  _ = heap.collect([])
  expect heap.add() == slot
  expect heap.load(slot, 0) == empty and heap.load(slot, 1) == empty
  expect heap.numbers[slot] == 2
}
