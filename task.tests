import ./phase { Phase }

// Returns a heap of three white objects, of which the first refers to the second, and a task in
// the given phase whose variables hold the first and the third.
fn white_world(phase: Phase) -> (ObjectHeap, Task) {
  var heap = ObjectHeap(3, 1)
  for _ in 0..3 { _ = heap.allocate(:even) }
  heap.store(1, 0, 2)
  heap.unmark_all()
  (heap, Task { variable_count: 2, variables: [1, 3], notice: Notice { phase, birth_mark: :even } })
}

// Overwrites object 2 with object 3, and returns the steps that took and the objects it marked.
fn write_in(phase: Phase) -> (Int, List<Slot>) {
  var (heap, task) = white_world(phase)
  task.begin(:store(object: 0, field: 0, from: 1), task.notice, edit heap)
  var steps = 1
  while task.status() == :writing {
    expect heap.load(1, 0) == 2
    task.step(task.notice, edit heap)
    steps += 1
  }

  expect heap.load(1, 0) == 3
  (steps, heap.gray)
}

test write_in {
  :quiet     => (1, [])
  :recording => (4, [2, 3])
  :settling  => (4, [2, 3])
  :marking   => (4, [2, 3])
  :tracing   => (3, [2])
}

test "operations on variables mark nothing" {
  var (heap, task) = white_world(each(Phase.all))
  task.begin(:load(into: 1, object: 0, field: 0), task.notice, edit heap)
  expect task.variables == [1, 2]
  task.begin(:assign(into: 0, from: 1), task.notice, edit heap)
  task.begin(:clear(1), task.notice, edit heap)
  expect task.variables == [2, empty] and heap.gray == []
}

test "a bad operation is refused, and changes nothing" {
  var (heap, task) = white_world(:marking)
  task.begin(:clear(1), task.notice, edit heap)
  expect task.begin(:allocate(2), task.notice, edit heap) fails :no_such_variable(2)
  expect task.begin(:allocate(0), task.notice, edit heap) fails :heap_full
  expect task.begin(:assign(0, -1), task.notice, edit heap) fails :no_such_variable(-1)
  expect task.begin(:clear(2), task.notice, edit heap) fails :no_such_variable(2)
  expect task.begin(:load(0, 1, 0), task.notice, edit heap) fails :empty_variable(1)
  expect task.begin(:load(0, 0, 1), task.notice, edit heap) fails :no_such_field(1)
  expect task.begin(:store(0, -1, 0), task.notice, edit heap) fails :no_such_field(-1)
  expect task.begin(:store(0, 0, 2), task.notice, edit heap) fails :no_such_variable(2)
  expect task.variables == [1, empty] and task.status() == :ready
  expect heap.load(1, 0) == 2 and heap.gray == []
}

test "a task can't begin an operation in the middle of a write" {
  var (heap, task) = white_world(:tracing)
  task.begin(:store(0, 0, 1), task.notice, edit heap)
  expect task.begin(:clear(0), task.notice, edit heap) fails :not_ready(:writing)
}

const marking_notice = Notice { phase: :marking, birth_mark: :odd }

test "a task finishes its write before it answers" {
  var (heap, task) = white_world(:settling)
  task.begin(:store(0, 0, 1), marking_notice, edit heap)
  for _ in 0..3 {
    expect task.status() == :writing
    task.step(marking_notice, edit heap)
  }

  expect heap.load(1, 0) == 3 and task.status() == :answering
}

test "a task marks one variable in each step, and then answers" {
  var (heap, task) = white_world(:settling)
  task.step(marking_notice, edit heap)
  task.step(marking_notice, edit heap)
  expect heap.gray == [1]
  task.step(marking_notice, edit heap)
  expect heap.gray == [1, 3] and task.owes_answer(marking_notice)
  task.step(marking_notice, edit heap)
  expect task.notice == marking_notice and task.status() == :ready
  expect task.longest_interruption == 3
}

test "any other answer takes one step, and marks nothing" {
  var (heap, task) = white_world(:quiet)
  posted = Notice { phase: :recording, birth_mark: :even }
  task.begin(:clear(1), posted, edit heap)
  task.step(posted, edit heap)
  expect task.notice == posted and task.longest_interruption == 1 and heap.gray == []
}

test "a task whose allocation fails still sees the notice" {
  var (heap, task) = white_world(:settling)
  expect task.begin(:allocate(0), marking_notice, edit heap) fails :heap_full
  expect task.status() == :answering
}

test "standing in for a ready task marks its variables and answers, and it stays ready" {
  var (heap, task) = white_world(:settling)
  for marked in [1, 3] {
    task.stand_in(marking_notice, edit heap)
    expect heap.gray.last() == Slot(marked) and task.owes_answer(marking_notice)
    expect task.status() == :ready
  }

  task.stand_in(marking_notice, edit heap)
  expect task.notice == marking_notice and task.status() == :ready
  expect task.variables == [1, 3] and task.longest_interruption == 0
}

test "standing in for a write or an answer does what the task would, whoever takes which step" {
  var (heap, task) = white_world(:settling)
  task.begin(:store(0, 0, 1), marking_notice, edit heap)
  var alone = copy task, heap_alone = copy heap, own_answer_steps = 0
  for _ in 0..6 {
    alone.step(marking_notice, edit heap_alone)
    if each(false, true) {
      task.stand_in(marking_notice, edit heap)
    } else {
      if task.status() == :answering { own_answer_steps += 1 }
      task.step(marking_notice, edit heap)
    }

    expect (task.activity, task.notice) == (alone.activity, alone.notice)
    expect (heap.gray, heap.fields) == (heap_alone.gray, heap_alone.fields)
  }

  expect task.status() == :ready and task.longest_interruption == own_answer_steps
}

test "an object is marked as it goes into a variable that's been marked, and into no other" {
  var (heap, task) = white_world(:settling)
  task.stand_in(marking_notice, edit heap)
  into = each(0, 1)
  task.begin(:load(into, object: 0, field: 0), marking_notice, edit heap)
  expect heap.gray.has(2) == (into == 0)
  expect task.status() == :answering and task.marked_count == 1
}
