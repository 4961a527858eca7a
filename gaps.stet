// The gaps that ended tasks leave among the tasks' numbers. Adding to a gap takes a fixed time, and
// so does jumping over one. The other tasks keep their order, which a handshake's length depends
// on.

pub type Gaps {
  // For each number, 0 unless it's in a gap. A gap's first and last numbers both have its length,
  // and those inside it have a length that may be out of date.
  lengths: List<Size> = [],
}
  claim every edge in 1..=@lengths.size {
    if not is_in_gap(@lengths, edge) { is_whole_gap(@lengths, edge - @lengths[edge - 1], edge) }
  }

  claim every edge in 0..@lengths.size {
    if not is_in_gap(@lengths, edge - 1) { is_whole_gap(@lengths, edge, edge + @lengths[edge]) }
  }

spec fn is_in_gap(lengths: [Size], number: Int) -> Bool {
  0 <= number < lengths.size and lengths[number] > 0
}

// Whether all of `start..end` is in a gap, and neither of its neighbors is. It may be empty.
spec fn is_whole_gap(lengths: [Size], start: Int, end: Int) -> Bool {
  opaque

  0 <= start
    and end <= lengths.size
    and not is_in_gap(lengths, start - 1)
    and not is_in_gap(lengths, end)
    and every number in start..end { lengths[number] > 0 }
}

pub fn Gaps.new() -> Gaps { Gaps {} }

pub spec fn Gaps.size(self) -> Int { @lengths.size }
pub spec fn Gaps.has(self, number: Int) -> Bool { is_in_gap(@lengths, number) }

// Makes room for one more number, which isn't in a gap.
pub fn Gaps.grow(edit self) {
  claim @size() == (old self).size() + 1
  claim every number: Int { @has(number) == (old self).has(number) }

  @lengths.push(0)
}

// Puts a number in a gap, which joins those on either side of it.
pub fn Gaps.add(edit self, number: Size) {
  proved require number < @size(), not @has(number)
  claim never panics
  claim @size() == (old self).size()
  claim every other: Int { @has(other) == (other == number or (old self).has(other)) }

  first = @skip_down(number)
  last = number + (@lengths.get(number + 1) else 0)

  // Only a gap's two ends are ever read as it runs. But `has` counts any number whose length is 0
  // as outside a gap, so the claims need one at `number` too.
  for at in [first, number, last] { @lengths[at] = last - first + 1 }
}

// Where the gap that's just below `end` starts, or `end` if there's none.
pub fn Gaps.skip_down(self, end: Size) -> Size {
  proved require end <= @size(), not @has(end)
  claim never panics
  claim result <= end and not @has(result - 1) and every number in result..end { @has(number) }

  end - (@lengths.get(end - 1) else 0)
}
