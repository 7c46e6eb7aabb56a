// What follows from neighboring heights being at most one apart.

part of heights

pub proof fn Heights.stays_near(self, size: Int, gap: Int) {
  require @is_sound(size), 0 <= gap <= size
  claim every other in 0..=size { (@height(other) - @height(gap)).abs() <= (other - gap).abs() }
}

pub proof fn Heights.is_low(self, size: Int) {
  require @is_sound(size)
  claim every gap in 0..=size { @height(gap) <= size }
}

pub proof fn Heights.are_levels(self, size: Int) {
  require @is_sound(size)
  claim every gap in 0..=size { level(@kinds(size), gap) == @height(gap) - @height(0) }
}

proof fn highest_bit(bits: u64) {
  claim if bits != 0 { has_bit(bits, 63 - bits.leading_zeros()) }
  claim every k in 64 - bits.leading_zeros()..64 { not has_bit(bits, k) }
}

// The least height in one lane of the first `count` rows, among the gaps from `start` to `end`.
spec fn Heights.lane_low(self, start: Int, end: Int, lane: Int, count: Int) -> Int {
  claim result <= unused
  claim result == unused or any gap in start..=end { result == @height(gap) }
  claim every gap in start..min(end + 1, count * row_size) {
    if gap >= 0 and gap % row_size == lane { result <= @height(gap) }
  }

  if count <= 0 { return unused }
  gap = (count - 1) * row_size + lane
  min(
    @lane_low(start, end, lane, count - 1),
    if start <= gap <= end { @height(gap) } else { unused },
  )
}

spec fn change_at(gap: Int, start: Int, end: Int, changes: [Int; 3]) -> Int {
  if gap <= start { changes[0] } else if gap <= end { changes[1] } else { changes[2] }
}

spec fn Heights.is_raised_until(
  self,
  was: Heights,
  size: Int,
  start: Int,
  end: Int,
  changes: [Int; 3],
  done: Int,
) -> Bool {
  every gap in 0..gaps {
    @height(gap)
      == if gap >= done {
        was.height(gap)
      } else if gap <= size {
        was.height(gap) + change_at(gap, start, end, changes)
      } else {
        unused
      }
  }
}

// A gap's level after an insertion, by the old heights.
spec fn Heights.joined(self, at: Int, more: Heights, count: Int, gap: Int) -> Int {
  if gap <= at {
    @height(gap)
  } else if gap <= at + count {
    @height(at) + more.height(gap - at) - more.height(0)
  } else {
    @height(gap - count) + more.height(count) - more.height(0)
  }
}

proof fn Heights.insertion_is_sound(
  self,
  size: Int,
  at: Int,
  more: Heights,
  count: Int,
  lowest: Int,
  after: Heights,
) {
  require @is_sound(size), more.is_sound(count), 0 <= at <= size, size + count <= capacity
  require every gap in 0..=size + count {
    after.height(gap) == @joined(at, more, count, gap) - lowest
  }

  require every gap in size + count + 1..gaps { after.height(gap) == unused }
  require (any gap in 0..=at { lowest == @height(gap) })
    or lowest == @height(at) - more.height(0)
    or (any gap in at..=size { lowest == @height(gap) + more.height(count) - more.height(0) })
  claim after.is_sound(size + count)
  claim after.kinds(size + count) == @kinds(size)[..at] + more.kinds(count) + @kinds(size)[at..]

  prove every gap in 0..=at { after.height(gap) == @height(gap) - lowest }
  prove every gap in 0..=count {
    after.height(at + gap) == @height(at) + more.height(gap) - more.height(0) - lowest
  }
}

// The same after a removal.
spec fn Heights.cut(self, start: Int, end: Int, gap: Int) -> Int {
  if gap <= start {
    @height(gap)
  } else {
    @height(gap + (end - start)) - @height(end) + @height(start)
  }
}

proof fn Heights.removal_is_sound(
  self,
  size: Int,
  start: Int,
  end: Int,
  lowest: Int,
  after: Heights,
) {
  spec left = size - (end - start)

  require @is_sound(size), 0 <= start <= end <= size
  require every gap in 0..=left { after.height(gap) == @cut(start, end, gap) - lowest }
  require every gap in left + 1..gaps { after.height(gap) == unused }
  require (any gap in 0..=start { lowest == @height(gap) })
    or (any gap in end..=size { lowest == @height(gap) - @height(end) + @height(start) })

  claim after.is_sound(left)
  claim after.kinds(left) == @kinds(size)[..start] + @kinds(size)[end..]
}
