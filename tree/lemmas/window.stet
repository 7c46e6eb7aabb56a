// What the window's loops have done so far, and what its masks say.

part of window

spec fn is_copied(
  side: [i16],
  was: [i16],
  heights: Heights,
  floor: Int,
  first: Int,
  count: Int,
) -> Bool {
  side.size == was.size and every at in 0..side.size {
    side[at]
      == if first <= at < first + count { floor + heights.height(at - first) } else { was[at] }
  }
}

// Each lane has the least of its levels, among those from `first` up to `end`.
spec fn are_lows(lows: [i16; row_size], levels: [i16], first: Int, end: Int) -> Bool {
  0 <= first
    and end <= levels.size
    and (every at in first..end { lows[(at - first) % row_size] <= levels[at] })
    and every low in lows {
      low == i16.max_value() or any at in first..end { low == levels[at] }
    }
}

proof fn highest_bit(bits: u32) {
  require bits != 0
  claim has_bit(bits, 31 - bits.leading_zeros())
  claim every k in 32 - bits.leading_zeros()..32 { not has_bit(bits, k) }
}
