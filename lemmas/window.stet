// What the window's loops have done so far, and what its masks say.

part of window

// Each lane has the least of its levels, among those from `first` up to `end`.
spec fn are_lows(lows: [i16; row_size], levels: [i16], first: Int, end: Int) -> Bool {
  0 <= first
    and end <= levels.size
    and (every at in first..end { lows[(at - first) % row_size] <= levels[at] })
    and every low in lows {
      low == i16.max_value() or any at in first..end { low == levels[at] }
    }
}

proof fn highest_bit(bits: u32) {
  require bits != 0
  claim has_bit(bits, 31 - bits.leading_zeros())
  claim every k in 32 - bits.leading_zeros()..32 { not has_bit(bits, k) }
}
