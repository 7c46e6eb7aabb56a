// The one way to expect a panic.

import nesting { Measure, Sequence }
import sim
import tasks

// Returns whether a call on a copy of the sequence panics.
pub fn panics<T: Owned + Copy, M: Measure<T>>(
  sequence: Sequence<T, M>,
  call: fn(edit Sequence<T, M>),
) -> Bool {
  sim.allow_panics(1)
  tasks.isolated(() => {
    var edited = copy sequence
    call(edit edited)
  }) catch tasks.StopReport { .. } {
    return true
  }

  false
}
