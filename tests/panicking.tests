// The one way to expect a panic.

import nesting { Measure, Sequence }
import runtime
import sim
import tasks

// Returns whether a call on a copy of the sequence panics.
pub fn panics<T: Owned + Copy, M: Measure<T>>(
  sequence: Sequence<T, M>,
  call: fn(edit Sequence<T, M>),
) -> Bool {
  panic_message(sequence, call) is not none
}

// The same, but it returns what the panic said. A guard's says nothing.
pub fn panic_message<T: Owned + Copy, M: Measure<T>>(
  sequence: Sequence<T, M>,
  call: fn(edit Sequence<T, M>),
) -> Text? {
  sim.allow_panics(1)
  tasks.isolated(() => {
    var edited = copy sequence
    call(edit edited)
  }) catch tasks.StopReport { .. } {
    return (runtime.last_stop() else panic("a stop has details")).message
  }

  none
}
