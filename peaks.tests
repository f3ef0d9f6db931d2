pub type State = (F64, Int, F64, Int?, Int, Int, Bool)

// Returns all that a `Peaks` stores, so that tests can compare two.
pub fn state_of(peaks: Peaks) -> State {
  Peaks { event_level, ticks, highest, highest_at, ticks_over, events, is_over, .. } = peaks
  (event_level, ticks, highest, highest_at, ticks_over, events, is_over)
}

// The event level is 30 dB.
fn peaks_of(levels: [F64]) -> Peaks {
  var peaks = Peaks.new(30.0)
  for level in levels { _ = peaks.observe(level) }
  peaks
}

test "the peak is at the first tick that had it, and silence has none" {
  expect peaks_of([silence, silence]).highest_at is none
  expect peaks_of([silence, -F64.max_value()]).highest_at == 1

  peaks = peaks_of([20.0, 40.0, 35.0, 40.0])
  expect peaks.ticks == 4 and peaks.highest == 40.0 and peaks.highest_at == 1
}

test "an event counts from its first tick, and a tick that's exactly at the level ends it" {
  expect peaks_of([31.0]).events == 1 and peaks_of([30.0]).events == 0

  peaks = peaks_of([31.0, 99.0, 30.0, 30.001, silence, 31.0, 31.0])
  expect peaks.events == 3 and peaks.ticks_over == 5
}
