// Follows a room's loudness from tick to tick, for its peak and its loud events.

import ./decibels { silence }

// `ticks` is how many levels it has seen. `highest` is the peak, and `highest_at` is how many ticks
// came before the first that had it. `is_over` says whether the last tick was over `event_level`.
pub type Peaks {
  pub readonly event_level: F64,
  pub readonly ticks: Int = 0,
  pub readonly highest: F64 = silence,
  pub readonly highest_at: Int? = none,
  pub readonly ticks_over: Int = 0,
  pub readonly events: Int = 0,
  is_over: Bool = false,
}

pub fn Peaks.new(event_level: F64) -> Peaks { Peaks { event_level } }

// Takes the room's loudness after a tick, and returns whether that's a new peak.
pub fn Peaks.observe(edit self, decibels: F64) -> Bool {
  is_peak = decibels > @highest
  if is_peak {
    @highest = decibels
    @highest_at = @ticks
  }

  is_over = decibels > @event_level
  if is_over { @ticks_over += 1 }
  if is_over and not @is_over { @events += 1 }
  @is_over = is_over
  @ticks += 1
  is_peak
}
