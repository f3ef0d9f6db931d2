// Decides when a room's loudness has become a disturbance.

import ./plan { Limit }

// `loud_ticks` is how many ticks in a row, up to now, have been over the limit.
pub type Watch { pub readonly limit: Limit, loud_ticks: Int = 0 }

pub fn Watch.new(limit: Limit) -> Watch { Watch { limit } }

// Takes the room's loudness after a tick, and returns whether to report a disturbance now. That's
// once for each unbroken run over the limit.
pub fn Watch.observe(edit self, decibels: F64) -> Bool {
  @loud_ticks = if decibels > @limit.decibels { @loud_ticks + 1 } else { 0 }
  @loud_ticks == @limit.ticks
}
