// Follows a room's loudness from tick to tick, for its peak and its loud events.

import ./decibels { silence }

// `ticks` is how many levels it has seen. `highest` is the peak, and `highest_at` is how many ticks
// came before the first that had it. `is_over` says whether the last tick was over `event_level`.
// `history` has every level so far.
pub type Peaks {
  pub readonly event_level: F64,
  pub readonly ticks: Int = 0,
  pub readonly highest: F64 = silence,
  pub readonly highest_at: Int? = none,
  pub readonly ticks_over: Int = 0,
  pub readonly events: Int = 0,
  is_over: Bool = false,
  pub readonly history: ProofOnly<List<F64>> = proof_only([]),
}
  claim @ticks == @history.size
  claim is_peak_of(@history, @highest, @highest_at)
  claim @ticks_over == @history.count(level => level > @event_level)
  claim @events == runs_over(@history, @event_level)
  claim @is_over == ends_over(@history, @event_level)

// Says whether no level is over `highest`, and `at` is the first that isn't under it.
spec fn is_peak_of(levels: [F64], highest: F64, at: Int?) -> Bool {
  if any level in levels { level > highest } { return false }
  first = at else return highest == silence

  0 <= first < levels.size
    and highest > silence
    and identical(levels[first], highest)
    and every earlier in 0..first { not levels[earlier] >= highest }
}

// Counts the levels that are over `decibels`, and don't follow one that is.
spec fn runs_over(levels: [F64], decibels: F64) -> Int {
  claim 0 <= result <= levels.size

  last = levels.last() else return 0
  before = levels[..levels.size - 1]
  runs_over(before, decibels)
    + if last > decibels and not ends_over(before, decibels) { 1 } else { 0 }
}

spec fn ends_over(levels: [F64], decibels: F64) -> Bool {
  levels.last() is some(last) and last > decibels
}

pub fn Peaks.new(event_level: F64) -> Peaks { Peaks { event_level } }

// Takes the room's loudness after a tick, and returns whether that's a new peak.
pub fn Peaks.observe(edit self, decibels: F64) -> Bool {
  claim identical(@history, old @history + [decibels]) and identical(@event_level, old @event_level)
  claim if result { @highest_at == old @ticks } else { @highest_at == old @highest_at }

  @history = proof_only(@history + [decibels])
  is_peak = decibels > @highest
  if is_peak {
    @highest = decibels
    @highest_at = @ticks
  }

  is_over = decibels > @event_level
  if is_over { @ticks_over += 1 }
  if is_over and not @is_over { @events += 1 }
  @is_over = is_over
  @ticks += 1
  is_peak
}
