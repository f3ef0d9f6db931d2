// Decides when a room's loudness has become a disturbance.
//
// **The rule,** which `is_due` states: a run is an unbroken row of ticks that are each over the
// limit as it stood at that tick. A run is reported at the first of its ticks at which it's as long
// as the limit then asks. The lemmas at the end prove what that means for a user.

import ./plan { Limit }

// A room has been over a limit at every tick from `first_tick` to the one that just ran, when it
// was at `decibels`. `limit` is the limit's position in the plan.
pub data Disturbance { limit: Size, room: Int, first_tick: Int, decibels: F64 }

// The loudness after a tick, and the limit as it stood at that tick.
pub data Sample { decibels: F64, limit: Limit }

// `limit` is what the next tick will be judged by. `loud_ticks` is how many ticks in a row, up to
// now, have been over the limit, and `is_reported` says whether that run has had its report.
// `history` has every tick so far.
pub type Watch {
  pub readonly limit: Limit,
  loud_ticks: Int = 0,
  is_reported: Bool = false,
  pub readonly history: ProofOnly<List<Sample>> = proof_only([]),
}
  claim @limit.ticks >= 1
  claim is_last_run(@history, @run_start())
  claim @is_reported == was_long_enough(@history, @run_start(), @history.size)

// Says whether the last tick of `history` brings a report.
spec fn is_due(history: [Sample]) -> Bool {
  any start in 0..history.size {
    is_last_run(history, start)
      and was_long_enough(history, start, history.size)
      and not was_long_enough(history, start, history.size - 1)
  }
}

spec fn Sample.is_over(self) -> Bool { @decibels > @limit.decibels }

// Says whether every tick from `start` on was over its limit, and the one before them wasn't.
spec fn is_last_run(history: [Sample], start: Int) -> Bool {
  0 <= start <= history.size
    and (every tick in start..history.size { history[tick].is_over() })
    and (start == 0 or not history[start - 1].is_over())
}

// Says whether, at some tick before `end`, a run from `start` was as long as the limit then asked.
spec fn was_long_enough(history: [Sample], start: Int, end: Int) -> Bool {
  0 <= start
    and end <= history.size
    and any tick in start..end { tick + 1 - start >= history[tick].limit.ticks }
}

spec fn Watch.run_start(self) -> Int { @history.size - @loud_ticks }

pub spec fn Watch.has_seen(self, before: Watch, decibels: F64) -> Bool {
  identical(@limit, before.limit)
    and identical(@history, before.history + [Sample { decibels, limit: @limit }])
}

// Says whether it's `before` in all but its limit's decibels and ticks.
pub spec fn Watch.is_changed_from(self, before: Watch, decibels: F64, ticks: Int) -> Bool {
  identical(@limit.decibels, decibels)
    and @limit.ticks == ticks
    and @limit.room == before.limit.room
    and identical(@history, before.history)
    and @loud_ticks == before.loud_ticks
    and @is_reported == before.is_reported
}

pub fn Watch.new(limit: Limit) -> Watch {
  require limit.ticks >= 1

  Watch { limit }
}

// A run that's under way carries on. Starting it again could hide it, or report it twice.
pub fn Watch.set_limit(edit self, decibels: F64, ticks: Int) {
  require ticks >= 1
  claim @is_changed_from(old self, decibels, ticks)

  @limit = Limit { ..@limit, decibels, ticks }
}

// Takes the room's loudness after a tick, and returns whether to report a disturbance now.
pub fn Watch.observe(edit self, decibels: F64) -> Bool {
  claim @has_seen(old self, decibels)
  claim result == is_due(@history)

  @history = proof_only(@history + [Sample { decibels, limit: @limit }])
  if decibels > @limit.decibels {
    @loud_ticks += 1
  } else {
    @loud_ticks = 0
    @is_reported = false
  }

  // A change can lower the number of ticks past a run that's under way.
  if @is_reported or @loud_ticks < @limit.ticks { return false }
  @is_reported = true
  true
}

// Says whether `found` has one report for each watch that's due, in order, and no others.
pub spec fn reports_those_due(found: [Disturbance], watches: [Watch]) -> Bool {
  (every report in found {
    report.limit < watches.size and watches[report.limit].justifies(report)
  })
    and (every index in 1..found.size { found[index - 1].limit < found[index].limit })
    and every index, watch in watches {
      not is_due(watch.history) or any report in found { report.limit == index }
    }
}

spec fn Watch.justifies(self, report: Disturbance) -> Bool {
  is_due(@history)
    and report.room == @limit.room
    and is_last_run(@history, report.first_tick)
    and @history.last() is some(latest)
    and identical(report.decibels, latest.decibels)
}

// `levels` has the loudness of each watch's room, after `ticks_run` ticks.
pub fn observe_all(edit watches: [Watch], levels: [F64], ticks_run: Int) -> List<Disturbance> {
  proved require levels.size == watches.size and ticks_run >= 0
  proved require every watch in watches { watch.history.size == ticks_run - 1 }
  claim every index, watch in watches { watch.has_seen((old watches)[index], levels[index]) }
  claim reports_those_due(result, watches)

  var found = List<Disturbance>()
  for index, edit watch in watches {
    if watch.observe(levels[index]) {
      found.push(Disturbance {
        limit: index,
        room: watch.limit.room,
        first_tick: ticks_run - watch.loud_ticks,
        decibels: levels[index],
      })
    }
  }

  found
}

// Says whether `tick` brought a report. `observe` returned just this at that tick, and no sample
// changes once it's in the history.
spec fn was_reported(history: [Sample], tick: Int) -> Bool {
  0 <= tick < history.size and is_due(history[..tick + 1])
}

// Nobody is blamed until the room has been over its limit for as many ticks as the limit now asks.
pub proof fn is_never_too_soon(history: [Sample]) {
  require is_due(history)
  claim history.last() is some(now)
    and now.decibels > now.limit.decibels
    and now.limit.ticks <= history.size
    and every tick in history.size - now.limit.ticks..history.size {
      history[tick].decibels > history[tick].limit.decibels
    }
}

// Nobody is blamed again until the room has been within its limit.
pub proof fn is_never_repeated(history: [Sample], earlier: Int) {
  require is_due(history), earlier < history.size - 1, was_reported(history, earlier)
  claim any tick in earlier + 1..history.size - 1 { not history[tick].is_over() }
}

// A run that's as long as the limit now asks has had a report.
pub proof fn is_never_missed(history: [Sample], start: Int) {
  require is_last_run(history, start), start < history.size
  require history.size - start >= history[history.size - 1].limit.ticks
  claim any tick in start..history.size { was_reported(history, tick) }
}

// If the limit has never changed, a run is reported just when it has lasted exactly its ticks.
pub proof fn is_exact_for_a_fixed_limit(history: [Sample], limit: Limit) {
  require limit.ticks >= 1, every sample in history { identical(sample.limit, limit) }

  spec start = history.size - limit.ticks
  claim is_due(history)
    == (start >= 0
      and (every tick in start..history.size { history[tick].decibels > limit.decibels })
      and (start == 0 or not history[start - 1].decibels > limit.decibels))
  claim if is_due(history) { is_last_run(history, start) }
}
