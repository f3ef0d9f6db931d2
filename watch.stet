// Decides when a room's loudness has become a disturbance.

import ./plan { Limit }

// A room has been over a limit at every tick from `first_tick` to the one that just ran, when it
// was at `decibels`. `limit` is the limit's position in the plan.
pub data Disturbance { limit: Size, room: Int, first_tick: Int, decibels: F64 }

// The loudness after a tick, and the limit as it stood at that tick.
pub data Sample { decibels: F64, limit: Limit }

// `limit` is what the next tick will be judged by. `loud_ticks` is how many ticks in a row, up to
// now, have been over the limit, and `is_reported` says whether that run has had its report.
// `history` has every tick so far, and `reported` says of each whether it brought a report.
pub type Watch {
  pub readonly limit: Limit,
  loud_ticks: Int = 0,
  is_reported: Bool = false,
  pub readonly history: ProofOnly<List<Sample>> = proof_only([]),
  reported: ProofOnly<List<Bool>> = proof_only([]),
}
  claim @limit.ticks >= 1
  claim is_last_run(@history, @run_start())
  claim @is_reported == was_long_enough(@history, @run_start(), @history.size)
  claim @reported.size == @history.size
  claim @is_reported == any tick in @run_start()..@history.size { @reported[tick] }

spec fn Sample.is_over(self) -> Bool { @decibels > @limit.decibels }

// Says whether every tick from `start` on was over its limit, and the one before them wasn't.
spec fn is_last_run(history: [Sample], start: Int) -> Bool {
  0 <= start <= history.size
    and (every tick in start..history.size { history[tick].is_over() })
    and (start == 0 or not history[start - 1].is_over())
}

// Says whether, at some tick before `end`, a run from `start` was as long as the limit then asked.
spec fn was_long_enough(history: [Sample], start: Int, end: Int) -> Bool {
  0 <= start
    and end <= history.size
    and any tick in start..end { tick + 1 - start >= history[tick].limit.ticks }
}

spec fn Watch.run_start(self) -> Int { @history.size - @loud_ticks }

// Says whether the last tick was the first at which its run was long enough.
pub spec fn Watch.is_due(self) -> Bool {
  was_long_enough(@history, @run_start(), @history.size)
    and not was_long_enough(@history, @run_start(), @history.size - 1)
}

// Says whether the last `ticks` levels are over `decibels`, and the one before them isn't.
spec fn ends_with_run(history: [Sample], decibels: F64, ticks: Int) -> Bool {
  start = history.size - ticks
  0 <= start <= history.size
    and (every tick in start..history.size { history[tick].decibels > decibels })
    and (start == 0 or not history[start - 1].decibels > decibels)
}

pub spec fn Watch.has_seen(self, before: Watch, decibels: F64) -> Bool {
  identical(@limit, before.limit)
    and identical(@history, before.history + [Sample { decibels, limit: @limit }])
}

// Says whether it's `before` in all but its limit's decibels and ticks.
pub spec fn Watch.is_changed_from(self, before: Watch, decibels: F64, ticks: Int) -> Bool {
  identical(@limit.decibels, decibels)
    and @limit.ticks == ticks
    and @limit.room == before.limit.room
    and identical(@history, before.history)
    and @loud_ticks == before.loud_ticks
    and @is_reported == before.is_reported
    and @reported == before.reported
}

pub fn Watch.new(limit: Limit) -> Watch {
  require limit.ticks >= 1

  Watch { limit }
}

// A run that's under way carries on. Starting it again could hide it, or report it twice.
pub fn Watch.set_limit(edit self, decibels: F64, ticks: Int) {
  require ticks >= 1
  claim @is_changed_from(old self, decibels, ticks)

  @limit = Limit { ..@limit, decibels, ticks }
}

// Takes the room's loudness after a tick, and returns whether to report a disturbance now. That's
// once for each unbroken run over the limit.
pub fn Watch.observe(edit self, decibels: F64) -> Bool {
  claim @has_seen(old self, decibels)
  claim result == @is_due()

  // Nobody is blamed while the room is within its limit, or twice running.
  claim if result { decibels > @limit.decibels and not (old self).is_due() }

  // However the limit changes, nobody is blamed too soon, or again before the room has been within
  // it, and no run that's long enough goes without a report.
  spec now = (old @history).size
  claim @reported == old @reported + [result]
  claim if result {
    @limit.ticks <= now + 1
      and (every tick in now + 1 - @limit.ticks..=now { @history[tick].is_over() })
      and every earlier in 0..now {
        not @reported[earlier] or any tick in earlier..now { not @history[tick].is_over() }
      }
  }

  claim every start in 0..=now {
    if is_last_run(@history, start) and now + 1 - start >= @limit.ticks {
      any tick in start..=now { @reported[tick] }
    }
  }

  // If the limit has never changed, a run is reported just when it has lasted exactly its ticks.
  claim if every sample in @history { identical(sample.limit, @limit) } {
    result == ends_with_run(@history, @limit.decibels, @limit.ticks)
      and if result { is_last_run(@history, now + 1 - @limit.ticks) }
  }

  @history = proof_only(@history + [Sample { decibels, limit: @limit }])
  if decibels > @limit.decibels {
    @loud_ticks += 1
  } else {
    @loud_ticks = 0
    @is_reported = false
  }

  // A change can lower the number of ticks past a run that's under way.
  is_due = @loud_ticks >= @limit.ticks and not @is_reported
  if is_due { @is_reported = true }
  @reported = proof_only(@reported + [is_due])
  is_due
}

// Says whether `found` has one report for each watch that's due, in order, and no others.
pub spec fn reports_those_due(found: [Disturbance], watches: [Watch]) -> Bool {
  (every report in found {
    report.limit < watches.size and watches[report.limit].justifies(report)
  })
    and (every index in 1..found.size { found[index - 1].limit < found[index].limit })
    and every index, watch in watches {
      not watch.is_due() or any report in found { report.limit == index }
    }
}

spec fn Watch.justifies(self, report: Disturbance) -> Bool {
  @is_due()
    and report.room == @limit.room
    and is_last_run(@history, report.first_tick)
    and @history.last() is some(latest)
    and identical(report.decibels, latest.decibels)
}

// `levels` has the loudness of each watch's room, after `ticks_run` ticks.
pub fn observe_all(edit watches: [Watch], levels: [F64], ticks_run: Int) -> List<Disturbance> {
  proved require levels.size == watches.size and ticks_run >= 0
  proved require every watch in watches { watch.history.size == ticks_run - 1 }
  claim every index, watch in watches { watch.has_seen((old watches)[index], levels[index]) }
  claim reports_those_due(result, watches)

  var found = List<Disturbance>()
  for index, edit watch in watches {
    if watch.observe(levels[index]) {
      found.push(Disturbance {
        limit: index,
        room: watch.limit.room,
        first_tick: ticks_run - watch.loud_ticks,
        decibels: levels[index],
      })
    }
  }

  found
}
