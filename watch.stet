// Decides when a room's loudness has become a disturbance.

import ./plan { Limit }

// A room has been over a limit at every tick from `first_tick` to the one that just ran, when it
// was at `decibels`. `limit` is the limit's position in the plan.
pub data Disturbance { limit: Size, room: Int, first_tick: Int, decibels: F64 }

// `loud_ticks` is how many ticks in a row, up to now, have been over the limit. `history` is the
// loudness after every tick so far.
pub type Watch {
  pub readonly limit: Limit,
  loud_ticks: Int = 0,
  pub readonly history: ProofOnly<List<F64>> = proof_only([]),
}
  claim @limit.ticks >= 1
  claim ends_with_run(@history, @limit.decibels, @loud_ticks)

// Says whether the last `ticks` levels are over `decibels`, and the one before them isn't.
spec fn ends_with_run(levels: [F64], decibels: F64, ticks: Int) -> Bool {
  start = levels.size - ticks
  0 <= start <= levels.size
    and (every tick in start..levels.size { levels[tick] > decibels })
    and (start == 0 or not levels[start - 1] > decibels)
}

pub spec fn Watch.is_due(self) -> Bool { ends_with_run(@history, @limit.decibels, @limit.ticks) }

pub spec fn Watch.has_seen(self, before: Watch, decibels: F64) -> Bool {
  identical(@limit, before.limit) and identical(@history, before.history + [decibels])
}

pub fn Watch.new(limit: Limit) -> Watch {
  require limit.ticks >= 1

  Watch { limit }
}

// Takes the room's loudness after a tick, and returns whether to report a disturbance now. That's
// once for each unbroken run over the limit.
pub fn Watch.observe(edit self, decibels: F64) -> Bool {
  claim @has_seen(old self, decibels)
  claim result == @is_due()

  // Nobody is blamed while the room is within its limit, or twice running.
  claim if result { decibels > @limit.decibels and not (old self).is_due() }

  @history = proof_only(@history + [decibels])
  if decibels > @limit.decibels { @loud_ticks += 1 } else { @loud_ticks = 0 }
  @loud_ticks == @limit.ticks
}

// Says whether `found` has one report for each watch that's due, in order, and no others.
pub spec fn reports_those_due(found: [Disturbance], watches: [Watch], ticks_run: Int) -> Bool {
  (every report in found {
    report.limit < watches.size and watches[report.limit].justifies(report, ticks_run)
  })
    and (every index in 1..found.size { found[index - 1].limit < found[index].limit })
    and every index, watch in watches {
      not watch.is_due() or any report in found { report.limit == index }
    }
}

spec fn Watch.justifies(self, report: Disturbance, ticks_run: Int) -> Bool {
  @is_due()
    and report.room == @limit.room
    and report.first_tick == ticks_run - @limit.ticks
    and @history.last() is some(latest)
    and identical(report.decibels, latest)
}

// `levels` has the loudness of each watch's room, after `ticks_run` ticks.
pub fn observe_all(edit watches: [Watch], levels: [F64], ticks_run: Int) -> List<Disturbance> {
  proved require levels.size == watches.size and ticks_run >= 0
  claim every index, watch in watches { watch.has_seen((old watches)[index], levels[index]) }
  claim reports_those_due(result, watches, ticks_run)

  var found = List<Disturbance>()
  for index, edit watch in watches {
    if watch.observe(levels[index]) {
      Limit { room, ticks, .. } = watch.limit
      found.push(Disturbance {
        limit: index,
        room,
        first_tick: ticks_run - ticks,
        decibels: levels[index],
      })
    }
  }

  found
}
