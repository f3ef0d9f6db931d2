// Returns all that a watch stores, so that tests can compare two.
pub fn state_of(watch: Watch) -> (Limit, Int, Bool) {
  (watch.limit, watch.loud_ticks, watch.is_reported)
}

// Returns the positions of the levels that bring a report, under a limit of 30 dB.
fn reports(ticks: Int, levels: [F64]) -> List<Int> {
  var watch = Watch.new(Limit { room: 0, decibels: 30.0, ticks }), found = List<Int>()
  for index, level in levels {
    if watch.observe(level) { found.push(index) }
  }

  found
}

test "a run is reported once, when it's long enough" {
  expect reports(3, [31.0, 31.0]).is_empty()
  expect reports(3, [31.0, 31.0, 31.0, 99.0, 31.0, 31.0, 31.0]) == [2]
  expect reports(1, [31.0, 31.0, -F64.infinity(), 31.0]) == [0, 3]
  expect reports(Int.max_value(), [99.0, 99.0]).is_empty()
}

test "a tick that's exactly at the limit starts the count again" {
  expect reports(2, [31.0, 30.0, 31.0, 30.0, 30.001, 30.001]) == [5]
}

type Event = level(F64) | change(F64, Int)

// Returns the tick and the first tick of each report. The limit starts at 30 dB for 3 ticks.
fn reports_after(events: [Event]) -> List<(Int, Int)> {
  var watches = [Watch.new(Limit { room: 0, decibels: 30.0, ticks: 3 })]
  var tick = 0, found = List<(Int, Int)>()
  for event in events {
    match event {
      :change(decibels, ticks) => watches[0].set_limit(decibels, ticks)
      :level(level) => {
        for report in observe_all(edit watches, [level], tick + 1) {
          found.push((tick, report.first_tick))
        }

        tick += 1
      }
    }
  }

  found
}

const loud = Event.level(40.0)
const quiet = Event.level(20.0)

test "a run carries on through a change that leaves it over the limit" {
  change = Event.change(each(20.0, 30.0, 39.0), 3)
  expect reports_after([quiet, loud, loud, change, loud, loud]) == [(3, 1)]
}

test "a run that has had its report gets no other, whatever the limit becomes" {
  change = Event.change(each(20.0, 30.0, 39.0), each(1..=6))
  expect reports_after([loud, loud, loud, change, loud, loud, loud, loud, loud, loud]) == [(2, 0)]
}

test "a run that's already longer than a new limit asks is reported, if it goes on" {
  change = Event.change(30.0, each(1, 2))
  expect reports_after([loud, loud, change, loud, loud]) == [(2, 0)]
  expect reports_after([loud, loud, change, quiet]).is_empty()
}

test "a run has to last as long as a more patient limit asks" {
  expect reports_after([loud, loud, :change(30.0, 5), loud, loud, loud, loud]) == [(4, 0)]
  expect reports_after([loud, loud, :change(30.0, Int.max_value()), loud, loud]).is_empty()
}

test "ticks that were within the old limit don't count toward a lower one" {
  expect reports_after([quiet, quiet, quiet, :change(10.0, 2), quiet, quiet]) == [(4, 3)]
}

test "a limit that's raised to the level ends a run, but only if a tick is judged by it" {
  (up, down) = (Event.change(40.0, 1), Event.change(30.0, 3))
  expect reports_after([loud, loud, up, down, loud]) == [(2, 0)]
  expect reports_after([loud, loud, loud, up, loud, down, loud, loud, loud]) == [(2, 0), (6, 4)]
}
