// Changes limits during a run. The first seven tests are cases that the owner worked out.

import ../helpers { Recording, is_near_db }
import ../plan { Limit, Noise, Plan }
import ./cases { music, period }

// The music, with limits on room 1. Each is its decibels and its ticks.
fn limited(limits: [(F64, Int)]) -> Plan {
  Plan {
    ..music([]),
    limits: limits.map(((decibels, ticks)) => Limit { room: 1, decibels, ticks }),
  }
}

// Runs 1,200 ticks. Each change is to limit 0, and has its time, its decibels and its ticks.
fn run_with(plan: Plan, changes: [(Int, F64, Int)]) -> Recording {
  var run = Recording.new(plan)
  for (at, decibels, ticks) in changes {
    run.until(at)
    run.simulation.set_limit(0, decibels, ticks)
  }

  run.until(1200)
  run
}

test "a party that goes on into quiet hours is reported" {
  plan = limited([(55.0, 100)])
  run = run_with(plan, [(300, 45.0, 100)])
  expect run.reports == [(399, 0, 300)] and is_near_db(run.levels[399], 50.52)
  expect run_with(plan, []).reports.is_empty()
}

test "music in the morning isn't reported" {
  var plan = limited([(45.0, 100)])
  plan.sources[0].noises = [0, 500].map(start => Noise { start, ticks: 200, watts: [0.01, 0.001] })

  expect run_with(plan, [(400, 55.0, 100)]).reports == [(103, 0, 4)]
  expect run_with(plan, []).reports == [(103, 0, 4), (603, 0, 504)]
}

test "footsteps are reported once the limit has less patience" {
  var plan = limited([(45.0, 100)])
  plan.sources[0].noises =
    [0, 50, 100, 150, 200].map(start => Noise { start, ticks: 2, watts: [0.0, 0.01] })

  run = run_with(plan, [(140, 45.0, 10)])
  expect run.reports == [(160, 0, 151), (210, 0, 201)]
  expect [160, 210].all(tick => is_near_db(run.levels[tick], 50.40))
}

test "of several changes between two ticks, the last stands" {
  expect run_with(limited([(55.0, 100)]), [(0, 30.0, 1), (0, 45.0, 50)]).reports == [(53, 0, 4)]
}

test "a change moves nothing else" {
  plan = Plan { ..limited([(55.0, 100), (45.0, 200)]), surveys: [period(0, 1000)] }
  var changed = Recording.new(plan), plain = Recording.new(plan)
  for tick in 0..1200 {
    if tick == 104 { changed.simulation.set_limit(0, 48.0, 100) }
    changed.until(tick + 1)
    plain.until(tick + 1)
    expect changed.simulation.total_joules() == plain.simulation.total_joules()
    expect changed.simulation.read_survey(0) == plain.simulation.read_survey(0)
    for room in 0..2 {
      expect changed.simulation.loudness(room) == plain.simulation.loudness(room)
      expect changed.simulation.ranked_paths(room) == plain.simulation.ranked_paths(room)
    }
  }

  expect changed.reports == [(203, 0, 104), (203, 1, 4)] and plain.reports == [(203, 1, 4)]
  reading = changed.simulation.read_survey(0)
  expect is_near_db(reading.average_db, 50.48) and reading.events == 0
  expect reading.verdict == :fails_on_average
}

test "a change is refused for its first mistake, and leaves the limit as it was" {
  var run = Recording.new(limited([(45.0, 100)]))
  run.until(50)
  for limit in [1, -1, Int.max_value(), Int.min_value()] {
    expect run.simulation.set_limit(limit, 60.0, 10) fails :no_such_limit
  }

  for decibels in [F64.infinity(), -F64.infinity(), 0.0 / 0.0] {
    expect run.simulation.set_limit(0, decibels, 10) fails :bad_decibels
  }

  for ticks in [0, -1, Int.min_value()] {
    expect run.simulation.set_limit(0, 60.0, ticks) fails :bad_ticks
  }

  expect run.simulation.set_limit(1, F64.infinity(), 0) fails :no_such_limit
  expect run.simulation.set_limit(0, F64.infinity(), 0) fails :bad_decibels
  run.until(1200)
  expect run.reports == [(103, 0, 4)]
}

test "a bang at the end of quiet hours is reported from the start of its run" {
  var plan = limited([(45.0, 500)])
  plan.sources[0].noises.push(Noise { start: 295, ticks: 2, watts: [0.0, 0.015] })
  run = run_with(plan, [(300, 55.0, 100)])
  expect run.reports == [(300, 0, 4)] and is_near_db(run.levels[300], 55.74)
}

test "a tool may set the same numbers before every tick" {
  changes = List.filled_by(1200, at => (Int(at), 45.0, 100))
  expect run_with(limited([(45.0, 100)]), changes).reports == [(103, 0, 4)]
}

test "a party that's over both limits is reported once, from when it began" {
  plan = limited([(45.0, 100)])
  expect run_with(plan, [(each(50, 103, 104, 300), 40.0, 100)]).reports == [(103, 0, 4)]
  expect run_with(plan, [(50, 40.0, 10)]).reports == [(50, 0, 4)]
  expect run_with(plan, [(50, 50.0, 200)]).reports == [(203, 0, 4)]
}

test "a second limit that's out of reach by day reports such a party again in quiet hours" {
  plan = limited([(F64.max_value(), 100), (45.0, 100)])
  expect run_with(plan, [(300, 40.0, 100)]).reports == [(103, 1, 4), (399, 0, 300)]
}
