// Runs surveys of small buildings, whose answers the owner worked out.

import ../decibels { silence }
import ../helpers { after, expect_paths, is_near_db, run_to }
import ../noise { NotASurvey, Simulation }
import ../plan { Band, Coupling, Junction, Limit, Noise, Plan, Survey }
import ../stepping { TooLoud }
import ../surveyor { Peak, Reading, Verdict }
import ./cases { both_ways, music, period, playing, room }

const by_wall = 0
const by_vent = 1

fn expect_silent(reading: Reading) {
  expect reading.average_db == silence and reading.band_averages_db == [silence, silence]
  expect reading.peak_db == silence and reading.peak is none and reading.paths.is_empty()
  expect reading.ticks_over == 0 and reading.events == 0
}

test "the vent is what's heard, though the wall delivers more" {
  var simulation = after(999, music([period(0, 1000)]))
  expect simulation.read_survey(0).ticks == 999 and simulation.read_survey(0).verdict == :pending

  run_to(edit simulation, 1000)
  reading = simulation.read_survey(0)
  expect is_near_db(reading.average_db, 50.48) and reading.verdict == :fails_on_average
  expect is_near_db(reading.band_averages_db[0], 67.84)
    and is_near_db(reading.band_averages_db[1], 49.87)
  expect is_near_db(reading.peak_db, 50.52) and reading.events == 0
  expect_paths(reading, [(0, by_vent, 0.862), (0, by_wall, 0.138)])
  expect is_near_db(reading.paths[0].average_db, 49.84)
    and is_near_db(reading.paths[1].average_db, 41.88)
  expect simulation.ranked_paths(1).map(path => path.first_junction) == [by_wall, by_vent]
}

fn slam() -> Plan {
  var plan = music([Survey { ..period(300, 200), average_limit_db: 52.0, events_allowed: 1 }])
  plan.sources.push(playing(0, 400, 1, [0.0, 0.05]))
  plan
}

test "a slam is one event, and the peak" {
  var simulation = after(300, slam())
  waiting = simulation.read_survey(0)
  expect waiting.ticks == 0 and waiting.verdict == :pending
  expect_silent(waiting)

  run_to(edit simulation, 402)
  midway = simulation.read_survey(0)
  expect midway.ticks == 102 and midway.ticks_over == 1 and midway.events == 1

  run_to(edit simulation, 500)
  reading = simulation.read_survey(0)
  expect is_near_db(reading.average_db, 51.37) and reading.verdict == :passes
  expect is_near_db(reading.peak_db, 57.44)
  expect reading.peak == Peak { tick: 404, source: 1, first_junction: by_vent }
  expect reading.ticks == 200 and reading.ticks_over == 11 and reading.events == 1
  expect_paths(reading, [
    (0, by_vent, 0.708),
    (1, by_vent, 0.177),
    (0, by_wall, 0.113),
    (1, by_wall, 0.002),
  ])
}

test "a reading is the same long after its period, and if the ranking was restarted" {
  reading = after(500, slam()).read_survey(0)
  expect after(1200, slam()).read_survey(0) == reading

  var restarted = after(450, slam())
  restarted.restart_ranking()
  run_to(edit restarted, 500)
  expect restarted.read_survey(0) == reading
}

test "footsteps are events, though they're never a disturbance" {
  var plan = music(
    [(50.0, 119), (50.0, 120), (30.0, 10)].map(((average_limit_db, events_allowed)) => {
      Survey { ..period(0, 6000), average_limit_db, event_level_db: 45.0, events_allowed }
    })
  )

  plan.limits = [Limit { room: 1, decibels: 45.0, ticks: 100 }]
  plan.sources[0].noises =
    List.filled_by(120, step => { Noise { start: 50 * step, ticks: 2, watts: [0.0, 0.01] } })

  var simulation = Simulation.new(plan)
  for _ in 0..6000 { expect simulation.step().is_empty() }
  for index, verdict in [Verdict.fails_on_events, :passes, :fails_on_both] {
    reading = simulation.read_survey(index)
    expect is_near_db(reading.average_db, 45.93) and reading.verdict == verdict
    expect reading.band_averages_db[0] == silence and is_near_db(reading.band_averages_db[1], 45.93)
    expect is_near_db(reading.peak_db, 52.43)
      and reading.ticks_over == 2040
      and reading.events == 120
  }
}

test "sound that's still ringing counts" {
  reading = after(1030, music([Survey { ..period(1010, 20), event_level_db: 30.0 }])).read_survey(0)
  expect is_near_db(reading.average_db, 39.44)
  expect is_near_db(reading.peak_db, 44.92) and reading.peak?.tick == 1010
  expect reading.ticks_over == 18 and reading.events == 1
  expect_paths(reading, [(0, by_vent, 0.863), (0, by_wall, 0.137)])
}

test "a room behind a sealed door is exactly silent until it opens" {
  var plan = music([
    Survey { ..period(0, 500), average_limit_db: -100.0, event_level_db: -100.0 },
    period(500, 500),
  ])

  when_open = both_ways([0.001, 0.001])
  plan.junctions = [Junction { from: 0, to: 1, coupling: both_ways([0.0, 0.0]), when_open }]
  var simulation = after(500, plan)
  simulation.set_door(0, true)
  run_to(edit simulation, 1000)

  sealed = simulation.read_survey(0)
  expect_silent(sealed)
  expect sealed.verdict == :passes

  open = simulation.read_survey(1)
  expect is_near_db(open.average_db, 78.22) and open.ticks_over == 499 and open.events == 1
  expect_paths(open, [(0, 0, 1.0)])
}

test "an echoing room misleads the ranking, but not a survey" {
  var simulation = after(500, Plan {
    ..music([period(0, 1000)]),
    parts: music([]).parts + [room(10.0, [0.007, 0.00044])],
    junctions: [
      Junction { from: 0, to: 1, coupling: both_ways([1e-6, 1e-6]) },
      Junction {
        from: 1,
        to: 2,
        coupling: both_ways([0.0, 0.0]),
        when_open: Coupling { forward: [0.04, 0.0027], backward: [0.12, 0.0081] },
      },
    ],
    sources: [playing(0, 0, 400, [0.0, 0.001]), playing(0, 500, 400, [0.0, 0.0008])],
  })

  simulation.set_door(1, true)
  run_to(edit simulation, 1000)
  reading = simulation.read_survey(0)
  expect_paths(reading, [(0, 0, 0.563), (1, 0, 0.437)])
  expect is_near_db(reading.paths[0].average_db, 45.89)
    and is_near_db(reading.paths[1].average_db, 44.78)
  expect simulation.ranked_paths(1).map(path => path.source) == [1, 0]
}

fn twins(survey: Survey) -> Plan {
  Plan {
    ..music([survey]),
    junctions: [],
    sources: List.filled(2, playing(1, 0, 100, [0.0, 1e-6])),
  }
}

test "sources that tie in the room itself are in their order" {
  reading = after(100, twins(period(0, 100))).read_survey(0)
  expect_paths(reading, [(0, none, 0.5), (1, none, 0.5)])
  expect reading.peak is some(Peak { source: 0, first_junction: none, .. })
}

test "paths that tie are in the order of their sources, then direct, then of their junctions" {
  // Each clap is 4 attojoules. Two ticks later, 1 has never left, and 1 is back by each junction.
  gap = Junction {
    from: 1,
    to: 0,
    coupling: Coupling { forward: [0.0, 0.02], backward: [0.0, 1e15] },
  }

  var plan = Plan { ..twins(period(2, 1)), junctions: [gap, gap] }
  for edit part in plan.parts { part.losses = [0.0, 0.0] }
  plan.sources = List.filled(2, playing(1, 0, 1, [0.0, 4e-16]))
  reading = after(3, plan).read_survey(0)
  expect reading.paths.map(path => (path.source, path.first_junction))
    == [(0, none), (0, 0), (0, 1), (1, none), (1, 0), (1, 1)]
  expect reading.paths.all(path => path.share == 1.0 / 6.0)
  expect reading.peak == Peak { tick: 2, source: 0, first_junction: none }
}

test "paths with the same weighted energy tie, however it's spread over the bands" (
  low: u32,
  middle: u32,
  high: u32,
) {
  watts = [low, middle, high].map(steps => (F64(steps) + 1.0) * 1e-7)
  reading = after(7, Plan {
    tick_seconds: 0.01,
    bands: List.filled(3, Band { hertz: 500.0, weighting_db: -3.2 }),
    parts: List.filled(2, room(30.0, [0.1, 0.1, 0.1])),
    sources: [playing(1, 0, 7, watts[..]), playing(1, 0, 7, watts[..].reversed())],
    surveys: [period(0, 7)],
  }).read_survey(0)

  expect reading.paths.map(path => (path.source, path.share)) == [(0, 0.5), (1, 0.5)]
  expect reading.peak?.source == 0
}

test "shares and their order are right however high or low the weightings are" {
  weighting_db = each(-F64.max_value(), -4000.0, 4000.0, F64.max_value())
  var plan = twins(period(0, 100))
  plan.sources[1].noises[0].watts = [0.0, 3e-6]
  plan.bands[0].weighting_db = each(weighting_db, -weighting_db)
  plan.bands[1].weighting_db = weighting_db
  expect_paths(after(100, plan).read_survey(0), [(1, none, 0.75), (0, none, 0.25)])
}

test "paths that are too faint to have a share are still listed, and in order" {
  var plan = twins(period(0, 100))
  plan.bands[0].weighting_db = -9999.0
  plan.sources = [playing(1, 0, 100, [1.0, 0.0]), playing(1, 0, 100, [2.0, 0.0]), plan.sources[0]]
  reading = after(100, plan).read_survey(0)
  expect_paths(reading, [(2, none, 1.0), (1, none, 0.0), (0, none, 0.0)])
  expect is_near_db(reading.paths[1].average_db - reading.paths[2].average_db, 3.01)
}

test "a level that's exactly at a limit or an event level isn't over it" {
  first = after(100, twins(period(0, 100))).read_survey(0)
  at = Survey {
    ..period(0, 100),
    average_limit_db: first.average_db,
    event_level_db: first.peak_db,
  }

  reading = after(100, twins(at)).read_survey(0)
  expect reading.ticks_over == 0 and reading.verdict == :passes

  under = Survey {
    ..at,
    average_limit_db: at.average_limit_db.nextafter(silence),
    event_level_db: at.event_level_db.nextafter(silence),
  }

  expect after(100, twins(under)).read_survey(0).verdict == :fails_on_both
}

test "a survey can add up more energy than the building can hold at once" {
  // Nothing is absorbed, so the room holds 9 joules in each band at every tick.
  simulation = after(1000, Plan {
    ..music([period(0, 1000)]),
    parts: List.filled(2, room(30.0, [0.0, 0.0])),
    junctions: [],
    sources: [playing(1, 0, 1, [900.0, 900.0])],
  })

  reading = simulation.read_survey(0)
  expect reading.average_db == simulation.loudness(1) and reading.peak?.tick == 0
  expect reading.band_averages_db == simulation.band_levels(1)
}

test "only a survey that's in the plan can be read" {
  survey = each(2, -1, Int.min_value(), Int.max_value())
  expect after(1, music([period(0, 1), period(0, 1)])).read_survey(survey) fails NotASurvey {
    survey,
  }
}

test "a period may end after the last tick that can be counted" {
  simulation =
    after(10, music([period(5, Int.max_value()), period(Int.max_value(), Int.max_value())]))
  expect simulation.read_survey(0).ticks == 5 and simulation.read_survey(1).ticks == 0
  expect [0, 1].all(survey => simulation.read_survey(survey).verdict == :pending)
}

test "a refused tick isn't counted" {
  var plan = music([period(0, 11)])
  plan.sources[0].noises += List.filled(2, Noise { start: 10, ticks: 1, watts: [0.0, 900.0] })
  var simulation = after(10, plan)
  before = simulation.read_survey(0)
  for _ in 0..2 { expect simulation.step() fails TooLoud { source: 0 } }
  expect before.ticks == 10 and before.verdict == :pending and simulation.read_survey(0) == before
}

test "silence between two noises is counted as exactly that" {
  var plan = music([(0, 6000, 1), (2000, 2000, 0)].map(((start, ticks, events_allowed)) => {
    Survey { room: 1, start, ticks, average_limit_db: 40.0, event_level_db: 45.0, events_allowed }
  }))

  plan.limits = [Limit { room: 1, decibels: 45.0, ticks: 100 }]
  plan.sources[0].noises = [0, 5000].map(start => Noise { start, ticks: 200, watts: [0.01, 0.001] })

  var simulation = Simulation.new(plan), reports = List<(Int, Int)>()
  for tick in 0..6000 {
    for report in simulation.step() { reports.push((tick, report.first_tick)) }
  }

  expect reports == [(103, 4), (5103, 5004)]
  whole = simulation.read_survey(0)
  expect is_near_db(whole.average_db, 38.76) and whole.ticks_over == 412 and whole.events == 2
  expect whole.verdict == :fails_on_events

  between = simulation.read_survey(1)
  expect_silent(between)
  expect between.ticks == 2000 and between.verdict == :passes
}
