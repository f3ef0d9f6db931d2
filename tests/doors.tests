// Moves doors during a run. The first two tests are cases that the owner worked out.

import ../noise { Simulation }
import ../plan { Band, Coupling, Junction, Limit, Part, Plan, Survey }
import ./cases { is_near, playing }

// A source plays for ten seconds in room 0, and reaches a small room by one door.
fn small_room(ticks_a_second: Int, watts: F64, closed: Coupling) -> Plan {
  when_open = Coupling { forward: [0.0005], backward: [0.003125] }

  Plan {
    tick_seconds: 1.0 / F64(ticks_a_second),
    bands: [Band { hertz: 1000.0, weighting_db: 0.0 }],
    parts: [
      Part { shape: :room(50.0), losses: [0.0044] },
      Part { shape: :room(8.0), losses: [0.0022] },
    ],
    junctions: [Junction { from: 0, to: 1, coupling: closed, when_open }],
    sources: [playing(0, 0, 10 * ticks_a_second, [watts])],
  }
}

// `levels` has room 1's loudness at each tick so far, and `reports` the tick and the first tick of
// each.
type Run { simulation: Simulation, levels: List<F64> = [], reports: List<(Int, Int)> = [] }

fn Run.new(plan: Plan) -> Run { Run { simulation: Simulation.new(plan) } }

fn Run.until(edit self, end: Int) {
  for tick in @simulation.ticks_run()..end {
    for report in @simulation.step() { @reports.push((tick, report.first_tick)) }
    @levels.push(@simulation.loudness(1))
  }
}

fn Run.swing_in_silence(edit self, is_open: Bool) {
  for moves in 0..200 {
    before = @simulation.total_joules()
    @simulation.set_door(0, is_open == (moves % 2 == 1))
    expect @simulation.total_joules() == before
    _ = @simulation.step()
    expect @simulation.total_joules() <= before
  }
}

test "shutting a door on a noise never makes the room louder" {
  second = each(100, 1000, 10)
  var plan = small_room(second, 1e-6, Coupling { forward: [0.0], backward: [0.0] })
  plan.surveys.push(Survey {
    room: 1,
    start: 0,
    ticks: 10 * second,
    average_limit_db: 60.0,
    event_level_db: 52.0,
    events_allowed: 0,
  })

  var run = Run.new(plan)
  run.simulation.set_door(0, true)
  run.until(5 * second)
  run.simulation.set_door(0, false)
  run.until(10 * second)

  steady = run.levels[5 * second - 1]
  expect is_near(steady, 51.57) and run.levels[5 * second..].all(level => level <= steady)
  expect is_near(run.simulation.loudness(0), 54.09)
  reading = run.simulation.read_survey(0)
  expect reading.verdict == :passes and is_near(reading.peak_db, 51.57) and reading.events == 0
  run.swing_in_silence(false)
}

test "opening a door to a noise never makes the room quieter" {
  (second, report) = each((100, (120, 21)), (1000, (1196, 197)), (10, (12, 3)))
  var plan = small_room(second, 1e-4, Coupling { forward: [5e-7], backward: [3.125e-6] })
  plan.limits.push(Limit { room: 1, decibels: 45.0, ticks: second })

  var run = Run.new(plan)
  run.until(5 * second)
  run.simulation.set_door(0, true)
  run.until(10 * second)

  steady = run.levels[5 * second - 1]
  expect is_near(steady, 45.60) and run.levels[5 * second..].all(level => level >= steady)
  expect is_near(run.simulation.loudness(1), 71.57) and run.reports == [report]
  run.swing_in_silence(true)
}
