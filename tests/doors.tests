// Moves doors during a run. The first three tests are cases that the owner worked out.

import math { tau }
import random
import ../helpers { Recording, expect_paths, is_near_db }
import ../noise { Simulation }
import ../plan { Band, Coupling, Junction, Limit, Part, Plan, Survey }
import ./cases { both_ways, period, playing }

// A source plays for ten seconds in room 0, and reaches a small room by one door.
fn small_room(ticks_a_second: Int, watts: F64, closed: Coupling) -> Plan {
  when_open = Coupling { forward: [0.0005], backward: [0.003125] }

  Plan {
    tick_seconds: 1.0 / F64(ticks_a_second),
    bands: [Band { hertz: 1000.0, weighting_db: 0.0 }],
    parts: [
      Part { shape: :room(50.0), losses: [0.0044] },
      Part { shape: :room(8.0), losses: [0.0022] },
    ],
    junctions: [Junction { from: 0, to: 1, coupling: closed, when_open }],
    sources: [playing(0, 0, 10 * ticks_a_second, [watts])],
  }
}

fn swing_in_silence(edit simulation: Simulation, is_open: Bool) {
  for moves in 0..200 {
    before = simulation.total_joules()
    simulation.set_door(0, is_open == (moves % 2 == 1))
    expect simulation.total_joules() == before
    _ = simulation.step()
    expect simulation.total_joules() <= before
  }
}

test "shutting a door on a noise never makes the room louder" {
  second = each(100, 1000, 10)
  var plan = small_room(second, 1e-6, both_ways([0.0]))
  plan.surveys.push(Survey {
    room: 1,
    start: 0,
    ticks: 10 * second,
    average_limit_db: 60.0,
    event_level_db: 52.0,
    events_allowed: 0,
  })

  var run = Recording.new(plan)
  run.simulation.set_door(0, true)
  run.until(5 * second)
  run.simulation.set_door(0, false)
  run.until(10 * second)

  steady = run.levels[5 * second - 1]
  expect is_near_db(steady, 51.57) and run.levels[5 * second..].all(level => level <= steady)
  expect is_near_db(run.simulation.loudness(0), 54.09)
  reading = run.simulation.read_survey(0)
  expect reading.verdict == :passes and is_near_db(reading.peak_db, 51.57) and reading.events == 0
  swing_in_silence(edit run.simulation, false)
}

test "opening a door to a noise never makes the room quieter" {
  (second, report) = each((100, (120, 0, 21)), (1000, (1196, 0, 197)), (10, (12, 0, 3)))
  var plan = small_room(second, 1e-4, Coupling { forward: [5e-7], backward: [3.125e-6] })
  plan.limits.push(Limit { room: 1, decibels: 45.0, ticks: second })

  var run = Recording.new(plan)
  run.until(5 * second)
  run.simulation.set_door(0, true)
  run.until(10 * second)

  steady = run.levels[5 * second - 1]
  expect is_near_db(steady, 45.60) and run.levels[5 * second..].all(level => level >= steady)
  expect is_near_db(run.simulation.loudness(1), 71.57) and run.reports == [report]
  swing_in_silence(edit run.simulation, true)
}

test "shutting a door between two sources takes the same fraction from each path" {
  var plan = small_room(100, 1e-4, both_ways([0.0]))
  plan.sources.push(playing(1, 0, 1000, [1e-6]))
  plan.surveys = [period(500, 1)]

  var run = Recording.new(plan)
  run.simulation.set_door(0, true)
  run.until(500)
  run.simulation.set_door(0, false)
  run.simulation.restart_ranking()
  run.until(501)

  expect_paths(run.simulation.read_survey(0), [(0, 0, 0.911), (1, none, 0.084), (1, 0, 0.005)])
  paths = run.simulation.ranked_paths(1)
  expect paths.map(path => (path.source, path.first_junction)) == [(0, 0), (1, none), (1, 0)]
  expect (paths[0].joules * 1e7).to_fixed(3) == "1.085"
  expect (paths[1].joules * 1e8).to_fixed(3) == "1.000"
  expect (paths[2].joules * 1e10).to_fixed(3) == "6.370"

  run.until(1000)
  for (tick, level) in [(499, 71.98), (500, 71.98), (501, 71.54), (999, 65.05)] {
    expect is_near_db(run.levels[tick], level)
  }
}

// Spreads numbers evenly over the powers of ten between the two.
fn between(edit rng: random.Rng, least: F64, most: F64) -> F64 {
  least * (most / least).pow(rng.float())
}

// The rooms aren't joined yet. A source plays in the first for ever.
fn random_rooms(edit rng: random.Rng, count: Size) -> Plan {
  Plan {
    tick_seconds: between(edit rng, 0.001, 0.1),
    bands: [Band { hertz: 1000.0, weighting_db: 0.0 }],
    parts: List.filled_by(count, _ => Part {
      shape: :room(between(edit rng, 5.0, 100.0)),
      losses: [between(edit rng, 0.002, 0.02)],
    }),
    sources: [playing(0, 0, Int.max_value(), [1.0])],
  }
}

fn volume_of(plan: Plan, room: Int) -> F64 { plan.room_volume(room) else panic("it's a room") }

// Returns the coupling of a hole of some square meters, at 1,000 Hz.
fn hole(plan: Plan, from: Int, to: Int, area: F64) -> Coupling {
  [forward, backward] = [from, to].map(room => 343.0 * area / (4e3 * tau * volume_of(plan, room)))
    else panic("there are two")
  Coupling { forward: [forward], backward: [backward] }
}

// A hole, a seal, or two numbers that have nothing to do with each other.
fn random_gap(edit rng: random.Rng, plan: Plan, from: Int, to: Int) -> Coupling {
  match rng.below(6) {
    0 => hole(plan, from, to, 0.0)
    1 => Coupling {
      forward: [between(edit rng, 1e-5, 0.01)],
      backward: [between(edit rng, 1e-5, 0.01)],
    }
    else => hole(plan, from, to, between(edit rng, 0.01, 10.0))
  }
}

// Runs until the levels are steady, and returns each room's at each tick on the way.
fn settle(edit simulation: Simulation, plan: Plan) -> List<List<F64>> {
  var levels = List.filled(plan.parts.size, List<F64>())
  while not levels.all(so_far => is_steady(so_far)) {
    _ = simulation.step()
    for room, edit so_far in levels { so_far.push(simulation.loudness(room)) }
  }

  levels
}

fn is_steady(levels: [F64]) -> Bool {
  if levels.size <= 20 { return false }
  (then, now) = (levels[levels.size - 21], settled(levels))
  now == then or (now - then).abs() < 1e-6
}

fn settled(levels: [F64]) -> F64 { levels.last() else panic("a tick has run") }

// A room that settles lower is never louder on the way, and one that settles higher is never
// quieter by more than `dip`.
fn expect_one_way(steady: F64, levels: [F64], dip: F64) {
  rounding = 0.001
  if settled(levels) < steady { expect levels.all(level => level <= steady + rounding) }
  if settled(levels) > steady { expect levels.all(level => level >= steady - rounding - dip) }
}

// Returns the error that README.md allows when a door lets more through both ways, which is none
// unless the flows that it adds are almost equal. `levels` has the steady level on each side.
fn allowed_dip(
  plan: Plan,
  door: Junction,
  before: Coupling,
  after: Coupling,
  levels: [F64],
) -> F64 {
  more_in = (after.forward[0] - before.forward[0]) * volume_of(plan, door.from)
  more_out = (after.backward[0] - before.backward[0]) * volume_of(plan, door.to)
  if more_in <= 0.0 or more_out <= 0.0 { return 0.0 }

  margin = 20.0 * (1.0 + tau * 1000.0 * plan.tick_seconds * after.forward[0]).log10()
  if levels[0] - levels[1] + 10.0 * (more_in / more_out).log10() > margin { 0.0 } else { margin }
}

// Rooms 0 to 2 have the sources, and only the door from 1 to 3 leads on to rooms 3 to 5.
test "a room behind a moving door goes only the way that it settles" (seed: u32) {
  var rng = random.new(seed)
  var plan = random_rooms(edit rng, 6)
  plan.sources.push(playing(rng.below(3), 0, Int.max_value(), [between(edit rng, 0.01, 1.0)]))
  closed = random_gap(edit rng, plan, 1, 3)
  open = random_gap(edit rng, plan, 1, 3)
  door = Junction { from: 1, to: 3, coupling: closed, when_open: open }
  plan.junctions.push(door)
  for (from, to) in [(0, 1), (1, 2), (2, 0), (3, 4), (4, 5), (5, 3)] {
    plan.junctions.push(Junction { from, to, coupling: random_gap(edit rng, plan, from, to) })
  }

  var simulation = Simulation.new(plan)
  var steady = settle(edit simulation, plan).map(levels => settled(levels))
  for (is_open, before, after) in [(true, closed, open), (false, open, closed)] {
    simulation.set_door(0, is_open)
    levels = settle(edit simulation, plan)
    dip = allowed_dip(plan, door, before, after, [steady[1], steady[3]])
    for room in 3..6 { expect_one_way(steady[room], levels[room], dip) }

    // The rooms settle just where they would have if the door had always been so.
    var unmoved = Simulation.new(plan)
    unmoved.set_door(0, is_open)
    steady = levels.map(each => settled(each))
    for room, each in settle(edit unmoved, plan) {
      expect steady[room] < 60.0 or is_near_db(steady[room], settled(each))
    }
  }
}

test "so does each room in a row, when all their doors move at once" (seed: u32) {
  var rng = random.new(seed)
  var plan = random_rooms(edit rng, 4)
  for to in 1..4 {
    area = between(edit rng, 1.0, 4.0)
    plan.junctions.push(Junction {
      from: to - 1,
      to,
      coupling: hole(plan, to - 1, to, area / 100.0),
      when_open: hole(plan, to - 1, to, area),
    })
  }

  var simulation = Simulation.new(plan)
  var steady = settle(edit simulation, plan).map(levels => settled(levels))
  for is_open in [true, false] {
    for door in 0..3 { simulation.set_door(door, is_open) }
    levels = settle(edit simulation, plan)
    for room in 1..4 { expect_one_way(steady[room], levels[room], 0.0) }
    steady = levels.map(each => settled(each))
  }
}

test "between rooms that are almost equally loud, the dip is as README.md says" {
  (second, most) = each((1000, 0.03), (100, 0.27), (10, 2.4))
  var plan = small_room(second, 1e-4, Coupling { forward: [0.00005], backward: [0.0003125] })
  plan.parts[1].losses = [1e-7]
  plan.sources = [playing(0, 0, 20 * second, [1e-4])]

  var run = Recording.new(plan)
  run.until(10 * second)
  run.simulation.set_door(0, true)
  run.until(20 * second)

  steady = run.levels[10 * second - 1]
  expect settled(run.levels) > steady
  expect run.levels[10 * second..].all(level => level >= steady - most)
}

test "a bang in the tick that a door moves is as loud as if the door had always been so" {
  (is_open, bang_in) = (each(true, false), each(0, 1))
  var plan = small_room(100, 1e-9, Coupling { forward: [5e-7], backward: [3.125e-6] })
  plan.sources.push(playing(bang_in, 100, 1, [1.0]))

  var moved = Recording.new(plan), unmoved = Recording.new(plan)
  moved.simulation.set_door(0, not is_open)
  unmoved.simulation.set_door(0, is_open)
  moved.until(100)
  moved.simulation.set_door(0, is_open)
  moved.until(110)
  unmoved.until(110)
  for tick in 101..110 { expect is_near_db(moved.levels[tick], unmoved.levels[tick]) }
}

test "a door that's set before the first tick is exactly like a junction that's always so" (
  seed: u32,
) {
  var rng = random.new(seed)
  var plan = random_rooms(edit rng, 2)
  (closed, open) = (random_gap(edit rng, plan, 0, 1), random_gap(edit rng, plan, 0, 1))
  plan.junctions = [Junction { from: 0, to: 1, coupling: open }]
  var fixed = Simulation.new(plan)
  plan.junctions = [Junction { from: 0, to: 1, coupling: closed, when_open: open }]
  var opened = Simulation.new(plan)

  for _ in 0..10 {
    for is_open in [true, false, true] { opened.set_door(0, is_open) }
    expect opened.step() == fixed.step() and opened.total_joules() == fixed.total_joules()
    for room in 0..2 { expect opened.loudness(room) == fixed.loudness(room) }
  }
}
