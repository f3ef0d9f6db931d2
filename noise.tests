import ./exposure { Exposure }
import ./helpers { after, is_within_a_millionth, run_to }
import ./peaks
import ./plan { Band, Junction, Limit, Noise, Part, Source, Survey }
import ./samples {
  bedroom, closet, closet_door, even_coupling, plain_room, studio, studio_to_floor, studio_to_wall,
  two_flats, wall, with_closet,
}
import ./surveyor { Surveyor }

// A simulation has no `==`, since some of its fields are only for proofs. This compares the rest.
fn Simulation.is_same_as(self, other: Simulation) -> Bool {
  @plan == other.plan
    and @network == other.network
    and @doorways == other.doorways
    and @timetables == other.timetables
    and @sounds == other.sounds
    and @watches.map(watch.state_of) == other.watches.map(watch.state_of)
    and @roster.surveyors.map(survey_state) == other.roster.surveyors.map(survey_state)
    and @roster.agenda == other.roster.agenda
    and @gauge == other.gauge
    and @tick == other.tick
}

fn survey_state(each: Surveyor) -> (Survey, Exposure, Exposure, peaks.State) {
  (each.survey, each.heard, each.at_peak, peaks.state_of(each.peaks))
}

// Gives a plan a limit and a survey, so that `is_same_as` has those to compare.
fn with_listeners(plan: Plan) -> Plan {
  Plan {
    ..plan,
    limits: [Limit { room: studio, decibels: 0.0, ticks: 3 }],
    surveys: [first_ticks(studio, 99)],
  }
}

fn first_ticks(room: Int, ticks: Int) -> Survey {
  Survey { room, start: 0, ticks, average_limit_db: 0.0, event_level_db: 0.0, events_allowed: 0 }
}

// Nothing is absorbed here, so the total is all that the sources have given out.
fn without_losses(take noises: List<Noise>) -> Plan {
  var plan = Plan { ..two_flats(), sources: [Source { part: studio, noises }] }
  for edit part in plan.parts { part.losses = [0.0, 0.0] }
  plan
}

test "a plan with a mistake is refused" {
  expect Simulation.new(Plan { ..two_flats(), bands: [] }) fails BadPlan { flaw: :no_bands, .. }
}

test "noises play for just their ticks, in any order, and add up where they overlap" {
  var simulation = Simulation.new(without_losses([
    Noise { start: 3, ticks: 1, watts: [0.0, 25.0] },
    Noise { start: 2, ticks: 3, watts: [100.0, 0.0] },
    Noise { start: Int.max_value(), ticks: Int.max_value(), watts: [1.0, 1.0] },
  ]))

  for joules in [0.0, 0.0, 1.0, 2.25, 3.25, 3.25] {
    _ = simulation.step()
    expect simulation.total_joules() == joules
  }

  expect simulation.ticks_run() == 6
}

test "once the music stops, the total falls at every tick until it's exactly none" {
  var simulation = after(200, two_flats())
  expect simulation.total_joules() > 0.0

  while simulation.total_joules() > 0.0 {
    before = simulation.total_joules()
    _ = simulation.step()
    expect simulation.total_joules() < before
  }
}

test "energy keeps the tag of its first junction, even when it comes back" {
  simulation = after(200, two_flats())
  sound = simulation.sounds[0][0]
  by_wall = sound.routes[0]
  by_floor = sound.routes[1]
  expect by_wall.cells[wall].held > 1000 * by_floor.cells[wall].held > 0
  expect by_wall.cells[studio].held > 0 and by_wall.cells[bedroom].held > 0
}

test "a tick with too much energy to count is refused, and changes nothing" {
  var plan = without_losses([Noise { start: 0, ticks: 99, watts: [1.0, 1.0] }])
  blast = Noise { start: 0, ticks: 99, watts: [0.0, 200.0] }
  plan.sources.push(Source { part: wall, noises: [blast, blast] })

  var simulation = after(2, with_listeners(plan))
  before = copy simulation
  expect simulation.step() fails TooLoud { source: 1 }
  expect simulation.is_same_as(before) and is_within_a_millionth(simulation.total_joules(), 8.04)
}

test "noises that are too loud together are refused from their tick on, and not before" {
  blast = Noise { start: 2, ticks: 1, watts: [0.0, 900.0] }
  var simulation = after(2, without_losses([blast, blast, blast]))
  for _ in 0..3 { expect simulation.step() fails TooLoud { source: 0 } }
  expect simulation.ticks_run() == 2 and simulation.total_joules() == 0.0
}

test "a band can be filled to the last attojoule that can be counted, and no further" {
  var plan = Plan { ..without_losses([]), tick_seconds: 1.0 }

  // These add up to 2^63 - 1024 attojoules, and the next tick adds 1023 or 1024.
  last = each(1023, 1024)
  plan.sources[0].noises = [
    Noise { start: 0, ticks: 1, watts: [9.0, 0.0] },
    Noise { start: 0, ticks: 1, watts: [0.223372036, 0.0] },
    Noise { start: 0, ticks: 1, watts: [854_774_784e-18, 0.0] },
    Noise { start: 1, ticks: 1, watts: [F64(last) * 1e-18, 0.0] },
  ]

  var simulation = after(1, plan)
  if last == 1024 {
    expect simulation.step() fails TooLoud { source: 0 }
    return
  }

  run_to(edit simulation, 6)
  expect simulation.sounds[0][0].total() == Int.max_value()
  expect simulation.loudness(bedroom).is_finite()
}

// The textbook level is Lw + 10 log10(4 / A) + 0.14, where A = 0.161 V / T.
test "a room settles at the textbook level, however long the tick is" {
  reverberation_seconds = 0.5
  var simulation = Simulation.new(Plan {
    tick_seconds: each(0.001, 0.1, 60.0),
    bands: [Band { hertz: 500.0, weighting_db: -3.0 }],
    parts: [Part { shape: :room(50.0), losses: [2.2 / (500.0 * reverberation_seconds)] }],
    sources: [Source { part: 0, noises: [Noise { start: 0, ticks: 1000, watts: [1e-3] }] }],
  })

  run_to(edit simulation, 1000)
  expect simulation.band_levels(0).map(level => level.to_fixed(1)) == ["84.1"]
  expect simulation.loudness(0).to_fixed(1) == "81.1"
}

test "a room falls by 60 dB in its reverberation time" {
  var simulation = Simulation.new(Plan {
    tick_seconds: 0.001,
    bands: [Band { hertz: 500.0, weighting_db: 0.0 }],
    parts: [Part { shape: :room(50.0), losses: [2.2 / 500.0] }],
    sources: [Source { part: 0, noises: [Noise { start: 0, ticks: 1, watts: [1.0] }] }],
  })

  _ = simulation.step()
  start = simulation.loudness(0)
  run_to(edit simulation, 1001)
  expect (start - simulation.loudness(0)).round() == 60.0
}

test "a band that no source sounds in stays silent" {
  var plan = two_flats()
  plan.sources[0].noises[0].watts[0] = 0.0
  simulation = after(50, plan)
  levels = simulation.band_levels(bedroom)
  expect levels[0] == -F64.infinity() and levels[1] > 0.0
  expect simulation.loudness(bedroom) == levels[1]
}

test "a room with no junctions stays exactly silent" {
  var plan = two_flats()
  plan.parts.push(plain_room)
  simulation = after(50, plan)
  expect simulation.loudness(4) == -F64.infinity()
}

test "a room behind a sealed door has no ranking, and is under any limit until the door opens" {
  limit = Limit { room: closet, decibels: -F64.max_value(), ticks: 1 }
  var simulation = Simulation.new(Plan { ..with_closet(), limits: [limit] })
  for _ in 0..20 {
    // No tick runs while it's open, so nothing gets in.
    for is_open in [true, false] { simulation.set_door(closet_door, is_open) }
    expect simulation.step().is_empty() and simulation.ranked_paths(closet).is_empty()
  }

  simulation.set_door(closet_door, true)
  expect simulation.step().is_empty()
  expect simulation.step().map(report => report.first_tick) == [21]

  // The studio's echoes come in too, under the tags that they already had.
  expect simulation.order(closet) == [(0, closet_door), (0, studio_to_floor), (0, studio_to_wall)]
}

test "only a room has a loudness or a ranking" {
  simulation = Simulation.new(two_flats())
  part = each(wall, -1, 4, Int.max_value())
  expect simulation.loudness(part) fails NotARoom { part }
  expect simulation.band_levels(part) fails NotARoom { part }
  expect simulation.ranked_paths(part) fails NotARoom { part }
}

test "sound passes a sealed door only while it's open" {
  var simulation = after(20, with_closet())
  expect simulation.loudness(closet) == -F64.infinity()

  simulation.set_door(closet_door, true)
  run_to(edit simulation, 50)

  // In a steady state, 1e-3 comes in for the 0.03 + 2e-3 that goes out, which is 15.1 dB less.
  drop = simulation.band_levels(studio)[0] - simulation.band_levels(closet)[0]
  expect drop.to_fixed(1) == "15.1"

  simulation.set_door(closet_door, false)
  run_to(edit simulation, 200)
  expect simulation.loudness(closet) == -F64.infinity() and simulation.loudness(studio) > 70.0
}

test "opening and closing a door between two ticks changes nothing" {
  var simulation = after(5, with_listeners(with_closet()))
  before = copy simulation
  for is_open in [true, true, false] { simulation.set_door(closet_door, is_open) }
  expect simulation.is_same_as(before)
}

test "only a door can be opened" {
  var simulation = Simulation.new(with_closet())
  junction = each(0, -1, 5, Int.min_value())
  expect simulation.set_door(junction, true) fails NotADoor { junction }
}

fn Simulation.order(self, part: Int) -> List<(Size, Size?)> {
  @ranked_paths(part).map(path => (path.source, path.first_junction))
}

test "a thicker wall does little when the music comes through the floor" {
  var plan = two_flats()
  thin = after(100, plan)
  plan.junctions[studio_to_wall].coupling = even_coupling(1e-7, 1e-6)
  thick = after(100, plan)

  expect thin.order(bedroom) == [(0, studio_to_floor), (0, studio_to_wall)]
  expect thick.ranked_paths(bedroom)[1].joules < thin.ranked_paths(bedroom)[1].joules / 90.0
  expect 0.0 < thin.loudness(bedroom) - thick.loudness(bedroom) < 0.5
}

test "a source's own room gets all that it gave out, by no junction" {
  var simulation = Simulation.new(two_flats())
  expect simulation.ranked_paths(studio).is_empty()

  run_to(edit simulation, 300)
  direct = simulation.ranked_paths(studio)[0]
  expect direct.first_junction is none and direct.attojoules == 2_200_000_000_000_000
  expect direct.joules == 2.2e-3 and direct.joules_by_band == [2e-3, 2e-4]
}

test "an open door takes the lead, and a restarted ranking forgets it once it's closed" {
  var plan = with_closet()
  plan.junctions.push(Junction { from: wall, to: closet, coupling: even_coupling(1e-4, 1e-5) })
  var simulation = after(20, plan)
  expect simulation.order(closet) == [(0, studio_to_wall), (0, studio_to_floor)]

  simulation.set_door(closet_door, true)
  run_to(edit simulation, 30)
  simulation.set_door(closet_door, false)
  run_to(edit simulation, 180)
  expect simulation.order(closet) == [(0, closet_door), (0, studio_to_wall), (0, studio_to_floor)]

  loudness = simulation.loudness(closet)
  simulation.restart_ranking()
  expect simulation.order(closet).is_empty() and simulation.order(studio).is_empty()
  expect simulation.loudness(closet) == loudness

  run_to(edit simulation, 190)
  expect simulation.order(closet) == [(0, studio_to_wall), (0, studio_to_floor)]
}

test "paths that tie are in the order of their sources" {
  var plan = two_flats()
  plan.sources = [Source { part: wall, noises: [] }, plan.sources[0], plan.sources[0]]
  simulation = after(50, plan)
  expect simulation.order(bedroom)
    == [(1, studio_to_floor), (2, studio_to_floor), (1, studio_to_wall), (2, studio_to_wall)]
}

test "a source's paths that tie are in the order of their junctions" {
  var plan = two_flats(), gap = even_coupling(1e-3, 1e-3)

  // Junctions 4 to 6 are alike. The middle one is drawn from the other end.
  for (from, to) in [(studio, bedroom), (bedroom, studio), (studio, bedroom)] {
    plan.junctions.push(Junction { from, to, coupling: gap })
  }

  // So little is given out that rounding leaves each the same whole number of attojoules.
  plan.sources[0].noises = [Noise { start: 0, ticks: 1, watts: [1e-13, 0.0] }]
  simulation = after(2, plan)
  expect simulation.order(bedroom) == [(0, 4), (0, 5), (0, 6)]
  expect simulation.ranked_paths(bedroom).map(path => path.attojoules) == [6, 6, 6]
}

test "in a tie, a direct path comes before its source's others, and after an earlier source's" {
  // This junction passes everything in one tick, so a clap comes back whole.
  clap = Source { part: 0, noises: [Noise { start: 0, ticks: 1, watts: [1.0, 1.0] }] }
  var simulation = Simulation.new(Plan {
    ..two_flats(),
    parts: List.filled(2, Part { ..plain_room, losses: [0.0, 0.0] }),
    junctions: [Junction { from: 0, to: 1, coupling: even_coupling(1e16, 1e16) }],
    sources: [clap, clap],
  })

  run_to(edit simulation, 3)
  expect simulation.order(0) == [(0, none), (0, 0), (1, none), (1, 0)]
  expect simulation.ranked_paths(0).all(path => path.attojoules == 20_000_000_000_000_000)
}

test "a path can deliver more over time than the building can hold at once" {
  var plan = two_flats()
  plan.sources[0].noises[0].watts = [20.0, 20.0]
  simulation = after(200, plan)
  expect simulation.ranked_paths(studio)[0].joules == 80.0
}

test "each limit reports each long run in its own room" {
  var plan = two_flats()
  plan.sources[0].noises = [(0, 2), (100, 50), (300, 50)].map(((start, ticks)) => {
    Noise { start, ticks, watts: [1e-3, 1e-4] }
  })

  plan.limits = [
    Limit { room: bedroom, decibels: 70.0, ticks: 1 },
    Limit { room: studio, decibels: 60.0, ticks: 30 },
    Limit { room: studio, decibels: 60.0, ticks: 100 },
  ]

  var simulation = Simulation.new(plan), reports = List<(Int, Int, Int)>()
  for tick in 0..500 {
    for disturbance in simulation.step() {
      expect disturbance.room == studio and disturbance.decibels == simulation.loudness(studio)
      reports.push((disturbance.limit, disturbance.first_tick, tick))
    }
  }

  expect reports == [(1, 100, 129), (1, 300, 329)]
}

const extremes = [0.0, 5e-324, 1e-300, 1e-9, 1.0, 1e9, 1e17, 1e300, F64.max_value()]
type Extreme = Int where 0 <= it < extremes.size

test "extreme numbers are refused or give sane answers" (
  tick: Extreme,
  hertz: Extreme,
  volume: Extreme,
  factor: Extreme,
  watts: Extreme,
  weighting: Extreme,
) {
  var plan = with_closet()
  plan.tick_seconds = extremes[tick]
  plan.bands[0] = Band { hertz: extremes[hertz], weighting_db: extremes[weighting] }
  plan.parts[closet].shape = :room(extremes[volume])
  plan.junctions[closet_door].when_open = even_coupling(extremes[factor], extremes[factor])
  plan.sources[0].noises[0].watts = [extremes[watts], extremes[watts]]
  plan.surveys = [first_ticks(closet, 5)]

  var simulation = Simulation.new(plan) catch _ { return }
  simulation.set_door(closet_door, true)
  run_to(edit simulation, 5) catch _ {}
  expect simulation.loudness(closet) < F64.infinity() and simulation.total_joules().is_finite()
  expect simulation.ranked_paths(closet).all(path => path.joules.is_finite())

  reading = simulation.read_survey(0)
  expect reading.average_db < F64.infinity() and reading.paths.is_empty() == (reading.peak is none)
  expect reading.paths.all(path => path.average_db.is_finite() and 0.0 <= path.share <= 1.0)
}

fn bedroom_level(watts: F64) -> F64 {
  var plan = Plan { ..two_flats(), tick_seconds: 0.001 }
  plan.sources[0].noises = [Noise { start: 0, ticks: 1000, watts: [watts, watts] }]
  simulation = after(1000, plan)
  simulation.loudness(bedroom)
}

test "with one source and 1 ms ticks, rounding costs under 0.1 dB at the threshold of hearing" {
  faint = bedroom_level(1e-9)
  expect faint < 0.0
  expect (bedroom_level(1e-3) - 60.0 - faint).abs() < 0.1
}

// Twenty sources reach a box room through six panels, and each of those paths is rounded apart.
fn box_room_level(watts: F64) -> F64 {
  var plan = Plan { ..two_flats(), tick_seconds: 0.001, junctions: [] }
  plan.parts =
    [plain_room, Part { ..plain_room, shape: :room(10.0) }] + List.filled(6, plan.parts[wall])
  for panel in 2..8 {
    for from in [studio, bedroom] {
      plan.junctions.push(Junction { from, to: panel, coupling: even_coupling(1e-5, 1e-4) })
    }
  }

  music = Noise { start: 0, ticks: 400, watts: [watts, watts] }
  plan.sources = List.filled(20, Source { part: studio, noises: [music] })
  simulation = after(400, plan)
  simulation.loudness(bedroom)
}

test "with many paths into a small room, rounding costs under 2 dB at 0 dB, and 0.05 dB at 20 dB" {
  (level, most_error) = each((0.0, 2.0), (20.0, 0.05))
  watts = 1e-3 * F64(10).pow((level - box_room_level(1e-3)) / 10.0)
  expect (box_room_level(watts) - level).abs() < most_error
}
