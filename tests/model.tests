// Runs random buildings through the library and through a plain model in floats, which shares none
// of its code.

import math { pi }
import random
import ../noise { Simulation }
import ../plan { Band, Coupling, Junction, Limit, Noise, Part, Plan, Source, Survey }
import ../surveyor { Reading }
import ../watch { Disturbance }

// Says whose energy it is, and where it is.
data Tag { source: Int, first_junction: Int?, band: Int, part: Int }

fn Tag.is_of(self, source: Int, first_junction: Int?) -> Bool {
  @source == source and @first_junction == first_junction
}

// A junction, a band and the part that sound leaves by it.
data Way { junction: Int, band: Int, from: Int }

// Its amounts are in joules. `went_open` has the ways by which sound last left as by an open door.
type Model {
  plan: Plan,
  open_doors: Set<Int> = Set(),
  went_open: Set<Way> = Set(),
  held: Map<Tag, F64> = Map(),
  arriving: Map<Tag, F64> = Map(),
  delivered: Map<Tag, F64> = Map(),
}

fn add(edit amounts: Map<Tag, F64>, tag: Tag, joules: F64) {
  if joules > 0.0 { amounts.get_or_insert(tag, 0.0) += joules }
}

// Returns each way out of a part, and the part that it leads to.
fn Model.exits(self, band: Int, part: Int) -> List<(Way, Int)> {
  var exits = List<(Way, Int)>()
  for index, junction in @plan.junctions {
    way = Way { junction: index, band, from: part }
    if junction.from == part { exits.push((way, junction.to)) }
    if junction.to == part { exits.push((way, junction.from)) }
  }

  exits
}

fn Model.radians(self, band: Int) -> F64 { 2.0 * pi * @plan.bands[band].hertz * @plan.tick_seconds }

fn Model.rate(self, way: Way, is_open: Bool) -> F64 {
  junction = @plan.junctions[way.junction]
  coupling = if is_open { junction.when_open else panic("it's a door") } else { junction.coupling }
  factors = if way.from == junction.from { coupling.forward } else { coupling.backward }
  @radians(way.band) * factors[way.band]
}

fn Model.rate_now(self, way: Way) -> F64 { @rate(way, @open_doors.has(way.junction)) }

// Returns how much of a part's energy is shared out in a tick for each 1 that stays.
fn Model.for_each_kept(self, band: Int, part: Int, rate_of: fn(Way) -> F64) -> F64 {
  var sum = 1.0 + @radians(band) * @plan.parts[part].losses[band]
  for (way, _) in @exits(band, part) { sum += rate_of(way) }
  sum
}

// Follows NOTES.md's rules for a door that has moved. Returns the ways out of a part that wait, and
// the fraction of its energy that isn't lost.
fn Model.ease(self, band: Int, part: Int) -> (List<Way>, F64) {
  here = total(@held, tag => tag.band == band and tag.part == part)
  due = here + total(@arriving, tag => tag.band == band and tag.part == part)
  soon = max(here, due / @for_each_kept(band, part, way => @rate_now(way)))

  var wider = List<Way>(), gain = 0.0, stopped_in = 0.0, stopped_out = 0.0
  for (way, to) in @exits(band, part) {
    rise = @rate_now(way) - @rate(way, @went_open.has(way))
    if rise > 0.0 {
      wider.push(way)
      gain -= rise * soon
    }

    back = Way { ..way, from: to }
    came_open = @went_open.has(back)
    there = total(@held, tag => tag.band == band and tag.part == to)
    more_in = (@rate_now(back) - @rate(back, came_open)) * there
    if more_in > 0.0 { gain += more_in } else { stopped_in -= more_in }
    stopped_out += max(0.0, @rate(way, came_open) - @rate_now(way)) * here
  }

  lost = min(stopped_in, stopped_out)
  (if gain > 0.0 { wider } else { [] }, if lost > 0.0 { 1.0 - lost / due } else { 1.0 })
}

// Returns whether any noise played.
fn Model.step(edit self, tick: Int) -> Bool {
  var has_played = false
  for index, source in @plan.sources {
    for noise in source.noises.filter(noise => noise.start <= tick < noise.start + noise.ticks) {
      has_played = true
      for band, watts in noise.watts {
        tag = Tag { source: index, first_junction: none, band, part: source.part }
        add(edit @arriving, tag, watts * @plan.tick_seconds)
      }
    }
  }

  var went_open = Set<Way>(), left = Map<(Int, Int), F64>()
  for band in 0..@plan.bands.size {
    for part in 0..@plan.parts.size {
      (waiting, fraction) = @ease(band, part)
      left[(band, part)] = fraction
      for (way, _) in @exits(band, part) {
        if @open_doors.has(way.junction) != waiting.has(way) { went_open.add(way) }
      }
    }
  }

  @went_open = went_open
  for tag, joules in replace(edit @arriving, Map()) {
    add(edit @held, tag, joules)
    add(edit @delivered, tag, joules)
  }

  for tag, joules in replace(edit @held, Map()) {
    shared_by = @for_each_kept(tag.band, tag.part, way => @rate(way, went_open.has(way)))
    stays = joules * left[(tag.band, tag.part)] / shared_by
    add(edit @held, tag, stays)
    for (way, part) in @exits(tag.band, tag.part) {
      moved = Tag { ..tag, first_junction: tag.first_junction else way.junction, part }
      add(edit @arriving, moved, stays * @rate(way, went_open.has(way)))
    }
  }

  has_played
}

fn total(amounts: Map<Tag, F64>, is_wanted: fn(Tag) -> Bool) -> F64 {
  var sum = 0.0
  for tag, joules in amounts {
    if is_wanted(tag) { sum += joules }
  }

  sum
}

// The library rounds each transfer by up to an attojoule, and this allows for 10,000 of those. But
// where the model has none, the library must have exactly none.
fn expect_close(joules: F64, expected: F64) {
  slack = if expected == 0.0 { 0.0 } else { 1e-14 + 1e-9 * expected }
  expect (joules - expected).abs() <= slack
}

fn joules_at(level: F64, volume: F64) -> F64 {
  4e-10 * volume / (1.204 * 343.0 * 343.0) * F64(10).pow(level / 10.0)
}

fn Model.compare_room(self, simulation: Simulation, room: Int, volume: F64) {
  var weighted = 0.0
  for band, level in simulation.band_levels(room) {
    weighted += joules_at(level + @plan.bands[band].weighting_db, volume)
    expected = total(@held, tag => tag.part == room and tag.band == band)
    expect_close(joules_at(level, volume), expected)
  }

  expect_close(joules_at(simulation.loudness(room), volume), weighted)

  paths = simulation.ranked_paths(room)
  places = paths.map(path => (-path.attojoules, path.source, Int(path.first_junction else -1)))
  expect places.is_sorted()
  expect Set.of(paths.map(path => (path.source, path.first_junction))).size == paths.size

  var listed = 0.0
  for rank, path in paths {
    expect path.joules > 0.0 and (rank == 0 or paths[rank - 1].joules >= path.joules)
    expect path.joules_by_band.size == @plan.bands.size
    listed += path.joules
    for band, joules in path.joules_by_band {
      tag = Tag { source: path.source, first_junction: path.first_junction, band, part: room }
      expect_close(joules, @delivered.get(tag) else 0.0)
    }
  }

  expect_close(listed, total(@delivered, tag => tag.part == room))
}

// What the model held after a tick, and how loud the library said that a survey's room was.
data Sample { held: Map<Tag, F64>, loudness: F64 }

// Returns the mean weighted energy in a room, of the tags that are wanted.
fn weighted_mean(plan: Plan, room: Int, samples: [Sample], is_wanted: fn(Tag) -> Bool) -> F64 {
  var mean = 0.0
  for sample in samples {
    for tag, joules in sample.held {
      if tag.part != room or not is_wanted(tag) { continue }
      mean += joules * F64(10).pow(plan.bands[tag.band].weighting_db / 10.0) / F64(samples.size)
    }
  }

  mean
}

// `samples` has the ticks of the survey's period that have run.
fn compare_survey(plan: Plan, survey: Survey, samples: [Sample], reading: Reading) {
  room = survey.room
  :room(volume) = plan.parts[room].shape else panic("it's a room")
  whole = weighted_mean(plan, room, samples, _ => true)
  expect reading.ticks == samples.size and reading.band_averages_db.size == plan.bands.size
  expect_close(joules_at(reading.average_db, volume), whole)
  for band, level in reading.band_averages_db {
    expected = weighted_mean(plan, room, samples, tag => tag.band == band)
    expect_close(joules_at(level + plan.bands[band].weighting_db, volume), expected)
  }

  var listed = 0.0
  for path in reading.paths {
    expected =
      weighted_mean(plan, room, samples, tag => tag.is_of(path.source, path.first_junction))
    expect path.average_db.is_finite() and 0.0 < path.share <= 1.0
    expect_close(joules_at(path.average_db, volume), expected)
    expect_close(path.share * joules_at(reading.average_db, volume), expected)
    listed += joules_at(path.average_db, volume)
  }

  expect_close(listed, whole)
  places = reading.paths.map(path => (-path.share, path.source, Int(path.first_junction else -1)))
  expect places.is_sorted() and Set.of(places.map(place => (place.1, place.2))).size == places.size

  var highest = -F64.infinity()
  for sample in samples { highest = max(highest, sample.loudness) }
  expect reading.peak_db == highest and (reading.peak is none) == (highest == -F64.infinity())
  if reading.peak is some(peak) {
    at = peak.tick - survey.start
    expect samples.find_where(sample => sample.loudness == highest) == at

    then = samples[at..at + 1]
    top = weighted_mean(plan, room, then, tag => tag.is_of(peak.source, peak.first_junction))
    for other, _ in samples[at].held {
      rival = weighted_mean(plan, room, then, tag => tag.is_of(other.source, other.first_junction))
      expect_close(top, max(top, rival))
    }
  }

  are_over = samples.map(sample => sample.loudness > survey.event_level_db)
  events = are_over.chunks_by(is_over => is_over).count(run => run[0])
  expect reading.ticks_over == are_over.count(is_over => is_over) and reading.events == events

  is_done = samples.size == survey.ticks
  expect (reading.verdict is :pending) == not is_done
  expect (reading.verdict is :fails_on_average | :fails_on_both)
    == (is_done and reading.average_db > survey.average_limit_db)
  expect (reading.verdict is :fails_on_events | :fails_on_both)
    == (is_done and events > survey.events_allowed)
}

// A quarter of the numbers are 0, and the rest spread over three powers of ten below `most`.
fn random_table(edit rng: random.Rng, most: F64) -> List<F64> {
  List.filled_by(2, _ => if rng.below(4) == 0 { 0.0 } else { most / F64(1000).pow(rng.float()) })
}

fn random_coupling(edit rng: random.Rng) -> Coupling {
  Coupling { forward: random_table(edit rng, 0.1), backward: random_table(edit rng, 0.1) }
}

// The first two parts are rooms. Parts may be cut off, or joined more than once.
fn random_plan(edit rng: random.Rng) -> Plan {
  size = 2 + rng.below(5)
  parts = List.filled_by(size, index => Part {
    shape: if index < 2 or rng.below(2) == 0 { :room(1.0 + 99.0 * rng.float()) } else { :panel },
    losses: random_table(edit rng, 0.1),
  })

  junctions = List.filled_by(rng.below(9), _ => {
    from = rng.below(size)
    to = (from + 1 + rng.below(size - 1)) % size
    when_open: Coupling? = if rng.below(2) == 0 { random_coupling(edit rng) } else { none }
    Junction { from, to, coupling: random_coupling(edit rng), when_open }
  })

  sources = List.filled_by(1 + rng.below(3), _ => Source {
    part: rng.below(size),
    noises: List.filled_by(rng.below(4), _ => {
      Noise { start: rng.below(20), ticks: 1 + rng.below(8), watts: random_table(edit rng, 0.1) }
    }),
  })

  limits = List.filled_by(3, _ => {
    Limit { room: rng.below(2), decibels: F64(40 + rng.below(50)), ticks: 1 + rng.below(6) }
  })

  bands = [Band { hertz: 63.0, weighting_db: -26.2 }, Band { hertz: 2000.0, weighting_db: 1.2 }]
  Plan { tick_seconds: 0.1 / F64(100).pow(rng.float()), bands, parts, junctions, sources, limits }
}

// Returns the tick and the first tick of each report. `limits` has the limit as it stood at each.
fn reports_for(levels: [F64], limits: [Limit]) -> List<(Int, Int)> {
  var found = List<(Int, Int)>()
  ticks = List.filled_by(levels.size, tick => Int(tick))
  for run in ticks.split_where(tick => levels[tick] <= limits[tick].decibels) {
    if run.first_where(tick => tick - run[0] + 1 >= limits[tick].ticks) is some(tick) {
      found.push((tick, run[0]))
    }
  }

  found
}

// Returns the report that the limit at `index` has at the last of these ticks, if it has one.
fn last_report(index: Size, levels: [F64], limits: [Limit]) -> Disturbance? {
  (tick, first_tick) = try reports_for(levels, limits).last()
  if tick < levels.size - 1 { return none }
  Disturbance { limit: index, room: limits[tick].room, first_tick, decibels: levels[tick] }
}

test "a random building behaves as the model does" (seed: u32) {
  var rng = random.new(seed)
  plan = random_plan(edit rng)
  var simulation = Simulation.new(plan), model = Model { plan }
  var levels = List.filled(2, List<F64>())

  for tick in 0..30 {
    for door, junction in plan.junctions {
      if junction.when_open is none or rng.below(6) > 0 { continue }
      is_open = rng.below(2) == 0
      simulation.set_door(door, is_open)
      if is_open {
        model.open_doors.add(door)
      } else {
        model.open_doors.retain(each => each != door)
      }
    }

    if rng.below(20) == 0 {
      simulation.restart_ranking()
      model.delivered.clear()
    }

    before = simulation.total_joules()
    reports = simulation.step()
    if not model.step(tick) { expect simulation.total_joules() <= before }
    expect_close(
      simulation.total_joules(),
      total(model.held, _ => true) + total(model.arriving, _ => true),
    )

    for room, part in plan.parts {
      if part.shape is :room(volume) { model.compare_room(simulation, room, volume) }
    }

    for room in 0..2 { levels[room].push(simulation.loudness(room)) }
    var due = List<Disturbance>()
    for index, limit in plan.limits {
      stood = List.filled(tick + 1, limit)
      if last_report(index, levels[limit.room], stood) is some(report) { due.push(report) }
    }

    expect reports == due
  }
}

fn random_survey(edit rng: random.Rng) -> Survey {
  Survey {
    room: rng.below(2),
    start: rng.below(20),
    ticks: 1 + rng.below(20),
    average_limit_db: F64(40 + rng.below(50)),
    event_level_db: F64(40 + rng.below(50)),
    events_allowed: rng.below(2),
  }
}

test "surveys of a random building read as the model's do, and change no other answer" (seed: u32) {
  var rng = random.new(seed)
  bare = random_plan(edit rng)
  plan = Plan { ..bare, surveys: List.filled_by(3, _ => random_survey(edit rng)) }
  var simulation = Simulation.new(plan), unsurveyed = Simulation.new(bare), model = Model { plan }
  var samples = List.filled(3, List<Sample>())

  for tick in 0..30 {
    before = List.filled_by(3, index => simulation.read_survey(index))
    for door, junction in plan.junctions {
      if junction.when_open is none or rng.below(6) > 0 { continue }
      is_open = not model.open_doors.has(door)
      simulation.set_door(door, is_open)
      unsurveyed.set_door(door, is_open)
      if is_open { model.open_doors.add(door) } else { _ = model.open_doors.swap_remove(door) }
    }

    if rng.below(10) == 0 {
      simulation.restart_ranking()
      unsurveyed.restart_ranking()
    }

    _ = model.step(tick)
    expect simulation.step() == unsurveyed.step()
    expect simulation.total_joules() == unsurveyed.total_joules()
    for room in 0..2 {
      expect simulation.band_levels(room) == unsurveyed.band_levels(room)
      expect simulation.ranked_paths(room) == unsurveyed.ranked_paths(room)
    }

    for index, survey in plan.surveys {
      reading = simulation.read_survey(index)
      if survey.start <= tick < survey.start + survey.ticks {
        samples[index].push(Sample { held: model.held, loudness: simulation.loudness(survey.room) })
      } else {
        expect reading == before[index]
      }

      compare_survey(plan, survey, samples[index], reading)
    }
  }
}

test "limits that change report as the model's do, and change no other answer" (seed: u32) {
  var rng = random.new(seed)
  plan = Plan { ..random_plan(edit rng), surveys: [random_survey(edit rng)] }
  var simulation = Simulation.new(plan), unchanged = Simulation.new(plan), limits = copy plan.limits
  var levels = List.filled(3, List<F64>()), stood = List.filled(3, List<Limit>())

  for tick in 0..40 {
    // Limit 2 is never changed. The others often land near the room's level, or exactly on it.
    while rng.below(3) == 0 {
      index = rng.below(2)
      decibels = simulation.loudness(limits[index].room) + F64(5 * (rng.below(6) - 4))
      ticks = rng.below(9)
      if decibels.is_finite() and ticks > 0 {
        simulation.set_limit(index, decibels, ticks)
        limits[index] = Limit { room: plan.limits[index].room, decibels, ticks }
      } else {
        expect simulation.set_limit(index, decibels, ticks) fails _
      }
    }

    reports = simulation.step()
    var due = List<Disturbance>()
    for index, limit in limits {
      levels[index].push(simulation.loudness(limit.room))
      stood[index].push(limit)
      if last_report(index, levels[index], stood[index]) is some(report) { due.push(report) }
    }

    expect reports == due
    expect reports.filter(each => each.limit == 2)
      == unchanged.step().filter(each => each.limit == 2)
    expect simulation.total_joules() == unchanged.total_joules()
    expect simulation.read_survey(0) == unchanged.read_survey(0)
    for room in 0..2 {
      expect simulation.loudness(room) == unchanged.loudness(room)
      expect simulation.band_levels(room) == unchanged.band_levels(room)
      expect simulation.ranked_paths(room) == unchanged.ranked_paths(room)
    }
  }
}
