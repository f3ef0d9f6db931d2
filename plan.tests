import ./samples { bedroom, even_coupling, two_flats, wall }

const nan = 0.0 / 0.0

fn expect_refused(plan: Plan, item: Item, flaw: Flaw) {
  plan.check() catch problem {
    expect problem == BadPlan { item, flaw }
    return
  }

  panic("the plan was accepted")
}

test "a sound plan is accepted, even with nothing in it" {
  two_flats().check()
  Plan { tick_seconds: 1.0, bands: two_flats().bands, parts: [] }.check()
}

test "a tick, a pitch and a volume must be finite and above 0" {
  bad = each(0.0, -1.0, nan, F64.infinity())
  expect_refused(Plan { ..two_flats(), tick_seconds: bad }, :plan, :bad_tick)

  var plan = two_flats()
  plan.parts[1].shape = :room(bad)
  expect_refused(plan, :part(1), :bad_volume)
  plan.bands[1].hertz = bad
  expect_refused(plan, :band(1), :bad_pitch)
}

test "there must be bands, with finite weightings" {
  expect_refused(Plan { ..two_flats(), bands: [] }, :plan, :no_bands)

  var plan = two_flats()
  plan.bands[0].weighting_db = each(nan, -F64.infinity())
  expect_refused(plan, :band(0), :bad_decibels)
}

test "every table is checked, including an open door's" {
  var losses: LossTable = [0.1, each(-1e-300, nan, 1e30)], flaw = Flaw.bad_loss_factor
  if each(false, true) {
    (losses, flaw) = (List.filled(each(0, 1, 3), 0.1), :wrong_size)
  }

  var plan = two_flats()
  plan.junctions[3].when_open = Coupling { ..even_coupling(0.1, 0.1), backward: losses }
  expect_refused(plan, :junction(3), flaw)
  plan.junctions[2].coupling.forward = losses
  expect_refused(plan, :junction(2), flaw)
  plan.parts[wall].losses = losses
  expect_refused(plan, :part(wall), flaw)
}

test "junctions and sources must name parts of the plan" {
  var plan = two_flats(), missing = each(-1, 4, Int.min_value())
  plan.sources[0].part = missing
  expect_refused(plan, :source(0), :no_such_part)
  plan.junctions[2].to = missing
  expect_refused(plan, :junction(2), :no_such_part)
  plan.junctions[1].from = missing
  expect_refused(plan, :junction(1), :no_such_part)
  plan.junctions[0].to = plan.junctions[0].from
  expect_refused(plan, :junction(0), :joins_itself)
}

fn with_noise(start: Int, ticks: Int, watts: List<F64>) -> Plan {
  var plan = two_flats()
  plan.sources[0].noises.push(Noise { start, ticks, watts })
  plan
}

test "a noise needs a time, and a power for each band" {
  with_noise(Int.max_value(), Int.max_value(), [0.0, 900.0]).check()
  expect_refused(with_noise(-1, 1, [1.0, 1.0]), :source(0), :bad_timing)
  expect_refused(with_noise(0, 0, [1.0, 1.0]), :source(0), :bad_timing)
  expect_refused(with_noise(0, 1, [1.0]), :source(0), :wrong_size)
  expect_refused(with_noise(0, 1, [1.0, each(-1e-300, nan, 1000.0)]), :source(0), :bad_power)
}

test "a power is counted to the nearest attojoule a tick" {
  plan = two_flats()
  expect [0.4e-16, 0.6e-16, 1.4e-16].filter_map(watts => plan.energy_per_tick(watts)) == [0, 1, 1]
}

fn with_limit(room: Int, decibels: F64, ticks: Int) -> Plan {
  Plan { ..two_flats(), limits: [Limit { room, decibels, ticks }] }
}

test "a limit needs a room, a level and at least one tick" {
  with_limit(bedroom, -5.0, 1).check()
  expect_refused(with_limit(each(wall, -1, 4), 30.0, 1), :limit(0), :not_a_room)
  expect_refused(with_limit(bedroom, nan, 1), :limit(0), :bad_decibels)
  expect_refused(with_limit(bedroom, 30.0, 0), :limit(0), :bad_timing)
}

const night = Survey {
  room: bedroom,
  start: 0,
  ticks: 1,
  average_limit_db: 30.0,
  event_level_db: -5.0,
  events_allowed: 0,
}

test "a survey needs a room, a period, finite levels and a number of events" {
  endless = Survey { ..night, start: Int.max_value(), ticks: Int.max_value() }
  Plan { ..two_flats(), surveys: [night, night, endless] }.check()

  not_finite = each(nan, F64.infinity(), -F64.infinity())
  for (survey, flaw) in [
    (Survey { ..night, room: each(wall, 9, -1) }, Flaw.not_a_room),
    (Survey { ..night, start: -1 }, Flaw.bad_timing),
    (Survey { ..night, ticks: 0 }, Flaw.bad_timing),
    (Survey { ..night, average_limit_db: not_finite }, Flaw.bad_decibels),
    (Survey { ..night, event_level_db: not_finite }, Flaw.bad_decibels),
    (Survey { ..night, events_allowed: -1 }, Flaw.bad_event_count),
  ] {
    expect_refused(Plan { ..two_flats(), surveys: [night, survey] }, :survey(1), flaw)
  }
}

test "of several mistakes, the first in the plan is reported" {
  var plan = Plan { ..with_limit(wall, 30.0, 1), surveys: [night, Survey { ..night, ticks: 0 }] }
  expect_refused(plan, :limit(0), :not_a_room)
  plan.sources[0].part = -1
  expect_refused(plan, :source(0), :no_such_part)
  plan.junctions[3].to = -1
  expect_refused(plan, :junction(3), :no_such_part)
  plan.parts[wall].losses = []
  expect_refused(plan, :part(wall), :wrong_size)
  plan.tick_seconds = 0.0
  plan.bands[0].hertz = 0.0
  expect_refused(plan, :plan, :bad_tick)
}

expect BadPlan { item: :junction(3), flaw: :joins_itself }.describe()
  == "junction 3: it joins a part to itself"

test "a description begins with where the mistake is" {
  items = [Item.plan, :band(1), :part(2), :source(4), :limit(5), :survey(6)]
  for index, place in ["plan", "band 1", "part 2", "source 4", "limit 5", "survey 6"] {
    expect BadPlan { item: items[index], flaw: :bad_tick }.describe().starts_with("{place}: ")
  }
}
