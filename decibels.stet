// Turns energy into sound pressure levels. Exact silence is minus infinity.

import ./plan { attojoules_per_joule }

// These are for air at 20 C, in SI units.
const air_density = 1.204
const speed_of_sound = 343.0
const reference_pressure = 20e-6

const joules_per_cubic_meter_at_0_db =
  reference_pressure.powi(2) / (air_density * speed_of_sound.powi(2))

pub const silence = -F64.infinity()

// Returns the level of energy that's spread evenly through a room.
pub fn level(attojoules: i128, cubic_meters: F64) -> F64 {
  claim if attojoules == 0 { result == silence }

  if attojoules == 0 { silence } else { level_of(F64(attojoules), cubic_meters) }
}

// Returns the level of a room's mean energy. `attojoules` is the sum of what it held at each tick.
pub fn average(attojoules: i128, ticks: Int, cubic_meters: F64) -> F64 {
  proved require ticks >= 0
  claim if attojoules == 0 { result == silence }

  if attojoules == 0 or ticks == 0 { return silence }

  // Whole attojoules are divided exactly, so that a steady room's average is exactly its level, and
  // isn't over a limit that it never was over.
  level_of(F64(attojoules / ticks) + F64(attojoules % ticks) / F64(ticks), cubic_meters)
}

fn level_of(attojoules: F64, cubic_meters: F64) -> F64 {
  at_0_db = joules_per_cubic_meter_at_0_db * attojoules_per_joule
  10.0 * ((attojoules / at_0_db).log10() - cubic_meters.log10())
}

// Returns the level of several sounds together. They're measured against the loudest, so that no
// level is too high or low to add.
pub fn combine(levels: [F64]) -> F64 {
  claim if every each in levels { each == silence } { result == silence }

  var loudest = silence
  for each in levels {
    invariant if every other in levels { other == silence } { loudest == silence }

    loudest = max(loudest, each)
  }

  if loudest == silence { return silence }

  var power = 0.0
  for each in levels { power += F64(10).pow((each - loudest) / 10.0) }
  loudest + 10.0 * power.log10()
}

// 1 Pa is 94 dB, and puts 7.06 microjoules in each cubic meter.
expect level(70_600_000_000_000, 10.0).to_fixed(1) == "94.0"
expect level(0, 10.0) == silence
expect level(1, 10.0).to_fixed(1) == "-44.5"
expect level(1, F64.max_value()).is_finite()
expect average(1, 1000, 10.0).to_fixed(1) == "-74.5"
expect average(0, 0, 10.0) == silence
expect combine([60.0, silence, 60.0]).to_fixed(2) == "63.01"
expect combine([silence, silence]) == silence
expect combine([1e300, -1e300]) == 1e300

test "a steady room's average is exactly its level" (attojoules: u64, more_ticks: u32) {
  ticks = Int(more_ticks) + 1
  expect average(i128(attojoules) * ticks, ticks, 30.0) == level(attojoules, 30.0)
}
