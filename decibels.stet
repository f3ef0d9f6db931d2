// Turns energy into sound pressure levels. Exact silence is minus infinity.

import ./plan { attojoules_per_joule }

// These are for air at 20 C, in SI units.
const air_density = 1.204
const speed_of_sound = 343.0
const reference_pressure = 20e-6

const joules_per_cubic_meter_at_0_db =
  reference_pressure.powi(2) / (air_density * speed_of_sound.powi(2))

pub const silence = -F64.infinity()

// Returns the level of energy that's spread evenly through a room.
pub fn level(attojoules: i128, cubic_meters: F64) -> F64 {
  claim if attojoules == 0 { result == silence }

  if attojoules == 0 { return silence }
  at_0_db = joules_per_cubic_meter_at_0_db * attojoules_per_joule
  10.0 * ((F64(attojoules) / at_0_db).log10() - cubic_meters.log10())
}

// Returns the level of several sounds together. They're measured against the loudest, so that no
// level is too high or low to add.
pub fn combine(levels: [F64]) -> F64 {
  claim if every each in levels { each == silence } { result == silence }

  var loudest = silence
  for each in levels {
    invariant if every other in levels { other == silence } { loudest == silence }

    loudest = max(loudest, each)
  }

  if loudest == silence { return silence }

  var power = 0.0
  for each in levels { power += F64(10).pow((each - loudest) / 10.0) }
  loudest + 10.0 * power.log10()
}

// 1 Pa is 94 dB, and puts 7.06 microjoules in each cubic meter.
expect level(70_600_000_000_000, 10.0).to_fixed(1) == "94.0"
expect level(0, 10.0) == silence
expect level(1, 10.0).to_fixed(1) == "-44.5"
expect level(1, F64.max_value()).is_finite()
expect combine([60.0, silence, 60.0]).to_fixed(2) == "63.01"
expect combine([silence, silence]) == silence
expect combine([1e300, -1e300]) == 1e300
