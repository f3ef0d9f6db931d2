// Small buildings for the tests.

import ./plan { Band, Coupling, Junction, Noise, Part, Plan, Source }

pub const studio = 0
pub const bedroom = 1
pub const wall = 2
pub const floor = 3

pub const studio_to_wall = 0
pub const studio_to_floor = 2

pub fn both_ways(forward: F64, backward: F64) -> Coupling {
  Coupling { forward: [forward, forward], backward: [backward, backward] }
}

pub fn room() -> Part { Part { shape: :room(40.0), losses: [0.03, 0.004] } }

// Two rooms that share a wall and a floor. Music plays in the studio for the first two seconds.
pub fn two_flats() -> Plan {
  panel = Part { shape: :panel, losses: [0.02, 0.01] }
  music = Noise { start: 0, ticks: 200, watts: [1e-3, 1e-4] }

  Plan {
    tick_seconds: 0.01,
    bands: [Band { hertz: 125.0, weighting_db: -16.1 }, Band { hertz: 1000.0, weighting_db: 0.0 }],
    parts: [room(), room(), panel, panel],
    junctions: [
      Junction { from: studio, to: wall, coupling: both_ways(1e-5, 1e-4) },
      Junction { from: wall, to: bedroom, coupling: both_ways(1e-4, 1e-5) },
      Junction { from: studio, to: floor, coupling: both_ways(4e-5, 4e-4) },
      Junction { from: bedroom, to: floor, coupling: both_ways(4e-5, 4e-4) },
    ],
    sources: [Source { part: studio, noises: [music] }],
  }
}

pub const closet = 4
pub const closet_door = 4

// Adds a closet off the studio, behind a door that passes nothing while it's closed.
pub fn with_closet() -> Plan {
  var plan = two_flats()
  plan.parts.push(room())
  plan.junctions.push(Junction {
    from: closet,
    to: studio,
    coupling: both_ways(0.0, 0.0),
    when_open: both_ways(2e-3, 1e-3),
  })

  plan
}
