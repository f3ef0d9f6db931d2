// Small buildings for the tests.

import ./plan { Band, Coupling, Junction, Noise, Part, Plan, Source }

pub const studio = 0
pub const bedroom = 1
pub const wall = 2
pub const floor = 3

pub const studio_to_wall = 0
pub const studio_to_floor = 2

// Each direction has the same loss factor in both bands.
pub fn even_coupling(forward: F64, backward: F64) -> Coupling {
  Coupling { forward: [forward, forward], backward: [backward, backward] }
}

pub const plain_room = Part { shape: :room(40.0), losses: [0.03, 0.004] }

// Two rooms that share a wall and a floor. Music plays in the studio for the first two seconds.
pub fn two_flats() -> Plan {
  panel = Part { shape: :panel, losses: [0.02, 0.01] }
  music = Noise { start: 0, ticks: 200, watts: [1e-3, 1e-4] }

  Plan {
    tick_seconds: 0.01,
    bands: [Band { hertz: 125.0, weighting_db: -16.1 }, Band { hertz: 1000.0, weighting_db: 0.0 }],
    parts: [plain_room, plain_room, panel, panel],
    junctions: [
      Junction { from: studio, to: wall, coupling: even_coupling(1e-5, 1e-4) },
      Junction { from: wall, to: bedroom, coupling: even_coupling(1e-4, 1e-5) },
      Junction { from: studio, to: floor, coupling: even_coupling(4e-5, 4e-4) },
      Junction { from: bedroom, to: floor, coupling: even_coupling(4e-5, 4e-4) },
    ],
    sources: [Source { part: studio, noises: [music] }],
  }
}

pub const closet = 4
pub const closet_door = 4

// Adds a closet off the studio, behind a door that passes nothing while it's closed.
pub fn with_closet() -> Plan {
  var plan = two_flats()
  plan.parts.push(plain_room)
  plan.junctions.push(Junction {
    from: closet,
    to: studio,
    coupling: even_coupling(0.0, 0.0),
    when_open: even_coupling(2e-3, 1e-3),
  })

  plan
}
