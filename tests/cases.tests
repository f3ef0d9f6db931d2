// The building that the owner's cases share.

import ../plan { Band, Coupling, Junction, Noise, Part, Plan, Source, Survey }

pub fn room(volume: F64, losses: [F64]) -> Part { Part { shape: :room(volume), losses } }

// Carries the same in each direction, with a loss factor for each band.
pub fn both_ways(losses: [F64]) -> Coupling { Coupling { forward: losses, backward: losses } }

pub fn playing(part: Int, start: Int, ticks: Int, watts: [F64]) -> Source {
  Source { part, noises: [Noise { start, ticks, watts }] }
}

// Music plays in room 0 for 1,000 ticks, and reaches room 1 by a wall and a vent.
pub fn music(surveys: [Survey]) -> Plan {
  Plan {
    tick_seconds: 0.01,
    bands: [Band { hertz: 63.0, weighting_db: -26.2 }, Band { hertz: 1000.0, weighting_db: 0.0 }],
    parts: [room(50.0, [0.07, 0.0044]), room(30.0, [0.07, 0.0044])],
    junctions: [
      Junction { from: 0, to: 1, coupling: both_ways([1e-4, 1e-8]) },
      Junction { from: 0, to: 1, coupling: both_ways([1e-6, 1e-6]) },
    ],
    sources: [playing(0, 0, 1000, [0.01, 0.001])],
    surveys,
  }
}

pub fn period(start: Int, ticks: Int) -> Survey {
  Survey { room: 1, start, ticks, average_limit_db: 50.0, event_level_db: 55.0, events_allowed: 0 }
}
