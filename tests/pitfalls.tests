// The owner's cases for answers that could surprise a user. README.md or NOTES.md warns of each.

import ../helpers { after, expect_paths, is_near_db, run_to }
import ../noise { Simulation }
import ../plan { BadPlan, Band, Coupling, Junction, Part, Plan }
import ../stepping { TooLoud }
import ./cases { both_ways, period, playing, room }

// A source plays 0.001 watts at 1,000 Hz in part 0, for 1,000 ticks.
fn one_band(parts: [Part], junctions: [Junction]) -> Plan {
  Plan {
    tick_seconds: 0.01,
    bands: [Band { hertz: 1000.0, weighting_db: 0.0 }],
    parts,
    junctions,
    sources: [playing(0, 0, 1000, [0.001])],
  }
}

test "a survey can name a dead end as the path that's heard most" {
  (by_wall, by_floor, by_opening) = (0, 1, 2)
  var plan = one_band(
    [room(30.0, [0.0022]), room(30.0, [0.0044]), room(30.0, [0.0022])],
    [
      Junction { from: 0, to: 1, coupling: both_ways([1e-7]) },
      Junction { from: 0, to: 1, coupling: both_ways([5e-8]) },
      Junction { from: 0, to: 2, coupling: both_ways([0.00455]) },
    ],
  )

  plan.surveys = [period(0, 1000)]
  open = after(1000, plan).read_survey(0)
  expect is_near_db(open.average_db, 42.35)
  expect_paths(open, [(0, by_opening, 0.451), (0, by_wall, 0.366), (0, by_floor, 0.183)])

  plan.junctions[by_opening].coupling = both_ways([0.0])
  walled_up = after(1000, plan).read_survey(0)
  expect is_near_db(walled_up.average_db, 44.59)
  expect_paths(walled_up, [(0, by_wall, 0.667), (0, by_floor, 0.333)])
}

test "a wide opening draws a decay out, unless the tick is short" {
  (second, first_faint_tick) = each((1000, 2510), (100, 269))
  opening = Junction { from: 0, to: 1, coupling: both_ways([0.00455]) }
  var simulation = after(2 * second, Plan {
    ..one_band(List.filled(2, room(30.0, [0.0044])), [opening]),
    tick_seconds: 1.0 / F64(second),
    sources: [playing(0, 0, 2 * second, [0.001])],
  })

  steady = simulation.loudness(0)
  expect is_near_db(steady, 84.52)
  for tick in 2 * second..4 * second {
    _ = simulation.step()
    expect (simulation.loudness(0) < steady - 60.0) == (tick >= first_faint_tick)
  }
}

test "a source in a panel reaches the cap on energy long before a room is at 140 dB" {
  var simulation = Simulation.new(Plan {
    tick_seconds: 0.01,
    bands: [Band { hertz: 31.5, weighting_db: -39.4 }],
    parts: [Part { shape: :panel, losses: [0.005] }, room(30.0, [0.14])],
    junctions: [
      Junction { from: 0, to: 1, coupling: Coupling { forward: [1e-4], backward: [1e-3] } },
    ],
    sources: [playing(0, 0, 1000, [10.0])],
  })

  run_to(edit simulation, 252)
  expect simulation.step() fails TooLoud { source: 0 }
  expect is_near_db(simulation.loudness(1), 69.41)
  expect is_near_db(simulation.band_levels(1)[0], 108.81)
}

fn lopsided(backward: F64) -> Plan {
  coupling = Coupling { forward: [0.004], backward: [backward] }
  one_band([room(50.0, [0.0044]), room(10.0, [0.0044])], [Junction { from: 0, to: 1, coupling }])
}

test "a junction is taken as given, even if the neighbor is then louder than the source's room" {
  simulation = after(1000, lopsided(0.0))
  expect is_near_db(simulation.loudness(0), 81.28) and is_near_db(simulation.loudness(1), 87.85)
}

test "a loss factor is refused only when it would leave nothing of a joule" {
  _ = Simulation.new(lopsided(1.5e16))
  expect Simulation.new(lopsided(1.6e16)) fails BadPlan {
    item: :junction(0),
    flaw: :bad_loss_factor,
  }
}
