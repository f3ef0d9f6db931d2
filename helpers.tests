// Runs simulations and compares numbers, for all the tests.

import ./noise { Simulation }
import ./plan { Plan }
import ./surveyor { Reading }

// Runs ticks until `end` of them have run since the start.
pub fn run_to(edit simulation: Simulation, end: Int) {
  while simulation.ticks_run() < end { _ = simulation.step() }
}

// Returns a new simulation that has run for `ticks` ticks.
pub fn after(ticks: Int, plan: Plan) -> Simulation {
  var simulation = Simulation.new(plan)
  run_to(edit simulation, ticks)
  simulation
}

// A simulation whose limits are all on room 1, with a record of that room. `levels` has its
// loudness at each tick so far, and `reports` has the tick, the limit and the first tick of each.
pub data Recording {
  simulation: Simulation,
  levels: List<F64> = [],
  reports: List<(Int, Int, Int)> = [],
}

pub fn Recording.new(plan: Plan) -> Recording { Recording { simulation: Simulation.new(plan) } }

pub fn Recording.until(edit self, end: Int) {
  for tick in @simulation.ticks_run()..end {
    reports = @simulation.step()
    level = @simulation.loudness(1)
    @levels.push(level)
    for report in reports {
      expect report.room == 1 and report.decibels == level
      @reports.push((tick, report.limit, report.first_tick))
    }
  }
}

// The owner's cases give levels to 0.01 dB.
pub fn is_near_db(level: F64, expected: F64) -> Bool { (level - expected).abs() <= 0.01 }

pub fn is_within_a_millionth(number: F64, expected: F64) -> Bool {
  (number / expected - 1.0).abs() < 1e-6
}

// Each is a source, a first junction and a share.
pub fn expect_paths(reading: Reading, expected: [(Int, Int?, F64)]) {
  expect reading.paths.size == expected.size
  for rank, (source, first_junction, share) in expected {
    path = reading.paths[rank]
    expect path.source == source and path.first_junction == first_junction
    expect (path.share - share).abs() <= 0.001
  }
}
