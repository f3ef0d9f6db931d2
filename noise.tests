import ./plan { Source }
import ./samples { bedroom, studio, two_flats, wall }

fn Simulation.run(edit self, ticks: Int) {
  for _ in 0..ticks { @step() }
}

fn is_near(number: F64, expected: F64) -> Bool { (number / expected - 1.0).abs() < 1e-6 }

// Nothing is absorbed here, so the total is all that the sources have given out.
fn without_losses(take noises: List<Noise>) -> Plan {
  var plan = Plan { ..two_flats(), sources: [Source { part: studio, noises }] }
  for edit part in plan.parts { part.losses = [0.0, 0.0] }
  plan
}

test "a plan with a mistake is refused" {
  expect Simulation.new(Plan { ..two_flats(), bands: [] }) fails BadPlan { flaw: :no_bands, .. }
}

test "noises play for just their ticks, in any order, and add up where they overlap" {
  var simulation = Simulation.new(without_losses([
    Noise { start: 3, ticks: 1, watts: [0.0, 25.0] },
    Noise { start: 2, ticks: 3, watts: [100.0, 0.0] },
    Noise { start: Int.max_value(), ticks: Int.max_value(), watts: [1.0, 1.0] },
  ]))

  for joules in [0.0, 0.0, 1.0, 2.25, 3.25, 3.25] {
    simulation.step()
    expect simulation.total_joules() == joules
  }

  expect simulation.ticks_run() == 6
}

test "once the music stops, the total falls at every tick until it's exactly none" {
  var simulation = Simulation.new(two_flats())
  simulation.run(200)
  expect simulation.total_joules() > 0.0

  while simulation.total_joules() > 0.0 {
    before = simulation.total_joules()
    simulation.step()
    expect simulation.total_joules() < before
  }
}

test "energy keeps the tag of its first junction, even when it comes back" {
  var simulation = Simulation.new(two_flats())
  simulation.run(200)
  sound = simulation.sounds[0][0]
  by_wall = sound.routes[0]
  by_floor = sound.routes[1]
  expect by_wall.cells[wall].held > 1000 * by_floor.cells[wall].held > 0
  expect by_wall.cells[studio].held > 0 and by_wall.cells[bedroom].held > 0
}

test "a tick with too much energy to count is refused, and changes nothing" {
  var plan = without_losses([Noise { start: 0, ticks: 99, watts: [1.0, 1.0] }])
  blast = Noise { start: 0, ticks: 99, watts: [0.0, 200.0] }
  plan.sources.push(Source { part: wall, noises: [blast, blast] })

  var simulation = Simulation.new(plan)
  simulation.run(2)
  before = copy simulation
  expect simulation.step() fails TooLoud { source: 1 }
  expect simulation == before and is_near(simulation.total_joules(), 8.04)
}
