import ./helpers { is_within_a_millionth }
import ./samples { bedroom, floor, studio, two_flats, wall }

test "a part's energy is split in the ratio of its loss factors" {
  var field = Field.new(4)
  field.send(studio, 1_000_000_000_000)
  field.step(Network.new(two_flats()), 0)

  per_factor = 7.853981634  // 2 pi * 125 Hz * 0.01 s
  stays = 1e12 / (1.0 + per_factor * (0.03 + 1e-5 + 4e-5))
  expect is_within_a_millionth(F64(field.cells[studio].held), stays)
  expect is_within_a_millionth(F64(field.cells[wall].arriving), stays * per_factor * 1e-5)
  expect is_within_a_millionth(F64(field.cells[floor].arriving), stays * per_factor * 4e-5)
}

test "energy crosses one junction a tick" {
  network = Network.new(two_flats())
  var field = Field.new(4)
  field.send(wall, 1_000_000_000_000)
  field.step(network, 0)
  expect field.cells[studio].held == 0 and field.cells[bedroom].held == 0
  field.step(network, 0)
  expect field.cells[studio].held > 0 and field.cells[studio] == field.cells[bedroom]
  expect field.cells[floor].held == 0
}

test "the most energy that can be counted dies away to exactly none" {
  network = Network.new(two_flats())
  band = each(0, 1)
  var field = Field.new(4)
  field.send(studio, Int.max_value())
  for _ in 0..1000 { field.step(network, band) }
  expect field.total == 0 and field.cells.all(cell => cell.held == 0 and cell.arriving == 0)
}

test "parts that absorb nothing lose nothing to rounding" (energy: Energy) {
  var plan = two_flats(), field = Field.new(4)
  for edit part in plan.parts { part.losses = [0.0, 0.0] }
  network = Network.new(plan)
  field.send(floor, energy)
  for _ in 0..50 { field.step(network, 1) }
  expect field.total == energy and field.cells.sum(cell => cell.held + cell.arriving) == energy
}
