import ./samples { studio, two_flats }

// Returns the first band's output at each of the first six ticks. 1e-16 W is an attojoule a tick.
fn outputs(noises: [(Int, Int, F64)]) -> List<i128> {
  plan = two_flats()
  source = Source {
    part: studio,
    noises: noises.map(((start, ticks, watts)) => Noise { start, ticks, watts: [watts, 0.0] }),
  }

  var timetable = Timetable.new(plan, source), found = List<i128>()
  for tick in 1..=6 {
    found.push(timetable.output[0])
    timetable.move_to(tick, plan, source)
  }

  found
}

test "a source with no noises gives out nothing" { expect outputs([]) == [0, 0, 0, 0, 0, 0] }

test "one noise can stop at the tick that others start" {
  expect outputs([(2, 1, 20e-16), (0, 2, 1e-16), (2, 3, 300e-16)]) == [1, 1, 320, 300, 300, 0]
}

test "a noise can last for ever" {
  expect outputs([(2, Int.max_value() - each(0..4), 1e-16)]) == [0, 0, 1, 1, 1, 1]
}

test "noises add up past the largest Int, and leave nothing behind" {
  blast = (1, 1, 900.0)
  expect outputs([blast, blast, (0, 4, 1e-16)]) == [1, 18_000_000_000_000_000_001, 1, 1, 0, 0]
}
