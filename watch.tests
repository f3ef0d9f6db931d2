// Returns the positions of the levels that bring a report, under a limit of 30 dB.
fn reports(ticks: Int, levels: [F64]) -> List<Int> {
  var watch = Watch.new(Limit { room: 0, decibels: 30.0, ticks }), found = List<Int>()
  for index, level in levels {
    if watch.observe(level) { found.push(index) }
  }

  found
}

test "a run is reported once, when it's long enough" {
  expect reports(3, [31.0, 31.0]).is_empty()
  expect reports(3, [31.0, 31.0, 31.0, 99.0, 31.0, 31.0, 31.0]) == [2]
  expect reports(1, [31.0, 31.0, -F64.infinity(), 31.0]) == [0, 3]
  expect reports(Int.max_value(), [99.0, 99.0]).is_empty()
}

test "a tick that's exactly at the limit starts the count again" {
  expect reports(2, [31.0, 30.0, 31.0, 30.0, 30.001, 30.001]) == [5]
}
