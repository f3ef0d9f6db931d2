import ./helpers { is_within_a_millionth }

const steady = Load { held: 100.0, due: 200.0, divisor: 2.0 }

fn moved(rate_before: Rate, rate_now: Rate, more_in: F64?) -> Move {
  Move { door: 7, rate_now, rate_before, is_behind: true, more_in }
}

test "a part waits at a wider door just if it stands to gain" {
  // The door would let 25 more out.
  waiting = Easing.new([moved(0.25, 0.5, 26.0)], steady)
  expect waiting.rate_by(7, 0.5) == 0.25 and waiting.rate_by(8, 0.5) == 0.5
  expect waiting.extra_rate == 0.0
  expect not Easing.new([moved(0.25, 0.5, each<F64?>(25.0, 0.0, none))], steady).is_needed()
}

test "a part loses what a narrower door would have let back out, if that much is crossing" {
  // The door would have let 25 more out.
  (crossing, lost) = each((60.0, 25.0), (10.0, 10.0), (0.0, 0.0))
  easing = Easing.new([moved(0.5, 0.25, -crossing)], steady)
  kept = steady.due / (steady.divisor + easing.extra_rate)
  expect easing.waits_at.is_empty()
  expect is_within_a_millionth(kept, (steady.due - lost) / steady.divisor)
}
