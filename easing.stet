// The two rules for a part that's beside a door that has just moved, in one band.
//
// Energy takes a tick to cross a junction. So just after a move, it would arrive by the door as it
// was and leave by the door as it is, and the quieter side would jump the wrong way. **Waiting**
// stops that where doors widen, and **losing** stops it where they narrow. Neither makes energy.

import ./network { Rate }

// A door that has moved, as the part sees it.
// - `rate_now` is the rate out of the part by the door as it is, and `rate_before` is the rate in
//   its other position.
// - `is_behind` says whether what last left the part went by that other position.
// - `more_in` is how many more attojoules a tick the door will bring in than are crossing now. It's
//   negative for fewer, and none if what's crossing already came by the door as it is.
pub data Move { door: Size, rate_now: Rate, rate_before: Rate, is_behind: Bool, more_in: F64? }

// The part's attojoules. `held` are in it now, and `due` are those and all that it gets in this
// tick. With the doors as they are, it would keep `due / divisor`.
pub data Load { held: F64, due: F64, divisor: F64 }

// What the rules ask of the part in this tick. It waits at the doors in `waits_at`, and absorbs
// more by `extra_rate`.
pub data Easing { waits_at: List<Move>, extra_rate: F64 }

pub fn Easing.new(take moves: List<Move>, load: Load) -> Easing {
  claim every move in result.waits_at {
    any each in old moves { each.door == move.door }
  }

  is_waiting = must_wait(moves, load)

  // A part that waits keeps more, since the rise in its rates is put off.
  divisor = if is_waiting { load.divisor - rise_out(moves) } else { load.divisor }
  extra_rate = rate_to_lose(energy_to_lose(moves, load.held), Load { ..load, divisor })

  if is_waiting { moves.retain(move => move.widens()) } else { moves.clear() }
  Easing { waits_at: moves, extra_rate }
}

pub fn Easing.is_needed(self) -> Bool { not @waits_at.is_empty() or @extra_rate > 0.0 }

// Returns the rate out by a junction that would otherwise have `rate`.
pub fn Easing.rate_by(self, junction: Size, rate: Rate) -> Rate {
  claim if rate == 0.0 { result == 0.0 }

  move = @waits_at.first_where(each => each.door == junction) else return rate
  if move.rate_before < rate { move.rate_before } else { rate }
}

// **Waiting.** A wider door lets more out at once, but what it brings in takes a tick, so a part
// that stands to gain would first dip. Such a part lets no more out than before, until the gain has
// arrived. Its gain is what the wider doors will bring in, less what they would let out.
//
// They can't all wait for ever. What a wider door lets out of one part is just what it brings to
// another, so each flow counts once as a gain and once against one, and the gains add up to 0.
// Counting a new noise, below, only lowers them. So some part that's behind has no gain, and goes
// first. Its neighbors then have that much less to wait for.
fn must_wait(moves: [Move], load: Load) -> Bool {
  var more_in = 0.0
  for move in moves {
    if move.more_in is some(more) and more > 0.0 { more_in += more }
  }

  // A noise that starts in this tick counts too, or a trace beyond the door could hold it back.
  more_out = rise_out(moves) * max(load.held, load.due / load.divisor)
  more_in > more_out
}

fn Move.widens(self) -> Bool { @is_behind and @rate_now > @rate_before }

// Returns how much the doors that widen add to the rate out of the part.
fn rise_out(moves: [Move]) -> F64 {
  var rise = 0.0
  for move in moves {
    if move.widens() { rise += move.rate_now - move.rate_before }
  }

  rise
}

// **Losing.** A narrower door lets less out at once, but what's already crossing still arrives, so
// the part would first swell. Instead it loses as much as the doors would have let back out. It
// never loses more than the extra that's crossing.
fn energy_to_lose(moves: [Move], held: F64) -> F64 {
  var still_crossing = 0.0, fall_out = 0.0
  for move in moves {
    more_in = move.more_in else continue
    if more_in < 0.0 { still_crossing -= more_in }
    if move.rate_now < move.rate_before { fall_out += move.rate_before - move.rate_now }
  }

  min(still_crossing, fall_out * held)
}

// Returns the extra rate of absorbing that costs the part `lost` attojoules. Absorbing takes the
// same fraction from each path, and leaves the ranking its count of what arrived. The part should
// keep and pass on what it would if only `due - lost` were due, so
//
//     due / (divisor + extra) = (due - lost) / divisor
//                       extra = divisor * lost / (due - lost)
fn rate_to_lose(lost: F64, load: Load) -> F64 {
  if lost == 0.0 { return 0.0 }

  // Rounding may have left less crossing than the rates say, and none of what's held is lost.
  load.divisor * lost / max(load.due - lost, load.held)
}
