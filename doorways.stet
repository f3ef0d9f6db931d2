// Eases the ticks just after a door moves. `sounds` and `emissions` are by source and then by band.
//
// Energy takes a tick to cross a junction. So just after a move, it would arrive by the door as it
// was and leave by the door as it is, and the quieter side would jump the wrong way.

import ./meter
import ./network { Easing, Network, loss_factor }
import ./plan { Energy, Plan }
import ./sound { Sound, all_fit }

// One side of a door, in one band.
data Side { door: Size, band: Size, part: Size }

// A side is `behind` if what last left it went by the door's other position.
pub type Doorways { behind: Set<Side> = Set() }

// How far some doors have moved, for one part. `inward` is the change in the attojoules that they
// bring in a tick, and `rate_out` is the change in the rate at which they let the part's own out.
data Change { inward: F64 = 0.0, rate_out: F64 = 0.0 }

pub spec fn Doorways.fits(self, plan: Plan) -> Bool {
  every side in @behind {
    side.door < plan.junctions.size and side.band < plan.bands.size
  }
}

pub spec fn Doorways.are_still(self) -> Bool { @behind.is_empty() }

pub fn Doorways.new() -> Doorways { Doorways {} }

// Notes that a door has changed its position. A second move before the next tick undoes the first.
pub fn Doorways.note_move(edit self, plan: Plan, door: Size) {
  proved require plan.is_valid() and @fits(plan) and door < plan.junctions.size
  claim @fits(plan)

  junction = plan.junctions[door]
  for band in 0..plan.bands.size {
    for part in [junction.from, junction.to] {
      side = Side { door, band, part }
      if not @behind.swap_remove(side) { @behind.add(side) }
    }
  }
}

// Moves on by a tick, and returns the network to run it with, or none if `network` will do. Only a
// tick that has sound at a door that has moved pays for the copy.
pub fn Doorways.ease(
  edit self,
  plan: Plan,
  network: Network,
  sounds: [List<Sound>],
  emissions: [List<Energy>],
) -> Network? {
  proved require plan.is_valid() and network.follows(plan) and @fits(plan)
  proved require emissions.size == sounds.size and every source, bands in sounds {
    all_fit(bands, network) and emissions[source].size == bands.size
  }

  claim @fits(plan)
  claim if result is some(eased) { eased.follows(plan) and eased.is_laid_out_as(network) }
  claim if (old self).are_still() { result is none and @are_still() }

  if @behind.is_empty() { return none }

  var places = Set<(Size, Size)>()
  for side in @behind {
    junction = plan.junctions[side.door]
    for part in [junction.from, junction.to] { places.add((side.band, part)) }
  }

  var eased: Network? = none, still_behind = Set<Side>()
  for (band, part) in places {
    easing = @easing_for(plan, network, sounds, emissions, band, part)
    if easing == Easing {} { continue }

    for door in easing.waits_at { still_behind.add(Side { door, band, part }) }
    var so_far = eased.take() else network
    so_far.ease(plan, band, part, easing)
    eased = so_far
  }

  @behind = still_behind
  eased
}

// Where doors widen, a part that stands to gain waits for that to arrive before it lets more out.
// The gains add up to 0, so some part always goes first. Where doors narrow, as much of what's
// still crossing into a part is lost as the part would have sent back.
fn Doorways.easing_for(
  self,
  plan: Plan,
  network: Network,
  sounds: [List<Sound>],
  emissions: [List<Energy>],
  band: Size,
  part: Size,
) -> Easing {
  proved require plan.is_valid() and network.follows(plan)
  proved require band < plan.bands.size and part < plan.parts.size
  proved require emissions.size == sounds.size and every source, bands in sounds {
    all_fit(bands, network) and emissions[source].size == bands.size
  }

  claim every door in result.waits_at { door < plan.junctions.size }

  held = F64(meter.held_in(sounds, part, band))
  var widened = Change {}, narrowed = Change {}, widening = List<Size>()
  var all_rates = 1.0 + plan.rate(band, plan.parts[part].losses[band])
  for outlet in network.outlets[part] {
    door = outlet.junction
    (rate_out, more_out) = rate_and_rise(plan, network, door, part, band)
    all_rates += rate_out
    if more_out > 0.0 and @behind.has(Side { door, band, part }) {
      widened.rate_out += more_out
      widening.push(door)
    }

    if not @behind.has(Side { door, band, part: outlet.to }) { continue }
    beyond = F64(meter.held_in(sounds, outlet.to, band))
    (_, more_in) = rate_and_rise(plan, network, door, outlet.to, band)
    widened.inward += max(more_in, 0.0) * beyond
    narrowed.inward += max(-more_in, 0.0) * beyond
    narrowed.rate_out += max(-more_out, 0.0)
  }

  // A noise that starts in this tick counts too, or a trace beyond the door could hold it back.
  due = energy_due(sounds, emissions, band, part)
  var easing = Easing {}
  if widened.inward > widened.rate_out * max(held, due / all_rates) {
    easing.waits_at = widening
    all_rates -= widened.rate_out
  }

  // Rounding may have left less crossing than the rates say, and none of what's held is lost.
  lost = min(narrowed.inward, narrowed.rate_out * held)
  if lost > 0.0 { easing.extra_rate = all_rates * lost / max(due - lost, held) }
  easing
}

// Returns the rate out of a part by a junction, and how much higher that is than with the door in
// its other position.
fn rate_and_rise(
  plan: Plan,
  network: Network,
  door: Size,
  leaving: Size,
  band: Size,
) -> (F64, F64) {
  proved require plan.is_valid() and network.follows(plan)
  proved require door < plan.junctions.size and band < plan.bands.size

  junction = plan.junctions[door]
  is_open = network.is_open[door]
  rate = plan.rate(band, loss_factor(junction, is_open, leaving, band))
  (rate, rate - plan.rate(band, loss_factor(junction, not is_open, leaving, band)))
}

// Returns the attojoules that a part has to share out in the next tick.
fn energy_due(sounds: [List<Sound>], emissions: [List<Energy>], band: Size, part: Size) -> F64 {
  proved require emissions.size == sounds.size and every source, bands in sounds {
    band < bands.size and band < emissions[source].size and bands[band].has_part(part)
  }

  var total = F64(meter.held_in(sounds, part, band))
  for source, bands in sounds {
    if bands[band].part == part { total += F64(emissions[source][band]) }
    for field in bands[band].routes { total += F64(field.cells[part].arriving) }
  }

  total
}
