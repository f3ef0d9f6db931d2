// Keeps track of the doors that have just moved, and applies easing.stet's rules to the parts
// beside them. `sounds` and `emissions` are by source and then by band.

import ./easing { Easing, Load, Move }
import ./meter
import ./network { Network, Outlet, Split, absorption, rate_out }
import ./plan { Energy, Plan }
import ./sound { Sound, all_fit }

// One side of a door, in one band.
data Side { door: Size, band: Size, part: Size }

// A side is `behind` if what last left it went by the door's other position.
pub type Doorways { behind: Set<Side> = Set() }

pub spec fn Doorways.fits(self, plan: Plan) -> Bool {
  every side in @behind { side.fits(plan) }
}

spec fn Side.fits(self, plan: Plan) -> Bool {
  @door < plan.junctions.size and @band < plan.bands.size
}

pub spec fn Doorways.are_still(self) -> Bool { @behind.is_empty() }

pub fn Doorways.new() -> Doorways { Doorways {} }

// Notes that a door has changed its position. A second move before the next tick undoes the first.
pub fn Doorways.note_move(edit self, plan: Plan, door: Size) {
  proved require plan.is_valid() and @fits(plan) and door < plan.junctions.size
  claim @fits(plan)

  junction = plan.junctions[door]
  for band in 0..plan.bands.size {
    for part in [junction.from, junction.to] {
      side = Side { door, band, part }
      if not @behind.swap_remove(side) { @behind.add(side) }
    }
  }
}

// Moves on by a tick, and returns the network to run it with, or none if `network` will do. Only a
// tick that has sound at a door that has moved pays for the copy.
pub fn Doorways.ease(
  edit self,
  plan: Plan,
  network: Network,
  sounds: [List<Sound>],
  emissions: [List<Energy>],
) -> Network? {
  proved require plan.is_valid() and network.follows(plan) and @fits(plan)
  proved require emissions.size == sounds.size and every source, bands in sounds {
    all_fit(bands, network) and emissions[source].size == bands.size
  }

  claim @fits(plan)
  claim if result is some(eased) { eased.follows(plan) and eased.is_laid_out_as(network) }
  claim if (old self).are_still() { result is none and @are_still() }

  if @behind.is_empty() { return none }

  var eased: Network? = none, still_behind = List<Side>()
  for (band, part) in @places(plan) {
    invariant every side in still_behind { side.fits(plan) }

    moves = @moves_at(plan, network, sounds, band, part)
    easing = Easing.new(moves, load_of(plan, network, sounds, emissions, band, part))
    if not easing.is_needed() { continue }

    for move in easing.waits_at { still_behind.push(Side { door: move.door, band, part }) }
    var so_far = eased.take() else network
    so_far.set_split(plan, band, part, eased_split(plan, network, band, part, easing))
    eased = so_far
  }

  // The set keeps its memory, since making it again would slow a door that moves often.
  @behind.clear()
  @behind.extend(still_behind)
  eased
}

// Returns each band and part that's at either end of a door with a side behind.
inline fn Doorways.places(self, plan: Plan) -> Set<(Size, Size)> {
  proved require plan.is_valid() and @fits(plan)
  claim every (band, part) in result { band < plan.bands.size and part < plan.parts.size }

  var places = Set<(Size, Size)>()
  for side in @behind {
    junction = plan.junctions[side.door]
    places.add((side.band, junction.from))
    places.add((side.band, junction.to))
  }

  places
}

// Returns each of a part's doors that has a side behind.
fn Doorways.moves_at(
  self,
  plan: Plan,
  network: Network,
  sounds: [List<Sound>],
  band: Size,
  part: Size,
) -> List<Move> {
  proved require plan.is_valid() and network.follows(plan)
  proved require band < plan.bands.size and part < plan.parts.size
  proved require every bands in sounds { all_fit(bands, network) }
  claim every move in result { move.door < plan.junctions.size }

  var moves = List<Move>()
  for Outlet { junction: door, to: beyond } in network.outlets[part] {
    if plan.junctions[door].when_open is none { continue }

    is_open = network.is_open[door]
    var more_in: F64? = none
    if @behind.has(Side { door, band, part: beyond }) {
      rise_in = rate_out(plan, door, is_open, band, beyond)
        - rate_out(plan, door, not is_open, band, beyond)
      more_in = rise_in * F64(meter.held_in(sounds, beyond, band))
    }

    is_behind = @behind.has(Side { door, band, part })
    if not is_behind and more_in is none { continue }

    rate_now = rate_out(plan, door, is_open, band, part)
    rate_before = rate_out(plan, door, not is_open, band, part)
    moves.push(Move { door, rate_now, rate_before, is_behind, more_in })
  }

  moves
}

fn load_of(
  plan: Plan,
  network: Network,
  sounds: [List<Sound>],
  emissions: [List<Energy>],
  band: Size,
  part: Size,
) -> Load {
  proved require plan.is_valid() and network.follows(plan)
  proved require band < plan.bands.size and part < plan.parts.size
  proved require emissions.size == sounds.size and every source, bands in sounds {
    all_fit(bands, network) and emissions[source].size == bands.size
  }

  held = F64(meter.held_in(sounds, part, band))
  var due = held
  for source, bands in sounds {
    if bands[band].part == part { due += F64(emissions[source][band]) }
    for field in bands[band].routes { due += F64(field.cells[part].arriving) }
  }

  var divisor = 1.0 + absorption(plan, band, part)
  for Outlet { junction, .. } in network.outlets[part] {
    divisor += rate_out(plan, junction, network.is_open[junction], band, part)
  }

  Load { held, due, divisor }
}

fn eased_split(plan: Plan, network: Network, band: Size, part: Size, easing: Easing) -> Split {
  proved require plan.is_valid() and network.follows(plan)
  proved require band < plan.bands.size and part < plan.parts.size
  claim result.follows(plan, network.is_open, band, part, network.outlets[part])

  var kept_and_absorbed = 1.0 + absorption(plan, band, part)
  if easing.extra_rate > 0.0 { kept_and_absorbed += easing.extra_rate }
  Split.new(kept_and_absorbed, network.outlets[part], (Outlet { junction, .. }) => {
    easing.rate_by(junction, rate_out(plan, junction, network.is_open[junction], band, part))
  })
}
