// The energy that one source has put into one band, tagged by the first junction that it crossed.

import ./field { Cell, Field, counts_arrivals, holds_arrivals, is_cleared, is_untouched, passed_to }
import ./network { Network, share_of }
import ./plan { Energy, Plan, Tally }

// `direct` has never left the source's `part`. The rest is in `routes`, which has a field for each
// of that part's outlets. Energy stays in its field for good, even if it comes back. `emitted` is
// all that the source has given out.
pub type Sound {
  pub readonly part: Size,
  pub readonly direct: Energy = 0,
  pub readonly emitted: Tally = 0,
  pub readonly routes: List<Field>,
}
  claim @direct + @routes.sum(field => field.total) <= Int.max_value()

// Says whether the sound has a route for each outlet of its part, and a cell for each part.
pub spec fn Sound.fits(self, network: Network) -> Bool {
  @part < network.outlets.size
    and @routes.size == network.outlets[@part].size
    and every field in @routes { field.cells.size == network.outlets.size }
}

// Says whether `bands` has a sound for each band, and all come from one part.
pub spec fn all_fit(bands: [Sound], network: Network) -> Bool {
  bands.size == network.splits.size
    and bands.size > 0
    and every sound in bands { sound.fits(network) and sound.part == bands[0].part }
}

// Says whether `sounds` has a sound for each of the plan's sources, and then for each band.
pub spec fn come_from(sounds: [List<Sound>], plan: Plan, network: Network) -> Bool {
  sounds.size == plan.sources.size and every source, bands in sounds {
    all_fit(bands, network) and every sound in bands { sound.part == plan.sources[source].part }
  }
}

pub spec fn Sound.has_part(self, part: Int) -> Bool {
  every field in @routes { part < field.cells.size }
}

pub spec fn Sound.has_room_for(self, emitted: Int) -> Bool {
  @energy() + emitted <= Int.max_value()
}

pub fn Sound.new(network: Network, part: Size) -> Sound {
  proved require part < network.outlets.size
  claim result.fits(network)
  claim result.part == part and result.energy() == 0 and result.has_no_tallies()
  claim every zone: Set<Int> { zone.has(part) or result.avoids(zone) }

  routes = List.filled(network.outlets[part].size, Field.new(network.outlets.size))
  Sound { part, routes }
}

pub spec fn Sound.energy(self) -> Int { @direct + @routes.sum(field => field.total) }

pub spec fn energy_of(bands: [Sound]) -> Int { bands.sum(sound => sound.energy()) }
pub spec fn energy_in(sounds: [List<Sound>]) -> Int { sounds.sum(bands => energy_of(bands)) }

// Says whether the source is outside `zone`, and none of its energy has got in.
pub spec fn Sound.avoids(self, zone: Set<Int>) -> Bool {
  not zone.has(@part) and every field in @routes { is_untouched(field.cells, zone) }
}

// Says whether the source is in another part, and this one has none of its energy and no tally.
pub spec fn Sound.spares(self, part: Int) -> Bool {
  part != @part and every field in @routes {
    0 <= part < field.cells.size and field.cells[part] == Cell {}
  }
}

pub spec fn Sound.held(self, part: Int) -> Int {
  crossed = @routes.sum(field => field.held(part))
  if part == @part { crossed + @direct } else { crossed }
}

pub spec fn Sound.respects_seals(self, before: Sound, network: Network, band: Int) -> Bool {
  every zone: Set<Int> {
    if network.seals(band, zone) and before.avoids(zone) { @avoids(zone) }
  }
}

// Returns what has landed in a part, of the energy that first left by one of the source's outlets.
pub spec fn Sound.delivered(self, outlet: Int, part: Int) -> Tally {
  if 0 <= outlet < @routes.size and 0 <= part < @routes[outlet].cells.size {
    @routes[outlet].cells[part].delivered
  } else {
    0
  }
}

// Says whether it's `before` a tick later, if the source gave out `emitted` in that tick.
pub spec fn Sound.has_stepped(
  self,
  before: Sound,
  network: Network,
  band: Int,
  emitted: Int,
) -> Bool {
  @tallies_arrivals(before, network, band, emitted)
    and @keeps_tags(before, network, band, emitted)
    and @energy() <= before.energy() + emitted
}

// Says whether, in the tick since `before`, the tallies grew by just the energy that entered each
// part: `emitted` from the source, and what was on its way in each route.
spec fn Sound.tallies_arrivals(
  self,
  before: Sound,
  network: Network,
  band: Int,
  emitted: Int,
) -> Bool {
  0 <= band < network.splits.size
    and @emitted == before.emitted + emitted
    and @routes.size == before.routes.size
    and every index, field in @routes {
      counts_arrivals(before.routes[index].cells, field.cells)
        and holds_arrivals(before.routes[index].cells, field.cells, network.splits[band])
    }
}

// Says whether, in the tick since `before`, energy changed its tag only by leaving the source's
// part for the first time, when it took the tag of the outlet that it left by.
spec fn Sound.keeps_tags(self, before: Sound, network: Network, band: Int, emitted: Int) -> Bool {
  if not (before.fits(network) and 0 <= band < network.splits.size) { return false }
  split = network.splits[band][before.part]
  untagged = before.direct + emitted

  @part == before.part
    and @direct == split.keeps(untagged)
    and @routes.size == before.routes.size
    and every index, outlet in network.outlets[@part] {
      is_fed(
        before.routes[index],
        @routes[index],
        network,
        band,
        outlet.to,
        split.passes(untagged, index),
      )
    }
}

// Says whether all that's on its way in a route came from its own cells, but for `crossing`, which
// is on its way to the part `entry`.
spec fn is_fed(
  before: Field,
  after: Field,
  network: Network,
  band: Int,
  entry: Int,
  crossing: Int,
) -> Bool {
  after.total <= before.total + crossing and every part, cell in after.cells {
    cell.arriving
      == passed_to(before.cells, network, band, part, before.cells.size)
        + if part == entry { crossing } else { 0 }
  }
}

pub spec fn Sound.has_no_tallies(self) -> Bool {
  @emitted == 0 and every field in @routes {
    every cell in field.cells { cell.delivered == 0 }
  }
}

// Says whether it has the same energy as `before` in each place, and no tallies.
pub spec fn Sound.is_cleared_from(self, before: Sound) -> Bool {
  @has_no_tallies()
    and @part == before.part
    and @direct == before.direct
    and @routes.size == before.routes.size
    and every index, field in @routes { is_cleared(before.routes[index].cells, field.cells) }
}

pub fn Sound.total(self) -> Energy {
  claim result == @energy()

  var total = @direct
  for field in @routes { total += field.total }

  total
}

pub fn Sound.held_in(self, part: Size) -> Energy {
  proved require @has_part(part)
  claim result == @held(part)
  claim if @spares(part) { result == 0 }

  var held = if part == @part { @direct } else { 0 }
  for index, field in @routes {
    // The sum fits, so `meter.loudness` is known to return, and a gauge can be proved to match it.
    invariant held <= @direct + @routes[..index].sum(each => each.total)

    held += field.held_in(part)
  }

  held
}

// Runs a tick in which the source gives out `emitted`.
pub fn Sound.step(edit self, network: Network, band: Size, emitted: Energy) {
  proved require @fits(network) and band < network.splits.size and @has_room_for(emitted)
  claim @fits(network)
  claim @tallies_arrivals(old self, network, band, emitted)
  claim @keeps_tags(old self, network, band, emitted)
  claim @energy() <= old @energy() + emitted
  claim @respects_seals(old self, network, band)

  split = network.splits[band][@part]
  var left = @direct + emitted
  for index, outlet in network.outlets[@part] {
    invariant left + @routes.sum(field => field.total) <= old @energy() + emitted
    invariant left == split.left_after(old @direct + emitted, index)

    moved = share_of(left, split.shares[index])
    left -= moved
    @routes[index].step(network, band)
    @routes[index].send(outlet.to, moved)
  }

  @direct = share_of(left, split.kept)
  @emitted += emitted
}

pub fn Sound.clear_tallies(edit self) {
  claim @is_cleared_from(old self) and @energy() == old @energy()
  claim every zone: Set<Int> {
    if (old self).avoids(zone) { @avoids(zone) }
  }

  @emitted = 0
  for edit field in @routes { field.clear_tallies() }
}
