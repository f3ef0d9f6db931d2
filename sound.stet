// The energy that one source has put into one band, tagged by the first junction that it crossed.

import ./field { Field, is_untouched }
import ./network { Network, share_of }
import ./plan { Energy, Tally }

// `direct` has never left the source's `part`. The rest is in `routes`, which has a field for each
// of that part's outlets. Energy stays in its field for good, even if it comes back. `emitted` is
// all that the source has given out.
pub type Sound {
  pub readonly part: Size,
  pub readonly direct: Energy = 0,
  pub readonly emitted: Tally = 0,
  pub readonly routes: List<Field>,
}

pub fn Sound.new(network: Network, part: Size) -> Sound {
  claim result.part == part and result.energy() == 0
  claim every zone: Set<Int> { zone.has(part) or result.avoids(zone) }

  routes = List.filled(network.outlets[part].size, Field.new(network.outlets.size))
  Sound { part, routes }
}

pub spec fn Sound.energy(self) -> Int { @direct + @routes.sum(field => field.total) }

// Says whether the source is outside `zone`, and none of its energy has got in.
pub spec fn Sound.avoids(self, zone: Set<Int>) -> Bool {
  not zone.has(@part) and every field in @routes { is_untouched(field.cells, zone) }
}

pub spec fn Sound.respects_seals(self, before: Sound, network: Network, band: Int) -> Bool {
  every zone: Set<Int> {
    if network.seals(band, zone) and before.avoids(zone) { @avoids(zone) }
  }
}

// Returns what has landed in a part, of the energy that first left by one of the source's outlets.
pub spec fn Sound.delivered(self, outlet: Int, part: Int) -> Int {
  if 0 <= outlet < @routes.size and 0 <= part < @routes[outlet].cells.size {
    @routes[outlet].cells[part].delivered
  } else {
    0
  }
}

pub fn Sound.total(self) -> Energy {
  claim result == @energy()

  @direct + @routes.sum(field => field.total)
}

pub fn Sound.held_in(self, part: Size) -> Energy {
  claim every zone: Set<Int> {
    if @avoids(zone) and zone.has(part) { result == 0 }
  }

  crossed = @routes.sum(field => field.cells[part].held)
  if part == @part { crossed + @direct } else { crossed }
}

// Runs a tick in which the source gives out `emitted`.
pub fn Sound.step(edit self, network: Network, band: Size, emitted: Energy) {
  claim @part == old @part and @emitted == old @emitted + emitted
  claim @energy() <= old @energy() + emitted
  claim @respects_seals(old self, network, band)

  split = network.splits[band][@part]
  var left = @direct + emitted
  for index, outlet in network.outlets[@part] {
    invariant left + @routes.sum(field => field.total) <= old @energy() + emitted

    moved = share_of(left, split.shares[index])
    left -= moved
    @routes[index].step(network, band)
    @routes[index].send(outlet.to, moved)
  }

  @direct = share_of(left, split.kept)
  @emitted += emitted
}

pub fn Sound.clear_tallies(edit self) {
  claim @energy() == old @energy() and @emitted == 0
  claim every zone: Set<Int> {
    if (old self).avoids(zone) { @avoids(zone) }
  }

  @emitted = 0
  for edit field in @routes { field.clear_tallies() }
}
