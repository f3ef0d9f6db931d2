// The energy that one source has put into one band, tagged by the first junction that it crossed.

import ./field { Field }
import ./network { Network, share_of }
import ./plan { Energy, Tally }

// `direct` has never left the source's `part`. The rest is in `routes`, which has a field for each
// of that part's outlets. Energy stays in its field for good, even if it comes back. `emitted` is
// all that the source has given out.
pub type Sound {
  pub readonly part: Size,
  pub readonly direct: Energy = 0,
  pub readonly emitted: Tally = 0,
  pub readonly routes: List<Field>,
}

pub fn Sound.new(network: Network, part: Size) -> Sound {
  routes = List.filled(network.outlets[part].size, Field.new(network.outlets.size))
  Sound { part, routes }
}

pub spec fn Sound.energy(self) -> Int { @direct + @routes.sum(field => field.total) }

pub fn Sound.total(self) -> Energy {
  claim result == @energy()

  @direct + @routes.sum(field => field.total)
}

pub fn Sound.held_in(self, part: Size) -> Energy {
  crossed = @routes.sum(field => field.cells[part].held)
  if part == @part { crossed + @direct } else { crossed }
}

// Runs a tick in which the source gives out `emitted`.
pub fn Sound.step(edit self, network: Network, band: Size, emitted: Energy) {
  claim @energy() <= old @energy() + emitted

  split = network.splits[band][@part]
  var left = @direct + emitted
  for index, outlet in network.outlets[@part] {
    invariant left + @routes.sum(field => field.total) <= old @energy() + emitted

    moved = share_of(left, split.shares[index])
    left -= moved
    @routes[index].step(network, band)
    @routes[index].send(outlet.to, moved)
  }

  @direct = share_of(left, split.kept)
  @emitted += emitted
}

pub fn Sound.clear_tallies(edit self) {
  claim @energy() == old @energy()

  @emitted = 0
  for edit field in @routes { field.clear_tallies() }
}
