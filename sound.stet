// The energy that one source has put into one band, tagged by the first junction that it crossed.

import ./field { Field }
import ./network { Network, share_of }
import ./plan { Energy }

// `direct` has never left the source's `part`. The rest is in `routes`, which has a field for each
// of that part's outlets. Energy stays in its field for good, even if it comes back.
pub type Sound {
  pub readonly part: Size,
  pub readonly direct: Energy = 0,
  pub readonly routes: List<Field>,
}

pub fn Sound.new(network: Network, part: Size) -> Sound {
  routes = List.filled(network.outlets[part].size, Field.new(network.outlets.size))
  Sound { part, routes }
}

pub fn Sound.total(self) -> Energy { @direct + @routes.sum(field => field.total) }

pub fn Sound.held_in(self, part: Size) -> Energy {
  crossed = @routes.sum(field => field.cells[part].held)
  if part == @part { crossed + @direct } else { crossed }
}

// Runs a tick in which the source gives out `emitted`.
pub fn Sound.step(edit self, network: Network, band: Size, emitted: Energy) {
  split = network.splits[band][@part]
  var left = @direct + emitted
  for index, outlet in network.outlets[@part] {
    moved = share_of(left, split.shares[index])
    left -= moved
    @routes[index].step(network, band)
    @routes[index].send(outlet.to, moved)
  }

  @direct = share_of(left, split.kept)
}
