// Spreads energy of one band and one tag through the building.

import ./network { Network, share_of }
import ./plan { Energy, Tally }

// `held` is in the part. `arriving` crossed a junction in the last tick, and lands in the next.
// `delivered` is all that has landed.
pub data Cell { held: Energy = 0, arriving: Energy = 0, delivered: Tally = 0 }

// Has a cell for each part. `total` is the energy in all of them.
pub type Field { pub readonly cells: List<Cell>, pub readonly total: Energy = 0 }
  claim @total == energy_in(@cells)

spec fn energy_in(cells: [Cell]) -> Int { cells.sum(cell => cell.held + cell.arriving) }

pub fn Field.new(parts: Size) -> Field { Field { cells: List.filled(parts, Cell {}) } }

// Puts energy on its way to a part.
pub fn Field.send(edit self, part: Size, energy: Energy) {
  claim @total == old @total + energy

  @cells[part].arriving += energy
  @total += energy
}

pub fn Field.step(edit self, network: Network, band: Size) {
  claim @total <= old @total

  if @total == 0 { return }
  land(edit @cells)
  @total -= spread(edit @cells, network, band)
}

pub fn Field.clear_tallies(edit self) {
  claim @total == old @total

  for edit cell in @cells { cell.delivered = 0 }
}

// Everything lands before anything leaves, so energy crosses one junction a tick in whatever order
// the parts are listed.
fn land(edit cells: [Cell]) {
  claim energy_in(cells) == energy_in(old cells)

  for edit cell in cells {
    cell.held += cell.arriving
    cell.delivered += cell.arriving
    cell.arriving = 0
  }
}

// Returns the energy that the parts absorbed.
fn spread(edit cells: [Cell], network: Network, band: Size) -> Energy {
  claim energy_in(cells) + result == energy_in(old cells)

  var absorbed = 0
  for part, split in network.splits[band] {
    invariant energy_in(cells) + absorbed == energy_in(old cells)

    var left = cells[part].held
    if left == 0 { continue }  // In a large building, most parts are out of earshot.

    for index, outlet in network.outlets[part] {
      invariant energy_in(cells) - cells[part].held + left + absorbed == energy_in(old cells)

      moved = share_of(left, split.shares[index])
      left -= moved
      cells[outlet.to].arriving += moved
    }

    kept = share_of(left, split.kept)
    cells[part].held = kept
    absorbed += left - kept
  }

  absorbed
}
