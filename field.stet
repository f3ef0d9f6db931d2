// Spreads energy of one band and one tag through the building.

import ./network { Network, Split, share_of }
import ./plan { Energy, Tally }

// `held` is in the part. `arriving` crossed a junction in the last tick, and lands in the next.
// `delivered` is all that has landed.
pub data Cell { held: Energy = 0, arriving: Energy = 0, delivered: Tally = 0 }

// Has a cell for each part. `total` is the energy in all of them.
pub type Field { pub readonly cells: List<Cell>, pub readonly total: Energy = 0 }
  claim @total == energy_in(@cells)

spec fn energy_in(cells: [Cell]) -> Int { cells.sum(cell => cell.held + cell.arriving) }

// Says whether the parts in `zone` hold nothing, have nothing on its way, and have had nothing.
pub spec fn is_untouched(cells: [Cell], zone: Set<Int>) -> Bool {
  every part, cell in cells { not zone.has(part) or cell == Cell {} }
}

spec fn keeps_out(network: Network, band: Int, before: [Cell], after: [Cell]) -> Bool {
  every zone: Set<Int> {
    if network.seals(band, zone) and is_untouched(before, zone) { is_untouched(after, zone) }
  }
}

// Says whether each part's tally has grown by just what was on its way there.
pub spec fn counts_arrivals(before: [Cell], after: [Cell]) -> Bool {
  after.size == before.size
    and every part, cell in before { after[part].delivered == cell.delivered + cell.arriving }
}

// Says whether each part holds its share of what it had and what was on its way, and so of nothing
// that its tally left out.
pub spec fn holds_arrivals(before: [Cell], after: [Cell], splits: [Split]) -> Bool {
  after.size == before.size and splits.size == before.size and every part, cell in before {
    after[part].held == splits[part].keeps(cell.held + cell.arriving)
  }
}

// Returns what the first `done` parts pass to the part `to` in a tick that starts from `cells`.
pub spec fn passed_to(cells: [Cell], network: Network, band: Int, to: Int, done: Int) -> Int {
  if not (0 < done <= cells.size
      and cells.size == network.outlets.size
      and 0 <= band < network.splits.size) {
    return 0
  }

  from = done - 1
  outlets = network.outlets[from]
  passed_to(cells, network, band, to, from) + network.splits[band][from].passes_to(
    cells[from].held + cells[from].arriving,
    outlets,
    to,
    outlets.size,
  )
}

pub spec fn is_cleared(before: [Cell], after: [Cell]) -> Bool {
  after.size == before.size
    and every part, cell in before { after[part] == Cell { ..cell, delivered: 0 } }
}

pub fn Field.new(parts: Size) -> Field {
  claim result.cells.size == parts and result.total == 0
  claim every cell in result.cells { cell == Cell {} }
  claim every zone: Set<Int> { is_untouched(result.cells, zone) }

  Field { cells: List.filled(parts, Cell {}) }
}

pub spec fn Field.held(self, part: Int) -> Int {
  if 0 <= part < @cells.size { @cells[part].held } else { 0 }
}

pub fn Field.held_in(self, part: Size) -> Energy {
  proved require part < @cells.size
  claim result == @held(part) and result <= @total

  @cells[part].held
}

// Puts energy on its way to a part.
pub fn Field.send(edit self, part: Size, energy: Energy) {
  proved require part < @cells.size and @total + energy <= Int.max_value()
  claim @total == old @total + energy
  claim @cells.size == old @cells.size and every index, cell in old @cells {
    @cells[index]
      == Cell { ..cell, arriving: cell.arriving + if index == part { energy } else { 0 } }
  }

  claim every zone: Set<Int> {
    if is_untouched(old @cells, zone) and (energy == 0 or not zone.has(part)) {
      is_untouched(@cells, zone)
    }
  }

  @cells[part].arriving += energy
  @total += energy
}

pub fn Field.step(edit self, network: Network, band: Size) {
  proved require @cells.size == network.outlets.size and band < network.splits.size
  claim @total <= old @total
  claim keeps_out(network, band, old @cells, @cells)
  claim counts_arrivals(old @cells, @cells)
  claim holds_arrivals(old @cells, @cells, network.splits[band])
  claim every part, cell in @cells {
    cell.arriving == passed_to(old @cells, network, band, part, @cells.size)
  }

  if @total == 0 { return }

  land(edit @cells)

  // Landing moves nothing between parts, so it doesn't change what they pass on.
  prove every part in 0..@cells.size {
    passed_to(@cells, network, band, part, @cells.size)
      == passed_to(old @cells, network, band, part, @cells.size)
  }

  @total -= spread(edit @cells, network, band)
}

pub fn Field.clear_tallies(edit self) {
  claim @total == old @total
  claim is_cleared(old @cells, @cells)
  claim every zone: Set<Int> {
    if is_untouched(old @cells, zone) { is_untouched(@cells, zone) }
  }

  for edit cell in @cells { cell.delivered = 0 }
}

// Everything lands before anything leaves, so energy crosses one junction a tick in whatever order
// the parts are listed.
fn land(edit cells: [Cell]) {
  proved require energy_in(cells) <= Int.max_value()
  claim energy_in(cells) == energy_in(old cells)
  claim counts_arrivals(old cells, cells)
  claim every part, cell in old cells {
    cells[part].held == cell.held + cell.arriving and cells[part].arriving == 0
  }

  claim every zone: Set<Int> {
    if is_untouched(old cells, zone) { is_untouched(cells, zone) }
  }

  for edit cell in cells {
    cell.held += cell.arriving
    cell.delivered += cell.arriving
    cell.arriving = 0
  }
}

// Returns the energy that the parts absorbed.
fn spread(edit cells: [Cell], network: Network, band: Size) -> Energy {
  proved require cells.size == network.outlets.size and band < network.splits.size
  proved require energy_in(cells) <= Int.max_value() and every cell in cells { cell.arriving == 0 }
  claim energy_in(cells) + result == energy_in(old cells)
  claim keeps_out(network, band, old cells, cells)
  claim every part, cell in cells { cell.delivered == (old cells)[part].delivered }
  claim every part, cell in cells {
    cell.held == network.splits[band][part].keeps((old cells)[part].held)
  }

  claim every part, cell in cells {
    cell.arriving == passed_to(old cells, network, band, part, cells.size)
  }

  var absorbed = 0
  for part, split in network.splits[band] {
    // Every attojoule is in a cell or has been absorbed.
    invariant energy_in(cells) + absorbed == energy_in(old cells)
    invariant has_kept(old cells, cells, network.splits[band], part)
    invariant every to, cell in cells {
      cell.arriving == passed_to(old cells, network, band, to, part)
    }

    var left = cells[part].held
    if left == 0 { continue }  // In a large building, most parts are out of earshot.

    for index, outlet in network.outlets[part] {
      invariant energy_in(cells) - cells[part].held + left + absorbed == energy_in(old cells)
      invariant keeps_out(network, band, old cells, cells)
      invariant has_kept(old cells, cells, network.splits[band], part)
      invariant left == split.left_after((old cells)[part].held, index)
      invariant every to, cell in cells {
        cell.arriving
          == passed_to(old cells, network, band, to, part)
            + split.passes_to((old cells)[part].held, network.outlets[part], to, index)
      }

      moved = share_of(left, split.shares[index])
      left -= moved
      prove cells[outlet.to].arriving + cells[part].held <= energy_in(cells) by {
        two_at_most_all(cells, part, outlet.to)
      }

      cells[outlet.to].arriving += moved
    }

    kept = share_of(left, split.kept)
    cells[part].held = kept
    absorbed += left - kept
  }

  absorbed
}

// Says whether the first `done` parts hold their shares, and the rest hold what they did.
spec fn has_kept(before: [Cell], after: [Cell], splits: [Split], done: Int) -> Bool {
  after.size == before.size and splits.size == before.size and every part, cell in before {
    after[part].held == if part < done { splits[part].keeps(cell.held) } else { cell.held }
  }
}

proof fn two_at_most_all(cells: [Cell], from: Int, to: Int) {
  require 0 <= from < cells.size, 0 <= to < cells.size
  claim cells[from].held + cells[to].arriving <= energy_in(cells)
}
