// Works out from a plan what share of each part's energy goes where in a tick.

import ./plan { Energy, Junction, Plan }

// A fraction from 0 to 1, in fixed point.
const share_bits = 62
const whole = 1 << share_bits
pub type Share = Int where 0 <= it <= whole

// Rounds down, so the result is never more than the energy.
pub fn share_of(energy: Energy, share: Share) -> Energy {
  claim result <= energy
  claim if share == 0 { result == 0 }
  claim result * whole <= energy * share < (result + 1) * whole
  claim result == rounded_share(energy, share)

  Int((i128(energy) * share) >> share_bits)
}

// What a loss carries off in a tick, for each 1 that the part keeps.
pub type Rate = F64 where 0.0 <= it < F64.infinity()

// A way out of a part, by a junction to another part.
pub data Outlet { junction: Size, to: Size }

// How a part's energy in one band is divided in a tick. Each outlet takes its share of what the
// outlets before it left, so no set of shares can hand out more than the part holds. The part then
// keeps the share `kept` of what's left, and absorbs the rest.
pub data Split { shares: List<Share>, kept: Share }

// Returns what's left of a part's energy once its first `outlets` outlets have taken their shares.
pub spec fn Split.left_after(self, energy: Int, outlets: Int) -> Int {
  claim if energy >= 0 { 0 <= result <= energy }

  if not 0 < outlets <= @shares.size { return energy }
  left = @left_after(energy, outlets - 1)
  left - rounded_share(left, @shares[outlets - 1])
}

// Returns what leaves by one outlet in a tick, of the energy that a part had.
pub spec fn Split.passes(self, energy: Int, outlet: Int) -> Int {
  claim if energy >= 0 { 0 <= result <= energy }

  if 0 <= outlet < @shares.size {
    rounded_share(@left_after(energy, outlet), @shares[outlet])
  } else {
    0
  }
}

// Returns what leaves for the part `to` by the first `done` of a part's outlets.
pub spec fn Split.passes_to(self, energy: Int, outlets: [Outlet], to: Int, done: Int) -> Int {
  claim if energy == 0 { result == 0 }

  if not 0 < done <= outlets.size { return 0 }
  last = if outlets[done - 1].to == to { @passes(energy, done - 1) } else { 0 }
  @passes_to(energy, outlets, to, done - 1) + last
}

// Returns what a part still holds after a tick, of the energy that it had.
pub spec fn Split.keeps(self, energy: Int) -> Int {
  claim if energy >= 0 { 0 <= result <= energy }

  rounded_share(@left_after(energy, @shares.size), @kept)
}

spec fn rounded_share(energy: Int, share: Share) -> Int {
  claim if energy >= 0 { 0 <= result <= energy }

  energy * share / whole
}

// `is_open` is by junction, `outlets` is by part, and `splits` is by band and then by part.
pub type Network {
  pub readonly is_open: List<Bool>,
  pub readonly outlets: List<List<Outlet>>,
  pub readonly splits: List<List<Split>>,
}
  claim every outlets in @outlets {
    every outlet in outlets { outlet.to < @outlets.size }
  }
  claim every outlets in @outlets { are_in_order(outlets) }
  claim every splits in @splits {
    splits.size == @outlets.size
      and every part, split in splits { split.shares.size == @outlets[part].size }
  }

// Says whether outlets are in the order of their junctions, with none twice.
pub spec fn are_in_order(outlets: [Outlet]) -> Bool {
  every later in 0..outlets.size {
    every earlier in 0..later { outlets[earlier].junction < outlets[later].junction }
  }
}

// Says whether the outlets are just the ends of the plan's junctions, and only have a share where
// those carry.
pub spec fn Network.follows(self, plan: Plan) -> Bool {
  @is_open.size == plan.junctions.size
    and @outlets.size == plan.parts.size
    and @splits.size == plan.bands.size
    and (every part, outlets in @outlets {
      every outlet in outlets { outlet.leaves(plan, part) }
    })
    and has_both_ends(@outlets, plan.junctions, plan.junctions.size)
    and every band, splits in @splits { all_follow(splits, plan, @is_open, band, @outlets) }
}

pub spec fn Network.is_laid_out_as(self, other: Network) -> Bool {
  @is_open == other.is_open and @outlets == other.outlets
}

// Says whether each of the first `done` junctions is an outlet of both its parts.
spec fn has_both_ends(outlets: [List<Outlet>], junctions: [Junction], done: Int) -> Bool {
  every index, junction in junctions {
    index >= done
      or (has_end(outlets, junction.from, index) and has_end(outlets, junction.to, index))
  }
}

spec fn has_end(outlets: [List<Outlet>], part: Int, junction: Int) -> Bool {
  0 <= part < outlets.size and any outlet in outlets[part] { outlet.junction == junction }
}

spec fn all_follow(
  splits: [Split],
  plan: Plan,
  is_open: [Bool],
  band: Int,
  outlets: [List<Outlet>],
) -> Bool {
  splits.size == outlets.size
    and every part, split in splits { split.follows(plan, is_open, band, part, outlets[part]) }
}

spec fn Outlet.leaves(self, plan: Plan, part: Int) -> Bool {
  if @junction >= plan.junctions.size { return false }
  junction = plan.junctions[@junction]
  (part == junction.from and @to == junction.to) or (part == junction.to and @to == junction.from)
}

spec fn Outlet.carries(self, plan: Plan, is_open: [Bool], band: Int, part: Int) -> Bool {
  @junction < plan.junctions.size
    and @junction < is_open.size
    and plan.junctions[@junction].carries(is_open[@junction], band, part, @to)
}

pub spec fn Split.follows(
  self,
  plan: Plan,
  is_open: [Bool],
  band: Int,
  part: Int,
  outlets: [Outlet],
) -> Bool {
  @shares.size == outlets.size and every index, outlet in outlets {
    @shares[index] == 0 or outlet.carries(plan, is_open, band, part)
  }
}

// Says whether every outlet that leads into `zone` from outside has no share of a band.
pub spec fn Network.seals(self, band: Int, zone: Set<Int>) -> Bool {
  0 <= band < @splits.size
    and @splits[band].size == @outlets.size
    and every part, split in @splits[band] { zone.has(part) or split.avoids(@outlets[part], zone) }
}

pub spec fn Split.avoids(self, outlets: [Outlet], zone: Set<Int>) -> Bool {
  @shares.size == outlets.size
    and every index, outlet in outlets { @shares[index] == 0 or not zone.has(outlet.to) }
}

pub proof fn Network.keeps_seals(self, plan: Plan) {
  require @follows(plan)

  claim every band in 0..@splits.size {
    every zone: Set<Int> {
      if plan.seals(@is_open, band, zone) { @seals(band, zone) }
    }
  }
}

pub fn Network.new(plan: Plan) -> Network {
  proved require plan.is_valid()
  claim result.follows(plan)
  claim every is_open in result.is_open { not is_open }

  outlets = outlets_of(plan)
  is_open = List.filled(plan.junctions.size, false)
  splits = List.filled_by(plan.bands.size, band => {
    List.filled_by(outlets.size, part => split_for(plan, is_open, band, part, outlets[part]))
  })

  Network { is_open, outlets, splits }
}

fn outlets_of(plan: Plan) -> List<List<Outlet>> {
  proved require plan.is_valid()
  claim result.size == plan.parts.size and every outlets in result { are_in_order(outlets) }
  claim has_both_ends(result, plan.junctions, plan.junctions.size)
  claim every part, outlets in result {
    every outlet in outlets { outlet.leaves(plan, part) }
  }

  var by_part = List.filled(plan.parts.size, List<Outlet>())
  for index, junction in plan.junctions {
    invariant has_both_ends(by_part, plan.junctions, index)
    invariant every outlets in by_part {
      are_in_order(outlets) and every outlet in outlets { outlet.junction < index }
    }

    by_part[junction.from].push(Outlet { junction: index, to: junction.to })
    by_part[junction.to].push(Outlet { junction: index, to: junction.from })
  }

  by_part
}

pub fn Network.set_door(edit self, plan: Plan, door: Size, is_open: Bool) {
  proved require plan.is_valid() and @follows(plan) and door < plan.junctions.size
  claim @follows(plan) and @outlets == old @outlets
  claim @is_open == (old @is_open).with_item_at(door, is_open)

  @is_open[door] = is_open
  junction = plan.junctions[door]
  for band in 0..@splits.size {
    for_from = split_for(plan, @is_open, band, junction.from, @outlets[junction.from])
    for_to = split_for(plan, @is_open, band, junction.to, @outlets[junction.to])

    @splits[band][junction.from] = for_from
    @splits[band][junction.to] = for_to
  }
}

// Replaces the split that the doors give a part in one band.
pub fn Network.set_split(edit self, plan: Plan, band: Size, part: Size, take split: Split) {
  proved require @follows(plan) and band < plan.bands.size and part < plan.parts.size
  proved require split.follows(plan, @is_open, band, part, @outlets[part])
  claim @follows(plan) and @is_laid_out_as(old self)

  @splits[band][part] = split
}

fn split_for(plan: Plan, is_open: [Bool], band: Size, part: Size, outlets: [Outlet]) -> Split {
  proved require plan.is_valid() and is_open.size == plan.junctions.size
  proved require band < plan.bands.size and part < plan.parts.size
  proved require every outlet in outlets { outlet.leaves(plan, part) }
  claim result.follows(plan, is_open, band, part, outlets)

  Split.new(1.0 + absorption(plan, band, part), outlets, outlet => {
    rate_out(plan, outlet.junction, is_open[outlet.junction], band, part)
  })
}

// A part's energy is split so that for each 1 that stays, each loss carries off its rate. That's
// the implicit Euler step: it's stable, and its steady levels are exact, however long the tick is.
// `kept_and_absorbed` is that 1, plus the rate at which the part absorbs.
pub fn Split.new(
  kept_and_absorbed: F64,
  outlets: [Outlet],
  rate_of: pure fn(Outlet) -> Rate,
) -> Split {
  require kept_and_absorbed >= 1.0

  var remaining = kept_and_absorbed, shares = List<Share>.filled(outlets.size, 0)
  for index, outlet in reverse outlets {
    invariant remaining >= 1.0

    rate = rate_of(outlet)
    if rate == 0.0 { continue }

    shares[index] = share_for(rate, remaining)
    remaining += rate
  }

  Split { shares, kept: to_share(1.0 / kept_and_absorbed) }
}

// Returns the rate at which a part turns its energy to heat, or loses it to the outside.
pub fn absorption(plan: Plan, band: Size, part: Size) -> Rate {
  proved require plan.is_valid() and band < plan.bands.size and part < plan.parts.size

  plan.rate(band, plan.parts[part].losses[band])
}

// Returns the rate out of a part by a junction, as that is when it's open or when it's closed.
pub inline fn rate_out(plan: Plan, junction: Size, is_open: Bool, band: Size, part: Size) -> Rate {
  proved require plan.is_valid() and junction < plan.junctions.size and band < plan.bands.size

  Junction { from, coupling: closed, when_open, .. } = plan.junctions[junction]
  coupling = if is_open and when_open is some(open) { open } else { closed }
  factor = if part == from { coupling.forward[band] } else { coupling.backward[band] }
  if factor == 0.0 { 0.0 } else { plan.rate(band, factor) }
}

// Returns the share that goes to `rate`, when the other rates add up to `others`.
fn share_for(rate: Rate, others: F64) -> Share {
  proved require rate > 0.0 and others >= 1.0

  to_share(rate / (others + rate))
}

fn to_share(fraction: F64) -> Share {
  proved require 0.0 <= fraction <= 1.0

  (fraction * F64(whole)).to_int(0, whole) else never
}
