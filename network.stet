// The building as one band sees it: what share of each part's energy goes where in a tick.

import ./plan { Energy, Junction, Plan }

// A fraction from 0 to 1, in fixed point.
const share_bits = 62
const whole = 1 << share_bits
pub type Share = Int where 0 <= it <= whole

// Rounds down, so the result is never more than the energy.
pub fn share_of(energy: Energy, share: Share) -> Energy {
  Int((i128(energy) * share) >> share_bits)
}

// A way out of a part. It takes its share of what the outlets before it left, so no set of shares
// can hand out more than the part holds.
pub data Outlet { junction: Size, to: Size, share: Share = 0 }

// After the outlets, a part keeps the share `kept` of what's left, and absorbs the rest.
pub data Node { outlets: List<Outlet> = [], kept: Share = whole }

// Has a node for each part of the plan.
pub type Network { pub readonly nodes: List<Node> }

// The plan must have passed its check.
pub fn Network.new(plan: Plan, band: Size) -> Network {
  var nodes = List.filled(plan.parts.size, Node {})
  for index, junction in plan.junctions {
    nodes[junction.from].outlets.push(Outlet { junction: index, to: junction.to })
    nodes[junction.to].outlets.push(Outlet { junction: index, to: junction.from })
  }

  for part in 0..nodes.size { nodes[part].set_shares(plan, band, part) }
  Network { nodes }
}

// A part's energy is split so that for each 1 that stays, each loss carries off its rate. That's
// the implicit Euler step: it's stable, and its steady levels are exact, however long the tick is.
fn Node.set_shares(edit self, plan: Plan, band: Size, part: Size) {
  var remaining = 1.0 + plan.rate(band, plan.parts[part].losses[band])
  @kept = to_share(1.0 / remaining)

  for index in reverse 0..@outlets.size {
    junction = plan.junctions[@outlets[index].junction]
    rate = plan.rate(band, loss_factor(junction, part, band))
    remaining += rate
    @outlets[index].share = to_share(rate / remaining)
  }
}

fn loss_factor(junction: Junction, leaving: Size, band: Size) -> F64 {
  coupling = junction.coupling
  if leaving == junction.from { coupling.forward[band] } else { coupling.backward[band] }
}

fn to_share(fraction: F64) -> Share {
  (fraction * F64(whole)).to_int(0, whole) else panic("a checked plan's rates are in range")
}
