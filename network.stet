// Works out from a plan what share of each part's energy goes where in a tick.

import ./plan { Energy, Junction, Plan }

// A fraction from 0 to 1, in fixed point.
const share_bits = 62
const whole = 1 << share_bits
pub type Share = Int where 0 <= it <= whole

// Rounds down, so the result is never more than the energy.
pub fn share_of(energy: Energy, share: Share) -> Energy {
  claim result <= energy

  Int((i128(energy) * share) >> share_bits)
}

// A way out of a part, by a junction to another part.
pub data Outlet { junction: Size, to: Size }

// How a part's energy in one band is divided in a tick. Each outlet takes its share of what the
// outlets before it left, so no set of shares can hand out more than the part holds. The part then
// keeps the share `kept` of what's left, and absorbs the rest.
pub data Split { shares: List<Share>, kept: Share }

// `is_open` is by junction, `outlets` is by part, and `splits` is by band and then by part.
pub type Network {
  pub readonly is_open: List<Bool>,
  pub readonly outlets: List<List<Outlet>>,
  pub readonly splits: List<List<Split>>,
}

// The plan must have passed its check.
pub fn Network.new(plan: Plan) -> Network {
  var outlets = List.filled(plan.parts.size, List<Outlet>())
  for index, junction in plan.junctions {
    outlets[junction.from].push(Outlet { junction: index, to: junction.to })
    outlets[junction.to].push(Outlet { junction: index, to: junction.from })
  }

  is_open = List.filled(plan.junctions.size, false)
  splits = List.filled_by(plan.bands.size, band => {
    List.filled_by(outlets.size, part => split_for(plan, is_open, band, part, outlets[part]))
  })

  Network { is_open, outlets, splits }
}

pub fn Network.set_door(edit self, plan: Plan, door: Size, is_open: Bool) {
  @is_open[door] = is_open
  for part in [plan.junctions[door].from, plan.junctions[door].to] {
    for band, edit splits in @splits {
      splits[part] = split_for(plan, @is_open, band, part, @outlets[part])
    }
  }
}

// A part's energy is split so that for each 1 that stays, each loss carries off its rate. That's
// the implicit Euler step: it's stable, and its steady levels are exact, however long the tick is.
fn split_for(plan: Plan, is_open: [Bool], band: Size, part: Size, outlets: [Outlet]) -> Split {
  var remaining = 1.0 + plan.rate(band, plan.parts[part].losses[band])
  kept = to_share(1.0 / remaining)

  var shares = List<Share>.filled(outlets.size, 0)
  for index, outlet in reverse outlets {
    junction = plan.junctions[outlet.junction]
    rate = plan.rate(band, loss_factor(junction, is_open[outlet.junction], part, band))
    remaining += rate
    shares[index] = to_share(rate / remaining)
  }

  Split { shares, kept }
}

fn loss_factor(junction: Junction, is_open: Bool, leaving: Size, band: Size) -> F64 {
  coupling = if is_open and junction.when_open is some(open) { open } else { junction.coupling }
  if leaving == junction.from { coupling.forward[band] } else { coupling.backward[band] }
}

fn to_share(fraction: F64) -> Share {
  (fraction * F64(whole)).to_int(0, whole) else panic("a checked plan's rates are in range")
}
