// Ranks the paths into a room by how much of what's heard there came by each.

import ./exposure { Exposure, PathDose }
import ./meter
import ./network { Outlet }
import ./plan { Plan, Tally, add_tallies }

// A source and the first junction that its energy crossed, which is none for what a source gave
// straight to the room that it's in. `average_db` is the loudness that this path alone would give.
// `share` is its part of the room's weighted energy, from 0 to 1.
pub data HeardPath { source: Size, first_junction: Size?, average_db: F64, share: F64 }

// Returns each path that had any energy in the room in `ticks` ticks, the most heard first.
pub fn rank(
  heard: Exposure,
  ticks: Int,
  plan: Plan,
  outlets: [List<Outlet>],
  room: Int,
) -> List<HeardPath> {
  proved require plan.is_valid() and plan.is_room(room) and ticks >= 0 and heard.fits(plan, outlets)

  // Each dose has one path, with the average that its energy gives, and there are no others.
  claim result.size == heard.paths(plan, outlets).size
  claim every dose in heard.paths(plan, outlets) {
    any path in result {
      path.source == dose.source
        and path.first_junction == dose.first_junction
        and identical(path.average_db, average_of(dose, ticks, plan, room))
    }
  }

  doses = heard.paths(plan, outlets)
  gains = gains_for(plan, heard.by_band(plan))
  energies = doses.map(dose => weighted_energy(dose.by_band, gains))
  var total = 0.0
  for energy in energies { total += energy }

  var paths = List.filled_by(doses.size, index => {
    PathDose { source, first_junction, .. } = doses[index]
    average_db = average_of(doses[index], ticks, plan, room)
    HeardPath { source, first_junction, average_db, share: energies[index] / total }
  })

  // The sort keeps the doses' order among paths that tie.
  paths.sort_with((a, b) => is_heard_more(a, b))
  paths
}

fn average_of(dose: PathDose, ticks: Int, plan: Plan, room: Int) -> F64 {
  proved require plan.is_valid()
    and plan.is_room(room)
    and ticks >= 0
    and dose.by_band.size == plan.bands.size

  meter.weigh(plan, meter.band_averages(plan, room, dose.by_band, ticks))
}

// Shares decide, since rounding on the way to decibels could break a tie. But a path that's
// thousands of decibels below the rest has a share of 0, and only its level can place it.
fn is_heard_more(a: HeardPath, b: HeardPath) -> Bool {
  if a.share == 0.0 and b.share == 0.0 { a.average_db > b.average_db } else { a.share > b.share }
}

// Returns what each band's energy counts for. The weightings are measured against the highest that
// has any energy, so that none is too high or low to use.
fn gains_for(plan: Plan, by_band: [Tally]) -> List<F64> {
  proved require by_band.size == plan.bands.size
  claim result.size == plan.bands.size

  var highest = -F64.infinity()
  for index, band in plan.bands {
    if by_band[index] > 0 { highest = max(highest, band.weighting_db) }
  }

  List.filled_by(plan.bands.size, band => {
    if by_band[band] == 0 { return 0.0 }
    F64(10).pow((plan.bands[band].weighting_db - highest) / 10.0)
  })
}

// Bands with the same gain are added up exactly, so that paths tie however they share those out.
fn weighted_energy(by_band: [Tally], gains: [F64]) -> F64 {
  proved require by_band.size == gains.size

  var by_gain = Map<u64, Tally>()
  for band, tally in by_band {
    edit sum = by_gain.get_or_insert(gains[band].bits(), 0)
    sum = add_tallies(sum, tally)
  }

  var total = 0.0
  for gain, attojoules in by_gain { total += F64.from_bits(gain) * F64(attojoules) }
  total
}
