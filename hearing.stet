// Ranks the paths into a room by how much of what's heard there came by each.

import ./exposure { Exposure, PathDose }
import ./meter
import ./network { Network }
import ./plan { Plan, Tally }

// A source and the first junction that its energy crossed, which is none for what a source gave
// straight to the room that it's in. `average_db` is the loudness that this path alone would give.
// `share` is its part of the room's weighted energy, from 0 to 1.
pub data HeardPath { source: Size, first_junction: Size?, average_db: F64, share: F64 }

// Returns each path that had any energy in the room in `ticks` ticks, the most heard first.
pub fn rank(
  heard: Exposure,
  ticks: Int,
  plan: Plan,
  network: Network,
  room: Int,
) -> List<HeardPath> {
  doses = heard.paths(plan, network)
  gains = gains_for(plan, heard.by_band(plan))
  energies = doses.map(dose => weighted_energy(dose.by_band, gains))
  var total = 0.0
  for energy in energies { total += energy }

  var paths = List.filled_by(doses.size, index => {
    PathDose { source, first_junction, by_band } = doses[index]
    average_db = meter.weigh(plan, meter.band_averages(plan, room, by_band, ticks))
    HeardPath { source, first_junction, average_db, share: energies[index] / total }
  })

  // The sort keeps the doses' order among paths that tie.
  paths.sort_with((a, b) => is_heard_more(a, b))
  paths
}

// Shares decide, since rounding on the way to decibels could break a tie. But a path that's
// thousands of decibels below the rest has a share of 0, and only its level can place it.
fn is_heard_more(a: HeardPath, b: HeardPath) -> Bool {
  if a.share == 0.0 and b.share == 0.0 { a.average_db > b.average_db } else { a.share > b.share }
}

// Returns what each band's energy counts for. The weightings are measured against the highest that
// has any energy, so that none is too high or low to use.
fn gains_for(plan: Plan, by_band: [Tally]) -> List<F64> {
  var highest = -F64.infinity()
  for index, band in plan.bands {
    if by_band[index] > 0 { highest = max(highest, band.weighting_db) }
  }

  List.filled_by(plan.bands.size, band => {
    if by_band[band] == 0 { return 0.0 }
    F64(10).pow((plan.bands[band].weighting_db - highest) / 10.0)
  })
}

// Bands with the same gain are added up exactly, so that paths tie however they share those out.
fn weighted_energy(by_band: [Tally], gains: [F64]) -> F64 {
  var by_gain = Map<u64, Tally>()
  for band, tally in by_band {
    edit sum = by_gain.get_or_insert(gains[band].bits(), 0)
    sum = sum.checked_add(tally) else panic("no run steps 2^64 bands")
  }

  var total = 0.0
  for gain, attojoules in by_gain { total += F64.from_bits(gain) * F64(attojoules) }
  total
}
