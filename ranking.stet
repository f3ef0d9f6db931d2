// Ranks the paths by which energy has reached a room.

import ./network { Network }
import ./plan { Tally, to_joules }
import ./sound { Sound }

// A source and the first junction that its energy crossed, with what it has delivered to a room.
// `first_junction` is none for what a source gave straight to the room that it's in. `attojoules`
// is the exact form of `joules`, and decides the rank.
pub data Path {
  source: Size,
  first_junction: Size?,
  attojoules: Tally,
  joules: F64,
  joules_by_band: List<F64>,
}

// `sounds` is by source and then by band. The sort is stable, so equal paths stay in the plan's
// order.
pub fn rank(sounds: [List<Sound>], network: Network, room: Size) -> List<Path> {
  var paths = List<Path>()
  for source, bands in sounds { paths.append(paths_from(source, bands, network, room)) }

  paths.retain(path => path.attojoules > 0)
  paths.sort_with((a, b) => a.attojoules > b.attojoules)
  paths
}

fn paths_from(source: Size, bands: [Sound], network: Network, room: Size) -> List<Path> {
  part = bands[0].part
  var paths = List<Path>()
  if part == room {
    paths.push(path_of(source, none, bands.map(sound => sound.emitted)))
  }

  for index, outlet in network.outlets[part] {
    by_band = bands.map(sound => sound.routes[index].cells[room].delivered)
    paths.push(path_of(source, outlet.junction, by_band))
  }

  paths
}

fn path_of(source: Size, first_junction: Size?, by_band: [Tally]) -> Path {
  attojoules = by_band.sum()
  joules_by_band = by_band.map(tally => to_joules(tally))
  Path { source, first_junction, attojoules, joules: to_joules(attojoules), joules_by_band }
}
