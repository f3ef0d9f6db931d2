// Ranks the paths by which energy has reached a room.

import ./network { Network }
import ./plan { Tally, add_tallies, to_joules }
import ./sound { Sound, all_fit }
import ./ties { Tagged, are_in_tie_order, junction_or_first, wins_tie }

// A source and the first junction that its energy crossed, with what it has delivered to a room.
// `first_junction` is none for what a source gave straight to the room that it's in. `attojoules`
// is the exact form of `joules`, and decides the rank.
pub data Path {
  source: Size,
  first_junction: Size?,
  attojoules: Tally,
  joules: F64,
  joules_by_band: List<F64>,
}

Path is Tagged {
  spec fn tag(self) -> (Size, Size?) { (@source, @first_junction) }
}

// Says whether `paths` has just the paths that have delivered anything to the room, with their true
// amounts, each once and in order.
pub spec fn is_ranking(paths: [Path], sounds: [List<Sound>], network: Network, room: Int) -> Bool {
  (every lower in 0..paths.size {
    every higher in 0..lower { outranks(paths[higher], paths[lower]) }
  })
    and (every path in paths { path.attojoules > 0 and is_true(path, sounds, network, room) })
    and every source, bands in sounds { has_all_from(paths, source, bands, network, room) }
}

// Says whether two paths are different ones, and the first belongs above the second.
spec fn outranks(a: Path, b: Path) -> Bool {
  (a.source != b.source or a.first_junction != b.first_junction)
    and (a.attojoules > b.attojoules or (a.attojoules == b.attojoules and wins_tie(a, b)))
}

spec fn is_true(path: Path, sounds: [List<Sound>], network: Network, room: Int) -> Bool {
  path.source < sounds.size and is_true_of(path, sounds[path.source], network, room)
}

spec fn is_true_of(path: Path, bands: [Sound], network: Network, room: Int) -> Bool {
  if bands.size == 0 or bands[0].part >= network.outlets.size { return false }
  if path.joules_by_band.size != bands.size { return false }
  if not identical(path.joules, to_joules(path.attojoules)) { return false }
  if path.first_junction is none {
    return bands[0].part == room
      and path.attojoules == emitted(bands)
      and every band, sound in bands {
        identical(path.joules_by_band[band], to_joules(sound.emitted))
      }
  }

  any index, outlet in network.outlets[bands[0].part] {
    path.first_junction == outlet.junction
      and path.attojoules == delivered(bands, index, room)
      and every band, sound in bands {
        identical(path.joules_by_band[band], to_joules(sound.delivered(index, room)))
      }
  }
}

spec fn has_all_from(
  paths: [Path],
  source: Int,
  bands: [Sound],
  network: Network,
  room: Int,
) -> Bool {
  if bands.size == 0 or bands[0].part >= network.outlets.size { return false }

  (bands[0].part != room or has(paths, source, none, emitted(bands)))
    and every index, outlet in network.outlets[bands[0].part] {
      has(paths, source, outlet.junction, delivered(bands, index, room))
    }
}

spec fn has(paths: [Path], source: Int, first_junction: Size?, attojoules: Int) -> Bool {
  attojoules <= 0 or any path in paths {
    path.source == source
      and path.first_junction == first_junction
      and path.attojoules == attojoules
  }
}

spec fn emitted(bands: [Sound]) -> Int { bands.sum(sound => sound.emitted) }

spec fn delivered(bands: [Sound], outlet: Int, room: Int) -> Int {
  bands.sum(sound => sound.delivered(outlet, room))
}

// Says whether a path's source has reached the room, and is blamed in no band in which it hasn't.
pub spec fn is_fair(path: Path, bands: [Sound], room: Int) -> Bool {
  path.joules_by_band.size == bands.size
    and (any sound in bands { not sound.spares(room) })
    and every band, sound in bands {
      if sound.spares(room) { path.joules_by_band[band] == 0.0 }
    }
}

proof fn true_path_is_fair(path: Path, bands: [Sound], network: Network, room: Int) {
  require all_fit(bands, network), is_true_of(path, bands, network, room), path.attojoules > 0
  claim is_fair(path, bands, room)
}

// `sounds` is by source and then by band.
pub fn rank(sounds: [List<Sound>], network: Network, room: Size) -> List<Path> {
  proved require room < network.outlets.size and every bands in sounds { all_fit(bands, network) }
  claim is_ranking(result, sounds, network, room)
  claim every path in result { is_fair(path, sounds[path.source], room) } by {
    true_path_is_fair(path, sounds[path.source], network, room)
  }

  var paths = List<Path>()
  for source, bands in sounds {
    invariant every path in paths {
      is_true(path, sounds, network, room) and path.source < source
    }

    // Paths are collected in the order that breaks ties.
    invariant are_in_tie_order(paths)
    invariant every done in 0..source { has_all_from(paths, done, sounds[done], network, room) }

    paths.append(paths_from(source, bands, network, room))
  }

  paths.retain(path => path.attojoules > 0)

  // The sort keeps this order among paths that tie.
  prove are_in_tie_order(paths)
  paths.sort_with((a, b) => a.attojoules > b.attojoules)
  paths
}

fn paths_from(source: Size, bands: [Sound], network: Network, room: Size) -> List<Path> {
  proved require room < network.outlets.size and all_fit(bands, network)
  claim every path in result {
    path.source == source and is_true_of(path, bands, network, room)
  }

  claim has_all_from(result, source, bands, network, room)
  claim are_in_tie_order(result)

  part = bands[0].part
  var paths = List<Path>()
  if part == room {
    paths.push(path_of(source, none, bands.map(sound => sound.emitted)))
  }

  for index, outlet in network.outlets[part] {
    invariant every path in paths {
      every next in index..network.outlets[part].size {
        junction_or_first(path) < network.outlets[part][next].junction
      }
    }

    invariant every done in 0..index {
      has(paths, source, network.outlets[part][done].junction, delivered(bands, done, room))
    }

    by_band = bands.map(sound => sound.routes[index].cells[room].delivered)
    paths.push(path_of(source, outlet.junction, by_band))
  }

  paths
}

fn path_of(source: Size, first_junction: Size?, by_band: [Tally]) -> Path {
  claim result.source == source and result.first_junction == first_junction
  claim result.attojoules == by_band.sum()
    and identical(result.joules, to_joules(result.attojoules))
  claim result.joules_by_band.size == by_band.size
    and every band, tally in by_band { identical(result.joules_by_band[band], to_joules(tally)) }

  var attojoules: Tally = 0
  for tally in by_band { attojoules = add_tallies(attojoules, tally) }

  joules_by_band = by_band.map(tally => to_joules(tally))
  Path { source, first_junction, attojoules, joules: to_joules(attojoules), joules_by_band }
}
