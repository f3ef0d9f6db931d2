// Adds up the energy that a room has held, tick by tick, for each path and band.

import ./network { Network }
import ./plan { Plan, Tally }
import ./sound { Sound }

// What a room has held of one sound. As there, `direct` never left the source's part, and `routes`
// has an amount for each of that part's outlets.
pub data Dose { direct: Tally = 0, routes: List<Tally> }

// What a room has held by one path, which is named as in a ranking.
pub data PathDose { source: Size, first_junction: Size?, by_band: List<Tally> }

// `doses` is by source and then by band, like the sounds that it's taken from.
pub type Exposure { pub readonly doses: List<List<Dose>> }

pub fn Exposure.new(sounds: [List<Sound>]) -> Exposure {
  Exposure { doses: sounds.map(bands => bands.map(sound => Dose.new(sound))) }
}

// Adds what the room holds now.
pub fn Exposure.add(edit self, sounds: [List<Sound>], room: Size) {
  for source, edit doses in @doses {
    for band, edit dose in doses { dose.add(sounds[source][band], room) }
  }
}

pub fn Exposure.clear(edit self) {
  for edit doses in @doses {
    for edit dose in doses { dose.clear() }
  }
}

// Returns the paths that have any energy, in the order that breaks ties.
pub fn Exposure.paths(self, plan: Plan, network: Network) -> List<PathDose> {
  var paths = List<PathDose>()
  for source, doses in @doses {
    paths.push(PathDose { source, first_junction: none, by_band: doses.map(dose => dose.direct) })
    for index, outlet in network.outlets[plan.sources[source].part] {
      by_band = doses.map(dose => dose.routes[index])
      paths.push(PathDose { source, first_junction: outlet.junction, by_band })
    }
  }

  paths.retain(path => path.by_band.any(tally => tally > 0))
  paths
}

// Returns the energy of all the paths together.
pub fn Exposure.by_band(self, plan: Plan) -> List<Tally> {
  List.filled_by(plan.bands.size, band => @in_band(band))
}

fn Exposure.in_band(self, band: Size) -> Tally {
  var total: Tally = 0
  for doses in @doses {
    total += doses[band].direct
    for tally in doses[band].routes { total += tally }
  }

  total
}

fn Dose.new(sound: Sound) -> Dose { Dose { routes: List.filled(sound.routes.size, 0) } }

fn Dose.add(edit self, sound: Sound, room: Size) {
  if sound.part == room { @direct += sound.direct }
  for outlet, edit tally in @routes { tally += sound.routes[outlet].held_in(room) }
}

fn Dose.clear(edit self) {
  @direct = 0
  for edit tally in @routes { tally = 0 }
}
