// Adds up the energy that a room has held, tick by tick, for each path and band.

import ./plan { Tally }
import ./sound { Sound }

// What a room has held of one sound. As there, `direct` never left the source's part, and `routes`
// has an amount for each of that part's outlets.
pub data Dose { direct: Tally = 0, routes: List<Tally> }

// `doses` is by source and then by band, like the sounds that it's taken from.
pub type Exposure { pub readonly doses: List<List<Dose>> }

pub fn Exposure.new(sounds: [List<Sound>]) -> Exposure {
  Exposure { doses: sounds.map(bands => bands.map(sound => Dose.new(sound))) }
}

// Adds what the room holds now.
pub fn Exposure.add(edit self, sounds: [List<Sound>], room: Size) {
  for source, edit doses in @doses {
    for band, edit dose in doses { dose.add(sounds[source][band], room) }
  }
}

// Returns the energy of all the paths in one band.
pub fn Exposure.in_band(self, band: Size) -> Tally {
  var total: Tally = 0
  for doses in @doses {
    total += doses[band].direct
    for tally in doses[band].routes { total += tally }
  }

  total
}

fn Dose.new(sound: Sound) -> Dose { Dose { routes: List.filled(sound.routes.size, 0) } }

fn Dose.add(edit self, sound: Sound, room: Size) {
  if sound.part == room { @direct += sound.direct }
  for outlet, edit tally in @routes { tally += sound.routes[outlet].held_in(room) }
}
