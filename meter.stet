// Reads a room's levels from the sounds in the building, which are by source and then by band.

import ./decibels
import ./plan { Plan, Tally }
import ./sound { Sound }

pub spec fn can_read(plan: Plan, sounds: [List<Sound>], room: Int) -> Bool {
  plan.is_room(room) and every bands in sounds {
    bands.size == plan.bands.size and every sound in bands { sound.has_part(room) }
  }
}

pub fn band_levels(plan: Plan, sounds: [List<Sound>], room: Int) -> List<F64> {
  proved require can_read(plan, sounds, room)
  claim result.size == plan.bands.size
  claim if plan.room_volume(room) is some(volume) {
    every band, level in result {
      every zone: Set<Int> {
        if zone.has(room) and every bands in sounds { bands[band].avoids(zone) } {
          identical(level, decibels.level(0, volume))
        }
      }
    }
  }

  volume = plan.room_volume(room) else never
  List.filled_by(plan.bands.size, band => decibels.level(held_in(sounds, room, band), volume))
}

pub fn loudness(plan: Plan, sounds: [List<Sound>], room: Int) -> F64 {
  proved require can_read(plan, sounds, room)

  var levels = band_levels(plan, sounds, room)
  for band, edit level in levels { level += plan.bands[band].weighting_db }
  decibels.combine(levels)
}

fn held_in(sounds: [List<Sound>], room: Size, band: Size) -> Tally {
  proved require every bands in sounds { band < bands.size and bands[band].has_part(room) }
  claim every zone: Set<Int> {
    if zone.has(room) and every bands in sounds { bands[band].avoids(zone) } { result == 0 }
  }

  var held: Tally = 0
  for bands in sounds { held += bands[band].held_in(room) }
  held
}
