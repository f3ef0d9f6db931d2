// The terms and lemmas for the rule that a room with no connecting path receives exactly none. None
// of this runs. `sounds` is by source and then by band, and `doors` has what was open at each tick.

import ./meter
import ./network { Network }
import ./plan { Plan }
import ./sound { Sound, come_from }
import ./surveyor { Surveyor }

// Says whether each sound that was out of a zone still is, if these doors seal the zone in its
// band.
pub spec fn stays_out(
  before: [List<Sound>],
  after: [List<Sound>],
  plan: Plan,
  is_open: [Bool],
) -> Bool {
  after.size == before.size and every source, bands in before {
    after[source].size == bands.size and every band, sound in bands {
      every zone: Set<Int> {
        if plan.seals(is_open, band, zone) and sound.avoids(zone) {
          after[source][band].avoids(zone)
        }
      }
    }
  }
}

// Says whether no source has any energy in a zone that it's outside, if that was always sealed.
pub spec fn avoid_sealed_zones(sounds: [List<Sound>], plan: Plan, doors: [List<Bool>]) -> Bool {
  every bands in sounds {
    every band, sound in bands {
      every zone: Set<Int> {
        if not zone.has(sound.part) and plan.always_sealed(doors, band, zone) { sound.avoids(zone) }
      }
    }
  }
}

pub spec fn are_silent_if_cut_off(surveyors: [Surveyor], plan: Plan, doors: [List<Bool>]) -> Bool {
  every each in surveyors {
    if plan.is_cut_off(doors, each.survey.room) { each.is_silent() }
  }
}

// A source has nothing in a room in any band in which it has had no path there.
pub proof fn spares_what_is_cut_off(
  plan: Plan,
  network: Network,
  sounds: [List<Sound>],
  doors: [List<Bool>],
  room: Int,
) {
  require network.follows(plan),
    come_from(sounds, plan, network),
    avoid_sealed_zones(sounds, plan, doors)
  require 0 <= room < plan.parts.size
  claim every source, bands in sounds {
    every band, sound in bands {
      if plan.has_no_path(doors, plan.sources[source], room, band) { sound.spares(room) }
    }
  }
}

// A room that's cut off holds nothing, and was cut off a tick ago too.
pub proof fn spares_rooms_that_are_cut_off(
  plan: Plan,
  network: Network,
  sounds: [List<Sound>],
  doors: [List<Bool>],
) {
  require network.follows(plan),
    come_from(sounds, plan, network),
    avoid_sealed_zones(sounds, plan, doors)
  require doors.size > 0
  claim every room in 0..plan.parts.size {
    if plan.is_cut_off(doors, room) {
      plan.is_cut_off(doors[..doors.size - 1], room) and meter.is_spared_in_all(plan, sounds, room)
    }
  } by {
    spares_what_is_cut_off(plan, network, sounds, doors, room)
  }
}
