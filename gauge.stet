// Reads many rooms after one tick. It works out a room's loudness once, however many limits and
// surveys ask for it, and looks only at the sounds that have any energy.

import ./decibels { silence }
import ./meter
import ./plan { Plan, Tally }
import ./sound { Sound }

// A sound's place among all the sounds.
pub data Place { source: Size, band: Size }

// `sounding` has the sounds that have any energy. `known` is by part, and has each loudness that
// has been asked for since `start_over`. It's left empty in silence.
pub type Gauge { pub readonly sounding: List<Place>, known: List<F64?> }

// Says whether all that it knows is true of `sounds`.
pub spec fn Gauge.is_true_of(self, plan: Plan, sounds: [List<Sound>]) -> Bool {
  has_all_energy(@sounding, sounds)
    and (@sounding.is_empty() or @known.size == plan.parts.size)
    and every room, known in @known {
      if known is some(level) {
        plan.is_valid()
          and meter.can_read(plan, sounds, room)
          and identical(level, meter.loudness(plan, sounds, room))
      }
    }
}

// Says whether `places` has each sound that has any energy, in order and with none twice.
pub spec fn has_all_energy(places: [Place], sounds: [List<Sound>]) -> Bool {
  (every place in places { place.is_in(sounds) })
    and are_in_order(places)
    and (every source, bands in sounds {
      every band, sound in bands { sound.energy() == 0 or has(places, source, band) }
    })
    and every room: Int {
      every band: Int {
        held_by(places, sounds, room, band) == meter.held(sounds, room, band)
      }
    }
}

pub spec fn has(places: [Place], source: Int, band: Int) -> Bool {
  any place in places { place.source == source and place.band == band }
}

spec fn Place.is_in(self, sounds: [List<Sound>]) -> Bool {
  @source < sounds.size and @band < sounds[@source].size
}

spec fn Place.is_before(self, source: Int, band: Int) -> Bool {
  @source < source or (@source == source and @band < band)
}

spec fn are_in_order(places: [Place]) -> Bool {
  every later, place in places {
    every earlier in 0..later { places[earlier].is_before(place.source, place.band) }
  }
}

// Returns what a room holds in one band, of the sounds at `places`.
pub spec fn held_by(places: [Place], sounds: [List<Sound>], room: Int, band: Int) -> Int {
  places.sum(place => {
    if place.band == band and place.is_in(sounds) {
      sounds[place.source][band].held(room)
    } else {
      0
    }
  })
}

pub fn Gauge.new() -> Gauge { Gauge { sounding: [], known: [] } }

// Forgets the last tick, but keeps its lists, since making them would slow a small building.
pub fn Gauge.start_over(edit self, plan: Plan, sounds: [List<Sound>]) {
  claim @is_true_of(plan, sounds)

  find_sounding(edit @sounding, sounds)
  @known.clear()
  if not @sounding.is_empty() { @known.grow_to(plan.parts.size, none) }
}

fn find_sounding(edit places: List<Place>, sounds: [List<Sound>]) {
  claim has_all_energy(places, sounds)

  places.clear()
  for source, bands in sounds {
    invariant are_in_order(places)
    invariant every place in places { place.is_in(sounds) and place.source < source }

    for band, sound in bands {
      invariant every done in 0..source {
        every other, each in sounds[done] { each.energy() == 0 or has(places, done, other) }
      }

      invariant every done in 0..band { bands[done].energy() == 0 or has(places, source, done) }
      invariant every room: Int {
        every other: Int {
          held_by(places, sounds, room, other)
            == meter.held(sounds[..source], room, other)
              + if 0 <= other < band { bands[other].held(room) } else { 0 }
        }
      }

      if sound.total() > 0 { places.push(Place { source, band }) }
    }
  }
}

pub fn Gauge.loudness(edit self, plan: Plan, sounds: [List<Sound>], room: Int) -> F64 {
  proved require plan.is_valid()
    and meter.can_read(plan, sounds, room)
    and @is_true_of(plan, sounds)
  claim identical(result, meter.loudness(plan, sounds, room))
  claim result == silence or any band in 0..plan.bands.size { meter.held(sounds, room, band) > 0 }
  claim @is_true_of(plan, sounds)

  if @sounding.is_empty() { return silence }
  if @known[room] is some(level) { return level }

  by_band = @held_in(plan, sounds, room)
  level = meter.loudness_of(plan, room, by_band)
  @known[room] = level
  level
}

// Returns the loudness of each limit's room.
pub fn Gauge.loudness_at_limits(edit self, plan: Plan, sounds: [List<Sound>]) -> List<F64> {
  proved require plan.is_valid()
    and every limit in plan.limits { meter.can_read(plan, sounds, limit.room) }
  proved require @is_true_of(plan, sounds)
  claim result.size == plan.limits.size and every index, limit in plan.limits {
    identical(result[index], meter.loudness(plan, sounds, limit.room))
  }

  plan.limits.map(limit => @loudness(plan, sounds, limit.room))
}

// Returns the energy that a room holds in each band.
fn Gauge.held_in(self, plan: Plan, sounds: [List<Sound>], room: Int) -> List<Tally> {
  proved require meter.can_read(plan, sounds, room) and has_all_energy(@sounding, sounds)
  claim result.size == plan.bands.size
  claim every band, energy in result { energy == meter.held(sounds, room, band) }

  var by_band = List<Tally>.filled(plan.bands.size, 0)
  for done, Place { source, band } in @sounding {
    invariant every other, energy in by_band {
      energy == held_by(@sounding[..done], sounds, room, other)
    }

    by_band[band] += sounds[source][band].held_in(room)
  }

  by_band
}
