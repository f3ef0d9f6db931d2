// Reads a room's levels from the sounds in the building, which are by source and then by band.

import ./decibels { silence }
import ./plan { Plan, Tally }
import ./sound { Sound }

pub spec fn can_read(plan: Plan, sounds: [List<Sound>], room: Int) -> Bool {
  plan.is_room(room) and every bands in sounds {
    bands.size == plan.bands.size and every sound in bands { sound.has_part(room) }
  }
}

// Says whether no source has any energy or tally in a room in one band.
pub spec fn is_spared(sounds: [List<Sound>], room: Int, band: Int) -> Bool {
  every bands in sounds { 0 <= band < bands.size and bands[band].spares(room) }
}

pub spec fn is_spared_in_all(plan: Plan, sounds: [List<Sound>], room: Int) -> Bool {
  every band in 0..plan.bands.size { is_spared(sounds, room, band) }
}

// Says whether each band's level is that of all the energy that the room holds in that band.
pub spec fn are_levels(levels: [F64], plan: Plan, sounds: [List<Sound>], room: Int) -> Bool {
  volume = plan.room_volume(room) else return false
  levels.size == plan.bands.size and every band, level in levels {
    energy = held(sounds, room, band)
    0 <= energy <= i128.max_value() and identical(level, decibels.level(i128(energy), volume))
  }
}

// Says whether each band's level is the average of `ticks` ticks whose energy adds up to `by_band`.
pub spec fn are_averages(
  levels: [F64],
  plan: Plan,
  room: Int,
  by_band: [Tally],
  ticks: Int,
) -> Bool {
  volume = plan.room_volume(room) else return false
  0 <= ticks <= Int.max_value() and levels.size == by_band.size and every band, level in levels {
    identical(level, decibels.average(by_band[band], ticks, volume))
  }
}

pub spec fn held(sounds: [List<Sound>], room: Int, band: Int) -> Int {
  sounds.sum(bands => if 0 <= band < bands.size { bands[band].held(room) } else { 0 })
}

pub fn band_levels(plan: Plan, sounds: [List<Sound>], room: Int) -> List<F64> {
  proved require can_read(plan, sounds, room)
  claim are_levels(result, plan, sounds, room)
  claim every band, level in result {
    if is_spared(sounds, room, band) { level == silence }
  }

  volume = plan.room_volume(room) else never
  List.filled_by(plan.bands.size, band => decibels.level(held_in(sounds, room, band), volume))
}

pub fn loudness(plan: Plan, sounds: [List<Sound>], room: Int) -> F64 {
  proved require plan.is_valid() and can_read(plan, sounds, room)
  claim if every band in 0..plan.bands.size { is_spared(sounds, room, band) } { result == silence }
  claim if every band in 0..plan.bands.size { held(sounds, room, band) == 0 } { result == silence }

  loudness_of(plan, room, held_by_band(plan, sounds, room))
}

pub fn held_by_band(plan: Plan, sounds: [List<Sound>], room: Int) -> List<Tally> {
  proved require can_read(plan, sounds, room)
  claim result.size == plan.bands.size
  claim every band, energy in result { energy == held(sounds, room, band) }
  claim every band, energy in result {
    if is_spared(sounds, room, band) { energy == 0 }
  }

  List.filled_by(plan.bands.size, band => held_in(sounds, room, band))
}

// Returns a room's loudness, from the energy that it holds in each band.
pub fn loudness_of(plan: Plan, room: Int, by_band: [Tally]) -> F64 {
  proved require plan.is_valid() and plan.is_room(room) and by_band.size == plan.bands.size
  claim if every energy in by_band { energy == 0 } { identical(result, silence) }

  if by_band.all(energy => energy == 0) { return silence }
  volume = plan.room_volume(room) else never
  weigh(plan, by_band.map(energy => decibels.level(energy, volume)))
}

// Weights a level for each band, and adds them up into a loudness.
pub fn weigh(plan: Plan, take levels: List<F64>) -> F64 {
  proved require plan.is_valid() and levels.size == plan.bands.size
  claim if every level in old levels { level == silence } { result == silence }

  for band, edit level in levels { level += plan.bands[band].weighting_db }
  decibels.combine(levels)
}

// Returns a room's average level in each band, from the energy that it held over `ticks` ticks.
pub fn band_averages(plan: Plan, room: Int, by_band: [Tally], ticks: Int) -> List<F64> {
  proved require plan.is_room(room) and ticks >= 0
  claim are_averages(result, plan, room, by_band, ticks)
  claim every band, level in result {
    if by_band[band] == 0 { level == silence }
  }

  volume = plan.room_volume(room) else never
  by_band.map(attojoules => decibels.average(attojoules, ticks, volume))
}

pub fn held_in(sounds: [List<Sound>], room: Size, band: Size) -> Tally {
  proved require every bands in sounds { band < bands.size and bands[band].has_part(room) }
  claim result == held(sounds, room, band)
  claim if is_spared(sounds, room, band) { result == 0 }

  var total: Tally = 0
  for bands in sounds { total += bands[band].held_in(room) }
  total
}
