// Moves all the sound in the building on by a tick. First `emissions` says what the sources give
// out, which may refuse the tick, and then `step_sounds` spreads it. `sounds` and `emissions` are
// by source and then by band.

import ./network { Network }
import ./plan { Energy, Plan, Source }
import ./sound { Sound, all_fit, energy_in, energy_of }
import ./timetable { Timetable }

// One band of this source would have more than 9.2 joules in the building, which is too much to
// count. That's about 140 dB in a bedroom, or less with ticks that are longer than its decay.
pub data TooLoud { source: Size }

// Says whether `tick` would give some band of a source more energy than can be counted.
pub spec fn would_overflow(sounds: [List<Sound>], plan: Plan, source: Int, tick: Int) -> Bool {
  0 <= source < sounds.size and source < plan.sources.size and any band, sound in sounds[source] {
    sound.energy() + plan.given_out(plan.sources[source], band, tick) > Int.max_value()
  }
}

// Says whether each band can take what's emitted into it, and still be counted.
spec fn have_room(bands: [Sound], emitted: [Energy]) -> Bool {
  emitted.size == bands.size and every band, sound in bands { sound.has_room_for(emitted[band]) }
}

spec fn all_have_room(sounds: [List<Sound>], emissions: [List<Energy>]) -> Bool {
  emissions.size == sounds.size
    and every source, bands in sounds { have_room(bands, emissions[source]) }
}

spec fn is_nothing(emitted: [Energy]) -> Bool {
  every energy in emitted { energy == 0 }
}

spec fn is_given_out(emitted: [Energy], plan: Plan, source: Source, tick: Int) -> Bool {
  every band, energy in emitted { energy == plan.given_out(source, band, tick) }
}

// Returns what each source gives out in each band in `tick`. Only the proof reads `plan` and
// `tick`.
pub fn emissions(
  timetables: [Timetable],
  sounds: [List<Sound>],
  plan: Plan,
  tick: Int,
) -> List<List<Energy>> fails TooLoud {
  proved require timetable.are_at(timetables, tick, plan)
  proved require sounds.size == timetables.size
    and every bands in sounds { bands.size == plan.bands.size }
  claim if fails TooLoud(problem) { would_overflow(sounds, plan, problem.source, tick) }
  claim if succeeds {
    all_have_room(sounds, result) and every source, emitted in result {
      is_given_out(emitted, plan, plan.sources[source], tick)
    }
  }

  spec all_silent = every source in plan.sources { source.is_silent(tick) }
  claim if all_silent {
    succeeds and every emitted in result { is_nothing(emitted) }
  }

  var all = List<List<Energy>>()
  for source, each in timetables { all.push(emission(source, each.output, sounds[source])) }
  all
}

// Returns one source's output, if its bands have room for it.
fn emission(source: Size, output: [i128], bands: [Sound]) -> List<Energy> fails TooLoud {
  proved require output.size == bands.size and every energy in output { energy >= 0 }
  claim if fails TooLoud(problem) {
    problem.source == source and any band, sound in bands { not sound.has_room_for(output[band]) }
  }

  claim if succeeds {
    have_room(bands, result) and every band, energy in result { energy == output[band] }
  }

  var emitted = List<Energy>()
  for band, energy in output {
    if energy > Int.max_value() - bands[band].total() { fail TooLoud { source } }
    emitted.push(Energy(energy))
  }

  emitted
}

spec fn have_stepped(bands: [Sound], before: [Sound], network: Network, emitted: [Energy]) -> Bool {
  bands.size == before.size and bands.size == emitted.size and every band, sound in bands {
    sound.has_stepped(before[band], network, band, emitted[band])
  }
}

spec fn respect_seals(bands: [Sound], before: [Sound], network: Network) -> Bool {
  bands.size == before.size
    and every band, sound in bands { sound.respects_seals(before[band], network, band) }
}

pub fn step_sounds(edit sounds: [List<Sound>], network: Network, emissions: [List<Energy>]) {
  proved require all_have_room(sounds, emissions)
    and every bands in sounds { all_fit(bands, network) }
  claim every source, bands in sounds {
    all_fit(bands, network)
      and have_stepped(bands, (old sounds)[source], network, emissions[source])
  }

  spec is_quiet = every emitted in emissions { is_nothing(emitted) }
  claim if is_quiet { energy_in(sounds) <= energy_in(old sounds) }
  claim every source, bands in sounds { respect_seals(bands, (old sounds)[source], network) }

  for source, edit bands in sounds { step_bands(edit bands, network, emissions[source]) }
}

fn step_bands(edit bands: [Sound], network: Network, emitted: [Energy]) {
  proved require all_fit(bands, network) and have_room(bands, emitted)
  claim all_fit(bands, network) and have_stepped(bands, old bands, network, emitted)

  spec is_quiet = is_nothing(emitted)
  claim if is_quiet { energy_of(bands) <= energy_of(old bands) }
  claim respect_seals(bands, old bands, network)

  for band, edit sound in bands { sound.step(network, band, emitted[band]) }
}
