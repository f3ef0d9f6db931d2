// Adds up the energy that a room has held, tick by tick, for each path and band.

import ./gauge { Place }
import ./meter
import ./network { Outlet, are_in_order }
import ./plan { Plan, Tally, add_tallies }
import ./sound { Sound }
import ./ties { Tagged, are_in_tie_order }

// What a room has held of one sound. As there, `direct` never left the source's part, and `routes`
// has an amount for each of that part's outlets.
pub data Dose { direct: Tally = 0, routes: List<Tally> }

// What a room has held by one path, which is named as in a ranking.
pub data PathDose { source: Size, first_junction: Size?, by_band: List<Tally> }

PathDose is Tagged {
  spec fn tag(self) -> (Size, Size?) { (@source, @first_junction) }
}

// `doses` is by source and then by band, like the sounds that it's taken from.
pub type Exposure { pub readonly doses: List<List<Dose>> }

// Says whether it has a dose for each of the plan's sources and bands, with an amount for each
// outlet. `outlets` is by part.
pub spec fn Exposure.fits(self, plan: Plan, outlets: [List<Outlet>]) -> Bool {
  @doses.size == plan.sources.size and every source, doses in @doses {
    part = plan.sources[source].part
    0 <= part < outlets.size
      and are_in_order(outlets[part])
      and all_have(doses, plan.bands.size, outlets[part].size)
  }
}

spec fn all_have(doses: [Dose], bands: Int, routes: Int) -> Bool {
  doses.size == bands and every dose in doses { dose.routes.size == routes }
}

pub spec fn Exposure.matches(self, sounds: [List<Sound>]) -> Bool {
  @doses.size == sounds.size and every source, doses in @doses { all_match(doses, sounds[source]) }
}

spec fn all_match(doses: [Dose], bands: [Sound]) -> Bool {
  doses.size == bands.size
    and every band, dose in doses { dose.routes.size == bands[band].routes.size }
}

pub spec fn Exposure.is_empty(self) -> Bool {
  every doses in @doses {
    every dose in doses { dose.is_empty() }
  }
}

spec fn Dose.is_empty(self) -> Bool {
  @direct == 0 and every tally in @routes { tally == 0 }
}

// Returns the energy of all the paths in one band.
pub spec fn Exposure.energy(self, band: Int) -> Int { @doses.sum(doses => energy_of(doses, band)) }

spec fn energy_of(doses: [Dose], band: Int) -> Int {
  claim result >= 0

  if 0 <= band < doses.size { doses[band].energy() } else { 0 }
}

spec fn Dose.energy(self) -> Int { @direct + @routes.sum() }

// Says whether each path and band has grown since `before` by just what the room holds of it.
pub spec fn Exposure.has_added(self, before: Exposure, sounds: [List<Sound>], room: Int) -> Bool {
  @matches(sounds) and before.matches(sounds) and every source, doses in @doses {
    all_have_added(doses, before.doses[source], sounds[source], room)
  }
}

// Says whether each path and band has just what the room holds of it.
pub spec fn Exposure.is_just(self, sounds: [List<Sound>], room: Int) -> Bool {
  @matches(sounds) and every source, doses in @doses {
    every band, dose in doses {
      sound = sounds[source][band]
      dose.direct == direct_in(sound, room)
        and every outlet, tally in dose.routes { tally == sound.routes[outlet].held(room) }
    }
  }
}

spec fn all_have_added(doses: [Dose], before: [Dose], bands: [Sound], room: Int) -> Bool {
  doses.size == bands.size
    and before.size == bands.size
    and every band, dose in doses { dose.has_added(before[band], bands[band], room) }
}

spec fn Dose.has_added(self, before: Dose, sound: Sound, room: Int) -> Bool {
  @direct == before.direct + direct_in(sound, room)
    and @routes.size == before.routes.size
    and @routes.size == sound.routes.size
    and every outlet, tally in @routes {
      tally == before.routes[outlet] + sound.routes[outlet].held(room)
    }
}

spec fn direct_in(sound: Sound, room: Int) -> Int {
  if sound.part == room { sound.direct } else { 0 }
}

// Says whether `paths` has just the paths that have any energy, each once and with its amounts.
// None is left out, since in each band they add up to the whole.
pub spec fn Exposure.is_listed_in(
  self,
  paths: [PathDose],
  plan: Plan,
  outlets: [List<Outlet>],
) -> Bool {
  @fits(plan, outlets)
    and are_in_tie_order(paths)
    and (every path in paths {
      path.has_energy()
        and path.source < @doses.size
        and path.is_true_of(@doses[path.source], outlets[plan.sources[path.source].part])
    })
    and every band in 0..plan.bands.size { energy_by(paths, band) == @energy(band) }
}

spec fn energy_by(paths: [PathDose], band: Int) -> Int { paths.sum(path => path.energy(band)) }

spec fn PathDose.energy(self, band: Int) -> Int {
  if 0 <= band < @by_band.size { @by_band[band] } else { 0 }
}

spec fn PathDose.has_energy(self) -> Bool {
  any tally in @by_band { tally > 0 }
}

spec fn PathDose.is_true_of(self, doses: [Dose], outlets: [Outlet]) -> Bool {
  if not all_have(doses, @by_band.size, outlets.size) { return false }
  if @first_junction is none {
    return every band, dose in doses { @by_band[band] == dose.direct }
  }

  any index, outlet in outlets {
    @first_junction == outlet.junction
      and every band, dose in doses { @by_band[band] == dose.routes[index] }
  }
}

pub fn Exposure.new(sounds: [List<Sound>]) -> Exposure {
  claim result.matches(sounds) and result.is_empty()

  Exposure { doses: sounds.map(bands => bands.map(sound => Dose.new(sound))) }
}

// Adds what the room holds now. Only the sounds at `sounding` have any energy.
pub fn Exposure.add(edit self, sounds: [List<Sound>], sounding: [Place], room: Size) {
  proved require @matches(sounds) and every bands in sounds {
    every sound in bands { sound.has_part(room) }
  }

  proved require gauge.has_all_energy(sounding, sounds)
  claim @has_added(old self, sounds, room)

  // The paths together gain just the energy that the room's levels are worked out from.
  claim every band: Int {
    @energy(band) == (old self).energy(band) + meter.held(sounds, room, band)
  }

  for done, Place { source, band } in sounding {
    invariant @matches(sounds) and every other, doses in @doses {
      every at, dose in doses {
        before = (old @doses)[other][at]
        if gauge.has(sounding[..done], other, at) {
          dose.has_added(before, sounds[other][at], room)
        } else {
          dose == before
        }
      }
    }

    invariant every at: Int {
      @energy(at) == (old self).energy(at) + gauge.held_by(sounding[..done], sounds, room, at)
    }

    // In a large building most sounds are out of earshot, and their doses are far off in memory.
    sound = sounds[source][band]
    if sound.held_in(room) > 0 { @doses[source][band].add(sound, room) }
  }
}

pub fn Exposure.clear(edit self) {
  claim @is_empty() and @doses.size == old @doses.size and every source, doses in old @doses {
    @doses[source].size == doses.size
      and every band, dose in doses { @doses[source][band].routes.size == dose.routes.size }
  }

  for edit doses in @doses {
    for edit dose in doses { dose.clear() }
  }
}

// Returns the paths that have any energy, in the order that breaks ties.
pub fn Exposure.paths(self, plan: Plan, outlets: [List<Outlet>]) -> List<PathDose> {
  proved require @fits(plan, outlets)
  claim @is_listed_in(result, plan, outlets)
  claim if @is_empty() { result.is_empty() }

  var paths = List<PathDose>()
  for source, doses in @doses {
    invariant are_in_tie_order(paths)
    invariant every path in paths {
      path.source < source
        and path.is_true_of(@doses[path.source], outlets[plan.sources[path.source].part])
    }

    invariant every band in 0..plan.bands.size {
      energy_by(paths, band) == @doses[..source].sum(done => energy_of(done, band))
    }

    paths.append(paths_from(source, doses, outlets[plan.sources[source].part]))
  }

  paths.retain(path => path.by_band.any(tally => tally > 0))
  paths
}

fn paths_from(source: Size, doses: [Dose], outlets: [Outlet]) -> List<PathDose> {
  proved require are_in_order(outlets) and all_have(doses, doses.size, outlets.size)
  claim are_in_tie_order(result)
  claim every path in result { path.source == source and path.is_true_of(doses, outlets) }
  claim every band in 0..doses.size { energy_by(result, band) == energy_of(doses, band) }

  var paths: List<PathDose> = [
    PathDose { source, first_junction: none, by_band: doses.map(dose => dose.direct) },
  ]
  for index, outlet in outlets {
    // The paths so far add up to the direct energy and that of the outlets so far.
    invariant every band, dose in doses {
      energy_by(paths, band) == dose.direct + dose.routes[..index].sum()
    }

    by_band = doses.map(dose => dose.routes[index])
    paths.push(PathDose { source, first_junction: outlet.junction, by_band })
  }

  paths
}

// Returns the energy of all the paths together.
pub fn Exposure.by_band(self, plan: Plan) -> List<Tally> {
  proved require every doses in @doses { doses.size == plan.bands.size }
  claim result.size == plan.bands.size and every band, tally in result { tally == @energy(band) }
  claim if @is_empty() {
    every tally in result { tally == 0 }
  }

  List.filled_by(plan.bands.size, band => @in_band(band))
}

fn Exposure.in_band(self, band: Size) -> Tally {
  proved require every doses in @doses { band < doses.size }
  claim result == @energy(band)
  claim if @is_empty() { result == 0 }

  var total: Tally = 0
  for doses in @doses { total = add_tallies(total, doses[band].total()) }
  total
}

fn Dose.new(sound: Sound) -> Dose { Dose { routes: List.filled(sound.routes.size, 0) } }

fn Dose.total(self) -> Tally {
  claim result == @energy()

  var total = @direct
  for tally in @routes { total = add_tallies(total, tally) }
  total
}

fn Dose.add(edit self, sound: Sound, room: Size) {
  proved require @routes.size == sound.routes.size and sound.has_part(room)
  claim @has_added(old self, sound, room)
  claim @energy() == (old self).energy() + sound.held(room)

  if sound.part == room { @direct += sound.direct }
  for outlet, edit tally in @routes { tally += sound.routes[outlet].held_in(room) }
}

fn Dose.clear(edit self) {
  claim @is_empty() and @routes.size == old @routes.size

  @direct = 0
  for edit tally in @routes { tally = 0 }
}
