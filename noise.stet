// Steps sound energy through the rooms, walls and floors of a building, for a program in C.

// A panic would abort the tool, so every index and sum here and in the imports has to be proved.
must only panic explicitly

import ./decibels { silence }
import ./doorways { Doorways }
import ./gauge { Gauge }
import ./isolation
import ./meter
import ./network { Network }
import ./plan { BadPlan, Plan, Tally, to_joules }
import ./ranking { Path }
import ./roster { Roster }
import ./sound { Sound, come_from, energy_in, energy_of }
import ./stepping { TooLoud, would_overflow }
import ./surveyor { Reading }
import ./timetable { Timetable }
import ./watch { Disturbance, Watch }

// The part is a panel, or isn't in the plan.
pub data NotARoom { part: Int }

// The junction has no `when_open`, or isn't in the plan.
pub data NotADoor { junction: Int }

// The plan has no survey at this position.
pub data NotASurvey { survey: Int }

// Why a change to a limit was refused: the plan has no limit at that position, the decibels aren't
// finite, or the number of ticks is under 1. If several are wrong, it's the first of them.
pub type BadChange = no_such_limit | bad_decibels | bad_ticks

// A building and the sound in it. A program in C holds it as a handle, and can't see these fields.
// - `plan` is the caller's plan, with the limits as they began.
// - `network` has which doors are open, and the shares of energy that each part passes on.
// - `doorways` remembers which doors have just moved, so that the next ticks can be eased.
// - `timetables` has what each source gives out in the next tick.
// - `sounds` has the energy in the building, by source and then by band.
// - `watches` has each limit as it is now, and the run of loud ticks that it's counting.
// - `roster` has what each survey has heard, and an agenda of which surveys are under way, so that
//   a tick needn't visit the others.
// - `gauge` works out a room's loudness once in a tick, however many limits and surveys ask for it.
// - `tick` is how many ticks have run.
// - `doors` and `last_network` are only for proofs. They have what was open at each tick so far,
//   and the shares that the last tick ran with.
//
// Every claim here is proved, including those that begin `every pub method`. The C header puts
// those under "not proved" even in a release, which is a mistake in how Stet labels them: a method
// that breaks one fails `stet prove`. They're here to bind methods that are added later. For
// today's, the header also lists these rules as proved under `step`, `set_door`, `set_limit` and
// `restart_ranking`, which are the only ones that change a simulation.
pub type Simulation {
  plan: Plan,
  network: Network,
  doorways: Doorways,
  timetables: List<Timetable>,
  sounds: List<List<Sound>>,
  watches: List<Watch>,
  roster: Roster,
  gauge: Gauge = Gauge.new(),
  tick: Int = 0,
  doors: ProofOnly<List<List<Bool>>> = proof_only([]),
  last_network: ProofOnly<Network>,
}
  claim @plan.is_valid() and @tick >= 0
  claim @network.follows(@plan) and @doorways.fits(@plan)
  claim come_from(@sounds, @plan, @network)

  // Each source has a timetable, which has just what its noises give out in the next tick.
  claim timetable.are_at(@timetables, @tick, @plan)

  // Proved of each method: the plan never changes.
  claim every pub method { identical(@plan, old @plan) }

  // Proved of each method: only a door changes what the junctions carry.
  claim every pub method except [set_door] { @network == old @network }

  // Proved of each method: only a door that moves gives a tick anything to ease.
  claim every pub method except [set_door] {
    if (old @doorways).are_still() { @doorways.are_still() }
  }

  // **Isolation.** Proved of each method: no energy gets into a zone that's sealed in its band.
  claim every pub method {
    isolation.stays_out(old @sounds, @sounds, old @plan, old @network.is_open)
  }

  // **Isolation.** A source has no energy in a zone that it's outside, if that was always sealed.
  claim @doors.size == @tick and isolation.avoid_sealed_zones(@sounds, @plan, @doors)

  // **Disturbance.** Each limit has a watch on its room, which has seen one level for each tick.
  claim @watches.size == @plan.limits.size and every index, each in @watches {
    each.limit.room == @plan.limits[index].room
      and each.limit.decibels.is_finite()
      and each.history.size == @tick
  }

  // **Disturbance.** Proved of each method: only a tick counts toward a limit.
  claim every pub method except [step, set_limit] { identical(@watches, old @watches) }
  claim every pub method except [step] {
    every index, each in @watches { identical(each.history, (old @watches)[index].history) }
  }

  // **Disturbance.** Proved of each method: only `set_limit` changes a limit.
  claim every pub method except [set_limit] {
    every index, each in @watches { identical(each.limit, (old @watches)[index].limit) }
  }

  // **Silence.** Proved of each method: only a tick changes the energy.
  claim every pub method except [step] { energy_in(@sounds) == energy_in(old @sounds) }

  // **Ranking.** Proved of each method: only a tick or a restart changes a tally.
  claim every pub method except [step, restart_ranking] { @sounds == old @sounds }

  // **Survey.** Each survey has counted just the ticks of its period that have run, and the next
  // tick will visit just the surveys that it's in the period of.
  claim @roster.is_at(@tick, @plan, @network)

  // **Isolation.** A survey has heard nothing in a room that no source has had a path to.
  claim isolation.are_silent_if_cut_off(@roster.surveyors, @plan, @doors)

  // **Survey.** Proved of each method: only a tick changes a survey, and not once it's finished.
  claim every pub method except [step] { identical(@roster.surveyors, old @roster.surveyors) }
  claim every pub method {
    @network.outlets == old @network.outlets and every index, each in old @roster.surveyors {
      if each.is_finished() { identical(@roster.surveyors[index], each) }
    }
  }

// Starts with a silent building. The plan is copied, so the caller needn't keep it.
export fn Simulation.new(plan: Plan) -> Simulation fails BadPlan {
  // **Mistakes.** A plan is refused just if it has one, and the failure says where.
  claim succeeds == plan.is_valid()
  claim if fails BadPlan(problem) { plan.has_mistake_at(problem.item) }
  claim if succeeds {
    identical(result.plan, plan) and not result.network.is_open.has(true)
  }

  // **Ranking.** No path has delivered anything yet.
  claim if succeeds {
    result.tick == 0 and every bands in result.sounds {
      every sound in bands { sound.energy() == 0 and sound.has_no_tallies() }
    }
  }

  // **Isolation.** Each source starts with nothing in any zone that it's outside.
  claim if succeeds {
    every source, bands in result.sounds {
      every sound in bands {
        every zone: Set<Int> { zone.has(plan.sources[source].part) or sound.avoids(zone) }
      }
    }
  }

  // No door has moved yet.
  claim if succeeds { result.doorways.are_still() }

  // **Disturbance.** Each limit starts as the plan gives it.
  claim if succeeds {
    every index, each in result.watches { identical(each.limit, plan.limits[index]) }
  }

  // **Survey.** None has heard anything yet.
  claim if succeeds {
    every each in result.roster.surveyors { each.is_silent() }
  }

  plan.check()
  network = Network.new(plan)
  sounds = plan.sources.map(source => List.filled(plan.bands.size, Sound.new(network, source.part)))
  timetables = plan.sources.map(source => Timetable.new(plan, source))
  watches = plan.limits.map(limit => Watch.new(limit))
  roster = Roster.new(plan, sounds)
  Simulation {
    plan,
    network,
    doorways: Doorways.new(),
    timetables,
    sounds,
    watches,
    roster,
    last_network: proof_only(network),
  }
}

// Returns how many ticks have run, which is also the number of the next one.
export fn Simulation.ticks_run(self) -> Int {
  claim result == @tick

  @tick
}

// Returns the energy in the whole building.
export fn Simulation.total_joules(self) -> F64 {
  claim identical(result, to_joules(i128(energy_in(@sounds))))

  var total: Tally = 0
  for source, bands in @sounds {
    invariant total == energy_in(@sounds[..source])

    for band, sound in bands {
      invariant total == energy_in(@sounds[..source]) + energy_of(bands[..band])

      total += sound.total()
    }
  }

  to_joules(total)
}

// Returns a room's sound pressure level in each band, in unweighted decibels. Exact silence is
// minus infinity.
export fn Simulation.band_levels(self, room: Int) -> List<F64> fails NotARoom {
  claim succeeds == @plan.is_room(room)
  claim if succeeds { meter.are_levels(result, @plan, @sounds, room) }

  // **Isolation.** A band is exactly silent in a zone that every source has stayed out of.
  claim if succeeds {
    every band, level in result {
      every zone: Set<Int> {
        if zone.has(room) and every bands in @sounds { bands[band].avoids(zone) } {
          level == silence
        }
      }
    }
  }

  // **Isolation.** So it's silent if no source has had a path to the room in that band.
  claim if succeeds {
    every band, level in result {
      if @plan.is_cut_off_in(@doors, room, band) { level == silence }
    }
  }

  @check_room(room)
  meter.band_levels(@plan, @sounds, room)
}

// Returns a room's level over all the bands, in weighted decibels. Exact silence is minus infinity.
export fn Simulation.loudness(self, room: Int) -> F64 fails NotARoom {
  claim succeeds == @plan.is_room(room)
  claim if succeeds { identical(result, meter.loudness(@plan, @sounds, room)) }

  // **Isolation.** A room that no source has had a path to is exactly silent.
  claim if succeeds and @plan.is_cut_off(@doors, room) { result == silence }

  @check_room(room)
  meter.loudness(@plan, @sounds, room)
}

fn Simulation.check_room(self, part: Int) fails NotARoom {
  if @plan.room_volume(part) is none { fail NotARoom { part } }
}

// Returns every path that has delivered energy to a room, with the one that delivered most first.
// It counts from the start, or from the last `restart_ranking`.
export fn Simulation.ranked_paths(self, room: Int) -> List<Path> fails NotARoom {
  claim succeeds == @plan.is_room(room)

  // **Ranking.** Each path with a tally is listed once, in order, with that tally's amounts.
  claim if succeeds { ranking.is_ranking(result, @sounds, @network, room) }

  // **Isolation.** Nothing is ranked for a room that no source has had a path to, and no source is
  // blamed in a band in which it had none.
  claim if succeeds and @plan.is_cut_off(@doors, room) { result.is_empty() }
  claim if succeeds {
    every path in result {
      (any band in 0..@plan.bands.size {
        not @plan.has_no_path(@doors, @plan.sources[path.source], room, band)
      })
        and every band, joules in path.joules_by_band {
          if @plan.has_no_path(@doors, @plan.sources[path.source], room, band) { joules == 0.0 }
        }
    }
  }

  @check_room(room)
  proof isolation.spares_what_is_cut_off(@plan, @network, @sounds, @doors, room)
  ranking.rank(@sounds, @network, room)
}

// Forgets what the paths have delivered so far, so that a ranking can cover just the time that a
// door was open, for example. The sound itself carries on.
export fn Simulation.restart_ranking(edit self) {
  // **Ranking.** Every tally goes back to 0, and nothing else changes.
  claim identical(self, Simulation { ..old self, sounds: @sounds })
  claim every source, bands in @sounds {
    every band, sound in bands { sound.is_cleared_from((old @sounds)[source][band]) }
  }

  for edit bands in @sounds {
    for edit sound in bands { sound.clear_tallies() }
  }
}

// Returns what a survey has found in the ticks that it has counted so far. `survey` is its position
// in the plan.
export fn Simulation.read_survey(self, survey: Int) -> Reading fails NotASurvey {
  claim succeeds == (0 <= survey < @plan.surveys.size)

  // **Survey.** A reading depends on nothing that changes, but for what its own survey has counted.
  claim if succeeds {
    identical(result, @roster.surveyors[survey].reading(@plan, @network.outlets))
  }

  // **Survey.** It has the period's ticks that have run, and a verdict once that's all of them.
  claim if succeeds {
    result.ticks == @plan.surveys[survey].ticks_within(@tick)
      and result.is_judged_by(@plan.surveys[survey])
  }

  // **Isolation.** A room that no source has had a path to is surveyed as exactly silent.
  claim if succeeds and @plan.is_cut_off(@doors, @plan.surveys[survey].room) { result.is_silent() }

  found = @roster.surveyors.get(survey) else fail NotASurvey { survey }
  found.reading(@plan, @network.outlets)
}

// Opens or closes a door, from the next tick on. The room beyond hears that a tick later, since
// energy takes a tick to cross.
export fn Simulation.set_door(edit self, junction: Int, is_open: Bool) fails NotADoor {
  claim succeeds == @plan.is_door(junction)

  // **Ranking.** A door changes no tally, and moves no energy until the next tick.
  claim identical(self, Simulation { ..old self, network: @network, doorways: @doorways })
  claim @network.outlets == old @network.outlets
  claim if fails {
    identical(self, old self)
  } else {
    @network.is_open == (old @network.is_open).with_item_at(junction, is_open)
  }

  // A door hasn't moved if it's set before the first tick, or as it already was.
  claim if @tick == 0 or @network.is_open == old @network.is_open {
    identical(@doorways, old @doorways)
  }

  if @plan.junctions.get(junction)?.when_open is none { fail NotADoor { junction } }
  if @tick > 0 and is_open != @network.is_open[junction] { @doorways.note_move(@plan, junction) }
  @network.set_door(@plan, junction, is_open)
}

// Gives a limit new decibels and a new number of ticks, from the next tick on. `limit` is its
// position in the plan. Ticks that have run aren't judged again, so a run of loud ticks that's
// under way carries on, and is reported no more than once.
export fn Simulation.set_limit(edit self, limit: Int, decibels: F64, ticks: Int) fails BadChange {
  // **Mistakes.** A change is refused just if it has one, and the failure names the first.
  spec is_in_plan = 0 <= limit < (old @plan).limits.size
  claim succeeds == (is_in_plan and decibels.is_finite() and ticks >= 1)
  claim if fails BadChange(problem) {
    identical(self, old self) and match problem {
      :no_such_limit => not is_in_plan
      :bad_decibels => is_in_plan and not decibels.is_finite()
      :bad_ticks => is_in_plan and decibels.is_finite()
    }
  }

  // **Disturbance.** That limit has the new numbers and its own room, and nothing else changes.
  claim identical(self, Simulation { ..old self, watches: @watches })
  claim if succeeds {
    every index, each in @watches {
      if index == limit {
        each.is_changed_from((old @watches)[index], decibels, ticks)
      } else {
        identical(each, (old @watches)[index])
      }
    }
  }

  edit found = @watches.get(limit) else fail :no_such_limit
  if not decibels.is_finite() { fail :bad_decibels }
  if ticks < 1 { fail :bad_ticks }
  found.set_limit(decibels, ticks)
}

// Runs one tick, and returns the disturbances that have just lasted long enough to report. If it
// fails, nothing has changed.
export fn Simulation.step(edit self) -> List<Disturbance> fails TooLoud {
  // **Mistakes.** A tick is refused just if a source would have too much energy to count.
  claim if succeeds {
    every source in 0..@sounds.size { not would_overflow(old @sounds, @plan, source, old @tick) }
  } else {
    fails TooLoud(problem) and would_overflow(@sounds, @plan, problem.source, @tick)
  }

  // **Silence.** With all sources silent, the tick runs, and total energy doesn't rise.
  claim if every source in @plan.sources { source.is_silent(old @tick) } {
    succeeds and energy_in(@sounds) <= energy_in(old @sounds)
  }

  // The shares are those that the doors give, unless one has just moved. Even then, there are none
  // where a junction now carries nothing.
  claim if succeeds {
    @last_network.follows(@plan)
      and @last_network.is_laid_out_as(@network)
      and if (old @doorways).are_still() { @last_network == @network }
  }

  // **Ranking.** Each tally grows by just the energy that enters its part by its path.
  // **Blame.** Energy takes the tag of the first junction that it crosses, and keeps it. No source
  // gains more energy in a band than its own noises gave out in that band.
  claim if succeeds {
    every source, bands in old @sounds {
      every band, before in bands {
        emitted = @plan.given_out(@plan.sources[source], band, old @tick)
        @sounds[source][band].has_stepped(before, @last_network, band, emitted)
      }
    }
  }

  // **Disturbance.** Each watch sees its room's loudness, and just those that are due are reported.
  claim if succeeds {
    every index, each in @watches {
      each.has_seen((old @watches)[index], meter.loudness(@plan, @sounds, each.limit.room))
    }
  }

  claim if succeeds { watch.reports_those_due(result, @watches) }

  // **Survey.** Each counts its room as it is after the tick, just if that's in its period.
  claim if succeeds {
    every index, each in @roster.surveyors {
      each.has_listened(
        (old @roster.surveyors)[index],
        @sounds,
        meter.loudness(@plan, @sounds, each.survey.room),
        old @tick,
      )
    }
  }

  // **Isolation.** No energy gets into a zone that's sealed in its band.
  claim isolation.stays_out(old @sounds, @sounds, old @plan, old @network.is_open)
  claim identical(@plan, old @plan) and @network == old @network

  // **Isolation.** A room that no source has had a path to is never reported.
  claim if succeeds {
    every report in result { not @plan.is_cut_off(@doors, report.room) }
  }

  claim if fails {
    identical(self, old self)
  } else {
    @tick == old @tick + 1 and @doors == old @doors + [@network.is_open]
  }

  emissions = stepping.emissions(@timetables, @sounds, @plan, @tick)
  eased = @doorways.ease(@plan, @network, @sounds, emissions)
  network = eased else @network
  proof network.keeps_seals(@plan)
  stepping.step_sounds(edit @sounds, network, emissions)
  @last_network = proof_only(network)

  @tick += 1
  for source, edit each in @timetables { each.move_to(@tick, @plan, @plan.sources[source]) }
  @doors = proof_only(@doors + [@network.is_open])
  proof isolation.spares_rooms_that_are_cut_off(@plan, @network, @sounds, @doors)

  // Only surveys and limits read the gauge, so a tick without them doesn't pay for it.
  if @roster.is_listening() or not @watches.is_empty() { @gauge.start_over(@plan, @sounds) }
  @roster.listen(@plan, @network, @sounds, edit @gauge, @tick - 1)
  if @watches.is_empty() { return [] }
  watch.observe_all(edit @watches, @gauge.loudness_at_limits(@plan, @sounds), @tick)
}
