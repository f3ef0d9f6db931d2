// Carries out all of a plan's surveys. `sounds` is by source and then by band.

import ./agenda { Agenda }
import ./gauge { Gauge }
import ./meter
import ./network { Network, Outlet }
import ./plan { Plan }
import ./sound { Sound, come_from }
import ./surveyor { Surveyor }

// `surveyors` has one for each of the plan's surveys, and `agenda` says which are under way.
pub type Roster { pub readonly surveyors: List<Surveyor>, pub readonly agenda: Agenda }

// Says whether each survey has counted its period so far, and the agenda is ready for the next
// tick.
pub spec fn Roster.is_at(self, ticks_run: Int, plan: Plan, network: Network) -> Bool {
  @agenda.is_at(ticks_run, plan.surveys) and are_at(@surveyors, ticks_run, plan, network.outlets)
}

spec fn are_at(surveyors: [Surveyor], ticks_run: Int, plan: Plan, outlets: [List<Outlet>]) -> Bool {
  surveyors.size == plan.surveys.size and every index, each in surveyors {
    identical(each.survey, plan.surveys[index]) and each.is_at(ticks_run, plan, outlets)
  }
}

pub fn Roster.new(plan: Plan, sounds: [List<Sound>]) -> Roster {
  proved require plan.is_valid()

  surveyors = plan.surveys.map(survey => Surveyor.new(survey, sounds))
  Roster { surveyors, agenda: Agenda.new(plan.surveys) }
}

// Says whether any survey has the next tick in its period.
pub fn Roster.is_listening(self) -> Bool { not @agenda.under_way.is_empty() }

// Has each survey that's under way count the sounds as they are after `tick`, and then moves on to
// the next tick. Only the proof reads `network`.
pub fn Roster.listen(
  edit self,
  plan: Plan,
  network: Network,
  sounds: [List<Sound>],
  edit gauge: Gauge,
  tick: Int,
) {
  proved require plan.is_valid() and network.follows(plan) and come_from(sounds, plan, network)
  proved require 0 <= tick < Int.max_value() and @is_at(tick, plan, network)
  proved require if @is_listening() { gauge.is_true_of(plan, sounds) }
  claim @is_at(tick + 1, plan, network)
  claim if (old gauge).is_true_of(plan, sounds) { gauge.is_true_of(plan, sounds) }
  claim every index, each in @surveyors {
    before = (old @surveyors)[index]
    each.has_listened(before, sounds, meter.loudness(plan, sounds, each.survey.room), tick)
      and each.stays_silent(before, plan, sounds)
  }

  for index in @agenda.under_way {
    invariant if (old gauge).is_true_of(plan, sounds) { gauge.is_true_of(plan, sounds) }
    invariant every other, each in @surveyors {
      before = (old @surveyors)[other]
      if _rest.has(other) or not @agenda.under_way.has(other) {
        identical(each, before)
      } else {
        each.has_listened(before, sounds, meter.loudness(plan, sounds, each.survey.room), tick)
          and each.is_at(tick + 1, plan, network.outlets)
          and each.stays_silent(before, plan, sounds)
      }
    }

    @surveyors[index].listen(plan, network.outlets, sounds, edit gauge, tick)
  }

  @agenda.move_to(tick + 1, plan.surveys)
}
