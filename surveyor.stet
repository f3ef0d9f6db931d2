// Carries out one of a plan's surveys. `sounds` is by source and then by band.

import ./exposure { Exposure }
import ./hearing { HeardPath }
import ./meter
import ./network { Network }
import ./peaks { Peaks }
import ./plan { Plan, Survey }
import ./sound { Sound }

// The first tick that had a survey's peak loudness, and the path that was heard most in that tick.
pub data Peak { tick: Int, source: Size, first_junction: Size? }

// It's pending until the period's last tick has run.
pub type Verdict = pending | passes | fails_on_average | fails_on_events | fails_on_both

// What a survey has found in the `ticks` ticks that it has counted so far. Levels are in decibels,
// and all but `band_averages_db` are weighted. If it has heard nothing, they're all minus infinity,
// and there's no `peak` and no path. `paths` has the most heard first.
pub data Reading {
  ticks: Int,
  average_db: F64,
  band_averages_db: List<F64>,
  peak_db: F64,
  peak: Peak?,
  ticks_over: Int,
  events: Int,
  paths: List<HeardPath>,
  verdict: Verdict,
}

// `heard` is the energy that the room held, added up over the ticks that were counted.
// `at_peak` is what it held in the peak's tick alone.
pub type Surveyor {
  pub readonly survey: Survey,
  pub readonly peaks: Peaks,
  pub readonly heard: Exposure,
  pub readonly at_peak: Exposure,
}

pub fn Surveyor.new(survey: Survey, sounds: [List<Sound>]) -> Surveyor {
  nothing = Exposure.new(sounds)
  Surveyor { survey, peaks: Peaks.new(survey.event_level_db), heard: nothing, at_peak: nothing }
}

// Takes the sounds as they are after `tick`, and counts them if that's in the period.
pub fn Surveyor.listen(edit self, plan: Plan, sounds: [List<Sound>], tick: Int) {
  // The period's end may be too late to fit in an Int.
  if tick < @survey.start or tick - @survey.start >= @survey.ticks { return }

  @heard.add(sounds, @survey.room)
  if @peaks.observe(meter.loudness(plan, sounds, @survey.room)) {
    @at_peak.clear()
    @at_peak.add(sounds, @survey.room)
  }
}

pub fn Surveyor.reading(self, plan: Plan, network: Network) -> Reading {
  band_averages_db = meter.band_averages(plan, @survey.room, @heard.by_band(plan), @peaks.ticks)
  average_db = meter.weigh(plan, band_averages_db)

  Reading {
    ticks: @peaks.ticks,
    average_db,
    band_averages_db,
    peak_db: @peaks.highest,
    peak: @peak(plan, network),
    ticks_over: @peaks.ticks_over,
    events: @peaks.events,
    paths: hearing.rank(@heard, @peaks.ticks, plan, network, @survey.room),
    verdict: @verdict(average_db),
  }
}

fn Surveyor.peak(self, plan: Plan, network: Network) -> Peak? {
  ticks_before = try @peaks.highest_at
  paths = hearing.rank(@at_peak, 1, plan, network, @survey.room)
  top = paths.first() else panic("a room that isn't silent holds some path's energy")
  Peak {
    tick: @survey.start + ticks_before,
    source: top.source,
    first_junction: top.first_junction,
  }
}

fn Surveyor.verdict(self, average_db: F64) -> Verdict {
  if @peaks.ticks < @survey.ticks { return :pending }
  judge(average_db > @survey.average_limit_db, @peaks.events > @survey.events_allowed)
}

table judge(is_too_loud: Bool, has_too_many_events: Bool) -> Verdict {
  false | false => :passes
  true  | false => :fails_on_average
  false | true  => :fails_on_events
  true  | true  => :fails_on_both
}
