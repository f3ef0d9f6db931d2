// Carries out one of a plan's surveys. `sounds` is by source and then by band.

import ./decibels { silence }
import ./exposure { Exposure }
import ./gauge { Gauge }
import ./hearing { HeardPath }
import ./meter
import ./network { Outlet }
import ./peaks { Peaks }
import ./plan { Plan, Survey }
import ./sound { Sound }

// The first tick that had a survey's peak loudness, and the path that was heard most in that tick.
pub data Peak { tick: Int, source: Size, first_junction: Size? }

// It's pending until the period's last tick has run.
pub type Verdict = pending | passes | fails_on_average | fails_on_events | fails_on_both

// What a survey has found in the `ticks` ticks that it has counted so far. Levels are in decibels,
// and all but `band_averages_db` are weighted. If it has heard nothing, they're all minus infinity,
// and there's no `peak` and no path. `paths` has the most heard first.
pub data Reading {
  ticks: Int,
  average_db: F64,
  band_averages_db: List<F64>,
  peak_db: F64,
  peak: Peak?,
  ticks_over: Int,
  events: Int,
  paths: List<HeardPath>,
  verdict: Verdict,
}

// `heard` is the energy that the room held, added up over the ticks that were counted.
// `at_peak` is what it held in the peak's tick alone.
pub type Surveyor {
  pub readonly survey: Survey,
  pub readonly peaks: Peaks,
  pub readonly heard: Exposure,
  pub readonly at_peak: Exposure,
}

pub spec fn Reading.is_silent(self) -> Bool {
  @average_db == silence
    and (every level in @band_averages_db { level == silence })
    and @peak_db == silence
    and @peak is none
    and @ticks_over == 0
    and @events == 0
    and @paths.is_empty()
    and @verdict is :pending | :passes
}

// Says whether the verdict is what the survey's rules make of the rest of the reading.
pub spec fn Reading.is_judged_by(self, survey: Survey) -> Bool {
  is_done = @ticks == survey.ticks
  (@verdict is :pending) == not is_done
    and (@verdict is :fails_on_average | :fails_on_both)
      == (is_done and @average_db > survey.average_limit_db)
    and (@verdict is :fails_on_events | :fails_on_both)
      == (is_done and @events > survey.events_allowed)
}

// Says whether it has a tally for each of the plan's paths, and has counted its period so far.
pub spec fn Surveyor.is_at(self, ticks_run: Int, plan: Plan, outlets: [List<Outlet>]) -> Bool {
  @is_readable(plan, outlets) and @peaks.ticks == @survey.ticks_within(ticks_run)
}

spec fn Surveyor.is_readable(self, plan: Plan, outlets: [List<Outlet>]) -> Bool {
  @survey.is_valid(plan)
    and identical(@peaks.event_level, @survey.event_level_db)
    and @peaks.ticks <= @survey.ticks_within(Int.max_value())
    and @heard.fits(plan, outlets)
    and @at_peak.fits(plan, outlets)
    and @knows_its_peak(plan)
}

// Says whether a peak, if there is one, has some energy to blame on a path.
spec fn Surveyor.knows_its_peak(self, plan: Plan) -> Bool {
  @peaks.highest_at is none or any band in 0..plan.bands.size { @at_peak.energy(band) > 0 }
}

pub spec fn Surveyor.is_finished(self) -> Bool { @peaks.ticks == @survey.ticks }

pub spec fn Surveyor.is_silent(self) -> Bool {
  @heard.is_empty() and @peaks.highest_at is none and @peaks.ticks_over == 0 and @peaks.events == 0
}

// Says whether, since `before`, it has counted the room as it is in `sounds` if `tick` is in its
// period, and is unchanged if it isn't.
pub spec fn Surveyor.has_listened(
  self,
  before: Surveyor,
  sounds: [List<Sound>],
  loudness: F64,
  tick: Int,
) -> Bool {
  survey = before.survey
  if not survey.covers(tick) { return identical(self, before) }

  identical(@survey, survey)
    and identical(@peaks.history, before.peaks.history + [loudness])
    and @heard.has_added(before.heard, sounds, survey.room)
    and (every band: Int {
      @heard.energy(band) == before.heard.energy(band) + meter.held(sounds, survey.room, band)
    })
    and if @peaks.highest_at == before.peaks.ticks {
      @at_peak.is_just(sounds, survey.room)
    } else {
      @at_peak == before.at_peak
    }
}

// Says whether it has still heard nothing, if it hadn't `before` and no sound has reached its room.
pub spec fn Surveyor.stays_silent(
  self,
  before: Surveyor,
  plan: Plan,
  sounds: [List<Sound>],
) -> Bool {
  if before.is_silent() and meter.is_spared_in_all(plan, sounds, @survey.room) { @is_silent() }
}

pub fn Surveyor.new(survey: Survey, sounds: [List<Sound>]) -> Surveyor {
  claim identical(result.survey, survey) and result.peaks.ticks == 0 and result.is_silent()
  claim identical(result.peaks.event_level, survey.event_level_db)
  claim result.heard.matches(sounds) and result.at_peak.matches(sounds)

  nothing = Exposure.new(sounds)
  Surveyor { survey, peaks: Peaks.new(survey.event_level_db), heard: nothing, at_peak: nothing }
}

// Counts the sounds as they are after `tick`. Only the proof reads `outlets` and `tick`.
pub fn Surveyor.listen(
  edit self,
  plan: Plan,
  outlets: [List<Outlet>],
  sounds: [List<Sound>],
  edit gauge: Gauge,
  tick: Int,
) {
  proved require plan.is_valid() and meter.can_read(plan, sounds, @survey.room)
  proved require 0 <= tick < Int.max_value()
    and @survey.covers(tick)
    and @is_at(tick, plan, outlets)
  proved require @heard.matches(sounds)
    and @at_peak.matches(sounds)
    and gauge.is_true_of(plan, sounds)
  claim gauge.is_true_of(plan, sounds)
  claim @has_listened(old self, sounds, meter.loudness(plan, sounds, @survey.room), tick)
  claim identical(@survey, old @survey) and @is_at(tick + 1, plan, outlets)
  claim @stays_silent(old self, plan, sounds)

  loudness = gauge.loudness(plan, sounds, @survey.room)
  @heard.add(sounds, gauge.sounding, @survey.room)
  if @peaks.observe(loudness) {
    @at_peak.clear()
    @at_peak.add(sounds, gauge.sounding, @survey.room)
  }
}

pub fn Surveyor.reading(self, plan: Plan, outlets: [List<Outlet>]) -> Reading {
  proved require plan.is_valid() and @is_readable(plan, outlets)
  claim result.ticks == @peaks.ticks
    and result.ticks_over == @peaks.ticks_over
    and result.events == @peaks.events
  claim identical(result.peak_db, @peaks.highest)
  claim if result.peak is some(peak) {
    @peaks.highest_at is some(at)
      and peak.tick == @survey.start + at
      and hearing.rank(@at_peak, 1, plan, outlets, @survey.room).first() is some(top)
      and peak.source == top.source
      and peak.first_junction == top.first_junction
  } else {
    @peaks.highest_at is none
  }

  // The averages and the paths come from the same tallies.
  claim meter.are_averages(
    result.band_averages_db,
    plan,
    @survey.room,
    @heard.by_band(plan),
    @peaks.ticks,
  )
  claim identical(result.average_db, meter.weigh(plan, result.band_averages_db))
  claim identical(result.paths, hearing.rank(@heard, @peaks.ticks, plan, outlets, @survey.room))
  claim result.is_judged_by(@survey)
  claim if @is_silent() { result.is_silent() }

  band_averages_db = meter.band_averages(plan, @survey.room, @heard.by_band(plan), @peaks.ticks)
  average_db = meter.weigh(plan, band_averages_db)

  Reading {
    ticks: @peaks.ticks,
    average_db,
    band_averages_db,
    peak_db: @peaks.highest,
    peak: @peak(plan, outlets),
    ticks_over: @peaks.ticks_over,
    events: @peaks.events,
    paths: hearing.rank(@heard, @peaks.ticks, plan, outlets, @survey.room),
    verdict: @verdict(average_db),
  }
}

fn Surveyor.peak(self, plan: Plan, outlets: [List<Outlet>]) -> Peak? {
  proved require plan.is_valid() and @is_readable(plan, outlets)

  ticks_before = try @peaks.highest_at
  paths = hearing.rank(@at_peak, 1, plan, outlets, @survey.room)
  top = paths.first() else never
  Peak {
    tick: @survey.start + ticks_before,
    source: top.source,
    first_junction: top.first_junction,
  }
}

fn Surveyor.verdict(self, average_db: F64) -> Verdict {
  if @peaks.ticks < @survey.ticks { return :pending }
  judge(average_db > @survey.average_limit_db, @peaks.events > @survey.events_allowed)
}

table judge(is_too_loud: Bool, has_too_many_events: Bool) -> Verdict {
  false | false => :passes
  true  | false => :fails_on_average
  false | true  => :fails_on_events
  true  | true  => :fails_on_both
}
