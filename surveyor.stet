// Carries out one of a plan's surveys. `sounds` is by source and then by band.

import ./meter
import ./peaks { Peaks }
import ./plan { Plan, Survey }
import ./sound { Sound }

// The first tick that had a survey's peak loudness.
pub data Peak { tick: Int }

// What a survey has found in the `ticks` ticks that it has counted so far. Levels are in decibels.
// If it has heard nothing, they're all minus infinity, and there's no `peak`.
pub data Reading { ticks: Int, peak_db: F64, peak: Peak?, ticks_over: Int, events: Int }

pub type Surveyor { pub readonly survey: Survey, pub readonly peaks: Peaks }

pub fn Surveyor.new(survey: Survey) -> Surveyor {
  Surveyor { survey, peaks: Peaks.new(survey.event_level_db) }
}

// Takes the sounds as they are after `tick`, and counts them if that's in the period.
pub fn Surveyor.listen(edit self, plan: Plan, sounds: [List<Sound>], tick: Int) {
  // The period's end may be too late to fit in an Int.
  if tick < @survey.start or tick - @survey.start >= @survey.ticks { return }

  _ = @peaks.observe(meter.loudness(plan, sounds, @survey.room))
}

pub fn Surveyor.reading(self) -> Reading {
  Reading {
    ticks: @peaks.ticks,
    peak_db: @peaks.highest,
    peak: @peak(),
    ticks_over: @peaks.ticks_over,
    events: @peaks.events,
  }
}

fn Surveyor.peak(self) -> Peak? {
  ticks_before = try @peaks.highest_at
  Peak { tick: @survey.start + ticks_before }
}
