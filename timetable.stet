// Keeps track of what one source gives out, so that a tick needn't look through its noises.

import ./plan { Noise, Plan, Source }

// `output` is the attojoules that the source gives out in each band in the next tick to run.
// `changes` has each tick at which a noise starts or stops, and what that adds to each band's
// output.
pub type Timetable { pub readonly output: List<i128>, changes: Map<Int, List<i128>> = Map() }
  claim every _, change in @changes { change.size == @output.size }

// Says whether each of the plan's sources has a timetable that's ready for `tick`.
pub spec fn are_at(timetables: [Timetable], tick: Int, plan: Plan) -> Bool {
  timetables.size == plan.sources.size
    and every source, timetable in timetables { timetable.is_at(tick, plan, plan.sources[source]) }
}

// Says whether the output is what the source's noises give out at `tick`, and the changes lead from
// each tick's output to the next one's.
pub spec fn Timetable.is_at(self, tick: Int, plan: Plan, source: Source) -> Bool {
  @output.size == plan.bands.size
    and (every band, energy in @output { energy == plan.given_out(source, band, tick) })
    and @has_changes_for(plan, source.noises)
}

spec fn Timetable.has_changes_for(self, plan: Plan, noises: [Noise]) -> Bool {
  every tick in 0..=Int.max_value() {
    every band in 0..@output.size {
      @change_at(tick, band)
        == noises.sum(noise => plan.given_by(noise, band, tick))
          - noises.sum(noise => plan.given_by(noise, band, tick - 1))
    }
  }
}

spec fn Timetable.change_at(self, tick: Int, band: Int) -> Int {
  if @changes.get(tick) is some(change) and 0 <= band < change.size { change[band] } else { 0 }
}

pub fn Timetable.new(plan: Plan, source: Source) -> Timetable {
  proved require source.is_valid(plan)
  claim result.is_at(0, plan, source)

  var timetable = Timetable { output: List.filled(plan.bands.size, 0) }
  for index, noise in source.noises {
    invariant timetable.has_changes_for(plan, source.noises[..index])

    energies = noise.watts.map(watts => plan.energy_per_tick(watts) else never)
    timetable.add_change(noise.start, energies)

    // A noise that would stop after the last tick that can be counted never stops.
    if noise.start.checked_add(noise.ticks) is some(stop) {
      timetable.add_change(stop, energies.map(energy => -energy))
    }
  }

  timetable.move_to(0, plan, source)
  timetable
}

fn Timetable.add_change(edit self, tick: Int, energies: [Int]) {
  proved require energies.size == @output.size
  claim @output == old @output
  claim every other: Int {
    every band, energy in energies {
      @change_at(other, band)
        == (old self).change_at(other, band) + if other == tick { energy } else { 0 }
    }
  }

  edit change = @changes.get_or_insert_by(tick, () => List.filled(energies.size, 0))
  for band, energy in energies { change[band] += energy }
}

// Moves on from the tick before. Only the proof reads `plan` and `source`.
pub fn Timetable.move_to(edit self, tick: Int, plan: Plan, source: Source) {
  proved require tick >= 0 and @is_at(tick - 1, plan, source)
  claim @is_at(tick, plan, source)

  change = @changes.get(tick) else return
  for band, edit energy in @output {
    // The new output fits, since no noise gives out more than an Int.
    proof sum_bounds(source.noises, noise => plan.given_by(noise, band, tick), 0, Int.max_value())
    energy += change[band]
  }
}
