// Keeps track of which surveys are under way, so that a tick needn't look through the others.

import ./plan { Survey }

// `under_way` has the position of each survey whose period has the next tick to run. `changes` has
// each tick at which a period starts or stops, and the surveys for which it does.
pub type Agenda { pub readonly under_way: Set<Size> = Set(), changes: Map<Int, List<Size>> = Map() }

// Says whether just the surveys that cover `tick` are under way, and no change is missing.
pub spec fn Agenda.is_at(self, tick: Int, surveys: [Survey]) -> Bool {
  (every index in @under_way { index < surveys.size })
    and (every index, survey in surveys { @under_way.has(index) == survey.covers(tick) })
    and @has_changes_for(surveys)
}

spec fn Agenda.has_changes_for(self, surveys: [Survey]) -> Bool {
  (every _, listed in @changes {
    every index in listed { index < surveys.size }
  })
    and every index, survey in surveys {
      every tick in 0..=Int.max_value() {
        survey.covers(tick) == survey.covers(tick - 1) or @lists(tick, index)
      }
    }
}

spec fn Agenda.lists(self, tick: Int, index: Int) -> Bool {
  @changes.get(tick) is some(listed) and any each in listed { each == index }
}

pub fn Agenda.new(surveys: [Survey]) -> Agenda {
  proved require every survey in surveys { survey.start >= 0 }
  claim result.is_at(0, surveys)

  var agenda = Agenda {}
  for index, survey in surveys {
    invariant agenda.has_changes_for(surveys[..index])

    agenda.add_change(survey.start, index)

    // A period that would stop after the last tick that can be counted never stops.
    if survey.start.checked_add(survey.ticks) is some(stop) { agenda.add_change(stop, index) }
  }

  agenda.move_to(0, surveys)
  agenda
}

fn Agenda.add_change(edit self, tick: Int, index: Size) {
  @changes.get_or_insert(tick, []).push(index)
}

// Moves on from the tick before.
pub fn Agenda.move_to(edit self, tick: Int, surveys: [Survey]) {
  proved require tick >= 0 and @is_at(tick - 1, surveys)
  proved require every survey in surveys { survey.start >= 0 }
  claim @is_at(tick, surveys)

  changed = @changes.get(tick) else return
  for done, index in changed {
    invariant every other, survey in surveys {
      @under_way.has(other) == survey.covers(tick)
        or any later in done..changed.size { changed[later] == other }
    }

    // The period's end may be too late to fit in an Int.
    if 0 <= tick - surveys[index].start < surveys[index].ticks {
      @under_way.add(index)
    } else {
      @under_way.swap_remove(index)
    }
  }
}
