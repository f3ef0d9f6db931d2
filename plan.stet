// What the caller supplies, and the checks on it. Items refer to each other by their positions in
// the plan's lists, from 0. The fields are plain numbers and not ranged ones, so that a mistake in
// a drawing comes back as a failure that says where it is, and doesn't stop the C program.

import math { tau }

// A pitch band. `hertz` is its center. `weighting_db` is added to its level when the bands are
// summed into one loudness, so use the A-weighting for dB(A), or 0 for none.
pub data Band { hertz: F64, weighting_db: F64 }

// A loss factor for each band. With a factor of x, a part loses 2 pi * hertz * x of its energy a
// second. 0 loses nothing.
pub type LossTable = List<F64>

// A room has a volume, in cubic meters. A panel is a wall, a floor or any other solid part.
pub type Shape = room(F64) | panel

// Something that holds sound. `losses` is what it turns to heat, or loses to the outside.
pub data Part { shape: Shape, losses: LossTable }

// What a junction carries from its `from` to its `to`, and what it carries back.
pub data Coupling { forward: LossTable, backward: LossTable }

// Joins two parts. A junction with a `when_open` is a door, and uses that in place of `coupling`
// while it's open. Doors start closed.
pub data Junction { from: Int, to: Int, coupling: Coupling, when_open: Coupling? = none }

// Sounds for `ticks` ticks from tick `start`, with a power for each band. The first tick is 0.
pub data Noise { start: Int, ticks: Int, watts: List<F64> }

// Something that makes noises in a part, such as a stereo in a room or feet on a floor.
pub data Source { part: Int, noises: List<Noise> }

pub spec fn Source.is_silent(self, tick: Int) -> Bool {
  every noise in @noises { not noise.start <= tick < noise.start + noise.ticks }
}

// A room is disturbed once it has been louder than `decibels` for `ticks` ticks in a row.
pub data Limit { room: Int, decibels: F64, ticks: Int }

// Listens to a room for `ticks` ticks from tick `start`. The room passes if its average loudness
// isn't over `average_limit_db`, and it has no more than `events_allowed` events. An event is an
// unbroken run of ticks that are louder than `event_level_db`.
pub data Survey {
  room: Int,
  start: Int,
  ticks: Int,
  average_limit_db: F64,
  event_level_db: F64,
  events_allowed: Int,
}

pub spec fn Survey.covers(self, tick: Int) -> Bool { @start <= tick < @start + @ticks }

// Returns how many of the period's ticks are among the first `ticks_run`.
pub spec fn Survey.ticks_within(self, ticks_run: Int) -> Int {
  max(0, min(ticks_run, @start + @ticks) - @start)
}

pub data Plan {
  tick_seconds: F64,
  bands: List<Band>,
  parts: List<Part>,
  junctions: List<Junction> = [],
  sources: List<Source> = [],
  limits: List<Limit> = [],
  surveys: List<Survey> = [],
}

// Where a mistake is. A noise is reported under its source.
pub type Item =
  | plan
  | band(Size)
  | part(Size)
  | junction(Size)
  | source(Size)
  | limit(Size)
  | survey(Size)

pub table Flaw    | message: Str {
  bad_tick        | "the tick must be a finite time above 0"
  no_bands        | "there must be at least one band"
  bad_pitch       | "the pitch must be finite and above 0"
  bad_decibels    | "decibels must be finite"
  bad_volume      | "the volume must be finite and above 0"
  wrong_size      | "a table must have one number for each band"
  bad_loss_factor | "a loss factor is negative, not a number or too large"
  bad_power       | "a power is negative, not a number or too large"
  bad_timing      | "it must last a tick or more, and not start before tick 0"
  no_such_part    | "it names a part that isn't in the plan"
  joins_itself    | "it joins a part to itself"
  not_a_room      | "it must name a room"
  bad_event_count | "it must allow 0 events or more"
}

pub data BadPlan { item: Item, flaw: Flaw }

// Says what's wrong with a plan, as in "junction 3: it joins a part to itself".
export fn BadPlan.describe(self) -> Text {
  place: Text = match @item {
    :plan => "plan"
    :band(index) => "band {index}"
    :part(index) => "part {index}"
    :junction(index) => "junction {index}"
    :source(index) => "source {index}"
    :limit(index) => "limit {index}"
    :survey(index) => "survey {index}"
  }

  "{place}: {@flaw.message}"
}

// Energy is counted in whole attojoules, so that passing it on can never round it up.
pub type Energy = Int where it >= 0
pub const attojoules_per_joule = 1e18

// Energy that's added up over many ticks or sources.
pub type Tally = i128 where it >= 0

pub fn add_tallies(a: Tally, b: Tally) -> Tally {
  // A tick adds under 2^63 for each band of each source.
  a.checked_add(b) else panic("no run steps 2^64 sounds")
}

pub fn to_joules(attojoules: Tally) -> F64 { F64(attojoules) / attojoules_per_joule }

// At a higher rate than this, a tick wouldn't leave one attojoule of a joule.
const max_rate = attojoules_per_joule

// Turns a loss factor into the multiple of a part's energy that it carries off in a tick.
pub fn Plan.rate(self, band: Size, loss_factor: F64) -> F64 {
  require band < @bands.size

  tau * @bands[band].hertz * @tick_seconds * loss_factor
}

// Returns none if the power is negative, or too much to count.
pub fn Plan.energy_per_tick(self, watts: F64) -> Energy? {
  if watts < 0.0 { return none }
  (watts * @tick_seconds * attojoules_per_joule).round().to_int(low: 0)
}

// Returns the attojoules that a source's noises give out in one band in one tick.
pub spec fn Plan.given_out(self, source: Source, band: Int, tick: Int) -> Int {
  source.noises.sum(noise => @given_by(noise, band, tick))
}

pub spec fn Plan.given_by(self, noise: Noise, band: Int, tick: Int) -> Int {
  if noise.start <= tick < noise.start + noise.ticks and 0 <= band < noise.watts.size {
    @energy_per_tick(noise.watts[band]) else 0
  } else {
    0
  }
}

// Returns none if the part is a panel, or isn't in the plan.
pub fn Plan.room_volume(self, part: Int) -> F64? {
  claim (result is not none) == @is_room(part)

  :room(volume) = (try @parts.get(part)).shape else return none
  volume
}

// Says whether a junction can carry any of a band from one part to another.
pub spec fn Junction.carries(self, is_open: Bool, band: Int, from: Int, to: Int) -> Bool {
  coupling = if is_open and @when_open is some(open) { open } else { @coupling }
  (from == @from and to == @to and not is_zero_at(coupling.forward, band))
    or (from == @to and to == @from and not is_zero_at(coupling.backward, band))
}

spec fn is_zero_at(losses: [F64], band: Int) -> Bool {
  0 <= band < losses.size and losses[band] == 0.0
}

// Says whether no junction can carry a band into `zone` from a part outside it. So a room has no
// connecting path from a source just if some sealed zone has the room and not the source.
pub spec fn Plan.seals(self, is_open: [Bool], band: Int, zone: Set<Int>) -> Bool {
  is_open.size == @junctions.size and every index, junction in @junctions {
    every (from, to) in [(junction.from, junction.to), (junction.to, junction.from)] {
      zone.has(from) or not zone.has(to) or not junction.carries(is_open[index], band, from, to)
    }
  }
}

// Says whether a zone was sealed at every tick. `doors` has what was open at each.
pub spec fn Plan.always_sealed(self, doors: [List<Bool>], band: Int, zone: Set<Int>) -> Bool {
  every is_open in doors { @seals(is_open, band, zone) }
}

// Says whether no chain of the junctions that have ever carried a band leads from a source to a
// room.
pub spec fn Plan.has_no_path(
  self,
  doors: [List<Bool>],
  source: Source,
  room: Int,
  band: Int,
) -> Bool {
  any zone: Set<Int> {
    zone.has(room) and not zone.has(source.part) and @always_sealed(doors, band, zone)
  }
}

pub spec fn Plan.is_cut_off_in(self, doors: [List<Bool>], room: Int, band: Int) -> Bool {
  every source in @sources { @has_no_path(doors, source, room, band) }
}

pub spec fn Plan.is_cut_off(self, doors: [List<Bool>], room: Int) -> Bool {
  every band in 0..@bands.size { @is_cut_off_in(doors, room, band) }
}

// Says whether a plan has no mistakes. It's written apart from `check`, so that a slip in one shows
// against the other.
pub spec fn Plan.is_valid(self) -> Bool {
  @has_valid_basics()
    and (every band in @bands { band.is_valid() })
    and (every part in @parts { part.is_valid(self) })
    and (every junction in @junctions { junction.is_valid(self) })
    and (every source in @sources { source.is_valid(self) })
    and (every limit in @limits { limit.is_valid(self) })
    and every survey in @surveys { survey.is_valid(self) }
}

pub spec fn Plan.has_mistake_at(self, item: Item) -> Bool {
  match item {
    :plan => not @has_valid_basics()
    :band(index) => index < @bands.size and not @bands[index].is_valid()
    :part(index) => index < @parts.size and not @parts[index].is_valid(self)
    :junction(index) => index < @junctions.size and not @junctions[index].is_valid(self)
    :source(index) => index < @sources.size and not @sources[index].is_valid(self)
    :limit(index) => index < @limits.size and not @limits[index].is_valid(self)
    :survey(index) => index < @surveys.size and not @surveys[index].is_valid(self)
  }
}

pub spec fn Plan.is_room(self, part: Int) -> Bool {
  0 <= part < @parts.size and @parts[part].shape is :room(_)
}

pub spec fn Plan.is_door(self, junction: Int) -> Bool {
  0 <= junction < @junctions.size and @junctions[junction].when_open is not none
}

spec fn Plan.has_valid_basics(self) -> Bool {
  0.0 < @tick_seconds < F64.infinity() and @bands.size > 0
}

spec fn Band.is_valid(self) -> Bool { 0.0 < @hertz < F64.infinity() and @weighting_db.is_finite() }

spec fn Part.is_valid(self, plan: Plan) -> Bool {
  plan.is_valid_table(@losses) and if @shape is :room(volume) { 0.0 < volume < F64.infinity() }
}

spec fn Junction.is_valid(self, plan: Plan) -> Bool {
  0 <= @from < plan.parts.size
    and 0 <= @to < plan.parts.size
    and @from != @to
    and @coupling.is_valid(plan)
    and if @when_open is some(open) { open.is_valid(plan) }
}

spec fn Coupling.is_valid(self, plan: Plan) -> Bool {
  plan.is_valid_table(@forward) and plan.is_valid_table(@backward)
}

spec fn Plan.is_valid_table(self, losses: [F64]) -> Bool {
  losses.size == @bands.size
    and every band in 0..@bands.size { losses[band] >= 0.0 and @rate(band, losses[band]) <= 1e18 }
}

pub spec fn Source.is_valid(self, plan: Plan) -> Bool {
  0 <= @part < plan.parts.size and every noise in @noises { noise.is_valid(plan) }
}

spec fn Noise.is_valid(self, plan: Plan) -> Bool {
  @start >= 0
    and @ticks >= 1
    and @watts.size == plan.bands.size
    and every watts in @watts { plan.energy_per_tick(watts) is not none }
}

spec fn Limit.is_valid(self, plan: Plan) -> Bool {
  plan.is_room(@room) and @decibels.is_finite() and @ticks >= 1
}

pub spec fn Survey.is_valid(self, plan: Plan) -> Bool {
  plan.is_room(@room)
    and @start >= 0
    and @ticks >= 1
    and @average_limit_db.is_finite()
    and @event_level_db.is_finite()
    and @events_allowed >= 0
}

// Fails with the first mistake in the plan.
pub fn Plan.check(self) fails BadPlan {
  claim succeeds == @is_valid()
  claim if fails BadPlan(problem) { @has_mistake_at(problem.item) }

  if not is_positive(@tick_seconds) { refuse(:plan, :bad_tick) }
  if @bands.is_empty() { refuse(:plan, :no_bands) }

  for index, band in @bands { refuse(:band(index), band_flaw(band)) }
  for index, part in @parts { refuse(:part(index), @part_flaw(part)) }
  for index, junction in @junctions { refuse(:junction(index), @junction_flaw(junction)) }
  for index, source in @sources { refuse(:source(index), @source_flaw(source)) }
  for index, limit in @limits { refuse(:limit(index), @limit_flaw(limit)) }
  for index, survey in @surveys { refuse(:survey(index), @survey_flaw(survey)) }
}

fn refuse(item: Item, found: Flaw?) fails BadPlan {
  if found is some(flaw) { fail BadPlan { item, flaw } }
}

fn is_positive(number: F64) -> Bool { number.is_finite() and number > 0.0 }

fn Plan.has_part(self, part: Int) -> Bool { 0 <= part < @parts.size }

fn band_flaw(band: Band) -> Flaw? {
  claim (result is none) == band.is_valid()

  if not is_positive(band.hertz) { return :bad_pitch }
  if band.weighting_db.is_finite() { none } else { :bad_decibels }
}

fn Plan.part_flaw(self, part: Part) -> Flaw? {
  claim (result is none) == part.is_valid(self)

  if part.shape is :room(volume) and not is_positive(volume) { return :bad_volume }
  @table_flaw(part.losses)
}

fn Plan.junction_flaw(self, junction: Junction) -> Flaw? {
  claim (result is none) == junction.is_valid(self)

  if not (@has_part(junction.from) and @has_part(junction.to)) { return :no_such_part }
  if junction.from == junction.to { return :joins_itself }
  @coupling_flaw(junction.coupling) else @coupling_flaw(try junction.when_open)
}

fn Plan.coupling_flaw(self, coupling: Coupling) -> Flaw? {
  @table_flaw(coupling.forward) else @table_flaw(coupling.backward)
}

fn Plan.table_flaw(self, losses: [F64]) -> Flaw? {
  claim (result is none) == @is_valid_table(losses)

  if losses.size != @bands.size { return :wrong_size }
  for band, factor in losses {
    if not (factor >= 0.0 and @rate(band, factor) <= max_rate) { return :bad_loss_factor }
  }

  none
}

fn Plan.source_flaw(self, source: Source) -> Flaw? {
  claim (result is none) == source.is_valid(self)

  if not @has_part(source.part) { return :no_such_part }
  for noise in source.noises {
    if noise.start < 0 or noise.ticks < 1 { return :bad_timing }
    if noise.watts.size != @bands.size { return :wrong_size }
    if noise.watts.any(watts => @energy_per_tick(watts) is none) { return :bad_power }
  }

  none
}

fn Plan.limit_flaw(self, limit: Limit) -> Flaw? {
  claim (result is none) == limit.is_valid(self)

  if @room_volume(limit.room) is none { return :not_a_room }
  if not limit.decibels.is_finite() { return :bad_decibels }
  if limit.ticks < 1 { :bad_timing } else { none }
}

fn Plan.survey_flaw(self, survey: Survey) -> Flaw? {
  claim (result is none) == survey.is_valid(self)

  if @room_volume(survey.room) is none { return :not_a_room }
  if survey.start < 0 or survey.ticks < 1 { return :bad_timing }
  if not (survey.average_limit_db.is_finite() and survey.event_level_db.is_finite()) {
    return :bad_decibels
  }

  if survey.events_allowed < 0 { :bad_event_count } else { none }
}
