# Noise Between Apartments

This is a library for C that works out how noise travels through a building. You describe the rooms, the walls and floors, and the noises. It tells you how loud each room is as time passes, and which way the sound came. So it can show that a neighbor's music comes through the floor, before anyone pays for a thicker wall. It also reports when a room has been too loud for too long, and says whether a design passes over a whole night.

The method is statistical energy analysis, which follows only how much sound energy each room, wall and floor holds. It knows nothing of resonances, or of where in a room someone stands. The library is written in Stet, a language whose compiler proves claims about the code.

## The words that it uses

- A **part** is anything that holds sound. It's either a **room**, which has a volume, or a **panel**, such as a wall or a floor.
- A **junction** joins two parts, and lets sound pass between them. A **door** is a junction that can be opened and closed.
- A **band** is a range of pitch, and each band is followed separately. A room's **loudness** is its level in decibels over all the bands, after each has been given a weighting, such as the A-weighting.
- A **loss factor** says how fast energy leaves a part. With a factor of x, a part loses energy at the rate of 2π × hertz × x times what it holds, each second. Each part has one for what it absorbs, and each junction has one for each direction. A **loss table** has a loss factor for each band, and your program works those out from its materials.
- A **tick** is one step of time, such as 10 ms. Sound takes one tick to cross a junction.
- A **source**, such as a stereo, is in one part. It plays **noises**, each of which has a start, a length and a power in each band.
- A **path** is a source together with the first junction that its sound crossed.
- A **limit** gives a room some decibels and a number of ticks. A **disturbance** is reported when the room has been over those decibels for that many ticks in a row.
- A **survey** listens to one room for a period, and says whether it passes and which paths were heard most. It has a limit on the average loudness, and allows some number of loud events, such as footsteps.
- A **plan** is all of these together.

## A first example

Music plays in a living room, which shares a wall and a floor with the neighbor's bedroom. Save this as example.c, in this folder:

```c
#include <stdio.h>
#include "noise.h"

enum { LIVING_ROOM, BEDROOM, WALL, FLOOR };

// A list is its items, their number and a capacity of 0. This one is for a plan with one band.
#define ONE(number) {(double[]){number}, 1, 0}

int main(void) {
  noise_Band band = {.hertz = 500, .weighting_db = -3.2};
  noise_Part room = {.shape = {.kind = noise_Shape_room, .room = 40}, .losses = ONE(0.009)};
  noise_Part panel = {.shape = {.kind = noise_Shape_panel}, .losses = ONE(0.03)};
  noise_Part parts[] = {room, room, panel, panel};

  // Each has a loss factor from a room into the panel, and one for the way back.
  noise_Coupling thick = {.forward = ONE(1e-6), .backward = ONE(3e-4)};
  noise_Coupling thin = {.forward = ONE(4e-6), .backward = ONE(8e-4)};
  noise_Junction junctions[] = {
    {.from = LIVING_ROOM, .to = WALL, .coupling = thick},
    {.from = LIVING_ROOM, .to = FLOOR, .coupling = thin},
    {.from = BEDROOM, .to = WALL, .coupling = thick},
    {.from = BEDROOM, .to = FLOOR, .coupling = thin},
  };
  const char *names[] = {"the wall", "the floor", "the wall's far side", "the floor's far side"};

  noise_Noise music = {.start = 0, .ticks = 200, .watts = ONE(0.01)};
  noise_Source stereo = {.part = LIVING_ROOM, .noises = {&music, 1, 0}};
  noise_Survey survey = {.room = BEDROOM, .start = 0, .ticks = 200, .average_limit_db = 30, .event_level_db = 45};
  noise_Plan plan = {
    .tick_seconds = 0.01,
    .bands = {&band, 1, 0},
    .parts = {parts, 4, 0},
    .junctions = {junctions, 4, 0},
    .sources = {&stereo, 1, 0},
    .surveys = {&survey, 1, 0},
  };

  noise_SimulationOrBadPlan made = noise_Simulation_new(&plan);
  if (made.kind != noise_SimulationOrBadPlan_ok) return 1;
  noise_Simulation *simulation = &made.ok;

  for (int tick = 0; tick < 200; tick++) {
    noise_DisturbanceListOrTooLoud reports = noise_Simulation_step(simulation);
    if (reports.kind != noise_DisturbanceListOrTooLoud_ok) return 1;
    noise_drop_DisturbanceList(&reports.ok);
  }

  noise_F64OrNotARoom loudness = noise_Simulation_loudness(simulation, BEDROOM);
  if (loudness.kind != noise_F64OrNotARoom_ok) return 1;
  printf("The bedroom is at %.1f dB(A).\n", loudness.ok);

  noise_ReadingOrNotASurvey reading = noise_Simulation_read_survey(simulation, 0);
  if (reading.kind != noise_ReadingOrNotASurvey_ok) return 1;
  if (reading.ok.paths.size > 0) {
    noise_HeardPath most = reading.ok.paths.data[0];
    const char *name = most.first_junction.is_some ? names[most.first_junction.value] : "no junction";
    printf("%.0f%% of what's heard comes by %s.\n", 100 * most.share, name);
  }

  noise_drop_Reading(&reading.ok);
  noise_drop_Simulation(simulation);
}
```

Then build the library and the example, and run it:

    stet release noise.stet --lib c -o out
    cc -O2 -iquote out example.c out/libnoise.a -pthread -lm -o out/example
    out/example

It prints this:

```text
The bedroom is at 42.7 dB(A).
91% of what's heard comes by the floor.
```

hosts/c/demo.c is a longer example, which you can build in the same way. It gets its loss tables from sizes and materials, compares three designs, and then opens a door.

## The calls

out/noise.h describes every field of a plan and of each result, and NOTES.md has the finer rules. Leave the `capacity` of each of your own lists 0. Nothing checks that a plan is physically possible. Test a result's `kind` before you use its `ok`. Don't use a simulation on one thread while another changes it.

| `noise_Simulation_…` | What it does | Free its `ok` with |
|-|-|-|
| `new` | Copies a plan, or says what's wrong with it (`noise_BadPlan_describe`) | `noise_drop_Simulation` |
| `step` | Runs a tick, and returns any new disturbances | `noise_drop_DisturbanceList` |
| `set_door` | Opens or closes a door | |
| `set_limit` | Changes a limit's decibels and ticks, or says what's wrong with the change | |
| `loudness` | A room's weighted level in dB, or `-INFINITY` for exact silence | |
| `band_levels` | Its unweighted level in each band | `noise_drop_F64List` |
| `ranked_paths` | The paths into a room, by the energy that they delivered | `noise_drop_PathList` |
| `restart_ranking` | Starts counting that energy again | |
| `read_survey` | A survey's averages, peak, events, paths and verdict so far | `noise_drop_Reading` |
| `total_joules`, `ticks_run` | The energy in the building, and the time | |

## Deciding what to fix

Read a survey's `paths`. They go by what's heard, which is the weighted energy that was in the room during the period. `ranked_paths` goes by the energy that was delivered, which is all that came in, with no weighting. Energy that leaves and comes back counts again there. So it can blame a wall for 97% where a vent is 86% of what's heard.

**Try a fix before you trust it,** because a survey can name a dead end as the path that's heard most. Sound that goes into a kitchen, comes back and then crosses the party wall is still blamed on the kitchen's opening. In one such plan the opening has 45% of what's heard, and yet walling it up makes the neighbor's room 2 dB louder.

## Choosing a tick

Steady levels don't depend on the tick, apart from rounding. For rises and decays, choose a tick that's well under the shortest time that any room's sound takes to die away, such as 1 to 10 ms. A longer tick draws a decay out. One of half a second takes about 2% too long with 1 ms ticks, and 17% too long with 10 ms.

**Rooms with a wide opening between them need a shorter tick.** With an opening of 10 m² between two rooms of 30 m³, that same decay takes about 40% too long with 10 ms ticks. With ticks of 50 ms or more, sound can swing back and forth between two small rooms, so that a survey counts one bang as two events.

## Moving a door

Sound takes a tick to cross a door, so the quieter side hears a move one tick later. If steady sound reaches a room only by that door, the room is then never louder than before on its way to a lower level, or quieter on its way to a higher one, apart from rounding. That goes for each band. If the move raises one band and lowers another, their sum can go both ways, as it would in a real room.

**One error remains, when a door opens between rooms that are almost equally loud.** The energy that's crossing an open door has to come out of the rooms, so both can dip before they settle. Let *m* be 20 log10(1 + 2π × hertz × tick × the open door's loss factor out of the louder room). If the rooms were more than *m* dB apart, the quieter one doesn't dip. If they were closer, it dips by at most *m* dB, as may the rooms beyond it.

| *m*, for a door of 1.8 m² | 1 ms ticks | 10 ms | 100 ms |
|-|-|-|-|
| Out of a room of 50 m³ | 0.03 dB | 0.27 dB | 2.4 dB |
| Out of a room of 8 m³ | 0.17 dB | 1.6 dB | 9.4 dB |

That's for a door whose two directions agree physically. For any other that lets more through both ways, compare the flow of energy that it adds each way, in place of the rooms' levels. Shutting a door has no such error.

## Quiet hours

List one limit for the room, and change it between ticks. If limit 0 is a bedroom's, this allows 55 dB by day and 45 dB in quiet hours, each for 100 ticks:

    // Before each call of noise_Simulation_step:
    bool is_quiet = tick >= quiet_from && tick < quiet_until;
    noise_NothingOrBadChange change = noise_Simulation_set_limit(&simulation, 0, is_quiet ? 45 : 55, 100);
    if (change.kind != noise_NothingOrBadChange_ok) { /* change.failed says what's wrong */ }

The numbers apply from the next tick until they're changed again, so it's just as good to call only when quiet hours begin and end. Ticks that have run aren't judged again. A party at 50 dB that goes on into quiet hours is reported at their 100th tick, and its `first_tick` is `quiet_from`. One at 60 dB is over both limits, so it's one disturbance, counted from when it began and reported once. To have it reported again in quiet hours, leave limit 0 at 55, and list a second that you set to `DBL_MAX` by day and 45 in quiet hours. Surveys keep the levels that the plan gave them.

## Time and memory

A tick's work grows with the bands, the size of the building and the number of junctions at the sources' parts. The tower in hosts/c/tower.c has 400 rooms, 5,400 junctions, 20 sources and 8 bands, and takes about 30 ms a tick.

- **A source takes time at every tick, even while it's silent.** Its noises add nothing to a tick's work, so a recording can have one for every tick. Give many bangs in one part to one source, unless you need to know which was to blame.
- **Limits cost little.** A room's loudness is worked out once a tick, however many limits and surveys it has. 61 limits on one room take at most three times as long as one. A limit in each of the tower's rooms adds about 30% to its time, and at most triples it, loud or quiet.
- **A survey takes no time outside its period.** A night that has one for every second takes at most three times as long as a night with just one. A survey in each of the tower's rooms adds about 60% to its time, and at most doubles it, loud or quiet and with its limits or without.

A valid plan can need more memory than there is:

- The sound takes 32 bytes for each part, times the bands, times the junctions at the sources' parts.
- With 8 bands, each noise adds up to about 600 bytes.
- A survey takes all its memory at the start, however long it lasts. For each band of each source, that's about 110 bytes, and 32 more for each junction at the source's part. The tower's 400 surveys take 19 MB.
- A tick just after a door has moved may briefly need up to about 100 bytes more for each part and 50 for each junction, times the bands.

## Capping memory

Make a simulation inside `noise_TRY(&heap, …)`, where `heap` is a zeroed `noise_Heap` whose `limit` is the cap in bytes. A limit of 0 is no cap. Every call that changes or frees what a heap made needs a `noise_TRY` with that same heap, and a plain call would corrupt memory. That includes freeing the reports from `step`.

**If any call with a heap is stopped, even one that only reads, all that the heap made is freed.** That's the simulation, every other simulation that shares the heap, and each list, reading or text that they returned with it. Don't read, change or free any of those again. Later calls with that heap give `noise_HEAP_LOST`, but a plain call would read freed memory and can crash.

So give each simulation its own heap, and **never read with a simulation's heap.** Give `loudness`, `band_levels`, `ranked_paths`, `read_survey` and `noise_BadPlan_describe` a heap of their own, with its own cap:

    noise_Heap reading = {.limit = 100000};
    noise_PathListOrNotARoom paths;
    if (noise_TRY(&reading, paths = noise_Simulation_ranked_paths(&simulation, room)) == noise_RETURNED) {
        // Use `paths` here.
    }
    noise_free_heap(&reading);  // This frees `paths` too.

If that runs out, only what `reading` holds is lost, and the simulation can still be read and stepped. Start the next read with a newly zeroed heap. The library stays within the sum of the two caps. A plain read is safe for the simulation too, but it has no cap, and aborts if the machine runs out.

## What's checked at run time

A failed check or a lack of memory aborts the process, unless the call is inside `noise_TRY(NULL, …)`. If that stops a call that changes a simulation, don't use or free the simulation again. "Capping memory" says what's lost if you pass a heap in place of `NULL`.

- **Counters.** The counts of ticks, the running totals of energy and the sums over sources and noises are checked for overflow. It would take 2^63 steps of work or more to reach one.
- **What C passes in.** A `kind` that isn't in its enum stops the call before the plan is looked at. Pointers and sizes can't be checked, so they have to be true.

## What's proved

These rules are proved of the Stet source, for every plan and every order of calls. The library counts energy in whole attojoules (10⁻¹⁸ joules), and the proofs are about those counts. They don't show that a level in decibels is the right one. "What's only tested" lists that and their other gaps.

**Energy**

- With all sources silent, total energy never rises, and the tick is never refused.
- Nothing but a tick changes the energy.
- No source gains more energy in a band than its own noises gave out in that band.
- Energy is tagged with the junction by which it first leaves its source's part, and keeps that tag even if it comes back.
- Each part keeps and passes on exactly its shares, rounded down. Until a door moves, those are just the shares that the doors give. A door that's set before the first tick, or as it already was, hasn't moved.
- Each band's level comes from all that the room holds in that band.

**Rooms that are cut off**

- A room with no connecting path receives exactly none. This holds for each source and each band, and the ranking blames no source in a band in which it had no path.
- A junction doesn't connect if its loss factor in that direction has been 0 at every tick so far, as with a sealed door that has stayed shut.
- A band in which no source has a path reads `-INFINITY`.
- If that's every band, the room's loudness is `-INFINITY` too. Its ranking is empty, it's never reported as disturbed, and a survey of it hears nothing and doesn't fail.

**The ranking**

- Paths are ranked by the energy that they delivered since the start, or since `restart_ranking`, which changes nothing else.
- Each path that delivered any is listed once with its amounts. The largest is first, and ties go as NOTES.md says.

**Disturbances**

- A disturbance is reported only after the limit has been exceeded for the chosen number of ticks in a row.
- Each such run is reported once, as soon as it's long enough, with its room, its first tick and the loudness then.
- If the limit changes during a run, the count carries on. Each tick has to be over the decibels that applied at that tick, and the run has to be as long as the limit now asks.
- Changing a limit changes nothing but its decibels and its number of ticks, and no other call changes those.
- Each limit's reports depend only on its own numbers and its room's loudness.

**Surveys**

- Each tick of a survey's period adds just what the room then holds by each path, and no other tick adds anything.
- A reading has one entry for each path that was heard, and no others. Their energy adds up to the energy behind the survey's averages.
- The peak is the highest loudness in the period so far, at the first tick that had it.
- A survey counts the ticks that are over its event level, and each unbroken run of them is an event.
- The verdict is pending until the period's last tick has run. Then it fails if the average that it reports is over the limit or there are too many events, and otherwise passes.
- A finished survey never changes, and all the other rules here hold whatever surveys the plan has.

**Mistakes**

- A mistake is refused and changes nothing, and nothing else is refused.
- A plan's mistakes are a number out of range, a table of the wrong size, no bands, a part that isn't there, a panel where a room is needed, and a junction from a part to itself. `Plan.is_valid` in plan.stet lists them exactly. The failure names an item that has one.
- A call's mistakes are naming a room, door, survey or limit that isn't one, and a tick that would be too loud to count. A change to a limit also needs finite decibels and at least 1 tick, and its failure names the first mistake.
- No plan or call makes the library's own code panic by a bad index, an overflow or a failed conversion, apart from the counters above.

### What the header says

A header from `stet release` lists the claims under each function as proved. One from `stet build` calls them all "not proved", since a build runs no proofs.

Even a release's header puts the `every pub method` claims of `Simulation` under "not proved". **That label is wrong, and they are proved:** `stet prove` checks them on each method that changes a simulation, and refuses a method that breaks one.

## What's only tested

Nothing here has been compared with a real building. Stet's compiler, runtime and standard library are trusted.

- **The formulas on the way in and out.** These lead from watts to attojoules, from loss tables to the shares that a part passes on, and from attojoules to joules, decibels and loudness. So a rule about loudness is proved of the number that `loudness` returns, but it's only tested that the number is right, and that sound does get through where there's a path. The tests use textbook values, and a plain model on random buildings.
- **The ticks after a door moves.** The proved rules still hold in them. But their shares, their return to normal and all that "Moving a door" says of levels are only tested. The tests use the model, the owner's cases and random buildings.
- **A survey's numbers for each path.** Each path's average and share, their order, and which is named at the peak are tested against the model and the owner's cases.
- **Whole runs without their surveys or changes.** The rules for surveys and for changing a limit are proved one call at a time. It's only tested that leaving them out of a whole run changes no other answer.
- **Which mistake is named.** It's only tested that a refused plan names its first mistake and the right flaw, and what the range is for a loss factor or a power.
- **The C interface, time and memory.** The programs in hosts/c/ test the interface, and each "at most" in "Time and memory". They also test that many noises don't slow a run, that a night's survey fits in a small heap, and that a read that runs out of its own heap loses no simulation. The other figures for time and memory were measured by hand.

To check all of this, run `stet prove --thorough` and then `stet test --thorough --scripts`. That also runs the example above.
