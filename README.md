# Noise Between Apartments

A library for C that steps sound energy through rooms, walls and floors in separate pitch bands. It tags the energy by its source and the first junction that it crossed, so it can show when the neighbor's music comes through the floor and not the party wall. It gives each room's loudness, ranks the paths into it as doors open and close, and reports disturbances. It also surveys a room over a period, such as a night, to say whether a design passes and what is heard most.

## Try it

    stet release noise.stet --lib c -o out
    cc -O2 -iquote out hosts/c/demo.c out/libnoise.a -pthread -lm -o out/demo
    out/demo

The demo compares three designs, and then opens a door. Its output begins:

    A 200 mm party wall
      Disturbed: over the limit since 0.14 s
      37.0 dB(A), 88% by the floor, 11% by the party wall, 0% by the hall
      Fails on average: the average is 36.7 dB(A), and 88% of what's heard comes by the floor
    A 400 mm party wall
      Disturbed: over the limit since 0.15 s
      36.5 dB(A), 98% by the floor, 2% by the party wall, 0% by the hall
      Fails on average: the average is 36.2 dB(A), and 98% of what's heard comes by the floor
    A 200 mm party wall, and a gap cut in the screed
      27.7 dB(A), 96% by the party wall, 3% by the floor, 1% by the hall
      Passes: the average is 27.4 dB(A), and 95% of what's heard comes by the party wall

## Use it

Fill in a `noise_Plan` with the length of a tick, the bands, the parts (rooms and panels), the junctions between them, the sources with their timed noises, and any limits and surveys. Leave each list's `capacity` 0. out/noise.h describes every field, and hosts/c/demo.c shows how to get loss tables from sizes and materials.

| `noise_Simulation_…` | What it does | Free its `ok` with |
|-|-|-|
| `new` | Copies a plan, or says what's wrong with it (`noise_BadPlan_describe`) | `noise_drop_Simulation` |
| `step` | Runs a tick, and returns any new disturbances | `noise_drop_DisturbanceList` |
| `set_door` | Opens or closes a door | |
| `set_limit` | Changes a limit's decibels and ticks, or says what's wrong with the change | |
| `loudness` | A room's weighted level in dB, or `-INFINITY` for exact silence | |
| `band_levels` | Its unweighted level in each band | `noise_drop_F64List` |
| `ranked_paths` | The paths into a room, by the energy that they delivered | `noise_drop_PathList` |
| `restart_ranking` | Starts counting that energy again | |
| `read_survey` | A survey's averages, peak, events, paths and verdict so far | `noise_drop_Reading` |
| `total_joules`, `ticks_run` | The energy in the building, and the time | |

Test a result's `kind` before you use its `ok`. Don't use a simulation on one thread while another changes it.

A survey has a room, a period, a limit on its average loudness, and a number of loud events that it allows. To decide what to fix, read its `paths`, which go by what's heard: the weighted energy that was in the room during the period. `ranked_paths` goes by the unweighted energy that came in, so it can blame a wall for 97% where a vent is 86% of what's heard. NOTES.md has a survey's rules.

**Try a fix before you trust it,** because a survey can name a dead end as the path that's heard most. Sound that goes into a kitchen, comes back and then crosses the party wall is still blamed on the kitchen's opening. In one such plan the opening has 45% of what's heard, and yet walling it up makes the neighbor's room 2 dB louder.

The method is statistical energy analysis, so it knows nothing of resonances or of where in a room someone stands. Steady levels don't depend on the tick, apart from rounding. For rises and decays, choose a tick that's well under the shortest reverberation time, such as 1 to 10 ms. A longer tick draws a decay out: one of half a second takes about 2% too long with 1 ms ticks, and 17% with 10 ms. Rooms with a wide opening between them need a shorter tick still: with 10 m² between two rooms of 30 m³, that decay takes about 40% too long with 10 ms ticks. Work and memory grow with the bands, the size of the building and the number of junctions at the sources' parts. The tower in hosts/c/tower.c, with 400 rooms, 5,400 junctions, 20 sources and 8 bands, takes about 30 ms a tick. A source takes time at every tick, even while it's silent. Noises take memory but don't add to a tick's work, so a recording can have one for every tick. A room's loudness is worked out once a tick, however many limits and surveys it has, and only from the sources and bands that have any energy. A survey takes no time outside its period, so a night can have one for every second. A limit in each of the tower's rooms adds about 30% to its time, loud or quiet. A survey in each adds about 60%, and 19 MB however long they last.

### Moving a door

Sound takes a tick to cross a door, so the quieter side hears a move one tick later. If steady sound reaches a room only by that door, the room is then never louder than before on its way to a lower level, or quieter on its way to a higher one, apart from rounding. That goes for each band. If the move raises one band and lowers another, their sum can go both ways, as it would in a real room.

**One error remains, when a door opens between rooms that are almost equally loud.** The energy that's crossing an open door has to come out of the rooms, so both can dip before they settle. Let *m* be 20 log10(1 + 2π × hertz × tick × the open door's loss factor out of the louder room). If the rooms were more than *m* dB apart, the quieter one doesn't dip. If they were closer, it dips by at most *m* dB, as may the rooms beyond it.

| *m*, for a door of 1.8 m² | 1 ms ticks | 10 ms | 100 ms |
|-|-|-|-|
| Out of a room of 50 m³ | 0.03 dB | 0.27 dB | 2.4 dB |
| Out of a room of 8 m³ | 0.17 dB | 1.6 dB | 9.4 dB |

That's for a door whose two directions agree physically. For any other that lets more through both ways, compare the flow of energy that it adds each way, in place of the rooms' levels. Shutting a door has no such error.

### Quiet hours

List one limit for the room, and change it between ticks. If limit 0 is a bedroom's, this allows 55 dB by day and 45 dB in quiet hours, each for 100 ticks:

    // Before each call of noise_Simulation_step:
    bool is_quiet = tick >= quiet_from && tick < quiet_until;
    noise_NothingOrBadChange change = noise_Simulation_set_limit(&simulation, 0, is_quiet ? 45 : 55, 100);
    if (change.kind != noise_NothingOrBadChange_ok) { /* change.failed says what's wrong */ }

The numbers apply from the next tick until they're changed again, so it's just as good to call only when quiet hours begin and end. Ticks that have run aren't judged again. A party at 50 dB that goes on into quiet hours is reported at their 100th tick, and its `first_tick` is `quiet_from`. One at 60 dB is over both limits, so it's one disturbance, counted from when it began and reported once. To have it reported again in quiet hours, leave limit 0 at 55, and list a second that you set to `DBL_MAX` by day and 45 in quiet hours. Surveys keep the levels that the plan gave them.

### Capping memory

Make a simulation inside `noise_TRY(&heap, …)`, where `heap` is a zeroed `noise_Heap` whose `limit` is the cap in bytes. A limit of 0 is no cap. Every call that changes or frees what a heap made needs a `noise_TRY` with that same heap, and a plain call would corrupt memory. That includes freeing the reports from `step`.

**If any call with a heap is stopped, even one that only reads, all that the heap made is freed.** That's the simulation, every other simulation that shares the heap, and each list, reading or text that they returned with it. Don't read, change or free any of those again. Later calls with that heap give `noise_HEAP_LOST`, but a plain call would read freed memory and can crash.

So give each simulation its own heap, and **never read with a simulation's heap.** Give `loudness`, `band_levels`, `ranked_paths`, `read_survey` and `noise_BadPlan_describe` a heap of their own, with its own cap:

    noise_Heap reading = {.limit = 100000};
    noise_PathListOrNotARoom paths;
    if (noise_TRY(&reading, paths = noise_Simulation_ranked_paths(&simulation, room)) == noise_RETURNED) {
        // Use `paths` here.
    }
    noise_free_heap(&reading);  // This frees `paths` too.

If that runs out, only what `reading` holds is lost, and the simulation can still be read and stepped. Start the next read with a newly zeroed heap. The library stays within the sum of the two caps. A plain read is safe for the simulation too, but it has no cap, and aborts if the machine runs out.

## What's proved

These are proved of the Stet source, for every plan and every order of calls. The library counts energy in whole attojoules, and the proofs are about those counts. **The formulas on the way in and out are only tested:** from watts to attojoules, from loss tables to the shares that a part passes on, and from attojoules to joules, decibels and a weighted loudness. So a rule about loudness is proved of the number that `loudness` returns, but it's only tested that the number is right.

- **With all sources silent, total energy never rises,** and the tick is never refused. Nothing but a tick changes the energy.
- **A room with no connecting path receives exactly none.** If no chain of junctions leads from a source to a room in some band, none of that band gets there from it, and the ranking blames it for none. A junction breaks a chain if its loss factor in that direction has been 0 at every tick so far, as with a sealed door that has stayed shut. A band that no source has a path in reads `-INFINITY`. If that's every band, so does the room's loudness: its ranking is empty, it's never reported as disturbed, and a survey of it hears nothing and doesn't fail.
- **Paths are ranked by the energy that they delivered.** That's all that has entered the room by a path since the start, or since `restart_ranking`, which changes nothing else. Each path that delivered any is listed once with its amounts, the largest first, and ties go as NOTES.md says. The energy is unweighted, and counts again if it leaves and comes back, so the top path isn't always the loudest.
- **Energy keeps its source, its first junction and its band.** No source gains more energy in a band than its own noises gave out in that band. Energy is tagged with the junction by which it first leaves the source's part, and keeps that tag even if it comes back. Each part keeps and passes on exactly its shares, rounded down, and each band's level comes from all that the room holds in that band.
- **Until a door moves, each tick runs with just the shares that the doors give.** A door that's set before the first tick, or as it already was, hasn't moved. The other rules here hold after a move too. But the shares in those ticks and their return to normal are only tested, and so is all that "Moving a door" says of levels.
- **A disturbance is reported only after the limit has been exceeded for the chosen number of ticks** in a row. Each such run is reported once, as soon as it's long enough, with its room, its first tick and the loudness then. If the limit changes during a run, the count carries on: each tick has to be over the decibels that applied at that tick, and the run has to be as long as the limit now asks. So a report doesn't always mean that the room was over the new decibels for that long.
- **Changing a limit changes nothing but its decibels and its number of ticks,** and no other call changes those. Each limit's reports depend only on its own numbers and its room's loudness.
- **A survey's paths account for all that it heard in its period.** Each tick of the period adds just what the room then holds by each path, and no other tick adds anything. A reading has one entry for each path that was heard, and no others. The paths' energy adds up to the energy behind the survey's averages. Each path's own average and share, the order of the paths, and which is named at the peak are only tested.
- **A survey only listens, and a finished one never changes.** The rules above hold whatever surveys the plan has.
- **A survey's peak, events and verdict follow its rules.** Its peak is the highest loudness in its period so far, at the first tick that had it. It counts the ticks over the event level, and each unbroken run of them is an event. The verdict is pending until the period's last tick has run. Then it fails if the average that it reports is over the limit or there are too many events, and otherwise passes.
- **A mistake is refused and changes nothing, and nothing else is refused.**
  - A plan's mistakes are a number out of range, a table of the wrong size, no bands, a part that isn't there, a panel where a room is needed, and a junction from a part to itself (`Plan.is_valid` in plan.stet). The failure names an item that has one. That it's the first such item, which flaw is named, and the range for a loss factor or a power are only tested. Nothing checks that a plan is physically possible.
  - A call's mistakes are naming a room, door, survey or limit that isn't one, and a tick that would be too loud to count. A change to a limit also needs finite decibels and at least 1 tick, and its failure names the first mistake.
- **No plan or call makes the library's own code panic,** by a bad index, an overflow or a failed conversion, apart from the counters below.

The rules for changing a limit and for surveys are proved one call at a time. It's only tested that a whole run gives the same other answers without its changes, or without its surveys.

### What the header says

A header from `stet release` lists the claims under each function as proved. One from `stet build` calls them all "not proved", since a build runs no proofs.

Even a release's header puts the `every pub method` claims of `Simulation` under "not proved". **That label is wrong, and they are proved:** `stet prove` checks them on each method that changes a simulation, and refuses a method that breaks one.

## What's checked at run time

A failed check or a lack of memory aborts the process, unless the call is inside `noise_TRY(NULL, …)`. If that stops a call that changes a simulation, don't use or free the simulation again. "Capping memory" says what's lost if you pass a heap in place of `NULL`.

- **Counters.** The counts of ticks, the running totals of energy and the sums over sources and noises are checked for overflow. It would take 2^63 steps of work or more to reach one.
- **What C passes in.** A `kind` that isn't in its enum stops the call before the plan is looked at. Pointers and sizes can't be checked, so they have to be true.
- **Memory.** A valid plan can need more than there is: 32 bytes for each part, times the bands, times the junctions at the sources' parts. With 8 bands, each noise adds up to about 600 bytes. Each survey takes its memory at the start: for each band of each source, about 110 bytes and 32 more for each junction at its part. A tick just after a door has moved may briefly need up to about 100 bytes more for each part and 50 for each junction, times the bands.

## What's only tested

The shares that the loss tables give, with doors open and closed, and the step from watts to attojoules and on to decibels are tested against textbook values, and against a plain model on random buildings. So it's only tested that sound does get through where there's a path. A survey's averages, shares and order are tested against that model too, and against the owner's cases in tests/surveys.tests. Moving doors are tested against the model, against the owner's cases in tests/doors.tests, and there on drawn buildings for a level that goes the wrong way. Limits that change are tested against the model, and against the owner's cases in tests/limits.tests. None of this has been compared with a real building. The C interface is tested by the programs in hosts/c/, which also check that many noises don't slow a run, that many limits or a survey for every second at most triple its time, that a survey in each room at most doubles the tower's, loud or quiet, that a night's survey fits in a small heap, and that a read that runs out of its own heap loses no simulation. Stet's compiler, runtime and standard library are trusted.
