# Noise Between Apartments

A library for C that steps sound energy through rooms, walls and floors in separate pitch bands. It tags the energy by its source and the first junction that it crossed, so it can show when the neighbor's music comes through the floor and not the party wall. It gives each room's loudness, ranks the paths into it as doors open and close, and reports disturbances.

## Try it

    stet release noise.stet --lib c -o out
    cc -O2 -iquote out hosts/c/demo.c out/libnoise.a -pthread -lm -o out/demo
    out/demo

The demo compares three designs, and then opens a door. Its output begins:

    A 200 mm party wall
      Disturbed: over the limit since 0.14 s
      37.0 dB(A), 88% by the floor, 11% by the party wall, 0% by the hall
    A 400 mm party wall
      Disturbed: over the limit since 0.15 s
      36.5 dB(A), 98% by the floor, 2% by the party wall, 0% by the hall
    A 200 mm party wall, and a gap cut in the screed
      27.7 dB(A), 96% by the party wall, 3% by the floor, 1% by the hall

## Use it

Fill in a `noise_Plan` with the length of a tick, the bands, the parts (rooms and panels), the junctions between them, the sources with their timed noises, and any limits. Leave each list's `capacity` 0. out/noise.h describes every field, and hosts/c/demo.c shows how to get loss tables from sizes and materials.

| `noise_Simulation_…` | What it does | Free its `ok` with |
|-|-|-|
| `new` | Copies a plan, or says what's wrong with it (`noise_BadPlan_describe`) | `noise_drop_Simulation` |
| `step` | Runs a tick, and returns any new disturbances | `noise_drop_DisturbanceList` |
| `set_door` | Opens or closes a door | |
| `loudness` | A room's weighted level in dB, or `-INFINITY` for exact silence | |
| `band_levels` | Its unweighted level in each band | `noise_drop_F64List` |
| `ranked_paths` | The paths into a room, by the energy that they delivered | `noise_drop_PathList` |
| `restart_ranking` | Starts counting that energy again | |
| `total_joules`, `ticks_run` | The energy in the building, and the time | |

Test a result's `kind` before you use its `ok`. Don't use a simulation on one thread while another changes it.

The method is statistical energy analysis, so it knows nothing of resonances or of where in a room someone stands. Steady levels don't depend on the tick, apart from rounding. For rises and decays, choose a tick that's well under the shortest reverberation time, such as 1 to 10 ms. Work and memory grow with the bands, the size of the building and the number of junctions at the sources' parts. The tower in hosts/c/tower.c, with 400 rooms, 5,400 junctions, 20 sources and 8 bands, takes about 30 ms a tick.

## What's proved

These hold for every call that returns.

- **With all sources silent, total energy never rises,** and the tick is never refused. Nothing but a tick changes the energy. This is about the exact count in attojoules, which `total_joules` turns into a double.
- **A room with no connecting path receives exactly none.** If no chain of junctions leads from a source to a room in some band, none of that source's energy in that band enters it. A junction breaks a chain if its loss factor in that direction has been 0 all along, as with a sealed door that was never opened. That no energy reads as `-INFINITY` is only tested.
- **Paths are ranked by the energy that they delivered.** Each path's `attojoules` is its tally for the room, the list is in that order, and no path with a tally above 0 is left out. Keeping the tallies from tick to tick, the order of ties, that no path is listed twice, and the amounts in joules are only tested.
- **A disturbance is reported only after the limit has been exceeded for the chosen number of ticks** in a row, by the room's `loudness`. It's always reported then, and once for each run.
- A tick or a door that's refused changes nothing.

## What's only tested

How much energy moves, which path it's tagged with, and how it becomes decibels are tested against textbook values, and against a plain model on random buildings. They haven't been compared with a real building. The checks on a plan and the C interface are tested too.

That the library never panics isn't proved. Indexes and sums are checked at run time, and a failed check or a lack of memory aborts the process, unless the call is inside `noise_TRY`.
