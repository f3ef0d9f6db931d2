# Notes

## Open questions about the spec
- **What counts as "delivered"?** Here it's all the energy that has entered the room, in all bands and unweighted. So the top path may not be the one that's easiest to hear, in two ways.
  - A limit uses weighted loudness. A path that gives 20 dB(A) at 63 Hz outranks one that gives 39 dB(A) at 1 kHz. Each path also gives its energy by band, for a tool that wants to weigh it. The library could rank by weighted energy instead.
  - Energy that leaves and comes back counts again, so a path scores more while the room is open to an echoing one. With a 6 m² opening to a tiled room, a neighbor who's 1.3 dB quieter outranks one who played for as long while it was shut. Counting only first arrivals would need a tag for each room.
- **Must the ticks over a limit be in a row?** Here they must. One tick at or under the limit starts the count again, so separate footsteps don't add up to a disturbance. Ten minutes of steps at 71 dB, two a second, are over a 35 dB limit for 58% of the time, and are never reported if the limit asks for one second. The other reading is to count the loud ticks in some longer period.
- **What's in a loss table?** Here it's a loss factor for each band, as in statistical energy analysis. The tool works those out from its materials, or from decibels of transmission loss.
- **Is a `kind` that isn't in its enum "a mistake in a plan"?** Here it's a fault in the C program, like a bad pointer, and rule 6 doesn't cover it. Stet stops such a call before the library sees it, which aborts the tool unless it uses `noise_TRY`. To refuse it instead, a part's shape would have to become a plain number, which changes the C interface.
- **How large a building, and how loud a source?** Memory is taken at the start for every path in every part, so the README's tower needs 900 MB and 0.6 s a tick if each of its 400 rooms has a source. A plan that's too large isn't refused, and can abort the tool. A source is limited to 9.2 joules a band, which is about 140 dB in a bedroom with short ticks, but 107 dB with ticks of a minute.
- **How faint a sound has to be right?** Here, levels from 20 dB up are close to exact with ticks of 1 ms or more, but one near 0 dB can be out by a decibel or two (see "Other rules"). A finer count would take wider numbers, which cost time and memory and change `attojoules` in the C interface.

## Rules that must always hold
1. With all sources silent, total energy never rises.
2. A room with no connecting path receives exactly none.
3. Paths are ranked by the energy that they delivered, and none that delivered any is left out.
4. A disturbance is reported only after the limit has been exceeded for the chosen number of ticks, and then it is reported, once.
5. Energy is blamed on the source that made it and the first junction that it crossed, and stays in its band.
6. A mistake in a plan or a call is refused, changes nothing and doesn't crash the tool.

## Other rules
- Energy takes one tick to cross a junction. In between it counts in the total, but in no room's loudness or ranking.
- Energy is counted in whole attojoules. What a noise gives out in a tick is rounded to the nearest, and every share of it is rounded down. Each path and band is rounded apart, so the error grows with their number, and in a small room. With 1 ms ticks, a sound at 0 dB reads up to 0.1 dB low from one source in two flats, and up to 2 dB low from 20 sources in a room of 10 m³. At 20 dB, the second is within 0.05 dB. A tick that's ten times shorter moves those levels up by 10 dB.
- A share that rounds down to nothing stays where it was. So a faint level can also read a little high, and a room that absorbs nothing keeps a trace of its sound for ever.
- One band of one source can have at most 9.2 joules in the building. A tick that would add more fails with `TooLoud`, and keeps failing, so the tool has to start again with a quieter plan. A noise that gives out more than that in a single tick is refused with the plan.
- A loss factor is refused if 2π × hertz × factor × tick is over 1e18, since nothing of a joule would be left to count.
- Of several mistakes in a plan, the first is reported, in the order of the plan's fields.
- A junction's two directions are taken as given. Nothing checks that they agree physically.
- Two parts may be joined by several junctions, and each is a path of its own.
- A source's noises may be in any order, and add up where they overlap.
- Paths that tie are in the order of their sources, and then of their junctions. What a source gave straight to its own room comes before its other paths in a tie.
- A level that's exactly at a limit isn't over it. Disturbances in the same tick are in the order of their limits.
- Levels are for air at 20 °C.
