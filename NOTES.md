# Notes

## Open questions about the spec
None.

## Rules that must always hold
1. With all sources silent, total energy never rises, however doors move.
2. A room with no connecting path receives exactly none, and is surveyed as exactly silent.
3. Paths are ranked by the energy that they delivered, and none that delivered any is left out.
4. A disturbance is reported only after the limit has been exceeded for the chosen number of ticks, and then it is reported, once. Each tick is judged by the numbers that the limit had at that tick.
5. Energy is blamed on the source that made it and the first junction that it crossed, and stays in its band.
6. A mistake in a plan or a call is refused, changes nothing and doesn't crash the tool. A bad pointer, a `kind` that isn't in its enum and a plan that's too big for memory aren't such mistakes, and can abort it.
7. A survey's paths account for all that it heard in its period, with nothing left out, counted twice or taken from outside it. A finished survey never changes.
8. Surveys and limits only listen. Having a survey, or changing a limit, changes no loudness, energy or ranking, and no other survey's or limit's answers.
9. Where steady sound reaches a room only by one door, and moving the door settles the room at a lower level, no tick on the way is louder than before. Where it settles at a higher level, none is quieter. README.md gives the error that remains.
10. After a door moves, the rooms settle at the levels that they would have if it had always been so.
11. A tool that follows README.md doesn't crash when a cap on memory is reached, and a read that runs out loses no simulation.

## Other rules
- One tick at or under a limit starts its count again, so separate footsteps don't add up to a disturbance. A survey counts them as events.
- While energy is crossing a junction, it counts in the total, but in no room's loudness or ranking.
- Energy is counted in whole attojoules. What a noise gives out in a tick is rounded to the nearest, and every share of it is rounded down. Each path and band is rounded apart, so the error grows with their number, and in a small room. With two bands and 1 ms ticks, a sound at 0 dB reads up to 0.1 dB low from one source in two flats, and up to 2 dB low from 20 sources in a room of 10 m³. At 20 dB, the second is within 0.05 dB. The error is larger with more bands: in that room, a sound at 0 dB can read 5 dB low with 8 bands, and as exact silence with 21. A tick that's ten times shorter moves those levels up by 10 dB.
- A share that rounds down to nothing stays where it was. So a faint level can also read a little high, and a room that absorbs nothing keeps a trace of its sound for ever.
- One band of one source can have at most 9.2 joules in the building, which is about 140 dB in a bedroom with short ticks, but 107 dB with ticks of a minute. A source in a panel can reach that cap long before any room is at 140 dB, since a panel that loses little holds most of the energy. For example, 10 watts at 31.5 Hz can reach it in 2.5 seconds, with the room next to it at 69 dB(A). A tick that would add more fails with `TooLoud`, and keeps failing, so the tool has to start again with a quieter plan. A noise that gives out more than that in a single tick is refused with the plan.
- The owner accepts that cap and the rounding above, and both have to stay tested.
- A loss factor is refused if 2π × hertz × factor × tick is over 1e18, since nothing of a joule would be left to count.
- Of several mistakes in a plan, the first is reported, in the order of the plan's fields.
- A junction's two directions are taken as given. If they don't agree physically, a neighbor's room can be louder than the source's own.
- Two parts may be joined by several junctions, and each is a path of its own.
- A source's noises may be in any order, and add up where they overlap.
- Paths that tie are in the order of their sources, and then of their junctions. What a source gave straight to its own room comes before its other paths in a tie.
- A level that's exactly at a limit, a survey's limit or an event level isn't over it. Disturbances in the same tick are in the order of their limits.
- Levels are for air at 20 °C.

### Moving a door
- A door has moved if it isn't as it was at the last tick. Setting it as it is, or moving it and back between two ticks, does nothing. Each band is taken apart, with all its sources together.
- Where doors widen, a part that's about to get more by them than it would let out waits for that to arrive, and lets no more out by them until then. That's one tick for one door, and a tick more for each door in a row.
- Where doors narrow, some of the energy that's still crossing into a part is lost: as much as the doors would have let back out of it. Each path in the part loses the same fraction, and the ranking still counts what arrived.

### Changing a limit
- A limit keeps its room and its position. Of several changes between two ticks, the last stands, and the change itself reports nothing.
- A change that's refused names the first of these: the limit isn't in the plan, the decibels aren't finite, or the number of ticks is under 1.
- A change neither ends a run of loud ticks nor adds to it. Setting the same numbers, or changing them and back between two ticks, does nothing.
- A run that has been reported gets no other report, whatever the limit becomes. If the number of ticks is lowered to what a run has already lasted, or less, the next tick reports it if that's over the limit too. The report has the run's real first tick.
- A report's first ticks may have been under the limit that's in force when it comes. So a short bang at the end of quiet hours can be reported as a long disturbance, which the owner accepts.

### Surveys
- A survey counts its room as it is after each tick of its period. That includes sound still ringing from earlier, and nothing that's crossing a junction. A refused tick isn't counted, and restarting the ranking leaves surveys alone. Surveys may overlap and share a room.
- An average is 10 log10 of the mean of 10^(level/10) over the ticks counted so far, silent ones included. The overall one is weighted, and each band's isn't.
- The peak names the path that was heard most in its tick.
- An event counts from its first tick, even if the room was already loud when the period began.
- Each path that had any energy in the room at a counted tick is listed once, the most heard first, with the average that it alone would give and its share of the weighted energy. Ties, here and at the peak, go as in the ranking.
- Shares are doubles, so paths that agree to about 16 digits may tie. A path that's weighted thousands of decibels below the rest has a share of 0, and is still listed, in the order of its average.
- If nothing has been counted, or only exact silence, every level is minus infinity, and there's no peak tick, peak path or listed path.
- A plan is refused if a survey names no room, starts before tick 0, lasts less than a tick, has decibels that aren't finite, or allows fewer than 0 events. A period may end after the last tick that can be counted, and then stays pending. Reading a survey that isn't in the plan is refused.
