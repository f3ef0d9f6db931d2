# Reviews

## 2027-01-07, of commit 186878e

I found one bug, which is about speed. No answer broke a rule of SPEC.md.

"The ticket's building" below has 0.01 s ticks, and bands of 63 Hz, weighted −26.2, and 1,000 Hz, weighted 0. Room 0 is 50 m³ and room 1 is 30 m³, both with losses (0.07, 0.0044). Two junctions join them, the same both ways: (1e-4, 1e-8) and (1e-6, 1e-6). "The music" is (0.01, 0.001) watts in room 0. Limits and surveys are on room 1.

### What I tried
All of it was through the C interface of a release build.
- 10,000 random buildings against a separate model in floating point, with doors, restarted rankings, surveys, and good and bad changes to limits. Levels over 60 dB agreed within 0.01 dB, as did the paths' averages. Rankings, reports, peaks, events and verdicts agreed too. Leaving out the limits or the surveys changed no loudness.
- 30,000 more with numbers from 5e-324 to `DBL_MAX`, of which about 11,700 were valid. None crashed, gave a level or a share that isn't a number, or gained energy in silence.
- A million noises in reverse order, 100,000 sources that tie, and 300,000 simulations made and freed. They took seconds and leaked nothing, and valgrind found nothing in 60 of the random buildings.
- Whole nights with many surveys, ticks from 0.02 ms to 125 ms, and the gaps that README.md and NOTES.md name.

### Bug
1. **A night that's surveyed second by second takes minutes, where the night itself takes a second.**
   - Input: the ticket's building, with the music playing for 8 hours (2,880,000 ticks). There are 28,800 surveys of 100 ticks each, starting at ticks 0, 100, 200 and so on, each with an average limit of 50, an event level of 55 and no events allowed. That's the one-second log that a sound level meter keeps. Run every tick.
   - Right answer: a few seconds. Each tick is in just one survey's period, so there's no more to count than with one survey of the whole night. README.md warns of no cost for a survey outside its period.
   - What it did: the ticks took 330 s, against 0.9 s with one survey of the whole night, and 2.3 s with 480 of a minute each. With 8 bands, it was 225 s against 2.8 s. The last survey's reading was right in each run.

### For the owner to decide
These follow the rules as they're written, but could hurt a user.
1. **A party that's over both limits isn't reported in quiet hours** (NOTES.md's open question). Play ten times the music in the ticket's building, with a limit of 55 for 100, changed to 45 for 100 after 300 ticks. The only report is at tick 103, by day. The music itself, 10 dB quieter, is reported at tick 399. So a tool that looks only at the night's reports sees the quieter party and misses the louder.
2. **A short bang at the end of quiet hours is reported as a long disturbance** (the same question). Play the music, and add (0, 0.015) watts for ticks 295 and 296. The limit is 45 for 500, changed to 55 for 100 after 300 ticks. Tick 300 reports it, with a first tick of 4. But the room is over 45 for only 296 of the night's ticks, and over 55 for only 4 of the day's, so it broke neither limit as it was given.
3. **Rooms with a wide opening between them need a shorter tick than README.md suggests.** Its advice goes by the reverberation time alone. Both cases have one band, of 1,000 Hz.
   - One bang can be two events. Take rooms of 10 and 4 m³ with losses of 0.0022 (a reverberation time of 1 s), joined by 0.0055 forward and 0.01375 back (4 m²). Put 1e-5 J into the first in tick 0. With 100 ms ticks, the second reads 76.8, 71.0, 73.9, 70.8 and 71.5 dB, so a survey that allows one event over 72 dB counts two and fails. With 50 ms ticks, the same happens at 75.6 dB. With 1, 10 and 20 ms, it counts one and passes.
   - A decay can be 40% too long at 10 ms, where README.md's example says 17%. Take two rooms of 30 m³ with losses of 0.0044 (0.5 s), joined by 0.00455 both ways (10 m²). When a steady noise stops, its room takes 0.70 s to fall 60 dB, against 0.49 s with 0.1 ms ticks.
4. **NOTES.md's figures for rounding are for two bands, and it doesn't say so.** I sent 20 sources through six panels into a room of 10 m³, with 1 ms ticks. A sound at 0 dB read 1.1 dB low with 2 bands, 5.1 dB low with 8, and as exact silence with 21. NOTES.md says up to 2 dB. At 20 dB, 21 bands read 0.19 dB low, where it says 0.05. At 30 dB, all were within 0.01 dB, so this matters only for very faint sound.
5. **`ranked_paths` can blame the path that's heard least.** With the music in the ticket's building, it gives junction 0 97%, though junction 1 is 86% of what's heard. README.md says so, and points to surveys.
6. **Footsteps are never a disturbance.** Twenty noises of (0, 1) watts, 2 ticks long and 50 apart, reach 72 dB in the ticket's building, and a limit of 45 for 100 reports nothing. NOTES.md says so.
7. **A junction that's filled in one way only is accepted.** From a room of 50 m³ to one of 10 m³, both with losses of 0.0044 at 1,000 Hz, a coupling of 0.004 forward and 0 back makes the neighbor 6.6 dB louder than the source's own room.
8. **Two slips in C abort the tool,** as README.md warns. One is a shape whose `kind` is 7, where the only message is "Where at the boundary". The other is a plain `noise_drop_Simulation` of what was made under a `noise_Heap`.

## 2027-01-07, second review, of commit ea06d57

I found four bugs: a wrong answer when a door moves, a crash that README.md's advice leads to, and two about speed. The first review's bug and questions still stand, since no code has changed. "The ticket's building" and "the music" are as above.

### What I tried
All of it was through the C interface of a release build, and where the first review didn't look.
- The ticks just after a door opens or closes, with ticks from 0.1 ms to 1 s.
- 2,000 buildings made from a known answer: I chose each room's steady level, and worked back to the watts. They read within 0.0001 dB of it, also with the junctions shuffled and turned round and each source split in two. The averages of a survey's paths added up to its own.
- Failing each allocation in turn under `noise_TRY(NULL, …)`, in seven kinds of call. Each stopped cleanly, and a stopped read left the simulation usable. I also let a capped `noise_Heap` run out.
- Overwriting and freeing the plan after `new`, moving a simulation between threads, other rounding modes, and floating-point traps. None changed an answer, beyond rounding.
- Times with many limits, many sources, a long silence, a million noises at seven spacings, and a door or a reading at every tick. Only the first three were slow.
- README.md's recipe with two limits works, and its 600 bytes for a noise holds. Of six identical junctions, junction 0 ranked last by one attojoule, which is within the stated rounding.

### Bugs
1. **Shutting a door on a noise makes the room louder for a tick, and opening it makes the room quieter.** That can fail a survey, or report one disturbance twice, at a tick that README.md recommends.
   - Input: 10 ms ticks, and one band of 1,000 Hz, weighted 0. Room 0 is 50 m³ with losses of 0.0044, and room 1 is 8 m³ with 0.0022. The only junction is a door from 0 to 1, which when open carries 0.0005 forward and 0.003125 back (1.8 m²). One source plays steadily in room 0 for ticks 0 to 999. Run 1,000 ticks.
     - Shutting: the source is 1e-6 watts, and the closed door carries nothing. A survey of room 1 covers all the ticks, with an average limit of 60, an event level of 52 and no events allowed. Open the door before the first tick, and shut it after 500.
     - Opening: the source is 1e-4 watts, and the closed door carries 5e-7 and 3.125e-6. Room 1 has a limit of 45 for 100 ticks. Open the door after 500 ticks.
   - Right answer: room 1 is steady at 51.57 dB, and can only get quieter once it's cut off from the source, so the survey passes. In the second case it's steady at 45.60 dB, and can only get louder once it's opened to a room at 74 dB, so there's one report. With 0.1, 1 and 5 ms ticks, the program gives that verdict and that one report.
   - What it did: on shutting, tick 500 read 52.26 dB, and the survey failed on events, with its peak at that tick. It passes if the door is left open. On opening, tick 500 read 44.91 dB, and both tick 120 and tick 600 reported the limit. The error is 0.7 dB here, 0.08 dB with 1 ms ticks and 2.6 dB with 100 ms, so it matters where a room is that near a limit. NOTES.md says that crossing a junction takes a tick, but nothing warns of this.
2. **With a `noise_Heap`, a read that runs out of memory frees the simulation, though README.md gives it up only after a call that changes it.**
   - Input: the ticket's building, with 1,000 sources in room 0, each of (1e-5, 1e-6) watts for ticks 0 to 999. Under `noise_TRY` with one heap whose `limit` is 1,100,000, make it, run 200 ticks, and call `ranked_paths` for room 1. That gives `noise_OUT_OF_MEMORY`. Then make a plain call of `loudness` for room 1.
   - Right answer: 50.52 dB, as just before, or else a README.md that says the simulation is lost. It says not to use one again if `noise_TRY` "stops a call that changes a simulation", and asks for the heap only on a call that "changes or frees what it made". This caller kept both rules.
   - What it did: the process aborted with "Index at field.stet:80", and valgrind shows a read of freed memory. Likewise, when a second design was too big for the heap, the first design's next `step` gave `noise_HEAP_LOST`. The generated noise_rt.h does say that any stop loses all that the heap holds.
3. **Limits can make a night take minutes or hours, even in silence.**
   - Input: the ticket's building with 8 bands (its 63 Hz band seven times), and the music for 8 hours (2,880,000 ticks). Room 1 has 61 limits, from 20 to 80 dB, each for 100 ticks, to see which it would break. Also hosts/c/tower.c with `QUIET_TICKS` at 5,900, so a second of music in a minute, with and without its 400 limits.
   - Right answer: not much longer than with one limit, or none. The 61 all judge the same loudness, and the tower's energy is exactly 0 after its first 5 seconds. README.md's account of the work doesn't mention limits.
   - What it did: the 61 limits took 138 s, against 5 s for one. The tower's minute took 58 s with its limits, against 5.5 s without. A silent tick was about 8.5 ms against 0.08 ms, which would be 7 hours against 4 minutes for a silent night.
4. **A survey in each of the tower's rooms more than doubles its time, once the run is mostly quiet.**
   - Input: hosts/c/tower.c, with only `QUIET_TICKS` changed, from 100 to 5,900.
   - Right answer: at most double, as NOTES.md says. The owner asked for that, and runs whole nights.
   - What it did: 18.4 ms a tick against 8.6, and the program's own check failed. A second run gave 20.3 against 9.6. That's only just over, but without the tower's limits it's 10.7 against 0.9. README.md says that they add about 40%.

### For the owner to decide
These follow the rules as they're written, but could hurt a user.
1. **A survey can name a dead end as the path that's heard most,** and README.md says to read its paths to decide what to fix. Energy keeps its first junction even if it comes back. Take 10 ms ticks, one band of 1,000 Hz, and three rooms of 30 m³: a living room and a kitchen with losses of 0.0022, and the neighbor's bedroom with 0.0044. The living room is joined to the bedroom by a wall (1e-7) and a floor (5e-8), and to the kitchen by an opening (0.00455, or 10 m²), each the same both ways. The kitchen joins nothing else. Play 0.001 watts in the living room, and survey the bedroom, for 1,000 ticks. The opening is first with 45%, and is named at the peak, and the wall has 37%. But walling up the opening makes the bedroom louder, from 42.3 to 44.6 dB, while sealing the wall takes it to 37.6, since two thirds of the sound really crosses there.
2. **A source costs time at every tick, even while it's silent.** To learn which bang is to blame, a tool has to give each its own source. In the ticket's building with a limit of 45 for 100, take 500 bangs of (0, 1) watts, 2 ticks long and 5,760 apart. The 8 hours took 209 s as 500 sources, and 0.9 s as one. README.md does say that work grows with the junctions at the sources' parts.
3. **A source in a panel can reach the cap of 9.2 joules long before any room is at 140 dB.** Take 10 ms ticks and one band of 31.5 Hz, weighted −39.4. Put 10 watts into a panel with losses of 0.005, joined to a room of 30 m³ with losses of 0.14 by 1e-4 forward and 1e-3 back. After 2.5 s every tick fails with `TooLoud`, with the room at 69 dB weighted, or 109 unweighted. The owner has accepted the cap, but its figures in NOTES.md are all for a source in a room.
