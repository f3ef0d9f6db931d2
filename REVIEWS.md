# Reviews

## 2027-01-07, of commit 186878e

I found one bug, which is about speed. No answer broke a rule of SPEC.md.

"The ticket's building" below has 0.01 s ticks, and bands of 63 Hz, weighted −26.2, and 1,000 Hz, weighted 0. Room 0 is 50 m³ and room 1 is 30 m³, both with losses (0.07, 0.0044). Two junctions join them, the same both ways: (1e-4, 1e-8) and (1e-6, 1e-6). "The music" is (0.01, 0.001) watts in room 0. Limits and surveys are on room 1.

### What I tried
All of it was through the C interface of a release build.
- 10,000 random buildings against a separate model in floating point, with doors, restarted rankings, surveys, and good and bad changes to limits. Levels over 60 dB agreed within 0.01 dB, as did the paths' averages. Rankings, reports, peaks, events and verdicts agreed too. Leaving out the limits or the surveys changed no loudness.
- 30,000 more with numbers from 5e-324 to `DBL_MAX`, of which about 11,700 were valid. None crashed, gave a level or a share that isn't a number, or gained energy in silence.
- A million noises in reverse order, 100,000 sources that tie, and 300,000 simulations made and freed. They took seconds and leaked nothing, and valgrind found nothing in 60 of the random buildings.
- Whole nights with many surveys, ticks from 0.02 ms to 125 ms, and the gaps that README.md and NOTES.md name.

### Bug
1. **A night that's surveyed second by second takes minutes, where the night itself takes a second.**
   - Input: the ticket's building, with the music playing for 8 hours (2,880,000 ticks). There are 28,800 surveys of 100 ticks each, starting at ticks 0, 100, 200 and so on, each with an average limit of 50, an event level of 55 and no events allowed. That's the one-second log that a sound level meter keeps. Run every tick.
   - Right answer: a few seconds. Each tick is in just one survey's period, so there's no more to count than with one survey of the whole night. README.md warns of no cost for a survey outside its period.
   - What it did: the ticks took 330 s, against 0.9 s with one survey of the whole night, and 2.3 s with 480 of a minute each. With 8 bands, it was 225 s against 2.8 s. The last survey's reading was right in each run.

### For the owner to decide
These follow the rules as they're written, but could hurt a user.
1. **A party that's over both limits isn't reported in quiet hours** (NOTES.md's open question). Play ten times the music in the ticket's building, with a limit of 55 for 100, changed to 45 for 100 after 300 ticks. The only report is at tick 103, by day. The music itself, 10 dB quieter, is reported at tick 399. So a tool that looks only at the night's reports sees the quieter party and misses the louder.
2. **A short bang at the end of quiet hours is reported as a long disturbance** (the same question). Play the music, and add (0, 0.015) watts for ticks 295 and 296. The limit is 45 for 500, changed to 55 for 100 after 300 ticks. Tick 300 reports it, with a first tick of 4. But the room is over 45 for only 296 of the night's ticks, and over 55 for only 4 of the day's, so it broke neither limit as it was given.
3. **Rooms with a wide opening between them need a shorter tick than README.md suggests.** Its advice goes by the reverberation time alone. Both cases have one band, of 1,000 Hz.
   - One bang can be two events. Take rooms of 10 and 4 m³ with losses of 0.0022 (a reverberation time of 1 s), joined by 0.0055 forward and 0.01375 back (4 m²). Put 1e-5 J into the first in tick 0. With 100 ms ticks, the second reads 76.8, 71.0, 73.9, 70.8 and 71.5 dB, so a survey that allows one event over 72 dB counts two and fails. With 50 ms ticks, the same happens at 75.6 dB. With 1, 10 and 20 ms, it counts one and passes.
   - A decay can be 40% too long at 10 ms, where README.md's example says 17%. Take two rooms of 30 m³ with losses of 0.0044 (0.5 s), joined by 0.00455 both ways (10 m²). When a steady noise stops, its room takes 0.70 s to fall 60 dB, against 0.49 s with 0.1 ms ticks.
4. **NOTES.md's figures for rounding are for two bands, and it doesn't say so.** I sent 20 sources through six panels into a room of 10 m³, with 1 ms ticks. A sound at 0 dB read 1.1 dB low with 2 bands, 5.1 dB low with 8, and as exact silence with 21. NOTES.md says up to 2 dB. At 20 dB, 21 bands read 0.19 dB low, where it says 0.05. At 30 dB, all were within 0.01 dB, so this matters only for very faint sound.
5. **`ranked_paths` can blame the path that's heard least.** With the music in the ticket's building, it gives junction 0 97%, though junction 1 is 86% of what's heard. README.md says so, and points to surveys.
6. **Footsteps are never a disturbance.** Twenty noises of (0, 1) watts, 2 ticks long and 50 apart, reach 72 dB in the ticket's building, and a limit of 45 for 100 reports nothing. NOTES.md says so.
7. **A junction that's filled in one way only is accepted.** From a room of 50 m³ to one of 10 m³, both with losses of 0.0044 at 1,000 Hz, a coupling of 0.004 forward and 0 back makes the neighbor 6.6 dB louder than the source's own room.
8. **Two slips in C abort the tool,** as README.md warns. One is a shape whose `kind` is 7, where the only message is "Where at the boundary". The other is a plain `noise_drop_Simulation` of what was made under a `noise_Heap`.
