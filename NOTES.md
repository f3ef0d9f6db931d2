# Notes

## Open questions about the spec
- **What counts as "delivered"?** Here it's all the energy that has entered the room, in all bands and unweighted. Energy that leaves and comes back counts again, which keeps a path's score in step with the loudness that it causes. A limit uses weighted loudness, so the top path may not be the one that's easiest to hear. Each path also gives its energy by band, for a tool that wants to weigh it.
- **Must the ticks over a limit be in a row?** Here they must. One tick at or under the limit starts the count again, so separate footsteps don't add up to a disturbance.
- **What's in a loss table?** Here it's a loss factor for each band, as in statistical energy analysis. The tool works those out from its materials, or from decibels of transmission loss.

## Rules that must always hold
1. With all sources silent, total energy never rises.
2. A room with no connecting path receives exactly none.
3. Paths are ranked by the energy that they delivered, and none that delivered any is left out.
4. A disturbance is reported only after the limit has been exceeded for the chosen number of ticks, and then it is reported, once.
5. Energy is blamed on the source that made it and the first junction that it crossed, and stays in its band.
6. A mistake in a plan or a call is refused, changes nothing and doesn't crash the tool.
