A 200 mm party wall
  Disturbed: over the limit since 0.14 s
  37.0 dB(A), 88% by the floor, 11% by the party wall, 0% by the hall
  Fails on average: the average is 36.7 dB(A), and 88% of what's heard comes by the floor
A 400 mm party wall
  Disturbed: over the limit since 0.15 s
  36.5 dB(A), 98% by the floor, 2% by the party wall, 0% by the hall
  Fails on average: the average is 36.2 dB(A), and 98% of what's heard comes by the floor
A 200 mm party wall, and a gap cut in the screed
  27.7 dB(A), 96% by the party wall, 3% by the floor, 1% by the hall
  Passes: the average is 27.4 dB(A), and 95% of what's heard comes by the party wall

An evening with the gap:
0 s, the music starts
  27.7 dB(A), 96% by the party wall, 3% by the floor, 1% by the hall
2 s, the living room door opens
  Disturbed: over the limit since 2.07 s
  38.4 dB(A), 84% by the hall, 16% by the party wall, 0% by the floor
4 s, it closes
  27.7 dB(A), 82% by the party wall, 16% by the hall, 2% by the floor
6 s, the music stops
  Silent, 95% by the party wall, 3% by the floor, 2% by the hall
