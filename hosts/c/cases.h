// The building that the owner's cases share, for the tests of memory and speed.
#include "helpers.h"

enum { MOST_BANDS = 8 };

// Each array has its 63 Hz number seven times, and then its 1,000 Hz number. A table is its last `bands`.
#define LOW_AND_HIGH(low, high) {low, low, low, low, low, low, low, high}

static inline noise_F64List table(double numbers[MOST_BANDS], size_t bands) {
  return (noise_F64List){numbers + MOST_BANDS - bands, bands, 0};
}

// Two rooms that a wall and a vent join, with no sources yet. The next call overwrites its lists.
static inline noise_Plan two_rooms(size_t bands) {
  static double losses[] = LOW_AND_HIGH(0.07, 0.0044), wall[] = LOW_AND_HIGH(1e-4, 1e-8), vent[] = LOW_AND_HIGH(1e-6, 1e-6);
  static noise_Band pitches[MOST_BANDS];
  static noise_Part parts[2];
  static noise_Junction junctions[2];
  for (size_t band = 0; band < bands; band++) pitches[band] = (noise_Band){.hertz = 63, .weighting_db = -26.2};
  pitches[bands - 1] = (noise_Band){.hertz = 1000, .weighting_db = 0};
  parts[0] = (noise_Part){.shape = {.kind = noise_Shape_room, .room = 50}, .losses = table(losses, bands)};
  parts[1] = (noise_Part){.shape = {.kind = noise_Shape_room, .room = 30}, .losses = table(losses, bands)};
  junctions[0] = (noise_Junction){.from = 0, .to = 1, .coupling = {table(wall, bands), table(wall, bands)}};
  junctions[1] = (noise_Junction){.from = 0, .to = 1, .coupling = {table(vent, bands), table(vent, bands)}};
  return (noise_Plan){.tick_seconds = 0.01, .bands = {pitches, bands, 0}, .parts = {parts, 2, 0}, .junctions = {junctions, 2, 0}};
}
