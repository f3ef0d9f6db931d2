// Checks that a run doesn't slow down because its source has many noises. Each run is timed against
// one of the same length with a single noise, so the speed of the machine doesn't matter.
#include <stdio.h>
#include <stdlib.h>
#include <time.h>
#include "noise.h"

enum { STUDIO, BEDROOM, WALL };
enum { BANDS = 8, TICKS = 360000 };  // That's an hour of 10 ms ticks.

// Taking in the noises is real work, so this leaves plenty of room. A tick that looks through them
// all is hundreds of times slower.
enum { MOST_TIMES_SLOWER = 25 };

static noise_Band bands[BANDS];
static double losses[BANDS], coupling[BANDS], watts[BANDS];
static noise_Noise noises[TICKS];

static noise_F64List table(double *numbers) { return (noise_F64List){numbers, BANDS, 0}; }

static void expect(bool is_true, const char *what) {
  if (is_true) return;
  fprintf(stderr, "failed: %s\n", what);
  exit(1);
}

static double seconds_since(clock_t start) { return (double)(clock() - start) / CLOCKS_PER_SEC; }

typedef struct {
  double seconds, loudness;
} Run;

// Plays the first `count` noises. It gives up once it has used `most_seconds` of processor time.
static Run play(size_t count, double most_seconds) {
  noise_Part room = {.shape = {.kind = noise_Shape_room, .room = 40}, .losses = table(losses)};
  noise_Part parts[] = {room, room, {.shape = {.kind = noise_Shape_panel}, .losses = table(losses)}};
  noise_Junction junctions[] = {
    {.from = STUDIO, .to = WALL, .coupling = {table(coupling), table(coupling)}},
    {.from = WALL, .to = BEDROOM, .coupling = {table(coupling), table(coupling)}},
  };
  noise_Source stereo = {.part = STUDIO, .noises = {noises, count, 0}};

  clock_t start = clock();
  noise_SimulationOrBadPlan made = noise_Simulation_new(&(noise_Plan){
    .tick_seconds = 0.01,
    .bands = {bands, BANDS, 0},
    .parts = {parts, 3, 0},
    .junctions = {junctions, 2, 0},
    .sources = {&stereo, 1, 0},
  });
  expect(made.kind == noise_SimulationOrBadPlan_ok, "the plan is accepted");

  for (int tick = 1; tick <= TICKS; tick++) {
    noise_DisturbanceListOrTooLoud reports = noise_Simulation_step(&made.ok);
    expect(reports.kind == noise_DisturbanceListOrTooLoud_ok, "the tick runs");
    noise_drop_DisturbanceList(&reports.ok);
    if (tick % 1000 == 0) expect(seconds_since(start) <= most_seconds, "many noises don't slow the ticks");
  }

  Run run = {seconds_since(start), noise_Simulation_loudness(&made.ok, BEDROOM).ok};
  noise_drop_Simulation(&made.ok);
  return run;
}

static void test_a_recording_with_a_noise_for_each_tick(Run plain) {
  for (int tick = 0; tick < TICKS; tick++) noises[tick] = (noise_Noise){.start = tick, .ticks = 1, .watts = table(watts)};
  Run recording = play(TICKS, MOST_TIMES_SLOWER * plain.seconds);
  printf("an hour takes %.2f s as one noise, and %.2f s as %d\n", plain.seconds, recording.seconds, TICKS);
  expect(recording.loudness == plain.loudness, "it sounds the same as one long noise");
}

// This is a fixed sequence, so every run draws the same schedules.
static int64_t draw_below(int64_t limit) {
  static uint64_t state = 1;
  state = state * 6364136223846793005u + 1442695040888963407u;
  return (int64_t)(state >> 33) % limit;
}

// The noises are in no order. They start together, all through the run, or mostly after it on round
// numbers. They last a tick, a few seconds, or so long that most of them overlap.
static void test_drawn_schedules(Run plain) {
  const struct { int64_t choices, spacing; } starts[] = {{1, 1}, {TICKS, 1}, {TICKS, 1 << 16}};
  const int64_t longest[] = {1, 500, 2 * TICKS};
  for (int i = 0; i < 3; i++) {
    for (int j = 0; j < 3; j++) {
      for (int noise = 0; noise < TICKS; noise++) {
        int64_t start = draw_below(starts[i].choices) * starts[i].spacing;
        noises[noise] = (noise_Noise){.start = start, .ticks = 1 + draw_below(longest[j]), .watts = table(watts)};
      }
      printf("drawn schedule %d: %.2f s\n", 3 * i + j, play(TICKS, MOST_TIMES_SLOWER * plain.seconds).seconds);
    }
  }
}

int main(void) {
  for (int band = 0; band < BANDS; band++) {
    bands[band] = (noise_Band){.hertz = 62.5 * (1 << band), .weighting_db = 0};
    losses[band] = 4.4 / bands[band].hertz;
    coupling[band] = 1e-5;
    watts[band] = 1e-6;
  }

  noises[0] = (noise_Noise){.start = 0, .ticks = TICKS, .watts = table(watts)};
  Run plain = play(1, 600);
  expect(plain.loudness > 0, "the bedroom hears it");

  test_drawn_schedules(plain);
  test_a_recording_with_a_noise_for_each_tick(plain);
}
