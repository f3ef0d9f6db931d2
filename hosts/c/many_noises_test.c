// Checks that a run doesn't slow down because its source has many noises. Each run is timed against
// one of the same length with a single noise, so the speed of the machine doesn't matter.
#include "helpers.h"

enum { STUDIO, BEDROOM, WALL };
enum { BANDS = 8, TICKS = 360000 };  // That's an hour of 10 ms ticks.

// Taking in the noises is real work, so this leaves plenty of room. A tick that looks through them
// all is hundreds of times slower.
enum { MOST_TIMES_SLOWER = 25 };

static noise_Band bands[BANDS];
static double losses[BANDS], coupling[BANDS], watts[BANDS];
static noise_Noise noises[TICKS];

typedef struct {
  double seconds, loudness;
} Outcome;

// Plays the first `count` noises. It gives up once it has used `most_seconds` of processor time.
static Outcome play(size_t count, double most_seconds) {
  noise_Part room = {.shape = {.kind = noise_Shape_room, .room = 40}, .losses = LIST(losses)};
  noise_Part parts[] = {room, room, {.shape = {.kind = noise_Shape_panel}, .losses = LIST(losses)}};
  noise_Junction junctions[] = {
    {.from = STUDIO, .to = WALL, .coupling = {LIST(coupling), LIST(coupling)}},
    {.from = WALL, .to = BEDROOM, .coupling = {LIST(coupling), LIST(coupling)}},
  };
  noise_Source stereo = {.part = STUDIO, .noises = {noises, count, 0}};

  clock_t began = clock();
  Run run = start(&(noise_Plan){
    .tick_seconds = 0.01,
    .bands = {bands, BANDS, 0},
    .parts = {parts, 3, 0},
    .junctions = {junctions, 2, 0},
    .sources = {&stereo, 1, 0},
  });

  for (int tick = 0; tick < TICKS; tick += 1000) {
    run_for(&run, 1000);
    EXPECT(seconds_since(began) <= most_seconds);
  }

  Outcome outcome = {seconds_since(began), loudness(&run, BEDROOM)};
  noise_drop_Simulation(&run.simulation);
  return outcome;
}

static void test_a_recording_with_a_noise_for_each_tick(Outcome plain) {
  for (int tick = 0; tick < TICKS; tick++) noises[tick] = (noise_Noise){.start = tick, .ticks = 1, .watts = LIST(watts)};
  Outcome recording = play(TICKS, MOST_TIMES_SLOWER * plain.seconds);
  printf("an hour takes %.2f s as one noise, and %.2f s as %d\n", plain.seconds, recording.seconds, TICKS);
  EXPECT(recording.loudness == plain.loudness);
}

// The noises are in no order. They start together, all through the run, or mostly after it on round
// numbers. They last a tick, a few seconds, or so long that most of them overlap.
static void test_drawn_schedules(Outcome plain) {
  const struct { int64_t choices, spacing; } starts[] = {{1, 1}, {TICKS, 1}, {TICKS, 1 << 16}};
  const int64_t longest[] = {1, 500, 2 * TICKS};
  for (int i = 0; i < 3; i++) {
    for (int j = 0; j < 3; j++) {
      for (int noise = 0; noise < TICKS; noise++) {
        int64_t start = draw_below(starts[i].choices) * starts[i].spacing;
        noises[noise] = (noise_Noise){.start = start, .ticks = 1 + draw_below(longest[j]), .watts = LIST(watts)};
      }
      printf("drawn schedule %d: %.2f s\n", 3 * i + j, play(TICKS, MOST_TIMES_SLOWER * plain.seconds).seconds);
    }
  }
}

int main(void) {
  for (int band = 0; band < BANDS; band++) {
    bands[band] = (noise_Band){.hertz = 62.5 * (1 << band), .weighting_db = 0};
    losses[band] = 4.4 / bands[band].hertz;
    coupling[band] = 1e-5;
    watts[band] = 1e-6;
  }

  noises[0] = (noise_Noise){.start = 0, .ticks = TICKS, .watts = LIST(watts)};
  Outcome plain = play(1, 600);
  EXPECT(plain.loudness > 0);

  test_drawn_schedules(plain);
  test_a_recording_with_a_noise_for_each_tick(plain);
}
