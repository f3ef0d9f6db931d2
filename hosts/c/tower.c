// Times a tower of 400 rooms, 1,200 panels and 5,400 junctions, with 20 sources in 8 bands and a
// limit on every room. It also checks that the energy never rises once the sources have stopped.
#include <stdio.h>
#include <stdlib.h>
#include <time.h>
#include "noise.h"

// Each cell of the tower has a room, the floor under it, and two of its walls.
enum { WIDTH = 5, DEPTH = 4, STORIES = 20, CELLS = WIDTH * DEPTH * STORIES };
enum { ROOM, FLOOR, EAST_WALL, NORTH_WALL, PARTS_PER_CELL };
enum { BANDS = 8, SOURCES = 20, LOUD_TICKS = 100, QUIET_TICKS = 100 };

static noise_Part parts[CELLS * PARTS_PER_CELL];
static noise_Junction junctions[CELLS * 15];
static size_t junction_count;
static double absorption[BANDS], damping[BANDS], excitation[BANDS], radiation[BANDS], bending[BANDS], watts[BANDS];

static noise_F64List table(double *numbers) { return (noise_F64List){numbers, BANDS, 0}; }

static void join(int from, int to) {
  bool is_room = from % PARTS_PER_CELL == ROOM;
  noise_Coupling coupling = {table(is_room ? excitation : bending), table(is_room ? radiation : bending)};
  junctions[junction_count++] = (noise_Junction){.from = from, .to = to, .coupling = coupling};
}

static void join_across(int cell, int neighbor, int shared) {
  for (int part = 0; part < PARTS_PER_CELL; part++) {
    if (part != shared) join(neighbor * PARTS_PER_CELL + part, cell * PARTS_PER_CELL + shared);
  }
}

static void add_cell(int cell) {
  int first = cell * PARTS_PER_CELL;
  parts[first] = (noise_Part){.shape = {.kind = noise_Shape_room, .room = 40}, .losses = table(absorption)};
  for (int part = FLOOR; part < PARTS_PER_CELL; part++) {
    parts[first + part] = (noise_Part){.shape = {.kind = noise_Shape_panel}, .losses = table(damping)};
    for (int other = 0; other < part; other++) join(first + other, first + part);
  }

  if (cell % WIDTH < WIDTH - 1) join_across(cell, cell + 1, EAST_WALL);
  if (cell / WIDTH % DEPTH < DEPTH - 1) join_across(cell, cell + WIDTH, NORTH_WALL);
  if (cell >= WIDTH * DEPTH) join_across(cell, cell - WIDTH * DEPTH, FLOOR);
}

static void expect(bool is_true, const char *what) {
  if (is_true) return;
  fprintf(stderr, "failed: %s\n", what);
  exit(1);
}

int main(void) {
  noise_Band bands[BANDS];
  for (int band = 0; band < BANDS; band++) {
    double hertz = 62.5 * (1 << band);
    bands[band] = (noise_Band){.hertz = hertz, .weighting_db = 0};
    absorption[band] = 4.4 / hertz;
    damping[band] = 0.015;
    excitation[band] = 300 / (hertz * hertz * hertz);
    radiation[band] = 0.15 / hertz;
    bending[band] = 0.003;
    watts[band] = 1e-3;
  }

  static noise_Limit limits[CELLS];
  for (int cell = 0; cell < CELLS; cell++) {
    add_cell(cell);
    limits[cell] = (noise_Limit){.room = cell * PARTS_PER_CELL, .decibels = 45, .ticks = 50};
  }

  noise_Noise music = {.start = 0, .ticks = LOUD_TICKS, .watts = table(watts)};
  noise_Source sources[SOURCES];
  for (int i = 0; i < SOURCES; i++) sources[i] = (noise_Source){.part = i * 21 * PARTS_PER_CELL, .noises = {&music, 1, 0}};

  noise_SimulationOrBadPlan made = noise_Simulation_new(&(noise_Plan){
    .tick_seconds = 0.01,
    .bands = {bands, BANDS, 0},
    .parts = {parts, CELLS * PARTS_PER_CELL, 0},
    .junctions = {junctions, junction_count, 0},
    .sources = {sources, SOURCES, 0},
    .limits = {limits, CELLS, 0},
  });
  expect(made.kind == noise_SimulationOrBadPlan_ok, "the plan is accepted");

  size_t disturbances = 0;
  clock_t start = clock();
  for (int tick = 0; tick < LOUD_TICKS + QUIET_TICKS; tick++) {
    double before = noise_Simulation_total_joules(&made.ok);
    noise_DisturbanceListOrTooLoud reports = noise_Simulation_step(&made.ok);
    expect(reports.kind == noise_DisturbanceListOrTooLoud_ok, "the tick runs");
    expect(tick < LOUD_TICKS || noise_Simulation_total_joules(&made.ok) <= before, "the energy doesn't rise");
    disturbances += reports.ok.size;
    noise_drop_DisturbanceList(&reports.ok);
  }

  double milliseconds = 1000.0 * (clock() - start) / CLOCKS_PER_SEC / (LOUD_TICKS + QUIET_TICKS);
  printf("%zu junctions, %zu disturbances, %.1f ms a tick\n", junction_count, disturbances, milliseconds);
  expect(disturbances > SOURCES && disturbances < CELLS, "some neighbors are disturbed, but not all");
  noise_drop_Simulation(&made.ok);
}
