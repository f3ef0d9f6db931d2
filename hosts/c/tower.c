// Times a tower of 400 rooms, 1,200 panels and 5,400 junctions, with 20 sources in 8 bands and a
// limit on every room. It also checks that the energy never rises once the sources have stopped,
// that the limits at most triple the time, and that a survey in every room at most doubles it.
#include "helpers.h"

// Each cell of the tower has a room, the floor under it, and two of its walls.
enum { WIDTH = 5, DEPTH = 4, STORIES = 20, CELLS = WIDTH * DEPTH * STORIES };
enum { ROOM, FLOOR, EAST_WALL, NORTH_WALL, PARTS_PER_CELL };
enum { BANDS = 8, SOURCES = 20, LOUD_TICKS = 100, MINUTE = 6000 };

static noise_Part parts[CELLS * PARTS_PER_CELL];
static noise_Junction junctions[CELLS * 15];
static size_t junction_count;
static double absorption[BANDS], damping[BANDS], excitation[BANDS], radiation[BANDS], bending[BANDS], watts[BANDS];

static void join(int from, int to) {
  bool is_room = from % PARTS_PER_CELL == ROOM;
  noise_Coupling from_room = {LIST(excitation), LIST(radiation)}, from_panel = {LIST(bending), LIST(bending)};
  junctions[junction_count++] = (noise_Junction){.from = from, .to = to, .coupling = is_room ? from_room : from_panel};
}

static void join_across(int cell, int neighbor, int shared) {
  for (int part = 0; part < PARTS_PER_CELL; part++) {
    if (part != shared) join(neighbor * PARTS_PER_CELL + part, cell * PARTS_PER_CELL + shared);
  }
}

static void add_cell(int cell) {
  int first = cell * PARTS_PER_CELL;
  parts[first] = (noise_Part){.shape = {.kind = noise_Shape_room, .room = 40}, .losses = LIST(absorption)};
  for (int part = FLOOR; part < PARTS_PER_CELL; part++) {
    parts[first + part] = (noise_Part){.shape = {.kind = noise_Shape_panel}, .losses = LIST(damping)};
    for (int other = 0; other < part; other++) join(first + other, first + part);
  }

  if (cell % WIDTH < WIDTH - 1) join_across(cell, cell + 1, EAST_WALL);
  if (cell / WIDTH % DEPTH < DEPTH - 1) join_across(cell, cell + WIDTH, NORTH_WALL);
  if (cell >= WIDTH * DEPTH) join_across(cell, cell - WIDTH * DEPTH, FLOOR);
}

// Runs a tick. Once the sources have stopped, the energy mustn't rise.
static void step(Run *run, int tick) {
  double before = noise_Simulation_total_joules(&run->simulation);
  run_for(run, 1);
  EXPECT(tick < LOUD_TICKS || noise_Simulation_total_joules(&run->simulation) <= before);
}

// Returns how many rooms pass.
static int check_readings(const Run *run) {
  int passes = 0;
  for (int cell = 0; cell < CELLS; cell++) {
    noise_Reading reading = read_survey(run, cell);
    EXPECT(reading.verdict != noise_Verdict_pending);
    passes += reading.verdict == noise_Verdict_passes;

    double shares = 0;
    for (size_t i = 0; i < reading.paths.size; i++) shares += reading.paths.data[i].share;
    // The shares add up to 1, unless the room was silent.
    EXPECT(fabs(shares - reading.peak.is_some) < 1e-12);
    noise_drop_Reading(&reading);
  }
  return passes;
}

enum { BARE, LIMITED = 1, SURVEYED = 2, BOTH = LIMITED | SURVEYED };

static void check_times(const char *title, const Run runs[], int ticks) {
  size_t disturbances = runs[LIMITED].report_count;
  printf("%s: %zu disturbances, %.3f ms a tick, %.3f with limits, %.3f with surveys, %.3f with both\n", title, disturbances,
         1000 * runs[BARE].seconds / ticks, 1000 * runs[LIMITED].seconds / ticks, 1000 * runs[SURVEYED].seconds / ticks,
         1000 * runs[BOTH].seconds / ticks);
  // Surveys change no report.
  EXPECT(runs[BOTH].report_count == disturbances);
  // A limit in each room at most triples the time.
  EXPECT(runs[LIMITED].seconds <= 3 * runs[BARE].seconds && runs[BOTH].seconds <= 3 * runs[SURVEYED].seconds);
  // A survey in each room at most doubles the time.
  EXPECT(runs[SURVEYED].seconds <= 2 * runs[BARE].seconds && runs[BOTH].seconds <= 2 * runs[LIMITED].seconds);
}

// Times a plan with and without its limits, each with and without the surveys, which it makes last
// all the ticks. Returns the number of disturbances.
static size_t compare(const char *title, noise_Plan plan, noise_SurveyList surveys, int ticks) {
  for (size_t i = 0; i < surveys.size; i++) surveys.data[i].ticks = ticks;
  Run runs[BOTH + 1];
  for (int kind = BARE; kind <= BOTH; kind++) {
    noise_Plan own = plan;
    if (!(kind & LIMITED)) own.limits = (noise_LimitList){0};
    if (kind & SURVEYED) own.surveys = surveys;
    runs[kind] = start(&own);
  }

  // They take turns, so that a busy machine slows all alike.
  for (int tick = 0; tick < ticks; tick++) {
    for (int kind = BARE; kind <= BOTH; kind++) step(&runs[kind], tick);
    if (tick + 1 == 2 * LOUD_TICKS && runs[LIMITED].report_count > 0) check_times("  the loud start", runs, tick + 1);
  }

  check_times(title, runs, ticks);
  size_t disturbances = runs[LIMITED].report_count;
  int passes = check_readings(&runs[BOTH]);
  // Some rooms pass, and all do just in silence.
  EXPECT(passes > 0 && (passes < CELLS) == (disturbances > 0));
  for (int kind = BARE; kind <= BOTH; kind++) noise_drop_Simulation(&runs[kind].simulation);
  return disturbances;
}

int main(void) {
  noise_Band bands[BANDS];
  for (int band = 0; band < BANDS; band++) {
    double hertz = 62.5 * (1 << band);
    bands[band] = (noise_Band){.hertz = hertz, .weighting_db = 0};
    absorption[band] = 4.4 / hertz;
    damping[band] = 0.015;
    excitation[band] = 300 / (hertz * hertz * hertz);
    radiation[band] = 0.15 / hertz;
    bending[band] = 0.003;
    watts[band] = 1e-3;
  }

  static noise_Limit limits[CELLS];
  static noise_Survey surveys[CELLS];
  for (int cell = 0; cell < CELLS; cell++) {
    add_cell(cell);
    limits[cell] = (noise_Limit){.room = cell * PARTS_PER_CELL, .decibels = 45, .ticks = 50};
    surveys[cell] = (noise_Survey){.room = cell * PARTS_PER_CELL, .average_limit_db = 40, .event_level_db = 45};
  }

  noise_Noise music = {.start = 0, .ticks = LOUD_TICKS, .watts = LIST(watts)};
  noise_Source sources[SOURCES];
  for (int i = 0; i < SOURCES; i++) sources[i] = (noise_Source){.part = i * 21 * PARTS_PER_CELL, .noises = {&music, 1, 0}};

  noise_Plan plan = {
    .tick_seconds = 0.01,
    .bands = {bands, BANDS, 0},
    .parts = {parts, CELLS * PARTS_PER_CELL, 0},
    .junctions = {junctions, junction_count, 0},
    .sources = {sources, SOURCES, 0},
    .limits = {limits, CELLS, 0},
  };
  noise_SurveyList each_room = {surveys, CELLS, 0};
  EXPECT(compare("a quiet minute", plan, each_room, MINUTE) == 202);

  // However few of the sources are playing, listening doesn't cost much more than their sound does.
  for (int playing = 6; playing >= 0; playing -= 3) {
    for (int i = playing; i < SOURCES; i++) sources[i].noises.size = 0;
    char title[40];
    snprintf(title, sizeof title, "%d playing", playing);
    size_t disturbances = compare(title, plan, each_room, playing > 0 ? 4 * LOUD_TICKS : MINUTE);
    // Neighbors are disturbed unless it's silent.
    EXPECT((disturbances > 0) == (playing > 0));
  }
}
