// A small caller. Music plays in one apartment's living room, and the neighbor tries to sleep. The
// two share a concrete wall, a hall, and a thin floor screed that runs under the wall.
#include <math.h>
#include <stdio.h>
#include <stdlib.h>
#include "noise.h"

enum { LIVING_ROOM, BEDROOM, HALL, WALL, NEAR_FLOOR, FAR_FLOOR, PARTS };
enum { INTO_WALL, INTO_FLOOR, LIVING_ROOM_DOOR, OUT_OF_WALL, UNDER_WALL, OUT_OF_FLOOR, BEDROOM_DOOR, JUNCTIONS };
enum { BANDS = 4, TICKS_PER_SECOND = 100 };

static const char *const path_names[JUNCTIONS] = {
  [INTO_WALL] = "the party wall", [INTO_FLOOR] = "the floor", [LIVING_ROOM_DOOR] = "the hall",
};

static const char *const verdicts[] = {
  [noise_Verdict_pending] = "Pending",
  [noise_Verdict_passes] = "Passes",
  [noise_Verdict_fails_on_average] = "Fails on average",
  [noise_Verdict_fails_on_events] = "Fails on events",
  [noise_Verdict_fails_on_both] = "Fails on average and on events",
};

static noise_Band bands[BANDS] = {
  {.hertz = 250, .weighting_db = -8.6},
  {.hertz = 500, .weighting_db = -3.2},
  {.hertz = 1000, .weighting_db = 0},
  {.hertz = 2000, .weighting_db = 1.2},
};

// ---- Loss tables, from the usual formulas of statistical energy analysis ----

static const double air_density = 1.204, air_speed = 343, concrete_density = 2300, concrete_speed = 3500;
static const double room_volume = 40, wall_area = 10, floor_area = 16, floor_width = 4, door_area = 1.8;

// The library copies the plan, so its tables only have to last until it's built.
typedef struct {
  double numbers[32][BANDS];
  int used;
} Tables;

// Returns the table of scale / hertz^power, which is the form that each formula takes.
static noise_F64List table(Tables *tables, double scale, double power) {
  double *numbers = tables->numbers[tables->used++];
  for (int band = 0; band < BANDS; band++) numbers[band] = scale / pow(bands[band].hertz, power);
  return (noise_F64List){numbers, BANDS, 0};
}

static noise_Part room(Tables *tables, double reverberation_seconds) {
  noise_Shape shape = {.kind = noise_Shape_room, .room = room_volume};
  return (noise_Part){.shape = shape, .losses = table(tables, 2.2 / reverberation_seconds, 1)};
}

static noise_Part panel(Tables *tables) {
  return (noise_Part){.shape = {.kind = noise_Shape_panel}, .losses = table(tables, 0.7, 0.5)};
}

static noise_Coupling room_to_panel(Tables *tables, double area, double thickness) {
  double mass = concrete_density * thickness;
  double critical_hertz = air_speed * air_speed / (1.8 * concrete_speed * thickness);
  double radiation = air_density * air_speed / (2 * M_PI * mass);
  double excitation = radiation * air_speed * area * critical_hertz / (4 * room_volume);
  return (noise_Coupling){.forward = table(tables, excitation, 3), .backward = table(tables, radiation, 1)};
}

static noise_Coupling floor_to_floor(Tables *tables, double thickness, double loss_db) {
  double scale = 0.1365 * sqrt(thickness * concrete_speed) * floor_width / floor_area;
  noise_F64List losses = table(tables, scale * pow(10, -loss_db / 10), 0.5);
  return (noise_Coupling){.forward = losses, .backward = losses};
}

static noise_Coupling doorway(Tables *tables, double loss_db) {
  double scale = air_speed * door_area / (8 * M_PI * room_volume);
  noise_F64List losses = table(tables, scale * pow(10, -loss_db / 10), 1);
  return (noise_Coupling){.forward = losses, .backward = losses};
}

// ---- Calling the library ----

static void give_up(const char *why) {
  fprintf(stderr, "%s\n", why);
  exit(1);
}

static noise_Simulation build(double wall_thickness, double floor_joint_db) {
  Tables tables = {0};
  noise_Part parts[PARTS] = {
    [LIVING_ROOM] = room(&tables, 0.6), [BEDROOM] = room(&tables, 0.5), [HALL] = room(&tables, 0.8),
    [WALL] = panel(&tables), [NEAR_FLOOR] = panel(&tables), [FAR_FLOOR] = panel(&tables),
  };

  double screed = 0.07;
  noise_Coupling wall = room_to_panel(&tables, wall_area, wall_thickness);
  noise_Coupling floor = room_to_panel(&tables, floor_area, screed);
  noise_Coupling closed = doorway(&tables, 28);
  noise_CouplingOrNone open = {.is_some = true, .value = doorway(&tables, 0)};
  noise_Junction junctions[JUNCTIONS] = {
    [INTO_WALL] = {.from = LIVING_ROOM, .to = WALL, .coupling = wall},
    [OUT_OF_WALL] = {.from = BEDROOM, .to = WALL, .coupling = wall},
    [INTO_FLOOR] = {.from = LIVING_ROOM, .to = NEAR_FLOOR, .coupling = floor},
    [UNDER_WALL] = {.from = NEAR_FLOOR, .to = FAR_FLOOR, .coupling = floor_to_floor(&tables, screed, floor_joint_db)},
    [OUT_OF_FLOOR] = {.from = BEDROOM, .to = FAR_FLOOR, .coupling = floor},
    [LIVING_ROOM_DOOR] = {.from = LIVING_ROOM, .to = HALL, .coupling = closed, .when_open = open},
    [BEDROOM_DOOR] = {.from = HALL, .to = BEDROOM, .coupling = closed, .when_open = open},
  };

  noise_Noise music = {.start = 0, .ticks = 6 * TICKS_PER_SECOND, .watts = table(&tables, 0.15, 1)};
  noise_Source stereo = {.part = LIVING_ROOM, .noises = {&music, 1, 0}};
  noise_Limit sleep = {.room = BEDROOM, .decibels = 35, .ticks = TICKS_PER_SECOND};
  noise_Survey rules = {
    .room = BEDROOM, .start = 0, .ticks = 2 * TICKS_PER_SECOND,
    .average_limit_db = 30, .event_level_db = 45, .events_allowed = 0,
  };
  noise_Plan plan = {
    .tick_seconds = 1.0 / TICKS_PER_SECOND,
    .bands = {bands, BANDS, 0},
    .parts = {parts, PARTS, 0},
    .junctions = {junctions, JUNCTIONS, 0},
    .sources = {&stereo, 1, 0},
    .limits = {&sleep, 1, 0},
    .surveys = {&rules, 1, 0},
  };

  noise_SimulationOrBadPlan made = noise_Simulation_new(&plan);
  if (made.kind == noise_SimulationOrBadPlan_failed) {
    noise_Text why = noise_BadPlan_describe(&made.failed);
    fprintf(stderr, "%.*s\n", (int)why.size, why.data);
    exit(1);
  }
  return made.ok;
}

static void run_for(noise_Simulation *simulation, int seconds) {
  for (int tick = 0; tick < seconds * TICKS_PER_SECOND; tick++) {
    noise_DisturbanceListOrTooLoud reports = noise_Simulation_step(simulation);
    if (reports.kind != noise_DisturbanceListOrTooLoud_ok) give_up("The music is too loud to simulate.");
    for (size_t i = 0; i < reports.ok.size; i++) {
      printf("  Disturbed: over the limit since %.2f s\n", (double)reports.ok.data[i].first_tick / TICKS_PER_SECOND);
    }
    noise_drop_DisturbanceList(&reports.ok);
  }
}

static void set_door(noise_Simulation *simulation, int door, bool is_open) {
  if (noise_Simulation_set_door(simulation, door, is_open).kind != noise_NothingOrNotADoor_ok) give_up("That's no door.");
}

// Runs for two seconds, and prints the bedroom's loudness and the paths that fed it in that time.
static void report(noise_Simulation *simulation, const char *title) {
  printf("%s\n", title);
  noise_Simulation_restart_ranking(simulation);
  run_for(simulation, 2);

  noise_F64OrNotARoom loudness = noise_Simulation_loudness(simulation, BEDROOM);
  noise_PathListOrNotARoom paths = noise_Simulation_ranked_paths(simulation, BEDROOM);
  if (loudness.kind != noise_F64OrNotARoom_ok || paths.kind != noise_PathListOrNotARoom_ok) give_up("That's no room.");

  if (loudness.ok == -INFINITY) printf("  Silent");
  else printf("  %.1f dB(A)", loudness.ok);

  double total = 0;
  for (size_t i = 0; i < paths.ok.size; i++) total += paths.ok.data[i].joules;
  for (size_t i = 0; i < paths.ok.size; i++) {
    const noise_Path *path = &paths.ok.data[i];
    printf(", %.0f%% by %s", 100 * path->joules / total, path_names[path->first_junction.value]);
  }
  printf("\n");
  noise_drop_PathList(&paths.ok);
}

// Prints whether the bedroom passed its survey, and what was heard most there.
static void print_verdict(const noise_Simulation *simulation) {
  noise_ReadingOrNotASurvey reading = noise_Simulation_read_survey(simulation, 0);
  if (reading.kind != noise_ReadingOrNotASurvey_ok) give_up("That's no survey.");

  printf("  %s", verdicts[reading.ok.verdict]);
  if (reading.ok.paths.size > 0) {
    const noise_HeardPath *top = &reading.ok.paths.data[0];
    printf(": the average is %.1f dB(A), and %.0f%% of what's heard comes by %s", reading.ok.average_db, 100 * top->share,
           path_names[top->first_junction.value]);
  }
  printf("\n");
  noise_drop_Reading(&reading.ok);
}

static void try_design(const char *title, double wall_thickness, double floor_joint_db) {
  noise_Simulation simulation = build(wall_thickness, floor_joint_db);
  report(&simulation, title);
  print_verdict(&simulation);
  noise_drop_Simulation(&simulation);
}

int main(void) {
  try_design("A 200 mm party wall", 0.2, 3);
  try_design("A 400 mm party wall", 0.4, 3);
  try_design("A 200 mm party wall, and a gap cut in the screed", 0.2, 30);

  printf("\nAn evening with the gap:\n");
  noise_Simulation simulation = build(0.2, 30);
  report(&simulation, "0 s, the music starts");
  set_door(&simulation, LIVING_ROOM_DOOR, true);
  report(&simulation, "2 s, the living room door opens");
  set_door(&simulation, LIVING_ROOM_DOOR, false);
  report(&simulation, "4 s, it closes");
  report(&simulation, "6 s, the music stops");
  noise_drop_Simulation(&simulation);
}
