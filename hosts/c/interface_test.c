// Checks that plans, results and failures cross between C and the library intact.
#include <pthread.h>
#include <string.h>
#include "helpers.h"

enum { STUDIO, BEDROOM, SEALED_ROOM, WALL };

// The plan lives on this function's stack, so later calls show that the library kept a copy.
static noise_SimulationOrBadPlan build(int64_t far_side, double watts) {
  double losses[] = {0.01}, weak[] = {1e-5}, power[] = {watts};
  noise_Band bands[] = {{.hertz = 500, .weighting_db = -3}};
  noise_Part room = {.shape = {.kind = noise_Shape_room, .room = 40}, .losses = LIST(losses)};
  noise_Part parts[] = {room, room, room, {.shape = {.kind = noise_Shape_panel}, .losses = LIST(losses)}};
  noise_Junction junctions[] = {
    {.from = STUDIO, .to = WALL, .coupling = {LIST(weak), LIST(weak)}},
    {.from = WALL, .to = far_side, .coupling = {LIST(weak), LIST(weak)}},
  };
  noise_Noise noises[] = {{.start = 0, .ticks = 200, .watts = LIST(power)}};
  noise_Source sources[] = {{.part = STUDIO, .noises = LIST(noises)}};
  noise_Limit limits[] = {{.room = STUDIO, .decibels = 50, .ticks = 150}};
  noise_Survey surveys[] = {
    {.room = STUDIO, .start = 10, .ticks = 90, .average_limit_db = 99, .event_level_db = 50, .events_allowed = 0},
    {.room = SEALED_ROOM, .ticks = 100},
    {.room = BEDROOM, .ticks = INT64_MAX},
  };
  noise_Plan plan = {
    .tick_seconds = 0.01,
    .bands = LIST(bands),
    .parts = LIST(parts),
    .junctions = LIST(junctions),
    .sources = LIST(sources),
    .limits = LIST(limits),
    .surveys = LIST(surveys),
  };
  return noise_Simulation_new(&plan);
}

static Run start_playing(double watts) { return run_of(build(BEDROOM, watts)); }

static void test_sound_arrives_and_dies_away(void) {
  Run run = start_playing(1e-3);
  run_for(&run, 100);
  EXPECT(noise_Simulation_ticks_run(&run.simulation) == 100);

  // Each of the two junctions passes a thousandth of the energy, which is 30 dB.
  EXPECT(fabs(loudness(&run, STUDIO) - loudness(&run, BEDROOM) - 60) < 0.1);
  EXPECT(loudness(&run, SEALED_ROOM) == -INFINITY);

  noise_F64ListOrNotARoom levels = noise_Simulation_band_levels(&run.simulation, BEDROOM);
  EXPECT(levels.kind == noise_F64ListOrNotARoom_ok && levels.ok.size == 1);
  EXPECT(levels.ok.data[0] - 3 == loudness(&run, BEDROOM));
  noise_drop_F64List(&levels.ok);

  run_for(&run, 500);
  EXPECT(noise_Simulation_total_joules(&run.simulation) == 0);
  noise_drop_Simulation(&run.simulation);
}

static void test_paths_are_ranked(void) {
  Run run = start_playing(1e-3);
  run_for(&run, 100);
  noise_PathListOrNotARoom paths = noise_Simulation_ranked_paths(&run.simulation, STUDIO);
  EXPECT(paths.kind == noise_PathListOrNotARoom_ok && paths.ok.size == 2);

  const noise_Path *direct = &paths.ok.data[0], *echo = &paths.ok.data[1];
  EXPECT(!direct->first_junction.is_some && direct->joules == 1e-3);
  EXPECT(direct->attojoules.high == 0 && direct->attojoules.low == 1000000000000000);
  EXPECT(echo->first_junction.is_some && echo->first_junction.value == 0);
  EXPECT(echo->joules_by_band.size == 1 && echo->joules_by_band.data[0] == echo->joules);
  noise_drop_PathList(&paths.ok);
  noise_drop_Simulation(&run.simulation);
}

static void test_a_disturbance_is_reported(void) {
  Run run = start_playing(1e-3);
  run_for(&run, 149);
  noise_DisturbanceListOrTooLoud reports = noise_Simulation_step(&run.simulation);
  EXPECT(reports.kind == noise_DisturbanceListOrTooLoud_ok && reports.ok.size == 1);

  const noise_Disturbance *report = &reports.ok.data[0];
  EXPECT(report->limit == 0 && report->room == STUDIO && report->first_tick == 0);
  EXPECT(report->decibels == loudness(&run, STUDIO));
  noise_drop_DisturbanceList(&reports.ok);
  noise_drop_Simulation(&run.simulation);
}

// The studio is at about 83 dB for the first 200 ticks.
static void test_quiet_hours_are_set(void) {
  enum { QUIET_FROM = 60, QUIET_UNTIL = 180 };
  Run run = start_playing(1e-3);
  for (int tick = 0; tick < 300; tick++) {
    bool is_quiet = tick >= QUIET_FROM && tick < QUIET_UNTIL;
    EXPECT(noise_Simulation_set_limit(&run.simulation, 0, is_quiet ? 75 : 90, 100).kind == noise_NothingOrBadChange_ok);
    run_for(&run, 1);
  }
  EXPECT(run.report_count == 1 && run.reports[0].tick == QUIET_FROM + 99);
  EXPECT(run.reports[0].disturbance.first_tick == QUIET_FROM && run.reports[0].disturbance.room == STUDIO);
  noise_drop_Simulation(&run.simulation);
}

static bool is_refused(noise_NothingOrBadChange change, noise_BadChange why) {
  return change.kind == noise_NothingOrBadChange_failed && change.failed == why;
}

static void test_a_bad_change_says_what_is_wrong(void) {
  Run run = start_playing(1e-3);
  EXPECT(is_refused(noise_Simulation_set_limit(&run.simulation, -1, INFINITY, 0), noise_BadChange_no_such_limit));
  EXPECT(is_refused(noise_Simulation_set_limit(&run.simulation, 0, NAN, 0), noise_BadChange_bad_decibels));
  EXPECT(is_refused(noise_Simulation_set_limit(&run.simulation, 0, 60, 0), noise_BadChange_bad_ticks));
  noise_drop_Simulation(&run.simulation);
}

static void test_surveys_are_read(void) {
  Run run = start_playing(1e-3);
  run_for(&run, 100);
  noise_Reading loud = read_survey(&run, 0);
  EXPECT(loud.ticks == 90 && loud.ticks_over == 90 && loud.events == 1 && loud.verdict == noise_Verdict_fails_on_events);
  EXPECT(loud.peak_db == loudness(&run, STUDIO) && loud.peak_db - 0.1 < loud.average_db && loud.average_db < loud.peak_db);
  EXPECT(loud.band_averages_db.size == 1 && loud.band_averages_db.data[0] - 3 == loud.average_db);
  EXPECT(loud.peak.is_some && loud.peak.value.tick == 99 && !loud.peak.value.first_junction.is_some);
  EXPECT(loud.paths.size == 2 && loud.paths.data[0].share > 0.99 && loud.paths.data[1].first_junction.is_some);
  noise_drop_Reading(&loud);

  noise_Reading silent = read_survey(&run, 1);
  EXPECT(silent.average_db == -INFINITY && silent.peak_db == -INFINITY && !silent.peak.is_some);
  EXPECT(silent.paths.size == 0 && silent.verdict == noise_Verdict_passes);
  noise_drop_Reading(&silent);

  noise_ReadingOrNotASurvey missing = noise_Simulation_read_survey(&run.simulation, 3);
  EXPECT(missing.kind == noise_ReadingOrNotASurvey_failed && missing.failed.survey == 3);
  noise_drop_Simulation(&run.simulation);
}

// Keeping even one bit for each tick would take more than this heap has.
static void test_a_night_is_surveyed_in_a_small_heap(void) {
  enum { NIGHT = 8 * 3600 * 100 };
  noise_Heap heap = {.limit = 256 * 1024};
  static Run run;
  static noise_Reading night;
  EXPECT(noise_TRY(&heap, run = start_playing(1e-3)) == noise_RETURNED);
  EXPECT(noise_TRY(&heap, run_for(&run, NIGHT)) == noise_RETURNED);

  // As README.md says, the read has a heap of its own. It gets just what the first has left.
  EXPECT(heap.size < heap.limit);
  noise_Heap reading = {.limit = heap.limit - heap.size};
  EXPECT(noise_TRY(&reading, night = read_survey(&run, 2)) == noise_RETURNED);
  EXPECT(night.ticks == NIGHT && night.events == 1);
  EXPECT(noise_TRY(&reading, noise_drop_Reading(&night)) == noise_RETURNED);
  EXPECT(noise_TRY(&heap, noise_drop_Simulation(&run.simulation)) == noise_RETURNED);
}

static void test_mistakes_come_back_as_failures(void) {
  noise_SimulationOrBadPlan made = build(99, 1e-3);
  EXPECT(made.kind == noise_SimulationOrBadPlan_failed && made.failed.flaw == noise_Flaw_no_such_part);
  noise_Text text = noise_BadPlan_describe(&made.failed);
  const char *expected = "junction 1: it names a part that isn't in the plan";
  EXPECT(text.size == strlen(expected) && memcmp(text.data, expected, text.size) == 0);
  noise_drop_Text(&text);

  made = build(BEDROOM, NAN);
  EXPECT(made.kind == noise_SimulationOrBadPlan_failed && made.failed.flaw == noise_Flaw_bad_power);

  Run run = start_playing(900);
  EXPECT(noise_Simulation_loudness(&run.simulation, WALL).kind == noise_F64OrNotARoom_failed);
  EXPECT(noise_Simulation_set_door(&run.simulation, 0, true).kind == noise_NothingOrNotADoor_failed);
  run_for(&run, 1);
  EXPECT(noise_Simulation_step(&run.simulation).kind == noise_DisturbanceListOrTooLoud_failed);
  EXPECT(noise_Simulation_ticks_run(&run.simulation) == 1);
  noise_drop_Simulation(&run.simulation);
}

// A kind that isn't in the enum never reaches the plan's checks, so only noise_TRY can catch it.
static void test_a_bad_kind_stops_only_the_call(void) {
  double losses[] = {0.01};
  noise_Band bands[] = {{.hertz = 500}};
  noise_Part parts[] = {{.shape = {.kind = 7}, .losses = LIST(losses)}};
  noise_Plan plan = {.tick_seconds = 0.01, .bands = LIST(bands), .parts = LIST(parts)};
  noise_Heap heap = {0};
  EXPECT(noise_TRY(&heap, noise_Simulation_new(&plan)) == noise_PANICKED);
}

// With no heap, what noise_TRY makes can be used by plain calls. With one, it can't.
static void test_a_simulation_from_a_try_with_no_heap_takes_plain_calls(void) {
  double losses[] = {0.01}, power[] = {1e-3};
  noise_Band bands[] = {{.hertz = 500}};
  noise_Part parts[] = {{.shape = {.kind = noise_Shape_room, .room = 40}, .losses = LIST(losses)}};
  noise_Noise noises[] = {{.start = 0, .ticks = 200, .watts = LIST(power)}};
  noise_Source sources[] = {{.part = STUDIO, .noises = LIST(noises)}};
  noise_Plan plan = {.tick_seconds = 0.01, .bands = LIST(bands), .parts = LIST(parts), .sources = LIST(sources)};

  noise_SimulationOrBadPlan made;
  EXPECT(noise_TRY(NULL, made = noise_Simulation_new(&plan)) == noise_RETURNED);
  Run run = run_of(made);
  run_for(&run, 10);
  EXPECT(loudness(&run, STUDIO) > 80);
  noise_drop_Simulation(&run.simulation);

  parts[0].shape.kind = 7;
  EXPECT(noise_TRY(NULL, noise_Simulation_new(&plan)) == noise_PANICKED);
}

// Reads a simulation that other threads are reading too, and runs one of its own to match.
static void *read_and_run(void *argument) {
  const Run *shared = argument;
  Run own = start_playing(1e-3);
  run_for(&own, 100);
  for (int i = 0; i < 10000; i++) {
    EXPECT(loudness(shared, BEDROOM) == loudness(&own, BEDROOM));
    noise_PathListOrNotARoom paths = noise_Simulation_ranked_paths(&shared->simulation, STUDIO);
    EXPECT(paths.kind == noise_PathListOrNotARoom_ok && paths.ok.size == 2 && paths.ok.data[0].joules == 1e-3);
    noise_drop_PathList(&paths.ok);
    noise_Reading reading = read_survey(shared, 0);
    EXPECT(reading.ticks == 90 && reading.paths.size == 2 && reading.peak_db == loudness(&own, STUDIO));
    noise_drop_Reading(&reading);
  }
  noise_drop_Simulation(&own.simulation);
  return NULL;
}

static void test_threads_can_read_one_simulation_at_once(void) {
  Run shared = start_playing(1e-3);
  run_for(&shared, 100);
  pthread_t threads[4];
  for (int i = 0; i < 4; i++) EXPECT(pthread_create(&threads[i], NULL, read_and_run, &shared) == 0);
  for (int i = 0; i < 4; i++) EXPECT(pthread_join(threads[i], NULL) == 0);
  noise_drop_Simulation(&shared.simulation);
}

int main(void) {
  test_sound_arrives_and_dies_away();
  test_paths_are_ranked();
  test_a_disturbance_is_reported();
  test_quiet_hours_are_set();
  test_a_bad_change_says_what_is_wrong();
  test_surveys_are_read();
  test_a_night_is_surveyed_in_a_small_heap();
  test_mistakes_come_back_as_failures();
  test_a_bad_kind_stops_only_the_call();
  test_a_simulation_from_a_try_with_no_heap_takes_plain_calls();
  test_threads_can_read_one_simulation_at_once();
}
