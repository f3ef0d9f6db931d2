// Checks that a tool that caps memory as README.md says doesn't crash when the memory runs out.
#include "cases.h"

enum { BANDS = 2, MOST_SOURCES = 1000, CAP = 1100000 };

static noise_Heap heap;

// Gives a call that only reads the heap that README.md advises, with room for `bytes`.
static noise_Heap *heap_for_reading(size_t bytes) {
  static noise_Heap reading;
  noise_free_heap(&reading);
  reading = (noise_Heap){.limit = bytes};
  return &reading;
}

static noise_Plan crowd(size_t count, int64_t ticks) {
  static double watts[] = LOW_AND_HIGH(1e-5, 1e-6);
  static noise_Noise noise;
  static noise_Source sources[MOST_SOURCES];
  noise = (noise_Noise){.start = 0, .ticks = ticks, .watts = table(watts, BANDS)};
  for (size_t i = 0; i < count; i++) sources[i] = (noise_Source){.part = 0, .noises = {&noise, 1, 0}};
  noise_Plan plan = two_rooms(BANDS);
  plan.sources = (noise_SourceList){sources, count, 0};
  return plan;
}

static void run_in_heap(Run *run, int ticks) { EXPECT(noise_TRY(&heap, run_for(run, ticks)) == noise_RETURNED); }

// Makes a simulation in the heap, and runs it until its levels are steady.
static Run settle(const noise_Plan *plan) {
  noise_SimulationOrBadPlan made;
  EXPECT(noise_try_Simulation_new(&heap, plan, &made) == noise_RETURNED);
  Run run = run_of(made);
  run_in_heap(&run, 200);
  return run;
}

static void test_a_ranking_that_runs_out_of_memory_leaves_the_simulation(void) {
  heap = (noise_Heap){.limit = CAP};
  noise_Plan plan = crowd(MOST_SOURCES, 1000);
  Run run = settle(&plan);
  EXPECT(is_near_db(loudness(&run, 1), 50.52));

  noise_PathListOrNotARoom paths;
  EXPECT(noise_try_Simulation_ranked_paths(heap_for_reading(CAP - heap.size), &run.simulation, 1, &paths) == noise_OUT_OF_MEMORY);
  EXPECT(is_near_db(loudness(&run, 1), 50.52));

  noise_DisturbanceListOrTooLoud reports;
  EXPECT(noise_try_Simulation_step(&heap, &run.simulation, &reports) == noise_RETURNED);
  EXPECT(reports.kind == noise_DisturbanceListOrTooLoud_ok);
  EXPECT(noise_try_drop_DisturbanceList(&heap, &reports.ok) == noise_RETURNED);
  noise_free_heap(&heap);
}

enum { LOUDNESS, BAND_LEVELS, RANKED_PATHS, READ_SURVEY, DESCRIBE, KINDS_OF_READ };

// Makes one of the calls that need memory and change nothing, and frees what it returns.
static noise_TryStatus try_to_read(noise_Heap *reading, const noise_Simulation *simulation, int kind) {
  noise_F64OrNotARoom level;
  noise_F64ListOrNotARoom levels;
  noise_PathListOrNotARoom paths;
  noise_ReadingOrNotASurvey survey;
  noise_Text text;
  noise_TryStatus status;
  switch (kind) {
    case LOUDNESS:
      return noise_try_Simulation_loudness(reading, simulation, 1, &level);
    case BAND_LEVELS:
      status = noise_try_Simulation_band_levels(reading, simulation, 1, &levels);
      return status == noise_RETURNED ? noise_try_drop_F64List(reading, &levels.ok) : status;
    case RANKED_PATHS:
      status = noise_try_Simulation_ranked_paths(reading, simulation, 1, &paths);
      return status == noise_RETURNED ? noise_try_drop_PathList(reading, &paths.ok) : status;
    case READ_SURVEY:
      status = noise_try_Simulation_read_survey(reading, simulation, 0, &survey);
      return status == noise_RETURNED ? noise_try_drop_Reading(reading, &survey.ok) : status;
    default:
      status = noise_try_BadPlan_describe(reading, &(noise_BadPlan){.flaw = noise_Flaw_no_bands}, &text);
      return status == noise_RETURNED ? noise_try_drop_Text(reading, &text) : status;
  }
}

// Each kind of read gets more and more room, so that it stops at one allocation after another.
static void test_no_read_that_stops_loses_any_simulation(void) {
  heap = (noise_Heap){.limit = CAP};
  noise_Plan plan = crowd(50, INT64_MAX);
  plan.surveys = (noise_SurveyList){&(noise_Survey){.room = 1, .ticks = INT64_MAX}, 1, 0};
  Run asked = settle(&plan), other = settle(&plan);
  double level = loudness(&asked, 1);

  for (int kind = 0; kind < KINDS_OF_READ; kind++) {
    noise_TryStatus status = noise_OUT_OF_MEMORY;
    for (size_t bytes = 1; status == noise_OUT_OF_MEMORY; bytes += 64) {
      status = try_to_read(heap_for_reading(bytes), &asked.simulation, kind);
      run_in_heap(&asked, 1);
      run_in_heap(&other, 1);
      EXPECT(is_near_db(loudness(&asked, 1), level));
      EXPECT(loudness(&other, 1) == loudness(&asked, 1));
    }
    EXPECT(status == noise_RETURNED);
  }
  noise_free_heap(&heap);
}

// README.md warns of this: any stopped call loses all that its heap holds, and nothing else.
static void test_a_design_that_is_too_big_loses_just_the_others_on_its_heap(void) {
  noise_Plan small = crowd(1, 1000);
  noise_Heap shared = {.limit = CAP / 10};
  noise_SimulationOrBadPlan lost, too_big;
  EXPECT(noise_try_Simulation_new(&shared, &small, &lost) == noise_RETURNED);
  heap = (noise_Heap){.limit = CAP};
  Run kept = settle(&small);

  noise_Plan large = crowd(MOST_SOURCES, 1000);
  EXPECT(noise_try_Simulation_new(&shared, &large, &too_big) == noise_OUT_OF_MEMORY && shared.size == 0);
  EXPECT(noise_try_Simulation_restart_ranking(&shared, &lost.ok) == noise_HEAP_LOST);
  run_in_heap(&kept, 1);
  EXPECT(is_near_db(loudness(&kept, 1), 20.52));
  noise_free_heap(&heap);
}

int main(void) {
  test_a_design_that_is_too_big_loses_just_the_others_on_its_heap();
  test_no_read_that_stops_loses_any_simulation();
  test_a_ranking_that_runs_out_of_memory_leaves_the_simulation();
}
