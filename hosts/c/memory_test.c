// Checks that a tool that caps memory as README.md says doesn't crash when the memory runs out.
#include "cases.h"

enum { BANDS = 2, MOST_SOURCES = 1000, CAP = 1100000 };

static noise_Heap heap;

// Gives a call that only reads the heap that README.md advises, with room for `bytes` more.
static noise_Heap *heap_for_reading(size_t bytes) {
  heap.limit = heap.size + bytes;
  return &heap;
}

static noise_Plan crowd(size_t count) {
  static double watts[] = LOW_AND_HIGH(1e-5, 1e-6);
  static noise_Noise noise;
  static noise_Source sources[MOST_SOURCES];
  noise = (noise_Noise){.start = 0, .ticks = 1000, .watts = table(watts, BANDS)};
  for (size_t i = 0; i < count; i++) sources[i] = (noise_Source){.part = 0, .noises = {&noise, 1, 0}};
  noise_Plan plan = two_rooms(BANDS);
  plan.sources = (noise_SourceList){sources, count, 0};
  return plan;
}

static void run(noise_Simulation *simulation, int ticks) {
  for (int i = 0; i < ticks; i++) {
    noise_DisturbanceListOrTooLoud reports;
    EXPECT(noise_try_Simulation_step(&heap, simulation, &reports) == noise_RETURNED);
    EXPECT(reports.kind == noise_DisturbanceListOrTooLoud_ok);
    EXPECT(noise_try_drop_DisturbanceList(&heap, &reports.ok) == noise_RETURNED);
  }
}

static noise_Simulation start(const noise_Plan *plan) {
  noise_SimulationOrBadPlan made;
  EXPECT(noise_try_Simulation_new(&heap, plan, &made) == noise_RETURNED && made.kind == noise_SimulationOrBadPlan_ok);
  run(&made.ok, 200);
  return made.ok;
}

static void test_a_ranking_that_runs_out_of_memory_leaves_the_simulation(void) {
  heap = (noise_Heap){.limit = CAP};
  noise_Plan plan = crowd(MOST_SOURCES);
  noise_Simulation simulation = start(&plan);
  EXPECT(is_near(noise_Simulation_loudness(&simulation, 1).ok, 50.52));

  noise_PathListOrNotARoom paths;
  EXPECT(noise_try_Simulation_ranked_paths(heap_for_reading(CAP - heap.size), &simulation, 1, &paths) == noise_OUT_OF_MEMORY);
  EXPECT(is_near(noise_Simulation_loudness(&simulation, 1).ok, 50.52));
  run(&simulation, 1);
  noise_free_heap(&heap);
}

int main(void) {
  test_a_ranking_that_runs_out_of_memory_leaves_the_simulation();
}
