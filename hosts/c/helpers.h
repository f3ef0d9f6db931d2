// What the test programs share. demo.c doesn't use it, so that it can be copied alone.
#include <math.h>
#include <stdio.h>
#include <stdlib.h>
#include <time.h>
#include "noise.h"

#define EXPECT(condition) \
  do { \
    if (!(condition)) { \
      fprintf(stderr, "%s:%d: failed: %s\n", __FILE__, __LINE__, #condition); \
      exit(1); \
    } \
  } while (0)

// Lends a whole array to the library as a list.
#define LIST(array) {(array), sizeof(array) / sizeof(array)[0], 0}

static inline bool is_near_db(double level, double expected) { return fabs(level - expected) <= 0.01; }

// This is a fixed sequence, so a program draws the same numbers every time.
static inline int64_t draw_below(int64_t limit) {
  static uint64_t state = 1;
  state = state * 6364136223846793005u + 1442695040888963407u;
  return (int64_t)(state >> 33) % limit;
}

// This counts processor time.
static inline double seconds_since(clock_t began) { return (double)(clock() - began) / CLOCKS_PER_SEC; }

enum { REPORTS_KEPT = 64 };

// A simulation, with the time that its ticks have taken and the first of their reports.
typedef struct {
  noise_Simulation simulation;
  double seconds;
  size_t report_count;
  struct { int64_t tick; noise_Disturbance disturbance; } reports[REPORTS_KEPT];
} Run;

static inline Run run_of(noise_SimulationOrBadPlan made) {
  EXPECT(made.kind == noise_SimulationOrBadPlan_ok);
  return (Run){.simulation = made.ok};
}

static inline Run start(const noise_Plan *plan) { return run_of(noise_Simulation_new(plan)); }

static inline void run_for(Run *run, int ticks) {
  clock_t began = clock();
  for (int i = 0; i < ticks; i++) {
    noise_DisturbanceListOrTooLoud reports = noise_Simulation_step(&run->simulation);
    EXPECT(reports.kind == noise_DisturbanceListOrTooLoud_ok);
    for (size_t j = 0; j < reports.ok.size; j++, run->report_count++) {
      if (run->report_count >= REPORTS_KEPT) continue;
      run->reports[run->report_count].tick = noise_Simulation_ticks_run(&run->simulation) - 1;
      run->reports[run->report_count].disturbance = reports.ok.data[j];
    }
    noise_drop_DisturbanceList(&reports.ok);
  }
  run->seconds += seconds_since(began);
}

static inline double loudness(const Run *run, int64_t room) {
  noise_F64OrNotARoom level = noise_Simulation_loudness(&run->simulation, room);
  EXPECT(level.kind == noise_F64OrNotARoom_ok);
  return level.ok;
}

static inline noise_Reading read_survey(const Run *run, int64_t survey) {
  noise_ReadingOrNotASurvey reading = noise_Simulation_read_survey(&run->simulation, survey);
  EXPECT(reading.kind == noise_ReadingOrNotASurvey_ok);
  return reading.ok;
}
