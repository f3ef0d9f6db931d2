// Checks that a long run doesn't slow down because it has many surveys or limits. Each run is timed
// against one with a single survey or limit, so the speed of the machine doesn't matter.
#include "cases.h"

enum { SECOND = 100, NIGHT = 8 * 3600 * SECOND, MOST_LIMITS = 61, MOST_TIMES_SLOWER = 3 };

static noise_Survey surveys[NIGHT / SECOND];

// The music plays all night in room 0.
static noise_Plan music(size_t bands) {
  static double watts[] = LOW_AND_HIGH(0.01, 0.001);
  static noise_Noise noise;
  static noise_Source source = {.part = 0, .noises = {&noise, 1, 0}};
  noise = (noise_Noise){.start = 0, .ticks = NIGHT, .watts = table(watts, bands)};
  noise_Plan plan = two_rooms(bands);
  plan.sources = (noise_SourceList){&source, 1, 0};
  return plan;
}

// They take turns, so that a busy machine slows both alike. It gives up on one that's far behind.
static void race(const char *title, Run *one, Run *many, int ticks) {
  for (int tick = 0; tick < ticks; tick += 1000) {
    run_for(one, 1000);
    run_for(many, 1000);
    if (many->seconds > MOST_TIMES_SLOWER * one->seconds + 1) break;
  }
  printf("%s: %.3f s, against %.3f s with one\n", title, many->seconds, one->seconds);
  EXPECT(many->seconds <= MOST_TIMES_SLOWER * one->seconds);
  noise_drop_Simulation(&one->simulation);
}

static noise_Survey period(int64_t start, int64_t ticks) {
  return (noise_Survey){.room = 1, .start = start, .ticks = ticks, .average_limit_db = 50, .event_level_db = 55};
}

// Runs the first `count` surveys against one that covers all the ticks.
static Run race_surveys(const char *title, size_t count, int ticks) {
  noise_Plan plan = music(2);
  noise_Survey whole = period(0, ticks);
  plan.surveys = (noise_SurveyList){&whole, 1, 0};
  Run one = start(&plan);
  plan.surveys = (noise_SurveyList){surveys, count, 0};
  Run many = start(&plan);
  race(title, &one, &many, ticks);
  return many;
}

static void test_a_night_is_surveyed_second_by_second(bool is_reversed) {
  enum { COUNT = NIGHT / SECOND };
  for (int i = 0; i < COUNT; i++) surveys[i] = period(SECOND * (is_reversed ? COUNT - 1 - i : i), SECOND);
  Run log = race_surveys(is_reversed ? "a one-second log in reverse" : "a one-second log", COUNT, NIGHT);

  for (int i = 0; i < COUNT; i++) {
    noise_Reading reading = read_survey(&log, i);
    EXPECT(reading.ticks == SECOND && reading.verdict == noise_Verdict_fails_on_average);
    EXPECT(is_near_db(reading.average_db, surveys[i].start == 0 ? 50.15 : 50.52));
    noise_drop_Reading(&reading);
  }
  noise_drop_Simulation(&log.simulation);
}

static void test_a_room_has_many_limits(void) {
  noise_Limit limits[MOST_LIMITS];
  for (int i = 0; i < MOST_LIMITS; i++) limits[i] = (noise_Limit){.room = 1, .decibels = 20 + i, .ticks = SECOND};
  noise_Plan plan = music(8);
  plan.limits = (noise_LimitList){limits, 1, 0};
  Run one = start(&plan);
  plan.limits.size = MOST_LIMITS;
  Run many = start(&plan);
  race("61 limits", &one, &many, NIGHT);

  EXPECT(is_near_db(loudness(&many, 1), 53.03) && many.report_count == 34);
  for (int i = 0; i < 34; i++) {
    EXPECT(many.reports[i].disturbance.limit == i);
    if (i < 20) EXPECT(many.reports[i].tick == 100 && many.reports[i].disturbance.first_tick == 1);
  }
  EXPECT(many.reports[33].tick == 128 && many.reports[33].disturbance.first_tick == 29);
  noise_drop_Simulation(&many.simulation);
}

// The surveys are in no order, and on average a tick is in at most one. They end early in the run,
// start all through it, or mostly start after it on round numbers and never end.
static void test_surveys_cost_nothing_outside_their_periods(void) {
  enum { COUNT = 20000, TICKS = 400000 };
  const struct { int64_t first, choices, spacing, longest; } kinds[] = {
    {0, 10, 1, 10}, {0, TICKS, 1, TICKS / COUNT}, {0, TICKS, 1 << 16, INT64_MAX}, {TICKS, 1, 1, INT64_MAX},
  };
  for (int kind = 0; kind < 4; kind++) {
    for (int i = 0; i < COUNT; i++) {
      int64_t start = kinds[kind].first + draw_below(kinds[kind].choices) * kinds[kind].spacing;
      surveys[i] = period(start, 1 + draw_below(kinds[kind].longest));
    }
    Run drawn = race_surveys("drawn surveys", COUNT, TICKS);
    noise_drop_Simulation(&drawn.simulation);
  }
}

int main(void) {
  test_a_room_has_many_limits();
  test_surveys_cost_nothing_outside_their_periods();
  test_a_night_is_surveyed_second_by_second(false);
  test_a_night_is_surveyed_second_by_second(true);
}
