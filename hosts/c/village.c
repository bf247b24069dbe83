// Four weeks of the rainy season, starting at 8 am, with fuel delivered once a week.
#include "village.h"
#include <math.h>

enum { MINUTES_PER_DAY = 24 * 60, MORNING = 8 * 60, PANEL_WATTS = 24000, DELIVERY_MILLILITERS = 25000 };

const char *const line_names[LINE_COUNT] = {"Clinic", "Pump", "Market", "Riverside", "Hilltop", "School Rd", "Mill"};

static rationer_Line lines[LINE_COUNT] = {
  {.id = 1, .kind = rationer_Kind_essential, .usual_watts = 400, .starting_watts = 900},
  {.id = 2, .kind = rationer_Kind_essential, .usual_watts = 200, .starting_watts = 1500},
  {.id = 3, .kind = rationer_Kind_ordinary, .usual_watts = 1400, .starting_watts = 4000},
  {.id = 4, .kind = rationer_Kind_ordinary, .usual_watts = 900, .starting_watts = 2500},
  {.id = 5, .kind = rationer_Kind_ordinary, .usual_watts = 600, .starting_watts = 1500},
  {.id = 6, .kind = rationer_Kind_ordinary, .usual_watts = 700, .starting_watts = 2000},
  {.id = 7, .kind = rationer_Kind_flexible, .usual_watts = 3000, .starting_watts = 6000},
};

rationer_Site village_site = {
  .lines = {lines, LINE_COUNT, 0},
  .battery = {.capacity_watt_hours = 70000, .reserve_watt_hours = 2000, .max_watts = 14000},
  .generator = {.watts = 8000, .milliliters_per_hour = 2800, .reserve_milliliters = 8000},
  .morning_minute = MORNING,
  .evening_minute = 17 * 60,
};

static const int sunshine[28] = {
  100, 95, 90, 45, 30, 85, 100, 90, 40, 25, 20, 35, 80, 100, 95, 60, 100, 30, 15, 10, 70, 95, 100, 50, 35, 40, 90, 100,
};

// A neighborhood's draw at each hour, as a percentage of its average.
static const int household[24] = {
  60, 55, 55, 55, 55, 70, 100, 95, 80, 75, 75, 80, 85, 85, 85, 90, 100, 130, 180, 210, 200, 170, 125, 85,
};

Tally village_tally;

static long now = MORNING;
static double charge = 30000, fuel = DELIVERY_MILLILITERS;
static bool is_lit[LINE_COUNT], is_generator_running;

int village_sunshine(void) { return sunshine[(now - MORNING) / MINUTES_PER_DAY % 28]; }

// A number near 1 that wanders from minute to minute, the same way in every run.
static double wobble(int source) { return 1 + 0.1 * sin(now * 0.21 + source) + 0.1 * sin(now * 0.013 * (source + 1)); }

static double solar_watts(void) {
  double daylight = (now % MINUTES_PER_DAY - 6.5 * 60) / (12 * 60);
  return PANEL_WATTS * fmax(0, sin(M_PI * daylight)) * village_sunshine() / 100 * wobble(LINE_COUNT) / 1.2;
}

static double line_watts(int64_t line) {
  int hour = now % MINUTES_PER_DAY / 60;
  double watts = is_lit[line] ? lines[line].usual_watts * wobble(line) : 0;
  if (lines[line].kind == rationer_Kind_ordinary) return watts * household[hour] / 100;
  return line == GRAIN_MILL && (hour < 8 || hour >= 17) ? 0 : watts;
}

static double load_watts(void) {
  double watts = 0;
  for (int line = 0; line < LINE_COUNT; line++) watts += line_watts(line);
  return watts;
}

static double fresh_watts(void) { return solar_watts() + (is_generator_running ? village_site.generator.watts : 0); }

static void count_overload(double watts) {
  if (watts > fresh_watts() + (charge > 0 ? village_site.battery.max_watts : 0)) village_tally.overloads++;
}

rationer_Reading village_read(void) {
  static rationer_Meter meters[LINE_COUNT];
  for (int line = 0; line < LINE_COUNT; line++) {
    meters[line].state = is_lit[line] ? rationer_Switch_on : rationer_Switch_off;
    meters[line].watts = ceil(line_watts(line));
  }

  return (rationer_Reading){
    .minute_of_day = now % MINUTES_PER_DAY,
    .charge_watt_hours = charge,
    .solar_watts = solar_watts(),
    .fuel_milliliters = fuel,
    .is_generator_running = is_generator_running,
    .meters = {meters, LINE_COUNT},
  };
}

void village_switch(int64_t line, bool is_on) {
  is_lit[line] = is_on;
  if (is_on) count_overload(load_watts() + lines[line].starting_watts);
  else village_tally.cuts[line]++;
}

void village_run_generator(bool should_run) {
  if (should_run && !is_generator_running) village_tally.generator_starts++;
  is_generator_running = should_run;
}

static long since_evening(long minute) { return (minute + MINUTES_PER_DAY - village_site.evening_minute) % MINUTES_PER_DAY; }

static void count_around_bedtime(long bedtime) {
  if (since_evening(now) < since_evening(bedtime)) {
    for (int line = 0; line < LINE_COUNT; line++) village_tally.evening_dark_minutes[line] += !is_lit[line];
  } else if (since_evening(now) < since_evening(MORNING)) {
    village_tally.late_generator_minutes += is_generator_running;
  }
}

void village_wait_a_minute(void) {
  count_overload(load_watts());
  for (int line = 0; line < LINE_COUNT; line++) village_tally.dark_minutes[line] += !is_lit[line];
  if (village_site.bedtime_minute.is_some) count_around_bedtime(village_site.bedtime_minute.value);

  // The battery gives back nine tenths of what it's given.
  double surplus = (fresh_watts() - load_watts()) / 60;
  charge = fmin(fmax(charge + surplus * (surplus > 0 ? 0.9 : 1), 0), village_site.battery.capacity_watt_hours);

  if (is_generator_running) {
    village_tally.generator_minutes++;
    fuel = fmax(fuel - village_site.generator.milliliters_per_hour / 60.0, 0);
  }

  if (++now % (7 * MINUTES_PER_DAY) == MORNING) fuel += DELIVERY_MILLILITERS;
}
