// Checks what crosses between C and the library. The rules themselves are tested in Stet.
#include <stdio.h>
#include <stdlib.h>
#include "rationer.h"

#define EXPECT(condition) expect(condition, #condition, __LINE__)

static void expect(bool is_true, const char *condition, int line) {
  if (is_true) return;
  fprintf(stderr, "test_api.c:%d: failed: %s\n", line, condition);
  exit(1);
}

enum { CLINIC, NORTH, SOUTH, MILL, LINE_COUNT };

static rationer_Line lines[LINE_COUNT] = {
  {.id = 10, .kind = rationer_Kind_essential, .usual_watts = 1000, .starting_watts = 2000},
  {.id = 11, .kind = rationer_Kind_ordinary, .usual_watts = 1000, .starting_watts = 2000},
  {.id = 12, .kind = rationer_Kind_ordinary, .usual_watts = 1000, .starting_watts = 2000},
  {.id = 13, .kind = rationer_Kind_flexible, .usual_watts = 1000, .starting_watts = 2000},
};

static const rationer_Site site = {
  .lines = {lines, LINE_COUNT, 0},
  .battery = {.capacity_watt_hours = 100000, .reserve_watt_hours = 2000, .max_watts = 10000},
  .generator = {.watts = 4000, .milliliters_per_hour = 2000, .reserve_milliliters = 5000},
  .morning_minute = 8 * 60,
  .evening_minute = 18 * 60,
};

static rationer_Meter meters[LINE_COUNT];
static rationer_Reading reading;

// Starts a test at noon, with a full battery and every line drawing 1 kW.
static rationer_Rationer start(void) {
  for (int line = 0; line < LINE_COUNT; line++) meters[line] = (rationer_Meter){rationer_Switch_on, 1000};
  reading = (rationer_Reading){
    .elapsed_seconds = 600,
    .minute_of_day = 12 * 60,
    .charge_watt_hours = 100000,
    .meters = {meters, LINE_COUNT},
  };

  rationer_RationerOrBadSite made = rationer_Rationer_new(&site);
  EXPECT(made.kind == rationer_RationerOrBadSite_ok);
  return made.ok;
}

static rationer_Orders step(rationer_Rationer *rationer) {
  rationer_OrdersOrBadReading answer = rationer_Rationer_step(rationer, &reading);
  EXPECT(answer.kind == rationer_OrdersOrBadReading_ok);
  return answer.ok;
}

static void test_cuts_arrive_in_order(void) {
  rationer_Rationer rationer = start();
  meters[NORTH] = (rationer_Meter){rationer_Switch_locked_out, 0};
  rationer_Orders orders = step(&rationer);
  EXPECT(orders.cuts.size == 0 && orders.available_watts == 10000);
  EXPECT(rationer_Rationer_dark_minutes(&rationer, NORTH).value == 10);
  EXPECT(!rationer_Rationer_dark_minutes(&rationer, LINE_COUNT).is_some);
  rationer_drop_Orders(&orders);

  meters[NORTH] = (rationer_Meter){rationer_Switch_on, 9000};
  orders = step(&rationer);
  EXPECT(orders.cuts.size == 2 && orders.cuts.data[0] == MILL && orders.cuts.data[1] == SOUTH);
  rationer_drop_Orders(&orders);
  rationer_drop_Rationer(&rationer);
}

static void test_a_line_is_restored(void) {
  rationer_Rationer rationer = start();
  meters[SOUTH] = (rationer_Meter){rationer_Switch_off, 0};
  rationer_Orders orders = step(&rationer);
  EXPECT(orders.cuts.size == 0 && orders.restore.is_some && orders.restore.value == SOUTH);
  rationer_drop_Orders(&orders);
  rationer_drop_Rationer(&rationer);
}

static void test_a_line_is_too_large_until_it_is_reset(void) {
  rationer_Rationer rationer = start();
  meters[NORTH].watts = 9500;
  rationer_Orders orders = step(&rationer);
  rationer_drop_Orders(&orders);

  meters[NORTH] = meters[MILL] = (rationer_Meter){rationer_Switch_off, 0};
  orders = step(&rationer);
  EXPECT(orders.too_large_lines.size == 1 && orders.too_large_lines.data[0] == NORTH);
  rationer_drop_Orders(&orders);

  rationer_NothingOrBadLine reset = rationer_Rationer_reset_estimate(&rationer, LINE_COUNT);
  EXPECT(reset.kind == rationer_NothingOrBadLine_failed && reset.failed == rationer_BadLine_no_such_line);
  EXPECT(rationer_Rationer_reset_estimate(&rationer, NORTH).kind == rationer_NothingOrBadLine_ok);
  orders = step(&rationer);
  EXPECT(orders.too_large_lines.size == 0 && orders.restore.is_some && orders.restore.value == NORTH);
  rationer_drop_Orders(&orders);
  rationer_drop_Rationer(&rationer);
}

static void test_the_generator_is_ordered(void) {
  rationer_Rationer rationer = start();
  reading.minute_of_day = 22 * 60;
  reading.charge_watt_hours = 25000;
  reading.fuel_milliliters = 50000;
  rationer_Orders orders = step(&rationer);
  EXPECT(orders.run_generator && !orders.has_generator_failed && orders.shortfall_watt_hours == 7000);
  rationer_drop_Orders(&orders);
  rationer_drop_Rationer(&rationer);
}

static void test_a_bedtime_is_kept_or_refused(void) {
  rationer_Rationer plain = start();
  rationer_Site with_bedtime = site;
  with_bedtime.bedtime_minute.is_some = true;
  with_bedtime.bedtime_minute.value = 12 * 60;
  rationer_RationerOrBadSite made = rationer_Rationer_new(&with_bedtime);
  EXPECT(made.kind == rationer_RationerOrBadSite_failed && made.failed.kind == rationer_BadSite_bad_bedtime);

  // A bedtime of midnight isn't the same as the zeroed field of a site that has none.
  with_bedtime.bedtime_minute.value = 0;
  made = rationer_Rationer_new(&with_bedtime);
  EXPECT(made.kind == rationer_RationerOrBadSite_ok);

  reading.minute_of_day = 60;
  reading.charge_watt_hours = 20000;
  reading.fuel_milliliters = 50000;
  rationer_Orders quiet = step(&made.ok), usual = step(&plain);
  EXPECT(!quiet.run_generator && usual.run_generator);
  rationer_drop_Orders(&quiet);
  rationer_drop_Orders(&usual);
  rationer_drop_Rationer(&made.ok);
  rationer_drop_Rationer(&plain);
}

static void test_history_survives_a_restart(void) {
  rationer_Rationer before = start(), after = start();
  meters[NORTH] = (rationer_Meter){rationer_Switch_locked_out, 0};
  rationer_Orders orders = step(&before);
  rationer_U8List saved = rationer_Rationer_save(&before);

  rationer_Bytes whole = {saved.data, saved.size}, torn = {saved.data, saved.size - 1};
  EXPECT(rationer_Rationer_load(&after, torn).kind == rationer_NothingOrBadHistory_failed);
  EXPECT(rationer_Rationer_load(&after, whole).kind == rationer_NothingOrBadHistory_ok);
  EXPECT(rationer_Rationer_dark_minutes(&after, NORTH).value == 10);

  rationer_drop_U8List(&saved);
  rationer_drop_Orders(&orders);
  rationer_drop_Rationer(&before);
  rationer_drop_Rationer(&after);
}

// The slowest case: each dark line can be started and could displace each lit one, and still wouldn't
// have the energy. Otherwise they're all too large to start.
static void test_a_huge_site(bool can_start) {
  enum { COUNT = 10000 };
  static rationer_Line many_lines[COUNT];
  static rationer_Meter many_meters[COUNT];
  for (int line = 0; line < COUNT; line++) {
    many_lines[line] = (rationer_Line){.id = line, .kind = rationer_Kind_ordinary, .usual_watts = 1, .starting_watts = 20000};
    if (can_start && line % 2) many_lines[line].usual_watts = 20000;
    many_meters[line] = (rationer_Meter){line % 2 ? rationer_Switch_off : rationer_Switch_on, 1};
  }

  rationer_Site huge = site;
  huge.lines = (rationer_LineList){many_lines, COUNT, 0};
  if (can_start) huge.battery.max_watts = 40000;
  rationer_RationerOrBadSite made = rationer_Rationer_new(&huge);
  EXPECT(made.kind == rationer_RationerOrBadSite_ok);

  reading = (rationer_Reading){.elapsed_seconds = 3600, .charge_watt_hours = 100000, .meters = {many_meters, COUNT}};
  rationer_Orders orders = step(&made.ok);
  EXPECT(orders.cuts.size == 0 && !orders.restore.is_some && orders.too_large_lines.size == (can_start ? 0 : COUNT / 2));
  rationer_drop_Orders(&orders);

  reading.charge_watt_hours = 0;
  orders = step(&made.ok);
  EXPECT(orders.cuts.size == COUNT / 2);
  rationer_drop_Orders(&orders);

  rationer_U8List saved = rationer_Rationer_save(&made.ok);
  EXPECT(rationer_Rationer_load(&made.ok, (rationer_Bytes){saved.data, saved.size}).kind == rationer_NothingOrBadHistory_ok);
  rationer_drop_U8List(&saved);
  rationer_drop_Rationer(&made.ok);
}

// The sums are at their largest with the most lines, each drawing all it can through the longest night.
static void test_the_largest_site(bool has_bedtime) {
  enum { COUNT = 1000000 };
  static rationer_Line many_lines[COUNT + 1];
  static rationer_Meter many_meters[COUNT];
  for (int line = 0; line <= COUNT; line++) {
    many_lines[line] = (rationer_Line){line, rationer_Kind_ordinary, UINT32_MAX, UINT32_MAX};
  }
  for (int line = 0; line < COUNT; line++) many_meters[line] = (rationer_Meter){rationer_Switch_on, UINT32_MAX};

  rationer_Site largest = site;
  largest.morning_minute = 0;
  largest.evening_minute = 1;
  largest.bedtime_minute.is_some = has_bedtime;
  largest.bedtime_minute.value = 1439;
  largest.lines = (rationer_LineList){many_lines, COUNT + 1, 0};
  rationer_RationerOrBadSite made = rationer_Rationer_new(&largest);
  EXPECT(made.kind == rationer_RationerOrBadSite_failed && made.failed.kind == rationer_BadSite_too_many_lines);

  largest.lines.size = COUNT;
  made = rationer_Rationer_new(&largest);
  EXPECT(made.kind == rationer_RationerOrBadSite_ok);

  reading = (rationer_Reading){.minute_of_day = 1, .meters = {many_meters, COUNT}};
  rationer_Orders orders = step(&made.ok);
  int64_t night_watt_hours = (1439 * (int64_t)UINT32_MAX + 59) / 60;
  EXPECT(orders.cuts.size == COUNT && orders.shortfall_watt_hours == COUNT * night_watt_hours + 2000);
  EXPECT(rationer_Rationer_reset_estimate(&made.ok, COUNT - 1).kind == rationer_NothingOrBadLine_ok);
  rationer_drop_Orders(&orders);
  rationer_drop_Rationer(&made.ok);
}

static void test_bad_input_is_refused(void) {
  rationer_Rationer rationer = start();
  reading.meters.size = LINE_COUNT - 1;
  rationer_OrdersOrBadReading answer = rationer_Rationer_step(&rationer, &reading);
  EXPECT(answer.kind == rationer_OrdersOrBadReading_failed);
  EXPECT(answer.failed == rationer_BadReading_wrong_meter_count);
  rationer_drop_Rationer(&rationer);

  rationer_Line twins[] = {lines[NORTH], lines[NORTH]};
  rationer_Site bad_site = site;
  bad_site.lines = (rationer_LineList){twins, 2, 0};
  rationer_RationerOrBadSite made = rationer_Rationer_new(&bad_site);
  EXPECT(made.kind == rationer_RationerOrBadSite_failed);
  EXPECT(made.failed.kind == rationer_BadSite_repeated_id && made.failed.repeated_id == 11);
}

static void test_an_unknown_state_stops_the_call(void) {
  rationer_Heap heap = {0};
  rationer_RationerOrBadSite made;
  EXPECT(rationer_TRY(&heap, made = rationer_Rationer_new(&site)) == rationer_RETURNED);

  rationer_Meter odd_meters[LINE_COUNT] = {[MILL] = {.state = rationer_Switch_locked_out + 1}};
  reading = (rationer_Reading){.meters = {odd_meters, LINE_COUNT}};
  EXPECT(rationer_TRY(&heap, rationer_Rationer_step(&made.ok, &reading)) != rationer_RETURNED);
}

int main(void) {
  test_cuts_arrive_in_order();
  test_a_line_is_restored();
  test_a_line_is_too_large_until_it_is_reset();
  test_the_generator_is_ordered();
  test_a_bedtime_is_kept_or_refused();
  test_history_survives_a_restart();
  test_a_huge_site(false);
  test_a_huge_site(true);
  test_the_largest_site(false);
  test_the_largest_site(true);
  test_bad_input_is_refused();
  test_an_unknown_state_stops_the_call();
}
