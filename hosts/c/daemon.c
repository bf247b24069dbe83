// A minigrid's daemon, run against a simulated village. It prints a line for each day. To control a
// real one, replace village.c. It may be given a bedtime, as in `daemon 22:00`.
#include <stdio.h>
#include <stdlib.h>
#include "village.h"

static void die(const char *why) {
  fprintf(stderr, "daemon: %s\n", why);
  exit(1);
}

static void set_bedtime(const char *text) {
  unsigned hour, minute;
  char extra;
  if (sscanf(text, "%2u:%2u%c", &hour, &minute, &extra) != 2 || hour > 23 || minute > 59) {
    die("the bedtime has to be a time from 0:00 to 23:59");
  }

  village_site.bedtime_minute.is_some = true;
  village_site.bedtime_minute.value = hour * 60 + minute;
}

static rationer_Rationer start(void) {
  rationer_RationerOrBadSite made = rationer_Rationer_new(&village_site);
  if (made.kind == rationer_RationerOrBadSite_failed && made.failed.kind == rationer_BadSite_bad_bedtime) {
    die("the bedtime has to be at least an hour after the evening time, and be before the morning time");
  }
  if (made.kind != rationer_RationerOrBadSite_ok) die("the site was refused");
  return made.ok;
}

// Takes one reading and carries out its orders. Returns whether any line was switched off.
static bool control(rationer_Rationer *rationer, uint32_t elapsed_seconds) {
  rationer_Reading reading = village_read();
  reading.elapsed_seconds = elapsed_seconds;
  rationer_OrdersOrBadReading answer = rationer_Rationer_step(rationer, &reading);
  if (answer.kind != rationer_OrdersOrBadReading_ok) die("a reading was refused");

  rationer_Orders orders = answer.ok;
  for (size_t i = 0; i < orders.cuts.size; i++) village_switch(orders.cuts.data[i], false);
  village_run_generator(orders.run_generator);
  if (orders.restore.is_some) village_switch(orders.restore.value, true);

  if (orders.has_generator_failed) fputs("The generator has failed\n", stderr);
  for (size_t i = 0; i < orders.faulty_lines.size; i++) {
    fprintf(stderr, "The switch of %s is faulty\n", line_names[orders.faulty_lines.data[i]]);
  }
  for (size_t i = 0; i < orders.too_large_lines.size; i++) {
    fprintf(stderr, "%s is too large to start\n", line_names[orders.too_large_lines.data[i]]);
  }

  bool has_cut = orders.cuts.size > 0;
  rationer_drop_Orders(&orders);
  return has_cut;
}

// A real daemon would save to a file every few minutes, and load that when it starts.
static void restart(rationer_Rationer *rationer) {
  rationer_U8List saved = rationer_Rationer_save(rationer);
  rationer_drop_Rationer(rationer);

  *rationer = start();
  rationer_NothingOrBadHistory loaded = rationer_Rationer_load(rationer, (rationer_Bytes){saved.data, saved.size});
  if (loaded.kind != rationer_NothingOrBadHistory_ok) die("the history was refused");
  rationer_drop_U8List(&saved);
}

static void print_minutes(const Tally *since) {
  printf("%10ld", village_tally.generator_minutes - since->generator_minutes);
  for (int line = 0; line < LINE_COUNT; line++) {
    printf("%10ld", village_tally.dark_minutes[line] - since->dark_minutes[line]);
  }
  putchar('\n');
}

static void print_around_bedtime(void) {
  printf("Evenings%11s", "");
  for (int line = 0; line < LINE_COUNT; line++) printf("%10ld", village_tally.evening_dark_minutes[line]);
  printf("\nAfter bedtime%6ld\n", village_tally.late_generator_minutes);
}

int main(int argc, char **argv) {
  if (argc > 2) die("the only argument is a bedtime, such as 22:00");
  if (argc == 2) set_bedtime(argv[1]);
  rationer_Rationer rationer = start();

  printf("Minutes that the generator ran, and that each line was off\nDay   Sun Generator");
  for (int line = 0; line < LINE_COUNT; line++) printf("%10s", line_names[line]);
  putchar('\n');

  for (int day = 1; day <= 28; day++) {
    Tally before = village_tally;
    printf("%3d %4d%%", day, village_sunshine());
    for (int minute = 0; minute < 24 * 60; minute++) {
      // Essential lines are only cut once a second reading has shown that the others are off.
      if (control(&rationer, 60)) control(&rationer, 0);
      village_wait_a_minute();
    }

    print_minutes(&before);
    if (day % 7 == 0) restart(&rationer);
  }

  printf("Total    ");
  print_minutes(&(Tally){0});
  if (village_site.bedtime_minute.is_some) print_around_bedtime();
  printf("Starts, cuts%7ld", village_tally.generator_starts);
  for (int line = 0; line < LINE_COUNT; line++) printf("%10ld", village_tally.cuts[line]);
  printf("\nOverloads: %ld\n", village_tally.overloads);
  rationer_drop_Rationer(&rationer);
}
