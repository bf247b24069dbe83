// A simulated village, which stands in for the meters, the switches and the generator.
#include "rationer.h"

enum { CLINIC, WATER_PUMP, MARKET, RIVERSIDE, HILLTOP, SCHOOL_ROAD, GRAIN_MILL, LINE_COUNT };

extern const char *const line_names[LINE_COUNT];

// It has no bedtime, unless the daemon sets one before it starts.
extern rationer_Site village_site;

// What has really happened, by the village's own count and not the library's.
typedef struct {
  long dark_minutes[LINE_COUNT];
  long cuts[LINE_COUNT];
  long generator_minutes, generator_starts;
  // With a bedtime: the dark minutes in the evening, and the generator's from bedtime until morning.
  long evening_dark_minutes[LINE_COUNT], late_generator_minutes;
  // Minutes in which the load, or a surge, was more than could be supplied.
  long overloads;
} Tally;

extern Tally village_tally;

// The percentage of a clear day's sunshine that today has.
int village_sunshine(void);

// The reading's meters last until the next call.
rationer_Reading village_read(void);

void village_switch(int64_t line, bool is_on);
void village_run_generator(bool should_run);
void village_wait_a_minute(void);
