// Remembers how long a line has been dark over the last four weeks.

import bytes { Bytes }

const seconds_per_day = 86_400
const days_remembered = 28
const seconds_remembered = days_remembered * seconds_per_day

// A position in the four-week cycle. It only moves by the seconds that the daemon says have passed,
// so setting the wall clock can't add or erase dark time.
pub type CycleTime = Int where 0 <= it < seconds_remembered

pub fn advance(time: CycleTime, seconds: u32) -> CycleTime { (time + seconds) % seconds_remembered }

// The dark seconds of each day in the cycle. A day's slot is cleared when its turn comes again.
pub type DarkLog { days: [u32; days_remembered] = [0; days_remembered] }
pub DarkLog is Bytes

pub fn DarkLog.new() -> DarkLog { DarkLog {} }

pub fn DarkLog.seconds(self) -> Int { @days.sum(day => Int(day)) }

pub fn DarkLog.is_possible_at(self, time: CycleTime) -> Bool {
  @days.all(day => day <= seconds_per_day)
    and @days[time / seconds_per_day] <= time % seconds_per_day
}

// Accounts for the `seconds` that passed after `start`, which may span any number of days.
pub fn DarkLog.record(edit self, start: CycleTime, seconds: u32, is_dark: Bool) {
  end = start + seconds
  (first_day, last_day) = (start / seconds_per_day, end / seconds_per_day)

  for day in max(first_day, last_day - days_remembered + 1)..=last_day {
    slot = day % days_remembered
    if day > first_day { @days[slot] = 0 }
    if is_dark {
      @days[slot] += u32(min(end, (day + 1) * seconds_per_day) - max(start, day * seconds_per_day))
    }
  }
}
