// Remembers how long a line has been dark over the last four weeks.

import bytes { Bytes }
import ./ledger { DarkDays }

const seconds_per_day = 86_400
const days_remembered = 28
const seconds_remembered = days_remembered * seconds_per_day

// A position in the four-week cycle. It only moves by the seconds that the daemon says have passed,
// so setting the wall clock can't add or erase dark time.
pub type CycleTime = Int where 0 <= it < seconds_remembered

pub fn advance(time: CycleTime, seconds: u32) -> CycleTime { (time + seconds) % seconds_remembered }

// The dark seconds of each day in the cycle. A day's slot is cleared when its turn comes again.
pub type DarkLog { days: [u32; days_remembered] = [0; days_remembered] }
pub DarkLog is Bytes

pub fn DarkLog.new() -> DarkLog {
  claim every time: CycleTime { result.dark_days(time).days == DarkDays.new().days }

  DarkLog {}
}

pub fn DarkLog.seconds(self) -> Int {
  claim every time: CycleTime { result == @dark_days(time).seconds() }

  @days.sum(day => Int(day))
}

// What the log says at this point in the cycle.
pub spec fn DarkLog.dark_days(self, time: CycleTime) -> DarkDays {
  tomorrow = time / seconds_per_day + 1
  days = (@days[tomorrow..] + @days[..tomorrow]).map(day => Int(day))
  DarkDays { days, second_of_day: time % seconds_per_day }
}

proof fn day_is_in_its_slot(log: DarkLog, time: CycleTime) {
  claim log.dark_days(time).days.size == days_remembered
  claim every at in 0..days_remembered {
    log.dark_days(time).days[at] == log.days[(time / seconds_per_day + 1 + at) % days_remembered]
  }
}

pub fn DarkLog.is_possible_at(self, time: CycleTime) -> Bool {
  @days.all(day => day <= seconds_per_day)
    and @days[time / seconds_per_day] <= time % seconds_per_day
}

// Accounts for the `seconds` that passed after `start`, which may span any number of days.
pub fn DarkLog.record(edit self, start: CycleTime, seconds: u32, is_dark: Bool) {
  proved require @is_possible_at(start)
  claim @dark_days(advance(start, seconds)) == (old self).dark_days(start).after(seconds, is_dark)
  claim @is_possible_at(advance(start, seconds))

  end = start + seconds
  (first_day, last_day) = (start / seconds_per_day, end / seconds_per_day)

  for day in max(first_day, last_day - days_remembered + 1)..last_day + 1 {
    invariant every slot_at in 0..days_remembered {
      latest = last_day - (last_day - slot_at).floor_mod(days_remembered)
      @days[slot_at]
        == if first_day <= latest < day {
          (if latest == first_day { (old @days)[slot_at] } else { 0 })
            + if is_dark { ledger.seconds_on(latest, start, end) } else { 0 }
        } else {
          (old @days)[slot_at]
        }
    }

    slot = day % days_remembered
    if day > first_day { @days[slot] = 0 }
    if is_dark {
      @days[slot] += u32(min(end, (day + 1) * seconds_per_day) - max(start, day * seconds_per_day))
    }
  }

  spec now = advance(start, seconds)
  proof day_is_in_its_slot(self, now)
  prove now / seconds_per_day == last_day % days_remembered
    and now % seconds_per_day == end % seconds_per_day
  prove (start % seconds_per_day + seconds) / seconds_per_day == last_day - first_day
  prove every at in 0..days_remembered {
    @dark_days(now).days[at] == (old self).dark_days(start).after(seconds, is_dark).days[at]
  } by {
    spec day = last_day - 27 + at
    spec slot = day.floor_mod(days_remembered)

    // Each of the last 28 days has the slot that `dark_days` reads, and is the latest to have it.
    prove slot == (now / seconds_per_day + 1 + at) % days_remembered
    prove last_day - (last_day - slot).floor_mod(days_remembered) == day
  }
}
