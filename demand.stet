// Learns what a line draws at each hour of the day. A dark line's meter shows nothing, and the
// evening's peak says little about the small hours, so the night is projected from this.

import bytes { Bytes }
import ./daylight { Span }
import ./ledger { Pattern }
import ./site { MinuteOfDay, Watts, most_watt_hours, most_watts }

// Averages are kept in microwatts, so that a reading that stands for one second still moves them.
const micro = 1_000_000
type Microwatts = Int where 0 <= it <= 0xffff_ffff * micro

// With this, each day makes up about two fifths of an hour's average.
const averaging_seconds = 2 * 3600

// A reading after a long gap says nothing about most of that gap.
const longest_sample_seconds = 300

pub type Profile { hours: [Microwatts; 24] }
pub Profile is Bytes

pub spec fn Profile.pattern(self) -> Pattern {
  Pattern { microwatts: @hours.map(hour => Int(hour)) }
}

pub fn Profile.flat(watts: Watts) -> Profile {
  claim result.pattern() == Pattern.flat(watts)

  Profile { hours: [Int(watts) * micro; 24] }
}

pub fn Profile.learn(edit self, minute: MinuteOfDay, watts: Watts, seconds: u32) {
  claim @pattern() == (old self).pattern().after(minute, watts, seconds)

  edit average = @hours[minute / 60]
  weight = min(Int(seconds), longest_sample_seconds)
  average += (Int(watts) * micro - average) * weight / averaging_seconds
}

pub fn Profile.watts(self, minute: MinuteOfDay) -> Int { @hours[minute / 60].ceil_div(micro) }

// The energy that's expected to be used in a span, rounded up.
pub fn Profile.watt_hours(self, span: Span) -> Int {
  claim 0 <= result <= most_watt_hours
  claim result == @pattern().watt_hours(span.start, span.start + span.minutes)

  (start, end) = (span.start, span.start + span.minutes)
  var watt_minutes = 0
  for hour in start / 60..=end / 60 {
    invariant 0 <= watt_minutes <= most_watts * max(min(end, hour * 60) - start, 0)
    invariant watt_minutes == @pattern().watt_minutes(start, max(min(end, hour * 60), start))

    proof ledger.hour_is_flat(@pattern(), hour, max(start, hour * 60), min(end, (hour + 1) * 60))
    overlap = min(end, (hour + 1) * 60) - max(start, hour * 60)
    watt_minutes += @watts(hour % 24 * 60) * overlap
  }

  watt_minutes.ceil_div(60)
}

pub proof fn Profile.shorter_takes_less(self, part: Span, whole: Span) {
  require part.start == whole.start, part.minutes <= whole.minutes
  claim @watt_hours(part) <= @watt_hours(whole)
}
