// Divides the day from the night, and says how far ahead to plan.

import ./site { MinuteOfDay, Site, WattHours, minutes_per_day }

pub type Minutes = Int where 1 <= it < minutes_per_day

// The time that's left until bedtime, which is 0 from then until morning.
pub type MinutesLeft = Int where 0 <= it < minutes_per_day

// A stretch of time, which may run past midnight.
pub data Span { start: MinuteOfDay, minutes: Minutes }

// The part of each day in which the panels normally carry the village, and the site's bedtime.
pub type Daylight {
  morning: MinuteOfDay,
  evening: MinuteOfDay,
  // The time from `evening` until bedtime, or none if there's no bedtime.
  evening_minutes: Minutes? = none,
}
  where morning < evening,
    evening_minutes is not some(minutes) or evening + minutes < minutes_per_day + morning

const shortest_evening_minutes = 60

// Returns none unless both are times of day, and the morning comes first.
pub fn Daylight.between(morning: Int, evening: Int) -> Daylight? {
  if not 0 <= morning < evening < minutes_per_day { return none }
  Daylight { morning, evening }
}

// Returns none unless it's a time of night, and at least an hour into it.
pub fn Daylight.with_bedtime(self, bedtime: Int) -> Daylight? {
  minutes = ((try MinuteOfDay.of(bedtime)) - @evening).floor_mod(minutes_per_day)
  if not shortest_evening_minutes <= minutes < @night().minutes { return none }
  Daylight { ..self, evening_minutes: minutes }
}

pub spec fn Daylight.is_of(self, site: Site) -> Bool {
  @morning == site.morning_minute
    and @evening == site.evening_minute
    and if @evening_minutes is some(minutes) {
      site.bedtime_minute is some(bedtime) and bedtime == (@evening + minutes) % minutes_per_day
    } else {
      site.bedtime_minute is none
    }
}

pub fn Daylight.has(self, minute: MinuteOfDay) -> Bool { @morning <= minute < @evening }

pub fn Daylight.night(self) -> Span {
  Span { start: @evening, minutes: minutes_per_day - @evening + @morning }
}

// The part of the night that's before bedtime, or none if there's no bedtime.
pub fn Daylight.evening_span(self) -> Span? {
  Span { start: @evening, minutes: try @evening_minutes }
}

// At night, the plan runs until morning. By day it covers an hour at most, since the sunshine of
// this moment is the only forecast there is.
pub fn Daylight.horizon(self, now: MinuteOfDay) -> Span {
  minutes = if @has(now) {
    min(60, @evening - now)
  } else {
    (@morning - now).floor_mod(minutes_per_day)
  }

  Span { start: now, minutes }
}

// Returns none by day, or if there's no bedtime.
pub fn Daylight.until_bedtime(self, now: MinuteOfDay) -> MinutesLeft? {
  if @has(now) { return none }
  max((try @evening_minutes) - (now - @evening).floor_mod(minutes_per_day), 0)
}

// The part of the horizon that a neighborhood needs energy for. In the evening, it ends at bedtime.
pub fn Daylight.home_horizon(self, now: MinuteOfDay) -> Span {
  claim result.start == now and result.minutes <= @horizon(now).minutes

  if @until_bedtime(now) is some(minutes) and minutes > 0 { return Span { start: now, minutes } }
  @horizon(now)
}

// The part of the horizon in which the generator may run for the neighborhoods.
pub fn Daylight.running_minutes(self, now: MinuteOfDay) -> MinutesLeft {
  @until_bedtime(now) else @horizon(now).minutes
}

// How much of what the coming night needs should be stored by the end of the horizon. It grows
// evenly through the day. At night it's 0, as the horizon itself then covers the need.
pub fn Daylight.share_due(self, now: MinuteOfDay, watt_hours: WattHours) -> Int {
  claim 0 <= result <= watt_hours

  if not @has(now) { return 0 }
  watt_hours * (now + @horizon(now).minutes - @morning) / (@evening - @morning)
}

// The same for what the neighborhoods' evening needs, which grows through the second half of the
// day.
pub fn Daylight.afternoon_share_due(self, now: MinuteOfDay, watt_hours: WattHours) -> Int {
  claim 0 <= result <= watt_hours

  if not @has(now) { return 0 }
  halfway = (@morning + @evening) / 2
  watt_hours * max(now + @horizon(now).minutes - halfway, 0) / (@evening - halfway)
}
