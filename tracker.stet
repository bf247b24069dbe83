// What's remembered about one line from one reading to the next.

import ./circuit { Circuit, Load, State }
import ./darkness { CycleTime, DarkLog }
import ./daylight { Daylight }
import ./demand { Profile }
import ./history { LineHistory }
import ./ledger { Ledger }
import ./site { Line, Meter, MinuteOfDay, Switch }

// A compressor that's restarted before its pressure has fallen stalls, and can burn out.
const rest_time = 5m

// A cut soon after a restoration is hard on refrigerators, and saves little energy.
const shortest_turn = 10m

// Whatever was plugged in when a line went off is taken to be there still for this long.
const recall_time = 1h

// The wait before another try at a switch that didn't close.
const retry_time = 30m

// An impossible reading is no glitch if there was another within this time, and before a rest.
const doubt_time = 2h

pub type Order = cut | restore

pub type Tracker {
  darkness: DarkLog = DarkLog.new(),
  profile: Profile,
  // A line that's off at startup is taken to have been off for a long time.
  time_off: Duration = recall_time,
  last_watts: u32 = 0,
  // The time since its meter last showed an impossible draw.
  since_misread: Duration = doubt_time,
  // The order that the next reading should show the effect of.
  pending: Order? = none,
  // An order that its switch didn't obey, until the line is seen as it was ordered or is locked
  // out.
  disobeyed: Order? = none,
  since_order: Duration = 0s,
  // Its last order was to come back on, and every reading since has shown it on.
  is_restored: Bool = false,
}

// What it knows at this point in the cycle, in the rules' terms.
pub spec fn Tracker.ledger(self, time: CycleTime) -> Ledger {
  Ledger {
    dark_days: @darkness.dark_days(time),
    pattern: @profile.pattern(),
    time_off: @time_off,
    last_watts: @last_watts,
    since_misread: @since_misread,
    pending: @pending,
    disobeyed: @disobeyed,
    since_order: @since_order,
    is_restored: @is_restored,
  }
}

pub fn Tracker.new(line: Line) -> Tracker {
  claim result.ledger(0) == Ledger.new(line)

  Tracker { profile: Profile.flat(line.usual_watts) }
}

pub fn Tracker.history(self, line: Line) -> LineHistory {
  LineHistory { id: line.id, darkness: @darkness, profile: @profile }
}

// Replaces what it has learned with what was saved, or with nothing if the line is new.
pub fn Tracker.recall(edit self, line: Line, saved: read LineHistory?) {
  (@darkness, @profile) = (DarkLog.new(), Profile.flat(line.usual_watts))
  history = saved else return
  @darkness = history.darkness
  if line.kind != :flexible { @profile = history.profile }
}

pub fn Tracker.reset_estimate(edit self, line: Line) {
  (@profile, @last_watts) = (Profile.flat(line.usual_watts), 0)
}

pub fn Tracker.dark_seconds(self) -> Int {
  claim every time: CycleTime { result == @ledger(time).dark_days.seconds() }

  @darkness.seconds()
}

pub spec fn Tracker.is_possible_at(self, time: CycleTime) -> Bool { @darkness.is_possible_at(time) }

pub fn Tracker.is_faulty(self) -> Bool { @disobeyed is not none }

pub fn Tracker.is_stuck_on(self) -> Bool { @disobeyed == :cut }

pub fn Tracker.note(edit self, order: Order) {
  (@pending, @since_order, @is_restored) = (order, 0s, order == :restore)
}

table obeys(order: Order, switch: Switch) -> Bool {
  :cut     | :on  => false
  :restore | :off => false
  _        | _    => true
}

// The time from one reading to the next, which was taken at `minute`.
pub data Interval {
  start: CycleTime,
  seconds: u32,
  minute: MinuteOfDay,
  // A meter that shows more than this is wrong.
  possible_watts: Int,
}

// Switches move just after a reading, so what the meter shows now is taken to have held for the
// whole interval.
pub fn Tracker.observe(edit self, line: Line, meter: Meter, interval: Interval) {
  proved require @is_possible_at(interval.start)
  claim @is_possible_at(darkness.advance(interval.start, interval.seconds))
  claim @ledger(darkness.advance(interval.start, interval.seconds))
    == (old self).ledger(interval.start)
      .after_meter(line, meter, interval.seconds, interval.minute, interval.possible_watts)

  @darkness.record(interval.start, interval.seconds, meter.state != :on)
  @since_order += Duration.from_seconds(interval.seconds)
  @since_misread += Duration.from_seconds(interval.seconds)
  expected = @pending.take() else @disobeyed
  @disobeyed = if expected is some(order) and not obeys(order, meter.state) { order } else { none }

  if meter.state != :on {
    @time_off += Duration.from_seconds(interval.seconds)
    @is_restored = false
    return
  }

  @time_off = 0s

  // A line that's believed to need too much is kept dark, and so could never correct that belief.
  // But one that does it again after a rest is kept off for a while, like any other that overloads,
  // since each try cuts the rest of the village.
  if meter.watts > interval.possible_watts {
    if rest_time <= @since_misread < doubt_time { @last_watts = meter.watts }
    @since_misread = 0s
    return
  }

  @last_watts = meter.watts

  // A mill that has been kept waiting starts work when it can, whatever it usually does then.
  if line.kind != :flexible {
    @profile.learn(interval.minute, meter.watts, interval.seconds)
  }
}

// What a line that's off would draw once its surge was over.
fn Tracker.expected_watts(self, minute: MinuteOfDay) -> Int {
  usual_watts = @profile.watts(minute)
  if @time_off < recall_time { max(usual_watts, @last_watts) } else { usual_watts }
}

pub fn Tracker.surge_watts(self, line: Line, now: MinuteOfDay) -> Int {
  claim every time: CycleTime { result == @ledger(time).surge_watts(line, now) }

  @expected_watts(now) + line.starting_watts
}

// Whether it's too large for `reach` even without its last draw, which is forgotten in an hour.
fn Tracker.cannot_start(self, line: Line, now: MinuteOfDay, reach: Int) -> Bool {
  line.kind != :flexible and @profile.watts(now) + line.starting_watts > reach
}

fn Tracker.state(self, line: Line, meter: Meter, now: MinuteOfDay, reach: Int) -> State {
  has_failed = @disobeyed == :restore
  is_rested = @time_off >= rest_time
  match meter.state {
    :on => :on
    :locked_out => :out_of_service
    :off if @cannot_start(line, now, reach) => :out_of_service
    :off if has_failed and @since_order < retry_time => :out_of_service
    :off if not has_failed or line.kind == :essential => if is_rested { :ready } else { :resting }
    :off => if is_rested { :worth_a_try } else { :out_of_service }
  }
}

// `reach` is the largest surge that the site could supply for this line.
pub fn Tracker.circuit(
  self,
  line: Line,
  meter: Meter,
  daylight: Daylight,
  now: MinuteOfDay,
  reach: Int,
) -> Circuit {
  expected_watts = @expected_watts(now)
  watts = if meter.state == :on { meter.watts } else { expected_watts }
  horizon = daylight.horizon(now)
  is_stuck_on = @is_stuck_on()
  surge_watts = @surge_watts(line, now)

  // A flexible line can stop at any time, so it's only given energy for an hour at once.
  whole_watt_hours = if line.kind == :flexible {
    (max(watts, expected_watts) * min(horizon.minutes, 60)).ceil_div(60)
  } else {
    @profile.watt_hours(horizon)
  }

  // A neighborhood that's stuck on can't be switched off at bedtime.
  planned = if line.kind == :ordinary and not is_stuck_on {
    daylight.home_horizon(now)
  } else {
    horizon
  }

  watt_hours = if planned == horizon { whole_watt_hours } else { @profile.watt_hours(planned) }

  evening = if line.kind == :ordinary { daylight.evening_span() } else { none }
  proof @profile.shorter_takes_less(planned, horizon)
  proof @profile.shorter_takes_less(evening else daylight.night(), daylight.night())

  Circuit {
    kind: line.kind,
    state: @state(line, meter, now, reach),
    is_stuck_on,
    is_just_back: line.kind == :ordinary
      and meter.state == :on
      and @is_restored
      and @since_order < shortest_turn,
    dark_seconds: @dark_seconds(),
    load: Load { watts, watt_hours },
    surge_watts,
    is_within_reach: surge_watts <= reach,
    late_watt_hours: whole_watt_hours - watt_hours,
    night_watt_hours: @profile.watt_hours(daylight.night()),
    evening_watt_hours: if evening is some(span) { @profile.watt_hours(span) } else { 0 },
  }
}
