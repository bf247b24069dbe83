// One line as the planning sees it: its state, what it draws, and what it's expected to need.

import ./forecast { Estimate }
import ./plan { Draw }
import ./site { Group, Kind, max_lines, most_watt_hours, most_watts }

// The power that's drawn now, and the energy that's needed for the time that is being planned.
pub data Load { watts: Int = 0, watt_hours: Int = 0 }

// Whether it's no further from zero than this many lines could take it.
pub spec fn Load.is_within(self, lines: Int) -> Bool {
  @watts.abs() <= lines * most_watts and @watt_hours.abs() <= lines * most_watt_hours
}

pub spec fn Load.draw(self) -> Draw { Draw { watts: @watts, watt_hours: @watt_hours } }

pub fn Load.plus(self, other: Load) -> Load {
  proved require @is_within(3 * max_lines), other.is_within(1)

  Load { watts: @watts + other.watts, watt_hours: @watt_hours + other.watt_hours }
}

pub fn Load.minus(self, other: Load) -> Load {
  proved require @is_within(2 * max_lines), other.is_within(1)

  Load { watts: @watts - other.watts, watt_hours: @watt_hours - other.watt_hours }
}

// A line that's `resting` will be `ready` to come back on in a few minutes. Nothing waits for one
// that's `out_of_service`, as when it's locked out or can't be started, or for one whose switch
// didn't close and is now `worth_a_try`.
pub type State = on | resting | ready | worth_a_try | out_of_service

// All that's known of one line at this moment.
pub data Circuit {
  kind: Kind,
  state: State,
  // It stayed on when it was last cut. It's still cut in its turn, but nothing is expected of that.
  is_stuck_on: Bool = false,
  // It's a neighborhood that was restored less than ten minutes ago, and has been on ever since.
  is_just_back: Bool = false,
  dark_seconds: Int,
  // What it takes while it's on. For a line that's off, this is an estimate.
  load: Load,
  // The most that it's expected to draw as it comes back on.
  surge_watts: Int,
  // The site could supply that beside the essential and stuck lines, with any fuel that it may
  // have.
  is_within_reach: Bool = true,
  // What it would use after bedtime, which an evening's `load` leaves out for a neighborhood.
  late_watt_hours: Int = 0,
  // What it would use in a whole night.
  night_watt_hours: Int = 0,
  // The part of that before bedtime, for a neighborhood on a site that has one.
  evening_watt_hours: Int = 0,
}
  where 0 <= load.watts <= most_watts and 0 <= surge_watts <= 2 * most_watts,
    0 <= load.watt_hours <= most_watt_hours and 0 <= night_watt_hours <= most_watt_hours,
    0 <= late_watt_hours <= most_watt_hours - load.watt_hours,
    0 <= evening_watt_hours <= night_watt_hours,
    kind == :ordinary or late_watt_hours == evening_watt_hours == 0,
    0 <= dark_seconds,
    state != :worth_a_try or kind != :essential,
    not is_just_back or (kind == :ordinary and state == :on)

pub fn Circuit.is_on(self) -> Bool { @state == :on }

pub spec fn Circuit.estimate(self) -> Estimate {
  Estimate {
    kind: @kind,
    is_on: @state == :on,
    is_waiting: @state is :resting | :ready,
    is_ready: @state == :ready,
    is_worth_a_try: @state == :worth_a_try,
    is_stuck_on: @is_stuck_on,
    is_just_back: @is_just_back,
    dark_seconds: @dark_seconds,
    watts: @load.watts,
    surge_watts: @surge_watts,
    is_within_reach: @is_within_reach,
    watt_hours: @load.watt_hours,
    late_watt_hours: @late_watt_hours,
    night_watt_hours: @night_watt_hours,
    evening_watt_hours: @evening_watt_hours,
  }
}

// The circuits in the rules' terms.
pub spec fn estimates(circuits: [Circuit]) -> [Estimate] {
  circuits.map(circuit => circuit.estimate())
}

// Whether it's in service, and is one of the group's lines.
pub fn Circuit.is_in(self, group: Group) -> Bool {
  (@is_on() or @is_waiting()) and @kind.importance >= group.last_kind().importance
}

// The most that having it on would add to what the village draws now.
pub fn Circuit.added_watts(self) -> Int {
  if @is_on() { 0 } else { @surge_watts }
}

// The half hour's energy that it needs to spare in order to come back.
pub fn Circuit.margin_watt_hours(self) -> Int { @load.watts / 2 }

// The load that cutting it would take away.
pub fn Circuit.relief(self) -> Load {
  if @is_stuck_on { Load {} } else { @load }
}

pub fn Circuit.is_waiting(self) -> Bool { @state is :resting | :ready }

// Whether it's on, and won't make way for any other line.
pub fn Circuit.is_held(self) -> Bool { @is_on() and (@kind == :essential or @is_stuck_on) }

// Whether it's on, and would stay on if the generator were ordered.
pub fn Circuit.is_firm(self) -> Bool { @is_on() and (@kind != :flexible or @is_stuck_on) }

pub fn Circuit.is_lit_home(self) -> Bool { @kind == :ordinary and @is_on() }

pub fn Circuit.is_cuttable_home(self) -> Bool { @is_lit_home() and not @is_stuck_on }

pub fn Circuit.is_dark_home(self) -> Bool { @kind == :ordinary and @is_waiting() }

pub fn Circuit.is_dark_essential(self) -> Bool { @kind == :essential and @is_waiting() }

// How much more dark time a waiting line needs than a lit one to take its place. Two lines that
// share one place therefore swap every hour.
pub const rotation_lead_seconds = 30 * 60

pub fn Circuit.may_displace(self, lit: Circuit) -> Bool {
  if @kind != lit.kind { return @kind.importance > lit.kind.importance }
  @kind != :essential
    and not lit.is_just_back
    and @dark_seconds - lit.dark_seconds >= rotation_lead_seconds
}
