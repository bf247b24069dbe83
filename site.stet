// What the daemon says about the village: its equipment once, and its meters at each step.

import ./rules

pub type Watts = u32
pub type WattHours = u32

// The most that one line can draw, and use in a day.
pub const most_watts = 0xffff_ffff
pub const most_watt_hours = 24 * most_watts

// With this many lines, each at the largest draw, the projection's sums still fit in 64 bits.
pub const max_lines = 1_000_000

pub const minutes_per_day = 24 * 60
pub type MinuteOfDay = Int where 0 <= it < minutes_per_day

// What a line feeds. A `flexible` load, such as a grain mill, can wait for spare power. An
// `ordinary` line feeds a neighborhood, and an `essential` one a clinic or a water pump.
pub table Kind | importance: Int {
  flexible     | 0
  ordinary     | 1
  essential    | 2
}

// Lines that are provided for together. The village is the essential and the ordinary ones.
pub type Group = essentials | village

// The least important kind of line in it.
pub fn Group.last_kind(self) -> Kind {
  match self {
    :essentials => :essential
    :village => :ordinary
  }
}

pub data Line {
  // Any number of the daemon's choosing that no other line has, such as its switch's address.
  id: u32,
  kind: Kind,
  // Its average draw, as a first guess until its meter has shown its daily pattern. For a flexible
  // line, this is its draw while it's working, and is always used.
  usual_watts: Watts,
  // The extra that it draws for a few seconds when all its refrigerators and motors start together.
  // It's taken as load if it's still there 30 seconds after the line was restored.
  starting_watts: Watts,
}

pub data Battery {
  // The usable charge when it's full. Correct it once the battery has lost five minutes of the
  // generator's output, or a charging run may not end.
  capacity_watt_hours: WattHours,
  // Charge that only essential lines may use, on top of what they're projected to need. It covers a
  // night on which they draw more than usual, or a morning that comes late. Make it at least a
  // quarter of an hour of the generator's output, or a run can go that far into the fuel reserve.
  reserve_watt_hours: WattHours,
  // The most that the inverter can supply from the battery.
  max_watts: Watts,
}

// A site that has no generator leaves these at 0.
pub data Generator {
  // Its output. What the village doesn't draw is taken to charge the battery.
  watts: Watts,
  // The fuel that it burns at that output.
  milliliters_per_hour: u32,
  // Fuel that's only burned for essential lines.
  reserve_milliliters: u32,
}

// Whether it burns fuel to make power, as a real one does.
pub fn Generator.is_sound(self) -> Bool { @watts == 0 or @milliliters_per_hour > 0 }

pub data Site {
  // Readings and orders refer to a line by its position here. List essential lines with the most
  // important first.
  lines: List<Line>,
  battery: Battery,
  generator: Generator,
  // The local times between which the panels can carry the village on a fair day, in minutes after
  // midnight. The rest is the night.
  morning_minute: u16,
  evening_minute: u16,
  // The local time at which the village goes to bed, if the evening is to be lit first and the rest
  // of the night kept quiet. It's at least an hour after `evening_minute`, and is before the next
  // `morning_minute`. Midnight is 0.
  bedtime_minute: u16? = none,
}

pub type BadSite =
  | repeated_id(u32)
  | reserve_over_capacity
  | generator_burns_nothing
  | bad_daylight
  | too_many_lines
  | bad_bedtime

// What the arithmetic takes for granted about a site.
pub fn Site.is_sound(self) -> Bool {
  @lines.size <= max_lines
    and @battery.reserve_watt_hours <= @battery.capacity_watt_hours
    and @generator.is_sound()
}

pub fn Site.check(self) fails BadSite {
  claim succeeds == (@is_sound() and rules.has_distinct_ids(@lines))

  if @lines.size > max_lines { fail :too_many_lines }
  if @battery.reserve_watt_hours > @battery.capacity_watt_hours { fail :reserve_over_capacity }
  if not @generator.is_sound() { fail :generator_burns_nothing }

  var ids = Set<u32>()
  for at, line in @lines {
    invariant every id: u32 {
      ids.has(id) == any earlier in 0..at { @lines[earlier].id == id }
    }

    if ids.has(line.id) { fail :repeated_id(line.id) }
    ids.add(line.id)
  }
}

// Where a line's switch really is, whatever it was told. One that's `locked_out` is off, and has to
// stay off, as when someone is working on the line.
pub type Switch = off | on | locked_out

pub data Meter { state: Switch, watts: Watts }

pub data Reading {
  // The time since the last reading that was accepted, by a clock that's never set.
  elapsed_seconds: u32,
  // The local time, from 0 to 1439.
  minute_of_day: u16,
  // The usable charge, which is 0 at the level where the battery mustn't be drained further.
  charge_watt_hours: WattHours,
  // What the panels can supply now.
  solar_watts: Watts,
  // The usable fuel, which is 0 at the level where the generator has to be stopped.
  fuel_milliliters: u32,
  // Whether it's supplying the village, whatever it was told.
  is_generator_running: Bool,
  // One for each of the site's lines, in the same order.
  meters: [Meter],
}

pub type BadReading = wrong_meter_count | bad_minute_of_day
