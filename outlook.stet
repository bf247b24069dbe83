// Projects the battery's charge, and turns the projection into limits for each kind of line.

part boost, proofs/outlook

import ./circuit { Circuit, estimates }
import ./daylight { Daylight, Minutes }
import ./debts { Debt, Debts, in_plan }
import ./engine { Amount, Backing, Demand, Shortage }
import ./forecast { Forecast, Needs }
import ./ledger { EngineLedger }
import ./plan { Plan }
import ./site {
  Battery, Generator, Group, Kind, MinuteOfDay, Reading, WattHours, Watts, max_lines,
  most_watt_hours, most_watts,
}
import ./surge { Surge }
import ./switching { Boost, Budget, Contender, Limit, Limits }

// How long the generator may run before the line that it was started for is back: that line's rest,
// a few readings, and the fuel gauge's rounding. With a full battery, that fuel is lost.
const lead_minutes = 10

// The sum of something over a site's lines.
type Total = Int where 0 <= it <= max_lines * most_watt_hours

// What some lines would take if they were all on.
data Need {
  has_lines: Bool = false,
  // This leaves out any line that can't be restored, or the generator would run for it in vain.
  watts: Total = 0,
  // For the time that each is planned for, and the part of that for the lines that are off.
  watt_hours: Total = 0,
  unlit_watt_hours: Total = 0,
  // For the rest of the horizon, if some are only planned until bedtime.
  late_watt_hours: Total = 0,
  // Over a whole night, and the neighborhoods' part of that before any bedtime.
  night_watt_hours: Total = 0,
  evening_watt_hours: Total = 0,
}

spec fn Need.needs(self) -> Needs {
  Needs {
    has_lines: @has_lines,
    watts: @watts,
    watt_hours: @watt_hours,
    unlit_watt_hours: @unlit_watt_hours,
    late_watt_hours: @late_watt_hours,
    night_watt_hours: @night_watt_hours,
    evening_watt_hours: @evening_watt_hours,
  }
}

// The power that's drawn now by a group's lines, and by any that are stuck on, since those can't be
// made to give way.
fn lit_watts(circuits: [Circuit], group: Group) -> Total {
  proved require circuits.size <= max_lines
  claim result == forecast.lit_watts(estimates(circuits), group)

  circuits.sum(circuit => if circuit.is_on() and (circuit.is_in(group) or circuit.is_stuck_on) {
    circuit.load.watts
  } else {
    0
  })
}

fn need_of(circuits: [Circuit], group: Group) -> Need {
  proved require circuits.size <= max_lines
  claim result.needs() == Needs.of(estimates(circuits), group)

  var need = Need {}
  for at, circuit in circuits {
    invariant need.needs() == Needs.of(estimates(circuits)[..at], group)
    invariant need.watts <= at * most_watts and need.night_watt_hours <= at * most_watt_hours
    invariant need.unlit_watt_hours <= need.watt_hours <= at * most_watt_hours
    invariant need.late_watt_hours <= at * most_watt_hours
    invariant need.evening_watt_hours <= at * most_watt_hours

    if not circuit.is_in(group) { continue }
    need.has_lines = true
    if circuit.is_on() or circuit.is_within_reach { need.watts += circuit.load.watts }
    need.watt_hours += circuit.load.watt_hours
    need.late_watt_hours += circuit.late_watt_hours
    need.night_watt_hours += circuit.night_watt_hours
    need.evening_watt_hours += circuit.evening_watt_hours
    if not circuit.is_on() { need.unlit_watt_hours += circuit.load.watt_hours }
  }

  need
}

// The energy for the lines that are on and won't make way.
fn held_watt_hours(circuits: [Circuit]) -> Total {
  proved require circuits.size <= max_lines
  claim result == forecast.held_watt_hours(estimates(circuits))

  circuits.sum(circuit => if circuit.is_held() { circuit.load.watt_hours } else { 0 })
}

// What each dark neighborhood needs, if it could be started on this power, and lit for an hour on
// this energy.
fn debts_within(circuits: [Circuit], watts: Int, watt_hours: Int) -> List<Debt> {
  claim result.size <= circuits.size
  claim in_plan(result) == plan.debts_within(estimates(circuits), watts, watt_hours)

  var found = List<Debt>()
  for home in circuits {
    could_start = home.is_within_reach and home.surge_watts <= watts
    if home.is_dark_home() and could_start and home.load.watts <= watt_hours {
      found.push(Debt {
        dark_seconds: home.dark_seconds,
        watt_hours: home.load.watt_hours + home.margin_watt_hours(),
      })
    }
  }

  found
}

// The most energy that any neighborhood that's on owes.
fn most_owed_by(circuits: [Circuit], debts: Debts) -> Int {
  claim result == plan.most_owed(debts.listed(), estimates(circuits))
  claim 0 <= result <= max_lines * 2 * most_watt_hours

  least_dark = circuits.filter(home => home.is_lit_home()).map(home => home.dark_seconds).min()
  prove every debt in debts.listed() {
    plan.is_owed_by_any(debt, estimates(circuits))
      == (least_dark is some(seconds) and debt.dark_seconds >= seconds + 14_400)
  }

  if least_dark is some(seconds) { debts.owed_by(seconds) } else { 0 }
}

// In these names, the village is the essential and the ordinary lines together.
pub type Outlook {
  battery: Battery,
  generator_watts: Watts,
  is_generator_running: Bool,
  has_generator_failed: Bool,
  // A line may be restored at this step.
  is_settled: Bool,
  // What the circuits leave out of the metered draw.
  surge: Surge,
  // What the generator could make for the neighborhoods that are on, whether or not it's ordered
  // to, and the part of that which would be left once a dark one was back.
  whole_fuel_watt_hours: Amount,
  fuel_watt_hours: Amount,
  daylight: Daylight,
  now: MinuteOfDay,
  charge: WattHours,
  solar_watts: Watts,
  essential: Need,
  village: Need,
} where battery.reserve_watt_hours <= battery.capacity_watt_hours

// Whether it's made from the same facts as the rules' forecast.
pub spec fn Outlook.is_of(self, forecast: Forecast) -> Bool {
  @battery.capacity_watt_hours == forecast.site.battery.capacity_watt_hours
    and @battery.reserve_watt_hours == forecast.battery_reserve()
    and @battery.max_watts == forecast.site.battery.max_watts
    and @generator_watts == forecast.site.generator.watts
    and @is_generator_running == forecast.is_generator_running
    and @has_generator_failed == forecast.has_generator_failed
    and @is_settled == forecast.is_settled
    and @surge == forecast.surge
    and @whole_fuel_watt_hours == forecast.fuel_watt_hours(0)
    and @fuel_watt_hours == forecast.fuel_watt_hours(forecast.lost_minutes())
    and @daylight.is_of(forecast.site)
    and @now == forecast.now
    and @charge == forecast.charge
    and @solar_watts == forecast.solar_watts
    and @essential.needs() == forecast.needs(:essentials)
    and @village.needs() == forecast.needs(:village)
}

// The charge that's kept from all but essential lines. A run on the fuel reserve makes a quarter of
// an hour's extra, and would only have to make it again if the neighborhoods were given it.
fn battery_reserve(battery: Battery, generator: Generator, fuel: u32) -> WattHours {
  if fuel >= generator.reserve_milliliters { return battery.reserve_watt_hours }
  extra = min(generator.watts.ceil_div(4), battery.capacity_watt_hours)
  max(battery.reserve_watt_hours, extra)
}

pub fn Outlook.new(
  battery: Battery,
  generator: Generator,
  daylight: Daylight,
  now: MinuteOfDay,
  reading: Reading,
  circuits: [Circuit],
  has_generator_failed: Bool,
  is_settled: Bool,
  surge: Surge,
) -> Outlook {
  proved require battery.reserve_watt_hours <= battery.capacity_watt_hours
  proved require circuits.size <= max_lines, generator.is_sound()

  reserve_watt_hours = battery_reserve(battery, generator, reading.fuel_milliliters)
  minutes = daylight.running_minutes(now)
  lost_minutes = if reading.is_generator_running { 0 } else { lead_minutes }
  Outlook {
    battery: Battery { ..battery, reserve_watt_hours },
    generator_watts: generator.watts,
    is_generator_running: reading.is_generator_running,
    has_generator_failed,
    is_settled,
    surge,
    whole_fuel_watt_hours: engine.prospect_watt_hours(generator, reading, minutes, 0),
    fuel_watt_hours: engine.prospect_watt_hours(generator, reading, minutes, lost_minutes),
    daylight,
    now,
    charge: reading.charge_watt_hours,
    solar_watts: reading.solar_watts,
    essential: need_of(circuits, :essentials),
    village: need_of(circuits, :village),
  }
}

fn Outlook.minutes(self) -> Minutes { @daylight.horizon(@now).minutes }

// The energy that there is until the end of the horizon. The evening's last light isn't counted,
// because it's about to go.
fn Outlook.stock(self) -> Int {
  @charge + if @daylight.has(@now) { @solar_watts * @minutes() / 60 } else { 0 }
}

// What has to be left at the end of the horizon, for these lines to get through the coming night.
fn Outlook.due(self, need: Need) -> Int {
  room = Int(@battery.capacity_watt_hours) - @battery.reserve_watt_hours
  @battery.reserve_watt_hours + @daylight.share_due(@now, u32(min(need.night_watt_hours, room)))
}

// What has to be left on top of the essential lines' due, for the neighborhoods' evening.
fn Outlook.evening_due(self) -> Int {
  room = Int(@battery.capacity_watt_hours) - @battery.reserve_watt_hours
  left = max(room - @essential.night_watt_hours, 0)
  @daylight.afternoon_share_due(@now, u32(min(@village.evening_watt_hours, left)))
}

// The charge that isn't being held for essential lines. What's stored for the evening is part of
// it, so that it can supply a surge.
fn Outlook.free_charge(self) -> Amount {
  @charge - @due(@essential) - if @daylight.has(@now) { 0 } else { @essential.watt_hours }
}

// The power that the battery can give now, from this much of its charge.
fn Outlook.instant_watts(self, charge: Int) -> Int {
  if charge > 0 { @battery.max_watts } else { 0 }
}

// The power that it can keep up for half an hour, or until morning if that's sooner.
fn Outlook.lasting_watts(self, charge: Int) -> Int {
  proved require charge <= most_watts

  minutes = if @daylight.has(@now) { 30 } else { min(30, @minutes()) }
  min(@instant_watts(charge), max(charge, 0) * 60 / minutes)
}

// The power that's left by a group's lines, and by any that are stuck on.
fn Outlook.spare_watts(self, circuits: [Circuit], group: Group, charge: Int) -> Amount {
  proved require circuits.size <= max_lines

  @solar_watts + @instant_watts(charge) - lit_watts(circuits, group)
}

// Whether the generator makes the difference to drawing this much more, with so much to spare.
fn Outlook.makes_up(self, added_watts: Int, spare_watts: Amount) -> Bool {
  proved require 0 <= added_watts <= 2 * most_watts

  0 < added_watts - spare_watts <= @generator_watts
}

// Whether it makes the difference to keeping on or starting one of a group's lines, beside all
// the others.
fn Outlook.needs_boost(self, circuits: [Circuit], group: Group, charge: Int) -> Bool {
  proved require circuits.size <= max_lines

  spare_watts = @spare_watts(circuits, group, charge)
  circuits.any(circuit => circuit.is_in(group) and @makes_up(circuit.added_watts(), spare_watts))
}

// The energy that some lines lack, if they have to leave this much charge at the end.
fn Outlook.lacking_watt_hours(self, need: Need, due: Int) -> Amount {
  proved require 0 <= due <= @battery.capacity_watt_hours

  need.watt_hours + need.late_watt_hours + due - @stock()
}

pub fn Outlook.shortfall_watt_hours(self) -> Int {
  max(@lacking_watt_hours(@village, @due(@essential) + @evening_due()), 0)
}

// Whether the surge takes a group's lines over what the panels and the inverter can give, while one
// of its least important kind is on.
fn Outlook.has_surge(self, circuits: [Circuit], group: Group) -> Bool {
  proved require circuits.size <= max_lines

  @surge.watts > 0
    and circuits.get(@surge.line) is some(surging)
    and (surging.is_in(group) or surging.is_stuck_on)
    and @surge.watts > @spare_watts(circuits, group, @charge)
    and circuits.any(circuit => circuit.is_on() and circuit.kind == group.last_kind())
}

// What a group's lines lack. Takes the charge that they may draw on, and the charge that they have
// to leave at the end.
fn Outlook.shortage(self, circuits: [Circuit], group: Group, charge: Int, due: Int) -> Shortage {
  proved require circuits.size <= max_lines
  proved require charge <= @charge, 0 <= due <= @battery.capacity_watt_hours

  need = if group == :essentials { @essential } else { @village }
  Shortage {
    watts: need.watts - @solar_watts - @lasting_watts(charge),
    needs_boost: @needs_boost(circuits, group, charge),
    awaits_cuts: @spare_watts(circuits, group, charge) < 0
      and not circuits.any(circuit => circuit.is_stuck_on),
    has_surge: @has_surge(circuits, group),
    watt_hours: @lacking_watt_hours(need, due),
  }
}

// What's missing without the generator.
pub fn Outlook.demand(self, circuits: [Circuit]) -> Demand {
  proved require circuits.size <= max_lines

  due = @due(@essential)

  // Essential lines spend the battery's reserve before they spend the fuel's.
  var essential = @shortage(circuits, :essentials, @charge, due - @battery.reserve_watt_hours)
  essential.is_power_useless = essential.lacks_power()
    and not (@keeps_essential_on(circuits) or @brings_essential_back(circuits))

  var village = @shortage(circuits, :village, @free_charge(), due + @evening_due())
  village.is_power_useless =
    village.lacks_power() and not (@keeps_home_on(circuits) or @brings_home_back(circuits))

  Demand {
    essential: if @essential.has_lines { essential } else { none },
    village,
    room_watt_hours: Int(@battery.capacity_watt_hours) - @charge,
    until_bedtime: @daylight.until_bedtime(@now),
  }
}

// The most that the village can draw at this moment.
pub fn Outlook.available_watts(self, backing: Backing) -> Int {
  @solar_watts + backing.watts + @instant_watts(@charge)
}

// What the dark neighborhoods are waiting for at night. Nothing is held for one that couldn't be
// started, or that all the neighborhoods' energy wouldn't light for an hour.
fn Outlook.debts(self, circuits: [Circuit], fuel_watt_hours: Amount) -> Debts {
  proved require circuits.size <= max_lines
  claim every ahead: Forecast {
    if @is_of(ahead) and estimates(circuits) == ahead.lines {
      result.listed() == plan.debts(ahead, ahead.unfueled_watt_hours() + fuel_watt_hours)
    }
  }

  if @daylight.has(@now) { return Debts.new([]) }
  watt_hours = @ordinary_watt_hours(fuel_watt_hours) - held_watt_hours(circuits)
  output = if @has_generator_failed { 0 } else { @generator_watts }
  watts = Int(@solar_watts) + @battery.max_watts + output - lit_watts(circuits, :essentials)
  Debts.new(debts_within(circuits, watts, watt_hours))
}

pub fn Outlook.budget(self, circuits: [Circuit], backing: Backing) -> Budget {
  proved require circuits.size <= max_lines
  claim result.keep.most_watts() <= @available_watts(backing)

  @budget_with(@debts(circuits, backing.watt_hours), circuits, backing)
}

fn Outlook.budget_with(self, take debts: Debts, circuits: [Circuit], backing: Backing) -> Budget {
  free = @free_charge()
  most_owed = most_owed_by(circuits, debts)
  Budget {
    keep: @limits(backing, @instant_watts(@charge), @instant_watts(free), most_owed),
    restore: @limits(backing, @lasting_watts(@charge), @lasting_watts(free), most_owed),
    has_essential_energy: @essential.watt_hours + @due(@essential) <= @stock() + backing.watt_hours,
    debts,
  }
}

// The most that the lines that are on may need, while a neighborhood is among them.
fn Outlook.ordinary_watt_hours(self, fuel_watt_hours: Amount) -> Int {
  @stock() + fuel_watt_hours - @due(@essential) - @evening_due() - @essential.unlit_watt_hours
}

// No load is within this, not even an idle one.
const postponed = Limit { watts: -1 }

// Takes the power that the battery offers to essential lines, and to the others, and the most
// energy that any neighborhood that's on owes.
fn Outlook.limits(
  self,
  backing: Backing,
  essential_watts: Int,
  other_watts: Int,
  most_owed: Int,
) -> Limits {
  proved require 0 <= essential_watts <= most_watts, 0 <= other_watts <= most_watts
  proved require 0 <= most_owed <= max_lines * 2 * most_watt_hours

  fresh_watts = Int(@solar_watts) + backing.watts
  watts = fresh_watts + other_watts
  for_homes = @ordinary_watt_hours(backing.watt_hours)
  left_by_village = @stock() - @due(@village) - @village.unlit_watt_hours - @village.late_watt_hours
  Limits {
    // A flexible line only gets what would be left with the whole village lit until the end of the
    // horizon, and never fuel. It goes before any neighborhood has to for what that owes.
    flexible: if backing.is_ordered {
      postponed
    } else {
      Limit { watts, watt_hours: min(left_by_village, for_homes - most_owed) }
    },
    ordinary: Limit { watts, watt_hours: for_homes },
    // No forecast is a good enough reason to cut an essential line.
    essential: Limit { watts: fresh_watts + essential_watts },
  }
}
