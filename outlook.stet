// Projects the battery's charge, and turns the projection into limits for each kind of line.

part proofs/outlook

import ./daylight { Daylight, Minutes }
import ./debts { Debt, Debts }
import ./engine { Amount, Backing, Demand, Shortage }
import ./forecast { Forecast, Group, Needs }
import ./ledger { EngineLedger }
import ./plan { Plan }
import ./site {
  Battery, Generator, Kind, MinuteOfDay, Reading, WattHours, Watts, max_lines, most_watt_hours,
  most_watts,
}
import ./switching { Budget, Circuit, Limit, Limits }

// The sum of something over a site's lines.
type Total = Int where 0 <= it <= max_lines * most_watt_hours

// What some lines would take if they were all on.
data Need {
  has_lines: Bool = false,
  // This leaves out any line that can't be restored, or the generator would run for it in vain.
  watts: Total = 0,
  // For the time that each is planned for, and the part of that for the lines that are off.
  watt_hours: Total = 0,
  unlit_watt_hours: Total = 0,
  // For the rest of the horizon, if some are only planned until bedtime.
  late_watt_hours: Total = 0,
  // Over a whole night, and the neighborhoods' part of that before any bedtime.
  night_watt_hours: Total = 0,
  evening_watt_hours: Total = 0,
}

spec fn Need.needs(self) -> Needs {
  Needs {
    has_lines: @has_lines,
    watts: @watts,
    watt_hours: @watt_hours,
    unlit_watt_hours: @unlit_watt_hours,
    late_watt_hours: @late_watt_hours,
    night_watt_hours: @night_watt_hours,
    evening_watt_hours: @evening_watt_hours,
  }
}

spec fn group_of(least: Kind) -> Group {
  if least == :essential { :essentials } else { :village }
}

// The power that's drawn now by the lines that are at least as important as `least`, and by any
// that are stuck on, since those can't be made to give way.
fn lit_watts(circuits: [Circuit], least: Kind) -> Total {
  proved require circuits.size <= max_lines and least != :flexible
  claim result == forecast.lit_watts(switching.estimates(circuits), group_of(least))

  circuits.sum(circuit => if circuit.is_on() and (circuit.is_among(least) or circuit.is_stuck_on) {
    circuit.load.watts
  } else {
    0
  })
}

// The need of the lines that are in service, and at least as important as `least`.
fn need_of(circuits: [Circuit], least: Kind) -> Need {
  proved require circuits.size <= max_lines and least != :flexible
  spec group = group_of(least)
  claim result.needs() == Needs.of(switching.estimates(circuits), group)

  var need = Need {}
  for at, circuit in circuits {
    invariant need.needs() == Needs.of(switching.estimates(circuits)[..at], group)
    invariant need.watts <= at * most_watts and need.night_watt_hours <= at * most_watt_hours
    invariant need.unlit_watt_hours <= need.watt_hours <= at * most_watt_hours
    invariant need.late_watt_hours <= at * most_watt_hours
    invariant need.evening_watt_hours <= at * most_watt_hours

    if not circuit.is_among(least) { continue }
    need.has_lines = true
    if circuit.is_on() or circuit.is_within_reach { need.watts += circuit.load.watts }
    need.watt_hours += circuit.load.watt_hours
    need.late_watt_hours += circuit.late_watt_hours
    need.night_watt_hours += circuit.night_watt_hours
    need.evening_watt_hours += circuit.evening_watt_hours
    if not circuit.is_on() { need.unlit_watt_hours += circuit.load.watt_hours }
  }

  need
}

// The energy that it would take to bring back every dark neighborhood, in nobody's place.
fn wanted_watt_hours(circuits: [Circuit]) -> Int {
  proved require circuits.size <= max_lines

  circuits.sum(circuit => if circuit.is_dark_home() {
    circuit.load.watt_hours + circuit.margin_watt_hours()
  } else if circuit.is_firm() {
    circuit.load.watt_hours
  } else {
    0
  })
}

// The energy for the lines that are on and won't make way.
fn held_watt_hours(circuits: [Circuit]) -> Int {
  proved require circuits.size <= max_lines

  circuits.sum(circuit => if circuit.is_held() { circuit.load.watt_hours } else { 0 })
}

// In these names, the village is the essential and the ordinary lines together.
pub type Outlook {
  battery: Battery,
  generator_watts: Watts,
  is_generator_running: Bool,
  // What the generator could make for the neighborhoods, whether or not it's ordered to.
  fuel_watt_hours: Amount,
  daylight: Daylight,
  now: MinuteOfDay,
  charge: WattHours,
  solar_watts: Watts,
  essential: Need,
  village: Need,
} where battery.reserve_watt_hours <= battery.capacity_watt_hours

// Whether it's made from the same facts as the rules' forecast.
pub spec fn Outlook.is_of(self, forecast: Forecast) -> Bool {
  @battery.capacity_watt_hours == forecast.site.battery.capacity_watt_hours
    and @battery.reserve_watt_hours == forecast.battery_reserve()
    and @battery.max_watts == forecast.site.battery.max_watts
    and @generator_watts == forecast.site.generator.watts
    and @is_generator_running == forecast.is_generator_running
    and @fuel_watt_hours == forecast.fuel_watt_hours()
    and @daylight.is_of(forecast.site)
    and @now == forecast.now
    and @charge == forecast.charge
    and @solar_watts == forecast.solar_watts
    and @essential.needs() == forecast.needs(:essentials)
    and @village.needs() == forecast.needs(:village)
}

// The charge that's kept from all but essential lines. A run on the fuel reserve makes a quarter of
// an hour's extra, and would only have to make it again if the neighborhoods were given it.
fn battery_reserve(battery: Battery, generator: Generator, fuel: u32) -> WattHours {
  if fuel >= generator.reserve_milliliters { return battery.reserve_watt_hours }
  extra = min(generator.watts.ceil_div(4), battery.capacity_watt_hours)
  max(battery.reserve_watt_hours, extra)
}

pub fn Outlook.new(
  battery: Battery,
  generator: Generator,
  daylight: Daylight,
  now: MinuteOfDay,
  reading: Reading,
  circuits: [Circuit],
) -> Outlook {
  proved require battery.reserve_watt_hours <= battery.capacity_watt_hours
  proved require circuits.size <= max_lines, generator.is_sound()

  reserve_watt_hours = battery_reserve(battery, generator, reading.fuel_milliliters)
  Outlook {
    battery: Battery { ..battery, reserve_watt_hours },
    generator_watts: generator.watts,
    is_generator_running: reading.is_generator_running,
    fuel_watt_hours: engine.prospect_watt_hours(generator, reading, daylight.running_minutes(now)),
    daylight,
    now,
    charge: reading.charge_watt_hours,
    solar_watts: reading.solar_watts,
    essential: need_of(circuits, :essential),
    village: need_of(circuits, :ordinary),
  }
}

fn Outlook.minutes(self) -> Minutes { @daylight.horizon(@now).minutes }

// The energy that there is until the end of the horizon. The evening's last light isn't counted,
// because it's about to go.
fn Outlook.stock(self) -> Int {
  @charge + if @daylight.has(@now) { @solar_watts * @minutes() / 60 } else { 0 }
}

// What has to be left at the end of the horizon, for these lines to get through the coming night.
fn Outlook.due(self, need: Need) -> Int {
  room = Int(@battery.capacity_watt_hours) - @battery.reserve_watt_hours
  @battery.reserve_watt_hours + @daylight.share_due(@now, u32(min(need.night_watt_hours, room)))
}

// What has to be left on top of the essential lines' due, for the neighborhoods' evening.
fn Outlook.evening_due(self) -> Int {
  room = Int(@battery.capacity_watt_hours) - @battery.reserve_watt_hours
  left = max(room - @essential.night_watt_hours, 0)
  @daylight.afternoon_share_due(@now, u32(min(@village.evening_watt_hours, left)))
}

// The charge that isn't being held for essential lines. What's stored for the evening is part of
// it, so that it can supply a surge.
fn Outlook.free_charge(self) -> Amount {
  @charge - @due(@essential) - if @daylight.has(@now) { 0 } else { @essential.watt_hours }
}

// The power that the battery can give now, from this much of its charge.
fn Outlook.instant_watts(self, charge: Int) -> Int {
  if charge > 0 { @battery.max_watts } else { 0 }
}

// The power that it can keep up for half an hour, or until morning if that's sooner.
fn Outlook.lasting_watts(self, charge: Int) -> Int {
  proved require charge <= @charge

  minutes = if @daylight.has(@now) { 30 } else { min(30, @minutes()) }
  min(@instant_watts(charge), max(charge, 0) * 60 / minutes)
}

// The power that's left by the lines that are stuck on, or at least as important as `least`.
fn Outlook.spare_watts(self, circuits: [Circuit], least: Kind, charge: Int) -> Int {
  proved require circuits.size <= max_lines and least != :flexible

  @solar_watts + @instant_watts(charge) - lit_watts(circuits, least)
}

// Whether the generator makes the difference to keeping on a line that's at least as important as
// `least`, or to starting one that's at least as important as `least_dark`.
fn Outlook.needs_boost(
  self,
  circuits: [Circuit],
  least: Kind,
  least_dark: Kind,
  charge: Int,
) -> Bool {
  proved require circuits.size <= max_lines and least != :flexible

  spare_watts = @spare_watts(circuits, least, charge)
  circuits.any(
    circuit => circuit.is_among(if circuit.is_on() { least } else { least_dark })
      and 0 < circuit.added_watts() - spare_watts <= @generator_watts
  )
}

// What's lacked by the lines that are at least as important as `least`. Takes the charge that they
// may draw on, and the charge that they have to leave at the end.
fn Outlook.shortage(self, circuits: [Circuit], least: Kind, charge: Int, due: Int) -> Shortage {
  proved require circuits.size <= max_lines and least != :flexible
  proved require charge <= @charge, 0 <= due <= @battery.capacity_watt_hours

  need = if least == :essential { @essential } else { @village }
  Shortage {
    watts: need.watts - @solar_watts - @lasting_watts(charge),
    needs_boost: @needs_boost(circuits, least, least, charge),
    awaits_cuts: @spare_watts(circuits, least, charge) < 0
      and not circuits.any(circuit => circuit.is_stuck_on),
    watt_hours: need.watt_hours + need.late_watt_hours + due - @stock(),
  }
}

// Whether some neighborhood is on. One that lacks the energy even by itself may take the others
// with it when it's cut, so a start waits for the reading after that.
fn Outlook.has_lit_home(self, circuits: [Circuit]) -> Bool {
  proved require circuits.size <= max_lines

  left = @ordinary_watt_hours(@fuel_watt_hours) - held_watt_hours(circuits)
  budget = @fueled_budget(circuits, 0)
  is_going_off = circuits.any(
    circuit => circuit.is_lit_home()
      and not circuit.is_stuck_on
      and circuit.load.watt_hours + budget.owed_by(circuit) > left
  )
  circuits.any(circuit => circuit.is_lit_home()) and (@is_generator_running or not is_going_off)
}

// Whether the village would still lack power if its dark neighborhoods were left off.
fn Outlook.lit_homes_lack_power(self, circuits: [Circuit]) -> Bool {
  proved require circuits.size <= max_lines

  free = @free_charge()
  watts = circuits.sum(circuit => if circuit.is_lit_home() { circuit.load.watts } else { 0 })
  @essential.watts + watts > @solar_watts + @lasting_watts(free)
    or @needs_boost(circuits, :ordinary, :essential, free)
}

// The budget that there would be with the spare fuel's energy, and this much of the generator's
// power.
fn Outlook.fueled_budget(self, circuits: [Circuit], watts: Watts) -> Budget {
  proved require circuits.size <= max_lines

  @budget(circuits, Backing { is_ordered: true, watts, watt_hours: @fuel_watt_hours })
}

// Whether the power that the village lacks would go to a neighborhood that there's the energy to
// keep on, or to bring back.
fn Outlook.has_home_to_power(self, circuits: [Circuit]) -> Bool {
  proved require circuits.size <= max_lines

  (boosted, unboosted) = (@fueled_budget(circuits, @generator_watts), @fueled_budget(circuits, 0))
  is_lit = @has_lit_home(circuits)
  if wanted_watt_hours(circuits) <= @ordinary_watt_hours(@fuel_watt_hours) {
    return is_lit or switching.contenders(circuits).any(home => home.fits(boosted))
  }

  if is_lit and @lit_homes_lack_power(circuits) { return true }

  // A neighborhood that can do without it would be back before it had started, and take the energy.
  homes = switching.contenders(circuits)
  homes.any(home => home.fits(boosted) and not home.fits(unboosted))
    and (@is_generator_running or not homes.any(home => home.fits(unboosted)))
}

// What's missing without the generator.
pub fn Outlook.demand(self, circuits: [Circuit]) -> Demand {
  proved require circuits.size <= max_lines

  due = @due(@essential)

  // Essential lines spend the battery's reserve before they spend the fuel's.
  essential = @shortage(circuits, :essential, @charge, due - @battery.reserve_watt_hours)
  var village = @shortage(circuits, :ordinary, @free_charge(), due + @evening_due())
  village.is_power_useless = village.lacks_power() and not @has_home_to_power(circuits)
  Demand {
    essential: if @essential.has_lines { essential } else { none },
    village,
    room_watt_hours: Int(@battery.capacity_watt_hours) - @charge,
    until_bedtime: @daylight.until_bedtime(@now),
  }
}

// The most that the village can draw at this moment.
pub fn Outlook.available_watts(self, backing: Backing) -> Int {
  @solar_watts + backing.watts + @instant_watts(@charge)
}

// What the dark neighborhoods are waiting for at night. Nothing is held for one that couldn't be
// started, or that all the neighborhoods' energy wouldn't light for an hour.
fn Outlook.debts(self, circuits: [Circuit], fuel_watt_hours: Amount) -> Debts {
  proved require circuits.size <= max_lines

  if @daylight.has(@now) { return Debts.new([]) }
  watt_hours = @ordinary_watt_hours(fuel_watt_hours) - held_watt_hours(circuits)
  homes = circuits.filter(
    home => home.is_dark_home() and home.is_within_reach and home.load.watts <= watt_hours
  )

  Debts.new(homes.map(home => Debt {
    dark_seconds: home.dark_seconds,
    watt_hours: home.load.watt_hours + home.margin_watt_hours(),
  }))
}

pub fn Outlook.budget(self, circuits: [Circuit], backing: Backing) -> Budget {
  proved require circuits.size <= max_lines
  claim result.keep.most_watts() <= @available_watts(backing)

  free = @free_charge()
  debts = @debts(circuits, backing.watt_hours)
  least_dark = circuits.filter(home => home.is_lit_home()).map(home => home.dark_seconds).min()
  most_owed = if least_dark is some(seconds) { debts.owed_by(seconds) } else { 0 }
  Budget {
    keep: @limits(backing, @instant_watts(@charge), @instant_watts(free), most_owed),
    restore: @limits(backing, @lasting_watts(@charge), @lasting_watts(free), most_owed),
    has_essential_energy: @essential.watt_hours + @due(@essential) <= @stock() + backing.watt_hours,
    debts,
  }
}

// The most that the lines that are on may need, while a neighborhood is among them.
fn Outlook.ordinary_watt_hours(self, fuel_watt_hours: Amount) -> Int {
  @stock() + fuel_watt_hours - @due(@essential) - @evening_due() - @essential.unlit_watt_hours
}

// No load is within this, not even an idle one.
const postponed = Limit { watts: -1 }

// Takes the power that the battery offers to essential lines, and to the others, and the most
// energy that any neighborhood that's on owes.
fn Outlook.limits(
  self,
  backing: Backing,
  essential_watts: Int,
  other_watts: Int,
  most_owed: Int,
) -> Limits {
  proved require 0 <= essential_watts <= most_watts, 0 <= other_watts <= most_watts
  proved require 0 <= most_owed <= max_lines * 2 * most_watt_hours

  fresh_watts = Int(@solar_watts) + backing.watts
  watts = fresh_watts + other_watts
  for_homes = @ordinary_watt_hours(backing.watt_hours)
  left_by_village = @stock() - @due(@village) - @village.unlit_watt_hours - @village.late_watt_hours
  Limits {
    // A flexible line only gets what would be left with the whole village lit until the end of the
    // horizon, and never fuel. It goes before any neighborhood has to for what that owes.
    flexible: if backing.is_ordered {
      postponed
    } else {
      Limit { watts, watt_hours: min(left_by_village, for_homes - most_owed) }
    },
    ordinary: Limit { watts, watt_hours: for_homes },
    // No forecast is a good enough reason to cut an essential line.
    essential: Limit { watts: fresh_watts + essential_watts },
  }
}

pub proof fn Outlook.demand_is_forecast(self, circuits: [Circuit], forecast: Forecast) {
  require @is_of(forecast),
    circuits.size <= max_lines,
    switching.estimates(circuits) == forecast.lines
  claim @demand(circuits).is_of(forecast)

  @home_to_power_is_forecast(circuits, forecast)
}

pub proof fn Outlook.budget_is_plan(
  self,
  forecast: Forecast,
  circuits: [Circuit],
  backing: Backing,
  engine: EngineLedger,
  is_running: Bool,
) {
  require @is_of(forecast), backing.is_of(forecast, engine, is_running)
  require circuits.size <= max_lines, switching.estimates(circuits) == forecast.lines
  claim @budget(circuits, backing).plan(forecast.lines) == Plan.new(forecast, engine, is_running)
}
