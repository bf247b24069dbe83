// Projects the battery's charge, and turns the projection into limits for each kind of line.

part proofs/outlook

import ./circuit { Circuit, estimates }
import ./daylight { Daylight, Minutes, MinutesLeft }
import ./debts { Debt, Debts, in_plan }
import ./engine { Engine }
import ./forecast { Forecast, Needs }
import ./plan { Plan }
import ./site {
  Battery, Generator, Group, MinuteOfDay, Reading, Site, WattHours, Watts, max_lines,
  minutes_per_day, most_watt_hours, most_watts,
}
import ./supply { Amount, HeldWatts, Supply }
import ./switching { Budget, Limit, Limits }

// The sum of something over a site's lines.
pub type Total = Int where 0 <= it <= max_lines * most_watt_hours

// What some lines would take if they were all on.
pub data Need {
  has_lines: Bool = false,
  // This leaves out any line that can't be restored, or the generator would run for it in vain.
  watts: Total = 0,
  // For the time that each is planned for, and the part of that for the lines that are off.
  watt_hours: Total = 0,
  unlit_watt_hours: Total = 0,
  // For the rest of the horizon, if some are only planned until bedtime.
  late_watt_hours: Total = 0,
  // Over a whole night, and the neighborhoods' part of that before any bedtime.
  night_watt_hours: Total = 0,
  evening_watt_hours: Total = 0,
}

spec fn Need.needs(self) -> Needs {
  Needs {
    has_lines: @has_lines,
    watts: @watts,
    watt_hours: @watt_hours,
    unlit_watt_hours: @unlit_watt_hours,
    late_watt_hours: @late_watt_hours,
    night_watt_hours: @night_watt_hours,
    evening_watt_hours: @evening_watt_hours,
  }
}

fn need_of(circuits: [Circuit], group: Group) -> Need {
  proved require circuits.size <= max_lines
  claim result.needs() == Needs.of(estimates(circuits), group)

  var need = Need {}
  for at, circuit in circuits {
    invariant need.needs() == Needs.of(estimates(circuits)[..at], group)
    invariant need.watts <= at * most_watts and need.night_watt_hours <= at * most_watt_hours
    invariant need.unlit_watt_hours <= need.watt_hours <= at * most_watt_hours
    invariant need.late_watt_hours <= at * most_watt_hours
    invariant need.evening_watt_hours <= at * most_watt_hours

    if not circuit.is_in(group) { continue }
    need.has_lines = true
    if circuit.is_on() or circuit.is_within_reach { need.watts += circuit.load.watts }
    need.watt_hours += circuit.load.watt_hours
    need.late_watt_hours += circuit.late_watt_hours
    need.night_watt_hours += circuit.night_watt_hours
    need.evening_watt_hours += circuit.evening_watt_hours
    if not circuit.is_on() { need.unlit_watt_hours += circuit.load.watt_hours }
  }

  need
}

// The power that's drawn by the neighborhoods that are on and aren't stuck.
fn cuttable_watts(circuits: [Circuit]) -> Int {
  proved require circuits.size <= max_lines
  claim 0 <= result <= max_lines * most_watts
  claim result
    == forecast.lit_watts(estimates(circuits), :village)
      - forecast.lit_watts(estimates(circuits), :essentials)

  circuits.sum(circuit => if circuit.is_cuttable_home() { circuit.load.watts } else { 0 })
}

// The energy for the lines that are on and won't make way.
fn held_watt_hours(circuits: [Circuit]) -> Total {
  proved require circuits.size <= max_lines
  claim result == forecast.held_watt_hours(estimates(circuits))

  circuits.sum(circuit => if circuit.is_held() { circuit.load.watt_hours } else { 0 })
}

// What each dark neighborhood needs, if it could be started on this power, and lit for an hour on
// this energy.
fn debts_within(circuits: [Circuit], watts: Int, watt_hours: Int) -> List<Debt> {
  claim result.size <= circuits.size
  claim in_plan(result) == plan.debts_within(estimates(circuits), watts, watt_hours)

  var found = List<Debt>()
  for home in circuits {
    could_start = home.is_within_reach and home.surge_watts <= watts
    if home.is_dark_home() and could_start and home.load.watts <= watt_hours {
      found.push(Debt {
        dark_seconds: home.dark_seconds,
        watt_hours: home.load.watt_hours + home.margin_watt_hours(),
      })
    }
  }

  found
}

// The most energy that any neighborhood that's on owes.
fn most_owed_by(circuits: [Circuit], debts: Debts) -> Int {
  claim result == plan.most_owed(debts.listed(), estimates(circuits))
  claim 0 <= result <= max_lines * 2 * most_watt_hours

  least_dark = circuits.filter(home => home.is_lit_home()).map(home => home.dark_seconds).min()
  prove every debt in debts.listed() {
    plan.is_owed_by_any(debt, estimates(circuits))
      == (least_dark is some(seconds) and debt.dark_seconds >= seconds + 14_400)
  }

  if least_dark is some(seconds) { debts.owed_by(seconds) } else { 0 }
}

pub type Outlook {
  pub readonly circuits: List<Circuit>,
  pub readonly supply: Supply,
  held_watts: HeldWatts,
  pub readonly capacity_watt_hours: WattHours,
  reserve_watt_hours: WattHours,
  has_generator_failed: Bool,
  daylight: Daylight,
  now: MinuteOfDay,
  essential: Need,
  village: Need,
}
  where reserve_watt_hours <= capacity_watt_hours,
    circuits.size <= max_lines,
    supply.generator.is_sound()

// Whether it's made from the same facts as the rules' forecast.
pub spec fn Outlook.is_of(self, ahead: Forecast) -> Bool {
  estimates(@circuits) == ahead.lines
    and @held_watts == forecast.lit_watts(ahead.lines, :essentials)
    and @supply.generator == ahead.site.generator
    and @supply.fuel == ahead.fuel
    and @supply.is_generator_running == ahead.is_generator_running
    and @supply.charge == ahead.charge
    and @capacity_watt_hours == ahead.site.battery.capacity_watt_hours
    and @reserve_watt_hours == ahead.battery_reserve()
    and @supply.inverter_watts == ahead.site.battery.max_watts
    and @supply.solar_watts == ahead.solar_watts
    and @has_generator_failed == ahead.has_generator_failed
    and @daylight.is_of(ahead.site)
    and @now == ahead.now
    and @essential.needs() == ahead.needs(:essentials)
    and @village.needs() == ahead.needs(:village)
}

// The charge that's kept from all but essential lines. A run on the fuel reserve makes a quarter of
// an hour's extra, and would only have to make it again if the neighborhoods were given it.
fn battery_reserve(battery: Battery, generator: Generator, fuel: u32) -> WattHours {
  if fuel >= generator.reserve_milliliters { return battery.reserve_watt_hours }
  extra = min(generator.watts.ceil_div(4), battery.capacity_watt_hours)
  max(battery.reserve_watt_hours, extra)
}

pub fn Outlook.new(
  site: Site,
  daylight: Daylight,
  reading: Reading,
  take circuits: List<Circuit>,
  held_watts: HeldWatts,
  has_generator_failed: Bool,
) -> Outlook {
  proved require site.is_sound(),
    circuits.size <= max_lines,
    reading.minute_of_day < minutes_per_day

  (essential, village) = (need_of(circuits, :essentials), need_of(circuits, :village))
  Outlook {
    circuits,
    supply: Supply.new(site, reading),
    held_watts,
    capacity_watt_hours: site.battery.capacity_watt_hours,
    reserve_watt_hours: battery_reserve(site.battery, site.generator, reading.fuel_milliliters),
    has_generator_failed,
    daylight,
    now: reading.minute_of_day,
    essential,
    village,
  }
}

pub fn Outlook.need(self, group: Group) -> Need {
  if group == :essentials { @essential } else { @village }
}

pub fn Outlook.is_day(self) -> Bool { @daylight.has(@now) }

pub fn Outlook.until_bedtime(self) -> MinutesLeft? { @daylight.until_bedtime(@now) }

fn Outlook.minutes(self) -> Minutes { @daylight.horizon(@now).minutes }

// The energy that there is until the end of the horizon. The evening's last light isn't counted,
// because it's about to go.
fn Outlook.stock(self) -> Int {
  @supply.charge + if @is_day() { @supply.solar_watts * @minutes() / 60 } else { 0 }
}

// What has to be left at the end of the horizon, for these lines to get through the coming night.
fn Outlook.due(self, need: Need) -> Int {
  room = Int(@capacity_watt_hours) - @reserve_watt_hours
  @reserve_watt_hours + @daylight.share_due(@now, u32(min(need.night_watt_hours, room)))
}

// What has to be left on top of the essential lines' due, for the neighborhoods' evening.
fn Outlook.evening_due(self) -> Int {
  room = Int(@capacity_watt_hours) - @reserve_watt_hours
  left = max(room - @essential.night_watt_hours, 0)
  @daylight.afternoon_share_due(@now, u32(min(@village.evening_watt_hours, left)))
}

// The charge that a group may draw on. The rest is held for the essential lines. What's stored for
// the evening isn't, so that it can supply a surge.
fn Outlook.charge_for(self, group: Group) -> Amount {
  if group == :essentials { return @supply.charge }
  @supply.charge - @due(@essential) - if @is_day() { 0 } else { @essential.watt_hours }
}

// The power that the panels and this much charge can keep up for half an hour, or until morning if
// that's sooner.
pub fn Outlook.lasting_on(self, charge: Int) -> Int {
  proved require charge <= most_watts

  minutes = if @is_day() { 30 } else { min(30, @minutes()) }
  min(@supply.instant_on(charge), @supply.solar_watts + max(charge, 0) * 60 / minutes)
}

// The power that a group can have without the generator, at this moment and for that long.
pub fn Outlook.instant_watts(self, group: Group) -> Int { @supply.instant_on(@charge_for(group)) }

pub fn Outlook.lasting_watts(self, group: Group) -> Int { @lasting_on(@charge_for(group)) }

// The power that's drawn now by a group's lines, and by any that are stuck on, since those can't be
// made to give way.
pub fn Outlook.lit_watts(self, group: Group) -> Total {
  if group == :essentials { return @held_watts }
  @held_watts + cuttable_watts(@circuits)
}

// The energy that a group lacks without the generator. A negative number is a surplus.
pub fn Outlook.lacking_watt_hours(self, group: Group) -> Amount {
  need = @need(group)

  // Essential lines spend the battery's reserve before they spend the fuel's.
  due = @due(@essential)
    + if group == :essentials { -Int(@reserve_watt_hours) } else { @evening_due() }
  need.watt_hours + need.late_watt_hours + due - @stock()
}

pub fn Outlook.shortfall_watt_hours(self) -> Int { max(@lacking_watt_hours(:village), 0) }

// What the spare fuel could make within the horizon and before any bedtime.
pub fn Outlook.fuel_watt_hours(self, lost_minutes: MinutesLeft) -> Amount {
  @supply.fuel_watt_hours(@daylight.running_minutes(@now), lost_minutes)
}

// What the generator can be relied on for.
pub data Backing {
  is_ordered: Bool,
  // The power that it gives now.
  watts: Watts,
  // The energy that it can give the neighborhoods.
  watt_hours: Amount,
}

fn Outlook.backing(self, engine: Engine) -> Backing {
  has_fuel = engine.has_fuel_for(:ordinary, @supply.generator, @supply.fuel, @until_bedtime())
  Backing {
    is_ordered: engine.is_ordered,
    watts: @supply.running_watts(engine.is_ordered),
    watt_hours: if has_fuel and not engine.has_failed {
      @fuel_watt_hours(lost_minutes: 0)
    } else {
      0
    },
  }
}

// What the dark neighborhoods are waiting for at night. Nothing is held for one that couldn't be
// started, or that all the neighborhoods' energy wouldn't light for an hour.
pub fn Outlook.debts(self, fuel_watt_hours: Amount) -> Debts {
  claim every ahead: Forecast {
    if @is_of(ahead) {
      result.listed() == plan.debts(ahead, ahead.unfueled_watt_hours() + fuel_watt_hours)
    }
  }

  if @is_day() { return Debts.new([]) }
  watt_hours = @ordinary_watt_hours(fuel_watt_hours) - held_watt_hours(@circuits)
  watts = @supply.reach_watts(@held_watts, not @has_generator_failed)
  Debts.new(debts_within(@circuits, watts, watt_hours))
}

// Takes the generator as it's ordered at this step.
pub fn Outlook.budget(self, engine: Engine) -> Budget {
  backing = @backing(engine)
  @budget_with(@debts(backing.watt_hours), backing)
}

pub fn Outlook.budget_with(self, take debts: Debts, backing: Backing) -> Budget {
  most_owed = most_owed_by(@circuits, debts)
  Budget {
    keep: @limits(backing, @instant_watts(:essentials), @instant_watts(:village), most_owed),
    restore: @limits(backing, @lasting_watts(:essentials), @lasting_watts(:village), most_owed),
    has_essential_energy: @essential.watt_hours + @due(@essential) <= @stock() + backing.watt_hours,
    debts,
  }
}

// The most that the lines that are on may need, while a neighborhood is among them.
pub fn Outlook.ordinary_watt_hours(self, fuel_watt_hours: Amount) -> Int {
  @stock() + fuel_watt_hours - @due(@essential) - @evening_due() - @essential.unlit_watt_hours
}

// No load is within this, not even an idle one.
const postponed = Limit { watts: -1 }

// Takes the power that the panels and the battery offer to essential lines, and to the others, and
// the most energy that any neighborhood that's on owes.
fn Outlook.limits(
  self,
  backing: Backing,
  essential_watts: Int,
  other_watts: Int,
  most_owed: Int,
) -> Limits {
  proved require 0 <= essential_watts <= 2 * most_watts, 0 <= other_watts <= 2 * most_watts
  proved require 0 <= most_owed <= max_lines * 2 * most_watt_hours

  watts = other_watts + backing.watts
  for_homes = @ordinary_watt_hours(backing.watt_hours)
  left_by_village = @stock() - @due(@village) - @village.unlit_watt_hours - @village.late_watt_hours
  Limits {
    // A flexible line only gets what would be left with the whole village lit until the end of the
    // horizon, and never fuel. It goes before any neighborhood has to for what that owes.
    flexible: if backing.is_ordered {
      postponed
    } else {
      Limit { watts, watt_hours: min(left_by_village, for_homes - most_owed) }
    },
    ordinary: Limit { watts, watt_hours: for_homes },
    // No forecast is a good enough reason to cut an essential line.
    essential: Limit { watts: essential_watts + backing.watts },
  }
}
