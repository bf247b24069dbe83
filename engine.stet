// Decides when the generator runs. It's started as soon as a shortage is foreseen, and not at the
// last moment, so that there's still charge to ration if it fails.

import ./daylight { Daylight, MinutesLeft }
import ./forecast { Forecast }
import ./ledger { EngineLedger }
import ./plan
import ./rules
import ./site { Generator, Group, Kind, MinuteOfDay, Reading, Watts, most_watts }

// Short runs wear a diesel engine out.
const shortest_run_minutes = 30

// A battery may never quite reach its stated capacity, so a charging run takes it as full once it
// has room for less than this much of the generator's output.
const least_room_minutes = 5

// The time that it's given to start, and the wait before it's tried again if it doesn't.
const starting_time = 3m
const retry_time = 15m

// Power or energy for a whole site, with room to spare for the largest one's.
pub type Amount = Int where -(1 << 60) <= it <= 1 << 60

// What some lines lack without the generator. A negative number is a surplus.
pub data Shortage {
  watts: Amount,
  // One of them can be started or kept on with the generator's power, and not without it.
  needs_boost: Bool,
  // They draw more than there is, and no switch is stuck, so cuts are about to end that.
  awaits_cuts: Bool,
  // Its power would keep none of them on, and bring none back.
  is_power_useless: Bool = false,
  // With a restored line's surge, which the rest of this leaves out, they're an overload.
  has_surge: Bool,
  watt_hours: Amount,
}

pub fn Shortage.lacks_power(self) -> Bool { @watts > 0 or @needs_boost }

pub data Demand {
  // This is none if no essential line is in service.
  essential: Shortage?,
  village: Shortage,
  // How much more the battery can take.
  room_watt_hours: Room,
  // This is none by day, or if there's no bedtime.
  until_bedtime: MinutesLeft?,
}

spec fn Shortage.is_of(self, ahead: Forecast, group: Group) -> Bool {
  @watts == ahead.lacking_watts(group)
    and @needs_boost == ahead.needs_boost(group)
    and @awaits_cuts == ahead.awaits_cuts(group)
    and @has_surge == ahead.carries_surge(group)
    and @watt_hours == ahead.lacking_watt_hours(group)
    and @is_power_useless == (@lacks_power() and not ahead.has_line_to_power(group))
}

// Whether it's what the rules' forecast says is missing.
pub spec fn Demand.is_of(self, ahead: Forecast) -> Bool {
  (@essential is not none) == ahead.needs(:essentials).has_lines
    and (if @essential is some(shortage) { shortage.is_of(ahead, :essentials) })
    and @village.is_of(ahead, :village)
    and @room_watt_hours == ahead.site.battery.capacity_watt_hours - ahead.charge
    and @until_bedtime == forecast.until_bedtime(ahead.site, ahead.now)
}

// This is negative if the charge is more than the battery was said to hold.
type Room = Int where -most_watts <= it <= most_watts

// What the generator can be relied on for.
pub data Backing {
  is_ordered: Bool,
  // The power that it gives now.
  watts: Watts,
  // The energy that it can give within the horizon and before any bedtime, without the fuel that's
  // kept for essentials.
  watt_hours: Amount,
}

pub spec fn Backing.is_of(self, ahead: Forecast, engine: EngineLedger, is_running: Bool) -> Bool {
  @is_ordered == engine.is_ordered
    and @watts == (if engine.is_ordered and is_running { ahead.site.generator.watts } else { 0 })
    and @watt_hours == plan.spare_watt_hours(ahead, engine)
}

pub type Engine {
  pub readonly is_ordered: Bool = false,
  // It didn't start, or it stopped by itself, and it hasn't been seen running since.
  pub readonly has_failed: Bool = false,
  since_order: Duration = 0s,
}

pub fn Engine.new() -> Engine { Engine {} }

pub spec fn Engine.ledger(self) -> EngineLedger {
  EngineLedger { is_ordered: @is_ordered, has_failed: @has_failed, since_order: @since_order }
}

pub fn Engine.observe(edit self, reading: Reading) {
  claim @ledger() == (old self).ledger().after_reading(reading)

  @since_order += Duration.from_seconds(reading.elapsed_seconds)
  if reading.is_generator_running {
    @has_failed = false
  } else if @is_ordered and @since_order >= starting_time {
    (@has_failed, @is_ordered, @since_order) = (true, false, 0s)
  }
}

// Whether there's fuel that may be burned now for a line of this kind.
pub fn Engine.has_fuel_for(
  self,
  kind: Kind,
  generator: Generator,
  fuel: u32,
  until_bedtime: MinutesLeft?,
) -> Bool {
  match kind {
    :flexible => false
    :ordinary => @spare_fuel(generator, fuel) > 0 and not @is_too_late_for_homes(until_bedtime)
    :essential => fuel > 0
  }
}

// Decides whether the generator should be running.
pub fn Engine.decide(edit self, generator: Generator, reading: Reading, demand: Demand) {
  spec before = (old self).ledger()
  claim @ledger() == before.after_order(@is_ordered)
  claim every ahead: Forecast {
    if demand.is_of(ahead)
        and ahead.site.generator == generator
        and ahead.fuel == reading.fuel_milliliters
        and ahead.is_generator_running == reading.is_generator_running {
      @is_ordered == rules.needs_generator(ahead, before)
    }
  }

  claim if @is_ordered { reading.fuel_milliliters > 0 }

  // The reserve is only burned while essential lines lack power, or have less to spare than the
  // generator makes in a quarter of an hour.
  claim if @is_ordered and reading.fuel_milliliters <= generator.reserve_milliliters {
    demand.essential is some(short)
      and (short.watts > 0
        or short.needs_boost
        or short.has_surge
        or -short.watt_hours * 4 < generator.watts)
  }

  should_run = @should_run(generator, reading, demand)
  if should_run != @is_ordered { (@is_ordered, @since_order) = (should_run, 0s) }
}

fn Engine.should_run(self, generator: Generator, reading: Reading, demand: Demand) -> Bool {
  fuel = reading.fuel_milliliters
  if generator.watts == 0 or fuel == 0 { return false }
  if @has_failed and not @is_ordered and @since_order < retry_time { return false }
  if demand.essential is some(shortage)
      and @would_help(generator, reading, shortage, demand.room_watt_hours) {
    return true
  }

  if @spare_fuel(generator, fuel) == 0 { return false }

  (@is_ordered and @since_order < 1m * shortest_run_minutes)
    or (not @is_too_late_for_homes(demand.until_bedtime)
      and @would_help(generator, reading, demand.village, demand.room_watt_hours))
}

// A run for the neighborhoods ends at bedtime, so none starts without time for its shortest run.
fn Engine.is_too_late_for_homes(self, until_bedtime: MinutesLeft?) -> Bool {
  minutes = until_bedtime else return false
  if @is_ordered { minutes == 0 } else { minutes < shortest_run_minutes }
}

fn Engine.would_help(
  self,
  generator: Generator,
  reading: Reading,
  shortage: Shortage,
  room: Room,
) -> Bool {
  // It can't start in time to prevent cuts, and the reading after them shows whether it could bring
  // those lines back.
  is_too_late = shortage.awaits_cuts and not @is_ordered and not reading.is_generator_running
  if shortage.lacks_power() and not shortage.is_power_useless and not is_too_late { return true }

  // A surge doesn't start it, but stopping it in the middle of one would cut lines.
  if @is_ordered and shortage.has_surge { return true }

  // Once it's running, it makes a quarter of an hour's extra, so that it isn't soon needed again.
  if @is_ordered {
    is_full = room * 60 < Int(generator.watts) * least_room_minutes
    return not is_full and -shortage.watt_hours * 4 < generator.watts
  }

  shortage.watt_hours > 0 and room * 60 >= Int(generator.watts) * shortest_run_minutes
}

// The fuel that may be burned for ordinary lines. Too little for the shortest run isn't worth a
// start.
fn Engine.spare_fuel(self, generator: Generator, fuel: u32) -> Int {
  spare = Int(fuel) - generator.reserve_milliliters
  is_worth_starting = spare * 60 >= Int(generator.milliliters_per_hour) * shortest_run_minutes
  if spare > 0 and (@is_ordered or is_worth_starting) { spare } else { 0 }
}

pub fn Engine.backing(
  self,
  generator: Generator,
  reading: Reading,
  daylight: Daylight,
  now: MinuteOfDay,
) -> Backing {
  proved require generator.is_sound()

  if generator.watts == 0 or @has_failed {
    return Backing { is_ordered: @is_ordered, watts: 0, watt_hours: 0 }
  }

  fuel_minutes =
    @spare_fuel(generator, reading.fuel_milliliters) * 60 / generator.milliliters_per_hour
  is_too_late = @is_too_late_for_homes(daylight.until_bedtime(now))
  minutes = if is_too_late { 0 } else { daylight.running_minutes(now) }
  Backing {
    is_ordered: @is_ordered,
    watts: if @is_ordered and reading.is_generator_running { generator.watts } else { 0 },
    watt_hours: min(fuel_minutes, minutes) * generator.watts / 60,
  }
}

// The energy that it could give the neighborhoods in these minutes, if it ran and didn't fail, and
// some minutes' fuel were lost.
pub fn prospect_watt_hours(
  generator: Generator,
  reading: Reading,
  minutes: MinutesLeft,
  lost_minutes: MinutesLeft,
) -> Amount {
  proved require generator.is_sound()

  if generator.watts == 0 { return 0 }
  spare = max(Int(reading.fuel_milliliters) - generator.reserve_milliliters, 0)
  fuel_minutes = spare * 60 / generator.milliliters_per_hour
  (fuel_minutes - lost_minutes).clamp(0, minutes) * generator.watts / 60
}
