// The projection that the rules judge a step by, worked out plainly from the reading and the
// ledgers. This is never run, and it shares no code or constant with the planning.

import ./ledger { EngineLedger, Ledger }
import ./plan { Draw }
import ./site { Group, Kind, Line, Meter, Reading, Site }
import ./surge { Surge }

pub spec fn is_day(site: Site, minute: Int) -> Bool {
  site.morning_minute <= minute < site.evening_minute
}

// The minutes that are planned for: until morning, or by day an hour or until evening.
pub spec fn horizon(site: Site, minute: Int) -> Int {
  if is_day(site, minute) { return min(60, site.evening_minute - minute) }
  site.morning_minute - minute + if minute < site.morning_minute { 0 } else { 1440 }
}

// The minutes that are left of the evening, or 0 from bedtime until morning. It's none by day, or
// if there's no bedtime.
pub spec fn until_bedtime(site: Site, minute: Int) -> Int? {
  bedtime = try site.bedtime_minute
  if is_day(site, minute) { return none }
  max(on_night_clock(site, bedtime) - on_night_clock(site, minute), 0)
}

// A time of night, counted from the midnight before that night began.
spec fn on_night_clock(site: Site, minute: Int) -> Int {
  if minute < site.morning_minute { minute + 1440 } else { minute }
}

// What one line takes while it's on.
pub spec data Estimate {
  kind: Kind,
  is_on: Bool,
  // It's off, isn't locked out, and can be started. If its switch failed to close, it's an
  // essential line, and that was half an hour ago or more.
  is_waiting: Bool,
  // It's waiting, and has had its rest.
  is_ready: Bool,
  // It would be ready, but it isn't essential, and its switch failed to close when it was last
  // tried.
  is_worth_a_try: Bool,
  is_stuck_on: Bool,
  // It's a neighborhood that's in its ten minutes.
  is_just_back: Bool,
  dark_seconds: Int,
  watts: Int,
  surge_watts: Int,
  // The site could supply that surge, even if it includes a high last draw.
  is_within_reach: Bool,
  // For the time that it's planned for, for the rest of the horizon, and over a whole night.
  watt_hours: Int,
  late_watt_hours: Int,
  night_watt_hours: Int,
  // From the evening time until bedtime, if it's a neighborhood and there is a bedtime.
  evening_watt_hours: Int,
}

// `reach` is what the site can supply for this line, beside the lines that won't make way.
pub spec fn Estimate.new(
  site: Site,
  line: Line,
  meter: Meter,
  ledger: Ledger,
  now: Int,
  reach: Int,
) -> Estimate {
  watts = if meter.state == :on { meter.watts } else { ledger.expected_watts(now) }
  has_failed = ledger.disobeyed == :restore
  can_start = line.kind == :flexible or line.starting_watts + ledger.pattern.watts(now) <= reach
  is_off = meter.state == :off and can_start and not (has_failed and ledger.since_order < 30m)
  is_doubted = has_failed and line.kind != :essential
  is_rested = ledger.time_off >= 5m

  // A mill that's idle can start at any moment, so it's given an hour of work at least.
  whole_watt_hours = if line.kind == :flexible {
    (max(watts, ledger.expected_watts(now)) * min(horizon(site, now), 60)).ceil_div(60)
  } else {
    ledger.pattern.watt_hours(now, now + horizon(site, now))
  }

  // In the evening, a neighborhood is planned only until bedtime, unless it's stuck on.
  minutes_left = until_bedtime(site, now) else 0
  watt_hours = if line.kind == :ordinary and ledger.disobeyed != :cut and minutes_left > 0 {
    ledger.pattern.watt_hours(now, now + minutes_left)
  } else {
    whole_watt_hours
  }

  Estimate {
    kind: line.kind,
    is_on: meter.state == :on,
    is_waiting: is_off and not is_doubted,
    is_ready: is_off and not is_doubted and is_rested,
    is_worth_a_try: is_off and is_doubted and is_rested,
    is_stuck_on: ledger.disobeyed == :cut,
    is_just_back: line.kind == :ordinary
      and meter.state == :on
      and ledger.is_restored
      and ledger.since_order < 600s,
    dark_seconds: ledger.dark_days.seconds(),
    watts,
    surge_watts: ledger.surge_watts(line, now),
    is_within_reach: ledger.surge_watts(line, now) <= reach,
    watt_hours,
    late_watt_hours: whole_watt_hours - watt_hours,
    night_watt_hours: ledger.pattern.watt_hours(site.evening_minute, 1440 + site.morning_minute),
    evening_watt_hours: if line.kind == :ordinary and site.bedtime_minute is some(bedtime) {
      ledger.pattern.watt_hours(site.evening_minute, on_night_clock(site, bedtime))
    } else {
      0
    },
  }
}

// Rule 17: the forecast can't tell a line that can't be started from one that's locked out. So no
// energy, fuel or room is found for it, and no line waits for it.
pub proof fn cannot_start_is_locked_out(
  site: Site,
  line: Line,
  meter: Meter,
  ledger: Ledger,
  now: Int,
  reach: Int,
) {
  require meter.state == :off, line.kind != :flexible
  require line.starting_watts + ledger.pattern.watts(now) > reach
  claim Estimate.new(site, line, meter, ledger, now, reach)
    == Estimate.new(site, line, Meter { ..meter, state: :locked_out }, ledger, now, reach)
}

pub spec fn Estimate.is_in(self, group: Group) -> Bool {
  (@is_on or @is_waiting) and (@kind == :essential or (@kind == :ordinary and group == :village))
}

pub spec fn Estimate.is_lit_home(self) -> Bool { @kind == :ordinary and @is_on }

pub spec fn Estimate.is_dark_home(self) -> Bool { @kind == :ordinary and @is_waiting }

pub spec fn Estimate.is_dark_essential(self) -> Bool { @kind == :essential and @is_waiting }

// Whether it's on, and would stay on if the generator were ordered.
pub spec fn Estimate.is_firm(self) -> Bool { @is_on and (@kind != :flexible or @is_stuck_on) }

pub spec fn firm_draw(lines: [Estimate]) -> Draw {
  Draw {
    watts: lines.sum(line => if line.is_firm() { line.watts } else { 0 }),
    watt_hours: lines.sum(line => if line.is_firm() { line.watt_hours } else { 0 }),
  }
}

spec fn Estimate.could_be_on(self) -> Bool { @is_firm() or (@is_in(:village) and @is_within_reach) }

// What those lines would draw with every essential and ordinary line that could be started.
pub spec fn village_draw(lines: [Estimate]) -> Draw {
  Draw {
    watts: lines.sum(line => if line.could_be_on() { line.watts } else { 0 }),
    watt_hours: lines.sum(line => if line.could_be_on() { line.watt_hours } else { 0 }),
  }
}

// What a group would take if it were all on.
pub spec data Needs {
  has_lines: Bool,
  // This leaves out the lines that are off, and whose surge is out of reach.
  watts: Int,
  watt_hours: Int,
  unlit_watt_hours: Int,
  late_watt_hours: Int,
  night_watt_hours: Int,
  evening_watt_hours: Int,
}

// What the group's lines draw now, along with any others that are stuck on.
pub spec fn lit_watts(lines: [Estimate], group: Group) -> Int {
  lines.sum(line => if line.is_on and (line.is_in(group) or line.is_stuck_on) {
    line.watts
  } else {
    0
  })
}

// The same without those others.
pub spec fn own_watts(lines: [Estimate], group: Group) -> Int {
  lines.sum(line => if line.is_on and line.is_in(group) { line.watts } else { 0 })
}

// The energy for the lines that are on and won't make way: the essential ones, and the stuck ones.
pub spec fn held_watt_hours(lines: [Estimate]) -> Int {
  lines.sum(line => if line.is_on and (line.kind == :essential or line.is_stuck_on) {
    line.watt_hours
  } else {
    0
  })
}

pub spec fn Needs.of(lines: [Estimate], group: Group) -> Needs {
  Needs {
    has_lines: lines.any(line => line.is_in(group)),
    watts: lines.sum(line => if line.is_in(group) and (line.is_on or line.is_within_reach) {
      line.watts
    } else {
      0
    }),
    watt_hours: lines.sum(line => if line.is_in(group) { line.watt_hours } else { 0 }),
    unlit_watt_hours: lines.sum(line => if line.is_in(group) and not line.is_on {
      line.watt_hours
    } else {
      0
    }),
    late_watt_hours: lines.sum(line => if line.is_in(group) { line.late_watt_hours } else { 0 }),
    night_watt_hours: lines.sum(line => if line.is_in(group) { line.night_watt_hours } else { 0 }),
    evening_watt_hours: lines.sum(line => if line.is_in(group) {
      line.evening_watt_hours
    } else {
      0
    }),
  }
}

pub spec data Forecast {
  site: Site,
  now: Int,
  charge: Int,
  solar_watts: Int,
  fuel: Int,
  is_generator_running: Bool,
  has_generator_failed: Bool,
  // Thirty seconds have passed since the last restoration, or since startup.
  is_settled: Bool,
  // What was left out of one line's draw.
  surge: Surge,
  lines: [Estimate],
}

// What the meters show for the essential lines and the stuck ones.
pub spec fn held_watts(lines: [Line], meters: [Meter], ledgers: [Ledger]) -> Int {
  count = min(lines.size, min(meters.size, ledgers.size))
  range_list(0, count).sum(at => {
    is_held = lines[at].kind == :essential or ledgers[at].disobeyed == :cut
    if meters[at].state == :on and is_held { meters[at].watts } else { 0 }
  })
}

// Takes the reading without the surge, and the generator as it's ordered so far.
pub spec fn Forecast.new(
  site: Site,
  reading: Reading,
  ledgers: [Ledger],
  engine: EngineLedger,
  since_restore: Duration,
  surge: Surge,
) -> Forecast {
  now = reading.minute_of_day
  count = min(site.lines.size, min(reading.meters.size, ledgers.size))
  bare = Forecast {
    site,
    now,
    charge: reading.charge_watt_hours,
    solar_watts: reading.solar_watts,
    fuel: reading.fuel_milliliters,
    is_generator_running: reading.is_generator_running,
    has_generator_failed: engine.has_failed,
    is_settled: since_restore >= 30s,
    surge,
    lines: [],
  }

  held = held_watts(site.lines, reading.meters, ledgers)
  lines = range_list(0, count).map(at => {
    reach = bare.supply_for(site.lines[at].kind, engine.is_ordered) - held
    Estimate.new(site, site.lines[at], reading.meters[at], ledgers[at], now, reach)
  })

  Forecast { ..bare, lines }
}

// The panels, the inverter's rating, and the generator if there's fuel that may be burned now for
// this kind of line.
spec fn Forecast.supply_for(self, kind: Kind, is_ordered: Bool) -> Int {
  has_fuel = (kind == :essential and @fuel > 0)
    or (kind == :ordinary and @spare_fuel(is_ordered) > 0 and @has_time_to_run(is_ordered))
  @solar_watts + @site.battery.max_watts + if has_fuel { @site.generator.watts } else { 0 }
}

// The largest surge that could be supplied beside the essential and stuck lines, without a
// generator that has failed.
pub spec fn Forecast.working_reach(self) -> Int {
  output = if @has_generator_failed { 0 } else { @site.generator.watts }
  @solar_watts + @site.battery.max_watts + output - lit_watts(@lines, :essentials)
}

pub spec fn Forecast.needs(self, group: Group) -> Needs { Needs.of(@lines, group) }

// The charge, and by day what the present sunshine adds within the horizon.
pub spec fn Forecast.stock(self) -> Int {
  @charge + if is_day(@site, @now) { @solar_watts * horizon(@site, @now) / 60 } else { 0 }
}

// Once the fuel is below its reserve, the battery's is a quarter of an hour's output at least.
pub spec fn Forecast.battery_reserve(self) -> Int {
  Site { battery, generator, .. } = @site
  least = if @fuel < generator.reserve_milliliters { (generator.watts + 3) / 4 } else { 0 }
  max(battery.reserve_watt_hours, min(least, battery.capacity_watt_hours))
}

// What has to be left at the end of the horizon: the battery's reserve, and by day the part of the
// group's night that should be stored by then.
pub spec fn Forecast.due(self, group: Group) -> Int {
  (capacity_watt_hours, reserve_watt_hours) =
    (@site.battery.capacity_watt_hours, @battery_reserve())
  if not is_day(@site, @now) { return reserve_watt_hours }
  night = min(@needs(group).night_watt_hours, capacity_watt_hours - reserve_watt_hours)
  (morning, evening) = (@site.morning_minute, @site.evening_minute)
  reserve_watt_hours + night * (@now + horizon(@site, @now) - morning) / (evening - morning)
}

// By day, the part of the neighborhoods' evening that should be stored by the end of the horizon.
// It has the room that the reserve and the essential lines' night leave.
pub spec fn Forecast.evening_due(self) -> Int {
  (morning, evening) = (@site.morning_minute, @site.evening_minute)
  (halfway, end) = ((morning + evening) / 2, @now + horizon(@site, @now))
  room =
    @site.battery.capacity_watt_hours - @battery_reserve() - @needs(:essentials).night_watt_hours
  if not is_day(@site, @now) or end <= halfway or room <= 0 { return 0 }
  min(@needs(:village).evening_watt_hours, room) * (end - halfway) / (evening - halfway)
}

// The energy that a group lacks without the generator. Only essential lines may use the reserve, or
// what's stored for the evening.
pub spec fn Forecast.lacking_watt_hours(self, group: Group) -> Int {
  @needs(group).watt_hours
    + @needs(group).late_watt_hours
    + @due(:essentials)
    - @stock()
    + if group == :essentials { -@battery_reserve() } else { @evening_due() }
}

// The charge that a group may draw on. The rest is held for the essential lines.
pub spec fn Forecast.charge_for(self, group: Group) -> Int {
  if group == :essentials { return @charge }
  @charge - @due(:essentials) - if is_day(@site, @now) { 0 } else { @needs(:essentials).watt_hours }
}

spec fn Forecast.instant_on(self, charge: Int) -> Int {
  @solar_watts + if charge > 0 { @site.battery.max_watts } else { 0 }
}

// The power that a group can have at this moment, without the generator.
pub spec fn Forecast.instant_watts(self, group: Group) -> Int { @instant_on(@charge_for(group)) }

// What the panels and this much charge can keep up for half an hour, or until morning if that's
// sooner.
spec fn Forecast.lasting_on(self, charge: Int) -> Int {
  minutes = if is_day(@site, @now) { 30 } else { horizon(@site, @now).clamp(1, 30) }
  min(@instant_on(charge), @solar_watts + max(charge, 0) * 60 / minutes)
}

pub spec fn Forecast.lasting_watts(self, group: Group) -> Int { @lasting_on(@charge_for(group)) }

pub spec fn Forecast.lacking_watts(self, group: Group) -> Int {
  @needs(group).watts - @lasting_watts(group)
}

spec fn Forecast.makes_up(self, peak: Int, without: Int) -> Bool {
  without < peak <= without + @site.generator.watts
}

// Whether the generator makes the difference to starting one of a group's lines beside the others,
// or keeping it on.
pub spec fn Forecast.needs_boost(self, group: Group) -> Bool {
  any line in @lines {
    peak = lit_watts(@lines, group) + if line.is_on { 0 } else { line.surge_watts }
    line.is_in(group) and @makes_up(peak, @instant_watts(group))
  }
}

// The minutes of the horizon that come before any bedtime.
pub spec fn Forecast.running_minutes(self) -> Int {
  until_bedtime(@site, @now) else horizon(@site, @now)
}

// Whether the generator may run for neighborhoods: until bedtime, if it's ordered with half an hour
// to go.
pub spec fn Forecast.has_time_to_run(self, is_ordered: Bool) -> Bool {
  if until_bedtime(@site, @now) is some(minutes) { minutes >= 30 or (is_ordered and minutes > 0) }
}

// One that has yet to start loses ten minutes' fuel before a dark line is back.
pub spec fn Forecast.lost_minutes(self) -> Int {
  if @is_generator_running { 0 } else { 10 }
}

// What the generator could make from the spare fuel, if it ran and didn't fail.
pub spec fn Forecast.fuel_watt_hours(self, lost_minutes: Int) -> Int {
  generator = @site.generator
  if generator.milliliters_per_hour == 0 { return 0 }
  fuel_minutes = @spare_fuel(true) * 60 / generator.milliliters_per_hour
  min(max(fuel_minutes - lost_minutes, 0), @running_minutes()) * generator.watts / 60
}

// The energy that there is without the generator, for the lines that are on and the neighborhoods
// that are off.
pub spec fn Forecast.unfueled_watt_hours(self) -> Int {
  @stock() - @due(:essentials) - @evening_due() - @needs(:essentials).unlit_watt_hours
}

// Whether the generator's power would keep on an essential line that would be cut.
pub spec fn Forecast.keeps_essential_on(self) -> Bool {
  @lines.any(line => line.is_on and line.kind == :essential)
    and (own_watts(@lines, :essentials) > @lasting_watts(:essentials)
      or @makes_up(lit_watts(@lines, :essentials), @instant_watts(:essentials)))
}

pub spec fn Forecast.could_start(
  self,
  line: Estimate,
  beside: Int,
  charge: Int,
  output: Int,
) -> Bool {
  line.is_dark_essential()
    and beside + line.surge_watts <= @instant_on(charge) + output
    and beside + line.watts <= @lasting_on(charge) + output
}

// What the essential and stuck lines would draw once those among the first `count` were back that
// can do without the generator.
pub spec fn Forecast.watts_before(self, count: Int) -> Int {
  decreases count

  if not 0 < count <= @lines.size { return lit_watts(@lines, :essentials) }
  (watts, line) = (@watts_before(count - 1), @lines[count - 1])
  if @could_start(line, watts, @charge, 0) { watts + line.watts } else { watts }
}

// Whether it could be running before the next line is brought back. A mill would be cut first.
pub spec fn Forecast.is_in_time(self) -> Bool {
  @is_generator_running or not @is_settled or @lines.any(line => line.is_on and not line.is_firm())
}

// What the essential and stuck lines would draw by the time that it was running. The first
// essential line that can do without it is restored at this step, unless it waits for a rest or for
// cuts.
pub spec fn Forecast.watts_at_start(self) -> Int {
  (held, lit) = (lit_watts(@lines, :essentials), lit_watts(@lines, :village))
  next = @lines.first_where(
    line => line.is_dark_essential() and (not line.is_ready or @could_start(line, held, @charge, 0))
  ) else return held

  are_cuts_due = @lines.any(line => line.is_lit_home() and not line.is_stuck_on)
    and (lit > @instant_watts(:village) or not @has_energy_for_lit_homes())
  is_waiting = @is_in_time() or are_cuts_due or not next.is_ready
  if not is_waiting and @could_start(next, lit, @charge, 0) { held + next.watts } else { held }
}

// Whether an essential line could come back in its turn with the generator, and a battery that it
// had charged, and can't now without.
pub spec fn Forecast.brings_essential_back(self) -> Bool {
  any at in 0..@lines.size { @needs_generator_to_start(at) }
}

pub spec fn Forecast.needs_generator_to_start(self, at: Int) -> Bool {
  line = @lines.get(at) else return false
  full = max(@charge, @site.battery.capacity_watt_hours)
  @could_start(line, max(@watts_before(at), @watts_at_start()), full, @site.generator.watts)
    and not @could_start(line, lit_watts(@lines, :essentials), @charge, 0)
}

// What a neighborhood would have to leave for darker ones, with all the spare fuel counted.
pub spec fn Forecast.owed_by(self, home: Estimate) -> Int {
  debts = plan.debts(self, @unfueled_watt_hours() + @fuel_watt_hours(0))
  plan.owed_watt_hours(debts, home.dark_seconds)
}

// Whether no neighborhood is to be cut for lack of energy, even with all the spare fuel.
pub spec fn Forecast.has_energy_for_lit_homes(self) -> Bool {
  most = @unfueled_watt_hours() + @fuel_watt_hours(0)
  every home in @lines {
    if home.is_lit_home() and not home.is_stuck_on {
      firm_draw(@lines).watt_hours + @owed_by(home) <= most
    }
  }
}

// Whether its power would keep on a neighborhood that would be cut. Cuts that are due now neither
// start it nor stop it.
pub spec fn Forecast.keeps_home_on(self) -> Bool {
  (lit, without) = (lit_watts(@lines, :village), @instant_watts(:village))
  if not @lines.any(line => line.is_lit_home() and not line.is_stuck_on) {
    return @lines.any(line => line.is_lit_home()) and @makes_up(lit, @instant_on(@charge))
  }

  if lit > without { return @is_generator_running }
  is_running_out = own_watts(@lines, :village) > @lasting_watts(:village)
    and (is_day(@site, @now) or firm_draw(@lines).watt_hours > @unfueled_watt_hours())
  (@is_generator_running or @has_energy_for_lit_homes())
    and (is_running_out or @is_home_in_the_way())
}

// Whether it would be in time to let a dark essential line come back in nobody's place.
pub spec fn Forecast.is_home_in_the_way(self) -> Bool {
  any line in @lines {
    line.is_dark_essential()
      and (@is_in_time() or not line.is_ready)
      and @makes_up(lit_watts(@lines, :village) + line.surge_watts, @instant_watts(:village))
  }
}

// Whether a dark neighborhood could come back beside this draw, on the spare fuel's energy, with
// this much power from the generator.
pub spec fn Forecast.could_light_beside(self, home: Estimate, draw: Draw, output: Int) -> Bool {
  most = @unfueled_watt_hours() + @fuel_watt_hours(@lost_minutes())
  home.is_dark_home()
    and draw.watt_hours + home.watt_hours + home.watts / 2 + @owed_by(home) <= most
    and draw.watts + home.surge_watts <= @instant_watts(:village) + output
    and draw.watts + home.watts <= @lasting_watts(:village) + output
}

// The same, in the place of every line that it may replace.
pub spec fn Forecast.could_light(self, home: Estimate, output: Int) -> Bool {
  @could_light_beside(home, plan.draw_beside(home, @lines), output)
}

// The same, with the generator, after every other line that could be started.
pub spec fn Forecast.could_light_last(self, home: Estimate) -> Bool {
  Draw { watts, watt_hours } = village_draw(@lines)
  others = Draw { watts: watts - home.watts, watt_hours: watt_hours - home.watt_hours }
  home.is_within_reach and @could_light_beside(home, others, @site.generator.watts)
}

// Whether a dark neighborhood needs the generator's power to come back, or to take nobody's place.
// One that has had its rest may take that place before a start.
pub spec fn Forecast.gains(self, home: Estimate) -> Bool {
  (output, lit) = (@site.generator.watts, firm_draw(@lines))
  if not @could_light(home, 0) { return @could_light(home, output) }
  (@is_in_time() or not home.is_ready)
    and @could_light_beside(home, lit, output)
    and not @could_light_beside(home, lit, 0)
}

// Whether some neighborhood gains. A start waits for the lines that come back first, unless it's
// for one that needs it even beside the essential lines alone, and would fit after them all.
pub spec fn Forecast.brings_home_back(self) -> Bool {
  is_anyone_first = @lines.any(line => line.is_dark_essential() and line.is_within_reach)
    or @lines.any(home => @could_light(home, 0) and not @gains(home))
  if @is_generator_running or not is_anyone_first { return @lines.any(home => @gains(home)) }
  most_spare = @instant_watts(:village) - lit_watts(@lines, :essentials)
  @lines.any(home => home.surge_watts > most_spare and @could_light_last(home))
}

// Whether the generator's power would keep on a line that would be cut, or let one come back that
// couldn't without it.
pub spec fn Forecast.has_line_to_power(self, group: Group) -> Bool {
  opaque

  match group {
    :essentials => @keeps_essential_on() or @brings_essential_back()
    :village => @keeps_home_on() or @brings_home_back()
  }
}

// Whether a surge would make a group's lines an overload without the generator, and one of its
// least important kind is on.
pub spec fn Forecast.carries_surge(self, group: Group) -> Bool {
  kind: Kind = if group == :essentials { :essential } else { :ordinary }
  @surge.watts > 0
    and @lines.get(@surge.line) is some(line)
    and (line.is_in(group) or line.is_stuck_on)
    and lit_watts(@lines, group) + @surge.watts > @instant_on(@charge)
    and @lines.any(lit => lit.is_on and lit.kind == kind)
}

// Whether a group is overloaded, and has switches that will end that.
pub spec fn Forecast.awaits_cuts(self, group: Group) -> Bool {
  lit_watts(@lines, group) > @instant_watts(group) and not @lines.any(line => line.is_stuck_on)
}

// Whether a group has a use for the generator. One that's running goes on until there's a quarter
// of an hour's output over, or the battery hasn't room for five minutes'. One that isn't needs room
// for half an hour's. A surge never starts it.
pub spec fn Forecast.wants_generator(self, group: Group, is_ordered: Bool) -> Bool {
  output = @site.generator.watts
  room = @site.battery.capacity_watt_hours - @charge
  lacks_power = (@lacking_watts(group) > 0 or @needs_boost(group))
    and @has_line_to_power(group)
    and (is_ordered or @is_generator_running or not @awaits_cuts(group))
  lacks_energy = if is_ordered {
    12 * room >= output and 4 * @lacking_watt_hours(group) + output > 0
  } else {
    2 * room >= output and @lacking_watt_hours(group) > 0
  }

  lacks_power or lacks_energy or (is_ordered and @carries_surge(group))
}

// The fuel that ordinary lines may have. Less than half an hour's isn't worth a start.
pub spec fn Forecast.spare_fuel(self, is_ordered: Bool) -> Int {
  spare = max(@fuel - @site.generator.reserve_milliliters, 0)
  if is_ordered or 2 * spare >= @site.generator.milliliters_per_hour { spare } else { 0 }
}
