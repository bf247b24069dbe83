// The rules that every step's orders keep, in terms of what the daemon gave and what it got back.
// They share no code with the planning that they judge.

import ./forecast { Estimate, Forecast }
import ./ledger { EngineLedger, Ledger }
import ./plan { Plan }
import ./site { Kind, Line, Meter, Reading, Site }

pub spec fn has_distinct_ids(lines: [Line]) -> Bool {
  every at, line in lines {
    every earlier in 0..at { lines[earlier].id != line.id }
  }
}

// The sites that have to be accepted.
pub spec fn is_valid(site: Site) -> Bool {
  site.lines.size <= 1_000_000
    and has_distinct_ids(site.lines)
    and site.battery.reserve_watt_hours <= site.battery.capacity_watt_hours
    and (site.generator.watts == 0 or site.generator.milliliters_per_hour > 0)
    and site.morning_minute < site.evening_minute < 1440
    and if site.bedtime_minute is some(bedtime) {
      (site.evening_minute + 60 <= bedtime < 1440)
        or (bedtime < site.morning_minute and site.evening_minute + 60 <= 1440 + bedtime)
    }
}

spec fn is_lit(line: Int, kind: Kind, lines: [Line], meters: [Meter]) -> Bool {
  0 <= line < lines.size
    and line < meters.size
    and lines[line].kind == kind
    and meters[line].state == :on
}

// Only lines that are on are cut, and none of them twice.
pub spec fn cuts_lit_lines(cuts: [Size], meters: [Meter]) -> Bool {
  every turn, line in cuts {
    line < meters.size and meters[line].state == :on and not cuts[..turn].has(line)
  }
}

// An essential line is cut only if the meters show every ordinary line off.
pub spec fn spares_essentials(cuts: [Size], lines: [Line], meters: [Meter]) -> Bool {
  every line in cuts {
    if is_lit(line, :essential, lines, meters) {
      every other in 0..lines.size { not is_lit(other, :ordinary, lines, meters) }
    }
  }
}

// No other kind of line is cut until every flexible line has been.
pub spec fn cuts_flexible_first(cuts: [Size], lines: [Line], meters: [Meter]) -> Bool {
  every turn, line in cuts {
    every other in 0..lines.size {
      if is_lit(other, :flexible, lines, meters) and not is_lit(line, :flexible, lines, meters) {
        cuts[..turn].has(other)
      }
    }
  }
}

// No ordinary line is cut until every one that has been dark for less time has been.
pub spec fn cuts_least_dark_first(
  cuts: [Size],
  lines: [Line],
  meters: [Meter],
  dark: [Int],
) -> Bool {
  dark.size == lines.size and every turn, line in cuts {
    every other in 0..lines.size {
      if is_lit(line, :ordinary, lines, meters)
          and is_lit(other, :ordinary, lines, meters)
          and dark[other] < dark[line] {
        cuts[..turn].has(other)
      }
    }
  }
}

pub spec fn supply(site: Site, reading: Reading, run_generator: Bool) -> Int {
  reading.solar_watts
    + (if reading.charge_watt_hours > 0 { site.battery.max_watts } else { 0 })
    + (if reading.is_generator_running and run_generator { site.generator.watts } else { 0 })
}

pub spec fn metered_watts(meters: [Meter]) -> Int {
  meters.sum(meter => if meter.state == :on { meter.watts } else { 0 })
}

// A line is reported just when its switch hasn't done as it was told.
pub spec fn reports_faults(faulty_lines: [Size], ledgers: [Ledger]) -> Bool {
  (every line in faulty_lines { line < ledgers.size })
    and every line, each in ledgers { faulty_lines.has(line) == (each.disobeyed is not none) }
}

// Whether a line is off because even the inverter's whole rating, with the panels and a generator
// that's ordered, couldn't start it beside the lines that won't make way.
spec fn is_too_large(
  at: Int,
  run_generator: Bool,
  site: Site,
  reading: Reading,
  ledgers: [Ledger],
) -> Bool {
  line = site.lines.get(at) else return false
  meter = reading.meters.get(at) else return false
  known = ledgers.get(at) else return false
  held = forecast.held_watts(site.lines, reading.meters, ledgers)
  output = if run_generator { site.generator.watts } else { 0 }
  line.kind != :flexible
    and meter.state == :off
    and known.surge_watts(line, reading.minute_of_day) + held
      > reading.solar_watts + site.battery.max_watts + output
}

// Every line that's too large to start is listed, in the site's order, and no other.
pub spec fn lists_too_large(
  listed: [Size],
  run_generator: Bool,
  site: Site,
  reading: Reading,
  ledgers: [Ledger],
) -> Bool {
  (every turn, line in listed {
    line < reading.meters.size and (turn == 0 or listed[turn - 1] < line)
  })
    and every line in 0..reading.meters.size {
      listed.has(line) == is_too_large(line, run_generator, site, reading, ledgers)
    }
}

// The power that these cuts take away. Nothing is expected of a switch that's reported as faulty.
pub spec fn relief_watts(cuts: [Size], meters: [Meter], faulty_lines: [Size]) -> Int {
  cuts.sum(line => if meters.get(line) is some(meter) and not faulty_lines.has(line) {
    meter.watts
  } else {
    0
  })
}

// An essential line is cut only if the cuts before it would leave the overload standing.
pub spec fn cuts_fewest_essentials(
  cuts: [Size],
  lines: [Line],
  meters: [Meter],
  faulty_lines: [Size],
  supply_watts: Int,
) -> Bool {
  every turn, line in cuts {
    if is_lit(line, :essential, lines, meters) {
      metered_watts(meters) - relief_watts(cuts[..turn], meters, faulty_lines) > supply_watts
    }
  }
}

// No essential line is cut until every one that's listed after it has been.
pub spec fn cuts_last_essential_first(cuts: [Size], lines: [Line], meters: [Meter]) -> Bool {
  every turn, line in cuts {
    every other in line + 1..lines.size {
      if is_lit(line, :essential, lines, meters) and is_lit(other, :essential, lines, meters) {
        cuts[..turn].has(other)
      }
    }
  }
}

// Either the cuts bring the load within the supply, or they include every line that may be cut.
pub spec fn ends_overload(cuts: [Size], lines: [Line], meters: [Meter], supply_watts: Int) -> Bool {
  relief = cuts.sum(line => if meters.get(line) is some(meter) { meter.watts } else { 0 })
  has_ordinary = any other in 0..lines.size { is_lit(other, :ordinary, lines, meters) }
  metered_watts(meters) - relief <= supply_watts or every line in 0..lines.size {
    cuts.has(line)
      or not (is_lit(line, :flexible, lines, meters)
        or is_lit(line, :ordinary, lines, meters)
        or (is_lit(line, :essential, lines, meters) and not has_ordinary))
  }
}

// Whether the generator has to be running. If not, it has to be stopped.
pub spec fn needs_generator(ahead: Forecast, engine: EngineLedger) -> Bool {
  is_resting = engine.has_failed and not engine.is_ordered and engine.since_order < 15m
  is_run_short = engine.is_ordered and engine.since_order < 30m
  for_essentials =
    ahead.needs(:essentials).has_lines and ahead.wants_generator(:essentials, engine.is_ordered)
  is_wanted =
    ahead.has_time_to_run(engine.is_ordered) and ahead.wants_generator(:village, engine.is_ordered)
  for_village = ahead.spare_fuel(engine.is_ordered) > 0 and (is_run_short or is_wanted)
  ahead.site.generator.watts > 0
    and ahead.fuel > 0
    and not is_resting
    and (for_essentials or for_village)
}

// Whether essential lines lack power, if only for a surge, or have less energy to spare than the
// generator makes in a quarter of an hour.
spec fn are_essentials_short(ahead: Forecast) -> Bool {
  ahead.lines.any(line => line.is_in(:essentials))
    and (ahead.lacking_watts(:essentials) > 0
      or ahead.needs_boost(:essentials)
      or ahead.carries_surge(:essentials)
      or -4 * ahead.lacking_watt_hours(:essentials) < ahead.site.generator.watts)
}

// The fuel reserve is burned only while essential lines are short.
pub spec fn saves_fuel_reserve(run_generator: Bool, ahead: Forecast) -> Bool {
  if run_generator and ahead.fuel <= ahead.site.generator.reserve_milliliters {
    are_essentials_short(ahead)
  }
}

// Whether a clock that ran on from `start` would come to `minute` before it came to `end`.
spec fn is_between(start: Int, minute: Int, end: Int) -> Bool {
  if start <= end { start <= minute < end } else { minute >= start or minute < end }
}

// From bedtime until morning, the generator is ordered only for essential lines, or to finish its
// shortest run. In the 29 minutes before, it's started only for them.
pub spec fn keeps_night_quiet(run_generator: Bool, ahead: Forecast, engine: EngineLedger) -> Bool {
  bedtime = ahead.site.bedtime_minute else return true
  quiet_from = if engine.is_ordered { Int(bedtime) } else { (Int(bedtime) + 1440 - 29) % 1440 }
  if run_generator and is_between(quiet_from, ahead.now, ahead.site.morning_minute) {
    are_essentials_short(ahead) or (engine.is_ordered and engine.since_order < 30m)
  }
}

// Beside a full battery with every neighborhood off, the generator is ordered only for essential
// lines, to finish its shortest run, or for a neighborhood that there's the energy to light.
pub spec fn wastes_no_fuel(run_generator: Bool, ahead: Forecast, engine: EngineLedger) -> Bool {
  room = ahead.site.battery.capacity_watt_hours - ahead.charge
  is_idle = 60 * room < 5 * ahead.site.generator.watts
    and not ahead.lines.any(line => line.kind == :ordinary and line.is_on)
  is_run_short = engine.is_ordered and engine.since_order < 30m
  left = ahead.stock()
    + spare_fuel_watt_hours(ahead)
    - ahead.needs(:essentials).watt_hours
    - ahead.due(:essentials)
  if run_generator and is_idle and not is_run_short {
    ahead.wants_generator(:essentials, engine.is_ordered) or any line in ahead.lines {
      line.kind == :ordinary and line.is_waiting and line.watt_hours <= left
    }
  }
}

// The most that the fuel above the reserve could make.
pub spec fn spare_fuel_watt_hours(ahead: Forecast) -> Int {
  generator = ahead.site.generator
  max(ahead.fuel - generator.reserve_milliliters, 0) * generator.watts
    / max(generator.milliliters_per_hour, 1)
}

// Whether a line may stay on for the sake of a neighborhood's ten minutes. If that neighborhood is
// cut to make room for an essential line, the next reading deals with the darker ones.
pub spec fn stays_sheltered(line: Estimate, cuts: [Size], allowed: Plan) -> Bool {
  is_making_room = allowed.lines.any(dark => dark.kind == :essential and dark.is_ready)
  allowed.can_keep_just_back(cuts) and any at, back in allowed.lines {
    plan.shelters(back, line) and (is_making_room or not cuts.any(cut => cut == at))
  }
}

// A line that could have been cut is left on only if the plan can carry it, or for those ten
// minutes.
pub spec fn keeps_within(cuts: [Size], allowed: Plan) -> Bool {
  has_ordinary = allowed.lines.any(line => line.is_on and line.kind == :ordinary)
  every at, line in allowed.lines {
    may_cut = line.is_on and not line.is_stuck_on and not (line.kind == :essential and has_ordinary)
    if may_cut and not cuts.any(cut => cut == at) {
      allowed.can_keep(line, cuts) or stays_sheltered(line, cuts, allowed)
    }
  }
}

// Whether a line is on once the orders have been carried out, and not just because it's stuck.
spec fn is_given_power(at: Int, line: Estimate, cuts: [Size], restore: Size?) -> Bool {
  (restore is some(restored) and restored == at)
    or (line.is_on and not line.is_stuck_on and not cuts.any(cut => cut == at))
}

// At night, a neighborhood has power only if that leaves the energy to bring back any that's
// waiting with four more dark hours. The exceptions are its ten minutes, and a darker one that
// couldn't be started, or lit for an hour on all that the neighborhoods may have.
pub spec fn leaves_energy_for_darker(
  cuts: [Size],
  restore: Size?,
  ahead: Forecast,
  allowed: Plan,
) -> Bool {
  is_night = not ahead.site.morning_minute <= ahead.now < ahead.site.evening_minute
  most = allowed.keep.ordinary.watt_hours else return false
  for_homes = most - forecast.held_watt_hours(allowed.lines)
  planned = plan.draw_after(cuts, allowed.lines).watt_hours
  every at, line in allowed.lines {
    is_lit = line.kind == :ordinary and is_given_power(at, line, cuts, restore)
    left = most - planned - if line.is_on { 0 } else { line.watt_hours }
    if is_night and is_lit and not plan.is_sheltered(line, allowed.lines) {
      every darker in allowed.lines {
        if darker.is_dark_home()
            and darker.dark_seconds >= line.dark_seconds + 4 * 3600
            and darker.is_within_reach
            and darker.surge_watts <= ahead.working_reach()
            and darker.watts <= for_homes {
          darker.watt_hours + darker.watts / 2 <= left
        }
      }
    }
  }
}

// No flexible line is left on or restored while the generator is ordered to run.
pub spec fn keeps_flexible_off_fuel(
  cuts: [Size],
  restore: Size?,
  run_generator: Bool,
  ahead: Forecast,
) -> Bool {
  every at, line in ahead.lines {
    not (run_generator and line.kind == :flexible and is_given_power(at, line, cuts, restore))
  }
}

// No other line has power unless the essential lines are projected to get through on the battery
// and the fuel, without touching the reserve of either. Fuel is no use to a failed generator.
pub spec fn provides_for_essentials(
  cuts: [Size],
  restore: Size?,
  has_failed: Bool,
  ahead: Forecast,
) -> Bool {
  every at, line in ahead.lines {
    if line.kind != :essential and is_given_power(at, line, cuts, restore) {
      ahead.needs(:essentials).watt_hours + ahead.due(:essentials)
        <= ahead.stock() + if has_failed { 0 } else { spare_fuel_watt_hours(ahead) }
    }
  }
}

// On a night with a bedtime, no other line has power unless the battery, with what the generator
// can make by bedtime, is projected to carry the essential lines until morning and keep its
// reserve.
pub spec fn needs_no_fuel_after_bedtime(cuts: [Size], restore: Size?, ahead: Forecast) -> Bool {
  Site { battery, generator, morning_minute, evening_minute, .. } = ahead.site
  bedtime = ahead.site.bedtime_minute else return true
  is_evening = is_between(evening_minute, ahead.now, bedtime)
  minutes = if is_evening { (bedtime + 1440 - ahead.now) % 1440 } else { 0 }
  made = min(minutes * generator.watts / 60, spare_fuel_watt_hours(ahead))
  is_night = is_between(evening_minute, ahead.now, morning_minute)
  every at, line in ahead.lines {
    if is_night and line.kind != :essential and is_given_power(at, line, cuts, restore) {
      ahead.needs(:essentials).watt_hours + battery.reserve_watt_hours <= ahead.charge + made
    }
  }
}

// No flexible line has power while the village lacks energy, even if that's only for the evening
// that's being stored, or for the hours after bedtime.
pub spec fn serves_village_before_flexible(cuts: [Size], restore: Size?, ahead: Forecast) -> Bool {
  every at, line in ahead.lines {
    if line.kind == :flexible and is_given_power(at, line, cuts, restore) {
      ahead.lacking_watt_hours(:village) <= 0
    }
  }
}

// Once the fuel reserve is in use, no other line gets energy that it would be burned to replace.
// The generator runs until essential lines have a quarter of an hour's output over, or a full
// battery.
pub spec fn keeps_others_off_fuel_reserve(cuts: [Size], restore: Size?, ahead: Forecast) -> Bool {
  Site { battery, generator, .. } = ahead.site
  every at, line in ahead.lines {
    if ahead.fuel < generator.reserve_milliliters
        and line.kind != :essential
        and is_given_power(at, line, cuts, restore) {
      -4 * ahead.lacking_watt_hours(:essentials)
        >= min(generator.watts, 4 * battery.capacity_watt_hours)
    }
  }
}

// Each of these lines is one that the plan couldn't carry, even after the cuts before it.
pub spec fn are_forced(cuts: [Size], allowed: Plan) -> Bool {
  every turn, at in cuts {
    allowed.lines.get(at) is some(line)
      and not allowed.can_keep(line, cuts[..turn])
      and not (line.is_just_back and allowed.can_keep_just_back(cuts[..turn]))
  }
}

// These cuts make room for a line that may take their place, and stop as soon as they have.
pub spec fn make_room_for(line: Estimate, cuts: [Size], allowed: Plan) -> Bool {
  allowed.has_room(line, cuts) and every turn, at in cuts {
    allowed.lines.get(at) is some(lit)
      and plan.may_replace(line, lit, allowed.lines)
      and not allowed.has_room(line, cuts[..turn])
  }
}

// No line is cut for nothing.
pub spec fn cuts_only_as_needed(cuts: [Size], allowed: Plan) -> Bool {
  are_forced(cuts, allowed)
    or any at, line in allowed.lines { allowed.is_due(at) and make_room_for(line, cuts, allowed) }
}

// A neighborhood in its ten minutes is cut only if the essential lines lack energy, if the cuts
// before it would leave an overload, or to make room for an essential line. So it's never cut for
// another neighborhood's turn.
pub spec fn keeps_just_back_on(cuts: [Size], supply_watts: Int, allowed: Plan) -> Bool {
  every turn, at in cuts {
    if allowed.lines.get(at) is some(line) and line.is_just_back {
      not allowed.has_essential_energy
        or plan.draw_after(cuts[..turn], allowed.lines).watts > supply_watts
        or any dark in allowed.lines {
          dark.kind == :essential and dark.is_ready and make_room_for(dark, cuts, allowed)
        }
    }
  }
}

// No line is cut to make room for a neighborhood or mill whose switch is known not to close.
pub spec fn cuts_for_no_broken_switch(cuts: [Size], faulty_lines: [Size], allowed: Plan) -> Bool {
  are_forced(cuts, allowed) or any at, line in allowed.lines {
    not line.is_on
      and (line.kind == :essential or not faulty_lines.any(faulty => faulty == at))
      and make_room_for(line, cuts, allowed)
  }
}

// A line is restored only when it's due, and never ahead of one that goes before it and could fit.
// One whose switch didn't close comes after every line that's due and could fit.
pub spec fn restores_in_turn(restore: Size?, allowed: Plan) -> Bool {
  if restore is some(restored) {
    is_in_turn = allowed.is_due(restored) and every at, line in allowed.lines {
      not (allowed.goes_before(at, restored) and line.is_ready and could_fit(line, allowed))
    }

    is_in_turn or (is_next_to_try(restored, allowed) and not could_restore(allowed))
  }
}

pub spec fn is_next_to_try(line: Int, allowed: Plan) -> Bool {
  allowed.may_try(line) and every at in 0..allowed.lines.size {
    not (allowed.may_try(at) and allowed.goes_before(at, line))
  }
}

pub spec fn could_try(allowed: Plan) -> Bool {
  any at in 0..allowed.lines.size { allowed.may_try(at) }
}

// Whether some line is due, and fits now or would in the place of one that it may replace.
pub spec fn could_restore(allowed: Plan) -> Bool {
  any at, line in allowed.lines { allowed.is_due(at) and could_fit(line, allowed) }
}

pub spec fn could_fit(line: Estimate, allowed: Plan) -> Bool {
  allowed.has_room(line, []) or any other in 0..allowed.lines.size {
    lit = allowed.lines[other]
    lit.is_on
      and plan.may_replace(line, lit, allowed.lines)
      and allowed.has_room(line, [Size(other)])
  }
}

// Whether the orders restore a line, or cut one whose switch works.
pub spec fn makes_a_move(cuts: [Size], restore: Size?, allowed: Plan) -> Bool {
  restore is not none
    or any at in cuts { allowed.lines.get(at) is some(line) and not line.is_stuck_on }
}

// Only flexible lines are cut while the whole village is on, and lacks neither energy nor power,
// unless a flexible line is stuck on.
pub spec fn spares_village_in_plenty(cuts: [Size], ahead: Forecast) -> Bool {
  is_plenty = ahead.lacking_watt_hours(:village) <= 0
    and ahead.needs(:village).watts <= ahead.instant_watts(:village)
  is_in_order = every line in ahead.lines {
    if line.kind == :flexible { not line.is_stuck_on } else { not line.is_waiting }
  }

  if is_plenty and is_in_order {
    every at in cuts { ahead.lines.get(at) is some(line) and line.kind == :flexible }
  }
}
