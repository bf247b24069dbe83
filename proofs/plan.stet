// Lemmas about plans. The numbers are those of NOTES.md's rules.

part of plan

pub spec fn are_sound(lines: [Estimate]) -> Bool {
  every line in lines {
    line.watts >= 0
      and line.watt_hours >= 0
      and line.late_watt_hours >= 0
      and 0 <= line.evening_watt_hours <= line.night_watt_hours
      and (if line.kind != :ordinary { line.evening_watt_hours == 0 and line.late_watt_hours == 0 })
      and not (line.is_on and line.is_waiting)
      and (if line.is_ready { line.is_waiting })
      and (if line.is_just_back { line.kind == :ordinary and line.is_on })
  }
}

pub proof fn one_more_cut(cuts: [Size], line: Size, lines: [Estimate]) {
  require line < lines.size, lines[line].is_on, not cuts.has(line)

  spec before = draw_after(cuts, lines)
  claim draw_after(cuts + [line], lines)
    == if lines[line].is_stuck_on {
      before
    } else {
      Draw {
        watts: before.watts - lines[line].watts,
        watt_hours: before.watt_hours - lines[line].watt_hours,
      }
    }

  prove every at in 0..lines.size {
    if at != line {
      stays_on(at, cuts + [line], lines) == stays_on(at, cuts, lines)
    }
  }
}

pub proof fn cuts_only_lessen(cuts: [Size], more: [Size], lines: [Estimate]) {
  require are_sound(lines)
  require every at in 0..lines.size {
    if stays_on(at, more, lines) { stays_on(at, cuts, lines) }
  }

  claim 0 <= draw_after(more, lines).watts <= draw_after(cuts, lines).watts
  claim 0 <= draw_after(more, lines).watt_hours <= draw_after(cuts, lines).watt_hours
}

// Cutting in order can stop at the first line that the plan carries, since it carries the later
// ones.
pub proof fn is_ranked(ahead: Forecast, engine: EngineLedger) {
  require are_sound(ahead.lines),
    rules.is_valid(ahead.site),
    0 <= ahead.now < 1440,
    ahead.solar_watts >= 0
  claim Plan.new(ahead, engine).is_ranked()

  debts_are_sound(ahead, ordinary_watt_hours(ahead, engine))
  village_due_has_evening(ahead)
}

pub proof fn debts_are_sound(ahead: Forecast, watt_hours: Int) {
  spec all = debts(ahead, watt_hours)

  require are_sound(ahead.lines)

  claim every debt in all { debt.watt_hours >= 0 }
  claim most_owed(all, ahead.lines) >= 0
  claim every line in ahead.lines {
    owed_watt_hours(all, line.dark_seconds) >= 0
      and if line.is_lit_home() {
        owed_watt_hours(all, line.dark_seconds) <= most_owed(all, ahead.lines)
      }
  }

  claim if not ahead.lines.any(line => line.is_dark_home()) { all.is_empty() }
}

// The evening is part of the village's night, and falls due later. So what's held back from a
// flexible line includes it.
proof fn village_due_has_evening(ahead: Forecast) {
  require are_sound(ahead.lines), rules.is_valid(ahead.site), 0 <= ahead.now < 1440
  claim 0 <= ahead.evening_due() <= ahead.due(:village) - ahead.due(:essentials)

  spec night = ahead.needs(:essentials).night_watt_hours
  spec village = ahead.needs(:village)
  spec room = ahead.site.battery.capacity_watt_hours - ahead.battery_reserve()
  spec morning = ahead.site.morning_minute
  spec evening = ahead.site.evening_minute
  spec halfway = (morning + evening) / 2
  spec end = ahead.now + forecast.horizon(ahead.site, ahead.now)

  // The neighborhoods' evening is no more than they add to the essential lines' night.
  prove 0 <= night and 0 <= village.evening_watt_hours <= village.night_watt_hours - night
  if morning <= ahead.now < evening and end > halfway and night < room {
    shares_add_up(
      night,
      min(village.evening_watt_hours, room - night),
      min(village.night_watt_hours, room),
      morning,
      halfway,
      end,
      evening,
    )
  }
}

proof fn shares_add_up(
  early: Int,
  late: Int,
  whole: Int,
  start: Int,
  later: Int,
  now: Int,
  end: Int,
) {
  require early >= 0, late >= 0, early + late <= whole, start <= later < now <= end

  spec late_share = late * (now - later) / (end - later)
  claim 0 <= late_share
  claim early * (now - start) / (end - start) + late_share <= whole * (now - start) / (end - start)

  prove (now - later) * (end - start) <= (now - start) * (end - later)
  prove late_share * (end - later) * (end - start) <= late * (now - start) * (end - later)
}

// Rules 7, 8 and 15: orders within the plan give no other line the essential lines' energy or fuel,
// and run no mill on fuel.
pub proof fn does_no_harm(ahead: Forecast, engine: EngineLedger, cuts: [Size], restore: Size?) {
  require are_sound(ahead.lines),
    rules.is_valid(ahead.site),
    0 <= ahead.now < 1440,
    ahead.solar_watts >= 0
  require Plan.new(ahead, engine).covers(cuts, restore)
  require every line in ahead.lines { line.surge_watts >= 0 }
  require every at, line in ahead.lines {
    if line.kind == :essential and line.is_on and not stays_on(at, cuts, ahead.lines) {
      every other, each in ahead.lines {
        if each.kind != :essential and each.is_on { cuts.any(cut => cut == other) }
      }
    }
  }

  claim rules.keeps_flexible_off_fuel(cuts, restore, engine.is_ordered, ahead)
  claim rules.provides_for_essentials(cuts, restore, engine.has_failed, ahead)
  claim rules.keeps_others_off_fuel_reserve(cuts, restore, ahead)
  claim rules.needs_no_fuel_after_bedtime(cuts, restore, ahead)

  spec lines = ahead.lines
  spec generator = ahead.site.generator
  spec essentials = ahead.needs(:essentials)
  is_ranked(ahead, engine)
  debts_are_sound(ahead, ordinary_watt_hours(ahead, engine))
  cuts_only_lessen(cuts, cuts, lines)
  if generator.milliliters_per_hour > 0 {
    fuel_makes_no_more(
      ahead.spare_fuel(engine.is_ordered),
      max(ahead.fuel - generator.reserve_milliliters, 0),
      generator.milliliters_per_hour,
      generator.watts,
      ahead.running_minutes(),
    )
  }

  prove essentials.unlit_watt_hours <= ahead.needs(:village).unlit_watt_hours
  village_due_has_evening(ahead)
  fuel_ends_at_bedtime(ahead, engine)
  prove essentials.late_watt_hours == 0
  prove if every at, line in lines {
    if line.kind == :essential and line.is_on { stays_on(at, cuts, lines) }
  } {
    essentials.watt_hours - essentials.unlit_watt_hours <= draw_after(cuts, lines).watt_hours
  }
}

proof fn fuel_ends_at_bedtime(ahead: Forecast, engine: EngineLedger) {
  require rules.is_valid(ahead.site), 0 <= ahead.now < 1440
  claim spare_watt_hours(ahead, engine) <= ahead.running_minutes() * ahead.site.generator.watts / 60
}

// Rule 4: no flexible line has power while there's a shortfall.
pub proof fn flexible_comes_last(
  ahead: Forecast,
  engine: EngineLedger,
  cuts: [Size],
  restore: Size?,
) {
  spec lines = ahead.lines

  require are_sound(lines), rules.is_valid(ahead.site), 0 <= ahead.now < 1440
  require Plan.new(ahead, engine).covers(cuts, restore)
  require every at, line in lines {
    if line.kind != :flexible and line.is_on and not stays_on(at, cuts, lines) {
      every other, each in lines {
        if each.kind == :flexible and each.is_on { cuts.any(cut => cut == other) }
      }
    }
  }

  claim rules.serves_village_before_flexible(cuts, restore, ahead)

  spec village = ahead.needs(:village)
  village_due_has_evening(ahead)
  cuts_only_lessen(cuts, cuts, lines)
  prove if every at, line in lines {
    if line.kind != :flexible and line.is_on { stays_on(at, cuts, lines) }
  } {
    village.watt_hours - village.unlit_watt_hours <= draw_after(cuts, lines).watt_hours
  }
}

// Rule 14: the generator isn't run for neighborhoods after bedtime.
pub proof fn night_is_quiet(ahead: Forecast, engine: EngineLedger) {
  require rules.is_valid(ahead.site), 0 <= ahead.now < 1440
  claim rules.keeps_night_quiet(rules.needs_generator(ahead, engine), ahead, engine)
}

// The generator's rule that it isn't run for a neighborhood that would be dark anyway for lack of
// energy, which `rules.wastes_no_fuel` states for a full battery.
pub proof fn runs_for_someone(ahead: Forecast, engine: EngineLedger) {
  require are_sound(ahead.lines), rules.is_valid(ahead.site), 0 <= ahead.now < 1440
  claim rules.wastes_no_fuel(rules.needs_generator(ahead, engine), ahead, engine)

  spec generator = ahead.site.generator
  spec essentials = ahead.needs(:essentials)
  if generator.milliliters_per_hour > 0 {
    fuel_makes_no_more(
      ahead.spare_fuel(true),
      ahead.spare_fuel(true),
      generator.milliliters_per_hour,
      generator.watts,
      ahead.running_minutes(),
    )
  }

  prove ahead.fuel_watt_hours(ahead.lost_minutes()) <= rules.spare_fuel_watt_hours(ahead)
  prove every home in ahead.lines {
    essentials.watt_hours - essentials.unlit_watt_hours <= draw_beside(home, ahead.lines).watt_hours
  }

  spec lines = ahead.lines
  spec lit = essentials.watt_hours - essentials.unlit_watt_hours
  spec left = ahead.stock()
    + rules.spare_fuel_watt_hours(ahead)
    - essentials.watt_hours
    - ahead.due(:essentials)
  debts_are_sound(ahead, ahead.unfueled_watt_hours() + ahead.fuel_watt_hours(0))
  village_due_has_evening(ahead)
  prove lit <= forecast.firm_draw(lines).watt_hours
  prove every home in lines {
    if ahead.gains(home) { home.is_dark_home() and home.watt_hours <= left }
  }

  prove every at, home in lines {
    if ahead.could_light_last(home) { home.is_dark_home() and home.watt_hours <= left }
  } by {
    if home.is_dark_home() and home.is_within_reach { village_has_home(lines, at) }
  }
}

proof fn village_has_home(lines: [Estimate], at: Int) {
  require are_sound(lines),
    0 <= at < lines.size,
    lines[at].is_dark_home(),
    lines[at].is_within_reach
  claim forecast.firm_draw(lines).watt_hours + lines[at].watt_hours
    <= forecast.village_draw(lines).watt_hours
}

// Rule 18: a much darker neighborhood's energy is left for it.
pub proof fn darker_is_provided_for(
  ahead: Forecast,
  engine: EngineLedger,
  cuts: [Size],
  restore: Size?,
) {
  spec allowed = Plan.new(ahead, engine)
  spec most = ordinary_watt_hours(ahead, engine)

  require are_sound(ahead.lines), allowed.covers(cuts, restore)
  require if restore is some(line) { not ahead.lines[line].is_on }

  claim rules.leaves_energy_for_darker(cuts, restore, ahead, allowed)

  debts_are_sound(ahead, most)
  prove every line in ahead.lines {
    every darker in ahead.lines {
      if not forecast.is_day(ahead.site, ahead.now)
          and darker.is_dark_home()
          and darker.dark_seconds >= line.dark_seconds + 14_400
          and darker.is_within_reach
          and darker.surge_watts <= ahead.working_reach()
          and darker.watts <= most - forecast.held_watt_hours(ahead.lines) {
        darker.watt_hours + darker.watts / 2 <= owed_watt_hours(allowed.debts, line.dark_seconds)
      }
    }
  } by {
    prove allowed.debts.has(Debt {
      dark_seconds: darker.dark_seconds,
      watt_hours: darker.watt_hours + darker.watts / 2,
    })

    each_is_owed(allowed.debts, line.dark_seconds)
  }
}

proof fn each_is_owed(all: [Debt], dark_seconds: Int) {
  require every debt in all { debt.watt_hours >= 0 }
  claim every debt in all {
    if debt.dark_seconds >= dark_seconds + 14_400 {
      debt.watt_hours <= owed_watt_hours(all, dark_seconds)
    }
  }
}

proof fn fuel_makes_no_more(spare: Int, fuel: Int, per_hour: Int, watts: Int, horizon: Int) {
  require 0 <= spare <= fuel, per_hour > 0, watts >= 0, horizon >= 0

  spec minutes = min(spare * 60 / per_hour, horizon)
  claim 0 <= minutes * watts / 60 <= fuel * watts / per_hour

  prove minutes * per_hour * watts <= fuel * 60 * watts
}

pub proof fn no_one_cut_would_do(line: Estimate, cuts: [Size], allowed: Plan) {
  require are_sound(allowed.lines), not allowed.has_room(line, []), not allowed.has_room(line, cuts)
  require every at, lit in allowed.lines {
    if lit.is_on and may_replace(line, lit, allowed.lines) { cuts.any(cut => cut == at) }
  }

  claim not rules.could_fit(line, allowed)

  prove every cut in cuts { not allowed.has_room(line, [cut]) } by {
    cuts_only_lessen([cut], cuts, allowed.lines)
  }
}

// No home is cut while there's enough, so cutting everything wouldn't satisfy the rules.
pub proof fn plenty_is_kept(ahead: Forecast, engine: EngineLedger, cuts: [Size]) {
  spec lines = ahead.lines
  spec allowed = Plan.new(ahead, engine)

  require are_sound(lines),
    rules.is_valid(ahead.site),
    0 <= ahead.now < 1440,
    ahead.solar_watts >= 0
  require rules.cuts_only_as_needed(cuts, allowed)
  require every turn, at in cuts {
    at < lines.size and every other, line in lines {
      if lines[at].kind != :flexible and line.kind == :flexible and line.is_on {
        cuts[..turn].any(cut => cut == other)
      }
    }
  }

  claim rules.spares_village_in_plenty(cuts, ahead)

  is_ranked(ahead, engine)
  debts_are_sound(ahead, ordinary_watt_hours(ahead, engine))
  prove spare_watt_hours(ahead, engine) >= 0
  if every line in lines {
    if line.kind == :flexible { not line.is_stuck_on } else { not line.is_waiting }
  } {
    prove ahead.needs(:essentials).unlit_watt_hours == 0
    prove allowed.debts.is_empty()
    prove every line in lines { allowed.owed_by(line) == 0 }
    prove every turn, at in cuts {
      if lines[at].kind != :flexible {
        draw_after(cuts[..turn], lines).watts <= ahead.needs(:village).watts
          and draw_after(cuts[..turn], lines).watt_hours <= ahead.needs(:village).watt_hours
      }
    }

    if ahead.lacking_watt_hours(:village) <= 0
        and ahead.needs(:village).watts <= ahead.instant_watts(:village) {
      prove ahead.needs(:village).late_watt_hours >= 0
      prove every turn, at in cuts {
        if lines[at].kind != :flexible { allowed.can_keep(lines[at], cuts[..turn]) }
      }

      prove every at, line in lines {
        if allowed.is_due(at) { line.kind == :flexible }
      }
    }
  }
}

// Rule 13: no room is made for a switch that won't close.
pub proof fn broken_switch_is_never_due(cuts: [Size], faulty_lines: [Size], allowed: Plan) {
  require rules.cuts_only_as_needed(cuts, allowed)
  require every at, line in allowed.lines {
    if line.is_ready {
      not line.is_on and (line.kind == :essential or not faulty_lines.any(faulty => faulty == at))
    }
  }

  claim rules.cuts_for_no_broken_switch(cuts, faulty_lines, allowed)
}

// Rule 16: a neighborhood's ten minutes.
pub proof fn just_back_is_kept(cuts: [Size], supply_watts: Int, allowed: Plan) {
  require are_sound(allowed.lines), rules.cuts_only_as_needed(cuts, allowed)
  require allowed.keep.essential == Allowance { watts: supply_watts, watt_hours: none }
  claim rules.keeps_just_back_on(cuts, supply_watts, allowed)
}

// Once only stuck lines are left to shed, a neighborhood that's just back and may stay on is cut
// only to make room for an essential line.
pub proof fn shelter_outlasts_move(stuck: [Size], cuts: [Size], allowed: Plan) {
  spec lines = allowed.lines

  require are_sound(lines), rules.cuts_only_as_needed(cuts, allowed)
  require every at in 0..lines.size {
    if lines[at].is_on { stays_on(at, stuck, lines) }
  }

  claim every line in lines {
    if rules.stays_sheltered(line, stuck, allowed) { rules.stays_sheltered(line, cuts, allowed) }
  }

  cuts_only_lessen(stuck, cuts, lines)
  if allowed.can_keep_just_back(stuck) {
    prove every turn in 0..cuts.size { allowed.can_keep_just_back(cuts[..turn]) }
  }
}
