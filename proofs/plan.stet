// Lemmas about plans.

part of plan

pub spec fn are_sound(lines: [Estimate]) -> Bool {
  every line in lines {
    line.watts >= 0
      and line.watt_hours >= 0
      and line.night_watt_hours >= 0
      and not (line.is_on and line.is_waiting)
  }
}

pub proof fn one_more_cut(cuts: [Size], line: Size, lines: [Estimate]) {
  require line < lines.size, lines[line].is_on, not cuts.has(line)

  spec before = draw_after(cuts, lines)
  claim draw_after(cuts + [line], lines)
    == if lines[line].is_stuck_on {
      before
    } else {
      Draw {
        watts: before.watts - lines[line].watts,
        watt_hours: before.watt_hours - lines[line].watt_hours,
      }
    }

  prove every at in 0..lines.size {
    if at != line {
      stays_on(at, cuts + [line], lines) == stays_on(at, cuts, lines)
    }
  }
}

pub proof fn cuts_only_lessen(cuts: [Size], more: [Size], lines: [Estimate]) {
  require are_sound(lines)
  require every at in 0..lines.size {
    if stays_on(at, more, lines) { stays_on(at, cuts, lines) }
  }

  claim 0 <= draw_after(more, lines).watts <= draw_after(cuts, lines).watts
  claim 0 <= draw_after(more, lines).watt_hours <= draw_after(cuts, lines).watt_hours
}

pub proof fn is_ranked(ahead: Forecast, engine: EngineLedger, is_running: Bool) {
  require are_sound(ahead.lines),
    rules.is_valid(ahead.site),
    0 <= ahead.now < 1440,
    ahead.solar_watts >= 0
  claim Plan.new(ahead, engine, is_running).keep.are_ranked()

  prove ahead.needs(:essentials).unlit_watt_hours <= ahead.needs(:village).unlit_watt_hours
  prove 0 <= ahead.needs(:essentials).night_watt_hours <= ahead.needs(:village).night_watt_hours
  prove ahead.needs(:essentials).watt_hours >= 0
  prove 0 <= ahead.due(:essentials) <= ahead.due(:village)
  prove spare_watt_hours(ahead, engine) >= 0
}

pub proof fn does_no_harm(
  ahead: Forecast,
  engine: EngineLedger,
  is_running: Bool,
  cuts: [Size],
  restore: Size?,
) {
  require are_sound(ahead.lines),
    rules.is_valid(ahead.site),
    0 <= ahead.now < 1440,
    ahead.solar_watts >= 0
  require Plan.new(ahead, engine, is_running).covers(cuts, restore)
  require every line in ahead.lines { line.surge_watts >= 0 }
  require every at, line in ahead.lines {
    if line.kind == :essential and line.is_on and not stays_on(at, cuts, ahead.lines) {
      every other, each in ahead.lines {
        if each.kind != :essential and each.is_on { cuts.any(cut => cut == other) }
      }
    }
  }

  claim rules.keeps_flexible_off_fuel(cuts, restore, engine.is_ordered, ahead)
  claim rules.provides_for_essentials(cuts, restore, ahead)

  spec lines = ahead.lines
  spec generator = ahead.site.generator
  spec essentials = ahead.needs(:essentials)
  is_ranked(ahead, engine, is_running)
  cuts_only_lessen(cuts, cuts, lines)
  if generator.milliliters_per_hour > 0 {
    fuel_makes_no_more(
      ahead.spare_fuel(engine.is_ordered),
      max(ahead.fuel - generator.reserve_milliliters, 0),
      generator.milliliters_per_hour,
      generator.watts,
      forecast.horizon(ahead.site, ahead.now),
    )
  }

  prove essentials.unlit_watt_hours <= ahead.needs(:village).unlit_watt_hours
  prove ahead.due(:essentials) <= ahead.due(:village)
  prove if every at, line in lines {
    if line.kind == :essential and line.is_on { stays_on(at, cuts, lines) }
  } {
    essentials.watt_hours - essentials.unlit_watt_hours <= draw_after(cuts, lines).watt_hours
  }
}

proof fn fuel_makes_no_more(spare: Int, fuel: Int, per_hour: Int, watts: Int, horizon: Int) {
  require 0 <= spare <= fuel, per_hour > 0, watts >= 0, horizon >= 0

  spec minutes = min(spare * 60 / per_hour, horizon)
  claim 0 <= minutes * watts / 60 <= fuel * watts / per_hour

  prove 0 <= minutes and minutes * per_hour <= fuel * 60
  prove minutes * per_hour * watts <= fuel * 60 * watts
  prove minutes * watts / 60 * 60 * per_hour <= minutes * watts * per_hour
  prove minutes * watts / 60 * per_hour <= fuel * watts
}
