// Why the judge accepts what `step` orders.

part of rationer

// Whether the judge knows what the rationer does, once the generator has been ordered.
spec fn Rationer.agrees_with(self, judge: Judge) -> Bool {
  identical(judge.site, @site)
    and judge.ledgers == @ledgers()
    and judge.since_restore == @since_restore
    and @engine.ledger() == judge.engine.after_order(@engine.is_ordered)
    and judge.reading.meters.size == @site.lines.size
    and every at, known in judge.ledgers {
      (if known.disobeyed == :cut { judge.reading.meters[at].state == :on })
        and (if known.disobeyed == :restore { judge.reading.meters[at].state == :off })
    }
}

// Whether a forecast is of the judge's site and reading.
spec fn is_of_reading(ahead: Forecast, judge: Judge) -> Bool {
  identical(ahead.site, judge.site)
    and ahead.now == judge.reading.minute_of_day
    and ahead.charge == judge.reading.charge_watt_hours
    and ahead.solar_watts == judge.reading.solar_watts
    and ahead.fuel == judge.reading.fuel_milliliters
    and ahead.is_generator_running == judge.reading.is_generator_running
}

proof fn generator_is_accepted(orders: Orders, judge: Judge) {
  require plan.are_sound(judge.for_generator.lines), is_of_reading(judge.for_generator, judge)
  require rules.is_valid(judge.site), judge.reading.minute_of_day < 1440
  require orders.run_generator == rules.needs_generator(judge.for_generator, judge.engine)
  claim judge.accepts_generator(orders)

  // Both rules follow from `rules.needs_generator`.
  plan.night_is_quiet(judge.for_generator, judge.engine)
  plan.runs_for_someone(judge.for_generator, judge.engine)
}

// `outlook` is the one that the switches went by.
proof fn Rationer.switching_is_accepted(self, orders: Orders, outlook: Outlook, judge: Judge) {
  spec ahead = judge.for_switches
  spec circuits = outlook.circuits
  spec meters = judge.reading.meters
  spec counted = ledger.steady_meters(meters, ahead.surge)
  spec is_overload =
    rules.metered_watts(meters) > rules.supply(@site, judge.reading, @engine.is_ordered)

  require @agrees_with(judge), outlook.is_of(ahead), is_of_reading(ahead, judge)
  require bridge.describes(circuits, @site.lines, counted, judge.dark_seconds())
  require bridge.knows(circuits, @site.lines, judge.ledgers, ahead.now)
  require if is_overload { ahead.surge.watts == 0 } else { identical(ahead, judge.for_generator) }
  require ahead.surge.watts == 0 or judge.since_restore < 30s
  require orders == @orders(outlook, judge.reading, MinuteOfDay(ahead.now))

  claim judge.accepts_reports(orders)
  claim judge.accepts_rationing(orders)
  claim judge.accepts_restoration(orders)
  claim judge.accepts_cuts(orders)
  claim judge.finds_no_harm(orders)

  spec lines = @site.lines
  spec dark = judge.dark_seconds()
  spec engine = @engine.ledger()
  spec allowed = Plan.new(ahead, engine)
  spec budget = outlook.budget(@engine)
  outlook.terms_are_forecast(ahead)
  outlook.budget_is_plan(ahead, @engine)
  plan.is_ranked(ahead, engine)

  bridge.surge_only_lessens(meters, ahead.surge)
  bridge.draw_is_metered([], circuits, counted, orders.faulty_lines)

  // The rules about cuts follow from the order that switching.stet is proved to keep.
  bridge.fair_cuts_keep_rules(orders.cuts, circuits, lines, counted, dark)
  bridge.enough_cuts_end_overload(
    orders.cuts, circuits, budget.keep, lines, counted, dark, orders.faulty_lines,
    orders.available_watts,
  )

  bridge.forced_cuts_are_fewest(
    orders.cuts, circuits, allowed, lines, counted, dark, orders.faulty_lines,
  )
  bridge.rules_hold_for_meters(
    orders.cuts, lines, counted, meters, dark, orders.faulty_lines, orders.available_watts,
  )

  // Orders that are within the plan do no harm.
  plan.darker_is_provided_for(ahead, engine, orders.cuts, orders.restore)
  plan.does_no_harm(ahead, engine, orders.cuts, orders.restore)
  plan.flexible_comes_last(ahead, engine, orders.cuts, orders.restore)
  plan.plenty_is_kept(ahead, engine, orders.cuts)
  plan.broken_switch_is_never_due(orders.cuts, orders.faulty_lines, allowed)
  plan.just_back_is_kept(orders.cuts, orders.available_watts, allowed)
}
