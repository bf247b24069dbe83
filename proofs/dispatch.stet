// Why `should_run` orders the generator just when `rules.needs_generator` calls for it. Each lemma
// matches some of its questions with their namesakes in forecast.stet.

part of dispatch

proof fn help_is_forecast(outlook: Outlook, group: Group, is_ordered: Bool, ahead: Forecast) {
  require outlook.is_of(ahead)
  claim would_help(outlook, group, is_ordered, ahead.surge, ahead.is_settled)
    == ahead.wants_generator(group, is_ordered)

  outlook.terms_are_forecast(ahead)
  lacks_are_forecast(outlook, group, ahead)
  keeping_is_forecast(outlook, ahead)
  overtaking_is_forecast(outlook, ahead)
  home_back_is_forecast(outlook, ahead.is_in_time(), ahead)
  prove brings_essential_back(outlook, ahead.is_in_time()) == ahead.brings_essential_back()
  prove has_line_to_power(outlook, group, ahead.is_in_time()) == ahead.has_line_to_power(group)
}

proof fn lacks_are_forecast(outlook: Outlook, group: Group, ahead: Forecast) {
  require outlook.is_of(ahead)
  claim carries_surge(outlook, group, ahead.surge) == ahead.carries_surge(group)
  claim needs_boost(outlook, group) == ahead.needs_boost(group)
  claim awaits_cuts(outlook, group) == ahead.awaits_cuts(group)
  claim could_start_in_time(outlook, ahead.is_settled) == ahead.is_in_time()

  outlook.terms_are_forecast(ahead)
  prove outlook.circuits.any(line => line.is_stuck_on) == ahead.lines.any(line => line.is_stuck_on)
}

proof fn homes_are_forecast(outlook: Outlook, ahead: Forecast) {
  require outlook.is_of(ahead)
  claim has_energy_for_lit_homes(outlook) == ahead.has_energy_for_lit_homes()
  claim outlook.circuits.any(home => home.is_cuttable_home())
    == ahead.lines.any(line => line.is_lit_home() and not line.is_stuck_on)
  claim outlook.circuits.any(home => home.is_lit_home())
    == ahead.lines.any(line => line.is_lit_home())
}

proof fn keeping_is_forecast(outlook: Outlook, ahead: Forecast) {
  require outlook.is_of(ahead)
  claim keeps_essential_on(outlook) == ahead.keeps_essential_on()
  claim keeps_home_on(outlook, ahead.is_in_time()) == ahead.keeps_home_on()

  outlook.terms_are_forecast(ahead)
  homes_are_forecast(outlook, ahead)
  spec spare = spare_watts(outlook, :village)
  prove outlook.circuits.any(
    line => line.is_dark_essential()
      and (ahead.is_in_time() or line.state == :resting)
      and makes_up(outlook, line.surge_watts, spare)
  ) == ahead.is_home_in_the_way()
}

proof fn overtaking_is_forecast(outlook: Outlook, ahead: Forecast) {
  spec held = outlook.lit_watts(:essentials)

  require outlook.is_of(ahead)

  claim held + overtaking_watts(outlook, ahead.is_in_time()) == ahead.watts_at_start()

  outlook.terms_are_forecast(ahead)
  homes_are_forecast(outlook, ahead)
  prove every at, line in outlook.circuits {
    (line.is_dark_essential()
        and (line.state == :resting or could_start(outlook, line, held, outlook.supply.charge, 0)))
      == (ahead.lines[at].is_dark_essential()
        and (not ahead.lines[at].is_ready
          or ahead.could_start(ahead.lines[at], held, ahead.charge, 0)))
  }
}

proof fn home_back_is_forecast(outlook: Outlook, is_in_time: Bool, ahead: Forecast) {
  require outlook.is_of(ahead), is_in_time == ahead.is_in_time()
  claim brings_home_back(outlook, is_in_time) == ahead.brings_home_back()

  spec circuits = outlook.circuits
  spec most_spare = outlook.instant_watts(:village) - outlook.lit_watts(:essentials)
  outlook.terms_are_forecast(ahead)
  any_fits(contenders(circuits), Budgets.new(outlook), circuits, ahead, most_spare, is_in_time)
  prove circuits.any(line => line.is_dark_essential() and line.is_within_reach)
    == ahead.lines.any(line => line.is_dark_essential() and line.is_within_reach)
}

// Whether a budget gives neighborhoods the spare fuel's energy, and this much generator power.
spec fn is_fueled(budget: Budget, ahead: Forecast, output: Int) -> Bool {
  budget.keep.ordinary.watts == ahead.instant_watts(:village) + output
    and budget.restore.ordinary.watts == ahead.lasting_watts(:village) + output
    and budget.restore.ordinary.watt_hours is some(most)
    and most == ahead.unfueled_watt_hours() + ahead.fuel_watt_hours(ahead.lost_minutes())
    and budget.debts.listed()
      == plan.debts(ahead, ahead.unfueled_watt_hours() + ahead.fuel_watt_hours(0))
}

spec fn are_fueled(budgets: Budgets, ahead: Forecast) -> Bool {
  is_fueled(budgets.with_power, ahead, ahead.site.generator.watts)
    and is_fueled(budgets.without_power, ahead, 0)
}

proof fn any_fits(
  homes: [Contender],
  budgets: Budgets,
  circuits: [Circuit],
  ahead: Forecast,
  most_spare: Int,
  is_in_time: Bool,
) {
  spec lit = firm_load(circuits)
  spec everyone = village_load(circuits)

  require are_fueled(budgets, ahead), circuits.size <= max_lines, estimates(circuits) == ahead.lines
  require is_in_time == ahead.is_in_time()
  require every home in homes { home.is_of(circuits) }
  require every circuit in circuits {
    if circuit.is_dark_home() {
      any home in homes { home.home == circuit }
    }
  }

  claim homes.any(home => home.gains(budgets, lit, is_in_time))
    == ahead.lines.any(home => ahead.gains(home))
  claim homes.any(
    home => home.fits(budgets.without_power) and not home.gains(budgets, lit, is_in_time)
  ) == ahead.lines.any(home => ahead.could_light(home, 0) and not ahead.gains(home))
  claim homes.any(
    home => home.home.surge_watts > most_spare and home.fits_last(budgets.with_power, everyone)
  ) == ahead.lines.any(home => home.surge_watts > most_spare and ahead.could_light_last(home))

  prove every home in homes {
    line = home.home.estimate()
    home.fits(budgets.without_power) == ahead.could_light(line, 0)
      and home.gains(budgets, lit, is_in_time) == ahead.gains(line)
      and home.fits_last(budgets.with_power, everyone) == ahead.could_light_last(line)
  } by {
    fits_is_could_light(home, budgets, circuits, ahead)
  }

  prove every home in homes { ahead.lines.has(home.home.estimate()) }
  prove every line in ahead.lines {
    if line.is_dark_home() {
      any home in homes { home.home.estimate() == line }
    }
  }
}

proof fn fits_is_could_light(
  home: Contender,
  budgets: Budgets,
  circuits: [Circuit],
  ahead: Forecast,
) {
  spec line = home.home.estimate()

  require are_fueled(budgets, ahead), circuits.size <= max_lines, estimates(circuits) == ahead.lines
  require home.is_of(circuits)

  claim home.fits(budgets.without_power) == ahead.could_light(line, 0)
  claim home.gains(budgets, firm_load(circuits), ahead.is_in_time()) == ahead.gains(line)
  claim home.fits_last(budgets.with_power, village_load(circuits)) == ahead.could_light_last(line)
}

spec fn firm_draw(circuits: [Circuit]) -> Draw {
  Draw {
    watts: circuits.sum(circuit => if circuit.is_firm() { circuit.load.watts } else { 0 }),
    watt_hours: circuits.sum(circuit => if circuit.is_firm() {
      circuit.load.watt_hours
    } else {
      0
    }),
  }
}

// What some of the site's lines would draw beside a dark neighborhood.
spec fn staying_draw(home: Estimate, circuits: [Circuit], lines: [Estimate]) -> Draw {
  Draw {
    watts: circuits.sum(each => if plan.stays_beside(home, each.estimate(), lines) {
      each.load.watts
    } else {
      0
    }),
    watt_hours: circuits.sum(each => if plan.stays_beside(home, each.estimate(), lines) {
      each.load.watt_hours
    } else {
      0
    }),
  }
}

// One pass in order of `place_key` finds the load beside each dark neighborhood.
proof fn stays_if_earlier(circuits: [Circuit], queue: [Circuit], at: Int, shelter: Int?) {
  require is_permutation(circuits, queue), 0 <= at < queue.size, queue[at].is_dark_home()
  require every earlier in queue[..at] {
    place_key(earlier, shelter) <= place_key(queue[at], shelter)
  }

  require every later in queue[at..] { place_key(queue[at], shelter) <= place_key(later, shelter) }
  require every each in circuits {
    is_sheltered(each, shelter) == plan.is_sheltered(each.estimate(), estimates(circuits))
  }

  claim firm_draw(queue[..at]) == plan.draw_beside(queue[at].estimate(), estimates(circuits))

  spec home = queue[at].estimate()
  spec lines = estimates(circuits)
  prove every each in queue {
    is_sheltered(each, shelter) == plan.is_sheltered(each.estimate(), lines)
  }

  prove every each in queue[..at] {
    plan.stays_beside(home, each.estimate(), lines) == each.is_firm()
  }

  prove every each in queue[at..] { not plan.stays_beside(home, each.estimate(), lines) }
  prove plan.draw_beside(home, lines) == staying_draw(home, circuits, lines)
  prove staying_draw(home, circuits, lines) == staying_draw(home, queue, lines)
  prove staying_draw(home, queue[..at], lines) == firm_draw(queue[..at])
  prove staying_draw(home, queue[at..], lines) == Draw { watts: 0, watt_hours: 0 }
  prove queue == queue[..at] + queue[at..]
}
