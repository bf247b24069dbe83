// All that a step's orders have to satisfy, by subject. The numbers are those of NOTES.md's rules.
// This is never run, and it shares no code with the planning.

import ./forecast { Forecast }
import ./ledger { EngineLedger, Ledger }
import ./plan { Plan }
import ./rationer { Orders }
import ./rules
import ./site { Reading, Site }
import ./surge { Restoration, Surge }

// What the rules make of one reading.
pub spec data Judge {
  site: Site,
  reading: Reading,
  // What's known once the reading has been taken in, and before anything is ordered.
  ledgers: [Ledger],
  engine: EngineLedger,
  since_restore: Duration,
  // The generator goes by a forecast that leaves out any surge. So do the switches, unless its stop
  // makes that surge an overload.
  for_generator: Forecast,
  for_switches: Forecast,
}

// Takes what was known at the end of the last step.
pub spec fn Judge.new(
  site: Site,
  last_ledgers: [Ledger],
  last_engine: EngineLedger,
  restored: Restoration?,
  last_since_restore: Duration,
  reading: Reading,
) -> Judge {
  engine = last_engine.after_reading(reading)
  since_restore = last_since_restore + Duration.from_seconds(reading.elapsed_seconds)
  surge = ledger.surge_in(reading, site, restored, since_restore, engine.is_ordered)
  steady = ledger.without_surge(reading, surge)
  ledgers = ledger.after_reading(last_ledgers, site, steady)
  for_generator = Forecast.new(site, steady, ledgers, engine, since_restore, surge)

  is_run = rules.needs_generator(for_generator, engine)
  is_overload = rules.metered_watts(reading.meters) > rules.supply(site, reading, is_run)
  for_switches = if surge.watts > 0 and is_overload {
    Forecast.new(site, reading, ledgers, engine.after_order(is_run), since_restore, Surge {})
  } else {
    for_generator
  }

  Judge { site, reading, ledgers, engine, since_restore, for_generator, for_switches }
}

pub spec fn Judge.dark_seconds(self) -> [Int] { @ledgers.map(each => each.dark_days.seconds()) }

// The load that a forecast allows, with the generator as these orders have it.
pub spec fn Judge.plan(self, ahead: Forecast, orders: Orders) -> Plan {
  Plan.new(ahead, @engine.after_order(orders.run_generator))
}

// Who is cut first, and what an overload calls for. These go by the meters and dark times alone.
pub spec fn Judge.accepts_cuts(self, orders: Orders) -> Bool {
  (cuts, lines, meters) = (orders.cuts, @site.lines, @reading.meters)
  rules.cuts_lit_lines(cuts, meters)
    and rules.spares_essentials(cuts, lines, meters)                       // Rule 1
    and rules.cuts_least_dark_first(cuts, lines, meters, @dark_seconds())  // Rule 2
    and rules.cuts_flexible_first(cuts, lines, meters)                     // Rule 4
    and rules.ends_overload(cuts, lines, meters, orders.available_watts)   // Rule 5
    and rules.cuts_last_essential_first(cuts, lines, meters)
    // Rule 9
    and rules.cuts_fewest_essentials(
      cuts, lines, meters, orders.faulty_lines, orders.available_watts,
    )
}

// Rules 3 and 6: a line that's restored is off and not locked out, and its surge fits. A switch
// that didn't close is tried at most every half hour.
pub spec fn Judge.accepts_restoration(self, orders: Orders) -> Bool {
  at = orders.restore else return true
  line = @site.lines.get(at) else return false
  meter = @reading.meters.get(at) else return false
  known = @ledgers.get(at) else return false
  surge_watts = known.surge_watts(line, @reading.minute_of_day)
  meter.state == :off
    and orders.cuts.is_empty()
    and @since_restore >= 30s
    and surge_watts >= line.starting_watts
    and rules.metered_watts(@reading.meters) + surge_watts <= orders.available_watts
    and if orders.faulty_lines.has(at) { known.since_order >= 30m }
}

// Lines are on as far as the plan allows, and no further.
pub spec fn Judge.accepts_rationing(self, orders: Orders) -> Bool {
  (cuts, restore) = (orders.cuts, orders.restore)
  allowed = @plan(@for_switches, orders)
  allowed.covers(cuts, restore)
    and rules.cuts_only_as_needed(cuts, allowed)
    and rules.restores_in_turn(restore, allowed)
    and (if @since_restore >= 30s and (rules.could_restore(allowed) or rules.could_try(allowed)) {
      rules.makes_a_move(cuts, restore, allowed)
    })
    // Rule 19: unless there's an overload, a line is cut only if it would be without the surge.
    and if rules.metered_watts(@reading.meters) <= orders.available_watts {
      rules.cuts_only_as_needed(cuts, @plan(@for_generator, orders))
    }
}

// The harm that rationing must never do. These follow from the plan, and are kept because they
// state the rules plainly, and would catch a mistake that the plan and the code both made.
pub spec fn Judge.finds_no_harm(self, orders: Orders) -> Bool {
  (cuts, restore, ahead) = (orders.cuts, orders.restore, @for_switches)
  allowed = @plan(ahead, orders)
  rules.provides_for_essentials(cuts, restore, orders.has_generator_failed, ahead)
    and rules.spares_village_in_plenty(cuts, ahead)
    and rules.serves_village_before_flexible(cuts, restore, ahead)                 // Rule 4
    and rules.keeps_others_off_fuel_reserve(cuts, restore, ahead)                  // Rule 7
    and rules.keeps_flexible_off_fuel(cuts, restore, orders.run_generator, ahead)  // Rule 8
    and rules.cuts_for_no_broken_switch(cuts, orders.faulty_lines, allowed)        // Rule 13
    and rules.needs_no_fuel_after_bedtime(cuts, restore, ahead)                    // Rule 15
    and rules.keeps_just_back_on(cuts, orders.available_watts, allowed)            // Rule 16
    and rules.leaves_energy_for_darker(cuts, restore, ahead, allowed)              // Rule 18
}

// The first of these settles the order. The others follow from it, and are kept for the same
// reasons.
pub spec fn Judge.accepts_generator(self, orders: Orders) -> Bool {
  (is_run, ahead) = (orders.run_generator, @for_generator)
  is_run == rules.needs_generator(ahead, @engine)
    and (if is_run { @reading.fuel_milliliters > 0 })    // Rule 7
    and rules.saves_fuel_reserve(is_run, ahead)          // Rule 7
    and rules.keeps_night_quiet(is_run, ahead, @engine)  // Rule 14
    and rules.wastes_no_fuel(is_run, ahead, @engine)
}

pub spec fn Judge.accepts_reports(self, orders: Orders) -> Bool {
  rules.reports_faults(orders.faulty_lines, @ledgers)
    and orders.has_generator_failed == @engine.has_failed
    and orders.available_watts == rules.supply(@site, @reading, orders.run_generator)
    and orders.shortfall_watt_hours == max(@for_switches.lacking_watt_hours(:village), 0)
    // Rule 11
    and rules.lists_too_large(
      orders.too_large_lines, orders.run_generator, @site, @reading, @ledgers,
    )
}
