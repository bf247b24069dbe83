// Why the generator runs. `should_run` asks whether the essential lines, and then the whole
// village, have a use for its charge or its power. The rest of this file answers that, from the top
// down.

part proofs/dispatch

import ./circuit { Circuit, Load, estimates, rotation_lead_seconds }
import ./engine { Engine, shortest_run_minutes }
import ./forecast { Estimate, Forecast }
import ./outlook { Backing, Outlook }
import ./plan { Draw }
import ./rules
import ./site { Group, WattHours, Watts, max_lines, most_watts }
import ./supply { Amount }
import ./surge { Surge }
import ./switching { Budget }

// A battery may never quite reach its stated capacity, so a charging run takes it as full once it
// has room for less than this much of the generator's output.
const least_room_minutes = 5

// How long the generator may run before the line that it was started for is back: that line's rest,
// a few readings, and the fuel gauge's rounding. With a full battery, that fuel is lost.
const lead_minutes = 10

// The outlook leaves out `surge`. `is_settled` says that a line may be restored at this step.
pub fn should_run(outlook: Outlook, engine: Engine, surge: Surge, is_settled: Bool) -> Bool {
  claim every ahead: Forecast {
    if outlook.is_of(ahead) and surge == ahead.surge and is_settled == ahead.is_settled {
      result == rules.needs_generator(ahead, engine.ledger())
    }
  } by {
    help_is_forecast(outlook, :essentials, engine.is_ordered, ahead)
    help_is_forecast(outlook, :village, engine.is_ordered, ahead)
  }

  (generator, fuel) = (outlook.supply.generator, outlook.supply.fuel)
  if generator.watts == 0 or fuel == 0 or engine.is_resting() { return false }
  if outlook.need(:essentials).has_lines
      and would_help(outlook, :essentials, engine.is_ordered, surge, is_settled) {
    return true
  }

  if engine.spare_fuel(generator, fuel) == 0 { return false }
  engine.is_run_short()
    or (not engine.is_too_late_for_homes(outlook.until_bedtime())
      and would_help(outlook, :village, engine.is_ordered, surge, is_settled))
}

// A surge doesn't start it, but stopping it in the middle of one would cut lines.
fn would_help(
  outlook: Outlook,
  group: Group,
  is_ordered: Bool,
  surge: Surge,
  is_settled: Bool,
) -> Bool {
  needs_charge(outlook, group, is_ordered)
    or (is_ordered and carries_surge(outlook, group, surge))
    or needs_power(outlook, group, is_ordered, is_settled)
}

// It's started as soon as a shortage is foreseen, so that there's still charge to ration if it
// fails. Once it's running, it makes a quarter of an hour's extra, so that it isn't soon needed
// again.
fn needs_charge(outlook: Outlook, group: Group, is_ordered: Bool) -> Bool {
  output = Int(outlook.supply.generator.watts)
  room = Int(outlook.capacity_watt_hours) - outlook.supply.charge
  lacking = outlook.lacking_watt_hours(group)
  if is_ordered {
    room * 60 >= output * least_room_minutes and -lacking * 4 < output
  } else {
    room * 60 >= output * shortest_run_minutes and lacking > 0
  }
}

// Whether the surge takes a group's lines over what the panels and the inverter can give, while one
// of its least important kind is on.
fn carries_surge(outlook: Outlook, group: Group, surge: Surge) -> Bool {
  surge.watts > 0
    and outlook.circuits.get(surge.line) is some(surging)
    and (surging.is_in(group) or surging.is_stuck_on)
    and surge.watts > outlook.supply.instant_on(outlook.supply.charge) - outlook.lit_watts(group)
    and outlook.circuits.any(line => line.is_on() and line.kind == group.last_kind())
}

// A lack of power isn't enough, since the line that lacks it may stay dark all the same, or be
// about to get it another way. Some line has to be the better for the run.
fn needs_power(outlook: Outlook, group: Group, is_ordered: Bool, is_settled: Bool) -> Bool {
  if outlook.need(group).watts <= outlook.lasting_watts(group) and not needs_boost(outlook, group) {
    return false
  }

  // It can't start in time to prevent cuts, and the reading after them shows whether it could bring
  // those lines back.
  if not is_ordered and not outlook.supply.is_generator_running and awaits_cuts(outlook, group) {
    return false
  }

  has_line_to_power(outlook, group, could_start_in_time(outlook, is_settled))
}

// The power that's left without the generator, beside a group's lines and any that are stuck on.
fn spare_watts(outlook: Outlook, group: Group) -> Amount {
  outlook.instant_watts(group) - outlook.lit_watts(group)
}

// Whether the generator makes the difference to drawing this much more, with so much to spare.
fn makes_up(outlook: Outlook, added_watts: Int, spare: Amount) -> Bool {
  proved require 0 <= added_watts <= 2 * most_watts

  0 < added_watts - spare <= outlook.supply.generator.watts
}

// Whether it makes the difference to keeping on or starting one of a group's lines, beside all the
// others.
fn needs_boost(outlook: Outlook, group: Group) -> Bool {
  spare = spare_watts(outlook, group)
  outlook.circuits.any(line => line.is_in(group) and makes_up(outlook, line.added_watts(), spare))
}

// Whether a group draws more than there is, and no switch is stuck, so cuts are about to end that.
fn awaits_cuts(outlook: Outlook, group: Group) -> Bool {
  spare_watts(outlook, group) < 0 and not outlook.circuits.any(line => line.is_stuck_on)
}

// Whether the generator could be running before the next line is brought back. Ordering it cuts any
// mill first. This is the `is_in_time` of the functions below.
fn could_start_in_time(outlook: Outlook, is_settled: Bool) -> Bool {
  outlook.supply.is_generator_running
    or not is_settled
    or outlook.circuits.any(line => line.is_on() and not line.is_firm())
}

// Whether its power would keep on a line that would be cut, or let one come back that couldn't
// without it.
fn has_line_to_power(outlook: Outlook, group: Group, is_in_time: Bool) -> Bool {
  match group {
    :essentials => keeps_essential_on(outlook) or brings_essential_back(outlook, is_in_time)
    :village => keeps_home_on(outlook, is_in_time) or brings_home_back(outlook, is_in_time)
  }
}

// Whether it would keep on an essential line that would be cut, now or within half an hour.
fn keeps_essential_on(outlook: Outlook) -> Bool {
  outlook.circuits.any(line => line.is_on() and line.kind == :essential)
    and (own_watts(outlook.circuits, :essentials) > outlook.lasting_watts(:essentials)
      or makes_up(outlook, 0, spare_watts(outlook, :essentials)))
}

// Whether it would let an essential line come back that can't now, after those before it that can.
// It can charge an empty battery for that line, too.
fn brings_essential_back(outlook: Outlook, is_in_time: Bool) -> Bool {
  claim every ahead: Forecast {
    if outlook.is_of(ahead)
        and outlook.lit_watts(:essentials) + overtaking_watts(outlook, is_in_time)
          == ahead.watts_at_start() {
      result == ahead.brings_essential_back()
    }
  }

  full = max(outlook.supply.charge, outlook.capacity_watt_hours)
  lit = outlook.lit_watts(:essentials)
  least_watts = lit + overtaking_watts(outlook, is_in_time)
  var watts: Int = lit
  for at, line in outlook.circuits {
    invariant lit <= watts <= lit + at * most_watts
    invariant every ahead: Forecast {
      if outlook.is_of(ahead) and least_watts == ahead.watts_at_start() {
        watts == ahead.watts_before(at)
          and every before in 0..at { not ahead.needs_generator_to_start(before) }
      }
    }

    if not line.is_dark_essential() { continue }
    if could_start(outlook, line, watts, outlook.supply.charge, 0) {
      watts += line.load.watts
    } else if not could_start(outlook, line, lit, outlook.supply.charge, 0)
        and could_start(
          outlook,
          line,
          max(watts, least_watts),
          full,
          outlook.supply.generator.watts,
        ) {
      return true
    }
  }

  false
}

// Whether an essential line could come back beside `watts`, with this charge and generator power.
fn could_start(
  outlook: Outlook,
  line: Circuit,
  watts: Amount,
  charge: WattHours,
  output: Watts,
) -> Bool {
  watts + line.surge_watts <= outlook.supply.instant_on(charge) + output
    and watts + line.load.watts <= outlook.lasting_on(charge) + output
}

// The draw of the essential line that's restored at this step, before a start could help another.
fn overtaking_watts(outlook: Outlook, is_in_time: Bool) -> Int {
  claim 0 <= result <= most_watts

  held = outlook.lit_watts(:essentials)
  next = outlook.circuits.first_where(
    line => line.is_dark_essential()
      and (line.state == :resting or could_start(outlook, line, held, outlook.supply.charge, 0))
  ) else return 0

  are_cuts_due = outlook.circuits.any(home => home.is_cuttable_home())
    and (spare_watts(outlook, :village) < 0 or not has_energy_for_lit_homes(outlook))
  is_restored = next.state == :ready
    and could_start(outlook, next, outlook.lit_watts(:village), outlook.supply.charge, 0)
    and not (are_cuts_due or is_in_time)
  if is_restored { next.load.watts } else { 0 }
}

// Whether it would keep on a neighborhood that would be cut: now, within half an hour, or to make
// room for an essential line.
fn keeps_home_on(outlook: Outlook, is_in_time: Bool) -> Bool {
  circuits = outlook.circuits

  // One that's stuck stays on anyway, and is only helped through an overload.
  if not circuits.any(home => home.is_cuttable_home()) {
    return circuits.any(home => home.is_lit_home())
      and makes_up(
        outlook,
        0,
        outlook.supply.instant_on(outlook.supply.charge) - outlook.lit_watts(:village),
      )
  }

  // A start can't prevent cuts that are due now, and the reading after them shows who is left.
  spare = spare_watts(outlook, :village)
  if spare < 0 { return outlook.supply.is_generator_running }
  if not outlook.supply.is_generator_running and not has_energy_for_lit_homes(outlook) {
    return false
  }

  // At night, the free charge doesn't run out if it's enough for them until morning.
  is_draining = own_watts(circuits, :village) > outlook.lasting_watts(:village)
    and (outlook.is_day() or firm_load(circuits).watt_hours > outlook.ordinary_watt_hours(0))
  is_draining
    or circuits.any(
      line => line.is_dark_essential()
        and (is_in_time or line.state == :resting)
        and makes_up(outlook, line.surge_watts, spare)
    )
}

// Whether the spare fuel has the energy for all the neighborhoods that are on.
fn has_energy_for_lit_homes(outlook: Outlook) -> Bool {
  claim every ahead: Forecast {
    if outlook.is_of(ahead) { result == ahead.has_energy_for_lit_homes() }
  }

  from_fuel = outlook.fuel_watt_hours(lost_minutes: 0)
  left = outlook.ordinary_watt_hours(from_fuel) - firm_load(outlook.circuits).watt_hours
  debts = outlook.debts(from_fuel)
  outlook.circuits.all(
    home => not home.is_cuttable_home() or debts.owed_by(home.dark_seconds) <= left
  )
}

// Whether it would let a neighborhood come back that couldn't without it, or spare the lines whose
// places that one would take.
fn brings_home_back(outlook: Outlook, is_in_time: Bool) -> Bool {
  circuits = outlook.circuits
  budgets = Budgets.new(outlook)
  homes = contenders(circuits)
  lit = firm_load(circuits)
  if outlook.supply.is_generator_running {
    return homes.any(home => home.gains(budgets, lit, is_in_time))
  }

  // A line that's back before it has started may take the room that was counted on, or free some.
  is_anyone_first = circuits.any(line => line.is_dark_essential() and line.is_within_reach)
    or homes.any(
      home => home.fits(budgets.without_power) and not home.gains(budgets, lit, is_in_time)
    )
  if not is_anyone_first {
    return homes.any(home => home.gains(budgets, lit, is_in_time))
  }

  everyone = village_load(circuits)
  most_spare = outlook.instant_watts(:village) - outlook.lit_watts(:essentials)
  homes.any(
    home => home.home.surge_watts > most_spare and home.fits_last(budgets.with_power, everyone)
  )
}

// The budgets that a dark neighborhood would come back on, with the generator's power and without
// it. Both have the spare fuel's energy, less what's lost before that neighborhood is back.
data Budgets { with_power: Budget, without_power: Budget }

fn Budgets.new(outlook: Outlook) -> Budgets {
  lost_minutes = if outlook.supply.is_generator_running { 0 } else { lead_minutes }
  backing = Backing {
    is_ordered: true,
    watts: 0,
    watt_hours: outlook.fuel_watt_hours(lost_minutes),
  }

  // These are the debts that the plan will have, with all the spare fuel, since more energy can
  // make a darker neighborhood worth waiting for.
  debts = outlook.debts(outlook.fuel_watt_hours(lost_minutes: 0))
  Budgets {
    with_power: outlook.budget_with(debts, Backing {
      ..backing,
      watts: outlook.supply.generator.watts,
    }),
    without_power: outlook.budget_with(debts, backing),
  }
}

// A dark neighborhood, and the load that would stay on if it took every place that it may.
type Contender { home: Circuit, beside: Load }
  claim @beside.is_within(max_lines)

fn Contender.fits(self, budget: Budget) -> Bool { budget.has_room(@home, @beside) }

// Whether it could be the last to come back. Its own load is in the village's, if it's within
// reach.
fn Contender.fits_last(self, budget: Budget, village: Load) -> Bool {
  proved require village.is_within(max_lines)

  @home.is_within_reach and budget.has_room(@home, village.minus(@home.load))
}

// Whether it needs the generator's power to come back, or to do so beside the `lit` load, in
// nobody's place. Once it has had its rest, it may take that place before a start.
fn Contender.gains(self, budgets: Budgets, lit: Load, is_in_time: Bool) -> Bool {
  proved require lit.is_within(max_lines)

  if not @fits(budgets.without_power) { return @fits(budgets.with_power) }
  (is_in_time or @home.state == :resting)
    and budgets.with_power.has_room(@home, lit)
    and not budgets.without_power.has_room(@home, lit)
}

spec fn Contender.is_of(self, circuits: [Circuit]) -> Bool {
  circuits.has(@home)
    and @home.is_dark_home()
    and @beside.draw() == plan.draw_beside(@home.estimate(), estimates(circuits))
}

// The least dark time of any neighborhood that's just back. One with more can't be cut before it.
fn shelter_seconds(circuits: [Circuit]) -> Int? {
  claim every circuit in circuits {
    is_sheltered(circuit, result) == plan.is_sheltered(circuit.estimate(), estimates(circuits))
  }

  circuits.filter(circuit => circuit.is_just_back).map(circuit => circuit.dark_seconds).min()
}

fn is_sheltered(circuit: Circuit, shelter: Int?) -> Bool {
  circuit.is_just_back
    or (circuit.kind == :ordinary and shelter is some(seconds) and circuit.dark_seconds > seconds)
}

// Sorts the lines so that a dark neighborhood comes after just those lit ones that won't make way
// for it. The darkest come first. A dark line's time is less the lead that it needs to take a
// place, and a line that never makes way counts as the darkest of all. On a tie the dark line comes
// first, since exactly that lead is enough.
fn place_key(circuit: Circuit, shelter: Int?) -> (Int, Bool) {
  seconds = if not circuit.is_on() {
    circuit.dark_seconds - rotation_lead_seconds
  } else if circuit.is_held() or is_sheltered(circuit, shelter) {
    Int.max_value()
  } else {
    circuit.dark_seconds
  }

  (-seconds, circuit.is_on())
}

// Returns every dark neighborhood. Sorting saves a pass over the lit lines for each one.
fn contenders(circuits: [Circuit]) -> List<Contender> {
  proved require circuits.size <= max_lines
  claim every contender in result { contender.is_of(circuits) }
  claim every circuit in circuits {
    if circuit.is_dark_home() {
      any contender in result { contender.home == circuit }
    }
  }

  shelter = shelter_seconds(circuits)
  queue = circuits.sorted_by(circuit => place_key(circuit, shelter))
  var found = List<Contender>(), load = Load {}
  for at, circuit in queue {
    invariant load.is_within(at)
    invariant load.draw() == firm_draw(queue[..at])
    invariant every each in queue[..at] {
      if each.is_dark_home() {
        any contender in found { contender.home == each }
      }
    }

    if circuit.is_dark_home() {
      proof stays_if_earlier(circuits, queue, at, shelter)
      found.push(Contender { home: circuit, beside: load })
    }

    if circuit.is_firm() { load = load.plus(circuit.load) }
  }

  found
}

// The power that's drawn now by a group's own lines.
fn own_watts(circuits: [Circuit], group: Group) -> Int {
  proved require circuits.size <= max_lines
  claim result == forecast.own_watts(estimates(circuits), group)

  circuits.sum(line => if line.is_on() and line.is_in(group) { line.load.watts } else { 0 })
}

// The load of the lines that would stay on if the generator were ordered.
fn firm_load(circuits: [Circuit]) -> Load {
  proved require circuits.size <= max_lines
  claim result.is_within(max_lines)
  claim result.draw() == forecast.firm_draw(estimates(circuits))

  Load {
    watts: circuits.sum(each => if each.is_firm() { each.load.watts } else { 0 }),
    watt_hours: circuits.sum(each => if each.is_firm() { each.load.watt_hours } else { 0 }),
  }
}

// Whether it's firm, or is an essential or ordinary line that could be started.
fn could_be_on(circuit: Circuit) -> Bool {
  circuit.is_firm() or (circuit.is_in(:village) and circuit.is_within_reach)
}

// The load once all those lines were on.
fn village_load(circuits: [Circuit]) -> Load {
  proved require circuits.size <= max_lines
  claim result.is_within(max_lines)
  claim result.draw() == forecast.village_draw(estimates(circuits))

  Load {
    watts: circuits.sum(each => if could_be_on(each) { each.load.watts } else { 0 }),
    watt_hours: circuits.sum(each => if could_be_on(each) { each.load.watt_hours } else { 0 }),
  }
}
