// Carries what's proved about circuits in switching.stet over to the daemon's terms in rules.stet.

import ./circuit { Circuit, estimates }
import ./ledger { Ledger }
import ./plan { Plan }
import ./rules
import ./site { Line, Meter }
import ./surge { Surge }
import ./switching { Limits }

// Whether the circuits are true to these lines, meters and dark times.
pub spec fn describes(circuits: [Circuit], lines: [Line], meters: [Meter], dark: [Int]) -> Bool {
  circuits.size == lines.size == meters.size == dark.size and every at, circuit in circuits {
    circuit.kind == lines[at].kind
      and circuit.dark_seconds == dark[at]
      and (circuit.state == :on) == (meters[at].state == :on)
      and (if circuit.state == :on { circuit.load.watts == meters[at].watts })
      and (if circuit.state is :ready | :worth_a_try { meters[at].state == :off })
  }
}

// Whether they're true to what's known of each line's switch, and of what it draws once it's back.
pub spec fn knows(circuits: [Circuit], lines: [Line], ledgers: [Ledger], minute: Int) -> Bool {
  circuits.size == lines.size == ledgers.size and every at, circuit in circuits {
    known = ledgers[at]
    circuit.is_stuck_on == (known.disobeyed == :cut)
      and circuit.surge_watts == known.surge_watts(lines[at], minute)
      and circuit.surge_watts >= lines[at].starting_watts
      and (if circuit.state != :on { circuit.load.watts == known.expected_watts(minute) })
      and (if circuit.state is :ready | :worth_a_try and known.disobeyed == :restore {
        known.since_order >= 30m and (circuit.state == :worth_a_try or circuit.kind == :essential)
      })
  }
}

// The plan's draw after some cuts is what the meters show, less what those cuts take away.
pub proof fn draw_is_metered(
  cuts: [Size],
  circuits: [Circuit],
  meters: [Meter],
  faulty_lines: [Size],
) {
  require circuits.size == meters.size, reports_stuck(faulty_lines, circuits)
  require every at, circuit in circuits {
    (circuit.state == :on) == (meters[at].state == :on)
      and (if circuit.state == :on { circuit.load.watts == meters[at].watts })
  }

  require rules.cuts_lit_lines(cuts, meters)
  claim plan.draw_after(cuts, estimates(circuits)).watts
    == rules.metered_watts(meters) - rules.relief_watts(cuts, meters, faulty_lines)
  decreases cuts.size

  if cuts.last() is some(last) {
    earlier = cuts[..cuts.size - 1]
    draw_is_metered(earlier, circuits, meters, faulty_lines)
    plan.one_more_cut(earlier, last, estimates(circuits))
    prove earlier + [last] == cuts
  }
}

// Rules 1, 2 and 4 follow from the order of cuts.
pub proof fn fair_cuts_keep_rules(
  cuts: [Size],
  circuits: [Circuit],
  lines: [Line],
  meters: [Meter],
  dark: [Int],
) {
  require describes(circuits, lines, meters, dark), switching.are_fair(cuts, circuits)
  claim rules.cuts_lit_lines(cuts, meters)
  claim rules.spares_essentials(cuts, lines, meters)
  claim rules.cuts_flexible_first(cuts, lines, meters)
  claim rules.cuts_least_dark_first(cuts, lines, meters, dark)
  claim rules.cuts_last_essential_first(cuts, lines, meters)
}

// Rule 5.
pub proof fn enough_cuts_end_overload(
  cuts: [Size],
  circuits: [Circuit],
  limits: Limits,
  lines: [Line],
  meters: [Meter],
  dark: [Int],
  faulty_lines: [Size],
  supply_watts: Int,
) {
  require describes(circuits, lines, meters, dark), switching.are_fair(cuts, circuits)
  require reports_stuck(faulty_lines, circuits)
  require switching.is_enough(cuts, circuits, limits), limits.most_watts() <= supply_watts
  claim rules.ends_overload(cuts, lines, meters, supply_watts)

  draw_is_metered(cuts, circuits, meters, faulty_lines)
}

// Whether the lines that are on and reported as faulty are just those that are stuck.
pub spec fn reports_stuck(faulty_lines: [Size], circuits: [Circuit]) -> Bool {
  every at, circuit in circuits {
    if circuit.state == :on { circuit.is_stuck_on == faulty_lines.has(at) }
  }
}

// Rule 9. No line takes an essential one's place, so one is cut only if the plan can't carry it.
pub proof fn forced_cuts_are_fewest(
  cuts: [Size],
  circuits: [Circuit],
  allowed: Plan,
  lines: [Line],
  meters: [Meter],
  dark: [Int],
  faulty_lines: [Size],
) {
  require describes(circuits, lines, meters, dark), reports_stuck(faulty_lines, circuits)
  require switching.are_fair(cuts, circuits)
  require allowed.lines == estimates(circuits), allowed.keep.essential.watt_hours is none
  require rules.cuts_only_as_needed(cuts, allowed)
  claim rules.cuts_fewest_essentials(
    cuts, lines, meters, faulty_lines, allowed.keep.essential.watts,
  )

  prove every turn in 0..cuts.size {
    plan.draw_after(cuts[..turn], allowed.lines).watts
      == rules.metered_watts(meters) - rules.relief_watts(cuts[..turn], meters, faulty_lines)
  } by {
    draw_is_metered(cuts[..turn], circuits, meters, faulty_lines)
  }
}

// Whether `counted` is what the meters show, or leaves out a surge that's no overload.
pub spec fn stands_for(counted: [Meter], meters: [Meter], supply_watts: Int) -> Bool {
  counted == meters
    or (counted.size == meters.size
      and (every at, meter in meters { counted[at].state == meter.state })
      and rules.metered_watts(counted) <= rules.metered_watts(meters) <= supply_watts)
}

pub proof fn surge_only_lessens(meters: [Meter], surge: Surge) {
  spec steady = ledger.steady_meters(meters, surge)

  claim steady.size == meters.size and every at, meter in meters { steady[at].state == meter.state }
  claim rules.metered_watts(steady) <= rules.metered_watts(meters)
  claim if surge.watts == 0 { steady == meters }
}

// Those rules also hold of the meters as they were read, with the surge.
pub proof fn rules_hold_for_meters(
  cuts: [Size],
  lines: [Line],
  counted: [Meter],
  meters: [Meter],
  dark: [Int],
  faulty_lines: [Size],
  supply_watts: Int,
) {
  require stands_for(counted, meters, supply_watts)
  require rules.cuts_lit_lines(cuts, counted)
  require rules.spares_essentials(cuts, lines, counted)
  require rules.cuts_flexible_first(cuts, lines, counted)
  require rules.cuts_least_dark_first(cuts, lines, counted, dark)
  require rules.cuts_last_essential_first(cuts, lines, counted)
  require rules.ends_overload(cuts, lines, counted, supply_watts)
  require rules.cuts_fewest_essentials(cuts, lines, counted, faulty_lines, supply_watts)
  claim rules.cuts_lit_lines(cuts, meters)
  claim rules.spares_essentials(cuts, lines, meters)
  claim rules.cuts_flexible_first(cuts, lines, meters)
  claim rules.cuts_least_dark_first(cuts, lines, meters, dark)
  claim rules.cuts_last_essential_first(cuts, lines, meters)
  claim rules.ends_overload(cuts, lines, meters, supply_watts)
  claim rules.cuts_fewest_essentials(cuts, lines, meters, faulty_lines, supply_watts)
}
