// Carries what's proved about circuits in switching.stet over to the daemon's terms in rules.stet.

import ./rules
import ./site { Line, Meter }
import ./switching { Circuit, Limit, Limits }

// Whether the circuits are true to these lines, meters and dark times.
pub spec fn describes(circuits: [Circuit], lines: [Line], meters: [Meter], dark: [Int]) -> Bool {
  circuits.size == lines.size == meters.size == dark.size and every at, circuit in circuits {
    circuit.kind == lines[at].kind
      and circuit.dark_seconds == dark[at]
      and (circuit.state == :on) == (meters[at].state == :on)
      and (if circuit.state == :on { circuit.load.watts == meters[at].watts })
      and (if circuit.state is :ready | :worth_a_try { meters[at].state == :off })
  }
}

pub proof fn same_load(circuits: [Circuit], meters: [Meter]) {
  require circuits.size == meters.size
  require every at, circuit in circuits {
    (circuit.state == :on) == (meters[at].state == :on)
      and (if circuit.state == :on { circuit.load.watts == meters[at].watts })
  }

  claim switching.watts_after([], circuits) == rules.metered_watts(meters)

  if circuits.size > 0 {
    same_load(circuits[..circuits.size - 1], meters[..meters.size - 1])
  }
}

pub proof fn fair_cuts_keep_rules(
  cuts: [Size],
  circuits: [Circuit],
  lines: [Line],
  meters: [Meter],
  dark: [Int],
) {
  require describes(circuits, lines, meters, dark), switching.are_fair(cuts, circuits)
  claim rules.cuts_lit_lines(cuts, meters)
  claim rules.spares_essentials(cuts, lines, meters)
  claim rules.cuts_flexible_first(cuts, lines, meters)
  claim rules.cuts_least_dark_first(cuts, lines, meters, dark)
  claim rules.cuts_last_essential_first(cuts, lines, meters)
}

pub proof fn enough_cuts_end_overload(
  cuts: [Size],
  circuits: [Circuit],
  limits: Limits,
  lines: [Line],
  meters: [Meter],
  dark: [Int],
  supply_watts: Int,
) {
  require describes(circuits, lines, meters, dark), switching.are_fair(cuts, circuits)
  require switching.is_enough(cuts, circuits, limits), limits.most_watts() <= supply_watts
  claim rules.ends_overload(cuts, lines, meters, supply_watts)
}

// Whether the lines that are on and reported as faulty are just those that are stuck.
pub spec fn reports_stuck(faulty_lines: [Size], circuits: [Circuit]) -> Bool {
  every at, circuit in circuits {
    if circuit.state == :on { circuit.is_stuck_on == faulty_lines.has(at) }
  }
}

pub proof fn forced_cuts_are_fewest(
  cuts: [Size],
  circuits: [Circuit],
  limit: Limit,
  lines: [Line],
  meters: [Meter],
  dark: [Int],
  faulty_lines: [Size],
) {
  require describes(circuits, lines, meters, dark), reports_stuck(faulty_lines, circuits)
  require switching.are_fair(cuts, circuits)
  require switching.is_forced(cuts, circuits, limit), limit.watt_hours is none
  claim rules.cuts_fewest_essentials(cuts, lines, meters, faulty_lines, limit.watts)
  claim rules.cuts_essentials_only_on_overload(cuts, lines, meters, limit.watts)
}
