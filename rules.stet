// The rules that every step's orders keep, in terms of what the daemon gave and what it got back.
// They share no code with the planning that they judge.

import ./ledger { Ledger }
import ./site { Kind, Line, Meter, Reading, Site }

pub spec fn has_distinct_ids(lines: [Line]) -> Bool {
  every at, line in lines {
    every earlier in 0..at { lines[earlier].id != line.id }
  }
}

// The sites that have to be accepted.
pub spec fn is_valid(site: Site) -> Bool {
  site.lines.size <= 1_000_000
    and has_distinct_ids(site.lines)
    and site.battery.reserve_watt_hours <= site.battery.capacity_watt_hours
    and (site.generator.watts == 0 or site.generator.milliliters_per_hour > 0)
    and site.morning_minute < site.evening_minute < 1440
}

spec fn is_lit(line: Int, kind: Kind, lines: [Line], meters: [Meter]) -> Bool {
  0 <= line < lines.size
    and line < meters.size
    and lines[line].kind == kind
    and meters[line].state == :on
}

// Only lines that are on are cut, and none of them twice.
pub spec fn cuts_lit_lines(cuts: [Size], meters: [Meter]) -> Bool {
  every turn, line in cuts {
    line < meters.size and meters[line].state == :on and not cuts[..turn].has(line)
  }
}

// An essential line is cut only if the meters show every ordinary line off.
pub spec fn spares_essentials(cuts: [Size], lines: [Line], meters: [Meter]) -> Bool {
  every line in cuts {
    if is_lit(line, :essential, lines, meters) {
      every other in 0..lines.size { not is_lit(other, :ordinary, lines, meters) }
    }
  }
}

// No other kind of line is cut until every flexible line has been.
pub spec fn cuts_flexible_first(cuts: [Size], lines: [Line], meters: [Meter]) -> Bool {
  every turn, line in cuts {
    every other in 0..lines.size {
      if is_lit(other, :flexible, lines, meters) and not is_lit(line, :flexible, lines, meters) {
        cuts[..turn].has(other)
      }
    }
  }
}

// No ordinary line is cut until every one that has been dark for less time has been.
pub spec fn cuts_least_dark_first(
  cuts: [Size],
  lines: [Line],
  meters: [Meter],
  dark: [Int],
) -> Bool {
  dark.size == lines.size and every turn, line in cuts {
    every other in 0..lines.size {
      if is_lit(line, :ordinary, lines, meters)
          and is_lit(other, :ordinary, lines, meters)
          and dark[other] < dark[line] {
        cuts[..turn].has(other)
      }
    }
  }
}

pub spec fn supply(site: Site, reading: Reading, run_generator: Bool) -> Int {
  reading.solar_watts
    + (if reading.charge_watt_hours > 0 { site.battery.max_watts } else { 0 })
    + (if reading.is_generator_running and run_generator { site.generator.watts } else { 0 })
}

pub spec fn metered_watts(meters: [Meter]) -> Int {
  meters.sum(meter => if meter.state == :on { meter.watts } else { 0 })
}

// An essential line is cut only if the village is drawing more than can be supplied.
pub spec fn cuts_essentials_only_on_overload(
  cuts: [Size],
  lines: [Line],
  meters: [Meter],
  supply_watts: Int,
) -> Bool {
  metered_watts(meters) > supply_watts
    or every line in cuts { not is_lit(line, :essential, lines, meters) }
}

// A line is reported just when its switch hasn't done as it was told.
pub spec fn reports_faults(faulty_lines: [Size], ledgers: [Ledger]) -> Bool {
  (every line in faulty_lines { line < ledgers.size })
    and every line, each in ledgers { faulty_lines.has(line) == (each.disobeyed is not none) }
}

// The power that these cuts take away. Nothing is expected of a switch that's reported as faulty.
pub spec fn relief_watts(cuts: [Size], meters: [Meter], faulty_lines: [Size]) -> Int {
  cuts.sum(line => if meters.get(line) is some(meter) and not faulty_lines.has(line) {
    meter.watts
  } else {
    0
  })
}

// An essential line is cut only if the cuts before it would leave the overload standing.
pub spec fn cuts_fewest_essentials(
  cuts: [Size],
  lines: [Line],
  meters: [Meter],
  faulty_lines: [Size],
  supply_watts: Int,
) -> Bool {
  every turn, line in cuts {
    if is_lit(line, :essential, lines, meters) {
      metered_watts(meters) - relief_watts(cuts[..turn], meters, faulty_lines) > supply_watts
    }
  }
}

// No essential line is cut until every one that's listed after it has been.
pub spec fn cuts_last_essential_first(cuts: [Size], lines: [Line], meters: [Meter]) -> Bool {
  every turn, line in cuts {
    every other in line + 1..lines.size {
      if is_lit(line, :essential, lines, meters) and is_lit(other, :essential, lines, meters) {
        cuts[..turn].has(other)
      }
    }
  }
}

// Either the cuts bring the load within the supply, or they include every line that may be cut.
pub spec fn ends_overload(cuts: [Size], lines: [Line], meters: [Meter], supply_watts: Int) -> Bool {
  relief = cuts.sum(line => if meters.get(line) is some(meter) { meter.watts } else { 0 })
  has_ordinary = any other in 0..lines.size { is_lit(other, :ordinary, lines, meters) }
  metered_watts(meters) - relief <= supply_watts or every line in 0..lines.size {
    cuts.has(line)
      or not (is_lit(line, :flexible, lines, meters)
        or is_lit(line, :ordinary, lines, meters)
        or (is_lit(line, :essential, lines, meters) and not has_ordinary))
  }
}
