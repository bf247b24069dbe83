// How much load the forecast allows for each kind of line, and what that means for switching. This
// is never run, and it shares no code or constant with the planning.

part proofs/plan

import ./forecast { Estimate, Forecast }
import ./ledger { EngineLedger }
import ./rules
import ./site { Kind }

// The power that some lines draw now, and the energy for the time that they're planned for.
pub spec data Draw { watts: Int, watt_hours: Int }

// A line that's stuck on stays on whatever it's told.
spec fn stays_on(line: Int, cuts: [Size], lines: [Estimate]) -> Bool {
  lines.get(line) is some(each)
    and each.is_on
    and (each.is_stuck_on or not cuts.any(cut => cut == line))
}

pub spec fn draw_after(cuts: [Size], lines: [Estimate]) -> Draw {
  Draw {
    watts: range_list(0, lines.size)
      .sum(at => if stays_on(at, cuts, lines) { lines[at].watts } else { 0 }),
    watt_hours: range_list(0, lines.size)
      .sum(at => if stays_on(at, cuts, lines) { lines[at].watt_hours } else { 0 }),
  }
}

// The most that the whole village may draw while a line of some kind is on.
pub spec data Allowance { watts: Int, watt_hours: Int? }

pub spec fn Allowance.admits(self, draw: Draw) -> Bool {
  draw.watts <= @watts and if @watt_hours is some(most) { draw.watt_hours <= most }
}

pub spec data Allowances { flexible: Allowance, ordinary: Allowance, essential: Allowance }

pub spec fn Allowances.of(self, kind: Kind) -> Allowance {
  match kind {
    :flexible => @flexible
    :ordinary => @ordinary
    :essential => @essential
  }
}

// What the generator can make from the spare fuel, in whole minutes of running, within the horizon
// and before any bedtime.
pub spec fn spare_watt_hours(ahead: Forecast, engine: EngineLedger) -> Int {
  generator = ahead.site.generator
  if engine.has_failed or generator.milliliters_per_hour == 0 { return 0 }
  if not ahead.has_time_to_run(engine.is_ordered) { return 0 }
  minutes = ahead.spare_fuel(engine.is_ordered) * 60 / generator.milliliters_per_hour
  min(minutes, ahead.running_minutes()) * generator.watts / 60
}

// The energy that a dark neighborhood is waiting for.
pub spec data Debt { dark_seconds: Int, watt_hours: Int }

// Takes the most energy that may be planned for while a neighborhood is on. Only those count that
// could be started, and lit for an hour on the neighborhoods' part of it, and only at night.
pub spec fn debts(ahead: Forecast, watt_hours: Int) -> [Debt] {
  if forecast.is_day(ahead.site, ahead.now) { return [] }
  debts_within(
    ahead.lines,
    ahead.working_reach(),
    watt_hours - forecast.held_watt_hours(ahead.lines),
  )
}

pub spec fn debts_within(lines: [Estimate], reach: Int, for_homes: Int) -> [Debt] {
  lines
    .filter(
      line => line.is_dark_home()
        and line.is_within_reach
        and line.surge_watts <= reach
        and line.watts <= for_homes
    )
    .map(line => Debt {
      dark_seconds: line.dark_seconds,
      watt_hours: line.watt_hours + line.watts / 2,
    })
}

// What a neighborhood has to leave for those that have had four more dark hours.
pub spec fn owed_watt_hours(debts: [Debt], dark_seconds: Int) -> Int {
  debts.sum(debt => if debt.dark_seconds >= dark_seconds + 14_400 { debt.watt_hours } else { 0 })
}

// A neighborhood's energy comes after what's due for the essential lines, including those that are
// off, and for the neighborhoods' evening.
pub spec fn ordinary_watt_hours(ahead: Forecast, engine: EngineLedger) -> Int {
  ahead.unfueled_watt_hours() + spare_watt_hours(ahead, engine)
}

pub spec fn is_owed_by_any(debt: Debt, lines: [Estimate]) -> Bool {
  any line in lines {
    line.is_lit_home() and debt.dark_seconds >= line.dark_seconds + 14_400
  }
}

// The most that any neighborhood that's on has to leave.
pub spec fn most_owed(debts: [Debt], lines: [Estimate]) -> Int {
  debts.sum(debt => if is_owed_by_any(debt, lines) { debt.watt_hours } else { 0 })
}

// Takes the power that essential lines may have, and the power that the others may. A flexible
// line's energy comes after the whole village's, and after what the neighborhoods that are on owe.
spec fn allowances(
  ahead: Forecast,
  engine: EngineLedger,
  essential_watts: Int,
  watts: Int,
) -> Allowances {
  for_homes = ordinary_watt_hours(ahead, engine)
  left_by_homes = for_homes - most_owed(debts(ahead, for_homes), ahead.lines)
  village = ahead.needs(:village)
  left_by_village =
    ahead.stock() - ahead.due(:village) - village.unlit_watt_hours - village.late_watt_hours
  Allowances {
    flexible: if engine.is_ordered {
      Allowance { watts: -1, watt_hours: none }
    } else {
      Allowance { watts, watt_hours: min(left_by_village, left_by_homes) }
    },
    ordinary: Allowance { watts, watt_hours: for_homes },
    essential: Allowance { watts: essential_watts, watt_hours: none },
  }
}

// The allowances for keeping a line on, and for bringing one back.
pub spec data Plan {
  lines: [Estimate],
  keep: Allowances,
  restore: Allowances,
  // Whether there's the energy for the essential lines alone, with the reserves.
  has_essential_energy: Bool,
  debts: [Debt],
}

// Takes the generator as it's ordered at this step.
pub spec fn Plan.new(ahead: Forecast, engine: EngineLedger) -> Plan {
  output = if engine.is_ordered and ahead.is_generator_running {
    ahead.site.generator.watts
  } else {
    0
  }

  Plan {
    lines: ahead.lines,
    keep: allowances(
      ahead,
      engine,
      output + ahead.instant_watts(:essentials),
      output + ahead.instant_watts(:village),
    ),
    restore: allowances(
      ahead,
      engine,
      output + ahead.lasting_watts(:essentials),
      output + ahead.lasting_watts(:village),
    ),
    has_essential_energy: ahead.needs(:essentials).watt_hours + ahead.due(:essentials)
      <= ahead.stock() + spare_watt_hours(ahead, engine),
    debts: debts(ahead, ordinary_watt_hours(ahead, engine)),
  }
}

pub spec fn Plan.owed_by(self, line: Estimate) -> Int {
  if line.kind == :ordinary { owed_watt_hours(@debts, line.dark_seconds) } else { 0 }
}

// Whether a line could stay on once these cuts were made.
pub spec fn Plan.can_keep(self, line: Estimate, cuts: [Size]) -> Bool {
  Draw { watts, watt_hours } = draw_after(cuts, @lines)
  @keep.of(line.kind).admits(Draw { watts, watt_hours: watt_hours + @owed_by(line) })
}

// Whether a neighborhood in its ten minutes could: the essential lines have their energy, and
// there's no overload.
pub spec fn Plan.can_keep_just_back(self, cuts: [Size]) -> Bool {
  @has_essential_energy and @keep.essential.admits(draw_after(cuts, @lines))
}

// Whether a line could then come back: its surge fits, and so does its draw, with energy to spare
// for half an hour more, and for what it owes.
pub spec fn Plan.has_room(self, line: Estimate, cuts: [Size]) -> Bool {
  draw = draw_after(cuts, @lines)
  watt_hours = draw.watt_hours + line.watt_hours + line.watts / 2 + @owed_by(line)
  draw.watts + line.surge_watts <= @keep.of(line.kind).watts
    and @restore.of(line.kind).admits(Draw { watts: draw.watts + line.watts, watt_hours })
}

// Whether one line comes back before another: essential lines as they're listed, then ordinary
// lines, then flexible ones, with the darkest first.
pub spec fn Plan.goes_before(self, at: Int, other_at: Int) -> Bool {
  line = @lines.get(at) else return false
  other = @lines.get(other_at) else return false
  match line.kind {
    :essential => other.kind != :essential or at < other_at
    :ordinary => other.kind == :flexible
      or (other.kind == :ordinary and line.dark_seconds > other.dark_seconds)
    :flexible => other.kind == :flexible and line.dark_seconds > other.dark_seconds
  }
}

// Whether a line needn't wait for another. Lines wait for a resting essential one that goes before
// them, and flexible lines wait for every other kind.
spec fn Plan.waits_for_none(self, at: Int) -> Bool {
  line = @lines.get(at) else return false
  every other_at, other in @lines {
    is_ahead = (line.kind == :flexible and other.kind != :flexible)
      or (other.kind == :essential and not other.is_ready and @goes_before(other_at, at))
    not (other.is_waiting and is_ahead)
  }
}

pub spec fn Plan.is_due(self, at: Int) -> Bool {
  @lines.get(at) is some(line) and line.is_ready and @waits_for_none(at)
}

// A neighborhood or mill whose switch didn't close is tried only when it fits as things are.
pub spec fn Plan.may_try(self, at: Int) -> Bool {
  @lines.get(at) is some(line)
    and line.is_worth_a_try
    and @waits_for_none(at)
    and @has_room(line, [])
}

// Whether one neighborhood is in its ten minutes, and so another that isn't cut before it stays on.
pub spec fn shelters(back: Estimate, line: Estimate) -> Bool {
  back.is_just_back
    and line.kind == :ordinary
    and (line.is_just_back or line.dark_seconds > back.dark_seconds)
}

pub spec fn is_sheltered(line: Estimate, lines: [Estimate]) -> Bool {
  any back in lines { shelters(back, line) }
}

// Whether a dark line may take a lit one's place: at once if it's more important, and after 30 more
// dark minutes if they're of a kind that takes turns, and nobody's ten minutes are in the way.
pub spec fn may_replace(dark: Estimate, lit: Estimate, lines: [Estimate]) -> Bool {
  match lit.kind {
    :essential => false
    :ordinary => dark.kind == :essential
      or (dark.kind == :ordinary
        and dark.dark_seconds >= lit.dark_seconds + 1800
        and not is_sheltered(lit, lines))
    :flexible => dark.kind != :flexible or dark.dark_seconds >= lit.dark_seconds + 1800
  }
}

// Whether a line would stay on if a dark one took every place that it may.
pub spec fn stays_beside(dark: Estimate, line: Estimate, lines: [Estimate]) -> Bool {
  line.is_on and (line.is_stuck_on or not may_replace(dark, line, lines))
}

pub spec fn draw_beside(dark: Estimate, lines: [Estimate]) -> Draw {
  Draw {
    watts: lines.sum(line => if stays_beside(dark, line, lines) { line.watts } else { 0 }),
    watt_hours: lines.sum(line => if stays_beside(dark, line, lines) {
      line.watt_hours
    } else {
      0
    }),
  }
}

// Whether a less important kind's allowance for staying on is never the looser.
pub spec fn Plan.is_ranked(self) -> Bool {
  is_within(@keep.flexible, @keep.ordinary, 0)
    and is_within(@keep.ordinary, @keep.essential, 0)
    and every line in @lines {
      if line.is_lit_home() { is_within(@keep.flexible, @keep.ordinary, @owed_by(line)) }
    }
}

spec fn is_within(inner: Allowance, outer: Allowance, owed: Int) -> Bool {
  inner.watts <= outer.watts
    and if inner.watts >= 0 and outer.watt_hours is some(most) {
      inner.watt_hours is some(less) and less + owed <= most
    }
}

// Whether these orders stay within the plan.
pub spec fn Plan.covers(self, cuts: [Size], restore: Size?) -> Bool {
  rules.keeps_within(cuts, self)
    and if restore is some(line) {
      cuts.is_empty() and line < @lines.size and @has_room(@lines[line], [])
    }
}
