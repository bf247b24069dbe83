// Chooses which lines to switch, given how much load the village can carry.

import ./circuit { Circuit, Load, estimates }
import ./debts { Debts }
import ./forecast { Estimate }
import ./plan { Allowance, Allowances, Plan }
import ./rules
import ./site { Kind, max_lines, most_watt_hours, most_watts }

// How much the whole village may be drawing for a line of some kind to be on. With no
// `watt_hours`, only the power matters.
pub data Limit { watts: Int, watt_hours: Int? = none }

// Whether the load fits, and leaves the energy that's owed.
fn Limit.allows(self, load: Load, owed_watt_hours: Int = 0) -> Bool {
  proved require load.is_within(4 * max_lines)
  proved require 0 <= owed_watt_hours <= max_lines * 2 * most_watt_hours

  load.watts <= @watts
    and (@watt_hours is not some(most) or load.watt_hours + owed_watt_hours <= most)
}

pub data Limits { flexible: Limit, ordinary: Limit, essential: Limit }

fn Limits.of(self, kind: Kind) -> Limit {
  match kind {
    :flexible => @flexible
    :ordinary => @ordinary
    :essential => @essential
  }
}

// The limits for keeping a line on, and the tighter ones for bringing one back. The gap between
// them stops lines from flickering. In each, a less important kind's limit is never the looser.
pub data Budget {
  keep: Limits,
  restore: Limits,
  // Whether there's the energy for the essential lines alone, with the reserves.
  has_essential_energy: Bool,
  debts: Debts = Debts.new([]),
}

// The energy that a line has to leave for the neighborhoods that have been dark much longer.
pub fn Budget.owed_by(self, circuit: Circuit) -> Int {
  if circuit.kind == :ordinary { @debts.owed_by(circuit.dark_seconds) } else { 0 }
}

// A neighborhood that's just back has an essential line's limit, while those have their energy.
fn Budget.can_keep(self, circuit: Circuit, load: Load) -> Bool {
  proved require load.is_within(2 * max_lines)

  @keep.of(circuit.kind).allows(load, @owed_by(circuit))
    or (circuit.is_just_back and @has_essential_energy and @keep.essential.allows(load))
}

spec fn Limit.allowance(self) -> Allowance { Allowance { watts: @watts, watt_hours: @watt_hours } }

spec fn Limits.allowances(self) -> Allowances {
  Allowances {
    flexible: @flexible.allowance(),
    ordinary: @ordinary.allowance(),
    essential: @essential.allowance(),
  }
}

// The budget for these circuits, in the rules' terms.
pub spec fn Budget.plan(self, lines: [Estimate]) -> Plan {
  Plan {
    lines,
    keep: @keep.allowances(),
    restore: @restore.allowances(),
    has_essential_energy: @has_essential_energy,
    debts: @debts.listed(),
  }
}

// Whether a line that's off could be added to `load`, with energy to spare for half an hour more.
pub fn Budget.has_room(self, circuit: Circuit, load: Load) -> Bool {
  proved require load.is_within(2 * max_lines)

  margin = Load { watt_hours: circuit.margin_watt_hours() }
  load.watts + circuit.surge_watts <= @keep.of(circuit.kind).watts
    and @restore.of(circuit.kind).allows(load.plus(circuit.load).plus(margin), @owed_by(circuit))
}

pub spec fn Limits.most_watts(self) -> Int {
  max(@flexible.watts, max(@ordinary.watts, @essential.watts))
}

// Whether the rules say that one line has to be cut before another.
pub spec fn is_cut_before(line: Int, other: Int, circuits: [Circuit]) -> Bool {
  first = circuits.get(line) else return false
  second = circuits.get(other) else return false
  match first.kind {
    :flexible => second.kind != :flexible or first.dark_seconds < second.dark_seconds
    :ordinary => second.kind == :essential
      or (second.kind == :ordinary and first.dark_seconds < second.dark_seconds)
      or (second.is_just_back
        and not first.is_just_back
        and first.dark_seconds == second.dark_seconds)
    :essential => second.kind == :essential and line > other
  }
}

// Whether a line is on, and isn't an essential one that has to wait for an ordinary one to go off.
pub spec fn may_cut(line: Int, circuits: [Circuit]) -> Bool {
  0 <= line < circuits.size
    and circuits[line].is_on()
    and if circuits[line].kind == :essential {
      every other in circuits { not (other.is_on() and other.kind == :ordinary) }
    }
}

// Whether making these cuts, in this order, keeps the rules about who goes first.
pub spec fn are_fair(cuts: [Size], circuits: [Circuit]) -> Bool {
  every turn, line in cuts {
    may_cut(line, circuits) and not cuts[..turn].has(line) and every other, circuit in circuits {
      if circuit.is_on() and is_cut_before(other, line, circuits) { cuts[..turn].has(other) }
    }
  }
}

// Lines with smaller keys are cut sooner. Essential lines don't take turns: the one that's listed
// last goes first. Being just back only breaks a tie.
fn cut_key(circuits: [Circuit], line: Size) -> (Int, Int, Bool) {
  require line < circuits.size

  circuit = circuits[line]
  turn = if circuit.kind == :essential { -line } else { circuit.dark_seconds }
  (circuit.kind.importance, turn, circuit.is_just_back)
}

// Returns the lines that may be cut now, in the order that they'd go. Any set of cuts is a prefix
// of this list. Essential lines only join it once every ordinary line has been seen to be off,
// since a switch can fail to open.
fn cut_order(circuits: [Circuit]) -> List<Size> {
  claim are_fair(result, circuits) and result.size <= circuits.size
  claim every line in 0..circuits.size {
    if may_cut(line, circuits) { result.has(line) }
  }

  spares_essentials = circuits.any(circuit => circuit.is_on() and circuit.kind == :ordinary)
  var order = List<Size>()
  for line, circuit in circuits {
    invariant every listed in order { listed < line and may_cut(listed, circuits) }
    invariant every other in 0..line {
      if may_cut(other, circuits) { order.has(other) }
    }

    if circuit.is_on() and not (spares_essentials and circuit.kind == :essential) {
      order.push(line)
    }
  }

  order.sort_by(line => cut_key(circuits, line))
  prove every listed in order { may_cut(listed, circuits) }

  prove every i in 0..order.size {
    every j in 0..i { order[j] != order[i] }
  }

  prove every i in 0..order.size {
    every j in i..order.size { not is_cut_before(order[j], order[i], circuits) }
  }

  order
}

fn lit_load(circuits: [Circuit]) -> Load {
  proved require circuits.size <= max_lines
  claim result.is_within(max_lines)
  claim result.draw() == plan.draw_after([], estimates(circuits))

  Load {
    watts: circuits.sum(circuit => if circuit.is_on() { circuit.load.watts } else { 0 }),
    watt_hours: circuits.sum(circuit => if circuit.is_on() { circuit.load.watt_hours } else { 0 }),
  }
}

// A line that could be cut is only left on if there's power for it.
pub spec fn is_enough(cuts: [Size], circuits: [Circuit], limits: Limits) -> Bool {
  plan.draw_after(cuts, estimates(circuits)).watts <= limits.most_watts()
    or every line in 0..circuits.size {
      if may_cut(line, circuits) { cuts.has(line) }
    }
}

// Returns the lines to cut, in order, to bring the load within the limits. No line is cut out of
// turn, so a neighborhood that stays on because it's just back keeps the darker ones on too.
fn shed(circuits: [Circuit], budget: Budget) -> List<Size> {
  spec allowed = budget.plan(estimates(circuits))
  proved require circuits.size <= max_lines
  claim are_fair(result, circuits)
  claim is_enough(result, circuits, budget.keep)
  claim rules.are_forced(result, allowed)
  claim if allowed.is_ranked() {
    every line in 0..circuits.size {
      if may_cut(line, circuits) and not result.has(line) {
        allowed.can_keep(allowed.lines[line], result)
          or rules.stays_sheltered(allowed.lines[line], result, allowed)
      }
    }
  }

  order = cut_order(circuits)
  var load = lit_load(circuits), cuts = List<Size>()
  for turn, line in order {
    invariant cuts == order[..turn]
    invariant load.is_within(max_lines + turn)
    invariant load.draw() == plan.draw_after(cuts, estimates(circuits))

    circuit = circuits[line]
    if budget.can_keep(circuit, load) { break }
    proof plan.one_more_cut(cuts, line, estimates(circuits))
    cuts.push(line)
    load = load.minus(circuit.relief())
  }

  proof plan.cuts_only_lessen(cuts, cuts, estimates(circuits))
  cuts
}

// The lines that are waiting, with the most deserving first.
fn restore_order(circuits: [Circuit]) -> List<Size> {
  claim every line in result { line < circuits.size and circuits[line].is_waiting() }
  claim every line in 0..circuits.size {
    if circuits[line].is_waiting() { result.has(line) }
  }

  claim every turn, line in result {
    every later in result[turn..] { cut_key(circuits, later) <= cut_key(circuits, line) }
  }

  var order = List<Size>()
  for line, circuit in circuits {
    invariant every listed in order { listed < line and circuits[listed].is_waiting() }
    invariant every other in 0..line {
      if circuits[other].is_waiting() { order.has(other) }
    }

    if circuit.is_waiting() { order.push(line) }
  }

  order.sort_by(line => cut_key(circuits, line))
  order.reversed()
}

// A line is restored only on the strength of what the meters show, and never in the hope that a cut
// will work. So a step makes cuts or restores a line, but not both.
pub type Move = wait | cut(List<Size>) | restore(Size)

spec fn Move.cuts(self) -> [Size] {
  if self is :cut(lines) { lines } else { [] }
}

spec fn Move.restored(self) -> Size? {
  if self is :restore(line) { line } else { none }
}

// Returns how many of the lines in `order` have to go for `waiting` to fit, or none if it wouldn't
// fit even with all those cut that it may displace.
fn cuts_to_fit(
  waiting: Circuit,
  order: [Size],
  circuits: [Circuit],
  lit: Load,
  budget: Budget,
) -> Size? {
  spec allowed = budget.plan(estimates(circuits))
  proved require are_fair(order, circuits)
  proved require every line in 0..circuits.size {
    if may_cut(line, circuits) { order.has(line) }
  }

  proved require lit.draw() == plan.draw_after([], allowed.lines),
    not allowed.has_room(waiting.estimate(), [])
  proved require order.size <= max_lines, lit.is_within(max_lines)
  claim if result is some(count) {
    0 < count <= order.size and not circuits[order[count - 1]].is_stuck_on
  }

  claim if result is some(count) {
    rules.make_room_for(waiting.estimate(), order[..count], allowed)
  }

  claim if result is none { not rules.could_fit(waiting.estimate(), allowed) }
  claim if result is some(count) {
    plan.draw_after(order[..count], estimates(circuits)).watts <= budget.keep.most_watts()
  }

  var load = lit
  for turn, line in order {
    invariant load.is_within(max_lines + turn)

    invariant load.draw() == plan.draw_after(order[..turn], allowed.lines)
    invariant every count in 0..=turn { not allowed.has_room(waiting.estimate(), order[..count]) }
    invariant every cut in order[..turn] {
      plan.may_replace(waiting.estimate(), allowed.lines[cut], allowed.lines)
    }

    if not waiting.may_displace(circuits[line]) {
      proof plan.no_one_cut_would_do(waiting.estimate(), order[..turn], allowed)
      return none
    }

    proof plan.one_more_cut(order[..turn], line, allowed.lines)
    prove order[..turn] + [line] == order[..turn + 1]
    load = load.minus(circuits[line].relief())
    if budget.has_room(waiting, load) { return turn + 1 }
  }

  proof plan.no_one_cut_would_do(waiting.estimate(), order, allowed)
  none
}

// Restores the most deserving line that there can be room for, or makes the room for it.
fn bring_back(circuits: [Circuit], budget: Budget) -> Move {
  proved require circuits.size <= max_lines
  claim if result is :cut(cuts) {
    are_fair(cuts, circuits)
      and plan.draw_after(cuts, estimates(circuits)).watts <= budget.keep.most_watts()
  }

  claim if result is :restore(line) { may_restore(line, circuits, budget.keep) }
  spec allowed = budget.plan(estimates(circuits))
  claim if result is :restore(line) { allowed.has_room(circuits[line].estimate(), []) }
  claim rules.cuts_only_as_needed(result.cuts(), allowed)
  claim rules.restores_in_turn(result.restored(), allowed)
  claim if result is :wait {
    not rules.could_restore(allowed)
  } else {
    rules.makes_a_move(result.cuts(), result.restored(), allowed)
  }

  order = cut_order(circuits)
  load = lit_load(circuits)
  is_village_waiting = circuits.any(circuit => circuit.is_waiting() and circuit.kind != :flexible)
  waiting = restore_order(circuits)
  for turn, line in waiting {
    invariant every passed in waiting[..turn] {
      if circuits[passed].state == :ready {
        not rules.could_fit(allowed.lines[passed], allowed)
      } else {
        circuits[passed].kind != :essential
      }
    }

    circuit = circuits[line]
    if circuit.kind == :flexible and is_village_waiting { break }

    // Anything that was restored now might only have to make way for it again.
    if circuit.kind == :essential and circuit.state == :resting { break }
    if circuit.state != :ready { continue }
    prove allowed.is_due(line)
    if budget.has_room(circuit, load) { return :restore(line) }
    if cuts_to_fit(circuit, order, circuits, load, budget) is some(count) {
      return :cut(order[..count])
    }
  }

  :wait
}

// Returns the most deserving of the lines that are worth a try, and that fit as things are.
fn line_to_try(circuits: [Circuit], budget: Budget) -> Size? {
  spec allowed = budget.plan(estimates(circuits))
  proved require circuits.size <= max_lines
  claim if result is some(line) {
    may_restore(line, circuits, budget.keep) and rules.is_next_to_try(line, allowed)
  } else {
    not rules.could_try(allowed)
  }

  if circuits.any(circuit => circuit.kind == :essential and circuit.state == :resting) {
    return none
  }

  load = lit_load(circuits)
  is_village_waiting = circuits.any(circuit => circuit.is_waiting() and circuit.kind != :flexible)
  var best: Size? = none
  for line, circuit in circuits {
    invariant if best is some(found) { found < line and allowed.may_try(found) }
    invariant every other in 0..line {
      if allowed.may_try(other) {
        best is some(found) and not allowed.goes_before(other, found)
      }
    }

    if circuit.state != :worth_a_try or not budget.has_room(circuit, load) { continue }
    if circuit.kind == :flexible and is_village_waiting { continue }
    if best is not some(found) or cut_key(circuits, found) <= cut_key(circuits, line) {
      best = line
    }
  }

  best
}

pub spec fn may_restore(line: Int, circuits: [Circuit], limits: Limits) -> Bool {
  0 <= line < circuits.size
    and circuits[line].state is :ready | :worth_a_try
    and plan.draw_after([], estimates(circuits)).watts + circuits[line].surge_watts
      <= limits.most_watts()
}

// Decides this step's move. `is_settled` says that the last restored line's surge is over.
pub fn choose(circuits: [Circuit], budget: Budget, is_settled: Bool) -> Move {
  proved require circuits.size <= max_lines
  claim if result is :cut(cuts) { are_fair(cuts, circuits) }
  claim if result is :restore(line) { is_settled and may_restore(line, circuits, budget.keep) }

  claim if result is :cut(cuts) {
    is_enough(cuts, circuits, budget.keep)
  } else {
    is_enough([], circuits, budget.keep)
  }

  spec allowed = budget.plan(estimates(circuits))
  claim if allowed.is_ranked() { allowed.covers(result.cuts(), result.restored()) }
  claim rules.cuts_only_as_needed(result.cuts(), allowed)
  claim rules.restores_in_turn(result.restored(), allowed)
  claim if is_settled and (rules.could_restore(allowed) or rules.could_try(allowed)) {
    rules.makes_a_move(result.cuts(), result.restored(), allowed)
  }

  cuts = shed(circuits, budget)
  if cuts.any(line => not circuits[line].is_stuck_on) { return :cut(cuts) }

  // Asking a stuck switch again can wait for a step, or it would hold up every restoration.
  var move: Move = if is_settled { bring_back(circuits, budget) } else { :wait }
  if is_settled and move is :wait and line_to_try(circuits, budget) is some(line) {
    move = :restore(line)
  }

  proof plan.cuts_only_lessen(cuts, move.cuts(), allowed.lines)
  proof plan.shelter_outlasts_move(cuts, move.cuts(), allowed)
  if move is :wait and not cuts.is_empty() { :cut(cuts) } else { move }
}
