// Chooses which lines to switch, given how much load the village can carry.

import ./site { Kind }

// The power that's drawn now, and the energy that's needed for the time that is being planned.
pub data Load { watts: Int = 0, watt_hours: Int = 0 }

fn Load.minus(self, other: Load) -> Load {
  Load { watts: @watts - other.watts, watt_hours: @watt_hours - other.watt_hours }
}

// All that's known of one line at this moment.
pub data Circuit {
  kind: Kind,
  is_on: Bool,
  dark_seconds: Int,
  // What it takes while it's on. For a line that's off, this is an estimate.
  load: Load,
}

// How much the whole village may be drawing for a line of some kind to be on. With no
// `watt_hours`, only the power matters.
pub data Limit { watts: Int, watt_hours: Int? = none }

fn Limit.allows(self, load: Load) -> Bool {
  load.watts <= @watts and (@watt_hours is not some(most) or load.watt_hours <= most)
}

pub data Limits { flexible: Limit, ordinary: Limit, essential: Limit }

fn Limits.of(self, kind: Kind) -> Limit {
  match kind {
    :flexible => @flexible
    :ordinary => @ordinary
    :essential => @essential
  }
}

pub spec fn Limits.most_watts(self) -> Int {
  max(@flexible.watts, max(@ordinary.watts, @essential.watts))
}

// Whether the rules say that `first` has to be cut before `second`.
pub spec fn is_cut_before(first: Circuit, second: Circuit) -> Bool {
  match first.kind {
    :flexible => second.kind != :flexible
    :ordinary => second.kind == :essential
      or (second.kind == :ordinary and first.dark_seconds < second.dark_seconds)
    :essential => false
  }
}

// Whether a line is on, and isn't an essential one that has to wait for an ordinary one to go off.
pub spec fn may_cut(line: Int, circuits: [Circuit]) -> Bool {
  0 <= line < circuits.size
    and circuits[line].is_on
    and if circuits[line].kind == :essential {
      every other in circuits { not (other.is_on and other.kind == :ordinary) }
    }
}

// Whether making these cuts, in this order, keeps the rules about who goes first.
pub spec fn are_fair(cuts: [Size], circuits: [Circuit]) -> Bool {
  every turn, line in cuts {
    may_cut(line, circuits) and not cuts[..turn].has(line) and every other, circuit in circuits {
      if circuit.is_on and is_cut_before(circuit, circuits[line]) { cuts[..turn].has(other) }
    }
  }
}

// Lines with smaller keys are cut sooner. Essential lines don't take turns: the one that's listed
// last goes first.
fn cut_key(circuits: [Circuit], line: Size) -> (Int, Int) {
  circuit = circuits[line]
  (circuit.kind.importance, if circuit.kind == :essential { -line } else { circuit.dark_seconds })
}

// Returns the lines that may be cut now, in the order that they'd go. Any set of cuts is a prefix
// of this list. Essential lines only join it once every ordinary line has been seen to be off,
// since a switch can fail to open.
fn cut_order(circuits: [Circuit]) -> List<Size> {
  claim are_fair(result, circuits)
  claim every line in 0..circuits.size {
    if may_cut(line, circuits) { result.has(line) }
  }

  spares_essentials = circuits.any(circuit => circuit.is_on and circuit.kind == :ordinary)
  var order = List<Size>()
  for line, circuit in circuits {
    invariant every listed in order { listed < line and may_cut(listed, circuits) }
    invariant every other in 0..line {
      if may_cut(other, circuits) { order.has(other) }
    }

    invariant every i in 0..order.size {
      every j in 0..i { order[j] != order[i] }
    }

    if circuit.is_on and not (spares_essentials and circuit.kind == :essential) { order.push(line) }
  }

  order.sort_by(line => cut_key(circuits, line))
  prove every listed in order { may_cut(listed, circuits) }
  prove every other in 0..circuits.size {
    if may_cut(other, circuits) { order.has(other) }
  }

  prove every i in 0..order.size {
    every j in 0..i { order[j] != order[i] }
  }

  prove every i in 0..order.size {
    every j in i..order.size { not is_cut_before(circuits[order[j]], circuits[order[i]]) }
  }

  order
}

fn lit_load(circuits: [Circuit]) -> Load {
  Load {
    watts: circuits.sum(circuit => if circuit.is_on { circuit.load.watts } else { 0 }),
    watt_hours: circuits.sum(circuit => if circuit.is_on { circuit.load.watt_hours } else { 0 }),
  }
}

// The power that the village will still draw once these cuts are made.
pub spec fn watts_after(cuts: [Size], circuits: [Circuit]) -> Int {
  circuits.sum(circuit => if circuit.is_on { circuit.load.watts } else { 0 })
    - cuts.sum(line => if circuits.get(line) is some(circuit) { circuit.load.watts } else { 0 })
}

// Returns the lines to cut, in order, to bring the load within the limits. A less important kind's
// limit mustn't be looser than a more important kind's.
pub fn shed(circuits: [Circuit], limits: Limits) -> List<Size> {
  claim are_fair(result, circuits)

  // A line that could be cut is only left on if there's power for it.
  claim watts_after(result, circuits) <= limits.most_watts() or every line in 0..circuits.size {
    if may_cut(line, circuits) { result.has(line) }
  }

  order = cut_order(circuits)
  var load = lit_load(circuits), cuts = List<Size>()
  for turn, line in order {
    invariant cuts == order[..turn] and load.watts == watts_after(cuts, circuits)

    circuit = circuits[line]
    if limits.of(circuit.kind).allows(load) { break }
    cuts.push(line)
    load = load.minus(circuit.load)
  }

  cuts
}
