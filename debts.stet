// The energy that dark neighborhoods are waiting for at night. A small neighborhood always fits
// before a large one does, so it would take every night's energy unless it had to leave this alone.

import ./plan
import ./site { max_lines, most_watt_hours }

// How much more dark time a neighborhood needs than another for that one to owe it its energy.
const lead_seconds = 4 * 3600

// What one dark neighborhood needs in order to come back.
pub data Debt { dark_seconds: Int, watt_hours: Int }
  where 0 <= dark_seconds, 0 <= watt_hours <= 2 * most_watt_hours

fn Debt.is_owed_by(self, dark_seconds: Int) -> Bool { @dark_seconds - lead_seconds >= dark_seconds }

// Running totals save a pass over the debts for each line that's asked about.
pub type Debts {
  pub readonly all: List<Debt>,
  darkest_first: List<Debt>,
  // What the first so many of those add up to.
  totals: List<Int>,
}
  claim is_permutation(@all, @darkest_first) and @totals.size == @all.size + 1
  claim every at, debt in @darkest_first {
    every later in @darkest_first[at..] { later.dark_seconds <= debt.dark_seconds }
  }

  claim every count, total in @totals {
    total == @darkest_first[..count].sum(debt => debt.watt_hours)
      and 0 <= total <= max_lines * 2 * most_watt_hours
  }

pub fn Debts.new(take all: List<Debt>) -> Debts {
  proved require all.size <= max_lines
  claim result.all == all

  darkest_first = all.sorted_by(debt => -debt.dark_seconds)
  var totals: List<Int> = [0]
  for at, debt in darkest_first {
    invariant every count, total in totals {
      total == darkest_first[..count].sum(each => each.watt_hours)
        and 0 <= total <= count * 2 * most_watt_hours
    }

    totals.push(totals[at] + debt.watt_hours)
  }

  Debts { all, darkest_first, totals }
}

// The debts in the rules' terms.
pub spec fn in_plan(debts: [Debt]) -> [plan.Debt] {
  debts.map(debt => plan.Debt { dark_seconds: debt.dark_seconds, watt_hours: debt.watt_hours })
}

pub spec fn Debts.listed(self) -> [plan.Debt] { in_plan(@all) }

// The energy that a neighborhood with this much dark time has to leave for darker ones.
pub fn Debts.owed_by(self, dark_seconds: Int) -> Int {
  claim result == plan.owed_watt_hours(@listed(), dark_seconds)
  claim 0 <= result <= max_lines * 2 * most_watt_hours

  count = @darkest_first.partition_point(debt => debt.is_owed_by(dark_seconds))
  proof first_are_owed(@all, @darkest_first, count, dark_seconds)
  @totals[count]
}

spec fn owed_among(debts: [Debt], dark_seconds: Int) -> Int {
  debts.sum(debt => if debt.is_owed_by(dark_seconds) { debt.watt_hours } else { 0 })
}

proof fn first_are_owed(all: [Debt], sorted: [Debt], count: Int, dark_seconds: Int) {
  require is_permutation(all, sorted), 0 <= count <= sorted.size
  require every debt in sorted[..count] { debt.is_owed_by(dark_seconds) }
  require every debt in sorted[count..] { not debt.is_owed_by(dark_seconds) }
  claim owed_among(all, dark_seconds) == sorted[..count].sum(debt => debt.watt_hours)

  prove owed_among(sorted[..count], dark_seconds) == sorted[..count].sum(debt => debt.watt_hours)
}
