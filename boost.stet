// Whether any line would be the better for the generator's power. A lack of power doesn't show
// that, since the line that lacks it may stay dark all the same, or be about to get it another way.

part of outlook

// The power that's drawn now by a group's own lines.
fn own_watts(circuits: [Circuit], group: Group) -> Total {
  proved require circuits.size <= max_lines
  claim result == forecast.own_watts(estimates(circuits), group)

  circuits.sum(circuit => if circuit.is_on() and circuit.is_in(group) {
    circuit.load.watts
  } else {
    0
  })
}

// Whether the generator's power would keep on an essential line that would be cut, now or within
// half an hour.
fn Outlook.keeps_essential_on(self, circuits: [Circuit]) -> Bool {
  proved require circuits.size <= max_lines

  circuits.any(circuit => circuit.is_on() and circuit.kind == :essential)
    and (own_watts(circuits, :essentials) > @solar_watts + @lasting_watts(@charge)
      or @makes_up(0, @spare_watts(circuits, :essentials, @charge)))
}

// Whether an essential line could come back beside `watts`, with this charge and generator power.
fn Outlook.could_start(
  self,
  line: Circuit,
  watts: Amount,
  charge: WattHours,
  output: Watts,
) -> Bool {
  fresh_watts = Int(@solar_watts) + output
  watts + line.surge_watts <= fresh_watts + @instant_watts(charge)
    and watts + line.load.watts <= fresh_watts + @lasting_watts(charge)
}

// Whether the generator could be running before the next line is brought back. Ordering it cuts any
// mill first.
fn Outlook.is_in_time(self, circuits: [Circuit]) -> Bool {
  @is_generator_running
    or not @is_settled
    or circuits.any(line => line.is_on() and not line.is_firm())
}

// The draw of the essential line that's restored at this step, before a start could help another.
fn Outlook.overtaking_watts(self, circuits: [Circuit]) -> Int {
  proved require circuits.size <= max_lines
  claim 0 <= result <= most_watts

  held = lit_watts(circuits, :essentials)
  next = circuits.first_where(
    line => line.is_dark_essential()
      and (line.state == :resting or @could_start(line, held, @charge, 0))
  ) else return 0

  are_cuts_due = circuits.any(home => home.is_cuttable_home())
    and (@spare_watts(circuits, :village, @free_charge()) < 0
      or not @has_energy_for_lit_homes(circuits))
  is_restored = next.state == :ready
    and @could_start(next, lit_watts(circuits, :village), @charge, 0)
    and not (are_cuts_due or @is_in_time(circuits))
  if is_restored { next.load.watts } else { 0 }
}

// Whether the generator would let an essential line come back that can't now, after those before it
// that can. It can charge an empty battery for that line, too.
fn Outlook.brings_essential_back(self, circuits: [Circuit]) -> Bool {
  proved require circuits.size <= max_lines
  claim every ahead: Forecast {
    if @is_of(ahead)
        and estimates(circuits) == ahead.lines
        and lit_watts(circuits, :essentials) + @overtaking_watts(circuits)
          == ahead.watts_at_start() {
      result == ahead.brings_essential_back()
    }
  }

  full = max(@charge, @battery.capacity_watt_hours)
  lit = lit_watts(circuits, :essentials)
  least_watts = lit + @overtaking_watts(circuits)
  var watts: Int = lit
  for at, line in circuits {
    invariant lit <= watts <= (max_lines + at) * most_watts
    invariant every ahead: Forecast {
      if @is_of(ahead)
          and estimates(circuits) == ahead.lines
          and least_watts == ahead.watts_at_start() {
        watts == ahead.watts_before(at)
          and every before in 0..at { not ahead.needs_generator_to_start(before) }
      }
    }

    if not line.is_dark_essential() { continue }
    if @could_start(line, watts, @charge, 0) {
      watts += line.load.watts
    } else if not @could_start(line, lit, @charge, 0)
        and @could_start(line, max(watts, least_watts), full, @generator_watts) {
      return true
    }
  }

  false
}

// Whether the spare fuel has the energy for all the neighborhoods that are on.
fn Outlook.has_energy_for_lit_homes(self, circuits: [Circuit]) -> Bool {
  proved require circuits.size <= max_lines
  claim every ahead: Forecast {
    if @is_of(ahead) and estimates(circuits) == ahead.lines {
      result == ahead.has_energy_for_lit_homes()
    }
  }

  left = @ordinary_watt_hours(@whole_fuel_watt_hours) - switching.firm_load(circuits).watt_hours
  debts = @debts(circuits, @whole_fuel_watt_hours)
  circuits.all(home => not home.is_cuttable_home() or debts.owed_by(home.dark_seconds) <= left)
}

// Whether the generator would keep on a neighborhood that would be cut: now, within half an hour,
// or to make room for an essential line.
fn Outlook.keeps_home_on(self, circuits: [Circuit]) -> Bool {
  proved require circuits.size <= max_lines

  // One that's stuck stays on anyway, and is only helped through an overload.
  if not circuits.any(home => home.is_cuttable_home()) {
    return circuits.any(home => home.is_lit_home())
      and @makes_up(0, @spare_watts(circuits, :village, @charge))
  }

  // A start can't prevent cuts that are due now, and the reading after them shows who is left.
  free = @free_charge()
  spare_watts = @spare_watts(circuits, :village, free)
  if spare_watts < 0 { return @is_generator_running }
  if not @is_generator_running and not @has_energy_for_lit_homes(circuits) { return false }

  // At night, the free charge doesn't run out if it's enough for them until morning.
  is_draining = own_watts(circuits, :village) > @solar_watts + @lasting_watts(free)
    and (@daylight.has(@now) or switching.firm_load(circuits).watt_hours > @ordinary_watt_hours(0))
  is_in_time = @is_in_time(circuits)
  is_draining
    or circuits.any(
      line => line.is_dark_essential()
        and (is_in_time or line.state == :resting)
        and @makes_up(line.surge_watts, spare_watts)
    )
}

// The budgets that there would be with the spare fuel's energy. The debts are those that the plan
// will have, since more energy can make a darker neighborhood worth waiting for.
fn Outlook.boost(self, circuits: [Circuit]) -> Boost {
  proved require circuits.size <= max_lines

  backing = Backing { is_ordered: true, watts: 0, watt_hours: @fuel_watt_hours }
  debts = @debts(circuits, @whole_fuel_watt_hours)
  Boost {
    boosted: @budget_with(debts, circuits, Backing { ..backing, watts: @generator_watts }),
    unboosted: @budget_with(debts, circuits, backing),
    is_in_time: @is_in_time(circuits),
  }
}

// Whether the generator would let a neighborhood come back that couldn't without it, or spare the
// lines whose places that one would take.
fn Outlook.brings_home_back(self, circuits: [Circuit]) -> Bool {
  proved require circuits.size <= max_lines

  boost = @boost(circuits)
  homes = switching.contenders(circuits)
  lit = switching.firm_load(circuits)
  if @is_generator_running { return homes.any(home => home.gains(boost, lit)) }

  // A line that's back before it has started may take the room that was counted on, or free some.
  is_anyone_first = circuits.any(line => line.is_dark_essential() and line.is_within_reach)
    or homes.any(home => home.fits(boost.unboosted) and not home.gains(boost, lit))
  if not is_anyone_first { return homes.any(home => home.gains(boost, lit)) }

  everyone = switching.village_load(circuits)
  most_spare = @spare_watts(circuits, :essentials, @free_charge())
  homes.any(home => home.home.surge_watts > most_spare and home.fits_last(boost.boosted, everyone))
}
