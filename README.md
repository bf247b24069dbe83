# Village Power Rationer
After a cloudy day, a solar minigrid's battery may not last until morning. This library decides when
to start the generator, and which lines to switch off and on. It keeps the **essential** lines on,
such as a clinic's. It shares the dark time among the **ordinary** lines, which feed neighborhoods,
over four weeks. It runs **flexible** loads, such as a grain mill, only on spare energy.

Your C daemon reads the meters, passes the reading to the library, and carries out the orders that
come back. The library has no clock, files or threads of its own.

## A first program
It's 10 pm, and three lines of 1 kW need 30 kWh until morning. The battery has 25 kWh and there's no
fuel, so one neighborhood has to go dark. Save this as example.c, in this folder:

```c
#include <stdio.h>
#include "rationer.h"

int main(void) {
  const char *names[] = {"the clinic", "north", "south"};
  rationer_Line lines[] = {
    {.id = 1, .kind = rationer_Kind_essential, .usual_watts = 1000, .starting_watts = 2000},
    {.id = 2, .kind = rationer_Kind_ordinary, .usual_watts = 1000, .starting_watts = 2000},
    {.id = 3, .kind = rationer_Kind_ordinary, .usual_watts = 1000, .starting_watts = 2000},
  };
  rationer_Site site = {
    .lines = {.data = lines, .size = 3},
    .battery = {.capacity_watt_hours = 100000, .reserve_watt_hours = 2000, .max_watts = 10000},
    .generator = {.watts = 4000, .milliliters_per_hour = 2000, .reserve_milliliters = 5000},
    .morning_minute = 8 * 60,
    .evening_minute = 18 * 60,
  };
  rationer_RationerOrBadSite made = rationer_Rationer_new(&site);
  if (made.kind != rationer_RationerOrBadSite_ok) return 1;

  rationer_Meter on = {.state = rationer_Switch_on, .watts = 1000};
  rationer_Meter meters[] = {on, on, on};
  rationer_Reading reading = {
    .elapsed_seconds = 60,
    .minute_of_day = 22 * 60,
    .charge_watt_hours = 25000,
    .fuel_milliliters = 0,
    .meters = {.data = meters, .size = 3},
  };
  rationer_OrdersOrBadReading answer = rationer_Rationer_step(&made.ok, &reading);
  if (answer.kind != rationer_OrdersOrBadReading_ok) return 1;

  rationer_Orders orders = answer.ok;
  printf("The night is %lld Wh short.\n", (long long)orders.shortfall_watt_hours);
  for (size_t i = 0; i < orders.cuts.size; i++) printf("Cut %s.\n", names[orders.cuts.data[i]]);
  puts(orders.run_generator ? "Run the generator." : "Keep the generator off.");
  if (orders.restore.is_some) printf("Restore %s.\n", names[orders.restore.value]);

  rationer_drop_Orders(&orders);
  rationer_drop_Rationer(&made.ok);
}
```

Build the library, and then build and run the program:

```sh
stet build --lib c rationer.stet -o dist/c
cc -O2 -iquote dist/c example.c dist/c/rationer_rt.c dist/c/librationer.a -pthread -lm -o dist/example
dist/example
```

The program prints:

```text
The night is 7000 Wh short.
Cut north.
Keep the generator off.
```

For a real village, write `stet release` in place of `stet build`, which checks the proofs too. The
header, dist/c/rationer.h, explains every field.

## Writing a daemon
Start from hosts/c/daemon.c, which runs a simulated village through a rainy month and prints each
line's dark minutes:

    cc -O2 -iquote dist/c hosts/c/daemon.c hosts/c/village.c dist/c/rationer_rt.c dist/c/librationer.a -pthread -lm -o dist/daemon
    dist/daemon

| Function | When to call it |
|-|-|
| `rationer_Rationer_new` | Call it at startup, with the site. |
| `rationer_Rationer_load` | Call it next, if there's a saved file. If that's refused as damaged, carry on without it. |
| `rationer_Rationer_step` | Call it at least once a minute, and once more straight after making cuts. |
| `rationer_Rationer_save` | Call it every few minutes. Write the bytes to a new file, sync it, and rename it over the last. |
| `rationer_Rationer_dark_minutes` | Call it to show a line's recent dark time. |
| `rationer_Rationer_reset_estimate` | Call it once someone has inspected a line that's too large to start, and found that its load has fallen. |

Carry out each step's orders before the next reading: the cuts in order, then the generator, then
the line to restore. Don't loop until there are no more cuts, since a stuck switch is cut again each
time. Show the operator the `faulty_lines`, whose switches didn't obey, and the `too_large_lines`,
which the site hasn't the power to start. Free what you're given with its `rationer_drop_` function,
and use a handle from one thread at a time.

A site may have a **bedtime**. The library then stores energy in the afternoon to light the evening,
and from bedtime until morning it starts the generator only for essential lines. Set
`site.bedtime_minute.is_some` and `site.bedtime_minute.value`, or try `dist/daemon 22:00`.

## Limits that an operator has to know
The library doesn't replace breakers, a physical lockout, or the battery's own protection. It hasn't
been tried on real hardware.

Switches and meters:
- **Report a line as `locked_out` while someone works on it,** or it will be switched back on.
- **A line that's reported off or locked out is taken to draw nothing,** whatever its meter shows.
  So don't report a stuck one that way.
- No essential line is cut while a neighborhood is stuck on, so the inverter may have to trip.
- A surge is taken as load if it lasts 30 seconds, or is on a line that's switched on by hand.
- A restart forgets every timer and fault, including a line's five-minute rest after a cut. So that
  line can come back 30 seconds later.
- A `kind` or a `state` that isn't one of the header's constants aborts the process, as does running
  out of memory, unless the call is made inside `rationer_TRY`.

Lines that stay dark:
- An essential line never takes another essential line's place. A clinic that can't be started
  beside a pump stays dark, unless the generator can start it.
- A neighborhood that needs both the generator and another's place can stay dark, with fuel in the
  tank. It's listed as too large.
- A neighborhood gives up its turn even if it can't be started again.
- A line learns its draw only while it's on, so one that has learned too high a draw needs a reset.
  **Resetting a line whose load is still high can trip the village.**
- At night, a neighborhood can be kept dark to save energy for a much darker one. Both can then be
  dark for a while, with charge in the battery.

Energy:
- **A very dull day can spend the clinic's night.** By day, only the share of the night that's due
  so far is held back. In the same way, a mill can spend the neighborhoods' night.
- Energy is held for a line that needs a generator which has failed, so neighborhoods can be dark
  meanwhile.
- A restored neighborhood is kept on for ten minutes. It may then use the essential lines' charge
  and the battery's reserve, as far as the fuel is counted on to replace them.
- A bedtime costs more dark time in all. In the demo, it cuts the evenings' dark minutes from 7,443
  to 3,926, and raises the month's from 24,490 to 28,618. Homes can be dark with fuel in the tank.

The generator:
- Correct `capacity_watt_hours` once the battery has lost five minutes of the generator's output, or
  the generator can run on beside a full battery all night.
- It may run part loaded, and the fuel then lights homes for less time than was planned.
- A start can be wasted shortly before bedtime, or if a line comes back or a turn falls due while
  it's starting. Neighborhoods that need it in order to start can have it started at each turn.
- It has no shortest run on the fuel reserve, so passing clouds can start and stop it every minute.

## What's proved
These hold for any site, any history and any reading. NOTES.md gives each rule exactly, with its
exceptions. The timings hold only between restarts.

- An essential line is cut only when every ordinary line is seen to be off, and only to end an
  overload. Flexible lines are cut first, and neighborhoods in order of least dark time.
- The cuts end any overload, or else every line that may be cut has been.
- A line is restored only if it's off, rested and not locked out, and its estimated surge fits the
  available power. Lines come back one at a time, in their turn, at least 30 seconds apart.
- A line is cut only if the projection can't carry it, or to make room for one that may take its
  place. Once those 30 seconds are up, a step restores or cuts a line whenever a rested one would
  fit and has no other to wait for.
- Unless it's stuck on, a neighborhood or mill has power only if the essential lines are projected
  to have their energy, and a mill has none while the generator is ordered or there's a shortfall.
- A restored neighborhood keeps its ten minutes, unless there's an overload or the essential lines
  need its energy or its place. At night, energy is left for one with four more dark hours.
- A restored line's surge cuts no line, unless there's an overload.
- No room is made for a neighborhood or mill whose switch is known not to close, and a line that
  can't be started is projected as if it were locked out.
- The generator is ordered just when its rules call for it, and never with no fuel. On the fuel
  reserve it runs only for essential lines, and after bedtime only for them or to finish its
  shortest run.
- The dark minutes, the faults, the lines that are too large, the available power and the shortfall
  are reported exactly. A reset changes nobody's dark minutes.
- `load` accepts what `save` wrote, and gives each line the dark time that was saved under its id,
  and the learned demand unless it's flexible.
- Nothing overflows or panics once a call has begun. Every valid site and reading is accepted, and
  a refused reading or history changes nothing.

The proofs stop at the readings and the orders. They show that the estimates are worked out as
described, and not that a real night or a real surge will match them. They also rely on Stet's
standard library, some of whose claims aren't proved.

## What's only tested
Each proof about the orders covers one step, so what many steps add up to is only tested:
- A battery that could carry the clinic through the night does, and every line comes back after
  faults.
- Turns rotate without flickering, and dark time evens out, even between neighborhoods of which one
  is twice the other's size. Room is made for a line that needs the places of several others.
- Every run of the generator charges the battery, carries a line or brings one back, apart from the
  wasted starts above. With charge to spare, no line stays dark that it could start beside the rest.
- A run for the neighborhoods ends at the fuel reserve, and a charging run ends beside a battery
  that tops out a little short of its capacity.
- A broken meter, a switch that won't close or a line that can't be started costs the others little.
- A surge that fits changes no order, and nothing that's saved.
- A bedtime lights more of the demo's evenings.

Tests also check that `load` refuses a damaged file, that the demo and 40,000 drawn readings give
the answers that were recorded, and that C can call it with up to a million lines. In the worst
case, a step's time grows with the square of the number of lines, and has been timed at 3 to 15
seconds for 100,000.

## Changing it
Start at `Rationer.step` in rationer.stet. It takes in the reading (tracker.stet), projects the
night (outlook.stet), orders the generator (dispatch.stet), and chooses the lines to switch
(switching.stet).

What's proved of the orders is listed in judge.stet and spelled out in rules.stet. Those judge the
code by plain versions that share none of it, in ledger.stet, forecast.stet and plan.stet, so change
a timing or an estimate there too. The tests share the village in bench.tests. To check a change,
run `stet prove --thorough` and then `stet test --thorough --scripts`.
