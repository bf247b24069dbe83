# Village Power Rationer
A library for the C daemon of a solar minigrid. The daemon reads the meters and works the switches.
The library projects the night, postpones flexible loads such as a grain mill, orders generator runs
or rotating cuts, and restores lines one at a time. It shares dark time over four weeks. It has no
clock, files or threads of its own.

## Try it
    stet release rationer.stet --lib c -o dist/c
    cc -O2 -iquote dist/c hosts/c/daemon.c hosts/c/village.c dist/c/rationer_rt.c dist/c/librationer.a -pthread -lm -o dist/daemon
    dist/daemon

That runs a simulated village through a rainy month, and prints each day's generator time and each
line's dark minutes. Start your own daemon from hosts/c/daemon.c. The header, dist/c/rationer.h,
explains every field.

## A neighborhood's ten minutes
Once the library restores a neighborhood, it keeps it on for ten minutes, even if the sun goes in,
the charge falls, bedtime comes or another neighborhood is due its turn. There's no setting. It's
still cut at once on an overload, if the plan lacks the energy for the essential lines alone with
the reserves, or to make room for a dark essential line. A mill gets no such time, and nor does a
neighborhood that's on at startup or is switched on by hand.

Neighborhoods are still cut in order of least dark time, so **those that have had more dark time
stay on with it.** Meanwhile they may use what's being stored for the evening, and even the
essential lines' charge, as far as the spare fuel is counted on to replace it.

## Sharing the night
A small neighborhood has the energy to last until morning sooner than a large one does. So that it
doesn't take every night, it's cut or stays off while one with at least four hours more dark time is
waiting for that energy. **Both can then be dark for a while, with charge in the battery.** That
doesn't apply by day, or if the darker one couldn't be started, or lit for an hour.

## A bedtime
A site may set a bedtime, to light the evening first and keep the night quiet:

    site.bedtime_minute.is_some = true;
    site.bedtime_minute.value = 22 * 60;

It has to be at least an hour after `evening_minute` and be before the next `morning_minute`, or
`new` refuses it as `bad_bedtime`. A daemon that leaves the field zeroed has none. It isn't saved.

The afternoon then stores what the neighborhoods usually take from the evening time until bedtime,
and in the evening they need energy only until bedtime. From then until morning, the generator is
started only for essential lines. To run the demo with a bedtime:

    dist/daemon 22:00

That prints two more rows: each line's dark minutes in the evenings, and the generator's minutes
from bedtime until morning.

| Minutes in the demo's month | No bedtime | Bedtime at 22:00 |
|-|-:|-:|
| Neighborhoods dark from 17:00 to 22:00 | 7,443 | 3,926 |
| Neighborhoods dark in all | 24,490 | 28,618 |
| Generator running from 22:00 to 8:00 | 192 | 0 |

**A bedtime has its costs.** There's more dark time in all. Neighborhoods are cut on dull
afternoons, to store their evening. And homes can be dark after bedtime with fuel in the tank.

**A start shortly before bedtime can be wasted.** Beside a full battery with little over the
essential lines' night, the generator may be started for a neighborhood that only just has the
energy until bedtime. That can be lost during its 5-minute rest, and the generator then runs its 30
minutes for nobody.

## Calling it
| Call | When |
|-|-|
| `rationer_Rationer_new` | At startup, with the lines, the battery, the generator and the hours of daylight |
| `rationer_Rationer_step` | Every few seconds or at least once a minute, and once more straight after making cuts |
| `rationer_Rationer_save` | Every few minutes. Write the bytes to a new file, sync it, and rename it over the last |
| `rationer_Rationer_load` | After `new`, if there's a saved file. If it's refused as damaged, carry on without it |
| `rationer_Rationer_dark_minutes` | To show a line's recent dark time |
| `rationer_Rationer_reset_estimate` | Once someone has inspected a line that's too large to start, and found that its load has fallen |

Carry out each step's orders before the next reading: the cuts in order, then the generator, then
the line to restore. Don't loop until there are no more cuts, since a stuck switch is cut again each
time. Report where each switch really is, and report a line as `locked_out` if it's being worked on
or has a fault, **or the library will switch it back on.** Free what you're given with its
`rationer_drop_` function, and use a handle from one thread at a time.

For 30 seconds after the library restores a line, what it draws above its estimate is taken as
surge, up to its `starting_watts`. That isn't learned, cuts no line and starts no generator, unless
the reading shows an overload. **A longer surge, or one on a line that's switched on by hand, is
taken as load.**

Show the operator each step's `faulty_lines` and `too_large_lines`. A line is too large to start if
it's essential or ordinary, it's off but not locked out, and its estimated surge is more than the
panels, the inverter's rating and an ordered generator could supply beside the essential and stuck
lines that are on. The list changes no order. After bedtime it includes any dark neighborhood that
could only be started with the generator, and that needs no reset.

While a dark line can't be started even at its usual draw, and with any fuel that it may have, it's
planned for as if it were locked out. It gets no energy or fuel, it isn't in the shortfall, and no
line waits for it. It comes back once it can start.

A line learns only while it's on, and estimates don't fade. So **only a reset frees such a line from
a learned draw,** and correcting its `usual_watts` isn't enough once there's a saved history. A
reset puts its learned draw back to `usual_watts` for every hour, and forgets its last draw.
**Resetting a line whose load is still high can trip the village.**

The generator is run for power only to keep on a line that would be cut, or to let one come back
that couldn't without it. **It may still run part loaded for a neighborhood that's on,** and to
finish its shortest run of 30 minutes. The plan counts on its whole output, so beside a full battery
the fuel lights homes for less time than was planned. Neighborhoods that need it only in order to
start can have it started at each change of turn.

A charging run takes the battery as full once it has room for less than five minutes of the
generator's output. **A battery that has lost more than that needs its `capacity_watt_hours`
corrected,** or the generator can run on beside it for the rest of the night.

The library doesn't replace breakers, a physical lockout, or the battery's own protection.

## What's proved
These hold for any site, any history and any reading. The claims are in rationer.stet, and the rules
that they name are in rules.stet. They judge the code by plain versions that share none of it:
ledger.stet for what the readings have shown, forecast.stet for the projection, and plan.stet for
the load that the projection allows. To change a timing or an estimate, change it there too.

The rules use these terms:
- The **available power** is that of the panels, the inverter unless the battery is empty, and the
  generator if it's running and is to keep running. An **overload** is a draw of more than that, so
  stopping the generator can cause one.
- The **plan** is the load that the projection allows. At night it looks ahead until morning. By day
  it looks an hour ahead at the present sunshine, and stores a share of the coming night. It counts
  on the **spare fuel**, which is what's above the fuel reserve, even before the generator starts.
- A dark line is **due** once it has had its rest, can be started, and has no line to wait for.
- A dark essential or ordinary line **can't be started** if its `starting_watts` and usual draw are
  more than the site can supply for it, as NOTES.md describes. The projection is then just what it
  would be if that line were locked out, so no energy, fuel or room is found for it.
- A restored line's **surge** is left out of what's learned, and out of the plan unless there's an
  overload. The metered load always includes it.

One limit applies throughout. **A restart forgets timers and faults,** including a line's rest and
its ten minutes.

Cuts:
- An essential line is cut only if the reading shows every ordinary line off, and the cuts before it
  would leave the load over the available power. They go from the last listed to the first.
- Flexible lines are cut before any other, and ordinary lines in order of least dark time.
- If the cuts are carried out, the metered load fits the available power, or else every line that
  may be cut has been. Others are cut in place of a switch that's stuck on. But no essential line
  may be cut while a neighborhood is stuck on, so that overload can be left standing.
- A neighborhood in its ten minutes is cut only on an overload that the cuts before it wouldn't end,
  if the plan lacks the energy for the essential lines alone with the reserves, or to make room for
  a dark essential line. So a cloud on a dull day, or the generator's stop at bedtime, can still cut
  it. It's never cut to give another neighborhood its turn. The ten minutes begin and end just as
  NOTES.md says.
- A line is cut only if the plan can't carry it beside the lines that are still on and what it has
  to leave for darker neighborhoods, or to make room for one that's due and may take its place. Cuts
  go in order and stop once they're enough, so a small line may go along with a large one that would
  have been enough alone.
- Unless there's an overload, a line is cut only if it would have to be without the surge. The
  generator's stop at bedtime or the fuel reserve can make a surge an overload.
- At night, a neighborhood is left on or restored only if the plan also has the energy to bring back
  any one that's waiting with four more dark hours. That doesn't hold of one that's stuck on or is
  kept on for ten minutes, or if the darker one couldn't be started, or lit for an hour.
- While the whole village is on and lacks neither energy nor power, only flexible lines are cut,
  unless one of those is stuck on.
- No line is cut to make room for a neighborhood or mill whose switch is known not to close.
- Unless it's stuck on, a neighborhood or mill has power only if the plan provides for the essential
  lines and ends with both reserves intact. Fuel doesn't count if the generator has failed. A
  neighborhood in its ten minutes can draw on the battery's reserve, if fuel is to replace it.

Restorations:
- A line is restored only if it's off, rested and not locked out, and the metered load plus its
  estimated surge fits the available power. The estimate is the one that NOTES.md gives.
- Lines are restored one at a time, in their turn, at least 30 seconds apart, and never along with a
  cut.
- Once those 30 seconds are up, a step restores or cuts a line whenever one that's due would fit,
  as things are or in the place of one line that it may replace. A neighborhood may not replace one
  that's in its ten minutes, or any that has had more dark time than such a one.
- A switch that didn't close is tried at most every 30 minutes. A neighborhood's or a mill's is
  tried only if it fits as things are, and no line that's due would fit in either of those ways. If
  it fits and has no line to wait for, the step tries it, or else restores or cuts another line.

The generator:
- At each step, it's ordered to run just when `rules.needs_generator` calls for it, and never with
  no fuel. NOTES.md gives that rule in words. Whether a run goes on to light anyone is only tested.
- With the fuel at or below its reserve, it's ordered only while essential lines lack power, or have
  less than 15 minutes of its output to spare. They can lack power for their own surge, or because
  another line is stuck on. There's no shortest run then, so passing clouds can start and stop it
  every minute.
- With the fuel below its reserve, a neighborhood or mill that isn't stuck on has power only if the
  essential lines have those 15 minutes to spare, or a whole battery if that's less.
- Beside a full battery with every neighborhood off, it's ordered only for essential lines, to
  finish its shortest run, or if the charge and the spare fuel have the energy for a neighborhood.
- While it's ordered, no flexible line is restored, and each one that's on is cut unless it's stuck.
  One may later run on charge that the generator left in the battery.

With a bedtime:
- From bedtime until morning, the generator is ordered only to finish its shortest run, or while
  essential lines lack power or have less than 15 minutes of its output to spare. In the 29 minutes
  before bedtime, it's started only for them.
- From the evening time until morning, a neighborhood or mill that isn't stuck on has power only if
  the battery is projected to carry the essential lines until morning and keep its reserve. That
  counts what the spare fuel can make by bedtime, even if the battery hasn't the room for it.
- No flexible line is left on or restored while there's a shortfall, unless it's stuck. That counts
  the evening that's being stored, and the hours after bedtime.
- The other rules still hold. The plan then stores the evening by day, and in the evening it gives
  neighborhoods energy only until bedtime, as NOTES.md describes.

Records and reports:
- A line's dark time is the time for which readings showed it off or locked out, in the current day
  and the 27 before it. `dark_minutes` returns that, rounded down.
- The faulty lines, a failed generator, the available power and the shortfall are reported exactly.
- Every line that's too large to start is listed, in the site's order, and no other.
- A reset changes that line's learned draw and last draw, and nothing else, so it never changes
  anyone's dark minutes. It's refused only for a line that doesn't exist, and then changes nothing.
- `load` accepts what `save` wrote, and gives each line the dark time that was saved under its id,
  and the learned demand unless it's flexible.

Calls:
- No arithmetic overflows, no index is out of range, and nothing else panics once a call has begun.
- `new` refuses only a site that `rules.is_valid` rules out. A reading is refused only for the wrong
  number of meters or an impossible time of day. A refused reading or history changes nothing.

The proofs stop at the readings and the orders. They show that the estimates are worked out as
described, and not that a real night or a real surge will match them. They also rely on Stet's
standard library, a few of whose claims aren't proved.

## What's only tested
- What many steps add up to: a battery that could carry the clinic until morning does, turns rotate
  without flickering, the demo's dark time evens out over a month, and every line comes back after
  faults.
- That a run for the neighborhoods ends at the fuel reserve. If the battery's reserve is less than
  15 minutes of the generator's output, it can go on until the essential lines have that to spare.
- That neighborhoods of unequal size share their nights, where one is up to twice the other.
- That the generator's rules do their job: with charge to spare, no line stays dark that it could
  start beside the lines that are on, even if switches are stuck.
- That every run charges the battery, carries a line or brings one back, on drawn sites of any size,
  and that none is started in a night that the battery and the inverter can carry. A start can still
  be wasted shortly before bedtime, or if a line comes back or a turn falls due while it's starting.
- That a charging run ends beside a battery that tops out a little short of its capacity.
- That a surge within the panels' and the inverter's power changes no order, or what's saved.
- That a line that keeps overloading, or whose meter is broken, costs the others little.
- That a neighborhood or mill whose switch won't close costs the other lines and the generator no
  more, over a night, than if it were locked out.
- That a line that can't be started leaves eight hours' orders just as if it were locked out.
- That a bedtime lights more of the demo's evenings, and that a bad one is refused as `bad_bedtime`.
- That the bedtime's rules don't touch a site that has none. The demo's month is compared with
  test/month.txt.
- That the ten minutes change no order while no neighborhood is in them. The orders for 40,000 such
  drawn readings are compared with a record.
- That room is made for a line that needs the places of several others.
- That `load` refuses a damaged file.
- The C callers, up to a site of a million lines. In the worst case, a step's time grows with the
  square of the number of lines, and has been timed at 3 to 15 seconds for 100,000.

## What's checked at run time
A `kind` or a `state` that isn't one of the header's constants aborts the process, as does running
out of memory, unless the call is made inside `rationer_TRY`. Nothing has been tried on real
hardware.

NOTES.md has the rules that must always hold, and the timings and smaller rules.
