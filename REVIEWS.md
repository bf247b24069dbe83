# Reviews

## 2027-01-09, at b047b70
Tried through the C interface:
- 3,000 drawn sites for three days each, with passing clouds, bedtimes and a slow generator, beside
  the library as it was before the ten minutes. Cuts within ten minutes fell from about 118,600 to
  21,100. Those that are left are described under "For the owner".
- Saved files cut short at every length, doubled, zeroed and with each bit flipped, which were all
  refused, and 200,000 altered ones with a good checksum, none of which aborted.
- Stuck and slow switches, a broken meter, a generator that won't start, a restart, and 10,000 lines
  (2 ms a step). The demo gives README.md's figures for dark time with and without a bedtime.
- A wasted start before bedtime, which README.md admits, didn't show in a small search.

Unless a case says otherwise, the site has a clinic (essential), north and south (ordinary). Each
draws 1,000 W, with `starting_watts` of 2,000. The battery holds 100 kWh, with a reserve of 2 kWh
and a 10 kW inverter. The generator gives 4 kW, burns 2 liters an hour and has a reserve of 5.
Morning is 8:00 and evening is 18:00, and there's no bedtime, sun or fuel. Readings come each minute
and straight after cuts, orders are obeyed, and the charge and fuel follow the load with no losses.

### Bug: fuel is burned, even the whole reserve, for a line that the site can't start
**Input.** Replace south with a pump (essential), with `usual_watts` of 2,000 and `starting_watts`
of 12,000. It's off, and the clinic and north are on. Run from 18:00 to 8:00, starting with
17,000 Wh and 5 liters. Beside the clinic, the pump needs 15 kW to start, and the site has 14 at
most.

**The right answer.** The generator stays off. The clinic needs 14 kWh and has 17, and no run can
bring the pump back. README.md says that the generator "doesn't run on for a line that it can't
bring back", and rule 7 in NOTES.md leaves the fuel reserve for essential lines.

**What it did.** The first step lists the pump in `too_large_lines`, and orders the generator. It
runs for 150 minutes, until there's no fuel at all. The pump is never restored. Some of that
energy then goes to north, which is lit from 4:31. With the pump locked out, the generator never
starts, all 5 liters are left, and north is lit from 7:30.

Two more runs, each starting with 31,000 Wh:
- Make the pump an ordinary line, with 30 liters. The generator runs for 281 minutes and burns 9.4
  liters, and the night ends with 21.7 kWh unused. With that line locked out, the same lines are lit
  all night on no fuel.
- Keep the pump essential, with no fuel. North is dark for 551 minutes, and the night ends with
  12.2 kWh unused. With the pump locked out, north is never dark.

NOTES.md rules out only a run that gives such a line *power*, and an earlier ticket kept the runs
that charge the battery. Neither says that energy is made or held for such a line.

### For the owner
The written rules allow each of these, but each could hurt someone.
1. **On the fuel reserve, the generator starts and stops with every cloud.** It has no shortest run
   there. From 13:00, with 8,000 Wh, 5 liters and both neighborhoods locked out, let the sun give 0
   and 3,000 W in alternate minutes. In four hours it's started 75 times, for a minute each. With 50
   liters it's started 4 times. One drawn site had 76 runs of under ten minutes in three days.
2. **On a dull day, a cloud still ends the ten minutes.** From 13:00, with 8,000 Wh and both
   neighborhoods off, let the sun give 6,000 and 0 W in alternate minutes. Each neighborhood is cut
   a minute after it comes back, every 6 minutes, just as before the ticket. The clinic's share of
   the night is short whenever the sun is in. About 20,200 of the drawn cuts had no overload.
3. **Stopping the generator ends the ten minutes.** With a 1,500 W inverter, 60,000 Wh, 50 liters
   and bedtime at 22:00, the generator runs for south from 21:25. North's lockout ends at 21:59.
   It's restored then, and cut at 22:00, since the stop makes an overload. The same happens when the
   fuel reaches its reserve. The drawn sites had 26 such cuts.
4. **The ten minutes can spend the clinic's last charge on a generator that won't start.** Give the
   site an 8 kW generator, and one neighborhood of 7,000 W with `starting_watts` of 1,000. At 8:00,
   with 400 Wh, 50 liters and 10 kW of sun, it's restored, and then the sun goes in. If the
   generator never starts, the clinic is cut at 8:13. Before the ticket, it lasted until 8:27.
5. **A line that's too large to start keeps the mill off.** With one such neighborhood, a full
   battery and 15 kW of sun, the mill is off from 8:00 to 18:00.
6. **The clinic can't take a less important essential line's place.** With `starting_watts` of
   8,500, it stays dark all night beside a 1,000 W pump and a full battery, though it could start
   if the pump were cut for a moment. It is listed as too large.
7. **Sunshine after the evening time is wasted.** With a full 20 kWh battery and 6 kW of sun, both
   neighborhoods are cut at 18:00, though the panels alone could carry everyone.
8. **A switch that's slow to open costs another neighborhood its power.** At 23:00 with 21,000 Wh,
   north is cut. If the reading straight afterwards still shows it on, south is cut too.
9. **A restart forgets a line's rest.** If the daemon restarts just after a cut, that line is
   restored 30 seconds later, and not after 5 minutes.
10. Already in NOTES.md or README.md, and seen as described:
    - A neighborhood that's stuck on at 9,000 W, beside a clinic at 2,000 W, leaves the overload
      standing.
    - A meter that shows 50 kW keeps its line dark for 825 minutes of a night and its neighbor for
      70, and is never in `faulty_lines`.
    - A darker neighborhood's overload cuts the one that's in its ten minutes, and not itself.
    - A `state` of 3 aborts the process.

## 2027-01-09, at 7565924
A second look at the same code, so the bug above still stands. Tried through the C interface:
- Whole months with neighborhoods of unequal size, over a range of batteries.
- About 3,400 drawn sites, each run again with one thing changed: no fuel, no neighborhoods, a slow
  generator, or readings every 5 seconds, with and without surges showing on the meters.
- About 1,700 of those with jittery gauges, and with a restart every 97 minutes. No essential line
  was dark while there was fuel.
- The demo under the address sanitizer, with no bedtime and with 18:00, 0:00 and 7:59. It was clean.

The site and the readings are as in the review above, unless a case says otherwise.

### Bug 1: a slightly larger neighborhood is dark all night, every night
**Input.** North draws 1,100 W, which is also its `usual_watts`, and south 1,000 W. The battery
holds 30 kWh, and the sun gives 8,000 W from 8:00 to 18:00, which fills it each day. Run for 28 days
from 18:00, starting with a full battery and every line on.

**The right answer.** They take turns, and each is dark for about half of the nights' 23,520
minutes. There's 14 kWh a night to share, beyond the clinic's and the reserve. SPEC.md asks for dark
hours shared "fairly across weeks". NOTES.md allows a neighborhood that's "much smaller" to have a
third of the others' dark time. This one is a tenth smaller, and has a 28th.

**What it did.** North is dark for all 23,520 minutes, from 18:00 to 8:00 on each of the 28 nights.
South is dark for 841, or 30 a night. No line is listed as faulty or too large. With north at
1,000 W, they have 12,195 and 12,193.

North also gets no light on any night with a battery of 24, 26, 28 or 29 kWh. At 1,500 W, it's the
same after twelve weeks. With the demo's evening peak and wandering draws, 1,100 W is shared evenly,
but 1,500 W beside a 32 kWh battery gives 22,155 dark minutes against 1,264.

### Bug 2: the generator runs all night for a neighborhood that it doesn't light
**Input.** The inverter gives 4,000 W. North and south each draw 2,000 W, and south has
`starting_watts` of 4,000. North has had 900 more dark minutes, as after a lockout. Run from 18:00
to 8:00, with a full battery, 50 liters, north on and south off. South could start beside the
clinic alone, so it isn't too large. But it can't start beside north, or yet take north's place.

**The right answer.** The generator stays off. The inverter carries the lines that are on, there's
no shortfall, and no run brings south back. README.md says that "over a whole night it isn't started
or kept running for neighborhoods that stay dark, even while others are on".

**What it did.** It runs for all 840 minutes and burns 28 liters, with the battery full throughout.
South is dark all night, and isn't listed. With south locked out, the same lines are lit on no fuel.

It needs no history. Take a 5,000 W inverter, a 2 kW generator that burns 1 liter an hour, and two
neighborhoods of 3,000 W with `starting_watts` of 1,000. Only one can be on, with or without the
generator. From the same start it runs all night, burns 14 liters, and leaves 72 kWh in the battery.
With no fuel, each has the same 420 dark minutes.

NOTES.md does say that it starts "when the village needs more power than it has", which disagrees
with README.md here. Unlike in the earlier bug, no line is too large and no energy is lacking.

### Bug 3: with readings every few seconds, a line's own surge cuts it or starts the generator
**Input.** Read every 5 seconds, as README.md allows. A restored line draws its `starting_watts` on
top for 6 seconds, as the header describes, so one reading shows that.
- Add a mill of 3,000 W with `starting_watts` of 6,000, which is off. Run from 16:00 to 18:00, with
  a full 20 kWh battery and 9,000 W of sun.
- Or, with no mill, give south `starting_watts` of 6,000. Run from 9:00 to 10:00, with south off,
  6,000 Wh, 5,000 W of sun and 50 liters.

**The right answer.** The line comes on and stays on, with no generator, as it does with a reading
each minute. The surge is just what was estimated and fits the available power, and the sun alone
carries every line afterwards.

**What it did.** The mill is restored at 16:00:25 and cut 5 seconds later, while the village draws
12 kW of the 19 that are available. That happens again at 17:00:30, so it works for 10 seconds in
two hours. In the second case, the generator is ordered 5 seconds after south is restored, with no
shortfall, and runs for 30 minutes.

In a copy of the demo's month, read this way, 105 of the mill's 133 restorations are cut within 10
seconds. It's on for 8,128 minutes, against 15,086 when the meters don't show surges.

### For the owner
The written rules allow each of these, but each could hurt someone.
1. **A dull morning spends the clinic's night on the neighborhoods.** From 8:00, with 30,000 Wh and
   300 W of sun until 18:00, they stay on until about 14:00, and the clinic is dark from 5:00 to
   8:00. With them locked out, it's never dark and 9 kWh are left.
2. **A dull morning spends the neighborhoods' night on the mill,** in spite of rule 4's words. From
   8:00, with 75,000 Wh and 1,000 W of sun until 18:00, a 3,000 W mill runs for 417 minutes. The
   neighborhoods are then dark for 621. With the mill locked out, they're never dark.
3. **A battery that never reads quite full wastes fuel.** Take a 20 kWh battery, and an 8 kW
   generator that burns 4 liters an hour. A night from full takes 12.7 liters. If the charge tops
   out at 19,900 Wh, as an aging battery's may, it takes 29.9.
4. **A neighborhood gives up its turn even if it can't be started again.** From 18:00, with
   40,000 Wh, south off and north's `starting_watts` at 9,000, north is cut for south at 18:29. It's
   dark for the rest of the night, and 12 kWh are left. It is listed as too large.
5. **A line that's reported off or locked out is taken to draw nothing, whatever its meter shows.**
   README.md says to report a line that "has a fault" as `locked_out`. If a daemon does so for north
   while it's stuck on at 8,000 W, south is restored, with a surge to 12 kW on the 10 kW inverter.
   The header does say that such a line is off.
