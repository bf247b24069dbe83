# Reviews

## 2027-01-09, at b047b70
Tried through the C interface:
- 3,000 drawn sites for three days each, with passing clouds, bedtimes and a slow generator, beside
  the library as it was before the ten minutes. Cuts within ten minutes fell from about 118,600 to
  21,100. Those that are left are described under "For the owner".
- Saved files cut short at every length, doubled, zeroed and with each bit flipped, which were all
  refused, and 200,000 altered ones with a good checksum, none of which aborted.
- Stuck and slow switches, a broken meter, a generator that won't start, a restart, and 10,000 lines
  (2 ms a step). The demo gives README.md's figures for dark time with and without a bedtime.
- A wasted start before bedtime, which README.md admits, didn't show in a small search.

Unless a case says otherwise, the site has a clinic (essential), north and south (ordinary). Each
draws 1,000 W, with `starting_watts` of 2,000. The battery holds 100 kWh, with a reserve of 2 kWh
and a 10 kW inverter. The generator gives 4 kW, burns 2 liters an hour and has a reserve of 5.
Morning is 8:00 and evening is 18:00, and there's no bedtime, sun or fuel. Readings come each minute
and straight after cuts, orders are obeyed, and the charge and fuel follow the load with no losses.

### Bug: fuel is burned, even the whole reserve, for a line that the site can't start
**Input.** Replace south with a pump (essential), with `usual_watts` of 2,000 and `starting_watts`
of 12,000. It's off, and the clinic and north are on. Run from 18:00 to 8:00, starting with
17,000 Wh and 5 liters. Beside the clinic, the pump needs 15 kW to start, and the site has 14 at
most.

**The right answer.** The generator stays off. The clinic needs 14 kWh and has 17, and no run can
bring the pump back. README.md says that the generator "doesn't run on for a line that it can't
bring back", and rule 7 in NOTES.md leaves the fuel reserve for essential lines.

**What it did.** The first step lists the pump in `too_large_lines`, and orders the generator. It
runs for 150 minutes, until there's no fuel at all. The pump is never restored. Some of that
energy then goes to north, which is lit from 4:31. With the pump locked out, the generator never
starts, all 5 liters are left, and north is lit from 7:30.

Two more runs, each starting with 31,000 Wh:
- Make the pump an ordinary line, with 30 liters. The generator runs for 281 minutes and burns 9.4
  liters, and the night ends with 21.7 kWh unused. With that line locked out, the same lines are lit
  all night on no fuel.
- Keep the pump essential, with no fuel. North is dark for 551 minutes, and the night ends with
  12.2 kWh unused. With the pump locked out, north is never dark.

NOTES.md rules out only a run that gives such a line *power*, and an earlier ticket kept the runs
that charge the battery. Neither says that energy is made or held for such a line.

### For the owner
The written rules allow each of these, but each could hurt someone.
1. **On the fuel reserve, the generator starts and stops with every cloud.** It has no shortest run
   there. From 13:00, with 8,000 Wh, 5 liters and both neighborhoods locked out, let the sun give 0
   and 3,000 W in alternate minutes. In four hours it's started 75 times, for a minute each. With 50
   liters it's started 4 times. One drawn site had 76 runs of under ten minutes in three days.
2. **On a dull day, a cloud still ends the ten minutes.** From 13:00, with 8,000 Wh and both
   neighborhoods off, let the sun give 6,000 and 0 W in alternate minutes. Each neighborhood is cut
   a minute after it comes back, every 6 minutes, just as before the ticket. The clinic's share of
   the night is short whenever the sun is in. About 20,200 of the drawn cuts had no overload.
3. **Stopping the generator ends the ten minutes.** With a 1,500 W inverter, 60,000 Wh, 50 liters
   and bedtime at 22:00, the generator runs for south from 21:25. North's lockout ends at 21:59.
   It's restored then, and cut at 22:00, since the stop makes an overload. The same happens when the
   fuel reaches its reserve. The drawn sites had 26 such cuts.
4. **The ten minutes can spend the clinic's last charge on a generator that won't start.** Give the
   site an 8 kW generator, and one neighborhood of 7,000 W with `starting_watts` of 1,000. At 8:00,
   with 400 Wh, 50 liters and 10 kW of sun, it's restored, and then the sun goes in. If the
   generator never starts, the clinic is cut at 8:13. Before the ticket, it lasted until 8:27.
5. **A line that's too large to start keeps the mill off.** With one such neighborhood, a full
   battery and 15 kW of sun, the mill is off from 8:00 to 18:00.
6. **The clinic can't take a less important essential line's place.** With `starting_watts` of
   8,500, it stays dark all night beside a 1,000 W pump and a full battery, though it could start
   if the pump were cut for a moment. It is listed as too large.
7. **Sunshine after the evening time is wasted.** With a full 20 kWh battery and 6 kW of sun, both
   neighborhoods are cut at 18:00, though the panels alone could carry everyone.
8. **A switch that's slow to open costs another neighborhood its power.** At 23:00 with 21,000 Wh,
   north is cut. If the reading straight afterwards still shows it on, south is cut too.
9. **A restart forgets a line's rest.** If the daemon restarts just after a cut, that line is
   restored 30 seconds later, and not after 5 minutes.
10. Already in NOTES.md or README.md, and seen as described:
    - A neighborhood that's stuck on at 9,000 W, beside a clinic at 2,000 W, leaves the overload
      standing.
    - A meter that shows 50 kW keeps its line dark for 825 minutes of a night and its neighbor for
      70, and is never in `faulty_lines`.
    - A darker neighborhood's overload cuts the one that's in its ten minutes, and not itself.
    - A `state` of 3 aborts the process.
