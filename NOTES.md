# Notes

## Rules that must always hold
The **available power** is that of the panels, the inverter unless the battery is empty, and the
generator if it's running and is to keep running. An **overload** is a draw of more than that, so
stopping the generator can cause one. The **plan** is the load that the projection allows. It counts
on the **spare fuel**, which is what's above the fuel reserve, even before the generator starts.

1. The clinic never loses power while a neighborhood still has it: an essential line is cut only
   after every ordinary line is off.
2. The neighborhood that has had the fewest dark minutes lately is the first to be cut.
3. Switching a line back on never trips the village: lines come back one at a time, at least 30
   seconds apart, never along with a cut, and only if the estimated surge fits the available power.
4. Flexible lines are cut before any other, and none is left on or restored while there's a
   shortfall, unless it's stuck on.
5. An overload is never left standing while there's a line that may be cut.
6. A line that's locked out, because someone is working on it, is never switched on.
7. The generator is never run dry, and the fuel that's kept for essential lines is left for them.
   It burns that reserve only while an essential line is in service, and those lines are short or
   have less than 15 minutes of its output over.
8. A flexible line never runs on fuel unless it's stuck on: it's switched off whenever the generator
   is ordered to run. It may later run on charge that the generator left in the battery.
9. An essential line is never cut once the cuts before it have ended the overload.
10. No reading or saved file can abort the daemon, as long as it's of the header's types.
11. Every line that's too large to start is listed, in the site's order, and no other.
    - That's an essential or ordinary line that's off but not locked out, and whose estimated surge
      is more than the panels, the inverter's rating and an ordered generator could supply beside
      the essential and stuck lines that are on. This goes by the meters, with any surge.
    - The list changes no order. After bedtime it includes any dark neighborhood that could only be
      started with the generator, and that needs no reset.
12. A reset never changes anyone's dark minutes. It puts one line's learned draw back to
    `usual_watts` for every hour, and forgets its last draw.
13. No line is cut to make room for a neighborhood or mill whose switch is known not to close.
14. From bedtime until morning, the generator is ordered only for essential lines, or to finish its
    shortest run. It isn't run for neighborhoods then, whether they lack energy or power.
15. Unless it's stuck on, a neighborhood has power in the evening only if the battery, with what the
    generator can make by bedtime, is projected to carry the essential lines until morning.
16. A neighborhood that the library restores stays on for ten minutes, even if the sun goes in, the
    charge falls, bedtime comes or another neighborhood is due its turn.
    - It's still cut at once if the plan lacks the energy for the essential lines alone, with the
      reserves, or to make room for a dark essential line. That plan counts on the spare fuel.
    - On an overload it's cut in its usual turn, even if cutting a darker one would have ended that.
    - It's cut after any other neighborhood with equal dark time, and before any with more. So those
      with more stay on for as long as it does. A dark neighborhood can't take any of those places,
      and the generator's rules don't count on them.
    - They may all use what's being stored for the evening.
    - The ten minutes last while fewer than 600 seconds have passed since the step that restored it.
      They end early if it's cut, or if a reading shows it off or locked out. One that's on at
      startup or is switched on by hand gets none, and nor does a mill.
17. No fuel is burned and no line is cut for a line that the site can't start. It's planned for as
    if it were locked out, and no line waits for it, until it can be started.
    - That's a dark essential or ordinary line whose `starting_watts` plus its usual draw at that
      hour is more than the site can supply beside the essential and stuck lines that are on. So one
      that's held off only by its last draw keeps its energy and is in the shortfall, and the mill
      waits for it.
    - That supply is the panels, the inverter's rating, and the generator if there's fuel that may
      be burned for that line, as the generator was ordered before the step. So a neighborhood that
      needs the generator isn't started on a run that's only for essential lines.
    - A generator that has failed still counts, since it's tried again.
18. From the evening time until morning, no neighborhood is lit on energy that one with four more
    dark hours needs in order to come back, even if both are then dark and charge goes unused.
    - The ten minutes and the order of cuts still stand, so a mill may go first.
    - Nothing is left for a darker one whose estimated surge, with any high last draw, the site
      couldn't supply beside the essential and stuck lines. A generator that has failed doesn't
      count toward that.
    - Nor is it if the energy that neighborhoods may have is less than an hour of its estimated
      draw. That energy is what the plan has, with the spare fuel, beyond what those lines need.
    - Otherwise a small neighborhood may use what a large one can't. So one that's much smaller than
      the rest can still have less dark time.
19. In the 30 seconds after a line is restored, a surge that fits the available power never cuts a
    line or starts the generator.
    - While fewer than 30 seconds have passed since the step that restored a line, what it draws
      above the draw that was estimated at that step is surge, up to its `starting_watts`. That
      isn't learned, and isn't its last draw.
    - A reading that shows more than the available power counts in full, with the generator as it
      was ordered before the step.
    - A generator that's carrying a surge isn't stopped until that's over, unless it has no fuel
      that may be burned for those lines. Rules 5, 7 and 14 then stand, and the surge is cut as an
      overload.

## Other rules
A site of more than a million lines is refused, so that no sum can overflow.

Dark time:
- "Recent" is four weeks: the current day and the 27 before it. Those days are counted from the
  first start, and not from midnight. A minute counts the same by day or by night, and whatever made
  the line dark.
- A new line starts with no dark minutes, so it's cut first, perhaps for whole nights, until it has
  caught up with the others.

Planning:
- At night, the battery holds back what essential lines are projected to need until morning, and
  its reserve. Ordinary lines share the rest, and whatever the spare fuel can make before any
  bedtime.
- While the fuel is below its reserve, the battery's reserve is at least 15 minutes of the
  generator's output, or the whole battery if that's less.
- By day the plan looks an hour ahead at the present sunshine, and the essential lines' night is
  stored evenly between morning and evening. So a cloud on a dull day can cut a neighborhood, even
  in its ten minutes.
- A flexible line runs only on what's left once the whole village's night is provided for in the
  same way.
- Each line's draw is learned for each hour of the day, in about a week. A night that's unlike the
  others shows only as the charge falls, and the reserves have to cover it.
- Estimates don't fade, and a saved one outlasts a change to an essential or ordinary line's
  `usual_watts`.
- Nothing is learned from a meter that shows over twice what the site could supply. The reading
  still counts as an overload. If the meter's last such reading was from 5 minutes to 2 hours
  before, it's also taken as the line's last draw, so the line stays off for an hour.
- An impossible draw is treated as real. So while a meter stays broken, its line is dark, the
  neighborhoods are cut for about 5 minutes each hour when it's tried, and it isn't in
  `faulty_lines`. A reset doesn't forget that its meter misread, so one more such reading within
  those 2 hours keeps it off for an hour again.
- No energy is set aside for a line that's locked out, for a neighborhood or mill whose switch won't
  close, or between tries at an essential line's. The shortfall leaves them out too.

Switching:
- A line is off once it's seen off, and not once it's ordered off. So essential lines are cut one
  reading after the last ordinary line.
- No forecast cuts an essential line. On an overload they go from the last listed to the first.
- Cuts go in order and stop once they're enough, so a small line may go along with a large one that
  would have been enough alone.
- Ordinary lines with equal dark time are cut in the order listed, and restored in the reverse.
- A dark line that has had its rest takes the places of lit ones if it would then fit. An essential
  line takes those of neighborhoods and mills at once, but never another essential line's, and a
  neighborhood takes those of mills at once. A neighborhood or mill takes the places of its own kind
  once it has had 30 more dark minutes than they have.
- Essential lines come back first, and then those that have been dark longest. One that can't fit is
  passed over, but flexible lines wait until every other line in service is on.
- A line rests for 5 minutes after it goes off, and comes back only with energy to spare for half an
  hour. One that's off at startup doesn't rest, but nothing is restored in the first 30 seconds.
- A line's estimated surge is its `starting_watts` plus its usual draw at that hour, or plus its
  last draw if that was higher and it went off within the hour.
- A switch that hasn't obeyed by the next reading is reported, until it's seen as it was ordered or
  is locked out. Other lines are cut in place of one that's stuck on.
- An essential line whose switch won't close keeps its turn, and is tried every 30 minutes.
- A neighborhood or mill whose switch won't close is tried at most every 30 minutes, when it fits as
  things are and no other line can be brought back. No line is cut for it or waits for it, and the
  generator is neither started nor kept running for it. Since the switch may close after all, a try
  is followed by the usual 30 seconds in which nothing is restored.

The generator:
- It starts as soon as a shortage of energy is foreseen, if the battery has room for half an hour of
  its output.
- It's started or kept running for power only if that keeps on a line that would be cut, or lets one
  come back that couldn't without it. The lines in service also have to lack power all together, or
  one has to lack no more than its output beside those that are on. That counts the essential and
  ordinary lines, or for the reserve just the essential ones, and any line that's stuck on.
- So while the village lacks neither energy nor steady power, it isn't started for the turn of a
  neighborhood that needs both its power and another's place. The mill waits for that one.
- A line would be cut if it lacks power now, if the charge that it may use is to run out within half
  an hour, or if a dark line is to take its place. At night, neighborhoods' charge isn't to run out
  if it's enough for as long as they're planned for.
- A charging run doesn't start early for a dark neighborhood. While all the charge is held for the
  essential lines that are on, it waits for the battery to have that room, even with fuel to spare.
- It may run because a mill's switch is stuck on, if that keeps other lines on, and even on the
  reserve for essential ones. The mill then runs on fuel until someone locks it out.
- It's neither started nor kept running to give power to a neighborhood that would be dark anyway
  for lack of energy. That energy includes the spare fuel's, less 10 minutes of it unless the
  generator is already running, and what the neighborhood would get by taking others' places.
- While a neighborhood is to be cut at that step, it isn't started to keep the others on, and an
  overload doesn't stop it. The reading after the cuts decides.
- It isn't started to save a place that's taken at that same step. A line that's resting, a mill
  that's cut first, or the 30 seconds after a restoration are taken to leave it the time to start.
- It isn't started for a dark neighborhood until the lines that can come back without it have,
  unless that one needs it even beside the essential lines alone, and would fit after all of them.
- It's started for a dark essential line if that would fit after those listed before it, and any
  that's restored at that step. It's counted on to charge an empty battery for that line.
- It isn't run to give power to a line whose surge is more than the whole site could supply, beside
  the essential and stuck lines that are on. So on an overload it's started at the reading after the
  cuts, unless a switch is stuck on.
- It runs for at least 30 minutes unless the fuel falls to the reserve, and stops when the battery
  has room for less than 5 minutes of its output, or the shortage is covered with 15 minutes over.
- If the battery's reserve is less than 15 minutes of its output, a run for the neighborhoods can go
  on into the fuel reserve, until the essential lines have that much to spare.
- One night may use all the fuel above the reserve. None is held back for the rest of a cloudy week.
- It isn't started for ordinary lines with less than 30 minutes of fuel above the reserve.
- If it isn't running 3 minutes after its order, or stops by itself, it's reported and not relied
  on. It's tried again after 15 minutes.
- One that was started by hand isn't counted on, unless the library wants it running too.

With a bedtime, these come before the other rules in this section. "The evening" runs from the
evening time until bedtime.
- A bedtime is at least an hour after the evening time, and is before the morning time. It may be
  midnight or later. Any other is refused as `bad_bedtime`. A daemon that leaves the field zeroed
  has none.
- By day, what the neighborhoods in service usually take over the evening is stored on top of the
  essential lines' night and the reserve, as far as the battery has room. It falls due evenly from
  halfway between the morning and evening times until the evening time, looking an hour ahead. That
  halfway minute and the amount due are rounded down.
- Neighborhoods get only the energy that's left, but what's being stored still counts toward their
  power, so it may supply a surge. The shortfall counts it, so the generator may start for it.
- In the evening, a neighborhood needs energy only until bedtime to stay on or come back. One that's
  stuck on is counted until morning, and a mill waits until the whole village is provided for until
  morning.
- The evening's shortfall is the whole night's, and the generator runs for it. But the plan counts
  only on what it can make by bedtime.
- With less than 30 minutes to go until bedtime, it isn't started for neighborhoods, and no fuel is
  counted on for them unless it's ordered. An order for essential lines in the same step counts.
- A start for a dark neighborhood counts on all the time until bedtime. The 10 minutes that are left
  out of the fuel aren't left out of that time.
- From bedtime, the neighborhoods share what the battery can spare until morning, as on a night with
  no spare fuel.
- A run that's under way at bedtime goes on for essential lines as any other would, until they have
  15 minutes of its output over.

Restarts:
- Only dark time and learned demand are saved, so the bedtime has to be given again.
- The time that a daemon was down counts only if it's passed as `elapsed_seconds`.
