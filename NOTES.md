# Notes

## Open questions
- **Is a line "off" once it's ordered off, or once it's seen off?** Taken as seen off. So essential
  lines are cut one reading after the last ordinary line, and never while an ordinary line's switch
  is stuck on, even if the inverter then has to trip by itself.
- **How long is "recent"?** Taken as four weeks: the current day and the 27 before it. A minute
  counts the same by day or by night, and whatever made the line dark.

## Rules that must always hold
1. The clinic never loses power while a neighborhood still has it: an essential line is cut only
   after every ordinary line is off.
2. The neighborhood that has had the fewest dark minutes lately is the first to be cut.
3. Switching a line back on never trips the village: lines come back one at a time, and only if the
   estimated surge fits the available power.
4. No home goes dark so that the mill can run: flexible lines are cut before any other.
5. An overload is never left standing while there's a line that may be cut.
6. A line that's locked out, because someone is working on it, is never switched on.
7. The generator is never run dry, and the fuel that's kept for essential lines is left for them.
