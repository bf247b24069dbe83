# Village Power Rationer
A library for the C daemon of a solar minigrid. The daemon reads the meters and works the switches.
The library projects the night, postpones flexible loads such as a grain mill, orders generator runs
or rotating cuts, and restores lines one at a time. It shares dark time over four weeks. It has no
clock, files or threads of its own.

## Try it
    stet release rationer.stet --lib c -o dist/c
    cc -O2 -iquote dist/c hosts/c/daemon.c hosts/c/village.c dist/c/rationer_rt.c dist/c/librationer.a -pthread -lm -o dist/daemon
    dist/daemon

That runs a simulated village through a rainy month, and prints each day's generator time and each
line's dark minutes. Start your own daemon from hosts/c/daemon.c. The header, dist/c/rationer.h,
explains every field.

## Calling it
| Call | When |
|-|-|
| `rationer_Rationer_new` | At startup, with the lines, the battery, the generator and the hours of daylight |
| `rationer_Rationer_step` | Every few seconds or at least once a minute, and once more straight after making cuts |
| `rationer_Rationer_save` | Every few minutes. Write the bytes to a new file, sync it, and rename it over the last |
| `rationer_Rationer_load` | After `new`, if there's a saved file. A damaged one is refused |
| `rationer_Rationer_dark_minutes` | To show a line's recent dark time |

Carry out each step's orders before the next reading: the cuts in order, then the generator, then
the line to restore. Report where each switch really is, and report a line as `locked_out` if it's
being worked on or has a fault, **or the library will switch it back on.** Free what you're given
with its `rationer_drop_` function, and use a handle from one thread at a time.

The library doesn't replace breakers, a physical lockout, or the battery's own protection.

## What's proved
For any site, any history and any reading, the orders that `step` returns keep these rules
(rationer.stet and rules.stet):
- An essential line is cut only if the reading shows every ordinary line off, and the load is more
  than the available power.
- Flexible lines are cut before any other, and ordinary lines in order of least recorded dark time.
  Recording that time is only tested.
- If the cuts are carried out, the metered load fits the available power, or else every line that may be cut has
  been.
- A line is restored only if it's off and not locked out, and the metered load plus its estimated
  surge fits the available power. The estimate is at least the line's `starting_watts`, and the rest
  of it is only tested.
- Lines are restored one at a time, at least 30 seconds apart, and never along with a cut.
- The generator is never ordered to run with no fuel.
- A reading is refused only for the wrong number of meters or an impossible time of day, and then
  changes nothing.

The available power is that of the panels, the inverter unless the battery is empty, and the
generator if it's running and is to keep running.

## What's only tested
- That the village gets as much light as it can: ordinary lines are cut only when they have to be,
  lines do come back, turns rotate, and dark time evens out.
- The projection, including that essential lines are left enough to reach the morning.
- When the generator runs. It's proved to burn reserve fuel only while the projection shows essential
  lines short or nearly so, but the projection isn't proved.
- Faulty switches, a failed generator, saving and loading, and the C callers.

Arithmetic and indexes are checked at run time, and tested with extreme readings. A failed check
aborts the process, as does a `kind` or a `state` that isn't one of the header's constants, unless
the call is made inside `rationer_TRY`. Nothing has been tried on real hardware.

NOTES.md has the open questions, and the timings and smaller rules.
