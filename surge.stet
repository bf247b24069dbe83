// Tells a restored line's surge from its load. The surge is over in seconds, so nothing is planned
// or learned from it.

import ./ledger
import ./site { Line, Meter, Watts }

// The last line to be restored, and what it was expected to draw once its surge was over.
pub data Restoration { line: Size, watts: Watts }

// The part of one line's metered draw that's taken as surge.
pub data Surge { line: Size = 0, watts: Watts = 0 }

// What the line draws above its estimate, up to its `starting_watts`.
pub fn Restoration.surge(self, line: Line, meter: Meter) -> Surge {
  if meter.state != :on or meter.watts <= @watts { return Surge {} }
  Surge { line: @line, watts: min(meter.watts - @watts, line.starting_watts) }
}

pub spec fn Surge.is_shown_by(self, meters: [Meter]) -> Bool {
  @watts == 0 or (meters.get(@line) is some(meter) and meter.state == :on and @watts <= meter.watts)
}

// What the meters would show without it.
pub fn Surge.taken_from(self, meters: [Meter]) -> List<Meter> {
  proved require @is_shown_by(meters)
  claim result == ledger.steady_meters(meters, self)

  var steady = copy meters
  if @watts > 0 { steady[@line].watts -= @watts }
  steady
}
