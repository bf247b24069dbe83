// What's remembered about one line from one reading to the next.

import ./darkness { CycleTime, DarkLog }
import ./site { Meter }

pub type Tracker { darkness: DarkLog = DarkLog.new() }

pub fn Tracker.new() -> Tracker { Tracker {} }

pub fn Tracker.dark_seconds(self) -> Int { @darkness.seconds() }

// Switches move just after a reading, so what the meter shows now is taken to have held for all the
// `seconds` since `start`.
pub fn Tracker.observe(edit self, meter: Meter, start: CycleTime, seconds: u32) {
  @darkness.record(start, seconds, meter.state != :on)
}
