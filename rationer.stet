// Decides when a solar minigrid starts its generator, and which lines it switches off and on. The
// daemon that owns the hardware reads the meters, calls `step`, and carries out the orders.

import ./darkness { CycleTime }
import ./site { BadReading, BadSite, MinuteOfDay, Reading, Site }
import ./switching { Budget, Circuit, Limit, Limits }
import ./tracker { Interval, Tracker }

// The time that a restored line's surge is given to die away before the next line is restored.
const settling_time = 30s

// What the daemon has to do before it takes its next reading.
pub data Orders {
  // The lines to switch off, in this order.
  cuts: List<Size>,
  // A line to switch on. There's never one in the same orders as a cut.
  restore: Size?,
  // The most that the village can draw.
  available_watts: Int,
}

pub type Rationer {
  site: Site,
  trackers: List<Tracker>,
  time: CycleTime = 0,
  // This starts at zero in case the daemon restored a line just before it was restarted.
  since_restore: Duration = 0s,
} where trackers.size == site.lines.size

export fn Rationer.new(site: Site) -> Rationer fails BadSite {
  site.check()
  Rationer { site, trackers: site.lines.map(line => Tracker.new(line)) }
}

// How long a line has been dark in the last four weeks, or none if there's no such line.
export fn Rationer.dark_minutes(self, line: Int) -> Int? {
  (try @trackers.get(line)).dark_seconds() / 60
}

// Takes a reading, and returns what to do about it. Call it every few seconds, or at least once a
// minute, and again straight after making any cuts. A reading that's refused changes nothing.
export fn Rationer.step(edit self, reading: Reading) -> Orders fails BadReading {
  if reading.meters.size != @site.lines.size { fail :wrong_meter_count }
  minute = MinuteOfDay.of(reading.minute_of_day) else fail :bad_minute_of_day

  @observe(reading, minute)
  available_watts = Int(reading.solar_watts)
    + if reading.charge_watt_hours > 0 { @site.battery.max_watts } else { 0 }

  limit = Limit { watts: available_watts }
  limits = Limits { flexible: limit, ordinary: limit, essential: limit }
  budget = Budget { keep: limits, restore: limits }
  var orders = Orders { cuts: [], restore: none, available_watts }
  match switching.choose(@circuits(reading, minute), budget, @since_restore >= settling_time) {
    :wait => {}
    :cut(cuts) => orders.cuts = cuts
    :restore(line) => (orders.restore, @since_restore) = (line, 0s)
  }

  orders
}

fn Rationer.observe(edit self, reading: Reading, minute: MinuteOfDay) {
  interval = Interval { start: @time, seconds: reading.elapsed_seconds, minute }
  for line, meter in reading.meters { @trackers[line].observe(@site.lines[line], meter, interval) }

  @time = darkness.advance(@time, reading.elapsed_seconds)
  @since_restore += Duration.from_seconds(reading.elapsed_seconds)
}

fn Rationer.circuits(self, reading: Reading, minute: MinuteOfDay) -> List<Circuit> {
  List.filled_by(
    @trackers.size,
    line => @trackers[line].circuit(@site.lines[line], reading.meters[line], minute),
  )
}
