// Decides when a solar minigrid starts its generator, and which lines it switches off and on. The
// daemon that owns the hardware reads the meters, calls `step`, and carries out the orders.

// A panic would abort the daemon that holds the village's switches.
must not panic

part proofs/restart, proofs/step

import ./bridge
import ./circuit { Circuit, estimates }
import ./darkness { CycleTime }
import ./daylight { Daylight }
import ./dispatch
import ./engine { Engine }
import ./forecast { Forecast }
import ./history { History }
import ./judge { Judge }
import ./ledger { EngineLedger, Ledger }
import ./outlook { Outlook }
import ./plan { Plan }
import ./rules
import ./site { BadReading, BadSite, Meter, MinuteOfDay, Reading, Site, most_watts }
import ./supply { HeldWatts, Supply }
import ./surge { Restoration, Surge }
import ./switching
import ./tracker { Interval, Tracker }

// The time that a restored line's surge is given to die away before the next line is restored.
const settling_time = 30s

// What the daemon has to do before it takes its next reading.
pub data Orders {
  // The lines to switch off, in this order.
  cuts: List<Size>,
  // A line to switch on. There's never one in the same orders as a cut.
  restore: Size?,
  // The lines whose switches didn't do as they were told, which someone should look at.
  faulty_lines: List<Size>,
  // The essential and ordinary lines that are off because they're too large to start, in the site's
  // order. Each one's estimated surge, on top of the essential and stuck lines that are on, is more
  // than the panels, the inverter's rating and the generator, if it's ordered, could supply.
  too_large_lines: List<Size>,
  // Whether the generator should be running. Make the cuts before stopping it.
  run_generator: Bool,
  // It didn't start, or it stopped by itself. It's tried again every so often while it's needed.
  has_generator_failed: Bool,
  // The most that the village can draw: from the panels, from the battery unless it's empty, and
  // from the generator if it's running and is to keep running.
  available_watts: Int,
  // The energy that the battery lacks for every essential and ordinary line in service to stay on
  // until morning, or by day for the next hour. It leaves out any dark line that can't be started.
  shortfall_watt_hours: Int,
}

pub type Rationer {
  site: Site,
  daylight: Daylight,
  trackers: List<Tracker>,
  engine: Engine = Engine.new(),
  time: CycleTime = 0,
  // This starts at zero in case the daemon restored a line just before it was restarted.
  since_restore: Duration = 0s,
  restored: Restoration? = none,
} where trackers.size == site.lines.size
  claim if @restored is some(last) { last.line < @trackers.size }
  claim rules.is_valid(@site) and @daylight.is_of(@site)
  claim every tracker in @trackers { tracker.is_possible_at(@time) }

spec fn Rationer.ledgers(self) -> [Ledger] { @trackers.map(tracker => tracker.ledger(@time)) }

spec fn Rationer.dark_seconds(self) -> [Int] { @ledgers().map(each => each.dark_days.seconds()) }

export fn Rationer.new(site: Site) -> Rationer fails BadSite {
  claim succeeds == rules.is_valid(site)
  claim if succeeds {
    result.ledgers() == site.lines.map(line => Ledger.new(line)) and identical(result.site, site)
  }

  claim if succeeds {
    result.engine.ledger() == EngineLedger.new()
      and result.since_restore == 0s
      and result.restored is none
  }

  site.check()
  var daylight = Daylight.between(site.morning_minute, site.evening_minute) else fail :bad_daylight
  if site.bedtime_minute is some(bedtime) {
    daylight = daylight.with_bedtime(bedtime) else fail :bad_bedtime
  }

  Rationer { site, daylight, trackers: site.lines.map(line => Tracker.new(line)) }
}

// How long a line has been dark in the last four weeks, or none if there's no such line.
export fn Rationer.dark_minutes(self, line: Int) -> Int? {
  claim (result is none) == not 0 <= line < @site.lines.size
  claim if result is some(minutes) { minutes == @dark_seconds()[line] / 60 }

  (try @trackers.get(line)).dark_seconds() / 60
}

pub type BadLine = no_such_line

// Puts a line's learned draw back to its `usual_watts` for every hour, and forgets its last draw.
// Call it once someone has inspected a line that's too large to start. If its load is still high,
// restoring it can trip the village.
export fn Rationer.reset_estimate(edit self, line: Int) fails BadLine {
  claim fails == not 0 <= line < (old @site).lines.size
  claim if fails { identical(self, old self) }
  claim identical(self, Rationer { ..old self, trackers: @trackers })
  claim every at, before in (old self).ledgers() {
    @ledgers()[at] == if at == line { before.after_reset(@site.lines[at]) } else { before }
  }

  // Nobody's turn in the dark is changed by it.
  claim every at: Int { @dark_minutes(at) == (old self).dark_minutes(at) }

  if not 0 <= line < @trackers.size { fail :no_such_line }
  @trackers[line].reset_estimate(@site.lines[line])
}

// Returns each line's dark time and pattern of demand, for the daemon to store every so often.
export fn Rationer.save(self) -> List<u8> {
  claim history.decode(result) is some(past)
    and past.lines.size == @site.lines.size
    and every at, line in past.lines {
      line.id == @site.lines[at].id
        and line.darkness.dark_days(past.time) == @ledgers()[at].dark_days
        and line.profile.pattern() == @ledgers()[at].pattern
    }

  lines = List.filled_by(@trackers.size, line => @trackers[line].history(@site.lines[line]))
  History { time: @time, lines }.encode()
}

pub type BadHistory = damaged

// Takes back what `save` returned before a restart. Lines are matched by id, so the site may have
// changed since.
export fn Rationer.load(edit self, saved: [u8]) fails BadHistory {
  claim fails == (history.decode(saved) is none)
  claim if fails { identical(self, old self) }
  claim identical(self, Rationer { ..old self, trackers: @trackers, time: @time })
  claim if history.decode(saved) is some(past) {
    every at, line in @site.lines {
      past.accounts_for(line, (old self).ledgers()[at], @ledgers()[at])
    }
  }

  past = history.decode(saved) else fail :damaged
  by_id = Map.of(past.lines, line => (line.id, line))
  for at, line in @site.lines { @trackers[at].recall(line, by_id.get(line.id)) }
  @time = past.time
}

// Takes a reading, and returns what to do about it. Call it every few seconds, or at least once a
// minute, and once more straight after making cuts. A reading that's refused changes nothing.
export fn Rationer.step(edit self, reading: Reading) -> Orders fails BadReading {
  spec judge = Judge.new(
    old @site,
    (old self).ledgers(),
    (old @engine).ledger(),
    old @restored,
    old @since_restore,
    reading,
  )

  claim terminates
  claim fails == (reading.meters.size != (old @site).lines.size or reading.minute_of_day >= 1440)
  claim if fails { identical(self, old self) } else { identical(@site, old @site) }

  // The orders keep the rules, which judge.stet lists.
  claim if succeeds { judge.accepts_generator(result) }
  claim if succeeds { judge.accepts_cuts(result) }
  claim if succeeds { judge.accepts_restoration(result) }
  claim if succeeds { judge.accepts_rationing(result) }
  claim if succeeds { judge.finds_no_harm(result) }
  claim if succeeds { judge.accepts_reports(result) }

  // All that it remembers comes from the readings, and the orders that it gave.
  claim if succeeds { @remembers(judge, result, old @restored) }

  if reading.meters.size != @site.lines.size { fail :wrong_meter_count }
  minute = MinuteOfDay.of(reading.minute_of_day) else fail :bad_minute_of_day

  // Nothing is learned from a restored line's surge, and the generator isn't started for it.
  @engine.observe(reading)
  @since_restore += Duration.from_seconds(reading.elapsed_seconds)
  surge = @surge(reading)
  without_surge = Reading { ..reading, meters: surge.taken_from(reading.meters) }
  @observe(without_surge, minute)
  for_generator = @outlook(without_surge, minute)
  @engine.order(dispatch.should_run(for_generator, @engine, surge, @is_settled()))

  // The generator can't always be kept on through a surge, as at bedtime or the fuel reserve.
  is_surge_too_much = surge.watts > 0 and @is_overloaded(reading)
  for_switches = if is_surge_too_much { @outlook(reading, minute) } else { for_generator }
  orders = @orders(for_switches, reading, minute)

  proof generator_is_accepted(orders, judge)
  proof @switching_is_accepted(orders, for_switches, judge)

  @remember(orders, for_switches.circuits)
  orders
}

// Whether it knows just what the judge did, and that these orders were given. A surge is measured
// from the estimate that its line was restored on.
spec fn Rationer.remembers(
  self,
  judge: Judge,
  orders: Orders,
  last_restored: Restoration?,
) -> Bool {
  @ledgers() == ledger.after_orders(judge.ledgers, orders.cuts, orders.restore)
    and @engine.ledger() == judge.engine.after_order(orders.run_generator)
    and if orders.restore is some(line) {
      @since_restore == 0s
        and @restored is some(last)
        and last.line == line
        and judge.ledgers.get(line) is some(known)
        and last.watts == known.expected_watts(judge.reading.minute_of_day)
    } else {
      @since_restore == judge.since_restore and @restored == last_restored
    }
}

// Chooses which lines to switch, with the generator as it's now ordered, and adds the reports.
fn Rationer.orders(self, outlook: Outlook, reading: Reading, minute: MinuteOfDay) -> Orders {
  require reading.meters.size == @site.lines.size, minute == reading.minute_of_day

  var orders = Orders {
    cuts: [],
    restore: none,
    faulty_lines: @faulty_lines(),
    too_large_lines: @too_large_lines(reading, minute),
    run_generator: @engine.is_ordered,
    has_generator_failed: @engine.has_failed,
    available_watts: outlook.supply.available_watts(@engine.is_ordered),
    shortfall_watt_hours: outlook.shortfall_watt_hours(),
  }

  match switching.choose(outlook.circuits, outlook.budget(@engine), @is_settled()) {
    :wait => {}
    :cut(cuts) => orders.cuts = cuts
    :restore(line) => orders.restore = line
  }

  orders
}

fn Rationer.observe(edit self, reading: Reading, minute: MinuteOfDay) {
  require reading.meters.size == @site.lines.size, minute == reading.minute_of_day
  claim @ledgers() == ledger.after_reading((old self).ledgers(), @site, reading)

  // An inverter can give about twice its rating for a moment.
  possible_watts = 2 * (Int(reading.solar_watts) + @site.battery.max_watts + @site.generator.watts)
  interval = Interval { start: @time, seconds: reading.elapsed_seconds, minute, possible_watts }
  for line, meter in reading.meters { @trackers[line].observe(@site.lines[line], meter, interval) }

  @time = darkness.advance(@time, reading.elapsed_seconds)
}

// Whether the village draws more than the available power, with the generator as it's now ordered.
fn Rationer.is_overloaded(self, reading: Reading) -> Bool {
  require reading.meters.size == @site.lines.size
  claim result
    == (rules.metered_watts(reading.meters) > rules.supply(@site, reading, @engine.is_ordered))

  watts = reading.meters.sum(meter => if meter.state == :on { Int(meter.watts) } else { 0 })
  watts > Supply.new(@site, reading).available_watts(@engine.is_ordered)
}

fn Rationer.is_settled(self) -> Bool { @since_restore >= settling_time }

// A reading that shows an overload counts in full.
fn Rationer.surge(self, reading: Reading) -> Surge {
  require reading.meters.size == @site.lines.size
  claim result == ledger.surge_in(reading, @site, @restored, @since_restore, @engine.is_ordered)
  claim result.is_shown_by(reading.meters)

  last = @restored else return Surge {}
  if @is_settled() or @is_overloaded(reading) { return Surge {} }
  last.surge(@site.lines[last.line], reading.meters[last.line])
}

// Projects the night from a reading, with the generator as it's now ordered.
fn Rationer.outlook(self, reading: Reading, minute: MinuteOfDay) -> Outlook {
  require reading.meters.size == @site.lines.size, minute == reading.minute_of_day
  claim bridge.describes(result.circuits, @site.lines, reading.meters, @dark_seconds())
  claim bridge.knows(result.circuits, @site.lines, @ledgers(), minute)
  claim every surge: Surge {
    result.is_of(Forecast.new(@site, reading, @ledgers(), @engine.ledger(), @since_restore, surge))
  }

  held_watts = @held_watts(reading.meters)
  circuits = @circuits(reading, minute, held_watts)
  Outlook.new(@site, @daylight, reading, circuits, held_watts, @engine.has_failed)
}

fn Rationer.remember(edit self, orders: Orders, circuits: [Circuit]) {
  proved require circuits.size == @trackers.size
  proved require every line in orders.cuts { line < @trackers.size }
  proved require if orders.restore is some(line) { line < @trackers.size }
  claim @ledgers() == ledger.after_orders((old self).ledgers(), orders.cuts, orders.restore)
  claim @since_restore == if orders.restore is none { old @since_restore } else { 0s }
  claim if orders.restore is some(line) {
    @restored is some(last) and last.line == line and last.watts == circuits[line].load.watts
  } else {
    @restored == old @restored
  }

  for line in orders.cuts { @trackers[line].note(:cut) }

  if orders.restore is some(line) {
    @trackers[line].note(:restore)
    (@since_restore, @restored) = (0s, Restoration { line, watts: u32(circuits[line].load.watts) })
  }
}

fn Rationer.faulty_lines(self) -> List<Size> {
  claim rules.reports_faults(result, @ledgers())

  var lines = List<Size>()
  for line, tracker in @trackers {
    if tracker.is_faulty() { lines.push(line) }
  }

  lines
}

fn Rationer.held_watts(self, meters: [Meter]) -> HeldWatts {
  require meters.size == @site.lines.size
  claim result == forecast.held_watts(@site.lines, meters, @ledgers())

  var watts = 0
  for line, meter in meters {
    invariant 0 <= watts <= line * most_watts
    invariant watts == forecast.held_watts(@site.lines, meters[..line], @ledgers())

    is_held = @site.lines[line].kind == :essential or @trackers[line].is_stuck_on()
    if meter.state == :on and is_held { watts += meter.watts }
  }

  watts
}

fn Rationer.too_large_lines(self, reading: Reading, minute: MinuteOfDay) -> List<Size> {
  require reading.meters.size == @site.lines.size, minute == reading.minute_of_day
  claim rules.lists_too_large(result, @engine.is_ordered, @site, reading, @ledgers())

  reach = Supply.new(@site, reading).reach_watts(@held_watts(reading.meters), @engine.is_ordered)
  var lines = List<Size>()
  for at, line in @site.lines {
    is_off = reading.meters[at].state == :off
    if is_off and line.kind != :flexible and @trackers[at].surge_watts(line, minute) > reach {
      lines.push(at)
    }
  }

  lines
}

fn Rationer.circuits(
  self,
  reading: Reading,
  minute: MinuteOfDay,
  held_watts: HeldWatts,
) -> List<Circuit> {
  require reading.meters.size == @site.lines.size
  proved require held_watts == forecast.held_watts(@site.lines, reading.meters, @ledgers())
  claim bridge.describes(result, @site.lines, reading.meters, @dark_seconds())
  claim bridge.knows(result, @site.lines, @ledgers(), minute)
  claim if minute == reading.minute_of_day {
    estimates(result)
      == Forecast.new(@site, reading, @ledgers(), @engine.ledger(), @since_restore, Surge {}).lines
  }

  (supply, until_bedtime) = (Supply.new(@site, reading), @daylight.until_bedtime(minute))
  List.filled_by(@trackers.size, at => {
    line = @site.lines[at]
    has_fuel = @engine.has_fuel_for(line.kind, supply.generator, supply.fuel, until_bedtime)
    reach = supply.reach_watts(held_watts, has_fuel)
    @trackers[at].circuit(line, reading.meters[at], @daylight, minute, reach)
  })
}
