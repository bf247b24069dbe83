// A small village for tests. A test may set its meters and gauges by hand and call `step`, or let
// time pass with `run`.

import ./rationer { Orders, Rationer }
import ./site { Battery, Generator, Kind, Line, Meter, Reading, Site }

pub const clinic = 0
pub const north = 1
pub const south = 2
pub const mill = 3

pub fn at(hour: Int, minute: Int = 0) -> u16 { u16(hour * 60 + minute) }

pub fn small_site() -> Site {
  Site {
    lines: [
      Line { id: 10, kind: :essential, usual_watts: 1000, starting_watts: 2000 },
      Line { id: 11, kind: :ordinary, usual_watts: 1000, starting_watts: 2000 },
      Line { id: 12, kind: :ordinary, usual_watts: 1000, starting_watts: 2000 },
      Line { id: 13, kind: :flexible, usual_watts: 1000, starting_watts: 2000 },
    ],
    battery: Battery { capacity_watt_hours: 100_000, reserve_watt_hours: 2000, max_watts: 10_000 },
    generator: Generator { watts: 4000, milliliters_per_hour: 2000, reserve_milliliters: 5000 },
    morning_minute: 8 * 60,
    evening_minute: 18 * 60,
  }
}

// Any bedtime that the small site could have, counted on past midnight.
pub type Bedtime = u16 where 19 * 60 <= it < 32 * 60

// The site as it is, and then with this bedtime.
pub fn each_with(site: Site, bedtime: Bedtime) -> Site {
  Site { ..site, bedtime_minute: each(none, bedtime % 1440) }
}

// The clinic and the two neighborhoods alone.
pub fn site_without_mill() -> Site {
  var site = small_site()
  site.lines.truncate(mill)
  site
}

// The same with a bedtime. The evening time is 18:00, and the morning time is 8:00.
pub fn with_bedtime(bedtime: u16? = at(22)) -> Site {
  Site { ..site_without_mill(), bedtime_minute: bedtime }
}

// The usual draw and the `starting_watts` of each of the small site's lines, in steps of 100 W and
// of 300 W.
pub type Sizes = [(Steps, Steps); 4]
pub type Steps = u32 where it <= 30

pub fn small_site_of(sizes: Sizes) -> Site {
  var site = small_site()
  for line, (draw, starting) in sizes {
    (site.lines[line].usual_watts, site.lines[line].starting_watts) = (100 * draw, 300 * starting)
  }

  site
}

// A line, and the state of its switch.
pub data Feeder {
  kind: Kind,
  watts: u32,
  starting_watts: u32,
  is_on: Bool = false,
  is_stuck: Bool = false,
}

// The small site's equipment, with these lines.
pub fn site_of(feeders: [Feeder]) -> Site {
  lines = List.filled_by(feeders.size, line => Line {
    id: u32(line),
    kind: feeders[line].kind,
    usual_watts: feeders[line].watts,
    starting_watts: feeders[line].starting_watts,
  })

  Site { ..small_site(), lines }
}

pub data Bench {
  // The equipment as it really is. The rationer keeps its own copy.
  site: Site,
  rationer: Rationer,
  // A meter's watts are what its line draws whenever it's on.
  meters: List<Meter>,
  minute: u16,
  charge: u32,
  fuel: u32,
  solar: u32 = 0,
  is_generator_running: Bool = false,
  // It doesn't run, whatever it's told.
  is_generator_dead: Bool = false,
  // A line whose switch never closes.
  broken_line: Size? = none,
  // Lines whose switches never open.
  stuck_lines: List<Size> = [],
  // What the clock and the gauges are too coarse to show, so that nothing is lost to rounding. The
  // last two are in 3,600ths of a watt-hour and of a milliliter.
  odd_seconds: Int = 0,
  odd_charge: Int = 0,
  odd_fuel: Int = 0,
}

// Every line is on, and draws what it usually does.
pub fn Bench.new(
  site: Site = small_site(),
  minute: u16 = 12 * 60,
  charge: u32 = 100_000,
  fuel: u32 = 0,
) -> Bench {
  meters = site.lines.map(line => Meter { state: :on, watts: line.usual_watts })
  Bench { site, rationer: Rationer.new(site), meters, minute, charge, fuel }
}

// It's 10 pm, so each line needs 10 kWh until morning, and 2 kWh more are held in reserve. The
// generator makes 4 kWh from 2 liters in an hour, and the last 5 liters are for the clinic.
pub fn at_night(charge: u32, fuel: u32 = 0) -> Bench { Bench(small_site(), at(22), charge, fuel) }

// The battery is full, and so large that only power can be short.
pub fn with_ample_battery(
  feeders: [Feeder],
  minute: u16,
  fuel: u32,
  inverter_watts: u32 = 10_000,
  generator_watts: u32 = 4000,
) -> Bench {
  var site = site_of(feeders)
  (site.battery.capacity_watt_hours, site.battery.max_watts) = (1_000_000, inverter_watts)
  site.generator.watts = generator_watts
  var bench = Bench(site, minute, 1_000_000, fuel)
  for line, feeder in feeders {
    if not feeder.is_on { bench.meters[line].state = :off }
    if feeder.is_stuck { bench.stuck_lines.push(line) }
  }

  bench
}

pub fn Bench.lit_watts(self) -> Int { @lit_watts_of(_ => true) }

pub fn Bench.lit_watts_of(self, is_counted: fn(Size) -> Bool) -> Int {
  var watts = 0
  for line, meter in @meters {
    if meter.state == :on and is_counted(line) { watts += meter.watts }
  }

  watts
}

// Takes a reading after some time, and leaves the switches and the generator alone.
pub fn Bench.ask(edit self, seconds: u32) -> Orders {
  meters =
    @meters.map(meter => if meter.state == :on { meter } else { Meter { ..meter, watts: 0 } })
  @rationer.step(Reading {
    elapsed_seconds: seconds,
    minute_of_day: @minute,
    charge_watt_hours: @charge,
    solar_watts: @solar,
    fuel_milliliters: @fuel,
    is_generator_running: @is_generator_running,
    meters,
  })
}

// Takes a reading after some time, and carries out the orders. The clock and the gauges stay put.
pub fn Bench.step(edit self, seconds: u32 = 60) -> Orders {
  orders = @ask(seconds)
  for line in orders.cuts {
    if not @stuck_lines.has(line) { @meters[line].state = :off }
  }

  if orders.restore is some(line) and orders.restore != @broken_line { @meters[line].state = :on }
  @is_generator_running = orders.run_generator and not @is_generator_dead
  orders
}

pub fn Bench.dark_minutes(self, line: Int) -> Int {
  @rationer.dark_minutes(line) else panic("no such line")
}

// Takes a reading, and another straight after any cuts, and then lets the seconds pass. The charge
// and the fuel follow the load with no losses.
pub fn Bench.run(edit self, seconds: u32 = 60) -> List<Orders> {
  var orders: List<Orders> = [@step(seconds)]
  if not orders[0].cuts.is_empty() { orders.push(@step(0)) }

  var watts = Int(@solar) - @lit_watts(), fuel = 3600 * Int(@fuel) + @odd_fuel
  if @is_generator_running {
    watts += @site.generator.watts
    fuel = max(fuel - Int(@site.generator.milliliters_per_hour) * seconds, 0)
  }

  capacity = 3600 * Int(@site.battery.capacity_watt_hours)
  charge = (3600 * Int(@charge) + @odd_charge + watts * seconds).clamp(0, capacity)
  time = 60 * Int(@minute) + @odd_seconds + seconds
  (@charge, @odd_charge) = (u32(charge / 3600), charge % 3600)
  (@fuel, @odd_fuel) = (u32(fuel / 3600), fuel % 3600)
  (@minute, @odd_seconds) = (u16(time / 60 % 1440), time % 60)
  orders
}

pub fn Bench.run_for(edit self, minutes: Int) -> Log {
  var log = Log {}, is_ordered = false
  for _ in 0..minutes {
    now = @minute
    given = @run()
    if given.any(orders => orders.run_generator) { log.generator_minutes += 1 }
    for orders in given {
      for line in orders.cuts { log.cuts.push((now, line)) }
      if orders.restore is some(line) { log.restores.push((now, line)) }
      if orders.run_generator and not is_ordered { log.starts.push(now) }
      if is_ordered and not orders.run_generator { log.stops.push(now) }
      is_ordered = orders.run_generator
      log.orders.push(orders)
    }
  }

  log
}

pub fn Bench.run_until_morning(edit self) -> Log {
  @run_for((Int(@site.morning_minute) - @minute).floor_mod(1440))
}

// What was ordered, and at what time of day.
pub data Log {
  orders: List<Orders> = [],
  cuts: List<(u16, Size)> = [],
  restores: List<(u16, Size)> = [],
  starts: List<u16> = [],
  stops: List<u16> = [],
  // The minutes in which the generator was ordered.
  generator_minutes: Int = 0,
}

pub fn Log.restores_of(self, line: Int) -> List<u16> {
  @restores.filter(((_, each)) => each == line).map(((minute, _)) => minute)
}
