// A small village for tests, with switches that do as they're told and meters that a test sets.

import ./rationer { Orders, Rationer }
import ./site { Battery, Generator, Line, Meter, Reading, Site }

pub const clinic = 0
pub const north = 1
pub const south = 2
pub const mill = 3

pub fn small_site() -> Site {
  Site {
    lines: [
      Line { id: 10, kind: :essential, usual_watts: 1000, starting_watts: 2000 },
      Line { id: 11, kind: :ordinary, usual_watts: 1000, starting_watts: 2000 },
      Line { id: 12, kind: :ordinary, usual_watts: 1000, starting_watts: 2000 },
      Line { id: 13, kind: :flexible, usual_watts: 1000, starting_watts: 2000 },
    ],
    battery: Battery { capacity_watt_hours: 100_000, reserve_watt_hours: 2000, max_watts: 10_000 },
    generator: Generator { watts: 4000, milliliters_per_hour: 2000, reserve_milliliters: 5000 },
    morning_minute: 8 * 60,
    evening_minute: 18 * 60,
  }
}

// Any bedtime that the small site could have, counted on past midnight.
pub type Bedtime = u16 where 19 * 60 <= it < 32 * 60

// The site as it is, and then with this bedtime.
pub fn each_with(site: Site, bedtime: Bedtime) -> Site {
  Site { ..site, bedtime_minute: each(none, bedtime % 1440) }
}

// The clinic and the two neighborhoods alone.
pub fn site_without_mill() -> Site {
  var site = small_site()
  site.lines.truncate(mill)
  site
}

pub data Bench {
  rationer: Rationer,
  // A meter's watts are what its line draws whenever it's on.
  meters: List<Meter>,
  // The time of day, which only moves when a test moves it.
  minute: u16 = 12 * 60,
  charge: u32 = 100_000,
  solar: u32 = 0,
  fuel: u32 = 0,
  is_generator_running: Bool = false,
  // A line whose switch never closes.
  broken_line: Size? = none,
}

// Every line is on, and draws 1 kW.
pub fn Bench.new(site: Site = small_site()) -> Bench {
  Bench {
    rationer: Rationer.new(site),
    meters: List.filled(site.lines.size, Meter { state: :on, watts: 1000 }),
  }
}

// Takes a reading after some time, and leaves the switches and the generator alone.
pub fn Bench.ask(edit self, seconds: u32) -> Orders {
  meters =
    @meters.map(meter => if meter.state == :on { meter } else { Meter { ..meter, watts: 0 } })
  @rationer.step(Reading {
    elapsed_seconds: seconds,
    minute_of_day: @minute,
    charge_watt_hours: @charge,
    solar_watts: @solar,
    fuel_milliliters: @fuel,
    is_generator_running: @is_generator_running,
    meters,
  })
}

// Takes a reading after some time, and carries out the orders.
pub fn Bench.step(edit self, seconds: u32 = 60) -> Orders {
  orders = @ask(seconds)
  for line in orders.cuts { @meters[line].state = :off }
  if orders.restore is some(line) and orders.restore != @broken_line { @meters[line].state = :on }
  @is_generator_running = orders.run_generator
  orders
}

pub fn Bench.dark_minutes(self, line: Int) -> Int {
  @rationer.dark_minutes(line) else panic("no such line")
}

// A bench whose clock runs, and whose charge and fuel follow the load with no losses.
pub data Night {
  site: Site,
  bench: Bench,
  // Sixty times the bench's charge and fuel, so that no minute's use is rounded.
  watt_minutes: Int,
  fuel_sixtieths: Int,
}

// Every line is on, and draws what it usually does.
pub fn Night.new(site: Site, hour: Int, charge: u32, fuel: u32) -> Night {
  meters = site.lines.map(line => Meter { state: :on, watts: line.usual_watts })
  Night {
    site,
    bench: Bench { ..Bench.new(site), meters, minute: u16(hour * 60), charge, fuel },
    watt_minutes: 60 * Int(charge),
    fuel_sixtieths: 60 * Int(fuel),
  }
}

// Takes a reading, and another straight after any cuts, and then lets a minute pass.
pub fn Night.run_a_minute(edit self) -> List<Orders> {
  var orders: List<Orders> = [@bench.step()]
  if not orders[0].cuts.is_empty() { orders.push(@bench.step(0)) }

  @watt_minutes += @bench.solar
  @watt_minutes -= @bench.meters.sum(meter => if meter.state == :on { Int(meter.watts) } else { 0 })
  if @bench.is_generator_running {
    @watt_minutes += @site.generator.watts
    @fuel_sixtieths = max(@fuel_sixtieths - @site.generator.milliliters_per_hour, 0)
  }

  @watt_minutes = @watt_minutes.clamp(0, 60 * Int(@site.battery.capacity_watt_hours))
  (@bench.charge, @bench.fuel) = (u32(@watt_minutes / 60), u32(@fuel_sixtieths / 60))
  @bench.minute = (@bench.minute + 1) % 1440
  orders
}

// Returns for how many of these minutes the generator was ordered.
pub fn Night.run_for(edit self, minutes: Int) -> Int {
  var ordered_minutes = 0
  for _ in 0..minutes {
    if @run_a_minute().any(orders => orders.run_generator) { ordered_minutes += 1 }
  }

  ordered_minutes
}
