// Whole nights with a battery that drains, and readings that no sane meter would give.

import ./bench { Bedtime, Bench, at, clinic, each_with, north, small_site, south }
import ./rationer { Orders, Rationer }
import ./site { Battery, Generator, Line, Meter, Reading, Site, Switch }

type Draw = u32 where it <= 4000
type Charge = u32 where it <= 60_000
type Fuel = u32 where it <= 30_000

// Runs from 10 pm to 8 am, five minutes at a time. The generator is dead from step `dies_at` on.
fn run_night(edit bench: Bench, dies_at: Int = 999) {
  for step in 0..120 {
    bench.is_generator_dead = step >= dies_at
    _ = bench.run(300)
  }
}

// It's 10 pm, and the neighborhoods draw this much, whatever is expected of them.
fn with_homes_drawing(
  charge: u32,
  fuel: u32,
  north_watts: u32,
  south_watts: u32,
  site: Site = small_site(),
) -> Bench {
  var bench = Bench(site, at(22), charge, fuel)
  (bench.meters[north].watts, bench.meters[south].watts) = (north_watts, south_watts)
  bench
}

// The neighborhoods draw up to four times what's expected of them.
test "a battery that could carry the clinic until morning does, whatever else goes wrong" (
  extra: Charge,
  fuel: Fuel,
  north_watts: Draw,
  south_watts: Draw,
  dies_at: u8,
  bedtime: Bedtime,
) {
  site = each_with(small_site(), bedtime)
  var bench = with_homes_drawing(10_120 + extra, fuel, north_watts, south_watts, site)
  run_night(edit bench, dies_at)
  expect bench.dark_minutes(clinic) == 0 and bench.charge > 0
}

// The battery and the generator have 33 kWh between them, and the night needs 32.
test "nobody goes dark if the battery and the spare fuel are enough" {
  charge = each(u32(13_000), 20_000, 33_000)
  var bench = with_homes_drawing(charge, 5500 + (33_000 - charge) / 2, 1000, 1000)
  run_night(edit bench)
  expect [clinic, north, south].all(line => bench.dark_minutes(line) == 0)
}

test "the fuel reserve is left alone while the battery can carry the clinic" (
  extra: Charge,
  north_watts: Draw,
  south_watts: Draw,
) {
  var bench = with_homes_drawing(10_120 + extra, 5000, north_watts, south_watts)
  run_night(edit bench)
  expect bench.fuel == 5000
}

// The fuel is read every five minutes, in which the generator burns 167 ml.
test "a run for the neighborhoods ends at the fuel reserve" (
  extra: Charge,
  spare: Fuel,
  north_watts: Draw,
  south_watts: Draw,
  bedtime: Bedtime,
) {
  site = each_with(small_site(), bedtime)
  var bench = with_homes_drawing(12_000 + extra, 5000 + spare, north_watts, south_watts, site)
  run_night(edit bench)
  expect bench.fuel > 5000 - 167
}

test "the fuel reserve gets the clinic through a night that the battery couldn't" {
  var bench = with_homes_drawing(1000, 5000, 1000, 1000)
  run_night(edit bench)
  expect bench.dark_minutes(clinic) == 0
}

// Returns the fuel that's left after a day with no sun, which starts with a low battery and only
// the fuel reserve. The neighborhoods are small, and the generator makes 4 kWh in a quarter of an
// hour.
fn fuel_after_dark_day(battery_reserve: u32, neighborhoods: Switch) -> Int {
  var site = small_site()
  site.battery.reserve_watt_hours = battery_reserve
  site.generator = Generator {
    watts: 16_000,
    milliliters_per_hour: 6000,
    reserve_milliliters: 20_000,
  }

  for line in [north, south] { site.lines[line].usual_watts = 500 }

  var bench = Bench(site, at(8), 1000, 20_000)
  for line in [north, south] { bench.meters[line].state = neighborhoods }
  _ = bench.run_for(24 * 60)
  bench.fuel
}

test "the fuel reserve lasts as long with the neighborhoods as without them" {
  battery_reserve = each(u32(0), 2000, 4000)
  expect fuel_after_dark_day(battery_reserve, :off)
    == fuel_after_dark_day(battery_reserve, :locked_out)
}

type Minute = u16 where it < 1440

// A reading at which the switches and the generator may have done anything.
data Mishap {
  seconds: u16,
  minute: Minute,
  charge: Charge,
  fuel: Fuel,
  is_running: Bool,
  meters: [(Switch, Draw); 4],
}

// The longest waits are the 30 minutes before a switch is tried again, and the generator's run.
test "whatever has gone wrong, every line is back within 35 minutes of a fine day" (
  mishaps: List<Mishap>,
) {
  var bench = Bench.new(), faulty_lines = List<Size>()
  for mishap in mishaps {
    (bench.minute, bench.charge, bench.fuel) = (mishap.minute, mishap.charge, mishap.fuel)
    bench.is_generator_running = mishap.is_running
    bench.meters = mishap.meters.map(((state, watts)) => Meter { state, watts })
    faulty_lines = bench.step(mishap.seconds).faulty_lines
  }

  (bench.minute, bench.charge, bench.solar) = (12 * 60, 100_000, 20_000)
  for edit meter in bench.meters {
    if meter.state == :locked_out { meter.state = :off }
  }

  for _ in 0..35 { _ = bench.step() }
  expect bench.meters.all(meter => meter.state == :on)

  // A switch that stuck on is reported until it's next seen off.
  orders = bench.step()
  expect orders is Orders { cuts: [], run_generator: false, .. }
  expect orders.faulty_lines.all(line => faulty_lines.has(line))
}

data Sample {
  seconds: u32,
  minute: Minute,
  charge: u32,
  solar: u32,
  fuel: u32,
  is_running: Bool,
  meters: [Meter; 4],
}

test "no readings cause a panic, a mill on fuel, or a history that can't be loaded" (
  lines: [Line; 4],
  battery: Battery,
  generator: Generator,
  morning: Minute,
  evening: Minute,
  bedtime: Minute?,
  samples: List<Sample>,
) {
  var site = Site {
    lines: List.filled_by(4, at => Line { ..lines[at], id: u32(at) }),
    battery: Battery {
      ..battery,
      reserve_watt_hours: min(battery.reserve_watt_hours, battery.capacity_watt_hours),
    },
    generator: Generator {
      ..generator,
      milliliters_per_hour: max(generator.milliliters_per_hour, 1),
    },
    morning_minute: min(morning, evening),
    evening_minute: max(morning, evening),
  }

  if morning == evening {
    expect Rationer.new(site) fails :bad_daylight
    return
  }

  // A bedtime that would be refused leaves the site with none.
  if bedtime is some(minute) {
    (since_evening, night) =
      (Int(minute) - site.evening_minute, 1440 - (Int(evening) - morning).abs())
    if 60 <= since_evening.floor_mod(1440) < night { site.bedtime_minute = minute }
  }

  var rationer = Rationer.new(site)
  for sample in samples {
    orders = rationer.step(Reading {
      elapsed_seconds: sample.seconds,
      minute_of_day: sample.minute,
      charge_watt_hours: sample.charge,
      solar_watts: sample.solar,
      fuel_milliliters: sample.fuel,
      is_generator_running: sample.is_running,
      meters: sample.meters,
    })

    for at, line in lines {
      is_on = (sample.meters[at].state == :on and not orders.cuts.has(at)) or orders.restore == at
      is_stuck_on = sample.meters[at].state == :on and orders.faulty_lines.has(at)
      expect not (is_on and line.kind == :flexible and orders.run_generator) or is_stuck_on
    }
  }

  rationer.load(rationer.save())
}
