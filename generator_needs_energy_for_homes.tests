// The generator isn't run for a neighborhood that would stay dark for lack of energy. These nights
// have a battery that's too small for them, so fuel is wasted unless it lights someone.

import ./bench {
  Bedtime, Bench, Feeder, at, clinic, each_with, north, site_of, site_without_mill, south,
}
import ./rationer { Orders }
import ./site { Site }

test "the spare fuel lights homes, and isn't burned beside a full battery while they're dark" {
  var site = site_without_mill()
  site.battery.capacity_watt_hours = 10_000
  var bench = Bench(site, at(18), 10_000, 11_000), wasted_minutes = 0, lit_minutes = 0
  for _ in 0..14 * 60 {
    _ = bench.run()
    is_full = bench.charge == 10_000
    lit_homes = [north, south].count(line => bench.meters[line].state == :on)
    lit_minutes += lit_homes
    if bench.is_generator_running and is_full and lit_homes == 0 { wasted_minutes += 1 }
  }

  expect bench.dark_minutes(clinic) == 0 and bench.fuel > 4900
  expect wasted_minutes <= 30
  expect lit_minutes >= 180
}

type Hundreds = u32 where it <= 40
type Kilo = u32 where it <= 30

data Home { draw: Hundreds, starting: Kilo }

// With the generator, the site could start any line beside all the others. So a neighborhood that
// stays dark does so for lack of energy.
fn site_for(homes: [Home], clinic_watts: u32, kilowatt_hours: u32) -> Site {
  var feeders: List<Feeder> = [Feeder { kind: :essential, watts: clinic_watts, starting_watts: 0 }]
  for home in homes {
    feeders.push(Feeder {
      kind: :ordinary,
      watts: 100 * home.draw,
      starting_watts: 200 * home.starting,
    })
  }

  var site = site_of(feeders)
  peak_watts = site.lines.sum(line => Int(line.usual_watts))
    + (site.lines.map(line => line.starting_watts).max() else 0)
  site.battery.max_watts = u32(max(peak_watts - 4000, 1000))
  site.battery.capacity_watt_hours = 4000 + 1000 * kilowatt_hours
  site
}

fn has_lit_home(bench: Bench) -> Bool { bench.meters[1..].any(meter => meter.state == :on) }

// Whether the load needs the generator, because the inverter is too small, or the
// battery hasn't half an hour's charge for it over the clinic's.
fn needs_power(bench: Bench, minutes_left: Int) -> Bool {
  clinic_watt_hours = (Int(bench.site.lines[clinic].usual_watts) * minutes_left).ceil_div(60)
  free = bench.charge - clinic_watt_hours - bench.site.battery.reserve_watt_hours
  bench.lit_watts() > min(Int(bench.site.battery.max_watts), 2 * free)
}

// It has work while it charges the battery, or carries a neighborhood. A start without work has to
// bring a line back once that has had its rest of 5 minutes, and the shortest run is 30.
fn expect_no_idle_runs(site: Site, liters: u32) {
  var bench = Bench(site, at(18), site.battery.capacity_watt_hours, 5000 + 1000 * liters)
  var run_minutes = 0, idle_minutes = 0, has_worked = false
  for minutes_left in reverse 1..=14 * 60 {
    room = site.battery.capacity_watt_hours - bench.charge
    was_needed = needs_power(bench, minutes_left)
    orders = bench.run()
    if orders.any(each => not each.run_generator) {
      (run_minutes, idle_minutes, has_worked) = (0, 0, false)
    }

    if not bench.is_generator_running { continue }
    has_restored = orders.any(each => each.restore is not none)
    is_charging = if run_minutes == 0 { room >= 2000 } else { room > 0 and has_worked }
    is_working = is_charging or (was_needed and has_lit_home(bench)) or has_restored
    run_minutes += 1
    has_worked = has_worked or is_working
    idle_minutes = if is_working or (has_worked and run_minutes <= 30) {
      0
    } else {
      idle_minutes + 1
    }

    expect idle_minutes <= 6
  }
}

test "the generator isn't started or kept running without work, or a line to bring back" (
  homes: [Home; 3],
  has_clinic: Bool,
  kilowatt_hours: Kilo,
  liters: Kilo,
  bedtime: Bedtime,
) {
  site = site_for(homes, if has_clinic { 1000 } else { 0 }, kilowatt_hours)
  expect_no_idle_runs(each_with(site, bedtime), liters)
}

// At 6 pm, the battery's spare 1 kWh can't carry the homes for half an hour, and both are cut.
test "the generator isn't started for homes that are being cut for lack of energy" {
  var site = site_without_mill()
  site.battery.capacity_watt_hours = 17_000
  expect_no_idle_runs(site, 6)
}

// There's energy to keep one of the smaller homes on, but they're cut before the largest, and
// there's too little to bring one back.
test "the generator isn't started for a home that's about to be cut along with a larger one" {
  small = Home { draw: 23, starting: 0 }
  expect_no_idle_runs(site_for([small, small, Home { draw: 24, starting: 20 }], 1000, 13), 16)
}

// The first of these has 16 Wh to spare beyond the fuel that would be burned during its rest.
test "the generator isn't started for a line whose energy it would burn before the line was back" {
  homes = [
    Home { draw: 1, starting: 4 },
    Home { draw: 2, starting: 0 },
    Home { draw: 3, starting: 0 },
  ]
  expect_no_idle_runs(site_for(homes, 0, 0), 2)
}

// It's 10 pm, and the battery is full. The clinic and the reserve leave 8 kWh of it, each
// neighborhood needs 10, and 4 liters over the fuel reserve make 8 more. North can't start without
// the generator's power.
fn with_energy_for_one(fuel: u32 = 9000) -> Bench {
  var site = site_without_mill()
  site.battery.capacity_watt_hours = 20_000
  site.lines[north].starting_watts = 10_000
  var bench = Bench { ..Bench.new(site), minute: 22 * 60, charge: 20_000, fuel }
  bench.meters[north].state = :off
  bench
}

// North needs 2.5 kWh from the fuel, which is 38 minutes of it, and 10 more are allowed for the
// start.
test "the generator is started for a neighborhood's surge just when there's energy for it" {
  (fuel, is_enough) = each((6600, true), (6599, false))
  var bench = with_energy_for_one(u32(fuel))
  bench.meters[south].state = :locked_out
  expect bench.step().run_generator == is_enough
  expect (bench.step().restore == north) == is_enough
}

test "the generator is started for a neighborhood once it may take another's place" {
  var bench = with_energy_for_one()
  expect not bench.step(1799).run_generator
  expect bench.step(1).run_generator
  expect bench.step().cuts == [south]
  expect bench.step(0).restore == north
}

test "the generator isn't started for a neighborhood whose energy another is about to take" {
  var bench = with_energy_for_one()
  bench.meters[south].state = :off
  expect bench.step() is Orders { restore: some(2), run_generator: false, .. }
  expect not bench.step().run_generator
}

test "the generator isn't started for a neighborhood while the place that it needs is kept" {
  var bench = with_energy_for_one()
  bench.meters[north].state = :locked_out
  _ = bench.step(3600)
  for home in [north, south] { bench.meters[home].state = :off }
  expect bench.step(300) is Orders { restore: some(2), run_generator: false, .. }
  expect not bench.step(599).run_generator
  expect bench.step(1).run_generator
  expect bench.step().cuts == [south]
}

// A start that counted on the place of a home that was just back would idle for 9 minutes.
test "the generator doesn't idle through a neighborhood's ten minutes" {
  homes = [
    Home { draw: 22, starting: 2 },
    Home { draw: 17, starting: 15 },
    Home { draw: 3, starting: 0 },
  ]
  expect_no_idle_runs(site_for(homes, 0, 22), 14)
}

// Only with all the fuel counted is there an hour's energy for the largest, which the smallest then
// has to leave for it.
test "the generator isn't started for a neighborhood that will have to wait for a darker one" {
  homes = [
    Home { draw: 0, starting: 5 },
    Home { draw: 30, starting: 0 },
    Home { draw: 14, starting: 0 },
  ]
  expect_no_idle_runs(site_for(homes, 0, 0), 1)
}

test "a generator that has failed is tried again for a neighborhood that needs its fuel" {
  var bench = with_energy_for_one()
  bench.meters[south].state = :locked_out
  expect bench.ask(60).run_generator and bench.ask(180).has_generator_failed
  expect bench.step(900).run_generator and bench.step().restore == north
}
