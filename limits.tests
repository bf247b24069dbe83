// Limits that an operator has to know. If one of these changes, README.md has to change with it.

import ./bench { Bench, at, clinic, north, site_without_mill, south }
import ./rationer { Orders, Rationer }
import ./site { Line, Meter, Reading, Switch }

fn with_south_too_large() -> Bench {
  var site = site_without_mill()
  site.lines[south].starting_watts = 12_000
  var bench = Bench(site, at(18), 100_000, 50_000)
  bench.meters[south].state = :off
  bench
}

test "a neighborhood that needs both the generator and another's place stays dark" {
  var bench = with_south_too_large()
  for orders in bench.run_until_morning().orders {
    expect orders is Orders { run_generator: false, restore: none, too_large_lines: [2], .. }
  }
}

test "it's brought back if it needs only the generator" {
  var bench = with_south_too_large()
  bench.meters[north].state = :locked_out
  log = bench.run_until_morning()
  expect log.starts == [at(18)] and log.stops == [at(18, 30)]
  expect log.restores == [(at(18, 1), south)]
}

test "energy is held for a pump that needs a generator which has failed" {
  pump = south
  var site = site_without_mill()
  site.lines[pump] = Line { id: 12, kind: :essential, usual_watts: 2000, starting_watts: 11_000 }
  var bench = Bench { ..Bench(site, at(18), 31_000, 5000), is_generator_dead: true }
  bench.meters[pump].state = :off
  expect bench.step(60)
    is Orders { cuts: [1], restore: none, run_generator: true, shortfall_watt_hours: 27_000, .. }

  bench.minute = at(18, 3)
  failed = bench.step(180)
  expect failed is Orders { restore: none, run_generator: false, has_generator_failed: true, .. }
  expect failed.too_large_lines == [pump] and failed.shortfall_watt_hours == 26_800

  bench.minute = at(18, 17)
  expect bench.step(899) is Orders { restore: none, run_generator: false, .. }
  bench.minute = at(18, 18)
  expect bench.step(1) is Orders { restore: none, run_generator: true, .. }
}

// The clinic is off, and could start on the inverter if the pump were cut for a moment.
fn with_clinic_and_pump(fuel: u32) -> Bench {
  var site = site_without_mill()
  site.lines.truncate(2)
  (site.lines[clinic].starting_watts, site.lines[1].kind) = (8500, :essential)
  var bench = Bench(site, at(18), 100_000, fuel)
  bench.meters[clinic].state = :off
  bench
}

test "an essential line never takes another essential line's place" {
  var bench = with_clinic_and_pump(0)
  for orders in bench.run_until_morning().orders {
    expect orders is Orders { cuts: [], restore: none, too_large_lines: [0], .. }
  }
}

test "the generator starts it beside the other" {
  var bench = with_clinic_and_pump(50_000)
  log = bench.run_until_morning()
  expect log.starts == [at(18)] and log.restores == [(at(18, 1), clinic)] and log.cuts == []
}

test "a neighborhood gives up its turn even if it can't be started again" {
  var site = site_without_mill()
  site.lines[north].starting_watts = 9000
  var bench = Bench(site, at(18), 40_000)
  bench.meters[south].state = :off
  log = bench.run_until_morning()
  expect log.cuts == [(at(18, 29), north)] and log.restores == [(at(18, 29), south)]
  expect log.orders[30..].all(orders => orders.too_large_lines == [north])
  expect bench.charge == 12_000
}

fn on_dull_morning() -> Bench {
  Bench { ..Bench(site_without_mill(), at(8), 30_000), solar: 300 }
}

test "a very dull day can spend the clinic's night" {
  var bench = on_dull_morning()
  day = bench.run_for(10 * 60)
  bench.solar = 0
  night = bench.run_until_morning()
  expect day.cuts == [(at(13, 50), north), (at(14, 10), south)] and day.restores == []
  expect night.cuts == [(at(5), clinic)] and night.restores == []
}

test "that day leaves the clinic its night if the neighborhoods are locked out" {
  var bench = on_dull_morning()
  for home in [north, south] { bench.meters[home].state = :locked_out }
  expect bench.run_for(10 * 60).cuts == []
  bench.solar = 0
  expect bench.run_until_morning().cuts == [] and bench.charge == 9000
}

test "a restart forgets a line's rest" {
  (is_restarted, seconds) = each((false, 300), (true, 30))
  var bench = Bench(site_without_mill(), at(23), 28_999)
  expect bench.step().cuts == [north]
  if is_restarted {
    saved = bench.rationer.save()
    bench.rationer = Rationer.new(bench.site)
    bench.rationer.load(saved)
  }

  bench.charge = 40_000
  expect bench.step(u32(seconds - 1)).restore is none
  expect bench.step(1).restore == north
}

test "a line that's reported as locked out is taken to draw nothing, whatever its meter shows" {
  state = each(Switch.locked_out, Switch.on)
  var rationer = Rationer.new(site_without_mill())
  orders = rationer.step(Reading {
    elapsed_seconds: 60,
    minute_of_day: at(12),
    charge_watt_hours: 100_000,
    solar_watts: 0,
    fuel_milliliters: 0,
    is_generator_running: false,
    meters: [
      Meter { state: :on, watts: 1000 },
      Meter { state, watts: 8000 },
      Meter { state: :off, watts: 0 },
    ],
  })

  expect orders.cuts == [] and orders.restore == if state == :on { none } else { south }
}
