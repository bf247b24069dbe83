// When the generator is started for energy, how long it runs, and what happens if it fails.

import ./bench { Bench, at, at_night, clinic, mill, north, site_without_mill, small_site, south }
import ./rationer { Orders }

fn starts(charge: u32, fuel: u32) -> Bool {
  var bench = at_night(charge, fuel)
  bench.step().run_generator
}

test starts {
  32_000, 50_000 => false
  31_999, 50_000 => true
  31_999, 6000   => true
  31_999, 5999   => false
  10_000, 5000   => false
  9999, 5000     => true
  9999, 1        => true
  0, 0           => false
}

test "the neighborhoods stay on as far as the spare fuel goes, and the mill gets none of it" {
  var enough = at_night(22_000, 10_000), short = at_night(22_000, 9999)
  expect enough.step().cuts == [mill]
  expect short.step().cuts == [mill, north]
}

test "its power only counts once it's seen running" {
  var bench = at_night(22_000, 50_000)
  expect bench.step().available_watts == 10_000
  expect bench.step().available_watts == 14_000
}

test "it runs for half an hour at least, and the mill waits until it has stopped" {
  var bench = at_night(31_000, 50_000)
  _ = bench.step()
  bench.charge = 50_000
  expect bench.step(1799) is Orders { run_generator: true, restore: none, .. }
  expect bench.step(1)
    is Orders { run_generator: false, restore: some(3), available_watts: 10_000, .. }
}

test "it stops when the night is covered with a quarter of an hour's output over" {
  var bench = at_night(31_000, 50_000)
  _ = bench.step()
  bench.charge = 32_999
  expect bench.step(1800).run_generator
  bench.charge = 33_000
  expect not bench.step().run_generator
}

test "it stops at the fuel reserve, however short its run has been" {
  var bench = at_night(22_000, 50_000)
  _ = bench.step()
  bench.fuel = 5000
  expect bench.step() is Orders { run_generator: false, .. }
  expect bench.meters[north].state == :off and bench.meters[south].state == :on
}

test "it stops at the fuel reserve if there's no essential line to run for" {
  var bench = at_night(999, 50_000)
  bench.meters[clinic].state = :locked_out
  expect bench.step().run_generator
  bench.fuel = 5000
  expect not bench.step().run_generator
}

test "it waits for room in a battery that's too small for the night" {
  var site = small_site()
  site.battery.capacity_watt_hours = 25_000
  var bench = Bench { ..Bench.new(site), minute: 22 * 60, charge: 23_001, fuel: 50_000 }
  orders = bench.step()
  expect not orders.run_generator and orders.cuts == [mill]
  bench.charge = 23_000
  expect bench.step().run_generator
  bench.charge = 25_000
  expect not bench.step(1800).run_generator
}

test "one that doesn't start is reported, isn't relied on, and is tried again" {
  var bench = at_night(22_000, 50_000)
  bench.meters[mill].state = :locked_out
  expect bench.ask(60).run_generator
  expect bench.ask(179) is Orders { run_generator: true, has_generator_failed: false, cuts: [], .. }

  failed = bench.ask(1)
  expect not failed.run_generator and failed.has_generator_failed and failed.cuts == [north]
  bench.meters[north].state = :off
  expect not bench.ask(899).run_generator
  expect bench.step(1)
    is Orders { run_generator: true, has_generator_failed: true, restore: none, .. }
  expect bench.step() is Orders { has_generator_failed: false, restore: some(1), .. }
}

test "a site can have no generator, but not one that burns nothing" {
  var site = small_site()
  site.generator.milliliters_per_hour = 0
  expect Bench.new(site) fails :generator_burns_nothing
  site.generator.watts = 0
  var bench = Bench { ..Bench.new(site), charge: 1, fuel: 50_000 }
  expect not bench.step().run_generator and bench.meters[clinic].state == :on
}

test "one that was started by hand is counted on only if the library wants it running" {
  (charge, is_wanted, available_watts) = each((32_000, false, 10_000), (31_999, true, 14_000))
  var bench = Bench(site_without_mill(), at(22), u32(charge), 50_000)
  bench.is_generator_running = true
  orders = bench.step()
  expect orders.run_generator == is_wanted and orders.available_watts == available_watts
  expect orders.cuts == []
}
