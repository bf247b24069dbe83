// A dark line that the site can't start, which is planned for as if it were locked out.

import ./bench {
  Bedtime, Bench, Sizes, at, each_with, mill, north, site_without_mill, small_site, small_site_of,
  south,
}
import ./rationer { Orders }
import ./site { Kind, Line }

const pump = south

// It's 6 pm, and the pump is off. Beside the clinic, it may have 9 kW, or 13 with the generator.
fn with_pump(kind: Kind, starting_watts: u32, charge: u32, fuel: u32) -> Bench {
  var site = site_without_mill()
  site.lines[pump] = Line { id: 12, kind, usual_watts: 2000, starting_watts }
  var bench = Bench(site, at(18), charge, fuel)
  bench.meters[pump].state = :off
  bench
}

test "the fuel reserve isn't burned for a pump that can't be started, and it's listed throughout" {
  var bench = with_pump(:essential, 12_000, 17_000, 5000)
  for orders in bench.run_until_morning().orders {
    expect orders is Orders { run_generator: false, too_large_lines: [2], .. }
  }
}

test "no neighborhood is cut for a pump that can't be started" {
  var bench = with_pump(:essential, 12_000, 31_000, 0)
  _ = bench.run_for(14 * 60)
  expect bench.dark_minutes(north) == 0
}

test "no fuel is burned for a neighborhood that can't be started" {
  var bench = with_pump(:ordinary, 12_000, 31_000, 30_000)
  expect bench.run_for(14 * 60).generator_minutes == 0
}

// The shortfall, and whether the generator is ordered.
fn at_dusk(starting_watts: u32, fuel: u32) -> (Int, Bool) {
  var bench = with_pump(:essential, starting_watts, 17_000, fuel)
  orders = bench.step()
  (orders.shortfall_watt_hours, orders.run_generator)
}

test at_dusk {
  11_001, 5000 => (13_000, false)
  11_000, 5000 => (41_000, true)
  11_000, 0    => (13_000, false)
}

test "the mill doesn't wait for a neighborhood that can't be started" {
  var site = small_site()
  site.lines[south].starting_watts = 40_000
  (site.lines[mill].usual_watts, site.lines[mill].starting_watts) = (3000, 6000)
  var bench = Bench(site, at(8), 100_000, 0)
  bench.solar = 15_000
  for line in [south, mill] { bench.meters[line].state = :off }
  expect bench.run()[0].restore == mill
  for _ in 1..10 * 60 { expect bench.run()[0].cuts == [] }
}

type Hundreds = u32 where it <= 30
type Kilo = u32 where it <= 60
type Hour = Int where 0 <= it < 24

// South is too large for the site, or would need the generator and has no fuel that it may burn.
test "a line that can't be started costs the others no more than if it were locked out" (
  sizes: Sizes,
  is_essential: Bool,
  has_fuel: Bool,
  excess: Kilo,
  hour: Hour,
  sun: Hundreds,
  kilowatt_hours: Kilo,
  liters: Kilo,
  bedtime: Bedtime,
) {
  var site = each_with(small_site_of(sizes), bedtime)
  supply = 200 * sun + 10_000 + if has_fuel { 4000 } else { 0 }
  site.lines[south].kind = if is_essential { :essential } else { :ordinary }
  site.lines[south].starting_watts = supply + 1 + 50 * excess - site.lines[south].usual_watts
  fuel = if has_fuel { 500 * liters } else if is_essential { 0 } else { 5000 * liters / 60 }

  var dark = Bench(site, at(hour), 1000 * kilowatt_hours, fuel)
  (dark.solar, dark.meters[south].state) = (200 * sun, :off)
  var locked = copy dark
  locked.meters[south].state = :locked_out
  for _ in 0..8 * 60 {
    given = dark.run().map(orders => Orders {
      ..orders,
      too_large_lines: orders.too_large_lines.filter(line => line != south),
    })

    expect given == locked.run()
  }
}
