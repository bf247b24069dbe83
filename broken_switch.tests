// What a switch that won't close may cost the rest of the village.

import ./bench {
  Bedtime, Bench, Log, Sizes, at, clinic, each_with, mill, north, site_without_mill, small_site_of,
  south,
}
import ./rationer { Orders }
import ./site { Site, Switch }

// It's 10 pm, and the line is off.
fn with_broken(line: Size, site: Site, charge: u32, fuel: u32) -> Bench {
  var bench = Bench(site, at(22), charge, fuel)
  (bench.broken_line, bench.meters[line].state) = (line, :off)
  bench
}

// Expects the switch to be reported from the reading after its first try.
fn run_with_fault(edit bench: Bench, minutes: Int) -> Log {
  log = bench.run_for(minutes)
  var was_tried = false
  for orders in log.orders {
    expect was_tried != orders.faulty_lines.is_empty()
    was_tried = was_tried or orders.restore == bench.broken_line
  }

  log
}

test "a neighborhood is cut for the first try at a switch that won't close, and never again" {
  var bench = with_broken(south, site_without_mill(), 24_000, 0)
  log = run_with_fault(edit bench, 600)
  expect log.cuts == [(at(22, 29), north)]
  expect log.restores_of(south).size > 1 and log.restores_of(south)[0] == at(22, 29)
}

test "the generator isn't started again for a switch that won't close" {
  var bench = with_broken(south, site_without_mill(), 24_000, 50_000)
  log = run_with_fault(edit bench, 600)
  expect log.starts == [at(22)] and log.cuts == []
}

test "a clinic whose switch won't close keeps its turn" {
  var site = site_without_mill()
  site.battery.max_watts = 4500
  var bench = with_broken(clinic, site, 100_000, 0)
  log = run_with_fault(edit bench, 120)
  tries = log.restores_of(clinic)
  expect tries == [at(22), at(22, 30), at(23), at(23, 30)]
  expect log.cuts.map(((minute, _)) => minute) == tries
}

type Kilo = u32 where it <= 60
type Hour = Int where 0 <= it < 24

test "a neighborhood or mill that won't close costs the others no more than if it were locked out" (
  sizes: Sizes,
  is_mill: Bool,
  hour: Hour,
  kilowatt_hours: Kilo,
  liters: Kilo,
  bedtime: Bedtime,
) {
  site = each_with(small_site_of(sizes), bedtime)

  // The fault is found in sunshine that has room for every line.
  line = if is_mill { mill } else { south }
  var broken = with_broken(Size(line), site, 1000 * kilowatt_hours, 500 * liters)
  (broken.minute, broken.solar) = (12 * 60, 200_000)
  expect broken.step().restore == line

  (broken.minute, broken.solar) = (u16(hour * 60), 0)
  var locked = copy broken
  locked.meters[line].state = :locked_out
  for _ in 0..8 * 60 {
    (given, expected) = (broken.run(), locked.run())
    expect given.map(orders => for_others(orders, line))
      == expected.map(orders => for_others(orders, line))
  }
}

fn for_others(orders: Orders, line: Int) -> Orders {
  Orders {
    ..orders,
    restore: if orders.restore == line { none } else { orders.restore },
    faulty_lines: orders.faulty_lines.filter(each => each != line),
    too_large_lines: orders.too_large_lines.filter(each => each != line),
  }
}

test "a switch that has been seen on or locked out has room made for it again" {
  var bench = with_broken(south, site_without_mill(), 24_000, 0)
  _ = run_with_fault(edit bench, 70)
  bench.meters[north].state = :locked_out
  bench.meters[south].state = each(Switch.on, Switch.locked_out)
  expect bench.ask(0).faulty_lines == []

  (bench.meters[north].state, bench.meters[south].state) = (:on, :off)
  expect bench.ask(300).cuts == [north]
}
