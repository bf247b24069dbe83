// A restored line's own surge, which shows on its meter if readings come every few seconds.

import random
import ./bench {
  Bedtime, Bench, Sizes, at, each_with, mill, site_without_mill, small_site, small_site_of, south,
}
import ./rationer { Orders }
import ./site { Kind, Site }

fn with_mill(capacity: u32) -> Site {
  var site = small_site()
  (site.lines[mill].usual_watts, site.lines[mill].starting_watts) = (3000, 6000)
  site.battery.capacity_watt_hours = capacity
  site
}

// Reads every 5 seconds for some hours. The first reading after a line is restored shows its
// `starting_watts` on top.
fn read_often(edit bench: Bench, hours: Int) -> List<Orders> {
  var log = List<Orders>()
  for _ in 0..hours * 720 {
    for index, line in bench.site.lines {
      is_starting = log.last() is some(orders) and orders.restore == index
      bench.meters[index].watts = line.usual_watts
        + if is_starting { line.starting_watts } else { 0 }
    }

    log.append(bench.run(5))
  }

  log
}

test "a mill's surge doesn't cut it" {
  var bench = Bench(with_mill(20_000), at(16), 20_000, 0)
  (bench.solar, bench.meters[mill].state) = (9000, :off)
  log = read_often(edit bench, 2)
  expect log.filter_map(orders => orders.restore) == [mill]
  expect log.all(orders => orders.cuts.is_empty())
}

test "a neighborhood's surge doesn't start the generator" {
  var site = site_without_mill()
  site.lines[south].starting_watts = 6000
  var bench = Bench(site, at(9), 6000, 50_000)
  (bench.solar, bench.meters[south].state) = (5000, :off)
  log = read_often(edit bench, 1)
  expect log.filter_map(orders => orders.restore) == [south]
  expect log.all(orders => orders.cuts.is_empty() and not orders.run_generator)
}

// It's 4 pm, and the battery stays full. The mill has just been restored, and draws 9 kW.
fn with_mill_starting(capacity: u32) -> Bench {
  var bench = Bench(with_mill(capacity), at(16), capacity, 0)
  (bench.solar, bench.meters[mill].state) = (9000, :off)
  expect bench.step(60).restore == mill
  bench.meters[mill].watts = 9000
  bench
}

test "a surge is taken as load once it has lasted for 30 seconds" {
  var bench = with_mill_starting(20_000)
  expect bench.step(29).cuts == []
  expect bench.step(1).cuts == [mill]
}

test "a reading that shows an overload counts in full" {
  (solar, is_overload) = each((2000, false), (1999, true))
  var bench = Bench { ..with_mill_starting(100_000), solar: u32(solar) }
  expect bench.step(5).cuts == if is_overload { [mill] } else { [] }
}

// The weather and the charge jump about, so lines often come back. One bench's meters show some of
// each surge for 30 seconds, as far as the panels and the inverter have room for it.
test "a surge that fits changes no order, and nothing that's learned" (
  sizes: Sizes,
  bedtime: Bedtime,
  seed: u64,
) {
  site = each_with(small_site_of(sizes), bedtime)
  var rng = random.new(seed)
  var steady = Bench(site, at(0), 0, 0)
  var surging = copy steady, restored: Size? = none, since_restore = 0
  for _ in 0..500 {
    seconds = rng.below(if rng.below(4) == 0 { 600 } else { 15 })
    (steady.minute, steady.charge) = (u16(rng.below(1440)), u32(1 + rng.below(60_000)))
    (steady.solar, steady.fuel) = (u32(rng.below(10_000)), u32(rng.below(12_000)))
    surging = Bench { ..steady, rationer: surging.rationer }

    since_restore += seconds
    if restored is some(line) and since_restore < 30 {
      room = max(steady.solar + 10_000 - steady.lit_watts(), 0)
      surging.meters[line].watts += u32(min(rng.below(site.lines[line].starting_watts + 1), room))
    }

    (given, expected) = (surging.step(u32(seconds)), steady.step(u32(seconds)))
    expect Orders { ..given, too_large_lines: expected.too_large_lines } == expected
    if expected.restore is not none { (restored, since_restore) = (expected.restore, 0) }
  }

  expect surging.rationer.save() == steady.rationer.save()
}

// What's due for the village's night leaves the mill just 3 kWh for its hour.
test "only what's within `starting_watts` of the estimate is surge" {
  (watts, is_load) = each((9000, false), (9001, true))
  var bench = Bench { ..with_mill_starting(20_000), solar: 6000, charge: 18_200 }
  bench.meters[mill].watts = u32(watts)
  expect bench.step(5).cuts == if is_load { [mill] } else { [] }
}

test "a surge counts from the step that restored its line, even if the switch is slow" {
  var bench = with_mill_starting(20_000)
  bench.meters[mill].state = :off
  expect bench.step(5).faulty_lines == [mill]
  bench.meters[mill].state = :on
  expect bench.step(5).cuts == []
}

test "a surge on a line that's switched on by hand is taken as load" {
  var bench = Bench(with_mill(20_000), at(16), 20_000, 0)
  (bench.solar, bench.meters[mill].watts) = (9000, 9000)
  expect bench.step(5).cuts == [mill]
}

// Had 9 kW been its last draw, it wouldn't fit again for an hour.
test "a surge isn't a line's last draw" {
  var bench = with_mill_starting(100_000)
  expect bench.step(5).cuts == []
  (bench.meters[mill].state, bench.solar) = (:off, 2000)
  expect bench.step(300).restore == mill
}

// It's 9 pm. South has just been restored, long into the generator's run, and its surge takes the
// load to 13 kW.
fn with_surge_on_generator(kind: Kind, fuel: u32) -> Bench {
  var site = Site { ..site_without_mill(), bedtime_minute: 22 * 60 }
  (site.lines[south].kind, site.lines[south].starting_watts) = (kind, 10_000)
  var bench = Bench(site, at(21), 100_000, fuel)
  bench.meters[south].state = :off
  expect bench.step().run_generator
  expect bench.step(1800).restore == south
  bench.meters[south].watts = 11_000
  bench
}

test "the generator isn't stopped in the middle of a surge that it's carrying" {
  (kind, fuel) = each((Kind.ordinary, 50_000), (Kind.essential, 5000))
  var bench = with_surge_on_generator(kind, u32(fuel))
  expect bench.step(5) is Orders { run_generator: true, cuts: [], .. }
  bench.meters[south].watts = 1000
  expect bench.step(5) is Orders { run_generator: false, cuts: [], .. }
}

test "if it has to stop, at bedtime or the fuel reserve, that surge is an overload" {
  var bench = with_surge_on_generator(:ordinary, 50_000)
  if each(true, false) { bench.minute = 22 * 60 } else { bench.fuel = 5000 }
  expect bench.step(5) is Orders { run_generator: false, cuts: [1, 2], available_watts: 10_000, .. }
}
