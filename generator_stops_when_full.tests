// When a charging run takes the battery as full.

import ./bench { Bench, at, clinic, north, site_without_mill, south }
import ./site { Site }

fn with_large_generator() -> Site {
  var site = site_without_mill()
  site.battery.capacity_watt_hours = 20_000
  (site.generator.watts, site.generator.milliliters_per_hour) = (8000, 4000)
  site
}

// Runs from 6 pm to 8 am with 50 liters, on a battery whose charge never rises above `top`.
fn night_up_to(top: u32, site: Site) -> Bench {
  var bench = Bench(site, at(18), top, 50_000)
  bench.site.battery.capacity_watt_hours = top
  _ = bench.run_for(14 * 60)
  bench
}

test "a battery that tops out 100 Wh short of its capacity costs little fuel" {
  bench = night_up_to(19_900, with_large_generator())
  expect [clinic, north, south].all(line => bench.dark_minutes(line) == 0)
  expect bench.fuel >= 36_000
}

test "a charging run ends with room for less than five minutes of the generator's output" {
  (charge, is_full) = each((19_333, false), (19_334, true))
  var bench = Bench { ..Bench.new(with_large_generator()), minute: 19 * 60 }
  (bench.charge, bench.fuel) = (16_000, 50_000)
  expect bench.step().run_generator
  (bench.minute, bench.charge, bench.fuel) = (19 * 60 + 30, u32(charge), 48_000)
  expect bench.step(1800).run_generator != is_full
}

type Output = u32 where 4000 <= it <= 20_000
type Capacity = u32 where 20_000 <= it <= 40_000
type Seconds = u32 where it < 300

// The battery has lost some seconds of the generator's output. It always has the power for the
// village, so a run can only be for charging.
test "the generator doesn't outrun its half hour beside a battery that takes no more" (
  watts: Output,
  capacity: Capacity,
  lost: Seconds,
) {
  var site = site_without_mill()
  (site.battery.capacity_watt_hours, site.generator.watts) = (capacity, watts)
  top = capacity - watts * lost / 3600
  var bench = Bench(site, at(18), top, 50_000), run_minutes = 0
  bench.site.battery.capacity_watt_hours = top
  for _ in 0..14 * 60 {
    is_full = bench.charge == top
    _ = bench.run()
    run_minutes = if bench.is_generator_running { run_minutes + 1 } else { 0 }
    expect not (is_full and run_minutes > 30)
  }
}
