// The generator is run for power only if some line is the better for it.

import ./bench { Night, north, site_without_mill, south }

// The inverter carries the clinic and one neighborhood. North has had 15 more dark hours than
// south, which has just gone off.
fn with_north_darker(starting_watts: u32) -> Night {
  var site = site_without_mill()
  site.battery.max_watts = 4000
  for home in [north, south] { site.lines[home].usual_watts = 2000 }
  site.lines[south].starting_watts = starting_watts
  var night = Night(site, 18, 100_000, 50_000)
  night.bench.meters[north].state = :locked_out
  expect not night.bench.step(15 * 3600).run_generator
  (night.bench.meters[north].state, night.bench.meters[south].state) = (:on, :off)
  night
}

test "the generator isn't run for a neighborhood that it couldn't start beside a darker one" {
  var night = with_north_darker(4000)
  expect not night.bench.step(0).run_generator
  expect night.run_for(14 * 60) == 0 and night.bench.dark_minutes(north) == 15 * 60
}

test "it runs all night for one that it can start" {
  var night = with_north_darker(2000)
  expect night.bench.step(0).run_generator
  expect night.run_for(14 * 60) == 14 * 60 and night.bench.dark_minutes(south) == 5
}

test "it isn't run for two neighborhoods that have to take turns even with it" {
  var site = site_without_mill()
  (site.battery.max_watts, site.generator.watts) = (5000, 2000)
  for home in [north, south] {
    (site.lines[home].usual_watts, site.lines[home].starting_watts) = (3000, 1000)
  }

  var night = Night(site, 18, 100_000, 50_000)
  night.bench.meters[south].state = :off
  expect night.run_for(14 * 60) == 0
  expect [north, south].all(home => night.bench.dark_minutes(home) == 420)
}
