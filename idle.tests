// The generator is run for power only if some line is the better for it.

import ./bench { Night, clinic, north, site_without_mill, south }
import ./site { Line }

// The inverter carries the clinic and one neighborhood. North has had 15 more dark hours than
// south, which has just gone off.
fn with_north_darker(starting_watts: u32) -> Night {
  var site = site_without_mill()
  site.battery.max_watts = 4000
  for home in [north, south] { site.lines[home].usual_watts = 2000 }
  site.lines[south].starting_watts = starting_watts
  var night = Night(site, 18, 100_000, 50_000)
  night.bench.meters[north].state = :locked_out
  expect not night.bench.step(15 * 3600).run_generator
  (night.bench.meters[north].state, night.bench.meters[south].state) = (:on, :off)
  night
}

test "the generator isn't run for a neighborhood that it couldn't start beside a darker one" {
  var night = with_north_darker(4000)
  expect not night.bench.step(0).run_generator
  expect night.run_for(14 * 60) == 0 and night.bench.dark_minutes(north) == 15 * 60
}

test "it runs all night for one that it can start" {
  var night = with_north_darker(2000)
  expect night.bench.step(0).run_generator
  expect night.run_for(14 * 60) == 14 * 60 and night.bench.dark_minutes(south) == 5
}

test "it isn't run for two neighborhoods that have to take turns even with it" {
  var site = site_without_mill()
  (site.battery.max_watts, site.generator.watts) = (5000, 2000)
  for home in [north, south] {
    (site.lines[home].usual_watts, site.lines[home].starting_watts) = (3000, 1000)
  }

  var night = Night(site, 18, 100_000, 50_000)
  night.bench.meters[south].state = :off
  expect night.run_for(14 * 60) == 0
  expect [north, south].all(home => night.bench.dark_minutes(home) == 420)
}

type Kilowatts = u32 where it <= 8

data Feeder { is_essential: Bool, draw: Kilowatts, starting: Kilowatts, is_on: Bool }

// It's 6 pm, and the battery is so large that no run is for charging.
fn village(feeders: [Feeder], inverter: Kilowatts, generator: Kilowatts, fuel: u32) -> Night {
  var site = site_without_mill()
  (site.battery.capacity_watt_hours, site.battery.max_watts) = (1_000_000, 1000 * inverter)
  site.generator.watts = 1000 * generator
  site.lines = List.filled_by(feeders.size, at => Line {
    id: u32(at),
    kind: if feeders[at].is_essential { :essential } else { :ordinary },
    usual_watts: 500 * feeders[at].draw,
    starting_watts: 1000 * feeders[at].starting,
  })

  var night = Night(site, 18, 1_000_000, fuel)
  for at, feeder in feeders {
    if not feeder.is_on { night.bench.meters[at].state = :off }
  }

  night
}

// It has work while the load, or the surge of a line that's restored, is more than the inverter
// gives. It may wait for that through a line's rest and the other lines' turns, and a run that has
// had work may finish its half hour.
test "whatever the site's sizes, every run carries a line or brings one back" (
  feeders: [Feeder; 4],
  inverter: Kilowatts,
  generator: Kilowatts,
) {
  var night = village(feeders, inverter, generator, each(u32(50_000), 5000))
  var run_minutes = 0, idle_minutes = 0, has_worked = false
  for _ in 0..4 * 60 {
    orders = night.run_a_minute()
    if not night.bench.is_generator_running {
      expect run_minutes == 0 or has_worked or night.bench.fuel == 0
      (run_minutes, idle_minutes, has_worked) = (0, 0, false)
      continue
    }

    lit = night.bench.meters.sum(meter => if meter.state == :on { Int(meter.watts) } else { 0 })
    starting = orders.filter_map(each => each.restore).sum(at => 1000 * Int(feeders[at].starting))
    is_working = lit + starting > 1000 * inverter
    (run_minutes, has_worked) = (run_minutes + 1, has_worked or is_working)
    idle_minutes = if is_working or (has_worked and run_minutes <= 30) {
      0
    } else {
      idle_minutes + 1
    }

    expect idle_minutes <= 8
  }
}

type Tens = u32 where it <= 50

test "it isn't started in a night that the battery and the inverter can carry" (
  draws: [Tens; 3],
  extra: Tens,
) {
  var site = site_without_mill()
  for line in [clinic, north, south] { site.lines[line].usual_watts = 60 * draws[line] }
  watt_hours = 14 * site.lines.sum(line => Int(line.usual_watts))
  site.battery.capacity_watt_hours = u32(watt_hours + 2001 + 10 * extra)
  var night = Night(site, 18, site.battery.capacity_watt_hours, 50_000)
  expect night.run_for(14 * 60) == 0
}
