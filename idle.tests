// The generator is run for power only if some line is the better for it.

import ./bench { Bench, at, clinic, north, site_without_mill, south }
import ./rationer { Orders }
import ./site { Line }

// The inverter carries the clinic and one neighborhood. North has had 15 more dark hours than
// south, which has just gone off.
fn with_north_darker(starting_watts: u32) -> Bench {
  var site = site_without_mill()
  site.battery.max_watts = 4000
  for home in [north, south] { site.lines[home].usual_watts = 2000 }
  site.lines[south].starting_watts = starting_watts
  var bench = Bench(site, at(18), 100_000, 50_000)
  bench.meters[north].state = :locked_out
  expect not bench.step(15 * 3600).run_generator
  (bench.meters[north].state, bench.meters[south].state) = (:on, :off)
  bench
}

test "the generator isn't run for a neighborhood that it couldn't start beside a darker one" {
  var bench = with_north_darker(4000)
  expect not bench.step(0).run_generator
  expect bench.run_for(14 * 60).generator_minutes == 0 and bench.dark_minutes(north) == 15 * 60
}

test "it runs all night for one that it can start" {
  var bench = with_north_darker(2000)
  expect bench.step(0).run_generator
  expect bench.run_for(14 * 60).generator_minutes == 14 * 60 and bench.dark_minutes(south) == 5
}

test "it isn't run for two neighborhoods that have to take turns even with it" {
  var site = site_without_mill()
  (site.battery.max_watts, site.generator.watts) = (5000, 2000)
  for home in [north, south] {
    (site.lines[home].usual_watts, site.lines[home].starting_watts) = (3000, 1000)
  }

  var bench = Bench(site, at(18), 100_000, 50_000)
  bench.meters[south].state = :off
  expect bench.run_for(14 * 60).generator_minutes == 0
  expect [north, south].all(home => bench.dark_minutes(home) == 420)
}

type Kilowatts = u32 where it <= 8

data Feeder { is_essential: Bool, draw: Kilowatts, starting: Kilowatts, is_on: Bool }

// It's 6 pm, and the battery is so large that no run is for charging.
fn village(feeders: [Feeder], inverter: Kilowatts, generator: Kilowatts, fuel: u32) -> Bench {
  var site = site_without_mill()
  (site.battery.capacity_watt_hours, site.battery.max_watts) = (1_000_000, 1000 * inverter)
  site.generator.watts = 1000 * generator
  site.lines = List.filled_by(feeders.size, at => Line {
    id: u32(at),
    kind: if feeders[at].is_essential { :essential } else { :ordinary },
    usual_watts: 500 * feeders[at].draw,
    starting_watts: 1000 * feeders[at].starting,
  })

  var bench = Bench(site, at(18), 1_000_000, fuel)
  for at, feeder in feeders {
    if not feeder.is_on { bench.meters[at].state = :off }
  }

  bench
}

// Whether the next reading gives a dark line the 30 minutes' lead that it needs to take a place.
fn is_turn_due(bench: Bench) -> Bool {
  lines = List.filled_by(bench.meters.size, at => (bench.meters[at].state, bench.dark_minutes(at)))
  lines.any(((state, minutes)) => state == :off and lines.has((:on, minutes + 1 - 30)))
}

// It has work while the load, or the surge of a line that's restored, is more than the inverter
// gives. It may wait for that through a line's rest and the other lines' turns, and a run that has
// had work may finish its half hour. So may one that a new turn overtakes while it's starting.
fn expect_runs_have_work(feeders: [Feeder], inverter: Kilowatts, generator: Kilowatts) {
  var bench = village(feeders, inverter, generator, each(u32(50_000), 5000))
  var run_minutes = 0, idle_minutes = 0, has_worked = false
  for _ in 0..4 * 60 {
    is_overtaken = run_minutes == 1 and is_turn_due(bench)
    orders = bench.run()
    if not bench.is_generator_running {
      expect run_minutes == 0 or has_worked or bench.fuel == 0
      (run_minutes, idle_minutes, has_worked) = (0, 0, false)
      continue
    }

    starting = orders.filter_map(each => each.restore).sum(at => 1000 * Int(feeders[at].starting))
    is_working = bench.lit_watts() + starting > 1000 * inverter
    (run_minutes, has_worked) = (run_minutes + 1, has_worked or is_working or is_overtaken)
    idle_minutes = if is_working or (has_worked and run_minutes <= 30) {
      0
    } else {
      idle_minutes + 1
    }

    expect idle_minutes <= 8
  }
}

test "whatever the site's sizes, every run carries a line or brings one back" (
  feeders: [Feeder; 4],
  inverter: Kilowatts,
  generator: Kilowatts,
) {
  expect_runs_have_work(feeders, inverter, generator)
}

// The first home needs it in one home's place. A minute later, the second may take two places.
test "a run that a new turn overtakes ends with its half hour" {
  feeders = [(2, 1), (0, 3), (3, 0), (2, 1)].map(((draw, starting)) => Feeder {
    is_essential: false,
    draw: u32(draw),
    starting: u32(starting),
    is_on: false,
  })

  expect_runs_have_work(feeders, 3, 1)
}

type Tens = u32 where it <= 50

test "it isn't started in a night that the battery and the inverter can carry" (
  draws: [Tens; 3],
  extra: Tens,
) {
  var site = site_without_mill()
  for line in [clinic, north, south] { site.lines[line].usual_watts = 60 * draws[line] }
  watt_hours = 14 * site.lines.sum(line => Int(line.usual_watts))
  site.battery.capacity_watt_hours = u32(watt_hours + 2001 + 10 * extra)
  var bench = Bench(site, at(18), site.battery.capacity_watt_hours, 50_000)
  expect bench.run_for(14 * 60).generator_minutes == 0
}

// The clinic needs all that the site has in order to start, and a pump that's listed after it can
// do without the generator.
test "it's started for the clinic only if the pump isn't about to take the room" {
  (seconds, is_in_time) = each((29, true), (30, false))
  clinic_line = Feeder { is_essential: true, draw: 4, starting: 2, is_on: false }
  var bench = village([clinic_line, Feeder { ..clinic_line, draw: 1, starting: 0 }], 2, 2, 50_000)
  expect bench.step(u32(seconds)).run_generator == is_in_time
  expect (bench.step(30).restore == clinic) == is_in_time
}

test "it's started for a clinic whose surge needs a battery too small for a charging run" {
  var site = site_without_mill()
  (site.battery.capacity_watt_hours, site.battery.reserve_watt_hours) = (1500, 0)
  site.lines[clinic].starting_watts = 5000
  var bench = Bench(site, at(18), 0, 50_000)
  for edit meter in bench.meters { meter.state = :off }
  expect bench.run_for(2).generator_minutes == 2 and bench.meters[clinic].state == :on
}

// The inverter carries the clinic and one neighborhood, and the generator the other.
fn with_room_for_one() -> Bench {
  var site = site_without_mill()
  site.battery.max_watts = 4000
  for home in [north, south] { site.lines[home].usual_watts = 1500 }
  site.lines[north].starting_watts = 1000
  Bench(site, at(18), 100_000, 50_000)
}

test "it's started during a neighborhood's rest, so that it needn't take another's place" {
  var bench = with_room_for_one()
  bench.meters[north].state = :locked_out
  _ = bench.step(3600)
  bench.meters[north].state = :on
  _ = bench.step(0)
  bench.meters[north].state = :off
  expect bench.step(0).run_generator
  expect bench.step(300) is Orders { cuts: [], restore: some(1), .. }
}

// South needs the generator even beside the clinic alone, and north is about to come back.
test "a start waits for the neighborhood that comes back first, unless both would fit" {
  (watts, is_room) = each((1000, true), (1001, false))
  var site = site_without_mill()
  (site.lines[north].usual_watts, site.lines[south].starting_watts) = (u32(watts), 11_000)
  var bench = Bench(site, at(18), 100_000, 50_000)
  for home in [north, south] { bench.meters[home].state = :off }
  orders = bench.step()
  expect orders.restore == north and orders.run_generator == is_room
}

// The clinic takes the lit home's place, and that leaves room for the dark one.
test "it isn't started for a neighborhood that's about to have room without it" {
  home = Feeder { is_essential: false, draw: 1, starting: 1, is_on: false }
  lit_home = Feeder { is_essential: false, draw: 2, starting: 0, is_on: true }
  clinic_line = Feeder { is_essential: true, draw: 0, starting: 2, is_on: false }
  var bench = village([home, lit_home, clinic_line], 2, 1, 50_000)
  expect bench.run_for(60).generator_minutes == 0 and bench.meters.all(meter => meter.state == :on)
}

// On the reserve there's no shortest run, so an early start would only be stopped again.
test "it's started once for an essential line that needs it only when the others are back" {
  feeders = [(2, 0), (3, 0), (5, 5), (0, 3)].map(((draw, starting)) => Feeder {
    is_essential: true,
    draw: u32(draw),
    starting: u32(starting),
    is_on: false,
  })

  var bench = village(feeders, 5, 3, 5000)
  expect bench.run_for(2).generator_minutes == 0 and bench.run_for(60).generator_minutes == 2
  expect bench.meters[3].state == :on
}

// There's a reading after the cut, and the generator may be running by then.
test "it's started for the clinic while the pump has to wait for a cut" {
  clinic_line = Feeder { is_essential: true, draw: 4, starting: 2, is_on: false }
  pump = Feeder { ..clinic_line, draw: 1, starting: 0 }
  home = Feeder { is_essential: false, draw: each(4, 5), starting: 0, is_on: true }
  var bench = village([clinic_line, pump, home], 2, 2, 50_000)
  expect bench.run()[1].restore == clinic
}

// The clinic's surge needs the generator, or a neighborhood's place.
test "it's started so that the clinic needn't take a place, unless that's about to be taken" {
  (seconds, is_in_time) = each((29, true), (30, false))
  var site = site_without_mill()
  site.lines[clinic].starting_watts = 7001
  var bench = Bench(site, at(18), 100_000, 50_000)
  bench.meters[clinic].state = :off
  orders = bench.step(u32(seconds))
  expect orders.run_generator == is_in_time and orders.cuts.is_empty() == is_in_time
  expect bench.step(30).restore == clinic
}

// The two small homes lack power together, and the third went off drawing more than the site has.
test "it isn't started for a neighborhood that its last draw keeps from starting" {
  home = Feeder { is_essential: false, draw: 5, starting: 0, is_on: false }
  var bench = village([home, home, Feeder { ..home, draw: 1, is_on: true }], 4, 4, 50_000)
  bench.meters[2].watts = 9000
  expect bench.step().cuts == [2]
  expect not bench.step(0).run_generator
}
