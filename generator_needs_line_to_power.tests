// The generator is run for power only if some line is the better for it.

import ./bench { Bench, Feeder, at, clinic, north, site_without_mill, south, with_ample_battery }
import ./rationer { Orders }
import ./site

// The inverter carries the clinic and one neighborhood. North has had 15 more dark hours than
// south, which has just gone off.
fn with_north_darker(starting_watts: u32) -> Bench {
  var site = site_without_mill()
  site.battery.max_watts = 4000
  for home in [north, south] { site.lines[home].usual_watts = 2000 }
  site.lines[south].starting_watts = starting_watts
  var bench = Bench(site, at(18), 100_000, 50_000)
  bench.meters[north].state = :locked_out
  expect not bench.step(15 * 3600).run_generator
  (bench.meters[north].state, bench.meters[south].state) = (:on, :off)
  bench
}

test "the generator isn't run for a neighborhood that it couldn't start beside a darker one" {
  var bench = with_north_darker(4000)
  expect not bench.step(0).run_generator
  expect bench.run_for(14 * 60).generator_minutes == 0 and bench.dark_minutes(north) == 15 * 60
}

test "it runs all night for one that it can start" {
  var bench = with_north_darker(2000)
  expect bench.step(0).run_generator
  expect bench.run_for(14 * 60).generator_minutes == 14 * 60 and bench.dark_minutes(south) == 5
}

test "it isn't run for two neighborhoods that have to take turns even with it" {
  var site = site_without_mill()
  (site.battery.max_watts, site.generator.watts) = (5000, 2000)
  for home in [north, south] {
    (site.lines[home].usual_watts, site.lines[home].starting_watts) = (3000, 1000)
  }

  var bench = Bench(site, at(18), 100_000, 50_000)
  bench.meters[south].state = :off
  expect bench.run_for(14 * 60).generator_minutes == 0
  expect [north, south].all(home => bench.dark_minutes(home) == 420)
}

fn ordinary(watts: u32, starting_watts: u32, is_on: Bool = false) -> Feeder {
  Feeder { kind: :ordinary, watts, starting_watts, is_on }
}

fn essential(watts: u32, starting_watts: u32, is_on: Bool = false) -> Feeder {
  Feeder { kind: :essential, watts, starting_watts, is_on }
}

// Whether the next reading gives a dark line the 30 minutes' lead that it needs to take a place.
fn is_turn_due(bench: Bench) -> Bool {
  lines =
    List.filled_by(bench.meters.size, line => (bench.meters[line].state, bench.dark_minutes(line)))
  lines.any(((state, minutes)) => state == :off and lines.has((:on, minutes + 1 - 30)))
}

// It has work while the load, or the surge of a line that's restored, is more than the inverter
// gives. It may wait for that through a line's rest and the other lines' turns, and a run that has
// had work may finish its half hour. So may one that a new turn overtakes while it's starting.
fn expect_runs_have_work(feeders: [Feeder], inverter_watts: u32, generator_watts: u32) {
  fuel = each(u32(50_000), 5000)
  var bench = with_ample_battery(feeders, at(18), fuel, inverter_watts, generator_watts)
  var run_minutes = 0, idle_minutes = 0, has_worked = false
  for _ in 0..4 * 60 {
    is_overtaken = run_minutes == 1 and is_turn_due(bench)
    orders = bench.run()
    if not bench.is_generator_running {
      expect run_minutes == 0 or has_worked or bench.fuel == 0
      (run_minutes, idle_minutes, has_worked) = (0, 0, false)
      continue
    }

    starting =
      orders.filter_map(each => each.restore).sum(line => Int(feeders[line].starting_watts))
    is_working = bench.lit_watts() + starting > inverter_watts
    (run_minutes, has_worked) = (run_minutes + 1, has_worked or is_working or is_overtaken)
    idle_minutes = if is_working or (has_worked and run_minutes <= 30) {
      0
    } else {
      idle_minutes + 1
    }

    expect idle_minutes <= 8
  }
}

type Steps = u32 where it <= 8

test "whatever the site's sizes, every run carries a line or brings one back" (
  lines: [(Bool, Steps, Steps, Bool); 4],
  inverter: Steps,
  generator: Steps,
) {
  feeders = lines.map(((is_essential, draw, starting, is_on)) => Feeder {
    kind: if is_essential { :essential } else { :ordinary },
    watts: 500 * draw,
    starting_watts: 1000 * starting,
    is_on,
  })

  expect_runs_have_work(feeders, 1000 * inverter, 1000 * generator)
}

// The first home needs it in one home's place. A minute later, the second may take two places.
test "a run that a new turn overtakes ends with its half hour" {
  feeders = [ordinary(1000, 1000), ordinary(0, 3000), ordinary(1500, 0), ordinary(1000, 1000)]
  expect_runs_have_work(feeders, 3000, 1000)
}

type Tens = u32 where it <= 50

test "it isn't started in a night that the battery and the inverter can carry" (
  draws: [Tens; 3],
  extra: Tens,
) {
  var site = site_without_mill()
  for line in [clinic, north, south] { site.lines[line].usual_watts = 60 * draws[line] }
  watt_hours = 14 * site.lines.sum(line => Int(line.usual_watts))
  site.battery.capacity_watt_hours = u32(watt_hours + 2001 + 10 * extra)
  var bench = Bench(site, at(18), site.battery.capacity_watt_hours, 50_000)
  expect bench.run_for(14 * 60).generator_minutes == 0
}

// The clinic needs all that the site has in order to start, and a pump that's listed after it can
// do without the generator.
test "it's started for the clinic only if the pump isn't about to take the room" {
  (seconds, is_in_time) = each((29, true), (30, false))
  feeders = [essential(2000, 2000), essential(500, 0)]
  var bench = with_ample_battery(feeders, at(18), 50_000, 2000, 2000)
  expect bench.step(u32(seconds)).run_generator == is_in_time
  expect (bench.step(30).restore == clinic) == is_in_time
}

test "it's started for a clinic whose surge needs a battery too small for a charging run" {
  var site = site_without_mill()
  (site.battery.capacity_watt_hours, site.battery.reserve_watt_hours) = (1500, 0)
  site.lines[clinic].starting_watts = 5000
  var bench = Bench(site, at(18), 0, 50_000)
  for edit meter in bench.meters { meter.state = :off }
  expect bench.run_for(2).generator_minutes == 2 and bench.meters[clinic].state == :on
}

// The inverter carries the clinic and one neighborhood, and the generator the other.
fn with_room_for_one() -> Bench {
  var site = site_without_mill()
  site.battery.max_watts = 4000
  for home in [north, south] { site.lines[home].usual_watts = 1500 }
  site.lines[north].starting_watts = 1000
  Bench(site, at(18), 100_000, 50_000)
}

test "it's started during a neighborhood's rest, so that it needn't take another's place" {
  var bench = with_room_for_one()
  bench.meters[north].state = :locked_out
  _ = bench.step(3600)
  bench.meters[north].state = :on
  _ = bench.step(0)
  bench.meters[north].state = :off
  expect bench.step(0).run_generator
  expect bench.step(300) is Orders { cuts: [], restore: some(1), .. }
}

// South needs the generator even beside the clinic alone, and north is about to come back.
test "a start waits for the neighborhood that comes back first, unless both would fit" {
  (watts, is_room) = each((1000, true), (1001, false))
  var site = site_without_mill()
  (site.lines[north].usual_watts, site.lines[south].starting_watts) = (u32(watts), 11_000)
  var bench = Bench(site, at(18), 100_000, 50_000)
  for home in [north, south] { bench.meters[home].state = :off }
  orders = bench.step()
  expect orders.restore == north and orders.run_generator == is_room
}

// The clinic takes the lit home's place, and that leaves room for the dark one.
test "it isn't started for a neighborhood that's about to have room without it" {
  feeders = [ordinary(500, 1000), ordinary(1000, 0, is_on: true), essential(0, 2000)]
  var bench = with_ample_battery(feeders, at(18), 50_000, 2000, 1000)
  expect bench.run_for(60).generator_minutes == 0 and bench.meters.all(meter => meter.state == :on)
}

// On the reserve there's no shortest run, so an early start would only be stopped again.
test "it's started once for an essential line that needs it only when the others are back" {
  feeders = [essential(1000, 0), essential(1500, 0), essential(2500, 5000), essential(0, 3000)]
  var bench = with_ample_battery(feeders, at(18), 5000, 5000, 3000)
  expect bench.run_for(2).generator_minutes == 0 and bench.run_for(60).generator_minutes == 2
  expect bench.meters[3].state == :on
}

// There's a reading after the cut, and the generator may be running by then.
test "it's started for the clinic while the pump has to wait for a cut" {
  feeders = [essential(2000, 2000), essential(500, 0), ordinary(each(2000, 2500), 0, is_on: true)]
  var bench = with_ample_battery(feeders, at(18), 50_000, 2000, 2000)
  expect bench.run()[1].restore == clinic
}

// The clinic's surge needs the generator, or a neighborhood's place.
test "it's started so that the clinic needn't take a place, unless that's about to be taken" {
  (seconds, is_in_time) = each((29, true), (30, false))
  var site = site_without_mill()
  site.lines[clinic].starting_watts = 7001
  var bench = Bench(site, at(18), 100_000, 50_000)
  bench.meters[clinic].state = :off
  orders = bench.step(u32(seconds))
  expect orders.run_generator == is_in_time and orders.cuts.is_empty() == is_in_time
  expect bench.step(30).restore == clinic
}

// The two small homes lack power together, and the third went off drawing more than the site has.
test "it isn't started for a neighborhood that its last draw keeps from starting" {
  feeders = [ordinary(2500, 0), ordinary(2500, 0), ordinary(500, 0, is_on: true)]
  var bench = with_ample_battery(feeders, at(18), 50_000, 4000, 4000)
  bench.meters[2].watts = 9000
  expect bench.step().cuts == [2]
  expect not bench.step(0).run_generator
}
