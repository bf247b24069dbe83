// At night, a neighborhood doesn't get the energy that a much darker one is waiting for.

import ./bench {
  Bedtime, Bench, at, clinic, each_with, north, site_without_mill, small_site, south,
}
import ./rationer { Orders }
import ./site { Meter, Site }

// Returns each line's dark minutes. It starts at 6 pm with a full battery and no fuel, and the sun
// gives 8 kW from 8 am to 6 pm.
fn dark_minutes_in(days: Int, site: Site) -> List<Int> {
  var bench = Bench(site, at(18), site.battery.capacity_watt_hours, 0)
  var minutes = List.filled(site.lines.size, 0)
  for _ in 0..days * 1440 {
    bench.solar = if 8 * 60 <= bench.minute < 18 * 60 { 8000 } else { 0 }
    _ = bench.run()
    for line, meter in bench.meters {
      if meter.state != :on { minutes[line] += 1 }
    }
  }

  minutes
}

test "a larger neighborhood and a smaller one share four weeks of nights" {
  (watts, capacity, has_bedtime) = each((1100, 30_000, false), (2000, 36_000, true))
  var site = site_without_mill()
  (site.lines[north].usual_watts, site.battery.capacity_watt_hours) = (u32(watts), u32(capacity))
  if has_bedtime { site.bedtime_minute = 22 * 60 }
  dark = dark_minutes_in(28, site)
  expect (dark[north] - dark[south]).abs() <= 840
  expect dark[north] + dark[south] <= 26_500 and dark[clinic] == 0
}

type Draw = u32 where 1000 <= it <= 2000
type Spare = u32 where 6000 <= it <= 30_000

// Beyond the four hours, a neighborhood may gain on energy that couldn't light the other for an
// hour. Neither is over twice the other's size, so that's two hours a night at most.
test "whatever their sizes, no neighborhood falls a whole night behind another" (
  draws: [Draw; 2],
  spare: Spare,
  bedtime: Bedtime,
) {
  var site = each_with(site_without_mill(), bedtime)
  site.battery.capacity_watt_hours = 16_000 + spare
  for home in [north, south] { site.lines[home].usual_watts = draws[home - north] }
  dark = dark_minutes_in(4, site)
  expect (dark[north] - dark[south]).abs() <= 840
}

// North is off, draws 3 kW, and has had this much more dark time than south. At 10 pm the clinic
// and the reserve need 12 kWh, south needs 10, and north needs 31.5 in order to come back.
fn with_north_behind(seconds: u32, charge: u32, take site: Site = site_without_mill()) -> Bench {
  site.lines[north].usual_watts = 3000
  var bench = Bench { ..Bench.new(site), minute: 22 * 60 }
  bench.meters[north] = Meter { state: :locked_out, watts: 3000 }
  expect bench.step(seconds).cuts == []
  (bench.meters[north].state, bench.charge) = (:off, charge)
  bench
}

fn cuts_for_north(lead_seconds: u32, charge: u32) -> List<Size> {
  var bench = with_north_behind(lead_seconds, charge)
  bench.step(0).cuts
}

test cuts_for_north {
  14_399, 30_000 => []
  14_400, 30_000 => [south]
  14_400, 53_500 => []
}

// Each time, there's the energy to bring south back, but not north.
test "a neighborhood stays off for a darker one from the evening time until morning" {
  (hour, charge, is_held) =
    each((17, 21_000, false), (18, 31_000, true), (7, 7000, true), (8, 8400, false))
  var bench = Bench { ..with_north_behind(14_400, u32(charge)), minute: u16(60 * hour) }
  bench.meters[south].state = :off
  expect bench.step(300).restore == if is_held { none } else { south }
}

// At 7 am the clinic and the reserve need 3 kWh.
test "nothing is held for a neighborhood that the energy wouldn't light for an hour" {
  (charge, is_held) = each((5999, false), (6000, true))
  var bench = Bench { ..with_north_behind(14_400, u32(charge)), minute: 7 * 60 }
  expect bench.step(0).cuts == if is_held { [south] } else { [] }
}

test "nothing is held for a neighborhood that can't be started" {
  (starting_watts, is_held) = each((6001, false), (6000, true))
  var site = site_without_mill()
  site.lines[north].starting_watts = u32(starting_watts)
  var bench = with_north_behind(14_400, 30_000, site)
  expect bench.step(0).cuts == if is_held { [south] } else { [] }
}

// North needs the generator to start, and the spare fuel's energy isn't enough for both.
test "nothing is held for a neighborhood that needs a generator which has failed" {
  var site = site_without_mill()
  site.lines[north].starting_watts = 6001
  var bench = Bench { ..with_north_behind(14_400, 30_000, site), fuel: 10_000 }
  expect bench.ask(0) is Orders { cuts: [2], run_generator: true, .. }
  bench.meters[south].state = :off
  expect bench.ask(300) is Orders { restore: some(2), has_generator_failed: true, .. }
}

test "nothing is held for a neighborhood while its last draw keeps it from starting" {
  var bench = with_north_behind(14_400, 30_000)
  bench.meters[north] = Meter { state: :on, watts: 9500 }
  expect bench.step(0).cuts == [south, north]
  expect bench.step(300).restore == south
  expect bench.step(3299).cuts == []
  expect bench.step(1).cuts == [south]
}

test "a neighborhood keeps its ten minutes, and is then cut for the darker one" {
  var bench = with_north_behind(14_399, 30_000)
  bench.meters[south].state = :off
  expect bench.step(300).restore == south
  expect bench.step(599).cuts == []
  expect bench.step(1).cuts == [south]
}

// North is resting. The mill's hour leaves the whole village its night, but not north's half hour.
test "the mill goes before a neighborhood is cut for a darker one" {
  var bench = with_north_behind(14_400, 100_000, small_site())
  bench.meters[north].state = :on
  expect bench.step(0).cuts == []
  (bench.meters[north].state, bench.charge) = (:off, 53_499)
  expect bench.step(0) is Orders { cuts: [3, 2], restore: none, .. }
}
