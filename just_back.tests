// A neighborhood's ten minutes, for which it's kept on once the library has restored it.

import ./bench {
  Bench, at, clinic, mill, north, site_without_mill, small_site, south, with_bedtime,
}
import ./rationer { Orders }
import ./site { Site, Switch }

fn with_homes_off(minute: u16, charge: u32, site: Site = site_without_mill()) -> Bench {
  var bench = Bench { ..Bench.new(site), minute, charge }
  for home in [north, south] { bench.meters[home].state = :off }
  bench
}

// Takes a reading at a later time of the same day, and carries out the orders.
fn step_at(edit bench: Bench, minute: u16) -> Orders {
  seconds = 60 * u32(minute - bench.minute)
  bench.minute = minute
  bench.step(seconds)
}

// It's 23:00, so the clinic and the reserve need 11 kWh, and each neighborhood needs 9.
fn with_south_back() -> Bench {
  var bench = with_homes_off(at(23), 21_000)
  expect bench.step().restore == south
  bench
}

test "a neighborhood stays on for 599 seconds as the charge falls, and is then judged as usual" {
  (charge, is_cut) = each((15_000, true), (21_000, false))
  var bench = Bench { ..with_south_back(), charge: 15_000 }
  expect step_at(edit bench, at(23, 1)).cuts == []
  bench.minute = at(23, 9)
  expect bench.step(539).cuts == []
  (bench.minute, bench.charge) = (at(23, 10), u32(charge))
  expect bench.step(1).cuts == if is_cut { [south] } else { [] }
}

test "it's cut at once if the clinic and the reserve lack a watt-hour" {
  var enough = Bench { ..with_south_back(), charge: 10_984 }
  expect step_at(edit enough, at(23, 1)) is Orders { cuts: [], shortfall_watt_hours: 17_968, .. }
  var short = Bench { ..with_south_back(), charge: 10_983 }
  expect step_at(edit short, at(23, 1)).cuts == [south]
}

test "the energy of a clinic that has gone off is still held for it" {
  (charge, is_enough) = each((10_984, true), (10_983, false))
  var bench = Bench { ..with_south_back(), charge: u32(charge) }
  bench.meters[clinic].state = :off
  expect step_at(edit bench, at(23, 1)).cuts == if is_enough { [] } else { [south] }
}

// The liter over the fuel reserve makes 2 kWh.
test "the clinic's energy includes the spare fuel's, until the generator fails" {
  var short = Bench { ..with_south_back(), charge: 8983, fuel: 6000, minute: at(23, 1) }
  expect short.ask(60).cuts == [south]
  var enough = Bench { ..with_south_back(), charge: 8984, fuel: 6000, minute: at(23, 1) }
  expect enough.ask(60) is Orders { cuts: [], run_generator: true, .. }
  expect enough.ask(180) is Orders { cuts: [2], has_generator_failed: true, .. }
}

test "when the sun goes in, a neighborhood that has been dark less is cut without it" {
  var bench = Bench { ..Bench.new(site_without_mill()), charge: 10_500, solar: 4000 }
  bench.meters[south].state = :off
  expect bench.step().restore == south
  bench.solar = 0
  expect step_at(edit bench, at(12, 1)).cuts == [north]
  expect step_at(edit bench, at(12, 10)).cuts == [south]
}

test "it stays on past bedtime, without the generator" {
  var bench = Bench { ..with_homes_off(at(21, 55), 15_000, with_bedtime()), fuel: 50_000 }
  expect bench.step() is Orders { restore: some(2), run_generator: false, .. }
  expect step_at(edit bench, at(22)) is Orders { cuts: [], run_generator: false, .. }
  expect step_at(edit bench, at(22, 5)) is Orders { cuts: [2], run_generator: false, .. }
}

// At 15:01, the clinic's next hour, its share of the night and the reserve are 14,223 Wh.
test "it may use what's being stored for the evening" {
  (charge, is_enough) = each((14_223, true), (14_222, false))
  var bench = with_homes_off(at(15), 30_000, with_bedtime())
  expect bench.step().restore == south
  bench.charge = u32(charge)
  expect step_at(edit bench, at(15, 1)).cuts == if is_enough { [] } else { [south] }
}

test "it's cut to make room for a dark clinic" {
  var site = site_without_mill()
  site.battery.max_watts = 3500
  var bench = with_homes_off(at(23), 40_000, site)
  bench.meters[clinic].state = :locked_out
  expect bench.step().restore == south
  bench.meters[clinic].state = :off
  expect step_at(edit bench, at(23, 1)).cuts == [south]
  expect bench.step(0).restore == clinic
}

test "the ten minutes end if it's seen off or locked out, and switching it on by hand gives none" {
  var bench = Bench { ..with_south_back(), charge: 15_000 }
  expect step_at(edit bench, at(23, 1)).cuts == []
  bench.meters[south].state = each(Switch.off, Switch.locked_out)
  expect step_at(edit bench, at(23, 2)).cuts == []
  bench.meters[south].state = :on
  expect step_at(edit bench, at(23, 3)).cuts == [south]
}

test "the ten minutes end if it's cut, even if its switch sticks" {
  var bench = Bench { ..with_south_back(), charge: 10_000 }
  expect bench.ask(60).cuts == [south]
  bench.charge = 15_000
  expect bench.ask(0) is Orders { cuts: [2], faulty_lines: [2], .. }
}

test "a neighborhood that's on at startup gets none, even if it had just come back when saved" {
  var bench = with_homes_off(at(23), 15_000)
  if each(false, true) { bench.rationer.load(with_south_back().rationer.save()) }
  bench.meters[south].state = :on
  expect bench.step().cuts == [south]
}

test "a mill gets none" {
  var bench = Bench { ..Bench.new(small_site()), minute: at(23), charge: 40_000 }
  bench.meters[mill].state = :off
  expect bench.step().restore == mill
  bench.charge = 29_000
  expect step_at(edit bench, at(23, 1)).cuts == [mill]
}

test "an overload cuts it at once" {
  (watts, is_overload) = each((9000, false), (9001, true))
  var bench = with_south_back()
  bench.meters[south].watts = u32(watts)
  expect step_at(edit bench, at(23, 1)).cuts == if is_overload { [south] } else { [] }
}

// North is switched on by hand, this long after south came back, and so has had more dark time.
fn with_north_on_after(seconds: u32) -> Bench {
  var bench = with_south_back()
  expect bench.step(seconds).restore is none
  bench.meters[north].state = :on
  bench
}

test "a darker neighborhood isn't cut ahead of it, and so stays on for as long as it does" {
  var bench = Bench { ..with_north_on_after(60), charge: 15_000 }
  expect bench.step(539).cuts == []
  expect bench.step(1).cuts == [south, north]
}

test "on an overload or a shortage for the clinic, it goes before a darker neighborhood" {
  var overloaded = Bench { ..with_north_on_after(60), charge: 40_000 }
  overloaded.meters[north].watts = 9000
  expect overloaded.step().cuts == [south]
  var short = Bench { ..with_north_on_after(60), charge: 10_999 }
  expect short.step().cuts == [south, north]
}

test "it's cut after a neighborhood with equal dark time, whichever is listed first" {
  (back, other) = each((north, south), (south, north))
  (charge, watts) = each((15_000, 1000), (40_000, 9000))
  var bench = with_homes_off(at(23), 21_000)
  bench.meters[other].state = :locked_out
  expect bench.step().restore == back
  (bench.meters[other].state, bench.meters[other].watts) = (:on, u32(watts))
  bench.charge = u32(charge)
  expect bench.step().cuts == [other]
}

test "another neighborhood's turn waits for the ten minutes" {
  var bench = Bench { ..Bench.new(site_without_mill()), minute: at(22, 55), charge: 21_000 }
  bench.meters[north].state = :locked_out
  _ = bench.step(3600)
  bench.meters[south].state = :off
  expect step_at(edit bench, at(23)).restore == south

  bench.meters[north].state = :off
  expect step_at(edit bench, at(23, 1)) is Orders { cuts: [], restore: none, .. }
  expect bench.dark_minutes(north) == 66 and bench.dark_minutes(south) == 5
  expect step_at(edit bench, at(23, 10)).cuts == [south]
  expect bench.step(0).restore == north
}
