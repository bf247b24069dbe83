// A site with a bedtime, which stores the evening, lights it first, and then keeps quiet.

import ./bench { Bedtime, Bench, at, clinic, mill, north, small_site, south, with_bedtime }
import ./rationer { Orders, Rationer }
import ./site { Site }

test "a bedtime is at least an hour after the evening time, and is before the morning time" {
  _ = Rationer.new(with_bedtime(each(at(19), at(23, 59), at(0), at(7, 59))))
  bad_bedtime = each(at(18), at(18, 59), at(8), at(12), 1440, 0xffff)
  expect Rationer.new(with_bedtime(bad_bedtime)) fails :bad_bedtime
}

test "the hour before bedtime may run past midnight" {
  _ = Rationer.new(Site { ..with_bedtime(at(0, 30)), evening_minute: at(23, 30) })
  too_soon = Site { ..with_bedtime(each(at(23, 59), at(0, 29))), evening_minute: at(23, 30) }
  expect Rationer.new(too_soon) fails :bad_bedtime
}

test "the bedtime isn't saved, and a history loads with or without one" {
  var before = Bench.new(with_bedtime()), plain = Bench.new(with_bedtime(none))
  (before.meters[north].state, plain.meters[north].state) = (:locked_out, :locked_out)
  (_, _) = (before.step(600), plain.step(600))
  expect before.rationer.save() == plain.rationer.save()

  var after = Bench.new(with_bedtime(each(none, at(22), at(0))))
  after.rationer.load(before.rationer.save())
  expect after.dark_minutes(north) == 10
}

fn bench_at(minute: u16, charge: u32, fuel: u32 = 0, site: Site = with_bedtime()) -> Bench {
  Bench(site, minute, charge, fuel)
}

// The orders for a new handle's first reading.
fn first_orders(minute: u16, charge: u32, fuel: u32 = 0, site: Site = with_bedtime()) -> Orders {
  var bench = bench_at(minute, charge, fuel, site)
  bench.step()
}

test "from bedtime, the generator is started only for the clinic" {
  (charge, is_clinic_short) = each((10_000, false), (9999, true))
  orders = first_orders(at(22), u32(charge), 50_000)
  expect orders.cuts == [north, south] and orders.run_generator == is_clinic_short
}

test "a run for the clinic doesn't go on for the neighborhoods" {
  var bench = Bench(with_bedtime(), at(22), 9999, 50_000)
  log = bench.run_until_morning()
  expect log.starts == [at(22)] and log.stops == [at(22, 30)]
  expect bench.dark_minutes(clinic) == 0
}

test "from bedtime, the neighborhoods share the battery as if there were no spare fuel" {
  charge = each(u32(21_999), 22_000, 31_999, 32_000)
  expect first_orders(at(22), charge, 50_000) == first_orders(at(22), charge, 0, with_bedtime(none))
}

test "a home's surge starts the generator until half an hour before bedtime, a clinic's always" {
  (minute, is_in_time) = each(
    (at(21, 30), true),
    (at(21, 31), false),
    (at(22), false),
    (at(7, 59), false),
    (at(8), true),
  )
  line = each(clinic, north)
  var site = with_bedtime()
  site.lines[line].starting_watts = 10_000
  var bench = bench_at(minute, 100_000, 50_000, site)
  bench.meters[line].state = :off
  expect bench.step().run_generator == (is_in_time or line == clinic)
}

test "at bedtime, the load is cut to what the inverter can carry as the generator stops" {
  var bench = Bench { ..bench_at(at(21), 100_000, 50_000), is_generator_running: true }
  bench.meters[south].watts = 8500
  expect bench.step() is Orders { run_generator: true, cuts: [], .. }
  bench.minute = at(21, 59)
  expect bench.step(59 * 60) is Orders { run_generator: true, cuts: [], .. }
  bench.minute = at(22)
  expect bench.step() is Orders { run_generator: false, cuts: [1], available_watts: 10_000, .. }
}

// The order is given late in the minute, so its half hour isn't up at bedtime.
test "a run finishes its half hour after bedtime, and none of its energy is counted on" {
  var bench = bench_at(at(21, 30), 32_000, 50_000)
  expect bench.step() is Orders { run_generator: true, cuts: [], .. }
  (bench.minute, bench.charge) = (at(22), 31_999)
  expect bench.step(1799) is Orders { run_generator: true, cuts: [1], .. }
  expect not bench.step(1).run_generator
}

// The clinic and the reserve need 16 kWh, and each neighborhood needs 1 kWh an hour.
fn cuts_at_dusk(bedtime_hour: Int?, charge: u32) -> List<Size> {
  first_orders(at(18), charge, 0, with_bedtime(bedtime_hour.map(hour => at(hour)))).cuts
}

test cuts_at_dusk {
  22, 24_000   => []
  none, 24_000 => [north, south]
  22, 23_999   => [north]
  0, 28_000    => []
  0, 27_999    => [north]
}

test "the evening's shortfall is the whole night's" {
  expect first_orders(at(18), 24_000).shortfall_watt_hours == 20_000
}

test "a battery that's enough for the evening lights it, and the homes go dark at bedtime" {
  var bench = Bench(with_bedtime(), at(18), 24_100, 0)
  log = bench.run_until_morning()
  expect log.cuts == [(at(22), north), (at(22), south)] and log.restores == [] and log.starts == []
}

test "the generator charges the battery until bedtime, and the homes then take turns on it" {
  var bench = Bench(with_bedtime(), at(18), 17_000, 50_000)
  log = bench.run_until_morning()
  expect log.starts == [at(18)] and log.stops == [at(22)] and bench.fuel == 42_000
  expect log.cuts[..2] == [(at(22), north), (at(22), south)]
  expect [north, south].all(home => log.restores_of(home).size > 1)
  expect bench.dark_minutes(clinic) == 0
}

test "with less than half an hour to go, the generator isn't started or counted on" {
  expect first_orders(at(21, 30), 13_000, 50_000) is Orders { run_generator: true, cuts: [], .. }
  expect first_orders(at(21, 31), 13_000, 50_000) is Orders { run_generator: false, cuts: [1], .. }
}

test "in that half hour, a generator that's already ordered is counted on" {
  var bench = bench_at(at(21, 30), 13_000, 50_000)
  _ = bench.step()
  bench.minute = at(21, 31)
  expect bench.step() is Orders { run_generator: true, cuts: [], .. }
}

// At 21:00 the village needs 15 kWh, and the hour that's left makes 4. All the charge is held for
// the clinic, so the homes have power only because the generator is running.
test "the plan counts only on what the generator can make by bedtime" {
  (charge, is_enough) = each((11_000, true), (10_999, false))
  var bench = Bench { ..bench_at(at(21), u32(charge), 50_000), is_generator_running: true }
  expect bench.step().cuts == if is_enough { [] } else { [north] }
}

test "a neighborhood comes back with energy until bedtime, and half an hour's to spare" {
  (charge, is_enough) = each((24_500, true), (24_499, false))
  var bench = bench_at(at(18), u32(charge))
  bench.meters[south].state = :off
  expect (bench.step().restore == south) == is_enough
}

test "a neighborhood that's stuck on is counted until morning" {
  (charge, is_enough) = each((34_000, true), (33_999, false))
  var bench = bench_at(at(18), 23_999)
  expect bench.ask(60).cuts == [north]
  bench.charge = u32(charge)
  expect bench.ask(0).cuts == if is_enough { [] } else { [north, south] }
}

test "a mill waits until the whole village is provided for until morning" {
  site = Site { ..small_site(), bedtime_minute: at(22) }
  expect first_orders(at(18), 45_000, 0, site).cuts == []
  expect first_orders(at(18), 44_999, 0, site).cuts == [mill]
}

fn in_sun(minute: u16, charge: u32, fuel: u32 = 0, site: Site = with_bedtime()) -> Bench {
  Bench { ..bench_at(minute, charge, fuel, site), solar: 3000 }
}

// The sun just carries the village, so what an empty battery lacks is what's due. The reserve is
// 2 kWh, the clinic's night is 14, and the neighborhoods' evening is 8. In the last minute, each
// line's 16.7 Wh is rounded up.
fn due_at(hour: Int, minute: Int, capacity: u32) -> Int {
  var site = with_bedtime()
  site.battery.capacity_watt_hours = capacity
  var bench = in_sun(at(hour, minute), 0, 0, site)
  bench.step().shortfall_watt_hours
}

test due_at {
  8, 0, 100_000   => 3400
  12, 0, 100_000  => 9000
  12, 1, 100_000  => 9049
  15, 0, 100_000  => 18_000
  17, 0, 100_000  => 24_000
  17, 59, 100_000 => 24_001
  15, 0, 20_000   => 15_600
  17, 0, 20_000   => 20_000
  17, 0, 15_000   => 15_000
}

// Halfway is 13:00 and not 13:01, so a three-hundredth of the evening is due.
test "the halfway minute is rounded down" {
  var bench = in_sun(at(12, 1), 0, 0, Site { ..with_bedtime(), morning_minute: at(8, 1) })
  var plain = in_sun(at(12, 1), 0, 0, Site { ..with_bedtime(none), morning_minute: at(8, 1) })
  expect bench.step().shortfall_watt_hours == plain.step().shortfall_watt_hours + 26
}

test "in the afternoon, the neighborhoods get what's left once their evening is stored" {
  var at_noon = in_sun(at(12), 9000), enough = in_sun(at(15), 18_000)
  expect at_noon.step().cuts == [] and enough.step().cuts == []
  var short = in_sun(at(15), 17_999)
  expect short.step() is Orders { cuts: [1], shortfall_watt_hours: 1, run_generator: false, .. }
}

test "the generator is started to store the evening, but not on the fuel reserve" {
  var fueled = in_sun(at(15), 17_999, 50_000), low = in_sun(at(15), 13_200, 5000)
  expect fueled.step() is Orders { cuts: [], run_generator: true, .. }
  expect not low.step().run_generator
}

// South's surge takes the load to 5 kW, with all the charge due for the night and the evening.
test "what's being stored may supply a surge" {
  (charge, is_enough) = each((17_500, true), (17_499, false))
  var bench = Bench { ..bench_at(at(15), u32(charge)), solar: 4000 }
  bench.meters[south].state = :off
  expect (bench.step().restore == south) == is_enough
}

test "no evening is stored for a neighborhood that's locked out" {
  var bench = Bench { ..bench_at(at(15), 0), solar: 2000 }
  bench.meters[south].state = :locked_out
  expect bench.step().shortfall_watt_hours == 13_200 + 2400
}

type Draw = u32 where it <= 4000
type Spare = u32 where it <= 40_000

// The homes may draw more or less than is expected of them, and may need the generator's power.
test "a night whose battery can carry the clinic is quiet from bedtime, and the clinic stays lit" (
  bedtime: Bedtime,
  usual_watts: [Draw; 2],
  drawn_watts: [Draw; 2],
  inverter_watts: Draw,
  spare_charge: Spare,
  fuel: Spare,
) {
  var site = with_bedtime(bedtime % 1440)
  site.battery.max_watts = 1000 + inverter_watts
  for home in [north, south] { site.lines[home].usual_watts = usual_watts[home - north] }
  var bench = Bench(site, at(18), 16_000 + spare_charge, fuel)
  for home in [north, south] { bench.meters[home].watts = drawn_watts[home - north] }

  for minute in 18 * 60..32 * 60 {
    orders = bench.run()
    if minute >= bedtime { expect not orders.any(each => each.run_generator) }
  }

  expect bench.dark_minutes(clinic) == 0
}
