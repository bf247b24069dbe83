import ./bench { Bench, at_night, clinic, mill, north, small_site, south }

fn cuts_at_night(charge: u32) -> List<Size> {
  var bench = at_night(charge)
  bench.step().cuts
}

test cuts_at_night {
  33_000 => []
  32_999 => [mill]
  32_000 => [mill]
  31_999 => [mill, north]
  22_000 => [mill, north]
  21_999 => [mill, north, south]
  1      => [mill, north, south]
}

test "a mill that's idle is still given energy for an hour's work" {
  (charge, is_cut) = each((33_000, false), (32_999, true))
  var bench = at_night(u32(charge))
  bench.meters[mill].watts = 0
  expect bench.step().cuts == if is_cut { [mill] } else { [] }
}

test "the orders say how much energy the night is short of" {
  var short = at_night(25_000), ample = at_night(50_000)
  expect short.step().shortfall_watt_hours == 7000 and ample.step().shortfall_watt_hours == 0
}

test "the clinic stays on to the last watt-hour, and comes back once it can run for half an hour" {
  var bench = at_night(1)
  _ = bench.step()
  expect bench.step().cuts == []
  bench.charge = 0
  expect bench.step().cuts == [clinic]
  bench.charge = 499
  expect bench.step(600).restore is none
  bench.charge = 500
  expect bench.step().restore == clinic
}

test "a neighborhood comes back with half an hour's energy to spare" {
  var bench = at_night(31_999)
  _ = bench.step()
  bench.charge = 32_499
  expect bench.step(600).restore is none
  bench.charge = 32_500
  expect bench.step().restore == north
}

test "energy is held for a clinic that's resting, but not for one that's locked out" {
  var bench = at_night(50_000)
  _ = bench.step()
  (bench.meters[clinic].state, bench.charge) = (:off, 31_000)
  expect bench.ask(60).cuts == [mill, north]
  bench.meters[clinic].state = :locked_out
  expect bench.ask(60).cuts == []
}

test "the evening's last light doesn't count toward the night" {
  var bench = Bench { ..at_night(31_999), solar: 5000 }
  expect bench.step().cuts == [mill, north]
}

// By 1 pm, half of the 14-hour night should be stored: 7 kWh for each line.
fn cuts_at_noon(charge: u32, solar: u32) -> List<Size> {
  var bench = Bench { ..Bench.new(), charge, solar }
  bench.step().cuts
}

test cuts_at_noon {
  22_000, 5000 => []
  22_000, 4999 => [mill]
  10_000, 2000 => [mill]
  10_000, 1999 => [mill, north]
  5000, 7000   => [mill]
  5000, 5999   => [mill, north, south]
}

test "the mill runs on a full battery, even one that's too small for the night" {
  var site = small_site()
  site.battery.capacity_watt_hours = 20_000
  var bench = Bench { ..Bench.new(site), minute: 17 * 60, charge: 20_000, solar: 4000 }
  expect bench.step().cuts == []
}
