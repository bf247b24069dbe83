import ./bench { Bench, clinic, mill, north, small_site, south }
import ./site { Meter }

test "an overload cuts the mill, and then the neighborhood that has been dark least" {
  var bench = Bench.new()
  bench.meters[north].state = :locked_out
  expect bench.step(600).cuts == []
  expect bench.rationer.dark_minutes(north) == 10 and bench.rationer.dark_minutes(south) == 0

  bench.meters[north].state = :on
  bench.meters[north].watts = 9000
  expect bench.step().cuts == [mill, south]
}

test "with an empty battery the clinic goes last, and only if the panels can't carry it" {
  var bench = Bench.new()
  (bench.charge, bench.solar) = (0, 999)
  expect bench.step().cuts == [mill, north, south]
  bench.solar = 1000
  expect bench.step(0).cuts == []
  bench.solar = 999
  expect bench.step(0).cuts == [clinic]
}

test "the clinic stays on if cutting the mill is enough" {
  var bench = Bench { ..Bench.new(), charge: 0, solar: 1500 }
  for line in [north, south] { bench.meters[line].state = :off }
  expect bench.step().cuts == [mill]
  expect bench.step(0).cuts == []
}

test "essential lines go from the last listed, and only as many as have to" {
  var site = small_site()
  for line in [north, south] { site.lines[line].kind = :essential }
  var bench = Bench { ..Bench.new(site), charge: 0, solar: 2000 }
  expect bench.step().cuts == [mill, south]
}

test "two lines can't share an id" {
  var site = small_site()
  site.lines[mill].id = 11
  expect Rationer.new(site) fails :repeated_id(11)
}

test "a site needs a day, and room in its battery for the reserve" {
  var site = small_site()
  site.evening_minute = site.morning_minute
  expect Rationer.new(site) fails :bad_daylight
  site.battery.reserve_watt_hours = 100_001
  expect Rationer.new(site) fails :reserve_over_capacity
}

test "a reading needs one meter for each line" {
  var bench = Bench.new()
  _ = bench.meters.pop()
  expect bench.step() fails :wrong_meter_count
}

test "a reading needs a real time of day" {
  var bench = Bench.new()
  bench.minute = 1440
  expect bench.step() fails :bad_minute_of_day
}

test "there are no dark minutes for a line that doesn't exist" {
  expect Rationer.new(small_site()).dark_minutes(each(-1, 4)) is none
}

test "after a blackout the lines come back one at a time, half a minute apart" {
  var bench = Bench.new()
  for edit meter in bench.meters { meter.state = :off }
  for line in [clinic, south, north, mill] {
    expect bench.step(29).restore is none
    expect bench.step(1).restore == line
  }
}

test "a line rests for five minutes after it goes off" {
  var bench = Bench.new()
  _ = bench.step()
  bench.meters[north].state = :off
  expect bench.step(299).restore is none
  expect bench.step(1).restore == north
}

test "a line that overloaded the inverter is expected to again, for an hour" {
  var bench = Bench.new()
  bench.meters[north].watts = 9500
  expect bench.step().cuts == [mill, north]
  expect bench.step(3599).restore is none
  expect bench.step(1).restore == north
}

test "a line that's locked out stays off until it's released" {
  var bench = Bench.new()
  bench.meters[clinic].state = :locked_out
  expect bench.step(9999).restore is none
  bench.meters[clinic].state = :off
  expect bench.step().restore == clinic
}

test "two neighborhoods that can't both be on take turns of about an hour" {
  var site = small_site()
  for line in [north, south] { site.lines[line].usual_watts = 5000 }
  var bench = Bench.new(site), cuts = 0
  bench.meters[mill].state = :locked_out
  for line in [north, south] { bench.meters[line].watts = 5000 }

  for _ in 0..12 * 60 { cuts += bench.step().cuts.size }

  (north_minutes, south_minutes) = (bench.dark_minutes(north), bench.dark_minutes(south))
  expect (north_minutes - south_minutes).abs() <= 31
  expect north_minutes + south_minutes < 13 * 60
  expect bench.dark_minutes(clinic) == 0 and cuts == 13
}

test "a line's surge is estimated from what it has drawn at this hour" {
  var bench = Bench.new()
  bench.meters[mill].state = :locked_out
  bench.meters[north].watts = 7000
  for _ in 0..100 { _ = bench.step(300) }

  bench.meters[north].state = :locked_out
  _ = bench.step(3600)
  bench.meters[north].state = :off
  expect bench.ask(60).restore is none
  bench.minute += 60
  expect bench.ask(60).restore == north
}

test "a line that's stuck on is reported, and another is cut in its place" {
  var bench = Bench.new()
  bench.meters[mill].state = :locked_out
  bench.meters[south].watts = 8500
  expect bench.ask(60) is Orders { cuts: [1], faulty_lines: [], .. }
  expect bench.step(0) is Orders { cuts: [1, 2], faulty_lines: [1], .. }
  expect bench.step(0) is Orders { cuts: [], faulty_lines: [], .. }
}

test "the clinic isn't cut while a neighborhood is stuck on" {
  var bench = Bench { ..Bench.new(), charge: 0 }
  for _ in 0..3 {
    expect not bench.step().cuts.has(clinic)
    bench.meters[north].state = :on
  }
}

test "a switch that won't close holds nobody up, and is tried again in half an hour" {
  var bench = Bench.new()
  for line in [clinic, north] { bench.meters[line].state = :off }
  expect bench.ask(60).restore == clinic
  expect bench.step(60) is Orders { restore: some(1), faulty_lines: [0], .. }
  expect bench.step(1739).restore is none
  expect bench.step(1) is Orders { restore: some(0), faulty_lines: [0], .. }
  expect bench.step().faulty_lines == []
}

test "one impossible reading from a meter is soon forgotten" {
  var bench = Bench { ..Bench.new(), minute: 22 * 60 }
  bench.meters[clinic].watts = 0xffff_ffff
  _ = bench.step()
  expect bench.step(0).cuts == [clinic]

  bench.meters[clinic].watts = 1000
  expect bench.step(300).restore == clinic
  for _ in 0..3 { _ = bench.step() }
  expect bench.meters.all(meter => meter.state == :on)
}

test "an impossible reading that's repeated within two hours keeps its line off for an hour" {
  (gap, wait) = each((7199, 3600), (7200, 300))
  var bench = Bench.new()
  bench.meters[mill].watts = 0xffff_ffff
  expect bench.step().cuts == [mill]
  expect bench.step(300).restore == mill
  expect bench.step(u32(gap - 300)).cuts == [mill]
  expect bench.step(u32(wait - 1)).restore is none
  expect bench.step(1).restore == mill
}

test "a clinic's meter that stays broken doesn't keep the neighborhoods dark" {
  var bench = Bench.new()
  bench.meters[clinic].watts = 0xffff_ffff
  for _ in 0..60 { _ = bench.step() }

  // They wait out the clinic's two rests, two readings that cut it, and then their own turns.
  expect bench.dark_minutes(south) == 12 and bench.dark_minutes(north) == 13
}

test "a mill that's stuck on doesn't keep the clinic from coming back" {
  var bench = Bench { ..Bench.new(), minute: 22 * 60, charge: 31_000, fuel: 50_000 }
  bench.meters[clinic].state = :off
  expect bench.ask(60).cuts == [mill]
  expect bench.step(60) is Orders { restore: some(0), faulty_lines: [3], .. }
  expect bench.step(60).cuts == [mill]
}

test "the generator brings back a clinic that a stuck mill has overloaded off" {
  var bench = Bench { ..Bench.new(), fuel: each(u32(5000), 50_000) }
  for line in [north, south] { bench.meters[line].state = :locked_out }
  bench.meters[mill].watts = 9500
  expect bench.ask(60).cuts == [mill]
  expect bench.ask(0) is Orders { cuts: [3, 0], faulty_lines: [3], .. }

  bench.meters[clinic].state = :off
  for _ in 0..10 {
    _ = bench.step()
    bench.meters[mill].state = :on
  }

  expect bench.meters[clinic].state == :on and bench.is_generator_running
}

test "a line stays dark at an hour for which it has learned too high a draw, even weeks later" {
  var bench = Bench.new()
  bench.meters[mill].state = :locked_out
  bench.meters[north].watts = 7500
  for _ in 0..100 { _ = bench.step(300) }

  bench.meters[north] = Meter { state: :off, watts: 1000 }
  for _ in 0..28 { expect bench.step(86_400).restore is none }
}
