// Lines that are too large to start, how the operator hears of them, and the reset that frees them.

import ./bench { Bench, clinic, mill, north, site_without_mill, south }
import ./rationer { Orders, Rationer }
import ./site { Meter }

// North has drawn 7.5 kW for some evenings. Its load has since fallen, and it has gone off.
fn after_heavy_evenings() -> Bench {
  var bench = Bench { ..Bench.new(site_without_mill()), minute: 19 * 60 }
  bench.meters[north].watts = 7500
  for _ in 0..100 { _ = bench.step(300) }
  bench.meters[north] = Meter { state: :off, watts: 1000 }
  bench
}

test "a line that has learned too high a draw is listed" {
  var bench = after_heavy_evenings()
  expect bench.step(86_400) is Orders { too_large_lines: [1], restore: none, .. }
  expect bench.dark_minutes(north) == 1440
}

fn after_blackout(starting_watts: u32) -> Bench {
  var site = site_without_mill()
  site.lines[clinic].starting_watts = starting_watts
  var bench = Bench { ..Bench.new(site), minute: 19 * 60 }
  for edit meter in bench.meters { meter.state = :off }
  bench
}

test "a clinic is listed if its surge is a watt too much" {
  var fits = after_blackout(9000), too_large = after_blackout(9001)
  expect fits.step() is Orders { too_large_lines: [], restore: some(0), .. }
  expect too_large.step().too_large_lines == [clinic]
}

test "a clinic isn't listed if the generator is ordered for it, or if it's locked out" {
  var fueled = Bench { ..after_blackout(9001), fuel: 50_000 }, locked = after_blackout(9001)
  expect fueled.step() is Orders { too_large_lines: [], run_generator: true, .. }
  locked.meters[clinic].state = :locked_out
  expect locked.step().too_large_lines == []
}

// North's meter shows 50 kW whenever it's on. This ends at the reading that cuts it a second time.
fn after_second_misreading() -> Bench {
  var bench = Bench { ..Bench.new(site_without_mill()), minute: 19 * 60 }
  bench.meters[north].watts = 50_000
  expect bench.step() is Orders { cuts: [1], too_large_lines: [], .. }
  expect bench.step(0).too_large_lines == []
  for _ in 0..4 {
    expect bench.step() is Orders { restore: none, too_large_lines: [], .. }
  }

  expect bench.step() is Orders { restore: some(1), too_large_lines: [], .. }
  expect bench.step() is Orders { cuts: [_, 1], too_large_lines: [], .. }
  bench
}

test "a line whose meter is broken is listed from its second cut until its hour is up" {
  var bench = after_second_misreading()
  expect bench.step(0).too_large_lines == [north]
  for _ in 0..59 { expect bench.step().too_large_lines == [north] }
  expect bench.step() is Orders { restore: some(1), too_large_lines: [], .. }
}

// North is stuck on at a watt more than the inverter gives, and the others surge to 3 kW.
test "lines are listed in the site's order, beside a stuck line, but a mill never is" {
  var bench = Bench.new()
  for line in [clinic, south, mill] { bench.meters[line].state = :off }
  bench.meters[north].watts = 10_001
  expect bench.ask(60) is Orders { cuts: [1], too_large_lines: [], .. }
  expect bench.ask(0).too_large_lines == [clinic, south]
  bench.solar = 3001
  expect bench.ask(60).too_large_lines == []
}

test "a reset brings back a line that had learned too high a draw" {
  var bench = after_heavy_evenings()
  _ = bench.step(86_400)
  bench.rationer.reset_estimate(north)
  expect bench.step() is Orders { too_large_lines: [], restore: some(1), .. }
  expect bench.dark_minutes(north) == 1441
}

test "a reset outlives a restart" {
  var bench = after_heavy_evenings()
  _ = bench.step(86_400)
  bench.rationer.reset_estimate(north)
  saved = bench.rationer.save()
  bench.rationer = Rationer.new(site_without_mill())
  bench.rationer.load(saved)
  expect bench.step().restore == north
}

test "a reset of a line that doesn't exist is refused, and changes nothing" {
  var bench = after_heavy_evenings()
  _ = bench.step(86_400)
  saved = bench.rationer.save()
  expect bench.rationer.reset_estimate(each(3, -1)) fails :no_such_line
  expect bench.rationer.save() == saved and bench.step().too_large_lines == [north]
}

test "a reset forgets a broken meter's draw, but doesn't shorten its line's rest" {
  var bench = after_second_misreading()
  _ = bench.step(0)
  expect bench.step().too_large_lines == [north]
  bench.rationer.reset_estimate(north)
  expect bench.step(239) is Orders { too_large_lines: [], restore: none, .. }
  expect bench.step(1).restore == north
}
