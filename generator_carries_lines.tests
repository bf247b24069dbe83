// The generator is run for the lines that need its power. It's noon on a dark day, with a full
// battery, so energy is never short. The inverter gives 10 kW, and the generator 4 kW more.

import ./bench { Bench, Feeder, at, clinic, north, small_site, south, with_ample_battery }
import ./rationer { Orders }
import ./site { Kind }

test "it's started for a surge that the inverter can't take alone, if it makes the difference" {
  (starting_watts, helps) = each((11_000, true), (11_001, false))
  var site = small_site()
  site.lines[north].starting_watts = u32(starting_watts)
  var bench = Bench { ..Bench.new(site), fuel: 50_000 }
  bench.meters[north].state = :off
  orders = bench.step()
  expect orders.run_generator == helps and orders.restore is none
  expect (bench.step().restore == north) == helps
}

test "it's started for the clinic's surge, even beside a pump that it could never start" {
  var site = small_site()
  site.lines[clinic].starting_watts = 10_000
  (site.lines[south].kind, site.lines[south].starting_watts) = (:essential, 15_000)
  var bench = Bench { ..Bench.new(site), fuel: 50_000 }
  for line in [clinic, south] { bench.meters[line].state = :off }
  expect bench.step().run_generator
  expect bench.step().restore == clinic
}

test "the fuel reserve isn't burned for a stalled pump that's too much even for the generator" {
  var site = small_site()
  site.lines[south].kind = :essential
  var bench = Bench { ..Bench.new(site), fuel: 5000 }
  bench.meters[south].watts = 20_000
  for _ in 0..120 { expect not bench.step().run_generator }
  expect bench.meters[clinic].state == :on
}

test "an overload starts it straight after the cuts" {
  var bench = Bench { ..Bench.new(), fuel: 50_000 }
  bench.meters[north].watts = 9000
  expect bench.step() is Orders { run_generator: false, cuts: [3, 1], .. }
  expect bench.step(0).run_generator
}

test "a restarted daemon leaves it running if the village needs its power" {
  var bench = Bench { ..Bench.new(), fuel: 50_000, is_generator_running: true }
  bench.meters[north].watts = 9000
  expect bench.step() is Orders { run_generator: true, cuts: [3], .. }
}

const most_watts = 14_000

type Kilowatts = u32 where it <= 15
type Draw = u32 where it <= 2 * most_watts
type Lag = Int where 0 <= it <= 2

// A line's kind, its draw and its `starting_watts`, and whether it's on and whether it's stuck.
type Drawn = (Kind, Kilowatts, Kilowatts, Bool, Bool)

fn feeder_of(drawn: Drawn) -> Feeder {
  (kind, draw, starting, is_on, is_stuck) = drawn
  Feeder { kind, watts: 1000 * draw, starting_watts: 1000 * starting, is_on, is_stuck }
}

// Essential lines may have the last 5 liters, and ordinary lines may not.
test "no line stays dark, or overloaded, if the generator could carry it" (drawn: [Drawn; 4]) {
  feeders = drawn.map(feeder_of)
  (fuel, least) = each((50_000, Kind.ordinary), (5000, Kind.essential))
  var bench = with_ample_battery(feeders, at(12), u32(fuel))
  for _ in 0..20 { _ = bench.step() }

  firm_watts = bench.lit_watts_of(
    line => feeders[line].is_stuck or feeders[line].kind.importance >= least.importance
  )

  for line, feeder in feeders {
    if feeder.kind.importance < least.importance { continue }
    if bench.meters[line].state == :off {
      expect firm_watts + feeder.watts + feeder.starting_watts > most_watts
    } else if 10_000 < firm_watts <= most_watts {
      expect bench.is_generator_running
    }
  }
}

// The line draws anything that its meter could show, whatever was expected of it. A line rests for
// 5 minutes before it's restored, and the shortest run is 30.
test "the generator is only started to bring a line back, and doesn't run on without it" (
  drawn: Drawn,
  draw: Draw,
) {
  sound = Feeder { kind: :essential, watts: 1000, starting_watts: 0, is_on: true }
  feeder = Feeder { ..feeder_of(drawn), is_stuck: false }
  var bench = with_ample_battery([sound, feeder], at(12), each(u32(50_000), 5000))
  bench.meters[1].watts = draw

  var has_restored = false, unused_minutes = 0
  for _ in 0..150 {
    orders = bench.step()
    has_restored = orders.run_generator and (has_restored or orders.restore == 1)
    is_unused = orders.run_generator and bench.meters[1].state == :off
    unused_minutes = if is_unused { unused_minutes + 1 } else { 0 }
    expect unused_minutes <= if has_restored { 30 } else { 5 }
  }
}

// Each try at the line cuts the others for a rest of 5 minutes and the wait for their turns. Its
// meter may take a reading or two to show the trouble.
test "a line that overloads the site whenever it's on costs the others little" (
  kind: Kind,
  excess: u32,
  lag: Lag,
) {
  sound = Feeder { kind: :ordinary, watts: 1000, starting_watts: 2000, is_on: true }
  feeders = [Feeder { ..sound, kind }, Feeder { ..sound, kind: :essential }, sound, sound]
  var bench = with_ample_battery(feeders, at(12), 0), minutes_on = 0
  for _ in 0..300 {
    minutes_on = if bench.meters[0].state == :on { minutes_on + 1 } else { 0 }
    bench.meters[0].watts = if minutes_on > lag { excess.saturating_add(10_001) } else { 1000 }
    _ = bench.step()
  }

  for line in 1..4 { expect bench.dark_minutes(line) <= 60 }
}
