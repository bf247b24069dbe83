// What the generator's power does for lines of any size. It's noon on a dark day, with a full
// battery, so energy is never short. The inverter gives 10 kW, and the generator 4 kW more.

import ./bench { Feeder, at, with_ample_battery }
import ./site { Kind, Line, Meter }

const most_watts = 14_000

type Kilowatts = u32 where it <= 15
type Draw = u32 where it <= 2 * most_watts
type Lag = Int where 0 <= it <= 2

// A line's kind, its draw and its `starting_watts`, and whether it's on and whether it's stuck.
type Drawn = (Kind, Kilowatts, Kilowatts, Bool, Bool)

fn feeder_of(drawn: Drawn) -> Feeder {
  (kind, draw, starting, is_on, is_stuck) = drawn
  Feeder { kind, watts: 1000 * draw, starting_watts: 1000 * starting, is_on, is_stuck }
}

// Essential lines may have the last 5 liters, and ordinary lines may not.
test "no line stays dark, or overloaded, if the generator could carry it" (drawn: [Drawn; 4]) {
  feeders = drawn.map(feeder_of)
  (fuel, least) = each((50_000, Kind.ordinary), (5000, Kind.essential))
  var bench = with_ample_battery(feeders, at(12), u32(fuel))
  for _ in 0..20 { _ = bench.step() }

  firm_watts = bench.lit_watts_of(
    line => feeders[line].is_stuck or feeders[line].kind.importance >= least.importance
  )

  for line, feeder in feeders {
    if feeder.kind.importance < least.importance { continue }
    if bench.meters[line].state == :off {
      expect firm_watts + feeder.watts + feeder.starting_watts > most_watts
    } else if 10_000 < firm_watts <= most_watts {
      expect bench.is_generator_running
    }
  }
}

// The line draws anything that its meter could show, whatever was expected of it. A line rests for
// 5 minutes before it's restored, and the shortest run is 30.
test "the generator is only started to bring a line back, and doesn't run on without it" (
  drawn: Drawn,
  draw: Draw,
) {
  clinic = Feeder { kind: :essential, watts: 1000, starting_watts: 0, is_on: true }
  feeder = Feeder { ..feeder_of(drawn), is_stuck: false }
  var bench = with_ample_battery([clinic, feeder], at(12), each(u32(50_000), 5000))
  bench.meters[1].watts = draw

  var has_restored = false, unused_minutes = 0
  for _ in 0..150 {
    orders = bench.step()
    has_restored = orders.run_generator and (has_restored or orders.restore == 1)
    is_unused = orders.run_generator and bench.meters[1].state == :off
    unused_minutes = if is_unused { unused_minutes + 1 } else { 0 }
    expect unused_minutes <= if has_restored { 30 } else { 5 }
  }
}

// Each try at the line cuts the others for a rest of 5 minutes and the wait for their turns. Its
// meter may take a reading or two to show the trouble.
test "a line that overloads the site whenever it's on costs the others little" (
  kind: Kind,
  excess: u32,
  lag: Lag,
) {
  sound = Feeder { kind: :ordinary, watts: 1000, starting_watts: 2000, is_on: true }
  feeders = [Feeder { ..sound, kind }, Feeder { ..sound, kind: :essential }, sound, sound]
  var bench = with_ample_battery(feeders, at(12), 0), minutes_on = 0
  for _ in 0..300 {
    minutes_on = if bench.meters[0].state == :on { minutes_on + 1 } else { 0 }
    bench.meters[0].watts = if minutes_on > lag { excess.saturating_add(10_001) } else { 1000 }
    _ = bench.step()
  }

  for line in 1..4 { expect bench.dark_minutes(line) <= 60 }
}
