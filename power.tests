// What the generator's power does for lines of any size. It's noon on a dark day, with a full
// battery, so energy is never short. The inverter gives 10 kW, and the generator 4 kW more.

import ./bench { Bench, small_site }
import ./site { Kind, Line, Meter }

const most_watts = 14_000

type Kilowatts = u32 where it <= 15
type Draw = u32 where it <= 2 * most_watts
type Lag = Int where 0 <= it <= 2

data Feeder { kind: Kind, draw: Kilowatts, starting: Kilowatts, is_on: Bool, is_stuck: Bool }

fn Feeder.surge_watts(self) -> Int { 1000 * (@draw + @starting) }

fn village(feeders: [Feeder], fuel: u32) -> Bench {
  var site = small_site()
  site.battery.capacity_watt_hours = 1_000_000
  site.lines = List.filled_by(feeders.size, at => Line {
    id: u32(at),
    kind: feeders[at].kind,
    usual_watts: 1000 * feeders[at].draw,
    starting_watts: 1000 * feeders[at].starting,
  })

  meters = feeders.map(feeder => Meter {
    state: if feeder.is_on { :on } else { :off },
    watts: 1000 * feeder.draw,
  })

  Bench { ..Bench.new(site), meters, charge: 1_000_000, fuel }
}

// A switch that's stuck stays on once it's on.
fn run_a_minute(edit bench: Bench, feeders: [Feeder]) {
  before = copy bench.meters
  _ = bench.step()
  for at, feeder in feeders {
    if feeder.is_stuck and before[at].state == :on { bench.meters[at].state = :on }
  }
}

// Essential lines may have the last 5 liters, and ordinary lines may not.
test "no line stays dark, or overloaded, if the generator could carry it" (feeders: [Feeder; 4]) {
  (fuel, least) = each((50_000, Kind.ordinary), (5000, Kind.essential))
  var bench = village(feeders, u32(fuel))
  for _ in 0..20 { run_a_minute(edit bench, feeders) }

  var lit_watts = 0
  for at, meter in bench.meters {
    is_firm = feeders[at].is_stuck or feeders[at].kind.importance >= least.importance
    if meter.state == :on and is_firm { lit_watts += meter.watts }
  }

  for at, feeder in feeders {
    if feeder.kind.importance < least.importance { continue }
    if bench.meters[at].state == :off {
      expect lit_watts + feeder.surge_watts() > most_watts
    } else if 10_000 < lit_watts <= most_watts {
      expect bench.is_generator_running
    }
  }
}

// The line draws anything that its meter could show, whatever was expected of it. A line rests for
// 5 minutes before it's restored, and the shortest run is 30.
test "the generator is only started to bring a line back, and doesn't run on without it" (
  feeder: Feeder,
  draw: Draw,
) {
  clinic = Feeder { kind: :essential, draw: 1, starting: 0, is_on: true, is_stuck: false }
  var bench = village([clinic, feeder], each(u32(50_000), 5000))
  bench.meters[1].watts = draw

  var has_restored = false, unused_minutes = 0
  for _ in 0..150 {
    orders = bench.step()
    has_restored = orders.run_generator and (has_restored or orders.restore == 1)
    is_unused = orders.run_generator and bench.meters[1].state == :off
    unused_minutes = if is_unused { unused_minutes + 1 } else { 0 }
    expect unused_minutes <= if has_restored { 30 } else { 5 }
  }
}

// Each try at the line cuts the others for a rest of 5 minutes and the wait for their turns. Its
// meter may take a reading or two to show the trouble.
test "a line that overloads the site whenever it's on costs the others little" (
  kind: Kind,
  excess: u32,
  lag: Lag,
) {
  sound = Feeder { kind: :ordinary, draw: 1, starting: 2, is_on: true, is_stuck: false }
  feeders = [Feeder { ..sound, kind }, Feeder { ..sound, kind: :essential }, sound, sound]
  var bench = village(feeders, 0), minutes_on = 0
  for _ in 0..300 {
    minutes_on = if bench.meters[0].state == :on { minutes_on + 1 } else { 0 }
    bench.meters[0].watts = if minutes_on > lag { excess.saturating_add(10_001) } else { 1000 }
    _ = bench.step()
  }

  for line in 1..4 { expect bench.dark_minutes(line) <= 60 }
}
