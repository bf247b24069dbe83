// Checksums of the orders for 40,000 drawn readings, so that any change to an answer is noticed. No
// neighborhood is in its ten minutes at any of them, so a change to that rule has to leave them
// alone.

import random
import ./bench { Bench, north, small_site, south }
import ./site { Site, Switch }

// Takes drawn readings, and sums up the orders. A neighborhood's ten minutes have always passed by
// the reading after it's restored.
fn checksum_of_orders(bedtime_hour: Int?) -> u32 {
  var site = Site { ..small_site(), bedtime_minute: bedtime_hour.map(hour => u16(60 * hour)) }
  site.battery.max_watts = 5000
  var bench = Bench.new(site), rng = random.new(1), checksum = u32(0), least_seconds = 0
  for _ in 0..20_000 {
    (bench.minute, bench.charge) = (u16(rng.below(1440)), u32(rng.below(50_000)))
    (bench.solar, bench.fuel) = (u32(1000 * rng.below(5)), u32(rng.below(12_000)))
    for edit meter in bench.meters {
      meter.watts = u32(rng.below(2500))
      if rng.below(8) == 0 { meter.state = Switch.all[rng.below(3)] }
    }

    orders = bench.step(u32(least_seconds + rng.below(400)))
    text = "{orders.cuts} {orders.restore else -1} {orders.faulty_lines} {orders.too_large_lines}"
      + " {orders.run_generator} {orders.has_generator_failed}"
      + " {orders.available_watts} {orders.shortfall_watt_hours}"
    for byte in text.bytes { checksum = checksum *% 31 +% u32(byte) }

    least_seconds = if orders.restore == north or orders.restore == south { 600 } else { 0 }
  }

  checksum
}

test checksum_of_orders {
  none => 4_227_118_078
  22   => 1_430_978_194
}
