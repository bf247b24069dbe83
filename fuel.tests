// Nights with a battery that's too small for them, when fuel is wasted unless it lights someone.

import ./bench { Night, clinic, north, site_without_mill, south }

test "the spare fuel lights homes, and isn't burned beside a full battery while they're dark" {
  var site = site_without_mill()
  site.battery.capacity_watt_hours = 10_000
  var night = Night(site, 18, 10_000, 11_000), wasted_minutes = 0, lit_minutes = 0
  for _ in 0..14 * 60 {
    _ = night.run_a_minute()
    is_full = night.bench.charge == 10_000
    lit_homes = [north, south].count(line => night.bench.meters[line].state == :on)
    lit_minutes += lit_homes
    if night.bench.is_generator_running and is_full and lit_homes == 0 { wasted_minutes += 1 }
  }

  expect night.bench.dark_minutes(clinic) == 0 and night.bench.fuel > 4900
  expect wasted_minutes <= 30
  expect lit_minutes >= 180
}
