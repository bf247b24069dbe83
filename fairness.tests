// At night, a neighborhood doesn't get the energy that a much darker one is waiting for.

import ./bench { Bedtime, Night, clinic, each_with, north, site_without_mill, south }
import ./site { Site }

// Returns each line's dark minutes. It starts at 6 pm with a full battery and no fuel, and the sun
// gives 8 kW from 8 am to 6 pm.
fn dark_minutes_in(days: Int, site: Site) -> List<Int> {
  var night = Night(site, 18, site.battery.capacity_watt_hours, 0)
  var minutes = List.filled(site.lines.size, 0)
  for _ in 0..days * 1440 {
    night.bench.solar = if 8 * 60 <= night.bench.minute < 18 * 60 { 8000 } else { 0 }
    _ = night.run_a_minute()
    for line, meter in night.bench.meters {
      if meter.state != :on { minutes[line] += 1 }
    }
  }

  minutes
}

test "a larger neighborhood and a smaller one share four weeks of nights" {
  (watts, capacity, has_bedtime) = each((1100, 30_000, false), (2000, 36_000, true))
  var site = site_without_mill()
  (site.lines[north].usual_watts, site.battery.capacity_watt_hours) = (u32(watts), u32(capacity))
  if has_bedtime { site.bedtime_minute = 22 * 60 }
  dark = dark_minutes_in(28, site)
  expect (dark[north] - dark[south]).abs() <= 840
  expect dark[north] + dark[south] <= 26_500 and dark[clinic] == 0
}

type Draw = u32 where 1000 <= it <= 2000
type Spare = u32 where 6000 <= it <= 30_000

// Beyond the four hours, a neighborhood may gain on energy that couldn't light the other for an
// hour. Neither is over twice the other's size, so that's two hours a night at most.
test "whatever their sizes, no neighborhood falls a whole night behind another" (
  draws: [Draw; 2],
  spare: Spare,
  bedtime: Bedtime,
) {
  var site = each_with(site_without_mill(), bedtime)
  site.battery.capacity_watt_hours = 16_000 + spare
  for home in [north, south] { site.lines[home].usual_watts = draws[home - north] }
  dark = dark_minutes_in(4, site)
  expect (dark[north] - dark[south]).abs() <= 840
}
