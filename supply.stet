// What the panels, the battery and the generator can supply at one reading.

import ./daylight { MinutesLeft }
import ./site { Generator, Reading, Site, WattHours, Watts, max_lines, most_watts }

// Power or energy for a whole site, with room to spare for the largest one's.
pub type Amount = Int where -(1 << 60) <= it <= 1 << 60

// The power that's drawn by the lines that won't make way: the essential ones, and any that are
// stuck on.
pub type HeldWatts = Int where 0 <= it <= max_lines * most_watts

pub data Supply {
  solar_watts: Watts,
  inverter_watts: Watts,
  charge: WattHours,
  generator: Generator,
  fuel: u32,
  is_generator_running: Bool,
}

pub fn Supply.new(site: Site, reading: Reading) -> Supply {
  Supply {
    solar_watts: reading.solar_watts,
    inverter_watts: site.battery.max_watts,
    charge: reading.charge_watt_hours,
    generator: site.generator,
    fuel: reading.fuel_milliliters,
    is_generator_running: reading.is_generator_running,
  }
}

// The power that the panels and this much charge can give now.
pub fn Supply.instant_on(self, charge: Int) -> Int {
  Int(@solar_watts) + if charge > 0 { @inverter_watts } else { 0 }
}

// The generator's power counts only if it's running and is to keep running.
pub fn Supply.running_watts(self, is_ordered: Bool) -> Watts {
  if is_ordered and @is_generator_running { @generator.watts } else { 0 }
}

// The most that the village can draw at this moment.
pub fn Supply.available_watts(self, is_ordered: Bool) -> Int {
  @instant_on(@charge) + @running_watts(is_ordered)
}

// The largest surge that could be supplied beside the held lines. It counts the inverter's rating
// whatever the charge, and the generator if the caller says so, whether or not it's running.
pub fn Supply.reach_watts(self, held_watts: HeldWatts, has_generator: Bool) -> Int {
  output = if has_generator { @generator.watts } else { 0 }
  Int(@solar_watts) + @inverter_watts + output - held_watts
}

// The energy that the fuel above the reserve could make in some minutes, if the generator ran and
// didn't fail, and some minutes' fuel were lost.
pub fn Supply.fuel_watt_hours(self, minutes: MinutesLeft, lost_minutes: MinutesLeft) -> Amount {
  proved require @generator.is_sound()

  if @generator.watts == 0 { return 0 }
  spare = max(Int(@fuel) - @generator.reserve_milliliters, 0)
  fuel_minutes = spare * 60 / @generator.milliliters_per_hour
  (fuel_minutes - lost_minutes).clamp(0, minutes) * @generator.watts / 60
}
