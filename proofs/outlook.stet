// Why the outlook and the rules' forecast agree on who the generator's power would light.

part of outlook

proof fn Outlook.fits_is_could_light(
  self,
  home: switching.Contender,
  circuits: [Circuit],
  ahead: Forecast,
  watts: Watts,
) {
  require @is_of(ahead), switching.estimates(circuits) == ahead.lines, home.is_among(circuits)
  claim home.fits(@fueled_budget(circuits, watts)) == ahead.could_light(home.home.estimate(), watts)
}

proof fn Outlook.any_fits(
  self,
  homes: [switching.Contender],
  circuits: [Circuit],
  ahead: Forecast,
) {
  spec output = @generator_watts
  spec boosted = @fueled_budget(circuits, output)
  spec unboosted = @fueled_budget(circuits, 0)

  require @is_of(ahead), switching.estimates(circuits) == ahead.lines
  require every home in homes { home.is_among(circuits) }
  require every circuit in circuits {
    if circuit.is_dark_home() {
      any home in homes { home.home == circuit }
    }
  }

  claim homes.any(home => home.fits(boosted))
    == ahead.lines.any(home => ahead.could_light(home, output))
  claim homes.any(home => home.fits(unboosted))
    == ahead.lines.any(home => ahead.could_light(home, 0))
  claim homes.any(home => home.fits(boosted) and not home.fits(unboosted))
    == ahead.lines.any(home => ahead.could_light(home, output) and not ahead.could_light(home, 0))

  prove every home in homes {
    home.fits(boosted) == ahead.could_light(home.home.estimate(), output)
      and home.fits(unboosted) == ahead.could_light(home.home.estimate(), 0)
  } by {
    @fits_is_could_light(home, circuits, ahead, output)
  }

  prove every home in homes { ahead.lines.has(home.home.estimate()) }
  prove every line in ahead.lines {
    if line.is_dark_home() {
      any home in homes { home.home.estimate() == line }
    }
  }
}

proof fn Outlook.home_to_power_is_forecast(self, circuits: [Circuit], ahead: Forecast) {
  require @is_of(ahead), circuits.size <= max_lines, switching.estimates(circuits) == ahead.lines
  claim @has_home_to_power(circuits) == ahead.has_home_to_power()

  @any_fits(switching.contenders(circuits), circuits, ahead)
  prove (wanted_watt_hours(circuits) <= @ordinary_watt_hours(@fuel_watt_hours))
    == ahead.has_energy_for_all()
  prove @has_lit_home(circuits) == ahead.has_lit_home()
  prove @needs_boost(circuits, :ordinary, :essential, @free_charge())
    == ahead.needs_boost(:village, :essentials)
  prove @solar_watts + @lasting_watts(@free_charge()) == ahead.lasting_watts(:village)
  prove @lit_homes_lack_power(circuits) == ahead.lit_homes_lack_power()
}
