// Why the outlook and the rules' forecast agree on who the generator's power would light.

part of outlook

proof fn Outlook.fits_is_could_light(
  self,
  home: switching.Contender,
  circuits: [Circuit],
  ahead: Forecast,
) {
  spec boost = @boost(circuits)
  spec line = home.home.estimate()

  require @is_of(ahead), circuits.size <= max_lines, switching.estimates(circuits) == ahead.lines
  require home.is_among(circuits)

  claim home.fits(boost.unboosted) == ahead.could_light(line, 0)
  claim home.gains(boost, switching.firm_load(circuits)) == ahead.gains(line)
  claim home.fits_last(boost.boosted, switching.village_load(circuits))
    == ahead.could_light_last(line)
}

proof fn Outlook.home_back_is_forecast(self, circuits: [Circuit], ahead: Forecast) {
  require @is_of(ahead), circuits.size <= max_lines, switching.estimates(circuits) == ahead.lines
  claim @brings_home_back(circuits) == ahead.brings_home_back()

  spec unboosted = @boost(circuits).unboosted
  prove every home in switching.contenders(circuits) {
    home.fits(unboosted) == ahead.could_light(home.home.estimate(), 0)
  } by {
    @fits_is_could_light(home, circuits, ahead)
  }
}
