// Why the outlook and the rules' forecast agree.

part of outlook

// Whether a budget gives neighborhoods the spare fuel's energy, and this much generator power.
spec fn is_fueled(budget: Budget, ahead: Forecast, output: Int) -> Bool {
  budget.keep.ordinary.watts == ahead.instant_watts(:village) + output
    and budget.restore.ordinary.watts == ahead.lasting_watts(:village) + output
    and budget.restore.ordinary.watt_hours is some(most)
    and most == ahead.unfueled_watt_hours() + ahead.fuel_watt_hours(ahead.lost_minutes())
    and budget.debts.listed()
      == plan.debts(ahead, ahead.unfueled_watt_hours() + ahead.fuel_watt_hours(0))
}

spec fn is_boost_of(boost: Boost, ahead: Forecast) -> Bool {
  is_fueled(boost.boosted, ahead, ahead.site.generator.watts)
    and is_fueled(boost.unboosted, ahead, 0)
    and boost.is_in_time == ahead.is_in_time()
}

proof fn fits_is_could_light(home: Contender, boost: Boost, circuits: [Circuit], ahead: Forecast) {
  spec line = home.home.estimate()

  require is_boost_of(boost, ahead), circuits.size <= max_lines, estimates(circuits) == ahead.lines
  require home.is_of(circuits)

  claim home.fits(boost.unboosted) == ahead.could_light(line, 0)
  claim home.gains(boost, switching.firm_load(circuits)) == ahead.gains(line)
  claim home.fits_last(boost.boosted, switching.village_load(circuits))
    == ahead.could_light_last(line)
}

proof fn any_fits(
  homes: [Contender],
  boost: Boost,
  circuits: [Circuit],
  ahead: Forecast,
  most_spare: Int,
) {
  spec lit = switching.firm_load(circuits)
  spec everyone = switching.village_load(circuits)

  require is_boost_of(boost, ahead), circuits.size <= max_lines, estimates(circuits) == ahead.lines
  require every home in homes { home.is_of(circuits) }
  require every circuit in circuits {
    if circuit.is_dark_home() {
      any home in homes { home.home == circuit }
    }
  }

  claim homes.any(home => home.gains(boost, lit)) == ahead.lines.any(home => ahead.gains(home))
  claim homes.any(home => home.fits(boost.unboosted) and not home.gains(boost, lit))
    == ahead.lines.any(home => ahead.could_light(home, 0) and not ahead.gains(home))
  claim homes.any(
    home => home.home.surge_watts > most_spare and home.fits_last(boost.boosted, everyone)
  ) == ahead.lines.any(home => home.surge_watts > most_spare and ahead.could_light_last(home))

  prove every home in homes {
    line = home.home.estimate()
    home.fits(boost.unboosted) == ahead.could_light(line, 0)
      and home.gains(boost, lit) == ahead.gains(line)
      and home.fits_last(boost.boosted, everyone) == ahead.could_light_last(line)
  } by {
    fits_is_could_light(home, boost, circuits, ahead)
  }

  prove every home in homes { ahead.lines.has(home.home.estimate()) }
  prove every line in ahead.lines {
    if line.is_dark_home() {
      any home in homes { home.home.estimate() == line }
    }
  }
}

proof fn Outlook.home_back_is_forecast(self, circuits: [Circuit], ahead: Forecast) {
  require @is_of(ahead), circuits.size <= max_lines, estimates(circuits) == ahead.lines
  claim @brings_home_back(circuits) == ahead.brings_home_back()

  spec most_spare = @spare_watts(circuits, :essentials, @free_charge())
  prove most_spare == ahead.instant_watts(:village) - forecast.lit_watts(ahead.lines, :essentials)
  @energy_is_forecast(ahead)
  prove is_boost_of(@boost(circuits), ahead)
  any_fits(switching.contenders(circuits), @boost(circuits), circuits, ahead, most_spare)
  prove circuits.any(line => line.is_dark_essential() and line.is_within_reach)
    == ahead.lines.any(line => line.is_dark_essential() and line.is_within_reach)
}

proof fn Outlook.keeping_is_forecast(self, circuits: [Circuit], ahead: Forecast) {
  require @is_of(ahead), circuits.size <= max_lines, estimates(circuits) == ahead.lines
  claim @keeps_essential_on(circuits) == ahead.keeps_essential_on()
  claim @keeps_home_on(circuits) == ahead.keeps_home_on()

  @terms_are_forecast(circuits, ahead)
  spec spare = @spare_watts(circuits, :village, @free_charge())
  prove circuits.any(
    line => line.is_dark_essential()
      and (@is_in_time(circuits) or line.state == :resting)
      and @makes_up(line.surge_watts, spare)
  ) == ahead.is_home_in_the_way()
}

proof fn Outlook.terms_are_forecast(self, circuits: [Circuit], ahead: Forecast) {
  require @is_of(ahead), circuits.size <= max_lines, estimates(circuits) == ahead.lines
  claim @is_in_time(circuits) == ahead.is_in_time()
  claim @has_energy_for_lit_homes(circuits) == ahead.has_energy_for_lit_homes()
  claim circuits.any(home => home.is_cuttable_home())
    == ahead.lines.any(line => line.is_lit_home() and not line.is_stuck_on)
  claim circuits.any(home => home.is_lit_home()) == ahead.lines.any(line => line.is_lit_home())
  claim @spare_watts(circuits, :village, @free_charge())
    == ahead.instant_watts(:village) - forecast.lit_watts(ahead.lines, :village)
  claim @solar_watts + @lasting_watts(@free_charge()) == ahead.lasting_watts(:village)
  claim @ordinary_watt_hours(0) == ahead.unfueled_watt_hours()
}

proof fn Outlook.overtaking_is_forecast(self, circuits: [Circuit], ahead: Forecast) {
  require @is_of(ahead), circuits.size <= max_lines, estimates(circuits) == ahead.lines
  claim lit_watts(circuits, :essentials) + @overtaking_watts(circuits) == ahead.watts_at_start()

  @terms_are_forecast(circuits, ahead)
  spec held = lit_watts(circuits, :essentials)
  prove every at, line in circuits {
    (line.is_dark_essential() and (line.state == :resting or @could_start(line, held, @charge, 0)))
      == (ahead.lines[at].is_dark_essential()
        and (not ahead.lines[at].is_ready or ahead.could_start(ahead.lines[at], held, @charge, 0)))
  }
}

proof fn Outlook.lacks_are_forecast(self, circuits: [Circuit], ahead: Forecast) {
  require @is_of(ahead), circuits.size <= max_lines, estimates(circuits) == ahead.lines
  claim @has_surge(circuits, :essentials) == ahead.carries_surge(:essentials)
  claim @has_surge(circuits, :village) == ahead.carries_surge(:village)
  claim @needs_boost(circuits, :essentials, @charge) == ahead.needs_boost(:essentials)
  claim @needs_boost(circuits, :village, @free_charge()) == ahead.needs_boost(:village)
}

proof fn Outlook.energy_is_forecast(self, ahead: Forecast) {
  require @is_of(ahead)
  claim @stock() == ahead.stock()
  claim @due(@essential) == ahead.due(:essentials)
  claim @due(@village) == ahead.due(:village)
  claim @evening_due() == ahead.evening_due()
  claim @free_charge() == ahead.charge_for(:village)
  claim @solar_watts + @lasting_watts(@charge) == ahead.lasting_watts(:essentials)
  claim @solar_watts + @lasting_watts(@free_charge()) == ahead.lasting_watts(:village)
}

pub proof fn Outlook.demand_is_forecast(self, circuits: [Circuit], forecast: Forecast) {
  require @is_of(forecast), circuits.size <= max_lines, estimates(circuits) == forecast.lines
  claim @demand(circuits).is_of(forecast)

  @home_back_is_forecast(circuits, forecast)
  @keeping_is_forecast(circuits, forecast)
  @lacks_are_forecast(circuits, forecast)
  @overtaking_is_forecast(circuits, forecast)
  @energy_is_forecast(forecast)
  prove @brings_essential_back(circuits) == forecast.brings_essential_back()
  prove (@keeps_essential_on(circuits) or @brings_essential_back(circuits))
    == forecast.has_line_to_power(:essentials)
  prove (@keeps_home_on(circuits) or @brings_home_back(circuits))
    == forecast.has_line_to_power(:village)
  prove circuits.any(circuit => circuit.is_stuck_on) == forecast.lines.any(line => line.is_stuck_on)
  spec village = @demand(circuits).village
  prove village.watts == forecast.lacking_watts(:village)
  prove village.awaits_cuts == forecast.awaits_cuts(:village)
  prove village.watt_hours == forecast.lacking_watt_hours(:village)
  prove village.is_power_useless
    == (village.lacks_power() and not forecast.has_line_to_power(:village))
}

pub proof fn Outlook.budget_is_plan(
  self,
  forecast: Forecast,
  circuits: [Circuit],
  backing: Backing,
  engine: EngineLedger,
  is_running: Bool,
) {
  require @is_of(forecast), backing.is_of(forecast, engine, is_running)
  require circuits.size <= max_lines, estimates(circuits) == forecast.lines
  claim @budget(circuits, backing).plan(forecast.lines) == Plan.new(forecast, engine, is_running)

  spec given = @budget(circuits, backing).plan(forecast.lines)
  spec expected = Plan.new(forecast, engine, is_running)
  @energy_is_forecast(forecast)
  prove given.debts == expected.debts
  prove given.keep.essential == expected.keep.essential
  prove given.keep.ordinary == expected.keep.ordinary
  prove given.keep == expected.keep
  prove given.restore == expected.restore
}

pub proof fn Outlook.shortfall_is_forecast(self, forecast: Forecast) {
  require @is_of(forecast)
  claim @shortfall_watt_hours() == max(forecast.lacking_watt_hours(:village), 0)
}
