// Why the outlook and the rules' forecast agree.

part of outlook

pub proof fn Outlook.terms_are_forecast(self, ahead: Forecast) {
  require @is_of(ahead)
  claim @is_day() == forecast.is_day(ahead.site, ahead.now)
  claim @until_bedtime() == forecast.until_bedtime(ahead.site, ahead.now)
  claim @ordinary_watt_hours(0) == ahead.unfueled_watt_hours()
  claim every lost in 0..=10 { @fuel_watt_hours(lost) == ahead.fuel_watt_hours(lost) }
  claim every group: Group {
    @instant_watts(group) == ahead.instant_watts(group)
      and @lasting_watts(group) == ahead.lasting_watts(group)
      and @lacking_watt_hours(group) == ahead.lacking_watt_hours(group)
      and @lit_watts(group) == forecast.lit_watts(ahead.lines, group)
  }

  @energy_is_forecast(ahead)
}

proof fn Outlook.energy_is_forecast(self, ahead: Forecast) {
  require @is_of(ahead)
  claim @stock() == ahead.stock()
  claim @due(@essential) == ahead.due(:essentials)
  claim @due(@village) == ahead.due(:village)
  claim @evening_due() == ahead.evening_due()
  claim @charge_for(:village) == ahead.charge_for(:village)
  claim @lasting_watts(:essentials) == ahead.lasting_watts(:essentials)
  claim @lasting_watts(:village) == ahead.lasting_watts(:village)
}

pub proof fn Outlook.budget_is_plan(self, ahead: Forecast, engine: Engine) {
  spec given = @budget(engine).plan(ahead.lines)
  spec expected = Plan.new(ahead, engine.ledger())

  require @is_of(ahead)

  claim given == expected

  @energy_is_forecast(ahead)
  @terms_are_forecast(ahead)
  prove @backing(engine).watt_hours == plan.spare_watt_hours(ahead, engine.ledger())
  prove given.debts == expected.debts
  prove given.keep.essential == expected.keep.essential
  prove given.keep.ordinary == expected.keep.ordinary
  prove given.keep == expected.keep
  prove given.restore == expected.restore
}
