// The generator's state, and the limits on running it that come from its wear, its fuel and the
// bedtime. dispatch.stet decides when it runs.

import ./daylight { MinutesLeft }
import ./ledger { EngineLedger }
import ./site { Generator, Kind, Reading }

// Short runs wear a diesel engine out.
pub const shortest_run_minutes = 30

// The time that it's given to start, and the wait before it's tried again if it doesn't.
const starting_time = 3m
const retry_time = 15m

pub type Engine {
  pub readonly is_ordered: Bool = false,
  // It didn't start, or it stopped by itself, and it hasn't been seen running since.
  pub readonly has_failed: Bool = false,
  since_order: Duration = 0s,
}

pub fn Engine.new() -> Engine { Engine {} }

pub spec fn Engine.ledger(self) -> EngineLedger {
  EngineLedger { is_ordered: @is_ordered, has_failed: @has_failed, since_order: @since_order }
}

pub fn Engine.observe(edit self, reading: Reading) {
  claim @ledger() == (old self).ledger().after_reading(reading)

  @since_order += Duration.from_seconds(reading.elapsed_seconds)
  if reading.is_generator_running {
    @has_failed = false
  } else if @is_ordered and @since_order >= starting_time {
    (@has_failed, @is_ordered, @since_order) = (true, false, 0s)
  }
}

// Whether there's fuel that may be burned now for a line of this kind.
pub fn Engine.has_fuel_for(
  self,
  kind: Kind,
  generator: Generator,
  fuel: u32,
  until_bedtime: MinutesLeft?,
) -> Bool {
  match kind {
    :flexible => false
    :ordinary => @spare_fuel(generator, fuel) > 0 and not @is_too_late_for_homes(until_bedtime)
    :essential => fuel > 0
  }
}

pub fn Engine.order(edit self, should_run: Bool) {
  claim @ledger() == (old self).ledger().after_order(should_run)

  if should_run != @is_ordered { (@is_ordered, @since_order) = (should_run, 0s) }
}

// Whether it has failed, and it's too soon to try it again.
pub fn Engine.is_resting(self) -> Bool {
  @has_failed and not @is_ordered and @since_order < retry_time
}

pub fn Engine.is_run_short(self) -> Bool {
  @is_ordered and @since_order < 1m * shortest_run_minutes
}

// A run for the neighborhoods ends at bedtime, so none starts without time for its shortest run.
pub fn Engine.is_too_late_for_homes(self, until_bedtime: MinutesLeft?) -> Bool {
  minutes = until_bedtime else return false
  if @is_ordered { minutes == 0 } else { minutes < shortest_run_minutes }
}

// The fuel that may be burned for ordinary lines. Too little for the shortest run isn't worth a
// start.
pub fn Engine.spare_fuel(self, generator: Generator, fuel: u32) -> Int {
  spare = Int(fuel) - generator.reserve_milliliters
  is_worth_starting = spare * 60 >= Int(generator.milliliters_per_hour) * shortest_run_minutes
  if spare > 0 and (@is_ordered or is_worth_starting) { spare } else { 0 }
}
