// What the readings so far say about each line and the generator, as the rules understand it. This
// is never run, and it shares no code or constant with the trackers or the engine, which are proved
// to agree with it.

import ./rules
import ./site { Line, Meter, Reading, Site }
import ./surge { Restoration, Surge }
import ./tracker { Order }

pub spec data Ledger {
  dark_days: DarkDays,
  pattern: Pattern,
  time_off: Duration,
  // The last draw that its meter showed, apart from a glitch.
  last_watts: Int,
  // The time since its meter showed a draw that couldn't have been true.
  since_misread: Duration,
  // The order that it was given at the last step, and an earlier one that it still hasn't obeyed.
  pending: Order?,
  disobeyed: Order?,
  since_order: Duration,
  // It was restored, and hasn't been cut or seen off or locked out since.
  is_restored: Bool,
}

pub spec fn Ledger.new(line: Line) -> Ledger {
  Ledger {
    dark_days: DarkDays.new(),
    pattern: Pattern.flat(line.usual_watts),
    time_off: 1h,
    last_watts: 0,
    since_misread: 2h,
    pending: none,
    disobeyed: none,
    since_order: 0s,
    is_restored: false,
  }
}

// A meter is believed up to twice what the site could supply.
pub spec fn believable_watts(site: Site, reading: Reading) -> Int {
  2 * (reading.solar_watts + site.battery.max_watts + site.generator.watts)
}

// Takes in what a line's meter shows at `minute`, which is `seconds` after the last reading.
pub spec fn Ledger.after_meter(
  self,
  line: Line,
  meter: Meter,
  seconds: u32,
  minute: Int,
  believable: Int,
) -> Ledger {
  is_on = meter.state == :on
  is_believed = is_on and meter.watts <= believable
  is_misread = is_on and not is_believed
  since_misread = @since_misread + Duration.from_seconds(seconds)
  is_repeated = is_misread and 5m <= since_misread < 2h
  order = if @pending is none { @disobeyed } else { @pending }
  is_disobeyed = (order == :cut and is_on) or (order == :restore and meter.state == :off)
  Ledger {
    dark_days: @dark_days.after(seconds, not is_on),
    pattern: if is_believed and line.kind != :flexible {
      @pattern.after(minute, meter.watts, seconds)
    } else {
      @pattern
    },
    time_off: if is_on { 0s } else { @time_off + Duration.from_seconds(seconds) },
    last_watts: if is_believed or is_repeated { meter.watts } else { @last_watts },
    since_misread: if is_misread { 0s } else { since_misread },
    pending: none,
    disobeyed: if is_disobeyed { order } else { none },
    since_order: @since_order + Duration.from_seconds(seconds),
    is_restored: @is_restored and is_on,
  }
}

// For 30 seconds, what a restored line draws above its estimate is surge, up to its
// `starting_watts`. None is, if the village draws more than the available power.
pub spec fn surge_in(
  reading: Reading,
  site: Site,
  last: Restoration?,
  waited: Duration,
  is_ordered: Bool,
) -> Surge {
  Restoration { line: at, watts: estimate } = last else return Surge {}
  line = site.lines.get(at) else return Surge {}
  meter = reading.meters.get(at) else return Surge {}
  fits = rules.metered_watts(reading.meters) <= rules.supply(site, reading, is_ordered)
  if waited < 30s and fits and meter.state == :on and meter.watts > estimate {
    Surge { line: at, watts: u32(min(meter.watts - estimate, line.starting_watts)) }
  } else {
    Surge {}
  }
}

pub spec fn steady_meters(meters: [Meter], surge: Surge) -> [Meter] {
  meter = meters.get(surge.line) else return meters
  meters.with_item_at(surge.line, Meter { ..meter, watts: u32(max(meter.watts - surge.watts, 0)) })
}

pub spec fn without_surge(reading: Reading, surge: Surge) -> Reading {
  Reading { ..reading, meters: steady_meters(reading.meters, surge) }
}

pub spec fn after_reading(ledgers: [Ledger], site: Site, reading: Reading) -> [Ledger] {
  if not ledgers.size == site.lines.size == reading.meters.size { return ledgers }
  range_list(0, ledgers.size).map(
    at => ledgers[at].after_meter(
      site.lines[at],
      reading.meters[at],
      reading.elapsed_seconds,
      reading.minute_of_day,
      believable_watts(site, reading),
    )
  )
}

pub spec fn Ledger.after_order(self, order: Order) -> Ledger {
  Ledger { ..self, pending: order, since_order: 0s, is_restored: order == :restore }
}

pub spec fn after_orders(ledgers: [Ledger], cuts: [Size], restore: Size?) -> [Ledger] {
  range_list(0, ledgers.size).map(at => if restore is some(line) and line == at {
    ledgers[at].after_order(:restore)
  } else if cuts.any(line => line == at) {
    ledgers[at].after_order(:cut)
  } else {
    ledgers[at]
  })
}

pub spec fn Ledger.after_reset(self, line: Line) -> Ledger {
  Ledger { ..self, pattern: Pattern.flat(line.usual_watts), last_watts: 0 }
}

// Its usual draw at this hour, or its last draw if that was higher and within the hour.
pub spec fn Ledger.expected_watts(self, minute: Int) -> Int {
  max(@pattern.watts(minute), if @time_off < 1h { @last_watts } else { 0 })
}

pub spec fn Ledger.surge_watts(self, line: Line, minute: Int) -> Int {
  line.starting_watts + @expected_watts(minute)
}

// What's known of the generator.
pub spec data EngineLedger { is_ordered: Bool, has_failed: Bool, since_order: Duration }

pub spec fn EngineLedger.new() -> EngineLedger {
  EngineLedger { is_ordered: false, has_failed: false, since_order: 0s }
}

// An order lapses if the generator isn't running three minutes after it, or at any time later.
pub spec fn EngineLedger.after_reading(self, reading: Reading) -> EngineLedger {
  since_order = @since_order + Duration.from_seconds(reading.elapsed_seconds)
  if reading.is_generator_running {
    return EngineLedger { ..self, has_failed: false, since_order }
  }

  if @is_ordered and since_order >= 3m {
    return EngineLedger { is_ordered: false, has_failed: true, since_order: 0s }
  }

  EngineLedger { ..self, since_order }
}

pub spec fn EngineLedger.after_order(self, is_ordered: Bool) -> EngineLedger {
  if is_ordered == @is_ordered {
    self
  } else {
    EngineLedger { ..self, is_ordered, since_order: 0s }
  }
}

// A line's usual draw in each hour of the day.
pub spec data Pattern { microwatts: [Int] }

pub spec fn Pattern.flat(watts: Int) -> Pattern {
  Pattern { microwatts: range_list(0, 24).map(_ => watts * 1_000_000) }
}

// A reading moves its hour's average a part of the way, and counts for five minutes at most.
pub spec fn Pattern.after(self, minute: Int, watts: Int, seconds: Int) -> Pattern {
  average = @microwatts.get(minute / 60) else return self
  moved = average + (watts * 1_000_000 - average) * min(seconds, 300) / 7200
  Pattern { microwatts: @microwatts.with_item_at(minute / 60, moved) }
}

// Minutes past the end of the day belong to the next.
pub spec fn Pattern.watts(self, minute: Int) -> Int {
  (@microwatts.get(minute / 60 % 24) else 0).ceil_div(1_000_000)
}

pub spec fn Pattern.watt_minutes(self, start: Int, end: Int) -> Int {
  range_list(start, end).sum(minute => @watts(minute))
}

pub spec fn Pattern.watt_hours(self, start: Int, end: Int) -> Int {
  @watt_minutes(start, end).ceil_div(60)
}

pub proof fn hour_is_flat(pattern: Pattern, hour: Int, start: Int, end: Int) {
  require 0 <= hour * 60 <= start <= end <= (hour + 1) * 60
  claim pattern.watt_minutes(start, end) == pattern.watts(hour * 60) * (end - start)
  decreases end - start

  if start < end { hour_is_flat(pattern, hour, start, end - 1) }
}

// The seconds that a line was dark on each of the last 28 days, ending with today.
pub spec data DarkDays { days: [Int], second_of_day: Int }

pub spec fn DarkDays.new() -> DarkDays {
  DarkDays { days: range_list(0, 28).map(_ => 0), second_of_day: 0 }
}

pub spec fn DarkDays.seconds(self) -> Int { @days.sum() }

// How much of the time from `start` to `end` falls on a day, where day 0 starts at time 0.
pub spec fn seconds_on(day: Int, start: Int, end: Int) -> Int {
  max(min(end, (day + 1) * 86_400) - max(start, day * 86_400), 0)
}

pub spec fn DarkDays.after(self, seconds: Int, is_dark: Bool) -> DarkDays {
  end = @second_of_day + seconds
  passed = end / 86_400
  days = range_list(0, 28).map(
    at => (@days.get(at + passed) else 0)
      + if is_dark { seconds_on(at + passed - 27, @second_of_day, end) } else { 0 }
  )
  DarkDays { days, second_of_day: end % 86_400 }
}

// The time from one reading to the next.
pub data Spell { seconds: u32, is_dark: Bool }

spec fn length(spells: [Spell]) -> Int {
  claim result >= 0

  last = spells.last() else return 0
  length(spells[..spells.size - 1]) + last.seconds
}

// The dark seconds between two times, which are counted from the start of the first spell.
spec fn dark_between(start: Int, end: Int, spells: [Spell]) -> Int {
  last = spells.last() else return 0
  earlier = spells[..spells.size - 1]
  overlap = min(end, length(spells)) - max(start, length(earlier))
  dark_between(start, end, earlier) + if last.is_dark { max(overlap, 0) } else { 0 }
}

spec fn replayed(spells: [Spell]) -> DarkDays {
  last = spells.last() else return DarkDays.new()
  replayed(spells[..spells.size - 1]).after(last.seconds, last.is_dark)
}

// After any readings at all, the total is the dark time since the start of the day 27 days ago.
pub proof fn counts_four_weeks(spells: [Spell]) {
  spec today = length(spells) / 86_400
  claim replayed(spells).seconds()
    == dark_between((today - 27) * 86_400, (today + 1) * 86_400, spells)

  counts_each_day(spells)
  prove every count in 0..=28 {
    replayed(spells).days[..count].sum()
      == dark_between((today - 27) * 86_400, (today - 27 + count) * 86_400, spells)
  } by {
    if count > 0 {
      dark_time_adds_up(
        (today - 27) * 86_400,
        (today - 28 + count) * 86_400,
        (today - 27 + count) * 86_400,
        spells,
      )
    }
  }
}

proof fn counts_each_day(spells: [Spell]) {
  spec today = length(spells) / 86_400
  claim replayed(spells).second_of_day == length(spells) % 86_400
    and replayed(spells).days.size == 28
  claim every at in 0..28 {
    replayed(spells).days[at]
      == dark_between((today - 27 + at) * 86_400, (today - 26 + at) * 86_400, spells)
  }

  if spells.size > 0 {
    earlier = spells[..spells.size - 1]
    counts_each_day(earlier)
    prove every at in 0..28 {
      replayed(spells).days[at]
        == dark_between((today - 27 + at) * 86_400, (today - 26 + at) * 86_400, spells)
    } by {
      none_outside((today - 27 + at) * 86_400, (today - 26 + at) * 86_400, earlier)
    }
  }
}

proof fn none_outside(start: Int, end: Int, spells: [Spell]) {
  claim if start >= min(end, length(spells)) { dark_between(start, end, spells) == 0 }
}

proof fn dark_time_adds_up(start: Int, middle: Int, end: Int, spells: [Spell]) {
  require start <= middle <= end
  claim dark_between(start, end, spells)
    == dark_between(start, middle, spells) + dark_between(middle, end, spells)
}
