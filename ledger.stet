// What the readings so far say about a line, as the rules understand it. This is never run, and it
// shares no code or constant with the trackers, which are proved to agree with it.

// The seconds that a line was dark on each of the last 28 days, ending with today.
pub spec data DarkDays { days: [Int], second_of_day: Int }

pub spec fn DarkDays.new() -> DarkDays {
  DarkDays { days: range_list(0, 28).map(_ => 0), second_of_day: 0 }
}

pub spec fn DarkDays.seconds(self) -> Int { @days.sum() }

// How much of the time from `start` to `end` falls on a day, where day 0 starts at time 0.
pub spec fn seconds_on(day: Int, start: Int, end: Int) -> Int {
  max(min(end, (day + 1) * 86_400) - max(start, day * 86_400), 0)
}

pub spec fn DarkDays.after(self, seconds: Int, is_dark: Bool) -> DarkDays {
  end = @second_of_day + seconds
  passed = end / 86_400
  days = range_list(0, 28).map(
    at => (@days.get(at + passed) else 0)
      + if is_dark { seconds_on(at + passed - 27, @second_of_day, end) } else { 0 }
  )
  DarkDays { days, second_of_day: end % 86_400 }
}

// The time from one reading to the next.
pub data Spell { seconds: u32, is_dark: Bool }

spec fn length(spells: [Spell]) -> Int {
  claim result >= 0

  last = spells.last() else return 0
  length(spells[..spells.size - 1]) + last.seconds
}

// The dark seconds between two times, which are counted from the start of the first spell.
spec fn dark_between(start: Int, end: Int, spells: [Spell]) -> Int {
  last = spells.last() else return 0
  earlier = spells[..spells.size - 1]
  overlap = min(end, length(spells)) - max(start, length(earlier))
  dark_between(start, end, earlier) + if last.is_dark { max(overlap, 0) } else { 0 }
}

spec fn replayed(spells: [Spell]) -> DarkDays {
  last = spells.last() else return DarkDays.new()
  replayed(spells[..spells.size - 1]).after(last.seconds, last.is_dark)
}

// After any readings at all, the total is the dark time since the start of the day 27 days ago.
pub proof fn counts_four_weeks(spells: [Spell]) {
  spec today = length(spells) / 86_400
  claim replayed(spells).seconds()
    == dark_between((today - 27) * 86_400, (today + 1) * 86_400, spells)

  counts_each_day(spells)
  prove every count in 0..=28 {
    replayed(spells).days[..count].sum()
      == dark_between((today - 27) * 86_400, (today - 27 + count) * 86_400, spells)
  } by {
    if count > 0 {
      dark_time_adds_up(
        (today - 27) * 86_400,
        (today - 28 + count) * 86_400,
        (today - 27 + count) * 86_400,
        spells,
      )
    } else {
      none_outside((today - 27) * 86_400, (today - 27) * 86_400, spells)
    }
  }
}

proof fn counts_each_day(spells: [Spell]) {
  spec today = length(spells) / 86_400
  claim replayed(spells).second_of_day == length(spells) % 86_400
    and replayed(spells).days.size == 28
  claim every at in 0..28 {
    replayed(spells).days[at]
      == dark_between((today - 27 + at) * 86_400, (today - 26 + at) * 86_400, spells)
  }

  if spells.size > 0 {
    earlier = spells[..spells.size - 1]
    counts_each_day(earlier)
    prove every at in 0..28 {
      replayed(spells).days[at]
        == dark_between((today - 27 + at) * 86_400, (today - 26 + at) * 86_400, spells)
    } by {
      none_outside((today - 27 + at) * 86_400, (today - 26 + at) * 86_400, earlier)
    }
  }
}

proof fn none_outside(start: Int, end: Int, spells: [Spell]) {
  claim if start >= min(end, length(spells)) { dark_between(start, end, spells) == 0 }
}

proof fn dark_time_adds_up(start: Int, middle: Int, end: Int, spells: [Spell]) {
  require start <= middle <= end
  claim dark_between(start, end, spells)
    == dark_between(start, middle, spells) + dark_between(middle, end, spells)
}
