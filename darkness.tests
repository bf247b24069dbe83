const hour = 3600
const day = 24 * hour

// A stretch of time for which the line stayed dark or lit.
data Spell { seconds: u32, is_dark: Bool }

fn dark(seconds: u32) -> Spell { Spell { seconds, is_dark: true } }
fn lit(seconds: u32) -> Spell { Spell { seconds, is_dark: false } }

fn logged(spells: [Spell]) -> Int {
  var log = DarkLog.new(), time: CycleTime = 0
  for spell in spells {
    log.record(time, spell.seconds, spell.is_dark)
    time = advance(time, spell.seconds)
    expect log.is_possible_at(time)
  }

  log.seconds()
}

// Keeps every spell, and adds up the dark parts since the start of the day 27 days ago.
fn modeled(spells: [Spell]) -> Int {
  now = spells.sum(spell => Int(spell.seconds))
  oldest = (now / day - 27) * day
  var start = 0, total = 0
  for spell in spells {
    end = start + spell.seconds
    if spell.is_dark and end > oldest { total += end - max(start, oldest) }
    start = end
  }

  total
}

test "only dark time counts, to the second" {
  expect logged([]) == 0
  expect logged([dark(90), lit(hour), dark(1)]) == 91
}

test "a dark hour is remembered for four weeks" {
  expect logged([dark(hour), lit(28 * day - hour - 1)]) == hour
  expect logged([dark(hour), lit(28 * day - hour)]) == 0
}

test "a spell that spans two days is forgotten a day at a time" {
  expect logged([lit(23 * hour), dark(3 * hour), lit(27 * day)]) == 2 * hour
}

test "a year of darkness counts as four weeks of it" {
  expect logged([dark(365 * day + hour)]) == 27 * day + hour
}

test "the log agrees with a list of every spell" (spells: List<Spell>) {
  expect logged(spells) == modeled(spells)
}

test "the log agrees with that list when spells last hours or days" (draws: List<(u8, Bool)>) {
  spells = draws.map(((hours, is_dark)) => Spell { seconds: u32(hours) * hour + 7, is_dark })
  expect logged(spells) == modeled(spells)
}
