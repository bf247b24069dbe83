const hour = 60

fn eight_to_six() -> Daylight { Daylight { morning: 8 * hour, evening: 18 * hour } }

fn minutes_planned(hours: Int, minutes: Int) -> Int {
  eight_to_six().horizon(hours * hour + minutes).minutes
}

test minutes_planned {
  0, 0   => 480
  7, 59  => 1
  8, 0   => 60
  17, 59 => 1
  18, 0  => 840
}

test "the night's energy is due evenly through the day" {
  expect eight_to_six().share_due(8 * hour, 10_000) == 1000
  expect eight_to_six().share_due(each(17 * hour, 18 * hour - 1), 10_000) == 10_000
  expect eight_to_six().share_due(each(18 * hour, 0), 10_000) == 0
}

test "the morning has to come before the evening" {
  expect Daylight.between(600, each(599, 600, 1440)) is none
  expect Daylight.between(0, 1439) is not none
}

fn minutes_until_bedtime(bedtime_hour: Int, hours: Int, minutes: Int) -> Int? {
  daylight = eight_to_six().with_bedtime(bedtime_hour * hour) else panic("it's a time of night")
  daylight.until_bedtime(hours * hour + minutes)
}

test minutes_until_bedtime {
  22, 17, 59 => none
  22, 18, 0  => 240
  22, 21, 59 => 1
  22, 22, 0  => 0
  22, 7, 59  => 0
  22, 8, 0   => none
  1, 23, 59  => 61
  1, 0, 59   => 1
  1, 1, 0    => 0
}
