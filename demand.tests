// Shows a profile one hour of a steady draw, in readings that are `seconds` apart.
fn show_hour(edit profile: Profile, hour: Int, watts: Watts, seconds: u32 = 60) {
  for at in 0..3600 by Int(seconds) { profile.learn(hour * 60 + at / 60, watts, seconds) }
}

test "a new profile expects the usual draw all day" {
  expect Profile.flat(600).watt_hours(Span { start: 23 * 60 + 30, minutes: 90 }) == 900
  expect Profile.flat(600).watt_hours(Span { start: 0, minutes: 1 }) == 10
}

test "an evening peak is learned in a week, and changes no other hour" {
  var profile = Profile.flat(1000)
  for _ in 0..7 { show_hour(edit profile, 19, 3000) }
  expect 2900 < profile.watts(19 * 60) <= 3000
  expect profile.watts(19 * 60 - 1) == 1000 and profile.watts(20 * 60) == 1000
}

test "how often the meters are read makes little difference" {
  var profile = Profile.flat(100)
  show_hour(edit profile, 0, 0, each(1, 10, 60))
  expect profile.watts(0) == 61
}

test "one reading after a long gap only counts for five minutes" {
  var profile = Profile.flat(0)
  profile.learn(0, 2400, 86_400)
  expect profile.watts(0) == 100
}

test "energy is the sum of each minute's draw" (profile: Profile, span: Span) {
  var watt_minutes = 0
  for minute in span.start..span.start + span.minutes {
    watt_minutes += profile.watts(minute % 1440)
  }

  expect 0 <= profile.watt_hours(span) * 60 - watt_minutes < 60
}

test "an average never passes the reading that moves it" (
  profile: Profile,
  watts: Watts,
  seconds: u32,
) {
  var learned = copy profile
  learned.learn(0, watts, seconds)
  expect min(profile.watts(0), Int(watts)) <= learned.watts(0) <= max(profile.watts(0), Int(watts))
}
