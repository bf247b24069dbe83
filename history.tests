import codec
import ./bench { Bench, mill, north, small_site, south }
import ./site { Line }

// North has been dark for ten minutes, and South has shown that it draws a lot at noon.
fn seasoned() -> Bench {
  var bench = Bench.new()
  (bench.meters[north].state, bench.meters[south].watts) = (:locked_out, 7000)
  for _ in 0..2 { _ = bench.step(300) }
  bench
}

test "a restarted daemon remembers who has been dark, and what they draw" {
  saved = seasoned().rationer.save()
  var restarted = Bench.new(), fresh = Bench.new()
  restarted.rationer.load(saved)
  expect restarted.rationer.save() == saved and restarted.dark_minutes(north) == 10

  (restarted.charge, fresh.charge) = (12_000, 12_000)
  expect fresh.step(0).cuts == [mill]
  expect restarted.step(0).cuts == [mill, south]
}

test "dark time is forgotten on the same day, restart or not" {
  var before = seasoned(), after = Bench.new()
  after.rationer.load(before.rationer.save())
  _ = after.step(28 * 86_400 - 601)
  expect after.dark_minutes(north) == 10
  _ = after.step(1)
  expect after.dark_minutes(north) == 0
}

test "history follows a line's id when lines are added, removed or moved" {
  var site = small_site()
  site.lines = [Line { ..site.lines[south], id: 99 }, site.lines[mill], site.lines[north]]
  var bench = Bench.new(site)
  bench.rationer.load(seasoned().rationer.save())
  expect [0, 1, 2].map(line => bench.dark_minutes(line)) == [0, 0, 10]
}

test "a flexible line's draw always comes from the site" {
  var site = small_site()
  site.lines[mill].usual_watts = 5001
  var bench = Bench.new(site)
  bench.rationer.load(Bench.new().rationer.save())
  bench.meters[mill].state = :off
  expect bench.step().restore is none
}

test "a file that's cut short or has a damaged byte is refused, and changes nothing" {
  saved = seasoned().rationer.save()
  var bench = seasoned()
  for at in 0..saved.size {
    var damaged = copy saved
    damaged[at] ^= 1
    expect bench.rationer.load(damaged) fails :damaged
    expect bench.rationer.load(saved[..at]) fails :damaged
  }

  expect bench.rationer.save() == saved
}

test "a history with more dark time than there has been is refused" {
  var darkness = DarkLog.new()
  darkness.record(0, 60, true)
  lines: List<LineHistory> = [LineHistory { id: 1, darkness, profile: Profile.flat(0) }]
  expect decode(History { time: 60, lines }.encode()) is not none
  expect decode(History { time: 59, lines }.encode()) is none
}

// The C library wrote this for North alone, dark for ten minutes and then drawing 7 kW at noon.
test "a file in the first format still loads" {
  hex = "82d8c6d8c7198403a1030637d85d9a8c811b24e9181c580200000000000000000000000000000000"
    + "00000000000000000000000000000000000000000000000000000000000000000000000000000b81"
    + "cb05ea181800ca9a3b00ca9a3b00ca9a3b00ca9a3b00ca9a3b00ca9a3b00ca9a3b00ca9a3b00ca9a"
    + "3b00ca9a3b00ca9a3b00ca9a3b807c814a00ca9a3b00ca9a3b00ca9a3b00ca9a3b00ca9a3b00ca9a"
    + "3b00ca9a3b00ca9a3b00ca9a3b00ca9a3b00ca9a3bff9df1c9"
  saved = codec.from_hex(hex) else panic("not hex")
  var site = small_site()
  site.lines = [site.lines[north]]
  var bench = Bench.new(site)
  bench.rationer.load(saved)
  expect bench.dark_minutes(0) == 10 and bench.rationer.save() == saved
  expect decode(saved) is some(past) and past.lines[0].profile.watts(12 * 60) == 1250
}
