// A line that draws 100 W, and needs 1,000 Wh.
fn lit(kind: Kind, dark_seconds: Int = 0) -> Circuit {
  Circuit { kind, is_on: true, dark_seconds, load: Load { watts: 100, watt_hours: 1000 } }
}

fn dark(kind: Kind, dark_seconds: Int = 0) -> Circuit {
  Circuit { ..lit(kind, dark_seconds), is_on: false }
}

fn up_to(watts: Int) -> Limits {
  Limits { flexible: Limit { watts }, ordinary: Limit { watts }, essential: Limit { watts } }
}

test "nothing is cut while the load fits" {
  expect shed([lit(:ordinary), lit(:flexible), dark(:ordinary)], up_to(200)) == []
  expect shed([], up_to(0)) == []
}

test "the mill goes first, and then the neighborhoods that have been dark least" {
  village = [lit(:essential), lit(:ordinary, 60), lit(:ordinary, 59), lit(:flexible, 9999)]
  expect shed(village, up_to(399)) == [3]
  expect shed(village, up_to(200)) == [3, 2]
  expect shed(village, up_to(199)) == [3, 2, 1]
}

test "of two lines that have been dark equally long, the one listed first is cut" {
  expect shed([lit(:ordinary, 5), lit(:ordinary, 5)], up_to(100)) == [0]
}

test "an essential line isn't cut until every ordinary line is seen to be off" {
  expect shed([lit(:essential), lit(:ordinary)], up_to(0)) == [1]
  expect shed([lit(:essential), dark(:ordinary)], up_to(0)) == [0]
}

test "essential lines are cut from the end of the list, however dark they've been" {
  expect shed([lit(:essential, 0), lit(:essential, 999), lit(:essential, 5)], up_to(100)) == [2, 1]
}

test "a shortage of energy cuts only the kinds that it applies to" {
  short = Limit { watts: 999, watt_hours: 500 }
  limits = Limits { ..up_to(999), flexible: short, ordinary: short }
  expect shed([lit(:essential), lit(:ordinary)], limits) == [1]
  expect shed([lit(:essential), dark(:ordinary)], limits) == []
}
