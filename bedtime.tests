// A site with a bedtime, which stores the evening, lights it first, and then keeps quiet.

import ./bench { Bench, north, site_without_mill }
import ./rationer { Rationer }
import ./site { Site }

fn at(hour: Int, minute: Int = 0) -> u16 { u16(hour * 60 + minute) }

// The evening time is 18:00, and the morning time is 8:00.
fn with_bedtime(bedtime: u16? = at(22)) -> Site {
  Site { ..site_without_mill(), bedtime_minute: bedtime }
}

test "a bedtime is at least an hour after the evening time, and is before the morning time" {
  _ = Rationer.new(with_bedtime(each(at(19), at(23, 59), at(0), at(7, 59))))
  bad_bedtime = each(at(18), at(18, 59), at(8), at(12), 1440, 0xffff)
  expect Rationer.new(with_bedtime(bad_bedtime)) fails :bad_bedtime
}

test "the hour before bedtime may run past midnight" {
  _ = Rationer.new(Site { ..with_bedtime(at(0, 30)), evening_minute: at(23, 30) })
  too_soon = Site { ..with_bedtime(each(at(23, 59), at(0, 29))), evening_minute: at(23, 30) }
  expect Rationer.new(too_soon) fails :bad_bedtime
}

test "the bedtime isn't saved, and a history loads with or without one" {
  var before = Bench.new(with_bedtime()), plain = Bench.new(with_bedtime(none))
  (before.meters[north].state, plain.meters[north].state) = (:locked_out, :locked_out)
  (_, _) = (before.step(600), plain.step(600))
  expect before.rationer.save() == plain.rationer.save()

  var after = Bench.new(with_bedtime(each(none, at(22), at(0))))
  after.rationer.load(before.rationer.save())
  expect after.dark_minutes(north) == 10
}
