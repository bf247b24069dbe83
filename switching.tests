import ./circuit { dark, just_back, lit }

fn up_to(watts: Int) -> Budget {
  limit = Limit { watts }
  limits = Limits { flexible: limit, ordinary: limit, essential: limit }
  Budget { keep: limits, restore: limits, has_essential_energy: true }
}

fn move_with(watts: Int, circuits: [Circuit]) -> Move { choose(circuits, up_to(watts), true) }

test "nothing is cut while the load fits" {
  expect shed([lit(:ordinary), lit(:flexible), dark(:ordinary)], up_to(200)) == []
  expect shed([], up_to(0)) == []
}

test "the mill goes first, and then the neighborhoods that have been dark least" {
  village = [lit(:essential), lit(:ordinary, 60), lit(:ordinary, 59), lit(:flexible, 9999)]
  expect shed(village, up_to(399)) == [3]
  expect shed(village, up_to(200)) == [3, 2]
  expect shed(village, up_to(199)) == [3, 2, 1]
}

test "of two lines that have been dark equally long, the one listed first is cut" {
  expect shed([lit(:ordinary, 5), lit(:ordinary, 5)], up_to(100)) == [0]
}

test "an essential line isn't cut until every ordinary line is seen to be off" {
  expect shed([lit(:essential), lit(:ordinary)], up_to(0)) == [1]
  expect shed([lit(:essential), dark(:ordinary)], up_to(0)) == [0]
}

test "essential lines are cut from the end of the list, however dark they've been" {
  expect shed([lit(:essential, 0), lit(:essential, 999), lit(:essential, 5)], up_to(100)) == [2, 1]
}

test "a shortage of energy cuts only the kinds that it applies to" {
  short = Limit { watts: 999, watt_hours: 500 }
  var budget = up_to(999)
  (budget.keep.flexible, budget.keep.ordinary) = (short, short)
  expect shed([lit(:essential), lit(:ordinary)], budget) == [1]
  expect shed([lit(:essential), dark(:ordinary)], budget) == []
}

test "a line comes back only if its surge fits on top of the load" {
  expect move_with(349, [lit(:essential), dark(:ordinary)]) == :wait
  expect move_with(350, [lit(:essential), dark(:ordinary)]) == :restore(1)
}

test "essential lines come back first, and then the line that has been dark longest" {
  expect move_with(999, [dark(:ordinary, 99), dark(:essential), dark(:essential, 9)]) == :restore(1)
  expect move_with(999, [dark(:ordinary, 1), dark(:ordinary, 3), dark(:ordinary, 2)]) == :restore(1)
}

test "a line that doesn't fit doesn't hold up a smaller one" {
  large = Circuit { ..dark(:ordinary, 99), surge_watts: 5000 }
  expect move_with(999, [large, dark(:ordinary)]) == :restore(1)
}

test "neighborhoods wait for a resting essential line, but not for one that's out of service" {
  expect move_with(999, [dark(:essential, state: :resting), dark(:ordinary)]) == :wait
  expect move_with(999, [dark(:essential, state: :out_of_service), dark(:ordinary)]) == :restore(1)
}

test "the mill waits for every neighborhood" {
  expect move_with(999, [dark(:ordinary, state: :resting), dark(:flexible)]) == :wait
  expect move_with(999, [lit(:ordinary), dark(:flexible)]) == :restore(1)
}

test "a line that could be kept on isn't always brought back" {
  budget = Budget { ..up_to(999), restore: up_to(99).restore }
  expect choose([lit(:ordinary)], budget, true) == :wait
  expect choose([dark(:ordinary)], budget, true) == :wait
}

test "a neighborhood's turn ends when another has been dark for half an hour more" {
  expect move_with(250, [lit(:ordinary, 100), dark(:ordinary, 1899)]) == :wait
  expect move_with(250, [lit(:ordinary, 100), dark(:ordinary, 1900)]) == :cut([0])
}

test "a large neighborhood takes the place of several small ones, least dark first" {
  large = Circuit { ..dark(:ordinary, 9000), surge_watts: 300 }
  expect move_with(400, [lit(:ordinary, 3), lit(:ordinary, 2), lit(:ordinary, 1), large])
    == :cut([2, 1])
}

test "nobody is cut for a line that still wouldn't fit" {
  large = Circuit { ..dark(:ordinary, 9000), surge_watts: 301 }
  expect move_with(400, [lit(:ordinary, 0), lit(:ordinary, 8000), large]) == :wait
}

test "a more important line takes a place at once, but never an essential line's" {
  expect move_with(250, [lit(:ordinary, 9000), dark(:essential)]) == :cut([0])
  expect move_with(250, [lit(:flexible, 9000), dark(:ordinary)]) == :cut([0])
  expect move_with(250, [lit(:ordinary), dark(:flexible, 9000)]) == :wait
  expect move_with(250, [dark(:essential, 9000), lit(:essential)]) == :wait
}

test "a line whose switch didn't close is tried if it fits as things are, and takes nobody's place" {
  broken = dark(:ordinary, 9000, :worth_a_try)
  expect move_with(350, [lit(each(Kind.ordinary, Kind.flexible)), broken]) == :restore(1)
  expect move_with(349, [lit(each(Kind.ordinary, Kind.flexible)), broken]) == :wait
}

test "no line waits for one whose switch didn't close, and those keep their order" {
  broken = dark(:ordinary, 9000, :worth_a_try)
  expect move_with(999, [broken, dark(each(Kind.ordinary, Kind.flexible))]) == :restore(1)
  expect move_with(999, [dark(:flexible, 9999, :worth_a_try), broken]) == :restore(1)
}

test "beside a neighborhood that's just back, only one that's no darker gives up its turn" {
  waiting = dark(:ordinary, 9000)
  expect move_with(350, [just_back(60), lit(:ordinary, each(59, 60)), waiting]) == :cut([1])
  expect move_with(350, [just_back(60), lit(:ordinary, 61), waiting]) == :wait
  expect move_with(250, [just_back(60), lit(:ordinary, 59), waiting]) == :wait
}

test "room is made for an essential line in the usual order, whoever is just back" {
  expect move_with(350, [just_back(60), lit(:ordinary, 61), dark(:essential)]) == :cut([0])
  expect move_with(350, [just_back(60), lit(:ordinary, 59), dark(:essential)]) == :cut([1])
}
