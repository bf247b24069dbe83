// The generator's other tests go through `step`, in the generator_*.tests files.

import ./circuit { dark, just_back, lit }

test "a dark neighborhood doesn't count on the place of one that's just back, or of a darker one" {
  homes = [lit(:ordinary, 59), lit(:ordinary, 60), just_back(60), lit(:ordinary, 61)]
  [contender] = contenders([just_back(70), dark(:ordinary, 9000)] + homes) else panic("not one")
  expect contender.beside == Load { watts: 300, watt_hours: 3000 }
}
