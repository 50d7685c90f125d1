import ./fixtures { cubefish, sized }
import ./species { starting_species }

test "a weight is queried once it's more than the tolerance from the typical one" {
  // 30% of 270 g is 81 g.
  expect doubt_about(sized(30, 351.0), cubefish()) is none
  expect doubt_about(sized(30, 351.1), cubefish()) == :too_heavy
  expect doubt_about(sized(30, 189.0), cubefish()) is none
  expect doubt_about(sized(30, 188.9), cubefish()) == :too_light
}

test "a tiny fish isn't queried for being a gram out" {
  // A typical one of 4 cm weighs 0.6 g.
  expect doubt_about(sized(4, 1.6), cubefish()) is none
  expect doubt_about(sized(4, 1.7), cubefish()) == :too_heavy
}

test "a fish that's longer than its species grows is queried, even if its weight fits" {
  expect doubt_about(sized(80, 5120), cubefish()) is none
  expect doubt_about(sized(80.1, 5120), cubefish()) == :too_long
}

test "only an unweighed fish is queried as short, and long wins if both apply" {
  expect doubt_about(sized(5, none), cubefish()) is none
  expect doubt_about(sized(4.9, none), cubefish()) == :too_short
  expect doubt_about(sized(4.9, 1.2), cubefish()) is none
  expect doubt_about(sized(80.1, none), Species { ..cubefish(), shortest_unweighed: 90 })
    == :too_long
}

test "the usual slips are recognized" {
  expect likely_slip(sized(30, 2700), cubefish()) == :weight_was(270)
  expect likely_slip(sized(30, 27), cubefish()) == :weight_was(270)
  expect likely_slip(sized(305, 270), cubefish()) == :length_was(30.5)
  expect likely_slip(sized(3, 270), cubefish()) == :length_was(30)
  expect likely_slip(sized(270, 30), cubefish()) == :swapped
  expect likely_slip(sized(30, 400), cubefish()) is none
  expect likely_slip(sized(3, none), cubefish()) == :length_was(30)
  expect likely_slip(sized(305, none), cubefish()) == :length_was(30.5)
  expect likely_slip(sized(0.3, none), cubefish()) is none
}

test "the most extreme species and fish can still be judged" {
  giant = Species { ..cubefish(), coefficient: 1.0, exponent: 4.0, longest: 999.9 }
  expect doubt_about(sized(999.9, 2_000_000), giant) == :too_light
  expect doubt_about(sized(0.1, 0.1), giant) is none
}

// The claims about a query take the typical weight on trust, and a cubefish's exponent is whole.
test "a typical weight is a × length^b, to the nearest tenth of a gram" {
  expect starting_species().map(it => typical_weight(it, 6.3)) == [2.1, 2.1, 1.8, 2.4, 1.6, 1.6]
  expect starting_species().map(it => typical_weight(it, 34.7))
    == [396.3, 408.2, 325.6, 417.1, 353.7, 351.2]
  expect starting_species().map(it => typical_weight(it, 148.9))
    == [34675.2, 36770.8, 28080.1, 33933.2, 35284.9, 35549.5]
}
