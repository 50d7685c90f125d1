import ./fixtures { cubefish, sized }
import ./units { Weight }

fn one_kilo_sample(weights: [Weight?]) -> Sample {
  Sample { grade: :small, caught: 3.35, sampled: 1, measurements: weights.map(it => sized(30, it)) }
}

test "half a tenth of a fish rounds up" {
  expect one_kilo_sample([]).scale(1) == 3.4
  expect one_kilo_sample([]).scale(2) == 6.7
}

test "the fish have to weigh within a tenth of what their baskets did" {
  expect one_kilo_sample([]).gap(cubefish()) == :no_fish
  expect one_kilo_sample([400, 499.9]).gap(cubefish()) == :fish_too_light
  expect one_kilo_sample([400, 500]).gap(cubefish()) is none
  expect one_kilo_sample([400, 700]).gap(cubefish()) is none
  expect one_kilo_sample([400, 700.1]).gap(cubefish()) == :fish_too_heavy
}

test "an unweighed fish counts at its typical weight, and a tenth of that is allowed as well" {
  // One of 30 cm counts as 270 g, so the fish may be 100 g + 27 g out.
  expect one_kilo_sample([602.9, none]).gap(cubefish()) == :fish_too_light
  expect one_kilo_sample([603, none]).gap(cubefish()) is none
  expect one_kilo_sample([857, none]).gap(cubefish()) is none
  expect one_kilo_sample([857.1, none]).gap(cubefish()) == :fish_too_heavy
}
