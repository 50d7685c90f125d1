import ./fixtures { sized }
import ./units { Weight }

fn one_kilo_sample(weights: [Weight]) -> Sample {
  Sample { grade: :small, caught: 3.35, sampled: 1, measurements: weights.map(it => sized(30, it)) }
}

test "half a tenth of a fish rounds up" {
  expect one_kilo_sample([]).scale(1) == 3.4
  expect one_kilo_sample([]).scale(2) == 6.7
}

test "the fish have to weigh within a tenth of what their baskets did" {
  expect one_kilo_sample([]).gap() == :no_fish
  expect one_kilo_sample([400, 499.9]).gap() == :fish_too_light
  expect one_kilo_sample([400, 500]).gap() is none
  expect one_kilo_sample([400, 700]).gap() is none
  expect one_kilo_sample([400, 700.1]).gap() == :fish_too_heavy
}
