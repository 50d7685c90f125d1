// A made-up survey, which a first visit opens with. It's entered through the same rules as a real
// one, from a fixed seed.
import random { Rng }
import time
import ./haul { Haul }
import ./recording { Reading, answer_ear_bone, awaiting_ear_bone, record }
import ./sheet { Grade, Sheet }
import ./species { Species, starting_species }
import ./survey { Survey }
import ./units { BasketWeight, Centimeters, Grams, Kilograms, Measurement }

pub const example_name = "Example survey"

const first_envelope = 1001

// One grade's catch: how many fish were measured, their lengths, and the baskets that weren't.
data Shoal {
  grade: Grade,
  count: Int,
  mean: F64,
  spread: F64,
  other_baskets: List<BasketWeight> = [],
}

pub fn example_survey() -> Survey {
  build() catch _ { panic("the example breaks a rule") }
}

fn build() -> Survey {
  var survey = Survey.with_species(example_name, starting_species())
  var rng = random.new(7)
  haul = survey.save_haul(none, example_haul())
  sheets = survey.species.keys().map(species => Sheet { haul, species })
  (haddock, cod, whiting) = (sheets[0], sheets[1], sheets[2])

  for (sheet, shoal) in [
    (cod, Shoal { grade: :unsorted, count: 14, mean: 56.0, spread: 10.0 }),
    (
      whiting,
      Shoal { grade: :unsorted, count: 40, mean: 26.0, spread: 3.0, other_baskets: [21.6] },
    ),
    (
      haddock,
      Shoal { grade: :small, count: 72, mean: 23.5, spread: 2.6, other_baskets: [24.8, 19.35] },
    ),
    (haddock, Shoal { grade: :large, count: 48, mean: 37.0, spread: 4.2, other_baskets: [29.4] }),
  ] {
    for _ in 0..shoal.count {
      measurement = draw_fish(edit rng, shoal, survey.species[sheet.species])
      enter(edit survey, sheet, shoal.grade, measurement)
    }

    // This one is full of roe.
    if shoal.grade == :large {
      enter(edit survey, sheet, :large, Measurement { length: 38.5, weight: 782 })
    }

    weigh(edit survey, sheet, shoal)
  }

  survey
}

fn example_haul() -> Haul {
  Haul {
    number: 14,
    station: "Fladen Ground",
    date: time.Date.of(2026, 2, 10),
    start: time.TimeOfDay.of(7, 40, 0),
    minutes: 30,
    depth: 128,
    latitude: 58.412,
    longitude: 0.365,
    gear: "GOV trawl",
  }
}

fn draw_fish(edit rng: Rng, shoal: Shoal, species: Species) -> Measurement {
  centimeters = shoal.mean + shoal.spread * rng.normal()
  grams = species.typical_grams(centimeters) * (1.0 + 0.07 * rng.normal())
  Measurement {
    length: Centimeters.units((centimeters * 10.0).to_int_clamped(1, 9999)),
    weight: Grams(grams.round().to_int_clamped(1, 100_000)),
  }
}

fn enter(edit survey: Survey, sheet: Sheet, grade: Grade, measurement: Measurement) {
  record(edit survey, sheet, Reading { grade, measurement, is_confirmed: true })
  position = awaiting_ear_bone(survey, sheet) else return
  envelope = if position == 0 { first_envelope } else { survey.log.next_envelope() }
  answer_ear_bone(edit survey, position, envelope)
}

// The sample basket weighs a little more than its fish, to the nearest 50 g above.
fn weigh(edit survey: Survey, sheet: Sheet, shoal: Shoal) {
  grams = survey.sample(sheet, shoal.grade).fish_weight(survey.species[sheet.species]).to_int(:up)
  survey.add_basket(sheet, shoal.grade, Kilograms.units(grams.ceil_div(50) * 50), true)
  for weight in shoal.other_baskets { survey.add_basket(sheet, shoal.grade, weight, false) }
}

test "the example has no gaps, and one odd fish" {
  survey = example_survey()
  for fish in survey.log.all {
    expect survey.sample(fish.sheet, fish.grade).gap(survey.species[fish.sheet.species]) is none
  }

  expect survey.log.all.count(fish => fish.confirmed is not none) == 1
}
