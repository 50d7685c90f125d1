// Random surveys, in which a fish may be unweighed, odd, struck out and in an envelope in any
// combination.
import random { Rng }
import ./fish { EarBone, Envelope, Fish }
import ./fixtures { cubefish, sized }
import ./haul { Haul }
import ./length_class { ClassWidth }
import ./plausibility { Doubt }
import ./sheet { Grade, Sheet }
import ./species { Species, TargetScope, Weighing }
import ./survey { Survey }
import ./units { Centimeters, Grams, Kilograms, Measurement }

// It has two hauls and two species. Some of their grades get no sample basket, or no fish.
pub fn varied_survey(seed: Int) -> Survey {
  var rng = random.new(seed), survey = Survey("Varied")
  for name in ["Cubefish", "Dab"] {
    class_width = pick(edit rng, ClassWidth.all)
    target_scope = pick(edit rng, TargetScope.all)
    weighing = pick(edit rng, Weighing.all)
    _ = survey.save_species(none, Species {
      ..cubefish(),
      name,
      class_width,
      target_scope,
      weighing,
    })
  }

  for number in [8, 5] { _ = survey.save_haul(none, Haul { number }) }

  sheets = all_sheets(survey)
  for _ in 0..24 {
    (sheet, grade) = (pick(edit rng, sheets), pick(edit rng, Grade.all))
    survey.add_basket(sheet, grade, Kilograms.units(300 + rng.below(1500)), rng.chance(0.6))
  }

  for envelope in 101..133 {
    sheet = pick(edit rng, sheets)
    survey.add_fish(varied_fish(edit rng, sheet, envelope))
  }

  survey
}

fn varied_fish(edit rng: Rng, sheet: Sheet, envelope: Envelope) -> Fish {
  var measurement = varied_measurement(edit rng)
  if rng.chance(0.3) { measurement.weight = none }
  Fish {
    sheet,
    grade: pick(edit rng, Grade.all),
    measurement,
    confirmed: if rng.chance(0.5) { pick(edit rng, Doubt.all) } else { none },
    ear_bone: pick(edit rng, [
      EarBone.not_needed,
      :due,
      :collected(envelope),
      :missed,
      :moved,
      :in_line,
    ]),
    is_struck: rng.chance(0.25),
    excuse: if rng.chance(0.2) { :cannot_weigh } else { none },
  }
}

// The lengths are close together, so that fish of different grades often share a class.
pub fn varied_measurement(edit rng: Rng) -> Measurement {
  sized(Centimeters.units(285 + rng.below(30)), Grams.units(1000 + rng.below(3500)))
}

pub fn all_sheets(survey: Survey) -> List<Sheet> {
  survey.hauls.keys()
    .flat_map(haul => survey.species.keys().map(species => Sheet { haul, species }))
}

pub fn pick<T: Copy>(edit rng: Rng, choices: [T]) -> T {
  rng.choice(choices) else panic("there's nothing to pick")
}
