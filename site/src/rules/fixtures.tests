import ./basket { Basket, BasketId }
import ./fish { EarBone, Fish }
import ./haul { Haul }
import ./sheet { Grade, HaulId, Sheet, SpeciesId }
import ./species { Species, preset }
import ./survey { Survey }
import ./units { BasketWeight, Length, Measurement, Weight }

pub const first_sheet = Sheet { haul: HaulId(2), species: SpeciesId(1) }

// Its weights are easy to work out by hand: 10 g at 10 cm, 80 g at 20 cm and 270 g at 30 cm.
pub fn cubefish() -> Species { preset("Cubefish", :one_cm, 0.01, 3.0, 80) }

pub fn sized(length: Length, weight: Weight?) -> Measurement { Measurement { length, weight } }

pub fn a_fish(length: Length, grade: Grade = :unsorted) -> Fish {
  Fish { sheet: first_sheet, grade, measurement: sized(length, 250) }
}

pub fn unweighed_fish(length: Length, grade: Grade = :unsorted) -> Fish {
  Fish { sheet: first_sheet, grade, measurement: sized(length, none) }
}

pub fn a_basket(grade: Grade, weight: BasketWeight, is_sample: Bool = false) -> Basket {
  Basket { id: BasketId(1), sheet: first_sheet, grade, weight, is_sample }
}

// It has cubefish and haul 1, which make up `first_sheet`.
pub fn small_survey() -> Survey {
  var survey = Survey("Test cruise")
  _ = survey.save_species(none, cubefish())
  _ = survey.save_haul(none, Haul { number: 1, minutes: 30 })
  survey
}

// A tenth of its small fish are measured, and two thirds of its large ones. Both grades have a fish
// in the 30 cm class, which has its two ear bones.
pub fn sorted_survey() -> Survey {
  var survey = small_survey()
  survey.add_basket(first_sheet, :small, 0.445, true)
  survey.add_basket(first_sheet, :small, 4.005, false)
  survey.add_basket(first_sheet, :large, 0.9, true)
  survey.add_basket(first_sheet, :large, 0.45, false)
  survey.add_fish(entry(:small, sized(20, 80), :collected(11)))
  survey.add_fish(entry(:small, sized(20.9, 90), :missed))
  survey.add_fish(entry(:small, sized(30, 270), :collected(12)))
  survey.add_fish(entry(:large, sized(30.5, 300), :collected(13)))
  survey.add_fish(entry(:large, sized(39, 600), :collected(14)))
  survey
}

// To the sorted survey, this adds a heavy dab in haul 1, and a dab with no basket in haul 2.
pub fn mixed_survey() -> Survey {
  var survey = sorted_survey()
  dab = survey.save_species(none, Species { ..cubefish(), name: "Dab", class_width: :two_cm })
  in_first = Sheet { ..first_sheet, species: dab }
  in_second = Sheet { haul: survey.save_haul(none, Haul { number: 2 }), species: dab }
  survey.add_basket(in_first, :unsorted, 0.05, true)
  survey.add_basket(in_first, :unsorted, 0.15, false)
  survey.add_fish(Fish {
    ..entry(:unsorted, sized(15, 50), :due),
    sheet: in_first,
    confirmed: :too_heavy,
  })

  survey.add_fish(Fish { ..entry(:unsorted, sized(10, 10), :collected(7)), sheet: in_second })
  survey
}

fn entry(grade: Grade, measurement: Measurement, ear_bone: EarBone) -> Fish {
  Fish { sheet: first_sheet, grade, measurement, ear_bone }
}
