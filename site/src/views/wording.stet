// The words and figures that several views share.
import locale
import ../rules/sample { Estimated, Sample }
import ../rules/species { Species }
import ../rules/survey { SurveyRefusal }
import ../rules/units { Centimeters, Grams, Kilograms, Measurement }

pub table explain(refusal: SurveyRefusal) -> Str {
  :gone               => "That has been changed in another tab, so nothing was saved."
  :haul_number_taken  => "Another haul already has that number."
  :species_name_taken => "Another species already has that name."
  :in_use             => "That can't be removed, because it has baskets or fish."
}

pub fn centimeters(length: Centimeters) -> Text { "{locale.number(F64(length))} cm" }

pub fn grams(weight: Grams) -> Text { "{locale.number(F64(weight))} g" }

// Gives "30 cm and 250 g", or just the length of a fish that has no weight.
pub fn size_of(measurement: Measurement) -> Text {
  weight = measurement.weight else return centimeters(measurement.length)
  "{centimeters(measurement.length)} and {grams(weight)}"
}

pub fn kilograms(weight: Kilograms) -> Text { "{locale.number(F64(weight))} kg" }

pub fn times(factor: F64) -> Text { "×{locale.number(factor, decimals: 2)}" }

// What a sample's fish weigh. Follow it with `unweighed_note`.
pub fn fish_weight(sample: Sample, species: Species) -> Text {
  about = if sample.unweighed_count() > 0 { "about " } else { "" }
  "{about}{locale.number(F64(sample.fish_weight(species)) / 1000.0)} kg"
}

pub fn unweighed_note(sample: Sample) -> Text {
  if sample.unweighed_count() > 0 { ", with {sample.unweighed_count()} unweighed" } else { "" }
}

pub fn tenths(estimated: Estimated) -> Text { locale.number(F64(estimated), decimals: 1) }

pub fn whole(number: F64) -> Text { locale.number(number, decimals: 0) }
