// The words and figures that several views share.
import locale
import ../rules/sample { Estimated }
import ../rules/survey { SurveyRefusal }
import ../rules/units { Centimeters, Grams, Kilograms }

pub table explain(refusal: SurveyRefusal) -> Str {
  :gone               => "That has been changed in another tab, so nothing was saved."
  :haul_number_taken  => "Another haul already has that number."
  :species_name_taken => "Another species already has that name."
  :in_use             => "That can't be removed, because it has baskets or fish."
}

pub fn centimeters(length: Centimeters) -> Text { "{locale.number(F64(length))} cm" }

pub fn grams(weight: Grams) -> Text { "{locale.number(F64(weight))} g" }

pub fn kilograms(weight: Kilograms) -> Text { "{locale.number(F64(weight))} kg" }

pub fn times(factor: F64) -> Text { "×{locale.number(factor, decimals: 2)}" }

pub fn in_kilograms(weight: Grams) -> Text { "{locale.number(F64(weight) / 1000.0)} kg" }

pub fn tenths(estimated: Estimated) -> Text { locale.number(F64(estimated), decimals: 1) }

pub fn whole(number: F64) -> Text { locale.number(number, decimals: 0) }
