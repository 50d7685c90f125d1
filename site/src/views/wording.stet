// The words and figures that several views share.
import ../rules/survey { SurveyRefusal }

pub table explain(refusal: SurveyRefusal) -> Str {
  :gone               => "That has been changed in another tab, so nothing was saved."
  :haul_number_taken  => "Another haul already has that number."
  :species_name_taken => "Another species already has that name."
  :in_use             => "That can't be removed, because it has baskets or fish."
}
