import ../rules/pile { Count }
import ../rules/plausibility { Doubt, Slip, doubt_about_weight, expected_range, likely_slip }
import ../rules/species { Species }
import ../rules/units { Measurement }
import ./question { Question }
import ./wording { centimeters, grams }

// Asks whether a doubtful measurement is right, for this many fish.
pub view Query(
  doubt: Doubt,
  measurement: Measurement,
  species: Species,
  count: Count = 1,
  on.answer: Bool,
) {
  weight_doubt = doubt_about_weight(measurement, species)
  for_pile = if count > 1 { ", for a pile of {count} fish" } else { "" }

  <Question
    class="tone-query"
    title="{headline(doubt, weight_doubt, measurement)}{for_pile}"
    yes="Confirm as entered"
    no="Measure again"
    on.answer={on.answer(value)}
  >
    <p>
      if doubt == :too_long {
        "{species.name} seldom grow past {centimeters(species.longest)}. "
      }
      if doubt == :too_short {
        "{species.name} under {centimeters(species.shortest_unweighed)} are queried if they have no weight. "
      }
      if weight_doubt is not none { "{usual_weights(measurement, species)} " }
      if likely_slip(measurement, species) is some(slip) { "{hint(slip)} " }
      <strong>"Is the entry right?"</strong>
    </p>
  </Question>
}

fn headline(doubt: Doubt, weight_doubt: Doubt?, measurement: Measurement) -> Text {
  length = centimeters(measurement.length)
  weight = measurement.weight.map(it => grams(it)) else return "{length} is unusually {doubt.label}"
  if doubt != :too_long { return "{weight} is {doubt.label} for {length}" }
  also = weight_doubt else return "{length} is unusually long"
  "{length} is unusually long, and {weight} is {also.label} for it"
}

fn usual_weights(measurement: Measurement, species: Species) -> Text {
  range = expected_range(species, measurement.length)
  "{species.name} of this length usually weigh {grams(range.lightest)} to {grams(range.heaviest)}."
}

// A hint isn't put as a question, since Y would then seem to accept it.
fn hint(slip: Slip) -> Text {
  match slip {
    :swapped => "The length and weight may be swapped."
    :weight_was(weight) => "It may be a slip for {grams(weight)}."
    :length_was(length) => "It may be a slip for {centimeters(length)}."
  }
}
