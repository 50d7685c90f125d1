import ../rules/plausibility { Doubt, Slip, expected_range, likely_slip }
import ../rules/species { Species }
import ../rules/units { Measurement }
import ./question { Question }
import ./wording { centimeters, grams }

// Asks whether a doubtful measurement is right.
pub view Query(doubt: Doubt, measurement: Measurement, species: Species, on.answer: Bool) {
  <Question
    class="tone-query"
    title={headline(doubt, measurement)}
    yes="Confirm as entered"
    no="Measure again"
    on.answer={on.answer(value)}
  >
    <p>
      {reason(doubt, measurement, species)}
      if likely_slip(measurement, species) is some(slip) { " {hint(slip)}" }
      " " <strong>"Is the entry right?"</strong>
    </p>
  </Question>
}

fn headline(doubt: Doubt, measurement: Measurement) -> Text {
  length = centimeters(measurement.length)
  match doubt {
    :too_heavy | :too_light => "{grams(measurement.weight)} is {doubt.label} for {length}"
    :too_long => "{length} is unusually long"
  }
}

fn reason(doubt: Doubt, measurement: Measurement, species: Species) -> Text {
  if doubt == :too_long {
    return "{species.name} seldom grow past {centimeters(species.longest)}."
  }

  range = expected_range(species, measurement.length)
  "{species.name} of this length usually weigh {grams(range.lightest)} to {grams(range.heaviest)}."
}

// A hint isn't put as a question, since Y would then seem to accept it.
fn hint(slip: Slip) -> Text {
  match slip {
    :swapped => "The length and weight may be swapped."
    :weight_was(weight) => "It may be a slip for {grams(weight)}."
    :length_was(length) => "It may be a slip for {centimeters(length)}."
  }
}
