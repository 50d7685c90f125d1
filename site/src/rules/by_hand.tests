// A sheet's figures, worked out slowly from its fish and baskets. It calls none of the code that
// it's compared with, so that one slip can't change both.
import ./fish { Fish }
import ./sample { Estimated }
import ./sheet { Grade, Sheet }
import ./species { Species }
import ./survey { Survey }
import ./units { Centimeters, Kilograms }

// One grade's whole catch: its weights, and its fish that aren't struck out.
pub data GradeCatch { grade: Grade, caught: Kilograms, sampled: Kilograms, fish: List<Fish> }

// A length class, including both its ends.
pub data Span { from: Centimeters, to: Centimeters }

pub fn grades_on(survey: Survey, sheet: Sheet) -> List<GradeCatch> {
  var grades = Grade.all.map(grade => GradeCatch { grade, caught: 0, sampled: 0, fish: [] })
  for basket in survey.baskets.filter(it => it.sheet == sheet) {
    grades[Int(basket.grade)].caught += basket.weight
    if basket.is_sample { grades[Int(basket.grade)].sampled += basket.weight }
  }

  for fish in survey.log.all {
    if fish.sheet == sheet and not fish.is_struck { grades[Int(fish.grade)].fish.push(fish) }
  }

  grades.filter(graded => graded.caught > 0 or graded.fish.size > 0)
}

// Returns the classes in which a fish was measured, from the shortest.
pub fn spans_on(survey: Survey, sheet: Sheet) -> List<Span> {
  width: Centimeters = match survey.species[sheet.species].class_width {
    :half_cm => 0.5
    :one_cm => 1
    :two_cm => 2
    :five_cm => 5
  }

  grades = grades_on(survey, sheet)
  spans = List.filled_by(2000, at => Span { from: width * at, to: width * (at + 1) - 0.1 })
  spans.filter(span => grades.any(graded => graded.count_in(span) > 0))
}

pub fn GradeCatch.count_in(self, span: Span) -> Int {
  @fish.count(it => span.from <= it.measurement.length <= span.to)
}

pub fn GradeCatch.raise(self, count: Int) -> Estimated? {
  if @sampled == 0 { return none }
  Estimated.from_ratio(count * @caught.units, @sampled.units, :half_up)
}

pub fn is_unfinished(grades: [GradeCatch]) -> Bool {
  grades.any(graded => graded.sampled == 0 or graded.fish.is_empty())
}

// Whether its fish and the baskets that they came from differ by more than a tenth of those baskets
// and a tenth of what's guessed for the unweighed fish.
pub fn GradeCatch.is_unbalanced(self, species: Species) -> Bool {
  var weighed = 0.0, guessed = 0.0
  for fish in @fish {
    if fish.measurement.weight is some(weight) {
      weighed += F64(weight.units)
    } else {
      guessed += (
        10.0 * species.coefficient * F64(fish.measurement.length).pow(species.exponent)
      ).round()
    }
  }

  baskets = F64(10 * @sampled.units)
  @fish.size > 0 and @sampled > 0 and 10.0 * (weighed + guessed - baskets).abs() > baskets + guessed
}

pub fn weight_of(fish: Fish, blank: Str) -> Text {
  if fish.measurement.weight is some(weight) { "{weight}" } else { Text(blank) }
}

pub fn envelope_of(fish: Fish) -> Text {
  if fish.ear_bone is :collected(number) { "{number}" } else { "" }
}

pub fn notes_on(fish: Fish) -> Text {
  notes = [
    (fish.confirmed == :too_heavy, "confirmed heavy"),
    (fish.confirmed == :too_light, "confirmed light"),
    (fish.confirmed == :too_long, "confirmed long"),
    (fish.confirmed == :too_short, "confirmed short"),
    (fish.ear_bone == :due and not fish.is_struck, "ear bone due"),
    (fish.ear_bone == :missed, "ear bone missed"),
    (fish.ear_bone == :moved, "envelope moved"),
    (fish.is_struck, "struck out"),
  ]
  notes.filter(note => note.0).map(note => note.1).join(", ")
}
