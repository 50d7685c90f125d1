import ./by_hand { envelope_of, is_unfinished, notes_on, piles_on, spans_on, weight_of }
import ./varied { all_sheets, varied_survey }

// Returns the lines below the headings, without their quotes.
fn rows_of(report: Report, survey: Survey) -> List<Text> {
  report.to_csv(survey).lines()[1..].map(line => line.replace(`"`, ""))
}

fn place_of(sheet: Sheet, survey: Survey) -> Text {
  "{survey.hauls[sheet.haul].number},{survey.species[sheet.species].name}"
}

fn answer(is_so: Bool) -> Str {
  if is_so { "yes" } else { "no" }
}

fn numbers_by_hand(survey: Survey, sheet: Sheet) -> List<Text> {
  piles = piles_on(survey, sheet)
  var rows = List<Text>()
  for span in spans_on(survey, sheet) {
    for pile in piles.filter(it => it.count_in(span) > 0) {
      count = pile.count_in(span)
      class = "{place_of(sheet, survey)},{pile.grade.name},{span.from},{span.to}"
      raised = pile.raise(count).map(it => "{it}") else ""
      warnings =
        "{answer(is_unfinished(piles))},{answer(pile.is_unbalanced(survey.species[sheet.species]))}"
      rows.push("{class},{count},{pile.caught},{pile.sampled},{raised},{warnings}")
    }
  }

  for pile in piles.filter(it => it.fish.is_empty()) {
    rows.push(
      "{place_of(sheet, survey)},{pile.grade.name},,,0,{pile.caught},{pile.sampled},,yes,no"
    )
  }

  rows
}

test "any survey's numbers at length are those worked out by hand" (seed: Int) {
  survey = varied_survey(seed)
  expect rows_of(:numbers, survey)
    == all_sheets(survey).flat_map(sheet => numbers_by_hand(survey, sheet))
}

test "nothing that was weighed is missing from the numbers" (seed: Int) {
  survey = varied_survey(seed)
  rows = rows_of(:numbers, survey)
  for basket in survey.baskets {
    expect rows.any(row => row.starts_with("{place_of(basket.sheet, survey)},{basket.grade.name},"))
  }
}

test "every fish is written as it was entered" (seed: Int) {
  survey = varied_survey(seed)
  rows = rows_of(:fish, survey)
  expect rows.size == survey.log.all.size
  for at, fish in survey.log.all {
    entry = "{fish.grade.name},{at + 1},{fish.measurement.length},{weight_of(fish, "")}"
    outcome = "{envelope_of(fish)},{answer(fish.is_struck)},{notes_on(fish)}"
    expect rows[at] == "{place_of(fish.sheet, survey)},{entry},{outcome}"
  }
}

test "every basket is written as it was weighed" (seed: Int) {
  survey = varied_survey(seed)
  expect rows_of(:baskets, survey) == survey.baskets.map(
    it => "{place_of(it.sheet, survey)},{it.grade.name},{it.weight},{answer(it.is_sample)}"
  )
}
