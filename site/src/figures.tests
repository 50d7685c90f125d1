// No claim says what a view draws, so these read random surveys back from the screen.
import test_tabs { BrowserTab, css }
import ./deck { asked, open_sheet, open_survey, rows_of }
import ./rules/by_hand {
  GradeCatch, Span, envelope_of, grades_on, is_unfinished, notes_on, spans_on, weight_of,
}
import ./rules/sample { Estimated }
import ./rules/sheet { Sheet }
import ./rules/species { Species }
import ./rules/survey { Survey }
import ./rules/varied { all_sheets, varied_survey }

with test_tabs

// Each takes a second or two in each test.
const survey_count = 10

fn total_of(grades: [GradeCatch]) -> Estimated {
  grades.sum(graded => graded.raise(graded.fish.size) else 0)
}

fn mean_length_of(grades: [GradeCatch]) -> F64 {
  scaled = grades.filter(graded => graded.sampled > 0)
  fish = scaled.flat_map(
    graded => graded.fish.map(
      it => (F64(it.measurement.length), F64(graded.caught) / F64(graded.sampled))
    )
  )
  fish.sum(((length, times)) => length * times) / fish.sum(((_, times)) => times)
}

fn class_row(span: Span, grades: [GradeCatch]) -> Text {
  shares = grades.map(graded => graded.raise(graded.count_in(span)) else 0)
  var figures: List<Estimated> = if grades.size > 1 { copy shares } else { [] }
  figures.push(shares.sum())
  cells = figures.map(it => if it == 0 { Text("–") } else { "{it}" })
  "{span.from}–{span.to} | {grades.sum(graded => graded.count_in(span))} | {cells.join(" | ")}"
}

fn status_of(grades: [GradeCatch], species: Species) -> Str {
  if is_unfinished(grades) { return "Unfinished" }
  if grades.any(graded => graded.fish.any(it => it.ear_bone == :due)) { return "Ear bone due" }
  if grades.any(graded => graded.is_unbalanced(species)) {
    "Check weights"
  } else {
    "Weights agree"
  }
}

// Whether a figure such as "1,204.5 cm" is this value, to the nearest step.
fn is_rounded(shown: Str, value: F64, step: F64) -> Bool {
  number = shown.cut(' ').0.replace(",", "").to_float() else return false
  (number - value).abs() <= step * 0.500001
}

test "each sheet's estimate is the one worked out by hand" {
  survey = varied_survey(each(0..survey_count))
  tab = open_survey(survey: survey)
  tab.click("Scale up")
  for sheet in all_sheets(survey) {
    open_sheet(tab, survey, sheet)
    grades = grades_on(survey, sheet)
    expect rows_of(tab, ".class-table") == spans_on(survey, sheet).map(it => class_row(it, grades))
    if grades.is_empty() { continue }

    (total, caught) = (total_of(grades), F64(grades.sum(graded => graded.caught)))
    figures = tab.texts(css(".stats dd"))
    expect is_rounded(figures[0], F64(total), 1.0) and is_rounded(figures[1], caught, 0.001)
    expect if total == 0 {
      figures.size == 2
    } else {
      is_rounded(figures[2], mean_length_of(grades), 0.1)
    }

    expect tab.is_visible("Fish, so far") == is_unfinished(grades)
    expect tab.texts(css(".sum strong"))
      == grades.filter_map(it => it.raise(it.fish.size)).map(it => "{it}")

    species = survey.species[sheet.species]
    summary = "{species.name} | {caught} kg | {grades.sum(it => it.fish.size)} | {total}"
    expect rows_of(tab, ".catch-table").has("{summary} | {status_of(grades, species)}")
  }
}

fn ear_bones_in(span: Span, survey: Survey, sheet: Sheet) -> Int {
  is_shared = survey.species[sheet.species].target_scope == :survey
  sheets =
    all_sheets(survey).filter(it => it == sheet or (is_shared and it.species == sheet.species))
  fish = sheets.flat_map(it => grades_on(survey, it)).flat_map(graded => graded.fish)
  fish.count(it => envelope_of(it) != "" and span.from <= it.measurement.length <= span.to)
}

// The latest fish that's waiting is asked about, for its weight first if that's still to come. Its
// ear bone is wanted only while its class is short.
fn questions_on(survey: Survey, sheet: Sheet) -> List<Text> {
  fish = survey.log.all.last_where(
    it => it.sheet == sheet and it.ear_bone == :due and not it.is_struck
  ) else return []
  if fish.measurement.weight is none and fish.excuse is none { return ["Weigh this fish"] }
  spans_on(survey, sheet)
    .filter(span => span.from <= fish.measurement.length <= span.to)
    .map(span => if ear_bones_in(span, survey, sheet) < 2 {
      Text("Collect an ear bone")
    } else {
      Text("This ear bone is no longer needed")
    })
}

test "each sheet's tally, chart and request are for just the fish that count" {
  survey = varied_survey(each(0..survey_count))
  tab = open_survey(survey: survey)
  for sheet in all_sheets(survey) {
    open_sheet(tab, survey, sheet)
    grades = grades_on(survey, sheet)
    for span in spans_on(survey, sheet) {
      tip = "{span.from}–{span.to} cm: {ear_bones_in(span, survey, sheet)} of 2 ear bones"
      expect tab.texts(css(".tally li[data-tip='{tip}'] small"))
        == ["{grades.sum(it => it.count_in(span))} fish"]
    }

    fish = grades.flat_map(graded => graded.fish).filter(it => it.measurement.weight is not none)
    expect tab.count(css(".dot")) == fish.size
    expect tab.count(css(".dot.odd")) == fish.count(it => it.confirmed is not none)
    expect asked(tab) == questions_on(survey, sheet)
  }
}

test "every fish is in its sheet's record as it was entered, and every envelope is listed" {
  survey = varied_survey(each(0..survey_count))
  var records = Map<Sheet, List<Text>>(), envelopes = List<Text>()
  for at, fish in survey.log.all {
    size = "{fish.measurement.length} | {weight_of(fish, "–")}"
    (envelope, notes) = (envelope_of(fish), notes_on(fish))
    records.get_or_insert(fish.sheet, [])
      .insert(0, "{at + 1} | {fish.grade.label} | {size} | {envelope} | {notes} | ")
    place = "{survey.hauls[fish.sheet.haul].number} | {survey.species[fish.sheet.species].name}"
    if envelope != "" {
      envelopes.push("{envelope} | {place} | {at + 1} | {size} | {notes} | ")
    }
  }

  tab = open_survey(survey: survey)
  for sheet, rows in records {
    open_sheet(tab, survey, sheet)
    expect rows_of(tab, ".fish-table") == rows
  }

  tab.click("Envelopes")
  expect rows_of(tab, ".fish-table") == envelopes
}
