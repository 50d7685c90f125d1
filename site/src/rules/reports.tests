import ./by_hand { envelope_of, grades_on, is_unfinished, notes_on, spans_on, weight_of }
import ./fixtures { mixed_survey }
import ./varied { all_sheets, varied_survey }

// Returns the lines below the headings, without their quotes.
fn rows_of(report: Report, survey: Survey) -> List<Text> {
  report.to_csv(survey).lines()[1..].map(line => line.replace(`"`, ""))
}

fn place_of(sheet: Sheet, survey: Survey) -> Text {
  "{survey.hauls[sheet.haul].number},{survey.species[sheet.species].name}"
}

fn answer(is_so: Bool) -> Str {
  if is_so { "yes" } else { "no" }
}

fn numbers_by_hand(survey: Survey, sheet: Sheet) -> List<Text> {
  grades = grades_on(survey, sheet)
  var rows = List<Text>()
  for span in spans_on(survey, sheet) {
    for graded in grades.filter(it => it.count_in(span) > 0) {
      count = graded.count_in(span)
      class = "{place_of(sheet, survey)},{graded.grade.name},{span.from},{span.to}"
      raised = graded.raise(count).map(it => "{it}") else ""
      warnings = "{answer(is_unfinished(grades))},{answer(graded.is_unbalanced(survey.species[sheet.species]))}"
      rows.push("{class},{count},{graded.caught},{graded.sampled},{raised},{warnings}")
    }
  }

  for graded in grades.filter(it => it.fish.is_empty()) {
    rows.push(
      "{place_of(sheet, survey)},{graded.grade.name},,,0,{graded.caught},{graded.sampled},,yes,no"
    )
  }

  rows
}

test "any survey's numbers at length are those worked out by hand" (seed: Int) {
  survey = varied_survey(seed)
  expect rows_of(:numbers, survey)
    == all_sheets(survey).flat_map(sheet => numbers_by_hand(survey, sheet))
}

test "nothing that was weighed is missing from the numbers" (seed: Int) {
  survey = varied_survey(seed)
  rows = rows_of(:numbers, survey)
  for basket in survey.baskets {
    expect rows.any(row => row.starts_with("{place_of(basket.sheet, survey)},{basket.grade.name},"))
  }
}

test "every fish is written as it was entered" (seed: Int) {
  survey = varied_survey(seed)
  rows = rows_of(:fish, survey)
  expect rows.size == survey.log.all.size
  for at, fish in survey.log.all {
    entry = "{fish.grade.name},{at + 1},{fish.measurement.length},{weight_of(fish, "")}"
    outcome = "{envelope_of(fish)},{answer(fish.is_struck)},{notes_on(fish)}"
    expect rows[at] == "{place_of(fish.sheet, survey)},{entry},{outcome}"
  }
}

test "every basket is written as it was weighed" (seed: Int) {
  survey = varied_survey(seed)
  expect rows_of(:baskets, survey) == survey.baskets.map(
    it => "{place_of(it.sheet, survey)},{it.grade.name},{it.weight},{answer(it.is_sample)}"
  )
}

// The page wrote this backup and these files before a fish could go unweighed.
const old_backup: List<Text> = [
  `{"name":"Test cruise","species":[`,
  `[1,{"name":"Cubefish","class_width":"one_cm","target":2,"target_scope":"haul","coefficient":0.01,"exponent":3,"tolerance":30,"longest":80.0}],`,
  `[7,{"name":"Dab","class_width":"two_cm","target":2,"target_scope":"haul","coefficient":0.01,"exponent":3,"tolerance":30,"longest":80.0}]],`,
  `"hauls":[[2,{"number":1,"station":"","minutes":30,"gear":"","notes":""}],[8,{"number":2,"station":"","gear":"","notes":""}]],"baskets":[`,
  `{"id":3,"sheet":{"haul":2,"species":1},"grade":"small","weight":0.445,"is_sample":true},`,
  `{"id":4,"sheet":{"haul":2,"species":1},"grade":"small","weight":4.005,"is_sample":false},`,
  `{"id":5,"sheet":{"haul":2,"species":1},"grade":"large","weight":0.900,"is_sample":true},`,
  `{"id":6,"sheet":{"haul":2,"species":1},"grade":"large","weight":0.450,"is_sample":false},`,
  `{"id":9,"sheet":{"haul":2,"species":7},"grade":"unsorted","weight":0.050,"is_sample":true},`,
  `{"id":10,"sheet":{"haul":2,"species":7},"grade":"unsorted","weight":0.150,"is_sample":false}],"log":[`,
  `{"sheet":{"haul":2,"species":1},"grade":"small","measurement":{"length":20.0,"weight":80.0},"ear_bone":{"collected":11},"is_struck":false},`,
  `{"sheet":{"haul":2,"species":1},"grade":"small","measurement":{"length":20.9,"weight":90.0},"ear_bone":"missed","is_struck":false},`,
  `{"sheet":{"haul":2,"species":1},"grade":"small","measurement":{"length":30.0,"weight":270.0},"ear_bone":{"collected":12},"is_struck":false},`,
  `{"sheet":{"haul":2,"species":1},"grade":"large","measurement":{"length":30.5,"weight":300.0},"ear_bone":{"collected":13},"is_struck":false},`,
  `{"sheet":{"haul":2,"species":1},"grade":"large","measurement":{"length":39.0,"weight":600.0},"ear_bone":{"collected":14},"is_struck":false},`,
  `{"sheet":{"haul":2,"species":7},"grade":"unsorted","measurement":{"length":15.0,"weight":50.0},"confirmed":"too_heavy","ear_bone":"due","is_struck":false},`,
  `{"sheet":{"haul":8,"species":7},"grade":"unsorted","measurement":{"length":10.0,"weight":10.0},"ear_bone":{"collected":7},"is_struck":false}],"last_id":10}`,
]

test "a backup from before lengths only has every fish weighed, and gives the files that it did" {
  survey = Survey.from_backup(old_backup.join("")) else panic("it was turned away")
  expect survey == mixed_survey()
  expect survey.species.values()
    .all(it => it.weighing == :every_fish and it.shortest_unweighed == 5)
  expect Report.all.flat_map(report => rows_of(report, survey)) == [
    "1,Cubefish,small,20.0,20.9,2,4.450,0.445,20.0,no,no",
    "1,Cubefish,small,30.0,30.9,1,4.450,0.445,10.0,no,no",
    "1,Cubefish,large,30.0,30.9,1,1.350,0.900,1.5,no,no",
    "1,Cubefish,large,39.0,39.9,1,1.350,0.900,1.5,no,no",
    "1,Dab,unsorted,14.0,15.9,1,0.200,0.050,4.0,no,no",
    "2,Dab,unsorted,10.0,11.9,1,0.000,0.000,,yes,no",
    "1,Cubefish,small,1,20.0,80.0,11,no,",
    "1,Cubefish,small,2,20.9,90.0,,no,ear bone missed",
    "1,Cubefish,small,3,30.0,270.0,12,no,",
    "1,Cubefish,large,4,30.5,300.0,13,no,",
    "1,Cubefish,large,5,39.0,600.0,14,no,",
    "1,Dab,unsorted,6,15.0,50.0,,no,confirmed heavy, ear bone due",
    "2,Dab,unsorted,7,10.0,10.0,7,no,",
    "1,Cubefish,small,0.445,yes",
    "1,Cubefish,small,4.005,no",
    "1,Cubefish,large,0.900,yes",
    "1,Cubefish,large,0.450,no",
    "1,Dab,unsorted,0.050,yes",
    "1,Dab,unsorted,0.150,no",
    "1,,,,30,,,,,",
    "2,,,,,,,,,",
  ]
}
