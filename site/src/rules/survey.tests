import json
import ./fish { EarBone }
import ./fixtures { a_fish, cubefish, first_sheet, small_survey, sorted_survey }
import ./plausibility { Doubt }
import ./varied { varied_survey }

test "two hauls can't have one number, but a haul can keep its own" {
  var survey = small_survey()
  expect survey.save_haul(none, Haul { number: 1 }) fails :haul_number_taken
  _ = survey.save_haul(first_sheet.haul, Haul { number: 1, station: "A4" })
  expect survey.hauls.values() == [Haul { number: 1, station: "A4" }]
}

test "two species can't have one name, however it's spelled" {
  var survey = small_survey()
  expect survey.save_species(none, Species {
    ..cubefish(),
    name: " CUBEFISH",
  }) fails :species_name_taken
}

test "a haul or a species can only be removed while nothing is recorded for it" {
  var survey = small_survey()
  survey.add_basket(first_sheet, :small, 5, true)
  expect survey.remove_haul(first_sheet.haul) fails :in_use
  expect survey.remove_species(first_sheet.species) fails :in_use
  survey.remove_basket(survey.baskets[0].id)
  survey.remove_haul(first_sheet.haul)
  expect survey.add_fish(a_fish(30)) fails SurveyRefusal.gone
  expect survey.save_haul(first_sheet.haul, Haul { number: 1 }) fails :gone
}

test "a struck fish keeps its haul from being removed" {
  var survey = small_survey()
  survey.add_fish(Fish { ..a_fish(30), is_struck: true })
  expect survey.remove_haul(first_sheet.haul) fails :in_use
}

test "a confirmed odd fish is scaled like any other, whatever became of its ear bone" {
  var survey = sorted_survey()
  survey.add_fish(Fish {
    ..a_fish(25, grade: :small),
    confirmed: each(Doubt.too_heavy, :too_light, :too_long),
    ear_bone: each(EarBone.not_needed, :due, :collected(20), :missed),
  })

  // The five others stand for 33, and a small fish stands for 10.
  expect survey.estimate_for(first_sheet).total() == 43
}

test "no survey's own backup is turned away" (seed: Int) {
  survey = varied_survey(seed)
  expect Survey.from_backup(json.encode(survey)) == survey
}

test "nor is that of a voyage that fills the browser" {
  var survey = small_survey()
  for _ in 0..40_000 { survey.add_fish(a_fish(30)) }
  expect Survey.from_backup(json.encode(survey)) == survey
}

test "a survey that was saved before envelopes could be moved still opens" {
  fish = `{"sheet":{"haul":2,"species":1},"grade":"unsorted","measurement":{"length":30.0,"weight":250.0},"ear_bone":EAR_BONE,"is_struck":false}`
  ear_bones = [`"not_needed"`, `"due"`, `{"collected":7}`, `"missed"`]
  saved = `{"name":"Test cruise","species":[[1,{"name":"Cubefish","class_width":"one_cm","target":2,"target_scope":"haul","coefficient":0.01,"exponent":3,"tolerance":30,"longest":80.0}]],"hauls":[[2,{"number":1,"station":"","minutes":30,"gear":"","notes":""}]],"baskets":[],"log":[LOG],"last_id":2}`.replace(
    "LOG",
    ear_bones.map(it => fish.replace("EAR_BONE", it)).join(","),
  )

  var survey = small_survey()
  for ear_bone in [EarBone.not_needed, :due, :collected(7), :missed] {
    survey.add_fish(Fish { ..a_fish(30), ear_bone })
  }

  expect Survey.from_backup(saved) == survey
}

test "a weighed fish takes no more room than it did, so a full browser can still save" {
  var survey = small_survey()
  survey.add_fish(a_fish(30))
  expect json.encode(survey).contains(
    `[{"sheet":{"haul":2,"species":1},"grade":"unsorted","measurement":{"length":30.0,"weight":250.0},"ear_bone":"not_needed","is_struck":false}]`
  )
}
