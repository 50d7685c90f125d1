import ./fixtures { cubefish, first_sheet, sized, small_survey }
import ./haul { Haul }
import ./species { Weighing }
import ./units { Length, Weight }

fn reading(length: Length, weight: Weight?, is_confirmed: Bool = false) -> Reading {
  Reading { grade: :unsorted, measurement: sized(length, weight), is_confirmed }
}

// Records a fish of about 30 cm, and collects its ear bone if that's asked for.
fn is_asked(edit survey: Survey, length: Length, sheet: Sheet = first_sheet) -> Bool {
  record(edit survey, sheet, reading(length, 280))
  position = awaiting_ear_bone(survey, sheet) else return false
  envelope = survey.log.next_envelope()
  answer_ear_bone(edit survey, position, envelope)
  true
}

test "ear bones are asked for until a class has its target" {
  var survey = small_survey()
  expect is_asked(edit survey, 30) and is_asked(edit survey, 30.9)
  expect not is_asked(edit survey, 30.5)
  expect is_asked(edit survey, 29.9) and is_asked(edit survey, 31)
}

test "an ear bone that's missed or struck out leaves its class short" {
  var survey = small_survey()
  record(edit survey, first_sheet, reading(30, 280))
  answer_ear_bone(edit survey, 0, none)
  expect is_asked(edit survey, 30) and is_asked(edit survey, 30)
  set_struck(edit survey, 1, true)
  expect is_asked(edit survey, 30) and not is_asked(edit survey, 30)
}

test "a target starts over in each haul, unless it's for the whole survey" {
  var survey = small_survey()
  second = Sheet { ..first_sheet, haul: survey.save_haul(none, Haul { number: 2 }) }
  expect is_asked(edit survey, 30) and is_asked(edit survey, 30)
  expect is_asked(edit survey, 30, sheet: second)
  _ = survey.save_species(first_sheet.species, Species { ..cubefish(), target_scope: :survey })
  expect not is_asked(edit survey, 30, sheet: second)
}

test "a second answer doesn't replace the first" {
  var survey = small_survey()
  expect is_asked(edit survey, 30)
  expect answer_ear_bone(edit survey, 0, none) fails SurveyRefusal.gone
}

test "an odd fish is recorded only once it's confirmed, and keeps its flag if the protocol changes" {
  var survey = small_survey()
  expect record(edit survey, first_sheet, reading(30, 400)) fails Queried { doubt: :too_heavy }
  record(edit survey, first_sheet, reading(30, 400, is_confirmed: true))
  _ = survey.save_species(first_sheet.species, Species { ..cubefish(), tolerance: 90 })
  correct(edit survey, 0, reading(30, 400), 12)
  expect survey.log.all.map(it => (it.measurement, it.confirmed, it.envelope()))
    == [(sized(30, 400), :too_heavy, 12)]
  expect correct(edit survey, 0, reading(30, 270), 12) fails :measurement_confirmed
}

test "a correction is queried too, and asks for an ear bone if its new class is short" {
  var survey = small_survey()
  for _ in 0..3 { _ = is_asked(edit survey, 30) }
  expect correct(edit survey, 2, reading(40, 280), none) fails Queried { doubt: :too_light }
  correct(edit survey, 2, reading(30.5, 280), none)
  expect awaiting_ear_bone(survey, first_sheet) is none
  correct(edit survey, 2, reading(31, 280), none)
  expect awaiting_ear_bone(survey, first_sheet) == 2
}

test "a corrected fish takes its ear bone to its new class" {
  var survey = small_survey()
  for _ in 0..2 { _ = is_asked(edit survey, 30) }
  correct(edit survey, 0, reading(31, 280), 1)
  expect is_asked(edit survey, 30)
  expect is_asked(edit survey, 31) and not is_asked(edit survey, 31)
}

test "a confirmed odd fish that's struck out still keeps its envelope from the next fish" {
  var survey = small_survey()
  record(edit survey, first_sheet, reading(30, 400, is_confirmed: true))
  answer_ear_bone(edit survey, 0, 7)
  set_struck(edit survey, 0, true)
  record(edit survey, first_sheet, reading(30, 280))
  expect answer_ear_bone(edit survey, 1, 7) fails :envelope_taken(7, 0)
}

test "a large fish whose ear bone is missed stays large" {
  var survey = small_survey()
  record(edit survey, first_sheet, Reading { ..reading(30, 280), grade: :large })
  answer_ear_bone(edit survey, 0, none)
  expect survey.log.all.map(it => (it.grade, it.ear_bone)) == [(:large, :missed)]
}

// Fish 1 is confirmed heavy, in envelope 7 and struck out, and fish 2 is waiting for its envelope.
fn reentered() -> Survey {
  var survey = small_survey()
  record(edit survey, first_sheet, reading(30, 400, is_confirmed: true))
  answer_ear_bone(edit survey, 0, 7)
  set_struck(edit survey, 0, true)
  record(edit survey, first_sheet, reading(35, 400))
  survey
}

fn ear_bones(survey: Survey) -> List<EarBone> { survey.log.all.map(it => it.ear_bone) }

test "a struck fish's envelope can be moved, and restoring that fish takes nothing back" {
  var survey = reentered()
  answer_by_moving(edit survey, 1, 7)
  expect survey.log.all[0].notes() == "confirmed heavy, envelope moved, struck out"
  set_struck(edit survey, 0, false)
  expect ear_bones(survey) == [:moved, :collected(7)]
  expect awaiting_ear_bone(survey, first_sheet) is none
}

test "a move that's refused leaves the old entry its envelope" {
  var survey = reentered()
  expect correct_by_moving(edit survey, 1, reading(35, 4000), 7) fails Queried { .. }
  expect answer_by_moving(edit survey, 1, 8) fails SurveyRefusal.gone
  expect correct_by_moving(edit survey, 0, reading(30, 400), 7) fails :envelope_taken(7, 0)
  expect survey == reentered()

  set_struck(edit survey, 0, false)
  expect answer_by_moving(edit survey, 1, 7) fails :envelope_taken(7, 0)
  expect ear_bones(survey) == [:collected(7), :due]
}

test "correcting a fish whose envelope was moved neither asks for its ear bone nor marks it missed" {
  var survey = reentered()
  correct_by_moving(edit survey, 1, reading(36, 450), 7)
  set_struck(edit survey, 1, true)
  correct_by_moving(edit survey, 0, reading(30, 400), 7)
  set_struck(edit survey, 1, false)
  correct(edit survey, 1, reading(40, 640), none)
  expect ear_bones(survey) == [:collected(7), :moved]
}

fn set_weighing(edit survey: Survey, weighing: Weighing) {
  _ = survey.save_species(first_sheet.species, Species { ..cubefish(), weighing })
}

test "a fish with no weight is taken only if just the aged are weighed, and then counts as any does" {
  var survey = small_survey()
  expect record(edit survey, first_sheet, reading(30, none)) fails WeightNeeded {}
  set_weighing(edit survey, :aged_fish)
  record(edit survey, first_sheet, reading(30, none))
  answer_ear_bone(edit survey, 0, 7)
  expect is_asked(edit survey, 30) and not is_asked(edit survey, 30)
}

test "a weight can be left blank under either setting, and cleared only if just the aged are weighed" {
  var survey = small_survey()
  record(edit survey, first_sheet, reading(30, 280))
  expect correct(edit survey, 0, reading(30, none), none) fails WeightNeeded {}
  set_weighing(edit survey, :aged_fish)
  correct(edit survey, 0, reading(30, none), none)
  set_weighing(edit survey, :every_fish)
  correct(edit survey, 0, reading(31, none), none)
  expect correct(edit survey, 0, reading(3, none), none) fails Queried { doubt: :too_short }
  expect correct(edit survey, 0, reading(31, 30), none) fails Queried { doubt: :too_light }
}

// Its one fish has no weight, and its ear bone is asked for.
fn awaiting_weight(length: Length) -> Survey {
  var survey = small_survey()
  set_weighing(edit survey, :aged_fish)
  record(edit survey, first_sheet, reading(length, none, is_confirmed: true))
  survey
}

test "an odd weight is saved only once it's confirmed, and a second answer doesn't replace it" {
  var survey = awaiting_weight(30)
  expect answer_weight(edit survey, 0, 400, false) fails Queried { doubt: :too_heavy }
  answer_weight(edit survey, 0, 400, true)
  expect survey.log.all.map(it => (it.measurement, it.confirmed, it.ear_bone))
    == [(sized(30, 400), :too_heavy, :due)]
  expect answer_weight(edit survey, 0, each(none, 270), true) fails SurveyRefusal.gone
  expect correct(
    edit survey,
    0,
    reading(30, each(none, 270), is_confirmed: true),
    none,
  ) fails :measurement_confirmed
}

test "a fish that can't be weighed isn't asked again, wherever a correction takes it" {
  var survey = awaiting_weight(30)
  answer_weight(edit survey, 0, none, false)
  correct(edit survey, 0, reading(31, none), none)
  expect awaiting_ear_bone(survey, first_sheet) == 0 and not survey.log.all[0].is_weight_due()
}

test "a weight that's cleared while its ear bone is due is asked for" {
  var survey = awaiting_weight(30)
  answer_weight(edit survey, 0, 270, false)
  correct(edit survey, 0, reading(30, none), none)
  expect survey.log.all[0].is_weight_due()
}
