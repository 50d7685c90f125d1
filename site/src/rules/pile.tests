import ./fish { EarBone }
import ./fixtures { cubefish, first_sheet, sized, small_survey }
import ./recording { Queried, WeightNeeded, correct }
import ./species { Species, Target }

fn lengths_only(target: Target) -> Survey {
  var survey = small_survey()
  _ = survey.save_species(first_sheet.species, Species {
    ..cubefish(),
    weighing: :aged_fish,
    target,
  })

  survey
}

fn add_pile(edit survey: Survey, length: Length, count: Count, is_confirmed: Bool = false) {
  record_pile(edit survey, first_sheet, :small, Pile { length, count }, is_confirmed)
}

fn ear_bones(survey: Survey) -> List<EarBone> { survey.log.all.map(it => it.ear_bone) }

test "with no ear bone wanted, a pile is recorded just as its fish would be singly" {
  (length, count): (Length, Count) = (each(3, 30, 95), each(1, 2, 30))
  var by_count = lengths_only(0), singly = lengths_only(0)
  add_pile(edit by_count, length, count, is_confirmed: true)
  reading = Reading { grade: :small, measurement: sized(length, none), is_confirmed: true }
  for _ in 0..count { record(edit singly, first_sheet, reading) }
  expect by_count == singly and by_count.log.all.size == count
}

test "a pile that's queried, or whose fish must all be weighed, records nothing" {
  var survey = lengths_only(0), weighed = small_survey()
  expect add_pile(edit survey, 3, 12) fails Queried { doubt: :too_short }
  expect add_pile(edit weighed, 30, 1) fails WeightNeeded {}
  expect survey == lengths_only(0) and weighed == small_survey()
}

test "only the first of a pile is asked for its ear bone, and a change of grade keeps a place in line" {
  var survey = lengths_only(2)
  add_pile(edit survey, 30, 3)
  correct(edit survey, 1, Reading { grade: :large, measurement: sized(30, none) }, none)
  expect ear_bones(survey) == [:due, :in_line, :in_line]
}
