import ./fish { EarBone }
import ./fixtures { cubefish, first_sheet, sized, small_survey }
import ./recording { Queried, WeightNeeded, answer_ear_bone, answer_weight, correct, set_struck }
import ./species { Species, Target }

fn lengths_only(target: Target) -> Survey {
  var survey = small_survey()
  _ = survey.save_species(first_sheet.species, Species {
    ..cubefish(),
    weighing: :aged_fish,
    target,
  })

  survey
}

fn add_pile(edit survey: Survey, length: Length, count: Count, is_confirmed: Bool = false) {
  record_pile(edit survey, first_sheet, :small, Pile { length, count }, is_confirmed)
}

fn ear_bones(survey: Survey) -> List<EarBone> { survey.log.all.map(it => it.ear_bone) }

test "with no ear bone wanted, a pile is recorded just as its fish would be singly" {
  (length, count): (Length, Count) = (each(3, 30, 95), each(1, 2, 30))
  var by_count = lengths_only(0), singly = lengths_only(0)
  add_pile(edit by_count, length, count, is_confirmed: true)
  reading = Reading { grade: :small, measurement: sized(length, none), is_confirmed: true }
  for _ in 0..count { record(edit singly, first_sheet, reading) }
  expect by_count == singly and by_count.log.all.size == count
}

test "a pile that's queried, or whose fish must all be weighed, records nothing" {
  var survey = lengths_only(0), weighed = small_survey()
  expect add_pile(edit survey, 3, 12) fails Queried { doubt: :too_short }
  expect add_pile(edit weighed, 30, 1) fails WeightNeeded {}
  expect survey == lengths_only(0) and weighed == small_survey()
}

test "only the first of a pile is asked for its ear bone, and a change of grade keeps a place in line" {
  var survey = lengths_only(2)
  add_pile(edit survey, 30, 3)
  correct(edit survey, 1, Reading { grade: :large, measurement: sized(30, none) }, none)
  expect ear_bones(survey) == [:due, :in_line, :in_line]
}

// Answers each request that comes up, and returns how many did. The bits of `misses` say which
// fish's ear bones are missed.
fn answer_all(edit survey: Survey, misses: Int) -> Int {
  var asked = 0
  while awaiting_ear_bone(survey, first_sheet) is some(position) {
    envelope = if (misses >> position) & 1 == 0 { survey.log.next_envelope() } else { none }
    answer_weight(edit survey, position, 270, false)
    answer_ear_bone(edit survey, position, envelope)
    ask_next_in_line(edit survey, first_sheet)
    asked += 1
  }

  asked
}

test "whichever ear bones are missed, piles end as their fish would singly, after as many questions" {
  (target, misses): (Target, Int) = (each(0, 1, 2, 3, 7), each(0..64))
  var by_count = lengths_only(target), singly = lengths_only(target)
  piles = [
    Pile { length: 30, count: 4 },
    Pile { length: 30.5, count: 2 },
    Pile { length: 31, count: 3 },
  ]
  for pile in piles {
    record_pile(edit by_count, first_sheet, :small, pile, false)
    var asked = 0
    for _ in 0..pile.count {
      record(edit singly, first_sheet, Reading {
        grade: :small,
        measurement: sized(pile.length, none),
      })

      asked += answer_all(edit singly, misses)
    }

    expect answer_all(edit by_count, misses) == asked and by_count == singly
  }
}

test "the line waits while a request is open, and passes over a struck fish until it's restored" {
  var survey = lengths_only(1)
  add_pile(edit survey, 30, 4)
  set_struck(edit survey, 1, true)
  ask_next_in_line(edit survey, first_sheet)
  expect ear_bones(survey) == [:due, :in_line, :in_line, :in_line]

  expect answer_all(edit survey, 1) == 2
  expect ear_bones(survey) == [:missed, :in_line, :collected(1), :not_needed]

  set_struck(edit survey, 1, false)
  ask_next_in_line(edit survey, first_sheet)
  expect ear_bones(survey) == [:missed, :not_needed, :collected(1), :not_needed]
}
