// Small fish are sorted into piles by length, and a pile is entered by its count.
import ./fish { Fish }
import ./plausibility { doubt_about }
import ./recording { Reading, awaiting_ear_bone, record }
import ./sheet { Grade, Sheet }
import ./survey { Survey, changes_only_fish }
import ./targets { ear_bone_counts, needs_ear_bone }
import ./units { Length, Measurement }

// It's kept small because a slip has to be struck out fish by fish.
pub type Count = Int where 1 <= it <= 30

pub data Pile { length: Length, count: Count }

pub fn Pile.measurement(self) -> Measurement { Measurement { length: @length, weight: none } }

pub fn record_pile(
  edit survey: Survey,
  sheet: Sheet,
  grade: Grade,
  pile: Pile,
  is_confirmed: Bool,
) {
  spec before = old survey.log.all
  spec measurement = Measurement { length: pile.length, weight: none }
  claim changes_only_fish(old survey, survey)
  claim succeeds
    == (old survey.hauls.has(sheet.haul)
      and old survey.species.get(sheet.species) is some(species)
      and species.weighing == :aged_fish
      and (is_confirmed or doubt_about(measurement, species) is none))

  // It records exactly that many fish, or none, and alters no other.
  claim survey.log.all.size == before.size + if succeeds { pile.count } else { 0 }
  claim every at, was in before { survey.log.all[at] == was }

  // Each is as entered. If their class is short, the first is asked for its ear bone and the rest
  // wait in line.
  claim if succeeds and old survey.species.get(sheet.species) is some(species) {
    every at in before.size..survey.log.all.size {
      survey.log.all[at] == Fish {
        sheet,
        grade,
        measurement,
        confirmed: doubt_about(measurement, species),
        ear_bone: if not needs_ear_bone(pile.length, before, sheet, species) {
          :not_needed
        } else if at == before.size {
          :due
        } else {
          :in_line
        },
      }
    }
  }

  record(edit survey, sheet, Reading { grade, measurement: pile.measurement(), is_confirmed })
  first = survey.log.all[survey.log.all.size - 1]
  next = if first.ear_bone == :due { Fish { ..first, ear_bone: :in_line } } else { first }
  for _ in 1..pile.count { survey.add_fish(next) }
}

// Once no request is open on this sheet, the fish in line are judged one by one, as new fish are,
// until one's ear bone is wanted.
pub fn ask_next_in_line(edit survey: Survey, sheet: Sheet) {
  require survey.species.has(sheet.species)

  spec before = old survey.log.all
  claim succeeds and changes_only_fish(old survey, survey)
  claim survey.log.all.size == before.size
  claim every at, was in before { survey.log.all[at] == after_turn(at, was, old survey, sheet) }

  if awaiting_ear_bone(survey, sheet) is not none { return }
  species = survey.species[sheet.species]
  collected = ear_bone_counts(survey.log.all, sheet, species)
  for position in 0..survey.log.all.size {
    fish = survey.log.all[position]
    if not fish.counts_on(sheet) or fish.ear_bone != :in_line { continue }
    if collected[species.class_width.class_of(fish.measurement.length)] < species.target {
      return survey.replace_fish(position, Fish { ..fish, ear_bone: :due })
    }

    survey.replace_fish(position, Fish { ..fish, ear_bone: :not_needed })
  }
}

spec fn is_in_line(fish: Fish, sheet: Sheet) -> Bool {
  fish.sheet == sheet and fish.ear_bone == :in_line and not fish.is_struck
}

spec fn is_wanted(fish: Fish, survey: Survey, sheet: Sheet) -> Bool {
  is_in_line(fish, sheet)
    and needs_ear_bone(
      fish.measurement.length,
      survey.log.all,
      sheet,
      survey.species[sheet.species],
    )
}

// A fish stays in line while a request is open, or one ahead of it is wanted.
spec fn after_turn(position: Size, was: Fish, survey: Survey, sheet: Sheet) -> Fish {
  is_held_up = awaiting_ear_bone(survey, sheet) is not none
    or any ahead in 0..position { is_wanted(survey.log.all[ahead], survey, sheet) }
  if is_held_up or not is_in_line(was, sheet) { return was }
  Fish { ..was, ear_bone: if is_wanted(was, survey, sheet) { :due } else { :not_needed } }
}
