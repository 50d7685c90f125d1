// Small fish are sorted into piles by length, and a pile is entered by its count.
import ./estimate {
  are_counted_alike, estimated_in, weights_change_no_share, weights_change_no_total,
}
import ./length_class { LengthClass }
import ./fish { Fish }
import ./plausibility { doubt_about }
import ./recording { Reading, awaiting_ear_bone, record }
import ./sheet { Grade, Sheet }
import ./survey { Survey, changes_only_fish }
import ./targets { ear_bone_counts, needs_ear_bone }
import ./units { Length, Measurement }

// It's kept small because a slip has to be struck out fish by fish.
pub type Count = Int where 1 <= it <= 30

pub data Pile { length: Length, count: Count }

pub fn Pile.measurement(self) -> Measurement { Measurement { length: @length, weight: none } }

pub fn record_pile(
  edit survey: Survey,
  sheet: Sheet,
  grade: Grade,
  pile: Pile,
  is_confirmed: Bool,
) {
  spec before = old survey.log.all
  spec measurement = Measurement { length: pile.length, weight: none }
  claim changes_only_fish(old survey, survey)
  claim succeeds
    == (old survey.hauls.has(sheet.haul)
      and old survey.species.get(sheet.species) is some(species)
      and species.weighing == :aged_fish
      and (is_confirmed or doubt_about(measurement, species) is none))

  // It records exactly that many fish, or none, and alters no other.
  claim survey.log.all.size == before.size + if succeeds { pile.count } else { 0 }
  claim every at, was in before { survey.log.all[at] == was }

  // Each is as entered. If their class is short, the first is asked for its ear bone and the rest
  // wait in line.
  claim if succeeds and old survey.species.get(sheet.species) is some(species) {
    every at in before.size..survey.log.all.size {
      survey.log.all[at] == Fish {
        sheet,
        grade,
        measurement,
        confirmed: doubt_about(measurement, species),
        ear_bone: if not needs_ear_bone(pile.length, before, sheet, species) {
          :not_needed
        } else if at == before.size {
          :due
        } else {
          :in_line
        },
      }
    }
  }

  record(edit survey, sheet, Reading { grade, measurement: pile.measurement(), is_confirmed })
  first = survey.log.all[survey.log.all.size - 1]
  next = if first.ear_bone == :due { Fish { ..first, ear_bone: :in_line } } else { first }
  for _ in 1..pile.count { survey.add_fish(next) }
}

// These two are only for the proof below. Each returns the survey once the fish are recorded, or
// none if that's refused.
fn by_count(survey: Survey, sheet: Sheet, grade: Grade, pile: Pile) -> Survey? {
  var after = survey
  record_pile(edit after, sheet, grade, pile, true) catch _ { return none }
  after
}

fn singly(survey: Survey, sheet: Sheet, grade: Grade, length: Length, count: Size) -> Survey? {
  claim (result is not none)
    == (count == 0 or (survey.has(sheet) and survey.species[sheet.species].weighing == :aged_fish))
  claim if result is some(after) {
    changes_only_fish(survey, after)
      and after.log.all.size == survey.log.all.size + count
      and every at, fish in after.log.all {
        if at < survey.log.all.size {
          fish == survey.log.all[at]
        } else {
          (fish.sheet, fish.grade, fish.measurement.length, fish.is_struck)
            == (sheet, grade, length, false)
        }
      }
  }

  if count == 0 { return copy survey }
  var after = try singly(survey, sheet, grade, length, count - 1)
  reading = Reading { grade, measurement: Measurement { length, weight: none }, is_confirmed: true }
  record(edit after, sheet, reading) catch _ { return none }
  after
}

// The estimated numbers are the same whether fish are entered singly or by count.
pub proof fn a_count_changes_no_estimate(
  survey: Survey,
  sheet: Sheet,
  grade: Grade,
  pile: Pile,
  any_grade: Grade,
  class: LengthClass,
) {
  claim (by_count(survey, sheet, grade, pile) is none)
    == (singly(survey, sheet, grade, pile.length, pile.count) is none)
  claim if by_count(survey, sheet, grade, pile) is some(counted)
      and singly(survey, sheet, grade, pile.length, pile.count) is some(single) {
    width = survey.species[sheet.species].class_width
    estimated_in(class, counted.sample(sheet, any_grade), width)
        == estimated_in(class, single.sample(sheet, any_grade), width)
      and counted.estimate_for(sheet).total() == single.estimate_for(sheet).total()
  }

  counted = by_count(survey, sheet, grade, pile) else return
  single = singly(survey, sheet, grade, pile.length, pile.count) else return
  width = survey.species[sheet.species].class_width
  weights_change_no_share(
    survey.baskets, counted.log.all, single.log.all, sheet, any_grade, width, class,
  )
  weights_change_no_total(survey.baskets, counted.log.all, single.log.all, sheet, width)
}

// Once no request is open on this sheet, the fish in line are judged one by one, as new fish are,
// until one's ear bone is wanted.
pub fn ask_next_in_line(edit survey: Survey, sheet: Sheet) {
  require survey.species.has(sheet.species)

  spec before = old survey.log.all
  claim succeeds and changes_only_fish(old survey, survey)
  claim survey.log.all.size == before.size
  claim every at, was in before { survey.log.all[at] == after_turn(at, was, old survey, sheet) }

  // No estimate changes, and no fish is left in line with no request ahead of it to end.
  claim are_counted_alike(before, survey.log.all)
  claim if survey.log.all.any(fish => is_in_line(fish, sheet)) {
    awaiting_ear_bone(survey, sheet) is not none
  }

  if awaiting_ear_bone(survey, sheet) is not none { return }
  species = survey.species[sheet.species]
  collected = ear_bone_counts(survey.log.all, sheet, species)
  for position in 0..survey.log.all.size {
    invariant every at in 0..position { not is_wanted(before[at], old survey, sheet) }
    invariant every at, was in before {
      survey.log.all[at]
        == if at < position and is_in_line(was, sheet) {
          Fish { ..was, ear_bone: :not_needed }
        } else {
          was
        }
    }

    fish = survey.log.all[position]
    if not fish.counts_on(sheet) or fish.ear_bone != :in_line { continue }
    if collected[species.class_width.class_of(fish.measurement.length)] < species.target {
      return survey.replace_fish(position, Fish { ..fish, ear_bone: :due })
    }

    survey.replace_fish(position, Fish { ..fish, ear_bone: :not_needed })
  }
}

spec fn is_in_line(fish: Fish, sheet: Sheet) -> Bool {
  fish.sheet == sheet and fish.ear_bone == :in_line and not fish.is_struck
}

spec fn is_wanted(fish: Fish, survey: Survey, sheet: Sheet) -> Bool {
  is_in_line(fish, sheet)
    and needs_ear_bone(
      fish.measurement.length,
      survey.log.all,
      sheet,
      survey.species[sheet.species],
    )
}

// A fish stays in line while a request is open, or one ahead of it is wanted.
spec fn after_turn(position: Size, was: Fish, survey: Survey, sheet: Sheet) -> Fish {
  is_held_up = awaiting_ear_bone(survey, sheet) is not none
    or any ahead in 0..position { is_wanted(survey.log.all[ahead], survey, sheet) }
  if is_held_up or not is_in_line(was, sheet) { return was }
  Fish { ..was, ear_bone: if is_wanted(was, survey, sheet) { :due } else { :not_needed } }
}
