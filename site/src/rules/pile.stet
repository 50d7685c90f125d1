// Small fish are sorted into piles by length, and a pile is entered by its count.
import ./fish { Fish }
import ./plausibility { doubt_about }
import ./recording { Reading, record }
import ./sheet { Grade, Sheet }
import ./survey { Survey, changes_only_fish }
import ./targets { needs_ear_bone }
import ./units { Length, Measurement }

// It's kept small because a slip has to be struck out fish by fish.
pub type Count = Int where 1 <= it <= 30

pub data Pile { length: Length, count: Count }

pub fn Pile.measurement(self) -> Measurement { Measurement { length: @length, weight: none } }

pub fn record_pile(
  edit survey: Survey,
  sheet: Sheet,
  grade: Grade,
  pile: Pile,
  is_confirmed: Bool,
) {
  spec before = old survey.log.all
  spec measurement = Measurement { length: pile.length, weight: none }
  claim changes_only_fish(old survey, survey)
  claim succeeds
    == (old survey.hauls.has(sheet.haul)
      and old survey.species.get(sheet.species) is some(species)
      and species.weighing == :aged_fish
      and (is_confirmed or doubt_about(measurement, species) is none))

  // It records exactly that many fish, or none, and alters no other.
  claim survey.log.all.size == before.size + if succeeds { pile.count } else { 0 }
  claim every at, was in before { survey.log.all[at] == was }

  // Each is as entered. If their class is short, the first is asked for its ear bone and the rest
  // wait in line.
  claim if succeeds and old survey.species.get(sheet.species) is some(species) {
    every at in before.size..survey.log.all.size {
      survey.log.all[at] == Fish {
        sheet,
        grade,
        measurement,
        confirmed: doubt_about(measurement, species),
        ear_bone: if not needs_ear_bone(pile.length, before, sheet, species) {
          :not_needed
        } else if at == before.size {
          :due
        } else {
          :in_line
        },
      }
    }
  }

  record(edit survey, sheet, Reading { grade, measurement: pile.measurement(), is_confirmed })
  first = survey.log.all[survey.log.all.size - 1]
  next = if first.ear_bone == :due { Fish { ..first, ear_bone: :in_line } } else { first }
  for _ in 1..pile.count { survey.add_fish(next) }
}
