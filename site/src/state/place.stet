// Where the technician is in the survey. Each tab has its own place, which outlasts a reload.
import json { Json }
import storage
import ../rules/sheet { Grade, HaulId, Sheet, SpeciesId }
import ./store
import ./turn

pub table Step | label: Str {
  baskets      | "Weigh baskets"
  measure      | "Measure fish"
  estimate     | "Scale up"
}

data Place {
  haul: HaulId? = none,
  species: SpeciesId? = none,
  step: Step = :measure,
  // The grade that's being measured on each sheet.
  grades: Map<Sheet, Grade> = Map(),
  // Says which survey the ids are from.
  times_replaced: Int = 0,
}

Place is Json

live slot = storage.slot("place", Place {}, area: :session)

// It starts over when any tab replaces the survey.
live current = if @slot.value.times_replaced == store.times_replaced {
  @slot.value
} else {
  Place { times_replaced: store.times_replaced }
}

fn adjust(change: fn(edit Place)) {
  var place = copy @current
  change(edit place)
  @slot.set(place)
}

pub live haul_id: HaulId? = if @current.haul is some(id) and store.survey.hauls.has(id) {
  id
} else {
  store.survey.hauls.keys().last()
}

live species_id: SpeciesId? = if @current.species is some(id) and store.survey.species.has(id) {
  id
} else {
  store.survey.species.keys().first()
}

pub live sheet: Sheet? = if @haul_id is some(haul) and @species_id is some(species) {
  Sheet { haul, species }
} else {
  none
}

// Keeps what's showing by default as if it had been chosen, so that a haul that's added in another
// tab doesn't take the next fish from this one. A tab that's waiting its turn shows none yet.
task hold_place {
  run while turn.is_ours()
  restart on @haul_id, store.times_replaced

  if @haul_id is some(id) { adjust(place => place.haul = id) }
}

pub fn open_haul(id: HaulId) { adjust(place => place.haul = id) }

pub fn open_species(id: SpeciesId) { adjust(place => place.species = id) }

pub live step = @current.step

pub fn open_step(chosen: Step) { adjust(place => place.step = chosen) }

// Until one is chosen, it's the grade of the latest fish, or else of the first sample basket.
pub fn grade_on(open: Sheet) -> Grade {
  latest_fish = store.survey.log.all.last_where(it => it.counts_on(open))
  first_sample = store.survey.baskets.first_where(it => it.sheet == open and it.is_sample)
  @current.grades.get(open) else latest_fish?.grade else first_sample?.grade else :unsorted
}

pub fn choose_grade(open: Sheet, grade: Grade) { adjust(place => place.grades[open] = grade) }
