// Where the technician is in the survey. Each tab has its own place, which outlasts a reload.
import json { Json }
import storage
import ../rules/sheet { Grade, HaulId, Sheet, SpeciesId }
import ./store

pub table Step | label: Str {
  baskets      | "Weigh baskets"
  measure      | "Measure fish"
  estimate     | "Scale up"
}

data Place {
  haul: HaulId? = none,
  species: SpeciesId? = none,
  step: Step = :measure,
  // The grade that's being measured on each sheet.
  grades: Map<Sheet, Grade> = Map(),
}

Place is Json

live slot = storage.slot("place", Place {}, area: :session)

pub live haul_id: HaulId? = if @slot.value.haul is some(id) and store.survey.hauls.has(id) {
  id
} else {
  store.survey.hauls.keys().last()
}

live species_id: SpeciesId? = if @slot.value.species is some(id) and store.survey.species.has(id) {
  id
} else {
  store.survey.species.keys().first()
}

pub live sheet: Sheet? = if @haul_id is some(haul) and @species_id is some(species) {
  Sheet { haul, species }
} else {
  none
}

// Keeps what's showing by default as if it had been chosen, so that a haul that's added in another
// tab doesn't take the next fish from this one.
task hold_place {
  restart on @haul_id

  if @haul_id is some(id) { open_haul(id) }
}

pub fn start_over() { @slot.set(Place { haul: store.survey.hauls.keys().last() }) }

pub fn open_haul(id: HaulId) { @slot.change(place => place.haul = id) }

pub fn open_species(id: SpeciesId) { @slot.change(place => place.species = id) }

pub live step = @slot.value.step

pub fn open_step(chosen: Step) { @slot.change(place => place.step = chosen) }

// Until one is chosen, it's the grade of the latest fish, or else of the first sample basket.
pub fn grade_on(open: Sheet) -> Grade {
  latest_fish = store.survey.log.all.last_where(it => it.counts_on(open))
  first_sample = store.survey.baskets.first_where(it => it.sheet == open and it.is_sample)
  @slot.value.grades.get(open) else latest_fish?.grade else first_sample?.grade else :unsorted
}

pub fn choose_grade(open: Sheet, grade: Grade) { @slot.change(place => place.grades[open] = grade) }
