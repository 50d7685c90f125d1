// Where the technician is in the survey. Each tab has its own place, which outlasts a reload.
import json { Json }
import storage
import ../rules/sheet { HaulId, Sheet, SpeciesId }
import ./store

data Place { haul: HaulId? = none, species: SpeciesId? = none }
Place is Json

live slot = storage.slot("place", Place {}, area: :session)

pub live haul_id: HaulId? = if @slot.value.haul is some(id) and store.survey.hauls.has(id) {
  id
} else {
  store.survey.hauls.keys().last()
}

live species_id: SpeciesId? = if @slot.value.species is some(id) and store.survey.species.has(id) {
  id
} else {
  store.survey.species.keys().first()
}

pub live sheet: Sheet? = if @haul_id is some(haul) and @species_id is some(species) {
  Sheet { haul, species }
} else {
  none
}

// Keeps what's showing by default as if it had been chosen, so that a haul that's added in another
// tab doesn't take the next fish from this one.
task hold_place {
  restart on @haul_id

  if @haul_id is some(id) { open_haul(id) }
}

pub fn open_haul(id: HaulId) { @slot.change(place => place.haul = id) }

pub fn open_species(id: SpeciesId) { @slot.change(place => place.species = id) }
