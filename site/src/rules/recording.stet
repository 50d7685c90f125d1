// What happens at the measuring board: a fish is recorded or queried, its ear bone is asked for,
// and a mistake is put right.
import ./estimate { are_counted_alike }
import ./fish { EarBone, Envelope, Fish }
import ./fish_log { LogRefusal, is_anothers }
import ./plausibility { Doubt, doubt_about, doubt_about_weight }
import ./sheet { Grade, Sheet }
import ./species { Species }
import ./survey { Survey, SurveyRefusal, changes_only_fish, changes_only_fish_at }
import ./targets { needs_ear_bone }
import ./units { Length, Measurement, Weight }

// The measurement is doubtful, and isn't taken until it's sent again as confirmed.
pub data Queried { doubt: Doubt }

// The species' protocol is to weigh every fish.
pub data WeightNeeded {}

pub data Reading { grade: Grade, measurement: Measurement, is_confirmed: Bool = false }

pub fn record(edit survey: Survey, sheet: Sheet, reading: Reading) {
  spec before = old survey.log.all
  claim changes_only_fish(old survey, survey)
  claim if fails { survey.log.all == before }
  claim if old survey.hauls.has(sheet.haul)
      and old survey.species.get(sheet.species) is some(species) {
    // A doubtful fish is taken only once it's confirmed, and any other is taken at once. One
    // that has no weight is taken only if just the aged fish are weighed.
    succeeds
      == ((reading.is_confirmed or doubt_about(reading.measurement, species) is none)
        and (reading.measurement.weight is not none or species.weighing == :aged_fish))
  }

  // It's recorded as entered, and its ear bone is asked for just when its class is short.
  claim if succeeds and old survey.species.get(sheet.species) is some(species) {
    survey.log.all
      == before + [
        Fish {
          sheet,
          grade: reading.grade,
          measurement: reading.measurement,
          confirmed: doubt_about(reading.measurement, species),
          ear_bone: if needs_ear_bone(reading.measurement.length, before, sheet, species) {
            :due
          } else {
            :not_needed
          },
        },
      ]
  }

  species = survey.species.get(sheet.species) else fail SurveyRefusal.gone
  check_weighed(reading.measurement, species)
  survey.add_fish(Fish {
    sheet,
    grade: reading.grade,
    measurement: reading.measurement,
    confirmed: query(doubt_about(reading.measurement, species), reading.is_confirmed),
    ear_bone: ear_bone_for(reading.measurement.length, survey, sheet),
  })
}

fn check_weighed(measurement: Measurement, species: Species) {
  if measurement.weight is none and species.weighing == :every_fish { fail WeightNeeded {} }
}

// Returns the doubt, which is let through only if it's confirmed.
fn query(found: Doubt?, is_confirmed: Bool) -> Doubt? {
  if found is some(doubt) and not is_confirmed { fail Queried { doubt } }
  found
}

fn ear_bone_for(length: Length, survey: Survey, sheet: Sheet) -> EarBone {
  is_short = needs_ear_bone(length, survey.log.all, sheet, survey.species[sheet.species])
  if is_short { :due } else { :not_needed }
}

// Returns the fish with its new measurement. A confirmed length isn't queried a second time.
fn remeasured(fish: Fish, measurement: Measurement, is_confirmed: Bool, species: Species) -> Fish {
  if fish.measurement.weight is not none { check_weighed(measurement, species) }
  if fish.confirmed is none {
    return Fish {
      ..fish,
      measurement,
      confirmed: query(doubt_about(measurement, species), is_confirmed),
    }
  }

  _ = query(doubt_about_weight(measurement, species), is_confirmed)
  Fish { ..fish, measurement }
}

// Of a fish that's been confirmed, only the weight can be doubted.
spec fn doubt_about_change(was: Fish, measurement: Measurement, survey: Survey) -> Doubt? {
  species = survey.species[was.sheet.species]
  if was.confirmed is none {
    doubt_about(measurement, species)
  } else {
    doubt_about_weight(measurement, species)
  }
}

// A fish keeps its flag, and gets one only from a new measurement that's doubtful.
spec fn flag_after(was: Fish, measurement: Measurement, survey: Survey) -> Doubt? {
  if was.confirmed is not none or measurement == was.measurement { return was.confirmed }
  doubt_about(measurement, survey.species[was.sheet.species])
}

// A changed measurement is queried as a new one is, and may land in a class that's short.
pub fn correct(edit survey: Survey, position: Size, reading: Reading, envelope: Envelope?) {
  claim succeeds == can_correct(old survey, position, reading, envelope)
  claim if fails { identical(survey, old survey) }
  claim changes_only_fish_at(position, old survey, survey)
  claim if succeeds {
    survey.log.all.get(position) is some(now)
      and (now.grade, now.measurement, now.envelope())
        == (reading.grade, reading.measurement, envelope)
  }

  claim if succeeds
      and old survey.log.all.get(position) is some(was)
      and was.measurement != reading.measurement {
    survey.log.all[position].confirmed == flag_after(was, reading.measurement, survey)
      and (reading.is_confirmed or doubt_about_change(was, reading.measurement, survey) is none)
  }

  // It stays on its sheet, struck out or not, keeps any excuse for having no weight, and keeps its
  // flag unless it's measured anew.
  claim if succeeds and old survey.log.all.get(position) is some(was) {
    survey.log.all.get(position) is some(now)
      and (now.sheet, now.is_struck, now.excuse) == (was.sheet, was.is_struck, was.excuse)
      and (now.measurement != was.measurement or now.confirmed == was.confirmed)
  }

  claim if succeeds and envelope is none {
    survey.log.all[position].ear_bone
      == ear_bone_with_no_envelope(old survey, old survey.log.all[position], reading.measurement)
  }

  // A correction that leaves the grade and the length alone changes no estimate.
  claim if old survey.log.all.get(position) is some(was)
      and (reading.grade, reading.measurement.length) == (was.grade, was.measurement.length) {
    are_counted_alike(old survey.log.all, survey.log.all)
  }

  before = fish_at(survey, position)
  var fish = Fish { ..before, grade: reading.grade }
  if reading.measurement != before.measurement {
    species = survey.species[before.sheet.species]
    fish = remeasured(fish, reading.measurement, reading.is_confirmed, species)
    fish.ear_bone = ear_bone_for(reading.measurement.length, survey, before.sheet)
  }

  if envelope is some(number) {
    fish.ear_bone = :collected(number)
  } else if before.ear_bone is :collected(_) | :missed {
    fish.ear_bone = :missed
  } else if before.ear_bone == :moved {
    fish.ear_bone = :moved
  }

  survey.replace_fish(position, fish)
}

spec fn can_correct(survey: Survey, position: Size, reading: Reading, envelope: Envelope?) -> Bool {
  was = survey.log.all.get(position) else return false
  if is_anothers(envelope, survey.log.all, position) { return false }
  if reading.measurement == was.measurement { return true }

  (before, after) = (was.measurement, reading.measurement)
  is_clearing = before.weight is not none and after.weight is none
  is_only_adding = before.weight is none and after.length == before.length
  (was.confirmed is none or is_only_adding)
    and (not is_clearing or survey.species[was.sheet.species].weighing == :aged_fish)
    and (reading.is_confirmed or doubt_about_change(was, after, survey) is none)
}

// A corrected fish is asked for its ear bone only if that hasn't been tried for already.
spec fn ear_bone_with_no_envelope(survey: Survey, was: Fish, measurement: Measurement) -> EarBone {
  if was.ear_bone == :moved { return :moved }
  if was.ear_bone is not :due | :not_needed | :in_line { return :missed }
  if measurement == was.measurement { return was.ear_bone }

  species = survey.species[was.sheet.species]
  if needs_ear_bone(measurement.length, survey.log.all, was.sheet, species) {
    :due
  } else {
    :not_needed
  }
}

// Answers the request for a fish's weight, with none if it can't be weighed. An answer that comes
// second can't replace the first.
pub fn answer_weight(edit survey: Survey, position: Size, weight: Weight?, is_confirmed: Bool) {
  spec before = old survey.log.all
  claim succeeds
    == (before.get(position) is some(was)
      and (was.ear_bone, was.measurement.weight, was.excuse) == (:due, none, none)
      and (weight is none
        or is_confirmed
        or doubt_about_change(was, Measurement { ..was.measurement, weight }, old survey) is none))
  claim if fails { identical(survey, old survey) }
  claim changes_only_fish_at(position, old survey, survey)

  // It gets just the weight that she gave, and keeps its length, its grade and its ear bone's
  // request.
  claim if succeeds and before.get(position) is some(was) {
    survey.log.all[position] == Fish {
      ..was,
      measurement: Measurement { ..was.measurement, weight },
      confirmed: flag_after(was, Measurement { ..was.measurement, weight }, survey),
      excuse: if weight is none { :cannot_weigh } else { none },
    }
  }

  // No estimate changes, and she isn't asked again.
  claim are_counted_alike(before, survey.log.all)
  claim if succeeds { not survey.log.all[position].is_weight_due() }

  fish = fish_at(survey, position)
  if not fish.is_weight_due() { fail SurveyRefusal.gone }
  if weight is none {
    return survey.replace_fish(position, Fish { ..fish, excuse: :cannot_weigh })
  }

  measurement = Measurement { ..fish.measurement, weight }
  species = survey.species[fish.sheet.species]
  survey.replace_fish(position, remeasured(fish, measurement, is_confirmed, species))
}

// Answers the request for a fish's ear bone, with no envelope if it wasn't collected. An answer
// that comes second, as from another tab, can't replace the first.
pub fn answer_ear_bone(edit survey: Survey, position: Size, envelope: Envelope?) {
  spec before = old survey.log.all
  claim succeeds
    == (before.get(position)?.ear_bone == :due and not is_anothers(envelope, before, position))
  claim if fails { identical(survey, old survey) }
  claim changes_only_fish_at(position, old survey, survey)

  // Only its ear bone changes, so it's still scaled in its own grade and class.
  claim if succeeds {
    survey.log.all[position]
      == Fish { ..before[position], ear_bone: survey.log.all[position].ear_bone }
  }

  claim if succeeds { survey.log.all[position].envelope() == envelope }

  // With no envelope, it counts as missed only if its class is still short.
  claim if succeeds and envelope is none and before.get(position) is some(was) {
    survey.log.all[position].ear_bone
      == if needs_ear_bone(
        was.measurement.length,
        before,
        was.sheet,
        survey.species[was.sheet.species],
      ) {
        :missed
      } else {
        :not_needed
      }
  }

  fish = fish_at(survey, position)
  if fish.ear_bone != :due { fail SurveyRefusal.gone }
  species = survey.species[fish.sheet.species]
  ear_bone: EarBone = if envelope is some(number) {
    :collected(number)
  } else if needs_ear_bone(fish.measurement.length, survey.log.all, fish.sheet, species) {
    :missed
  } else {
    :not_needed
  }

  survey.replace_fish(position, Fish { ..fish, ear_bone })
}

// Answers a request with a struck-out fish's envelope.
pub fn answer_by_moving(edit survey: Survey, position: Size, envelope: Envelope) {
  spec before = old survey.log.all
  claim succeeds
    == (before.get(position)?.ear_bone == :due and can_move(envelope, before, position))
  claim if fails {
    identical(survey, old survey)
  } else {
    is_moved(envelope, position, old survey, survey)
  }

  claim if succeeds {
    survey.log.all[position] == Fish { ..before[position], ear_bone: :collected(envelope) }
  }

  claim harms_no_other(position, before, survey.log.all)

  var moved = with_envelope_freed(survey, envelope, position)
  answer_ear_bone(edit moved, position, envelope)
  survey = moved
}

// Makes a correction whose envelope is a struck-out fish's.
pub fn correct_by_moving(
  edit survey: Survey,
  position: Size,
  reading: Reading,
  envelope: Envelope,
) {
  spec before = old survey.log.all
  claim succeeds
    == (can_correct(old survey, position, reading, none) and can_move(envelope, before, position))
  claim if fails {
    identical(survey, old survey)
  } else {
    is_moved(envelope, position, old survey, survey)
  }

  claim if succeeds and before.get(position) is some(was) {
    survey.log.all[position] == Fish {
      ..was,
      grade: reading.grade,
      measurement: reading.measurement,
      confirmed: flag_after(was, reading.measurement, survey),
      ear_bone: :collected(envelope),
    }
  }

  claim harms_no_other(position, before, survey.log.all)

  var moved = with_envelope_freed(survey, envelope, position)
  correct(edit moved, position, reading, envelope)
  survey = moved
}

spec fn can_move(envelope: Envelope, all: [Fish], position: Size) -> Bool {
  any at in 0..all.size {
    at != position and all[at].is_struck and all[at].envelope() == envelope
  }
}

// Apart from the fish at this position, only the envelope's old entry changes, and only in that.
spec fn is_moved(envelope: Envelope, position: Size, before: Survey, after: Survey) -> Bool {
  changes_only_fish(before, after)
    and after.log.all.size == before.log.all.size
    and every at, was in before.log.all {
      at == position
        or after.log.all[at]
          == if was.envelope() == envelope { Fish { ..was, ear_bone: :moved } } else { was }
    }
}

// Whether a move is made or refused, no other fish that counts is touched, none is left missed or
// due that wasn't, and each of their envelopes still has a fish.
spec fn harms_no_other(position: Size, before: [Fish], after: [Fish]) -> Bool {
  every at, was in before {
    at == position
      or after[at] == was
      or (was.is_struck
        and after[at].ear_bone is not :missed | :due
        and after[position].envelope() == was.envelope())
  }
}

// It's a copy, so that the old entry keeps its number if the rest of the move is refused.
fn with_envelope_freed(survey: Survey, envelope: Envelope, taker: Size) -> Survey {
  owner = survey.log.owner_of(envelope) else fail SurveyRefusal.gone
  fish = survey.log.all[owner]
  if owner == taker or not fish.is_struck { fail LogRefusal.envelope_taken(envelope, owner) }

  var freed = survey
  freed.replace_fish(owner, Fish { ..fish, ear_bone: :moved })
  freed
}

pub fn set_struck(edit survey: Survey, position: Size, is_struck: Bool) {
  spec before = old survey.log.all
  claim succeeds == (position < before.size)
  claim changes_only_fish_at(position, old survey, survey)

  // It keeps its envelope and all else, so restoring it undoes striking it out.
  claim if succeeds {
    survey.log.all[position] == Fish { ..before[position], is_struck }
  }

  survey.replace_fish(position, Fish { ..fish_at(survey, position), is_struck })
}

// Returns the position of a fish on this sheet whose ear bone is still being asked for.
pub fn awaiting_ear_bone(survey: Survey, sheet: Sheet) -> Size? {
  // No request is overlooked, and none is made for a fish that isn't waiting.
  claim (result is none) == every fish in survey.log.all { not is_waiting(fish, sheet) }
  claim if result is some(position) { is_waiting(survey.log.all[position], sheet) }

  survey.log.all.find_last_where(fish => fish.counts_on(sheet) and fish.ear_bone == :due)
}

spec fn is_waiting(fish: Fish, sheet: Sheet) -> Bool {
  fish.sheet == sheet and fish.ear_bone == :due and not fish.is_struck
}

fn fish_at(survey: Survey, position: Size) -> Fish {
  survey.log.all.get(position) else fail SurveyRefusal.gone
}
