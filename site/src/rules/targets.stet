// Works out which length classes are still short of ear bones.
import ./fish { Fish }
import ./length_class { LengthClass, class_count, is_within, tally }
import ./sheet { Sheet }
import ./species { Species }
import ./units { Length }

spec fn ear_bones_in(class: Int, all_fish: [Fish], sheet: Sheet, species: Species) -> Int {
  all_fish.count(
    fish => fish.ear_bone is :collected(_)
      and not fish.is_struck
      and fish.sheet.species == sheet.species
      and (species.target_scope == :survey or fish.sheet.haul == sheet.haul)
      and is_within(fish.measurement.length, class, species.class_width)
  )
}

spec fn measured_in(class: Int, all_fish: [Fish], sheet: Sheet, species: Species) -> Int {
  all_fish.count(
    fish => fish.sheet == sheet
      and not fish.is_struck
      and is_within(fish.measurement.length, class, species.class_width)
  )
}

fn counts_toward_target(fish: Fish, sheet: Sheet, species: Species) -> Bool {
  is_in_scope = match species.target_scope {
    :haul => fish.sheet == sheet
    :survey => fish.sheet.species == sheet.species
  }

  is_in_scope and not fish.is_struck and fish.envelope() is not none
}

// Returns how many ear bones each length class has toward its target.
pub fn ear_bone_counts(all_fish: [Fish], sheet: Sheet, species: Species) -> List<Size> {
  claim result.size == class_count
  claim every class in 0..class_count {
    result[class] == ear_bones_in(class, all_fish, sheet, species)
  }

  aged = all_fish.filter(fish => counts_toward_target(fish, sheet, species))
  tally(aged.map(fish => fish.measurement.length), species.class_width)
}

pub fn needs_ear_bone(length: Length, all_fish: [Fish], sheet: Sheet, species: Species) -> Bool {
  spec class = species.class_width.class_of(length)
  claim result == (ear_bones_in(class, all_fish, sheet, species) < species.target)

  ear_bone_counts(all_fish, sheet, species)[species.class_width.class_of(length)] < species.target
}

// How far one length class has got: its fish on this sheet, and its ear bones toward the target.
pub data ClassProgress { key class: LengthClass, measured: Size, ear_bones: Size }

// Lists the classes from the shortest that has a fish or an ear bone to the longest. Empty ones
// beyond the species' longest are left out, so that one freak doesn't add hundreds.
pub fn progress_by_class(all_fish: [Fish], sheet: Sheet, species: Species) -> List<ClassProgress> {
  // The tally counts just the ear bones by which the next fish is judged.
  claim every row in result {
    row.ear_bones == ear_bones_in(row.class, all_fish, sheet, species)
      and row.measured == measured_in(row.class, all_fish, sheet, species)
  }

  // No class that has a fish or an ear bone is hidden, and none is listed twice.
  claim every class in 0..class_count {
    result.any(row => row.class == class)
      or measured_in(class, all_fish, sheet, species)
          + ear_bones_in(class, all_fish, sheet, species)
        == 0
  }

  claim every at in 1..result.size { result[at - 1].class < result[at].class }

  classes = all_classes(all_fish, sheet, species)
  first = classes.find_where(it => it.has_begun()) else return []
  last = classes.find_last_where(it => it.has_begun()) else return []
  classes[first..last + 1].filter(
    it => it.has_begun() or it.class <= species.class_width.class_of(species.longest)
  )
}

fn all_classes(all_fish: [Fish], sheet: Sheet, species: Species) -> List<ClassProgress> {
  claim result.size == class_count
  claim every class, row in result {
    row.class == class
      and row.ear_bones == ear_bones_in(class, all_fish, sheet, species)
      and row.measured == measured_in(class, all_fish, sheet, species)
  }

  on_sheet = all_fish.filter(fish => fish.counts_on(sheet))
  measured = tally(on_sheet.map(fish => fish.measurement.length), species.class_width)
  ear_bones = ear_bone_counts(all_fish, sheet, species)
  List.filled_by(class_count, class => ClassProgress {
    class,
    measured: measured[class],
    ear_bones: ear_bones[class],
  })
}

fn ClassProgress.has_begun(self) -> Bool { @measured > 0 or @ear_bones > 0 }
