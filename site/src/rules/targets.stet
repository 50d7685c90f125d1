// Works out which length classes are still short of ear bones.
import ./fish { Fish }
import ./length_class { LengthClass, class_count, is_within, tally }
import ./sheet { Sheet }
import ./species { Species }
import ./units { Length }

fn counts_toward_target(fish: Fish, sheet: Sheet, species: Species) -> Bool {
  is_in_scope = match species.target_scope {
    :haul => fish.sheet == sheet
    :survey => fish.sheet.species == sheet.species
  }

  is_in_scope and not fish.is_struck and fish.envelope() is not none
}

// Returns how many ear bones each length class has toward its target.
pub fn ear_bone_counts(all_fish: [Fish], sheet: Sheet, species: Species) -> List<Size> {
  aged = all_fish.filter(fish => counts_toward_target(fish, sheet, species))
  tally(aged.map(fish => fish.measurement.length), species.class_width)
}

pub fn needs_ear_bone(length: Length, all_fish: [Fish], sheet: Sheet, species: Species) -> Bool {
  spec collected = all_fish.count(
    fish => fish.ear_bone is :collected(_)
      and not fish.is_struck
      and fish.sheet.species == sheet.species
      and (species.target_scope == :survey or fish.sheet.haul == sheet.haul)
      and is_within(
        fish.measurement.length,
        species.class_width.class_of(length),
        species.class_width,
      )
  )
  claim result == (collected < species.target)

  ear_bone_counts(all_fish, sheet, species)[species.class_width.class_of(length)] < species.target
}

// How far one length class has got: its fish on this sheet, and its ear bones toward the target.
pub data ClassProgress { key class: LengthClass, measured: Size, ear_bones: Size }

// Lists the classes from the shortest that has a fish or an ear bone to the longest. Empty ones
// beyond the species' longest are left out, so that one freak doesn't add hundreds.
pub fn progress_by_class(all_fish: [Fish], sheet: Sheet, species: Species) -> List<ClassProgress> {
  width = species.class_width
  on_sheet = all_fish.filter(fish => fish.counts_on(sheet))
  measured = tally(on_sheet.map(fish => fish.measurement.length), width)
  ear_bones = ear_bone_counts(all_fish, sheet, species)
  classes = List.filled_by(class_count, class => ClassProgress {
    class,
    measured: measured[class],
    ear_bones: ear_bones[class],
  })

  first = classes.find_where(it => it.has_begun()) else return []
  last = classes.find_last_where(it => it.has_begun()) else return []
  classes[first..last + 1].filter(
    it => it.has_begun() or it.class <= width.class_of(species.longest)
  )
}

fn ClassProgress.has_begun(self) -> Bool { @measured > 0 or @ear_bones > 0 }
