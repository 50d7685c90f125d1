// Works out which length classes are still short of ear bones.
import ./fish { Fish }
import ./length_class { is_within, tally }
import ./sheet { Sheet }
import ./species { Species }
import ./units { Length }

fn counts_toward_target(fish: Fish, sheet: Sheet, species: Species) -> Bool {
  is_in_scope = match species.target_scope {
    :haul => fish.sheet == sheet
    :survey => fish.sheet.species == sheet.species
  }

  is_in_scope and not fish.is_struck and fish.envelope() is not none
}

// Returns how many ear bones each length class has toward its target.
pub fn ear_bone_counts(all_fish: [Fish], sheet: Sheet, species: Species) -> List<Size> {
  aged = all_fish.filter(fish => counts_toward_target(fish, sheet, species))
  tally(aged.map(fish => fish.measurement.length), species.class_width)
}

pub fn needs_ear_bone(length: Length, all_fish: [Fish], sheet: Sheet, species: Species) -> Bool {
  spec collected = all_fish.count(
    fish => fish.ear_bone is :collected(_)
      and not fish.is_struck
      and fish.sheet.species == sheet.species
      and (species.target_scope == :survey or fish.sheet.haul == sheet.haul)
      and is_within(
        fish.measurement.length,
        species.class_width.class_of(length),
        species.class_width,
      )
  )
  claim result == (collected < species.target)

  ear_bone_counts(all_fish, sheet, species)[species.class_width.class_of(length)] < species.target
}
