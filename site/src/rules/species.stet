// A species, with the protocol for sampling it.
import ./length_class { ClassWidth }
import ./units { Length }

pub type SpeciesName = Text where not it.is_blank(), "Enter the species' name."
pub type Target = Int where 0 <= it <= 100, "Enter a target from 0 to 100."
pub type Tolerance = Int where 5 <= it <= 90, "Enter a percentage from 5 to 90."

pub type Coefficient = F64
  where 0.0001 <= it <= 1.0, "Enter a number from 0.0001 to 1, for grams and centimeters."

pub type Exponent = F64 where 2.0 <= it <= 4.0, "Enter a number from 2 to 4."

// Which ear bones count toward a length class's target.
pub table TargetScope | label: Str {
  haul                | "in each haul"
  survey              | "over the whole survey"
}

// Which fish are put on the scales. An aged one is one that's asked for its ear bone.
pub table Weighing | label: Str {
  every_fish       | "every fish"
  aged_fish        | "only aged fish"
}

pub data Species {
  name: SpeciesName,
  class_width: ClassWidth = :one_cm,
  // The number of ear bones that are wanted from each length class.
  target: Target = 2,
  target_scope: TargetScope = :haul,
  // A typical fish weighs coefficient × length ^ exponent, in grams and centimeters.
  coefficient: Coefficient = 0.01,
  exponent: Exponent = 3.0,
  // How far a weight may be from the typical one without being queried, as a percentage.
  tolerance: Tolerance = 30,
  longest: Length,
  weighing: Weighing = :every_fish,
  // A shorter fish is queried if it has no weight, which would have exposed a slip such as 3
  // for 30.
  shortest_unweighed: Length = 5,
}

pub fn Species.typical_grams(self, centimeters: F64) -> F64 {
  @coefficient * centimeters.pow(@exponent)
}

// These are rough figures for the North Sea, which a survey should replace with its own.
pub fn starting_species() -> List<Species> {
  [
    preset("Haddock", :one_cm, 0.0074, 3.07, 90),
    preset("Cod", :two_cm, 0.0071, 3.09, 150),
    preset("Whiting", :one_cm, 0.0063, 3.06, 65),
    preset("Plaice", :one_cm, 0.0093, 3.02, 70),
    preset("Herring", :half_cm, 0.0048, 3.16, 40),
    preset("Mackerel", :one_cm, 0.0046, 3.17, 55),
  ]
}

pub fn preset(
  take name: SpeciesName,
  class_width: ClassWidth,
  coefficient: Coefficient,
  exponent: Exponent,
  longest: Length,
) -> Species {
  Species { name, class_width, coefficient, exponent, longest }
}
