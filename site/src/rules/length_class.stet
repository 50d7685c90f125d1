// Length classes are numbered from 0, and each holds the lengths from its lower bound up to, but
// not including, the next one's. So a fish is measured "to the class below", as is usual at sea.
import ./units { Centimeters, Length }

pub table ClassWidth | millimeters: Int | label: Str {
  half_cm            | 5                | "0.5 cm"
  one_cm             | 10               | "1 cm"
  two_cm             | 20               | "2 cm"
  five_cm            | 50               | "5 cm"
}

pub type LengthClass = Int where 0 <= it < class_count

// This is enough for the longest fish in the narrowest classes.
pub const class_count = 2000

pub spec fn is_within(length: Length, class: Int, width: ClassWidth) -> Bool {
  class * width.millimeters <= length.units < (class + 1) * width.millimeters
}

pub fn ClassWidth.class_of(self, length: Length) -> LengthClass {
  // A length is within this class, and within no other.
  claim every class: Int { is_within(length, class, self) == (class == result) }

  length.units / @millimeters
}

pub fn ClassWidth.shortest(self, class: LengthClass) -> Centimeters {
  Centimeters.units(class * @millimeters)
}

pub fn ClassWidth.longest(self, class: LengthClass) -> Centimeters {
  Centimeters.units((class + 1) * @millimeters - 1)
}

// Names a class by the lengths that it holds, as in "34.0–34.9".
pub fn ClassWidth.range(self, class: LengthClass) -> Text { "{@shortest(class)}–{@longest(class)}" }

pub proof fn a_class_holds_just_the_lengths_in_its_name(
  width: ClassWidth,
  class: LengthClass,
  length: Length,
) {
  claim (width.class_of(length) == class)
    == (width.shortest(class) <= length <= width.longest(class))
}

// Counts the lengths in each class.
pub fn tally(lengths: [Length], width: ClassWidth) -> List<Size> {
  claim result.size == class_count
  claim every class in 0..class_count {
    result[class] == lengths.count(length => is_within(length, class, width))
  }

  // No fish is lost or counted twice.
  claim result.sum() == lengths.size

  var counts: List<Size> = List.filled(class_count, 0)
  for length in lengths { counts[width.class_of(length)] += 1 }

  counts
}
