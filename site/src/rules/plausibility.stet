// Decides which measurements to query, and guesses at the slip behind one.
import ./species { Species, Tolerance }
import ./units { Centimeters, Grams, Length, Measurement, Weight }

pub table Doubt | label: Str {
  too_heavy     | "heavy"
  too_light     | "light"
  too_long      | "long"
  too_short     | "short"
}

// A scale on a moving deck can be a gram out, which is a large share of a very small fish.
const scale_error: Grams = 1

const most_typical_tenths = 10_000_000_000_000

pub type TypicalWeight = Grams where 0 <= it.units <= most_typical_tenths

// The weights that pass without a query, including both ends.
pub data WeightRange { lightest: Grams, heaviest: Grams }

pub fn typical_weight(species: Species, length: Length) -> TypicalWeight {
  tenths = (species.typical_grams(F64(length)) * 10.0).round()
  Grams.units(tenths.to_int(0, most_typical_tenths) else panic("a species' limits rule this out"))
}

pub fn weight_range(typical: TypicalWeight, tolerance: Tolerance) -> WeightRange {
  // A typical fish is never queried.
  claim result.lightest <= typical <= result.heaviest

  margin = max(Grams.units(typical.units * tolerance / 100), scale_error)
  WeightRange { lightest: max(typical - margin, 0), heaviest: typical + margin }
}

pub fn expected_range(species: Species, length: Length) -> WeightRange {
  weight_range(typical_weight(species, length), species.tolerance)
}

// This is the flag that a confirmed fish gets. One that's too long may have an odd weight as well.
pub fn doubt_about(measurement: Measurement, species: Species) -> Doubt? {
  spec typical = typical_weight(species, measurement.length).units
  spec excess = if measurement.weight is some(weight) { weight.units - typical } else { 0 }
  spec allowed = typical * species.tolerance
  spec is_long = measurement.length > species.longest

  claim (result == :too_long) == is_long
  claim (result == :too_short)
    == (not is_long
      and measurement.weight is none
      and measurement.length < species.shortest_unweighed)
  claim (result == :too_heavy) == (not is_long and excess > 10 and excess * 100 > allowed)
  claim (result == :too_light) == (not is_long and -excess > 10 and -excess * 100 > allowed)

  // No tolerance lets twice the typical weight through, for a fish that should weigh over a gram.
  claim if typical > 10 and measurement.weight is some(weight) and weight.units >= typical * 2 {
    result is not none
  }

  if measurement.length > species.longest { return :too_long }
  if measurement.weight is none and measurement.length < species.shortest_unweighed {
    return :too_short
  }

  doubt_about_weight(measurement, species)
}

pub fn doubt_about_weight(measurement: Measurement, species: Species) -> Doubt? {
  spec typical = typical_weight(species, measurement.length).units
  spec excess = if measurement.weight is some(weight) { weight.units - typical } else { 0 }

  // The weight is judged however long the fish is.
  claim (result == :too_heavy) == (excess > 10 and excess * 100 > typical * species.tolerance)
  claim (result == :too_light) == (-excess > 10 and -excess * 100 > typical * species.tolerance)
  claim result is not some(:too_long | :too_short)

  weight = try measurement.weight
  range = expected_range(species, measurement.length)
  if weight > range.heaviest { return :too_heavy }
  if weight < range.lightest { return :too_light }
  none
}

// A mistake in typing that would explain a queried measurement.
pub type Slip = swapped | weight_was(Weight) | length_was(Length)

// This is only ever shown as a hint. Nothing replaces a measurement with a guess.
pub fn likely_slip(measurement: Measurement, species: Species) -> Slip? {
  (length, weight) = (measurement.length.units, measurement.weight?.units)
  if weight is some(tenths) {
    if plausible(tenths, length, species) is not none { return :swapped }
    for shifted in [tenths / 10, tenths * 10] {
      if plausible(length, shifted, species)?.weight is some(meant) { return :weight_was(meant) }
    }
  }

  for shifted in [length / 10, length * 10] {
    if plausible(shifted, weight, species) is some(meant) { return :length_was(meant.length) }
  }

  none
}

// Returns the measurement with these tenths of a centimeter and of a gram, unless it's doubtful.
fn plausible(length_tenths: Int, weight_tenths: Int?, species: Species) -> Measurement? {
  measurement = Measurement {
    length: try Length.of(Centimeters.units(length_tenths)),
    weight: if weight_tenths is some(tenths) { try Weight.of(Grams.units(tenths)) } else { none },
  }

  if doubt_about(measurement, species) is none { measurement } else { none }
}
