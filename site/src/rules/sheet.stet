pub type HaulId = distinct Int
pub type SpeciesId = distinct Int

// As on paper, there's one sheet for each species in each haul.
pub data Sheet { haul: HaulId, species: SpeciesId }

// A catch may be sorted by size, so that a few large fish and a mass of small ones can be sampled
// at different rates.
pub table Grade | label: Str {
  unsorted      | "Unsorted"
  small         | "Small"
  large         | "Large"
}
