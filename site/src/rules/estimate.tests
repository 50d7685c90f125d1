import ./fixtures { a_basket, a_fish, first_sheet }
import ./units { Weight }
import ./sheet { HaulId, SpeciesId }

fn figures(found: Estimate) -> List<Text> {
  found.classes.map(
    row => "{row.class}: {row.shares.map(it => "{it.estimated}").join(" + ")} = {row.total()}"
  )
}

// A tenth of the small fish are measured, and two thirds of the large.
fn sorted_baskets() -> List<Basket> {
  [
    a_basket(:small, 1, is_sample: true),
    a_basket(:small, 9),
    a_basket(:large, 4, is_sample: true),
    a_basket(:large, 2),
  ]
}

fn sorted_fish() -> List<Fish> {
  [
    a_fish(40, grade: :large),
    a_fish(20, grade: :small),
    a_fish(20.9, grade: :small),
    a_fish(30, grade: :small),
    a_fish(30.5, grade: :large),
  ]
}

test "small and large fish are scaled separately, even where they share a class" {
  found = estimate(sorted_baskets(), sorted_fish(), first_sheet, :one_cm)
  expect figures(found) == ["20: 20.0 + 0.0 = 20.0", "30: 10.0 + 1.5 = 11.5", "40: 0.0 + 1.5 = 1.5"]
  expect found.total() == 33 and found.measured() == 5 and found.caught() == 16
  expect not found.is_partial()

  // That's (10 × 70.9 + 1.5 × 70.5) ÷ 33, where the five fish's own mean is 28.28.
  expect found.mean_length()?.to_fixed(2) == "24.69"
}

test "other hauls, other species and struck fish are left out" {
  other_haul = Sheet { ..first_sheet, haul: HaulId(9) }
  other_species = Sheet { ..first_sheet, species: SpeciesId(9) }
  var baskets = sorted_baskets(), all_fish = sorted_fish()
  for sheet in [other_haul, other_species] {
    baskets.push(Basket { ..a_basket(:small, 50), sheet })
    all_fish.push(Fish { ..a_fish(25, grade: :small), sheet })
  }

  all_fish.push(Fish { ..a_fish(25, grade: :small), is_struck: true })

  expect estimate(baskets, all_fish, first_sheet, :one_cm)
    == estimate(sorted_baskets(), sorted_fish(), first_sheet, :one_cm)
}

test "a grade with no sample basket doesn't borrow another grade's rate" {
  found = estimate(sorted_baskets()[1..], sorted_fish(), first_sheet, :five_cm)
  expect figures(found) == ["4: 0.0 + 0.0 = 0.0", "6: 0.0 + 1.5 = 1.5", "8: 0.0 + 1.5 = 1.5"]
  expect found.is_partial()
}

test "an empty sheet has no figures" {
  found = estimate([], [], first_sheet, :one_cm)
  expect found.samples.is_empty() and found.total() == 0 and found.mean_length() is none
}

test "whichever fish have weights, and whatever those are, the estimate is the same" (
  weights: [Weight?; 5],
) {
  var reweighed = sorted_fish()
  for at, weight in weights { reweighed[at].measurement.weight = weight }
  before = estimate(sorted_baskets(), sorted_fish(), first_sheet, :one_cm)
  after = estimate(sorted_baskets(), reweighed, first_sheet, :one_cm)
  expect (after.classes, after.total(), after.mean_length())
    == (before.classes, before.total(), before.mean_length())
}
