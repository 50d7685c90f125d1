// Scales the fish that were measured in one grade up to all that were caught in it.
import ./basket { Basket }
import ./fish { Fish }
import ./plausibility { typical_weight }
import ./sheet { Grade, Sheet }
import ./species { Species }
import ./units { Grams, Kilograms, Measurement }

// An estimate keeps its tenths, since rounding each of many small classes would skew their sum.
pub type Estimated = Decimal(1)

// How far the fish's weights may be from their baskets', as a percentage, since a basket drips.
// A guess at the unweighed fish may be out by as much again.
pub const balance_tolerance = 10

pub data Sample {
  grade: Grade,
  caught: Kilograms,
  sampled: Kilograms,
  measurements: List<Measurement>,
}

pub fn sample_of(baskets: [Basket], all_fish: [Fish], sheet: Sheet, grade: Grade) -> Sample {
  spec own_baskets = baskets.filter(basket => basket.sheet == sheet and basket.grade == grade)
  spec own_fish =
    all_fish.filter(fish => fish.sheet == sheet and fish.grade == grade and not fish.is_struck)
  claim result.grade == grade
  claim result.caught == own_baskets.sum(basket => basket.weight)
  claim result.sampled
    == own_baskets.filter(basket => basket.is_sample).sum(basket => basket.weight)
  claim result.measurements == own_fish.map(fish => fish.measurement)
  claim result.count()
    == all_fish.count(it => it.sheet == sheet and it.grade == grade and not it.is_struck)
  claim 0 <= result.sampled <= result.caught

  weighed = baskets.filter(basket => basket.sheet == sheet and basket.grade == grade)
  measured = all_fish.filter(fish => fish.counts_on(sheet) and fish.grade == grade)
  Sample {
    grade,
    caught: weighed.sum(basket => basket.weight),
    sampled: weighed.filter(basket => basket.is_sample).sum(basket => basket.weight),
    measurements: measured.map(fish => fish.measurement),
  }
}

// Whatever is weighed or measured in one grade, haul or species, no other's sample changes.
pub proof fn samples_are_independent(
  baskets: [Basket],
  all_fish: [Fish],
  sheet: Sheet,
  grade: Grade,
) {
  spec own_baskets = baskets.filter(it => it.sheet == sheet and it.grade == grade)
  spec own_fish = all_fish.filter(it => it.sheet == sheet and it.grade == grade)
  claim sample_of(baskets, all_fish, sheet, grade) == sample_of(own_baskets, own_fish, sheet, grade)

  // Filtering twice is the same as filtering once. The proof is slow to find that by itself.
  prove own_baskets.filter(it => it.sheet == sheet and it.grade == grade) == own_baskets
  prove own_fish.filter(it => it.sheet == sheet and it.grade == grade and not it.is_struck)
    == all_fish.filter(it => it.sheet == sheet and it.grade == grade and not it.is_struck)
}

// Returns how many fish in the catch this many measured ones stand for. Without a sample basket
// there's nothing to scale by, and they stand for none.
pub fn Sample.scale(self, count: Size) -> Estimated {
  // It's count × caught ÷ sampled, to the nearest tenth.
  spec error = result.units * @sampled.units - 10 * count * @caught.units
  claim if @sampled > 0 { -@sampled.units < 2 * error <= @sampled.units } else { result == 0 }

  // There are never fewer fish than were seen, and a grade that's measured in full isn't inflated.
  claim if 0 < @sampled <= @caught { result.units >= 10 * count }
  claim if 0 < @sampled and @sampled == @caught { result.units == 10 * count }

  if @sampled <= 0 { return 0 }
  Estimated.units((20 * count * @caught.units + @sampled.units).floor_div(2 * @sampled.units))
}

pub fn Sample.count(self) -> Size { @measurements.size }

pub fn Sample.total(self) -> Estimated { @scale(@count()) }

pub fn Sample.is_in_use(self) -> Bool { @caught > 0 or @count() > 0 }

// This is for showing. The estimates are worked out from the weights themselves.
pub fn Sample.factor(self) -> F64? {
  if @sampled > 0 { F64(@caught) / F64(@sampled) } else { none }
}

pub fn Sample.unweighed_count(self) -> Size { @measurements.count(it => it.weight is none) }

// An unweighed fish counts at the typical weight for its length. No estimate uses this.
pub fn Sample.fish_weight(self, species: Species) -> Grams {
  claim result == weighed_part(@measurements) + guessed_part(@measurements, species)

  @measurements.filter_map(it => it.weight).sum(weight => weight) + @guessed_weight(species)
}

fn Sample.guessed_weight(self, species: Species) -> Grams {
  @measurements.filter(it => it.weight is none).sum(it => typical_weight(species, it.length))
}

spec fn weighed_part(measurements: [Measurement]) -> Grams {
  measurements.sum(it => if it.weight is some(weight) { weight } else { 0 })
}

spec fn guessed_part(measurements: [Measurement], species: Species) -> Grams {
  measurements.sum(it => if it.weight is none { typical_weight(species, it.length) } else { 0 })
}

// Something that keeps a grade out of the estimate, or makes its figures doubtful.
pub type Gap = no_sample_basket | no_fish | fish_too_light | fish_too_heavy

pub fn Sample.gap(self, species: Species) -> Gap? {
  // A grade that's left out of the estimate is always reported.
  claim (result is some(:no_sample_basket | :no_fish))
    == (@sampled <= 0 or @measurements.is_empty())

  // So is one whose fish and baskets differ by over a tenth of the baskets and a tenth of the
  // guess.
  spec guessed_tenths = guessed_part(@measurements, species).units
  spec fish_tenths = weighed_part(@measurements).units + guessed_tenths
  spec basket_grams = @sampled.units
  claim if @sampled > 0 and not @measurements.is_empty() {
    (result == :fish_too_light) == (10 * fish_tenths < 90 * basket_grams - guessed_tenths)
      and (result == :fish_too_heavy) == (10 * fish_tenths > 110 * basket_grams + guessed_tenths)
  }

  // With every fish weighed, nothing is allowed for a guess.
  claim if @sampled > 0
      and not @measurements.is_empty()
      and @measurements.all(it => it.weight is not none) {
    (result == :fish_too_light) == (fish_tenths < 9 * basket_grams)
      and (result == :fish_too_heavy) == (fish_tenths > 11 * basket_grams)
  }

  if @sampled <= 0 { return :no_sample_basket }
  if @count() == 0 { return :no_fish }

  // These are in tenths of a gram.
  (in_fish, in_baskets) = (@fish_weight(species).units, @sampled.units * 10)
  margin = (in_baskets + @guessed_weight(species).units) * balance_tolerance / 100
  if in_fish < in_baskets - margin { return :fish_too_light }
  if in_fish > in_baskets + margin { return :fish_too_heavy }
  none
}
