// Scales the fish that were measured in one grade up to all that were caught in it.
import ./basket { Basket }
import ./fish { Fish }
import ./sheet { Grade, Sheet }
import ./units { Grams, Kilograms, Measurement }

// An estimate keeps its tenths, since rounding each of many small classes would skew their sum.
pub type Estimated = Decimal(1)

// How far the fish's weights may be from their baskets', as a percentage, since a basket drips.
pub const balance_tolerance = 10

pub data Sample {
  grade: Grade,
  caught: Kilograms,
  sampled: Kilograms,
  measurements: List<Measurement>,
}

pub fn sample_of(baskets: [Basket], all_fish: [Fish], sheet: Sheet, grade: Grade) -> Sample {
  spec own_baskets = baskets.filter(basket => basket.sheet == sheet and basket.grade == grade)
  spec own_fish =
    all_fish.filter(fish => fish.sheet == sheet and fish.grade == grade and not fish.is_struck)
  claim result.grade == grade
  claim result.caught == own_baskets.sum(basket => basket.weight)
  claim result.sampled
    == own_baskets.filter(basket => basket.is_sample).sum(basket => basket.weight)
  claim result.measurements == own_fish.map(fish => fish.measurement)
  claim result.count()
    == all_fish.count(it => it.sheet == sheet and it.grade == grade and not it.is_struck)
  claim 0 <= result.sampled <= result.caught

  weighed = baskets.filter(basket => basket.sheet == sheet and basket.grade == grade)
  measured = all_fish.filter(fish => fish.counts_on(sheet) and fish.grade == grade)
  Sample {
    grade,
    caught: weighed.sum(basket => basket.weight),
    sampled: weighed.filter(basket => basket.is_sample).sum(basket => basket.weight),
    measurements: measured.map(fish => fish.measurement),
  }
}

// Whatever is weighed or measured in one grade, haul or species, no other's sample changes.
pub proof fn samples_are_independent(
  baskets: [Basket],
  all_fish: [Fish],
  sheet: Sheet,
  grade: Grade,
) {
  spec own_baskets = baskets.filter(it => it.sheet == sheet and it.grade == grade)
  spec own_fish = all_fish.filter(it => it.sheet == sheet and it.grade == grade)
  claim sample_of(baskets, all_fish, sheet, grade) == sample_of(own_baskets, own_fish, sheet, grade)

  // Filtering twice is the same as filtering once. The proof is slow to find that by itself.
  prove own_baskets.filter(it => it.sheet == sheet and it.grade == grade) == own_baskets
  prove own_fish.filter(it => it.sheet == sheet and it.grade == grade and not it.is_struck)
    == all_fish.filter(it => it.sheet == sheet and it.grade == grade and not it.is_struck)
}

// Returns how many fish in the catch this many measured ones stand for. Without a sample basket
// there's nothing to scale by, and they stand for none.
pub fn Sample.scale(self, count: Size) -> Estimated {
  // It's count × caught ÷ sampled, to the nearest tenth.
  spec error = result.units * @sampled.units - 10 * count * @caught.units
  claim if @sampled > 0 { -@sampled.units < 2 * error <= @sampled.units } else { result == 0 }

  // There are never fewer fish than were seen, and a grade that's measured in full isn't inflated.
  claim if 0 < @sampled <= @caught { result.units >= 10 * count }
  claim if 0 < @sampled and @sampled == @caught { result.units == 10 * count }

  if @sampled <= 0 { return 0 }
  Estimated.units((20 * count * @caught.units + @sampled.units).floor_div(2 * @sampled.units))
}

pub fn Sample.count(self) -> Size { @measurements.size }

pub fn Sample.total(self) -> Estimated { @scale(@count()) }

pub fn Sample.is_in_use(self) -> Bool { @caught > 0 or @count() > 0 }

// This is for showing. The estimates are worked out from the weights themselves.
pub fn Sample.factor(self) -> F64? {
  if @sampled > 0 { F64(@caught) / F64(@sampled) } else { none }
}

pub fn Sample.fish_weight(self) -> Grams { @measurements.sum(measurement => measurement.weight) }

// Something that keeps a grade out of the estimate, or makes its figures doubtful.
pub type Gap = no_sample_basket | no_fish | fish_too_light | fish_too_heavy

pub fn Sample.gap(self) -> Gap? {
  // A grade that's left out of the estimate is always reported.
  claim (result is some(:no_sample_basket | :no_fish))
    == (@sampled <= 0 or @measurements.is_empty())

  // So is one whose fish weigh over a tenth more or less than their baskets.
  spec fish_tenths = @measurements.sum(it => it.weight).units
  spec basket_grams = @sampled.units
  claim if @sampled > 0 and not @measurements.is_empty() {
    (result == :fish_too_light) == (fish_tenths < 9 * basket_grams)
      and (result == :fish_too_heavy) == (fish_tenths > 11 * basket_grams)
  }

  if @sampled <= 0 { return :no_sample_basket }
  if @count() == 0 { return :no_fish }

  // Both are in tenths of a gram.
  (in_fish, in_baskets) = (@fish_weight().units, @sampled.units * 10)
  if in_fish * 100 < in_baskets * (100 - balance_tolerance) { return :fish_too_light }
  if in_fish * 100 > in_baskets * (100 + balance_tolerance) { return :fish_too_heavy }
  none
}
