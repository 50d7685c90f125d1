// The estimated numbers at each length, for one species in a whole haul.
import ./basket { Basket }
import ./fish { Fish }
import ./length_class { ClassWidth, LengthClass, class_count, is_within, tally }
import ./sample { Estimated, Sample, sample_of }
import ./sheet { Grade, Sheet }
import ./units { Kilograms }

// What one grade adds to one length class.
pub data Share { grade: Grade, measured: Size, estimated: Estimated }

// It has a share for each of the estimate's samples, in their order.
pub data ClassEstimate { key class: LengthClass, shares: List<Share> }

pub fn ClassEstimate.measured(self) -> Int { @shares.sum(share => share.measured) }
pub fn ClassEstimate.total(self) -> Estimated { @shares.sum(share => share.estimated) }

// It has a sample for each grade that's in use, and the classes in which a fish was measured.
pub data Estimate { samples: List<Sample>, classes: List<ClassEstimate> }

spec fn is_scaled_from(share: Share, sample: Sample, class: Int, width: ClassWidth) -> Bool {
  share.grade == sample.grade
    and share.measured == sample.measurements.count(it => is_within(it.length, class, width))
    and share.estimated == sample.scale(share.measured)
}

spec fn is_empty_class(samples: [Sample], class: Int, width: ClassWidth) -> Bool {
  every sample in samples {
    sample.measurements.count(it => is_within(it.length, class, width)) == 0
  }
}

pub fn estimate(baskets: [Basket], all_fish: [Fish], sheet: Sheet, width: ClassWidth) -> Estimate {
  claim result.samples == Grade.all
    .map(grade => sample_of(baskets, all_fish, sheet, grade))
    .filter(sample => sample.caught > 0 or not sample.measurements.is_empty())

  claim result.classes == by_class(result.samples, width)
  claim result.caught() == baskets.filter(it => it.sheet == sheet).sum(it => it.weight)
  claim result.measured() == all_fish.count(it => it.sheet == sheet and not it.is_struck)

  proof each_basket_has_one_grade(baskets, sheet)
  proof each_fish_has_one_grade(all_fish, sheet)
  all_samples = Grade.all.map(grade => sample_of(baskets, all_fish, sheet, grade))
  samples = all_samples.filter(sample => sample.is_in_use())
  prove samples.sum(it => it.caught) == all_samples.sum(it => it.caught)
  prove samples.sum(it => it.count()) == all_samples.sum(it => it.count())
  Estimate { classes: by_class(samples, width), samples }
}

proof fn each_basket_has_one_grade(baskets: [Basket], sheet: Sheet) {
  claim baskets.filter(it => it.sheet == sheet).sum(it => it.weight) == Grade.all.sum(
    grade => baskets.filter(it => it.sheet == sheet and it.grade == grade).sum(it => it.weight)
  )

  if baskets.size > 0 { each_basket_has_one_grade(baskets[1..], sheet) }
}

proof fn each_fish_has_one_grade(all_fish: [Fish], sheet: Sheet) {
  claim all_fish.count(it => it.sheet == sheet and not it.is_struck) == Grade.all.sum(
    grade => all_fish.count(it => it.sheet == sheet and it.grade == grade and not it.is_struck)
  )

  if all_fish.size > 0 { each_fish_has_one_grade(all_fish[1..], sheet) }
}

fn by_class(samples: [Sample], width: ClassWidth) -> List<ClassEstimate> {
  // Each grade's fish are scaled by that grade's own weights.
  claim every row in result {
    row.shares.size == samples.size and every at in 0..samples.size {
      is_scaled_from(row.shares[at], samples[at], row.class, width)
    }
  }

  // Every class that has a fish in it is listed, and only once.
  claim every class in 0..class_count {
    result.any(row => row.class == class) or is_empty_class(samples, class, width)
  }

  claim every at in 1..result.size { result[at - 1].class < result[at].class }

  tallies = samples.map(sample => tally(sample.measurements.map(it => it.length), width))
  var rows = List<ClassEstimate>()
  for class in 0..class_count {
    if tallies.all(counts => counts[class] == 0) { continue }
    shares = List.filled_by(samples.size, at => share_of(samples[at], tallies[at][class]))
    rows.push(ClassEstimate { class, shares })
  }

  rows
}

fn share_of(sample: Sample, measured: Size) -> Share {
  Share { grade: sample.grade, measured, estimated: sample.scale(measured) }
}

// The two lists have the same fish, whatever their weights, flags and ear bones.
pub spec fn are_counted_alike(before: [Fish], after: [Fish]) -> Bool {
  before.size == after.size and every at, was in before {
    (after[at].sheet, after[at].grade, after[at].measurement.length, after[at].is_struck)
      == (was.sheet, was.grade, was.measurement.length, was.is_struck)
  }
}

// Giving or clearing a weight changes no grade's estimate for any class.
pub proof fn weights_change_no_share(
  baskets: [Basket],
  before: [Fish],
  after: [Fish],
  sheet: Sheet,
  grade: Grade,
  width: ClassWidth,
  class: LengthClass,
) {
  require are_counted_alike(before, after)

  claim estimated_in(class, sample_of(baskets, before, sheet, grade), width)
    == estimated_in(class, sample_of(baskets, after, sheet, grade), width)
  claim sample_of(baskets, before, sheet, grade).total()
    == sample_of(baskets, after, sheet, grade).total()
}

// Nor does it change the total.
pub proof fn weights_change_no_total(
  baskets: [Basket],
  before: [Fish],
  after: [Fish],
  sheet: Sheet,
  width: ClassWidth,
) {
  require are_counted_alike(before, after)

  claim estimate(baskets, before, sheet, width).total()
    == estimate(baskets, after, sheet, width).total()

  proof the_total_is_over_every_grade(baskets, before, sheet, width)
  proof the_total_is_over_every_grade(baskets, after, sheet, width)
  proof weights_change_no_share(baskets, before, after, sheet, :unsorted, width, 0)
  proof weights_change_no_share(baskets, before, after, sheet, :small, width, 0)
  proof weights_change_no_share(baskets, before, after, sheet, :large, width, 0)
}

proof fn the_total_is_over_every_grade(
  baskets: [Basket],
  all_fish: [Fish],
  sheet: Sheet,
  width: ClassWidth,
) {
  claim estimate(baskets, all_fish, sheet, width).total()
    == Grade.all.sum(grade => sample_of(baskets, all_fish, sheet, grade).total())
}

pub spec fn estimated_in(class: Int, sample: Sample, width: ClassWidth) -> Estimated {
  sample.scale(sample.measurements.count(it => is_within(it.length, class, width)))
}

pub fn Estimate.total(self) -> Estimated {
  // The grades are added up after they're scaled, and are never pooled first.
  claim result == @samples.sum(sample => sample.scale(sample.measurements.size))

  @samples.sum(sample => sample.total())
}

pub fn Estimate.measured(self) -> Int { @samples.sum(sample => sample.count()) }
pub fn Estimate.caught(self) -> Kilograms { @samples.sum(sample => sample.caught) }

// Whether some of the catch is left out, because a grade has no sample basket or no fish.
pub fn Estimate.is_partial(self) -> Bool {
  claim result == @samples.any(sample => sample.sampled <= 0 or sample.measurements.is_empty())

  @samples.any(sample => sample.factor() is none or sample.count() == 0)
}

// Each fish counts as many times as it's scaled, so the mean is the catch's and not the sample's.
pub fn Estimate.mean_length(self) -> F64? {
  var centimeters = 0.0, fish = 0.0
  for sample in @samples {
    factor = sample.factor() else continue
    centimeters += factor * F64(sample.measurements.sum(it => it.length))
    fish += factor * F64(sample.count())
  }

  if fish > 0.0 { centimeters / fish } else { none }
}
