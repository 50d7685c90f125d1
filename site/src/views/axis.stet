// A chart's axis, which begins and ends at round numbers.
pub data Axis { low: F64, high: F64, step: F64 }

// Returns an axis that covers these values in about this many steps, each of at least 1.
pub fn Axis.covering(low: F64, high: F64, steps: Int) -> Axis {
  least_step = max((high - low) / F64(steps), 1.0)
  power = F64(10).pow(least_step.log10().floor())
  step = power * ([1.0, 2.0, 5.0].first_where(digit => digit * power >= least_step) else 10.0)
  start = (low / step).floor() * step
  Axis { low: start, high: max((high / step).ceil() * step, start + step), step }
}

pub fn Axis.ticks(self) -> List<F64> {
  steps = ((@high - @low) / @step).round().to_int_clamped(1, 100)
  List.filled_by(steps + 1, index => @low + F64(index) * @step)
}

// Returns how far along the axis a value is, as a percentage.
pub fn Axis.percent(self, value: F64) -> F64 {
  ((value - @low) / (@high - @low) * 100.0).round_to(3)
}

expect Axis.covering(17.0, 46.0, 6).ticks() == [15.0, 20.0, 25.0, 30.0, 35.0, 40.0, 45.0, 50.0]
expect Axis.covering(0.0, 730.0, 4).ticks() == [0.0, 200.0, 400.0, 600.0, 800.0]
expect Axis.covering(0.0, 0.0, 4).ticks() == [0.0, 1.0]
expect Axis.covering(20.0, 40.0, 4).percent(25.0) == 25.0
