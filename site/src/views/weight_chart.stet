import ../rules/plausibility { expected_range }
import ../rules/sheet { Sheet }
import ../rules/species { Species }
import ../rules/units { Centimeters, Length, Measurement, Weight }
import ../state/store
import ./axis { Axis }
import ./plot { Plot }
import ./wording { centimeters, grams }

const band_segments = 50

data Point { length: Length, weight: Weight }

// Plots each weighed fish's weight against its length, over the band of weights that pass without a
// query.
pub view WeightChart(sheet: Sheet, species: Species, typed: Measurement?) {
  live measured = store.survey.log.all.filter(fish => fish.counts_on(sheet))
  live points = @measured.filter_map(fish => point_of(fish.measurement))
  live typed_point = if typed is some(measurement) { point_of(measurement) } else { none }
  live axes = axes_for(@points, @typed_point, species)

  (x, y) = @axes

  <section class="panel weight-chart">
    <div class="heading">
      <h2>"Weight for length"</h2>
      <small>"A fish outside the band is queried. Red ones were confirmed."</small>
    </div>
    <Plot
      label="The weights and lengths of {@points.size} fish"
      x={x}
      x_title="Length (cm)"
      y={y}
      y_title="Weight (g)"
    >
      <svg viewBox="0 0 100 100" preserveAspectRatio="none" width="100%" height="100%">
        <polygon class="band" points={band(species, x, y)}/>
      </svg>
      for index, fish in @measured key index {
        point = point_of(fish.measurement) else continue
        <Dot
          class="dot grade-{fish.grade.name}"
          class.odd={fish.confirmed is not none}
          r="3.5"
          at={point}
          x={x}
          y={y}
        />
      }
      if @typed_point is some(point) {
        <Dot class="typed" r="7" at={point} x={x} y={y}/>
      }
    </Plot>
  </section>
}

fn point_of(measurement: Measurement) -> Point? {
  Point { length: measurement.length, weight: try measurement.weight }
}

view Dot(at: Point, x: Axis, y: Axis, ...circle) {
  <circle
    ...
    cx="{x.percent(F64(at.length))}%"
    cy="{100.0 - y.percent(F64(at.weight))}%"
    data-tip="{centimeters(at.length)}, {grams(at.weight)}"
  />
}

fn axes_for(take shown: List<Point>, typed: Point?, species: Species) -> (Axis, Axis) {
  if typed is some(point) { shown.push(point) }

  shortest = F64(shown.map(it => it.length).min() else 0.1)
  longest = F64(shown.map(it => it.length).max() else species.longest)
  heaviest = shown.map(it => it.weight).max().map(it => F64(it)) else species.typical_grams(longest)
  (Axis.covering(shortest * 0.95, longest * 1.05, 8), Axis.covering(0.0, heaviest * 1.05, 6))
}

// Returns the band's outline, along its top and then back along its bottom.
fn band(species: Species, x: Axis, y: Axis) -> Text {
  var top = List<Text>(), bottom = List<Text>()
  for segment in 0..=band_segments {
    along = x.low + (x.high - x.low) * F64(segment) / F64(band_segments)
    length: Length =
      Centimeters.units((along * 10.0).round().to_int_clamped(1, species.longest.units))
    range = expected_range(species, length)
    top.push(corner(x.percent(F64(length)), y.percent(F64(range.heaviest))))
    bottom.push(corner(x.percent(F64(length)), y.percent(F64(range.lightest))))
  }

  (top + bottom.reversed()).join(" ")
}

fn corner(across: F64, up: F64) -> Text { "{across.to_fixed(1)},{(100.0 - up).to_fixed(1)}" }
