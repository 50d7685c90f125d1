import ../rules/estimate { ClassEstimate, Estimate }
import ../rules/length_class { ClassWidth }
import ./axis { Axis }
import ./plot { Plot }
import ./wording { tenths }

// The estimated numbers at each length, with each grade's share stacked on the last.
pub view LengthChart(estimate: Estimate, width: ClassWidth) {
  first = estimate.classes.first() else return
  last = estimate.classes.last() else return
  tallest = estimate.classes.map(row => row.total()).max() else return
  x = Axis.covering(edge(first.class, width), edge(last.class + 1, width), 8)
  y = Axis.covering(0.0, F64(tallest), 5)

  <Plot
    label="Estimated numbers at each length, which the table also gives"
    x={x}
    x_title="Length (cm)"
    y={y}
    y_title="Fish in the haul"
  >
    for row in estimate.classes { <Bar row={row} width={width} x={x} y={y}/> }
  </Plot>
}

view Bar(row: ClassEstimate, width: ClassWidth, x: Axis, y: Axis) {
  left = x.percent(edge(row.class, width))
  right = x.percent(edge(row.class + 1, width))

  <g
    class="bar"
    data-tip="{width.range(row.class)} cm: {tenths(row.total())} fish, from {row.measured()} measured"
  >
    for index, share in row.shares if share.estimated > 0 key index {
      top = row.shares[..index + 1].sum(below => below.estimated)
      <rect
        class="grade-{share.grade.name}"
        x="{left}%"
        width="{right - left}%"
        y="{100.0 - y.percent(F64(top))}%"
        height="{y.percent(F64(share.estimated))}%"
      />
    }
  </g>
}

// Returns where a class begins, in centimeters.
fn edge(class: Int, width: ClassWidth) -> F64 { F64(class * width.millimeters) / 10.0 }
