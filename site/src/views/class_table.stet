import fields
import extra/data_table { Column, column }
import ../rules/estimate { ClassEstimate, Estimate }
import ../rules/length_class { ClassWidth, LengthClass }
import ../rules/sample { Estimated }
import ../rules/sheet { Grade }
import ./parts { one_page }
import ./wording { tenths }

data ClassRow { class: LengthClass, measured: Int, total: Estimated }
ClassRow is fields.Fields

pub view ClassTable(estimate: Estimate, width: ClassWidth) {
  var query = one_page()

  live rows = estimate.classes.map(it => ClassRow {
    class: it.class,
    measured: it.measured(),
    total: it.total(),
  })

  live columns = columns_for(estimate)
  live table =
    data_table.table(@rows, row => "{row.class}", @columns, query: @query, on.query: @query = value)

  <data_table.Table
    table={@table}
    label="Numbers by length class"
    cards={false}
    class="class-table"
  >
    view cell(row, field) {
      match field {
        "class" => "{width.range(row.class)}"
        "measured" => "{row.measured}"
        "total" => <strong>{figure(row.total)}</strong>
        else => "{figure(share_in(estimate, row.class, Grade.from_name(field)))}"
      }
    }
  </data_table.Table>
}

// A lone grade gets no column, since that would repeat the total.
fn columns_for(estimate: Estimate) -> List<Column> {
  var columns: List<Column> = [
    column("class", "Length (cm)", sortable: false),
    column("measured", "Measured", sortable: false),
  ]
  if estimate.samples.size > 1 {
    for sample in estimate.samples {
      columns.push(column(sample.grade.name, sample.grade.label, numeric: true, has_data: false))
    }
  }

  columns.push(column("total", "Whole haul", sortable: false))
  columns
}

fn share_in(estimate: Estimate, class: LengthClass, grade: Grade?) -> Estimated {
  row = estimate.classes.first_where(it => it.class == class) else return 0
  row.shares.filter(share => share.grade == grade).sum(share => share.estimated)
}

fn figure(estimated: Estimated) -> Text {
  if estimated == 0 { "–" } else { tenths(estimated) }
}
