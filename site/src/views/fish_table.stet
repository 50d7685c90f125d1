import fields
import icons { Icon }
import extra/data_table { Column, DataTable, actions_column, column }
import ../rules/fish { Envelope }
import ../rules/sheet { Grade }
import ../rules/survey { Survey }
import ../rules/units { Length, Weight }
import ../state/store
import ./fish_dialog { FishDialog }
import ./parts { GradeLabel }

data FishRow {
  number: Int,
  haul: Int,
  species: Text,
  grade: Grade,
  length: Length,
  weight: Weight?,
  envelope: Envelope?,
  notes: Text,
  is_struck: Bool,
}

FishRow is fields.Fields

// Lists the fish at these positions in the log, with the buttons that put mistakes right.
pub view FishTable(
  positions: List<Size>,
  columns: List<Column>,
  default_sort: Str,
  label: Str,
  empty: Str,
) {
  var correcting: Size? = none

  live rows = positions.filter_map(position => row_for(store.survey, position))
  live all_columns =
    columns + [column("notes", "Notes", cell_class: "wrap"), actions_column("Actions", width: 96)]
  live table =
    data_table.table(@rows, row => "{row.number}", @all_columns, default_sort: default_sort)

  <DataTable table={@table} label={label} empty={empty} class="fish-table">
    view cell(row, field) {
      // A phone's card leaves out a cell that has nothing in it.
      if (field == "envelope" and row.envelope is none)
          or (field == "notes" and row.notes.is_empty()) {
        return
      }
      <span class="cell" class.struck={row.is_struck and field is not "notes" | "actions"}>
        match field {
          "number" => "{row.number}"
          "grade" => <GradeLabel grade={row.grade}/>
          "weight" if row.weight is none => "–"
          "envelope" => if row.envelope is some(envelope) {
            <span class="envelope">"{envelope}"</span>
          }
          "actions" => <Actions row={row} on.correct={@correcting = row.number - 1}/>
          else => "{@table.cell_text(row, field)}"
        }
      </span>
    }
  </DataTable>
  if @correcting is some(position) and store.survey.log.all.get(position) is some(fish) {
    <FishDialog
      position={position}
      fish={fish}
      species={store.survey.species[fish.sheet.species]}
      on.close={@correcting = none}
    />
  }
}

view Actions(row: FishRow, on.correct) {
  verb = if row.is_struck { "Restore" } else { "Strike out" }

  <button
    class="ghost icon small"
    aria-label="Correct fish {row.number}"
    data-tip="Correct"
    on.click={on.correct()}
  >
    <Icon name={icons.pencil}/>
  </button>
  <button
    class="ghost icon small"
    aria-label="{verb} fish {row.number}"
    data-tip="{verb}"
    on.click={store.set_struck(row.number - 1, not row.is_struck)}
  >
    <Icon name={if row.is_struck { icons.undo_2 } else { icons.strikethrough }}/>
  </button>
}

fn row_for(survey: Survey, position: Size) -> FishRow? {
  fish = try survey.log.all.get(position)
  FishRow {
    number: position + 1,
    haul: survey.hauls[fish.sheet.haul].number,
    species: survey.species[fish.sheet.species].name,
    grade: fish.grade,
    length: fish.measurement.length,
    weight: fish.measurement.weight,
    envelope: fish.envelope(),
    notes: fish.notes(),
    is_struck: fish.is_struck,
  }
}
