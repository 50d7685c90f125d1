import fields
import icons { Icon }
import extra/data_table { actions_column, column }
import ../rules/sheet { SpeciesId }
import ../rules/species { Species }
import ../state/store
import ./parts { one_page }
import ./species_dialog { SpeciesDialog, example_range }
import ./wording { centimeters }

data SpeciesRow {
  id: SpeciesId,
  name: Text,
  classes: Text,
  target: Text,
  weighing: Text,
  weights: Text,
  longest: Text,
  shortest: Text,
}

SpeciesRow is fields.Fields

pub view ProtocolScreen() {
  var is_adding = false

  <header class="heading">
    <hgroup>
      <h1>"Protocol"</h1>
      <p>
        "The starting figures are rough ones for the North Sea. Check them against your survey's manual."
      </p>
    </hgroup>
    <button on.click={@is_adding = true}><Icon name={icons.plus}/>"Add a species"</button>
  </header>
  <section class="panel">
    <SpeciesTable/>
    <small>
      "New length classes regroup every haul. New targets and limits apply from the next fish, and change none that's recorded."
    </small>
  </section>
  if @is_adding {
    <SpeciesDialog id={none} species={none} on.close={@is_adding = false}/>
  }
}

view SpeciesTable() {
  var editing: SpeciesId? = none
  var query = one_page()

  live rows = store.survey.species.map(row_for)
  live columns = [
    column("name", "Species"),
    column("classes", "Class width"),
    column("target", "Ear bones", sortable: false),
    column("weighing", "Weigh", sortable: false),
    column("weights", "Weights that pass", sortable: false),
    column("longest", "Longest", sortable: false),
    column("shortest", "Shortest unweighed", sortable: false),
    actions_column("Actions"),
  ]
  live table =
    data_table.table(@rows, row => "{row.id}", @columns, query: @query, on.query: @query = value)

  <data_table.Table
    table={@table}
    label="Species"
    empty="There are no species yet."
    class="species-table"
  >
    view cell(row, field) {
      if field == "actions" {
        <button class="ghost icon" aria-label="Edit {row.name}" on.click={@editing = row.id}>
          <Icon name={icons.pencil}/>
        </button>
      } else {
        "{@table.cell_text(row, field)}"
      }
    }
  </data_table.Table>
  if @editing is some(id) and store.survey.species.get(id) is some(species) {
    <SpeciesDialog id={id} species={species} on.close={@editing = none}/>
  }
}

fn row_for(id: SpeciesId, species: Species) -> SpeciesRow {
  SpeciesRow {
    id,
    name: species.name,
    classes: species.class_width.label,
    target: if species.target == 0 {
      "None"
    } else {
      "{species.target} per class {species.target_scope.label}"
    },
    weighing: species.weighing.label,
    weights: "±{species.tolerance}%: {example_range(species)}",
    longest: centimeters(species.longest),
    shortest: centimeters(species.shortest_unweighed),
  }
}
