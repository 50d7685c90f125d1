import fields
import extra/data_table { column }
import ../rules/estimate { Estimate }
import ../rules/recording { awaiting_ear_bone }
import ../rules/sample { Estimated }
import ../rules/sheet { HaulId, Sheet, SpeciesId }
import ../rules/species { Species }
import ../rules/survey { Survey }
import ../rules/units { Kilograms }
import ../state/store
import ./leaving
import ./parts { one_page }
import ./wording { kilograms, tenths }

table Status   | label: Str {
  partial      | "Unfinished"
  ear_bone_due | "Ear bone due"
  unbalanced   | "Check weights"
  balanced     | "Weights agree"
}

data CatchRow {
  id: SpeciesId,
  species: Text,
  caught: Kilograms,
  measured: Int,
  total: Estimated,
  status: Status,
}

CatchRow is fields.Fields

// Every species in a haul, with what's left to do before the deck is washed down.
pub view HaulSummary(haul: HaulId) {
  var query = one_page()

  live rows = store.survey.sheets_in(haul).map(sheet => row_for(store.survey, sheet))
  live columns = [
    column("species", "Species"),
    column("caught", "Caught"),
    column("measured", "Measured"),
    column("total", "Estimated"),
    column("status", "Status"),
  ]
  live table =
    data_table.table(@rows, row => "{row.id}", @columns, query: @query, on.query: @query = value)

  <section class="panel">
    <h2>"All species in this haul"</h2>
    <data_table.Table table={@table} label="All species in this haul" class="catch-table">
      view cell(row, field) {
        match field {
          "species" => <button
            class="link"
            aria-label="Show {row.species}"
            on.click={leaving.open_species(row.id)}
          >
            {row.species}
          </button>
          "caught" => "{kilograms(row.caught)}"
          "measured" => "{row.measured}"
          "total" => <strong>{tenths(row.total)}</strong>
          else => <span
            class="status"
            class.success={row.status == :balanced}
            class.warning={row.status != :balanced}
          >
            {row.status.label}
          </span>
        }
      }
    </data_table.Table>
  </section>
}

fn row_for(survey: Survey, sheet: Sheet) -> CatchRow {
  (estimate, species) = (survey.estimate_for(sheet), survey.species[sheet.species])
  CatchRow {
    id: sheet.species,
    species: species.name,
    caught: estimate.caught(),
    measured: estimate.measured(),
    total: estimate.total(),
    status: status_of(estimate, species, awaiting_ear_bone(survey, sheet) is not none),
  }
}

fn status_of(estimate: Estimate, species: Species, is_ear_bone_due: Bool) -> Status {
  if estimate.is_partial() { return :partial }
  if is_ear_bone_due { return :ear_bone_due }
  if estimate.samples.any(sample => sample.gap(species) is not none) {
    :unbalanced
  } else {
    :balanced
  }
}
