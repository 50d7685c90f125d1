import calls { Edit }
import editing { Draft }
import widgets/dialog
import ../rules/length_class { ClassWidth }
import ../rules/plausibility { expected_range }
import ../rules/sheet { SpeciesId }
import ../rules/species { Species, TargetScope, Weighing }
import ../rules/units { Length }
import ../state/store
import ./parts { FormDialog, Problem }
import ./typed_number { with_decimal_comma }
import ./wording { centimeters, explain, grams }

// Edits the species that has this id, or a new one if there's no id.
pub view SpeciesDialog(id: SpeciesId?, species: Species?, on.close) {
  var draft = Draft.of(species)
  var problem: Text? = none

  fn update(saved: Species, change: Edit<Species>) { save(change.over(saved)) }

  fn save(entered: Species) {
    store.save_species(id, entered) catch refusal {
      @problem = explain(refusal)
      return
    }

    on.close()
  }

  action remove(known: SpeciesId, name: Text) {
    skip if running

    is_agreed = await dialog.confirm(
      "Remove {name}?",
      detail: "Its length classes, its target and the limits for its queries will go.",
      accept: "Remove it",
      decline: "Keep it",
      is_destructive: true,
    )
    if not is_agreed { return }
    store.remove_species(known) catch refusal {
      @problem = explain(refusal)
      return
    }

    on.close()
  }

  <FormDialog
    title={if id is none { "New species" } else { "Sampling protocol" }}
    on.close={on.close()}
  >
    <form
      edits={edit @draft}
      key={id}
      on.submit={if species is some(saved) { update(saved, form) } else { save(form) }}
    >
      <TargetFields draft={edit @draft}/>
      <WeighingFields draft={edit @draft}/>
      <QueryFields draft={edit @draft}/>
      <Problem message={@problem}/>
      <footer>
        <button class="primary">"Save species"</button>
        <button type="button" on.click={on.close()}>"Cancel"</button>
        if id is some(known)
            and species is some(saved)
            and not store.survey.has_entries(sheet => sheet.species == known) {
          <button type="button" class="danger end" on.click={remove(known, saved.name)}>
            "Remove species"
          </button>
        }
      </footer>
    </form>
  </FormDialog>
}

view TargetFields(edit draft: Draft<Species?>) {
  <div class="fields in-pairs">
    <label>"Name" <input value={edit @draft.name}/></label>
    <label>
      "Length classes"
      <select value={edit @draft.class_width}>
        for width in ClassWidth.all { <option value={width.name}>{width.label}</option> }
      </select>
    </label>
    <label>"Ear bones per class" <input inputmode="numeric" value={edit @draft.target}/></label>
    <label>
      "Counted"
      <select value={edit @draft.target_scope}>
        for scope in TargetScope.all { <option value={scope.name}>{scope.label}</option> }
      </select>
    </label>
  </div>
}

view WeighingFields(edit draft: Draft<Species?>) {
  <div class="fields in-pairs">
    <label>
      "Weigh"
      <select value={edit @draft.weighing}>
        for weighing in Weighing.all { <option value={weighing.name}>{weighing.label}</option> }
      </select>
    </label>
    <label>
      "Query an unweighed fish under (cm)"
      <input inputmode="decimal" value={edit @draft.shortest_unweighed}/>
    </label>
  </div>
}

view QueryFields(edit draft: Draft<Species?>) {
  <p class="muted">"A typical fish weighs a × length"<sup>"b"</sup>", in grams and centimeters."</p>
  <div class="fields in-pairs">
    <label>"Coefficient a" <input inputmode="decimal" value={edit @draft.coefficient}/></label>
    <label>
      "Exponent b"
      <input
        inputmode="decimal"
        value={edit @draft.exponent}
        on.input={@draft.exponent = with_decimal_comma(@draft.exponent, value, editing.enter)}
      />
    </label>
    <label>
      "Query a weight off by more than (%)"
      <input inputmode="numeric" value={edit @draft.tolerance}/>
    </label>
    <label>
      "Query a length over (cm)" <input inputmode="decimal" value={edit @draft.longest}/>
    </label>
  </div>
  if @draft.value() is some(species) {
    <p class="muted" role="status">"These pass without a query: {example_range(species)}."</p>
  }
}

// Shows what a species' figures come to, as in "80 g to 90 g at 20 cm".
pub fn example_range(species: Species) -> Text {
  length: Length = if species.longest < 30 { species.longest } else { 30 }
  range = expected_range(species, length)
  "{grams(range.lightest)} to {grams(range.heaviest)} at {centimeters(length)}"
}
