import calls { Edit }
import editing { Draft }
import widgets/dialog
import ../rules/haul { Haul }
import ../rules/sheet { HaulId }
import ../state/store
import ./leaving
import ./parts { FormDialog, Problem }
import ./typed_number { with_decimal_comma }
import ./under_query
import ./wording { explain }

// Edits the haul that has this id, or a new one if there's no id.
pub view HaulDialog(id: HaulId?, haul: Haul, on.close) {
  var draft = Draft.of(haul)
  var problem: Text? = none

  fn save(change: Edit<Haul>) {
    entered = change.over(haul)
    saved_id = store.save_haul(id, entered) catch refusal {
      @problem = explain(refusal)
      return
    }

    leaving.open_haul(saved_id)
    if id is none { leaving.open_step(:baskets) }
    on.close()
  }

  action remove(known: HaulId) {
    skip if running

    queried = under_query.entries.first()
    also = queried.map(it => ", and so will the queried {it.description()}") else ""
    is_agreed = await dialog.confirm(
      "Remove haul {haul.number}?",
      detail: "Its details will go{also}.",
      accept: "Remove it",
      decline: "Keep it",
      is_destructive: true,
    )
    if not is_agreed { return }
    store.remove_haul(known) catch refusal {
      @problem = explain(refusal)
      return
    }

    on.close()
  }

  <FormDialog title={if id is none { "New haul" } else { "Haul details" }} on.close={on.close()}>
    <form edits={edit @draft} key={id} on.submit={save(form)}>
      <div class="fields">
        <label>"Haul number" <input inputmode="numeric" value={edit @draft.number}/></label>
        <label>"Station" <input value={edit @draft.station} autofocus/></label>
        <label>"Gear" <input value={edit @draft.gear}/></label>
        <label>"Date" <input type="date" value={edit @draft.date}/></label>
        <label>"Start time" <input type="time" value={edit @draft.start}/></label>
        <label>"Tow (minutes)" <input inputmode="numeric" value={edit @draft.minutes}/></label>
        <label>
          "Latitude"
          <input
            value={edit @draft.latitude}
            on.input={@draft.latitude = with_decimal_comma(@draft.latitude, value, editing.enter)}
          />
        </label>
        <label>
          "Longitude"
          <input
            value={edit @draft.longitude}
            on.input={@draft.longitude = with_decimal_comma(@draft.longitude, value, editing.enter)}
          />
        </label>
        <label>"Depth (m)" <input inputmode="numeric" value={edit @draft.depth}/></label>
      </div>
      <label>"Notes" <textarea value={edit @draft.notes}></textarea></label>
      <small>
        "Only the number is needed now. Positions are in decimal degrees, negative for south and west."
      </small>
      <Problem message={@problem}/>
      <footer>
        <button class="primary">"Save haul"</button>
        <button type="button" on.click={on.close()}>"Cancel"</button>
        if id is some(known) and not store.survey.has_entries(sheet => sheet.haul == known) {
          <button type="button" class="danger end" on.click={remove(known)}>"Remove haul"</button>
        }
      </footer>
    </form>
  </FormDialog>
}
