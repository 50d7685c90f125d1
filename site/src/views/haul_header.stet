import icons { Icon }
import locale
import ../rules/haul { Haul, HaulNumber }
import ../rules/sheet { HaulId }
import ../state/store
import ./haul_dialog { HaulDialog }
import ./leaving

pub view HaulHeader(id: HaulId, haul: Haul) {
  var is_editing = false

  <header class="haul-header">
    <hgroup>
      <h1>{title_of(haul)}</h1>
      <p class="haul-details">{details_of(haul)}</p>
      if not haul.notes.is_blank() { <p class="haul-notes">{haul.notes}</p> }
    </hgroup>
    <div class="row screen-only">
      <select aria-label="Open a haul" value={id} on.change={leaving.open_haul(value)}>
        for other_id, other in store.survey.hauls {
          <option value="{other_id}">{title_of(other)}</option>
        }
      </select>
      <button on.click={@is_editing = true}><Icon name={icons.pencil}/>"Details"</button>
      <NewHaulButton/>
    </div>
  </header>
  if @is_editing {
    <HaulDialog id={id} haul={haul} on.close={@is_editing = false}/>
  }
}

pub view NewHaulButton(...button) {
  var suggested: Haul? = none

  // Saving the haul opens it, but she's asked before she has typed its details.
  action begin() {
    skip if running

    if await leaving.may_leave() { @suggested = next_haul() }
  }

  <button ... on.click={begin()}><Icon name={icons.plus}/>"New haul"</button>
  if @suggested is some(haul) {
    <HaulDialog id={none} haul={haul} on.close={@suggested = none}/>
  }
}

fn next_haul() -> Haul {
  today = locale.local_date(Clock.now())
  latest = store.survey.hauls.values().max_by(haul => haul.number)
    else return Haul { number: 1, date: today }
  Haul {
    number: HaulNumber.of(latest.number + 1) else latest.number,
    date: today,
    gear: latest.gear,
  }
}

fn title_of(haul: Haul) -> Text {
  if haul.station.is_blank() { "Haul {haul.number}" } else { "Haul {haul.number} · {haul.station}" }
}

fn details_of(haul: Haul) -> Text {
  details: List<Text?> = [
    haul.date.map(day => locale.date(day)),
    haul.start.map(time => "{time.hour.zero_pad(2)}:{time.minute.zero_pad(2)}"),
    haul.minutes.map(minutes => "{minutes} min tow"),
    haul.depth.map(depth => "{depth} m deep"),
    haul.position(),
    haul.gear,
  ]
  details.filter_map(detail => detail).filter(detail => not detail.is_blank()).join(" · ")
}
