import icons { Icon }
import ../rules/sheet { Sheet }
import ../state/place
import ../state/store
import ./baskets_step { BasketsStep }
import ./haul_header { HaulHeader, NewHaulButton }

pub view HaulScreen() {
  if place.haul_id is some(id) and store.survey.hauls.get(id) is some(haul) {
    <HaulHeader key={id} id={id} haul={haul}/>
    if place.sheet is some(sheet) {
      <SpeciesPicker sheet={sheet}/>
      <BasketsStep key={sheet} sheet={sheet}/>
    } else {
      <p class="empty">"This survey has no species yet."</p>
    }
  } else {
    <div class="empty">
      <Icon name={icons.ship}/>
      <h1>"No hauls yet"</h1>
      <p>
        "When the net is aboard, enter the haul. Then weigh its baskets and measure a few of them."
      </p>
      <NewHaulButton class="primary"/>
    </div>
  }
}

view SpeciesPicker(sheet: Sheet) {
  <div class="species-picker" role="group" aria-label="Species">
    for id, species in store.survey.species {
      its_sheet = Sheet { ..sheet, species: id }
      <button
        class.has-entries={store.survey.has_entries(other => other == its_sheet)}
        aria-pressed={id == sheet.species}
        on.click={place.open_species(id)}
      >
        {species.name}
      </button>
    }
  </div>
}
