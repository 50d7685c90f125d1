import icons { Icon }
import widgets/tabs
import ../rules/haul { Haul }
import ../rules/sheet { Sheet }
import ../rules/species { Species }
import ../state/place { Step }
import ../state/store
import ./baskets_step { BasketsStep }
import ./estimate_step { EstimateStep }
import ./haul_header { HaulHeader, NewHaulButton }
import ./leaving
import ./measure_step { MeasureStep }

pub view HaulScreen() {
  if place.haul_id is some(id) and store.survey.hauls.get(id) is some(haul) {
    <HaulHeader key={id} id={id} haul={haul}/>
    if place.sheet is some(sheet) and store.survey.species.get(sheet.species) is some(species) {
      <Steps sheet={sheet} haul={haul} species={species}/>
    } else {
      <p class="empty">"This survey has no species yet. Add one under Protocol."</p>
    }
  } else {
    <div class="empty">
      <Icon name={icons.ship}/>
      <h1>"No hauls yet"</h1>
      <p>
        "When the net is aboard, enter the haul. Then weigh its baskets and measure a few of them."
      </p>
      <NewHaulButton class="primary"/>
    </div>
  }
}

view Steps(sheet: Sheet, haul: Haul, species: Species) {
  <div class="heading screen-only">
    <tabs.Tabs
      id="steps"
      class="steps"
      aria-label="Steps"
      items={Step.all}
      selected={place.step}
      on.select={leaving.open_step(value)}
    >
      view label(step) { {step.label} }
    </tabs.Tabs>
    <SpeciesPicker sheet={sheet}/>
  </div>
  <tabs.Panel id="steps" class="step">
    match place.step {
      :baskets => <BasketsStep key={sheet} sheet={sheet}/>
      :measure => <MeasureStep key={sheet} sheet={sheet} species={species}/>
      :estimate => <EstimateStep key={sheet} sheet={sheet} haul={haul} species={species}/>
    }
  </tabs.Panel>
}

view SpeciesPicker(sheet: Sheet) {
  <div class="species-picker" role="group" aria-label="Species">
    for id, species in store.survey.species {
      its_sheet = Sheet { ..sheet, species: id }
      <button
        class.has-entries={store.survey.has_entries(other => other == its_sheet)}
        aria-pressed={id == sheet.species}
        on.click={leaving.open_species(id)}
      >
        {species.name}
      </button>
    }
  </div>
}
