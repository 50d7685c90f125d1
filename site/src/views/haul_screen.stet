import icons { Icon }
import ../state/place
import ../state/store
import ./haul_header { HaulHeader, NewHaulButton }

pub view HaulScreen() {
  if place.haul_id is some(id) and store.survey.hauls.get(id) is some(haul) {
    <HaulHeader key={id} id={id} haul={haul}/>
  } else {
    <div class="empty">
      <Icon name={icons.ship}/>
      <h1>"No hauls yet"</h1>
      <p>
        "When the net is aboard, enter the haul. Then weigh its baskets and measure a few of them."
      </p>
      <NewHaulButton class="primary"/>
    </div>
  }
}
