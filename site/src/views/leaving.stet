// A new fish that's under query isn't recorded yet, and goes when its board does. So every control
// that changes the step, species, haul or screen comes through here.
import router
import widgets/dialog
import ../rules/plausibility { Doubt }
import ../rules/sheet { HaulId, SpeciesId }
import ../rules/units { Measurement }
import ../state/place { Step }
import ./wording { size_of }

pub data QueriedFish { measurement: Measurement, doubt: Doubt }

pub fn QueriedFish.description(self) -> Text { "fish of {size_of(@measurement)}" }

pub var queried: QueriedFish? = none

pub fn begin_query(fish: QueriedFish) { @queried = fish }

pub fn end_query() { @queried = none }

// Asks if a fish is queried, and ends its query if she agrees to leave.
pub fn may_leave() -> Bool {
  fish = @queried else return true
  is_leaving = await dialog.confirm(
    "Leave the queried fish?",
    detail: "The {fish.description()} hasn't been recorded, and won't be if you leave.",
    accept: "Leave",
    decline: "Stay",
    is_destructive: true,
  )

  // The dialog would give the focus back to the control that she pressed, where Y does nothing.
  if is_leaving { end_query() } else { Window.focus_match(".question", 0) }
  is_leaving
}

pub action open_step(step: Step) {
  skip if running

  if step != place.step and await may_leave() { place.open_step(step) }
}

pub action open_species(id: SpeciesId) {
  skip if running

  if id != place.sheet?.species and await may_leave() { place.open_species(id) }
}

pub action open_haul(id: HaulId) {
  skip if running

  if id != place.haul_id and await may_leave() { place.open_haul(id) }
}

pub action open_screen(address: Href) {
  skip if running

  if await may_leave() { router.push(address) }
}
