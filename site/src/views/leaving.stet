// A new fish, a weight or a basket that's under query isn't saved yet, and goes when its step does.
// So every control that changes the step, species, haul or screen comes through here.
import router
import widgets/dialog
import ../rules/pile { Count }
import ../rules/plausibility { Doubt }
import ../rules/sheet { Grade, HaulId, SpeciesId }
import ../rules/units { BasketWeight, Measurement }
import ../state/place { Step }
import ./question { focus_question }
import ./wording { grams, kilograms, size_of }

pub data QueriedFish { measurement: Measurement, doubt: Doubt, count: Count = 1 }

pub fn QueriedFish.description(self) -> Text {
  "{if @count > 1 { "{@count} " } else { "" }}fish of {size_of(@measurement)}"
}

pub var queried: QueriedFish? = none

pub fn begin_query(fish: QueriedFish) { @queried = fish }

pub fn end_query() { @queried = none }

// A recorded fish with the weight that she has given for it. A new fish's query can wait behind it.
pub var queried_weight: QueriedFish? = none

pub fn begin_weight_query(fish: QueriedFish) { @queried_weight = fish }

pub fn end_weight_query() { @queried_weight = none }

pub data QueriedBasket { grade: Grade, weight: BasketWeight }

pub fn QueriedBasket.description(self) -> Text { "{@grade.name} basket of {kilograms(@weight)}" }

pub var queried_basket: QueriedBasket? = none

pub fn begin_basket_query(basket: QueriedBasket) { @queried_basket = basket }

pub fn end_basket_query() { @queried_basket = none }

pub live is_querying =
  @queried is not none or @queried_weight is not none or @queried_basket is not none

// Asks if anything is queried, and ends its query if she agrees to leave.
pub fn may_leave() -> Bool {
  if not @is_querying { return true }
  var losses = List<Text>()
  if @queried is some(fish) {
    verb = if fish.count > 1 { "haven't" } else { "hasn't" }
    losses.push("The {fish.description()} {verb} been recorded, and won't be if you leave.")
  }

  if @queried_weight?.measurement.weight is some(weight) {
    losses.push("The weight of {grams(weight)} hasn't been saved, and will be asked for again.")
  }

  if @queried_basket is some(basket) {
    losses.push("The {basket.description()} hasn't been added, and won't be if you leave.")
  }

  what = if @queried is not none {
    "fish"
  } else if @queried_basket is not none {
    "basket"
  } else {
    "weight"
  }

  is_leaving = await dialog.confirm(
    "Leave the queried {what}?",
    detail: losses.join(" "),
    accept: "Leave",
    decline: "Stay",
    is_destructive: true,
  )

  // The dialog would give the focus back to the control that she pressed, where Y does nothing.
  if is_leaving {
    (@queried, @queried_weight, @queried_basket) = (none, none, none)
  } else {
    focus_question()
  }

  is_leaving
}

pub action open_step(step: Step) {
  skip if running

  if step != place.step and await may_leave() { place.open_step(step) }
}

pub action open_species(id: SpeciesId) {
  skip if running

  if id != place.sheet?.species and await may_leave() { place.open_species(id) }
}

pub action open_haul(id: HaulId) {
  skip if running

  if id != place.haul_id and await may_leave() { place.open_haul(id) }
}

pub action open_screen(address: Href) {
  skip if running

  if await may_leave() { router.push(address) }
}
