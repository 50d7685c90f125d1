// A new fish, a weight or a basket that's under query isn't saved yet, and goes when its step does.
// So every control that changes the step, species, haul or screen comes through here.
import router
import widgets/dialog
import ../rules/sheet { HaulId, SpeciesId }
import ../state/place { Step }
import ./question { focus_question }
import ./under_query { Entry }

// Asks if anything is queried, and ends its query if she agrees to leave.
pub fn may_leave() -> Bool {
  first = under_query.entries.first() else return true
  is_leaving = await dialog.confirm(
    "Leave the queried {first.kind().name}?",
    detail: under_query.entries.map(loss_of).join(" "),
    accept: "Leave",
    decline: "Stay",
    is_destructive: true,
  )

  // The dialog would give the focus back to the control that she pressed, where Y does nothing.
  if is_leaving { under_query.end_all() } else { focus_question() }
  is_leaving
}

fn loss_of(entry: Entry) -> Text {
  fate = match entry {
    :fish(fish, _) if fish.count() > 1 => "haven't been recorded, and won't be if you leave"
    :fish(_, _) => "hasn't been recorded, and won't be if you leave"
    :weight(_, _) => "hasn't been saved, and will be asked for again"
    :basket(_, _) => "hasn't been added, and won't be if you leave"
  }

  "The {entry.description()} {fate}."
}

pub action open_step(step: Step) {
  skip if running

  if step != place.step and await may_leave() { place.open_step(step) }
}

pub action open_species(id: SpeciesId) {
  skip if running

  if id != place.sheet?.species and await may_leave() { place.open_species(id) }
}

pub action open_haul(id: HaulId) {
  skip if running

  if id != place.haul_id and await may_leave() { place.open_haul(id) }
}

pub action open_screen(address: Href) {
  skip if running

  if await may_leave() { router.push(address) }
}
