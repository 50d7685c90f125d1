// The survey, which is saved in the browser after every change. Each change is made to the newest
// saved survey, since another tab may have added to it in a browser that has no locks.
import storage
import ../rules/basket { Basket, BasketId }
import ../rules/example { example_survey }
import ../rules/fish { Envelope }
import ../rules/fish_log { LogRefusal }
import ../rules/haul { Haul }
import ../rules/pile { Pile }
import ../rules/recording { Reading }
import ../rules/sheet { Grade, HaulId, Sheet, SpeciesId }
import ../rules/species { Species }
import ../rules/survey { Survey, SurveyName, SurveyRefusal }
import ../rules/units { BasketWeight, Weight }
import ./turn

const storage_key = "survey"

// The `:unsent` area outlasts a crash of the browser, which could otherwise lose a minute of fish.
live slot = storage.slot(storage_key, example_survey(), area: :unsent, shows_notice: false)

pub live survey = @slot.value
pub live is_unreadable = @slot.is_unreadable
pub live has_save_failed = @slot.has_failed

// An open form or a waiting Undo tells by this that its survey has gone, whichever tab replaced it.
live replacements = storage.slot("replacements", 0, area: :unsent, shows_notice: false)

pub live times_replaced = @replacements.value

pub fn saved_text() -> Text { Storage.get(:unsent, storage_key) else "" }

// A tab that the browser had put to sleep hasn't heard of the saves since.
pub fn read_again() {
  @slot.read_again()
  @replacements.read_again()
}

pub fn replace_survey(replacement: Survey) {
  check_turn()
  overwrite(replacement)
}

// It keeps the protocol, and nothing else.
pub fn start_new_survey(name: SurveyName) {
  check_turn()
  overwrite(Survey.with_species(name, @survey.species.values()))
}

fn overwrite(replacement: Survey) {
  @slot.set(replacement)
  @replacements.set(@times_replaced + 1)
}

fn change<R: Owned, E>(make_change: pure fn(edit Survey) -> R fails E) -> R fails E {
  check_turn()
  amend(make_change)
}

// A change to a fish may end its request, or put it back in line. The line then moves up in the
// same save, so that a reload can't come between them.
fn change_fish<E>(position: Size, make_change: pure fn(edit Survey) fails E)
    fails E | SurveyRefusal | LogRefusal {
  change((edit it) => {
    make_change(edit it)
    sheet = it.log.all[position].sheet
    pile.ask_next_in_line(edit it, sheet)
  })
}

fn amend<R: Owned, E>(make_change: pure fn(edit Survey) -> R fails E) -> R fails E {
  @slot.change((edit it) => it.amend(make_change))
}

fn check_turn() {
  if not turn.is_ours() {
    panic("only the working tab has controls that change the survey")
  }
}

pub fn rename(name: SurveyName) { change(it => it.rename(name)) }

pub fn save_haul(id: HaulId?, haul: Haul) -> HaulId { change(it => it.save_haul(id, haul)) }

pub fn remove_haul(id: HaulId) { change(it => it.remove_haul(id)) }

pub fn save_species(id: SpeciesId?, species: Species) {
  _ = change(it => it.save_species(id, species))
}

pub fn remove_species(id: SpeciesId) { change(it => it.remove_species(id)) }

pub fn weigh_basket(
  sheet: Sheet,
  grade: Grade,
  weight: BasketWeight,
  is_sample: Bool,
  is_confirmed: Bool,
) {
  change(it => it.weigh_basket(sheet, grade, weight, is_sample, is_confirmed))
}

pub fn put_back(basket: Basket) {
  change(it => it.add_basket(basket.sheet, basket.grade, basket.weight, basket.is_sample))
}

pub fn set_sampled(id: BasketId, is_sample: Bool) { change(it => it.set_sampled(id, is_sample)) }

pub fn remove_basket(id: BasketId) { change(it => it.remove_basket(id)) }

pub fn record(sheet: Sheet, reading: Reading) {
  change((edit it) => recording.record(edit it, sheet, reading))
}

pub fn record_pile(sheet: Sheet, grade: Grade, counted: Pile, is_confirmed: Bool) {
  change((edit it) => pile.record_pile(edit it, sheet, grade, counted, is_confirmed))
}

pub fn answer_weight(position: Size, weight: Weight?, is_confirmed: Bool) {
  change((edit it) => recording.answer_weight(edit it, position, weight, is_confirmed))
}

pub fn answer_ear_bone(position: Size, envelope: Envelope?) {
  change_fish(position, (edit it) => recording.answer_ear_bone(edit it, position, envelope))
}

pub fn correct(position: Size, reading: Reading, envelope: Envelope?) {
  change_fish(position, (edit it) => recording.correct(edit it, position, reading, envelope))
}

pub fn answer_by_moving(position: Size, envelope: Envelope) {
  change_fish(position, (edit it) => recording.answer_by_moving(edit it, position, envelope))
}

pub fn correct_by_moving(position: Size, reading: Reading, envelope: Envelope) {
  change_fish(
    position,
    (edit it) => recording.correct_by_moving(edit it, position, reading, envelope),
  )
}

pub fn set_struck(position: Size, is_struck: Bool) {
  change_fish(position, (edit it) => recording.set_struck(edit it, position, is_struck))
}
