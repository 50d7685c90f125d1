// She types with her eyes on the fish. So the next fish's keys come wherever the focus is, even if
// the page has stopped to ask something, or has refused a figure. That's called typing on, and this
// file has what the page does about it.
//
// A key meets these in turn. The first two listen on the document, before the focus hears the key.
// 1. `drop_repeats` cancels the repeats of a Y or N that has answered and is still down.
// 2. Outside a text field, one of these takes a digit, unless it's behind a dialog:
//    - `StrayDigits` sends it to the length. The board draws that only while it has no question.
//    - `question_keys` drops it, and *blocks* Tab and Enter from then on.
// 3. In a refused figure's field, `figure_keys` hears the arrows and Tab.
// 4. Anywhere in a question, even in its field, `question_keys` takes Y and N.
// 5. What's left is typed, unless `figure_keys` finds that the figure is *frozen*.
import browser
import unicode
import widgets/shortcuts
import ../state/chime
import ./refusals { Figure, refusals }

// The key that answered the latest question, until it's pressed afresh.
var answering_key: Text? = none

// Its repeats would go wherever the answer has put the focus, even into a dialog.
task drop_repeats {
  document.on_keydown(event => {
    if event.code != @answering_key { return }
    if event.repeat { event.prevent_default() } else { @answering_key = none }
  }, capture: true)
}

// While this is drawn, a digit begins the next fish in the field that has this id, wherever the
// focus is. Otherwise the Tab and Enter that follow it would press a button.
pub view StrayDigits(field_id: Str) {
  task listen {
    document.on_keydown(event => {
      if not is_digit(event) or not is_stray(event, field_id) { return }
      event.stop_propagation()
      field = document.get_element_by_id(field_id)?.as<HTMLInputElement>()
        else panic("the field is drawn with this view")

      // Window.focus would act too late for this key to be typed there.
      field.focus()
      move_to_end(field)
    }, capture: true)
  }
}

// The keys of the question that has this id. Its element has to pass each keydown to `press`.
pub helper question_keys(id: Str, on.answer: Bool) {
  // The Tab that ends her next figure would lead to a control, where Enter does answer. So from a
  // digit on, neither key works until she shows that she has looked up.
  pub var is_blocking = false

  // It waits for the click and not the press, since the page shifts as the notice goes.
  task listen {
    document.on_keydown(event => if is_stray(event, id) { block(event) }, capture: true)
    document.on_click(_ => @is_blocking = false, capture: true)
  }

  fn block(event: KeyboardEvent) {
    match event.key {
      _ if is_digit(event) => {
        @is_blocking = true
        Window.focus(id)
      }
      "Tab" if @is_blocking => {}
      "Enter" if @is_blocking => chime.play(:refusal)
      "Escape" if @is_blocking => @is_blocking = false
      else => return
    }

    event.prevent_default()
    event.stop_propagation()
  }

  // One question can follow another, so a key that stays down only counts once.
  pub fn press(event: KeyEvent) {
    answer = answer_of(event) else return
    event.prevent_default()
    @answering_key = event.code
    if event.repeat { return }
    @is_blocking = false
    on.answer(answer)
  }
}

// These aren't a shortcuts.Listener's commands, since that leaves a field its letters.
fn answer_of(event: KeyEvent) -> Bool? {
  match try shortcuts.keys_of(event) {
    "y" | "shift+y" => true
    "n" | "shift+n" => false
    else => none
  }
}

// The keys of the figure whose input is inside the element that has this id. That element has to
// call `listen` as it's mounted, and pass each keydown to `press`.
//
// A refusal freezes its figure. What's typed at the end is then ignored, since it may be the next
// fish, until she shows that she has looked up.
pub helper figure_keys(id: Str, figure: Figure, refused: refusals) {
  fn input() -> HTMLInputElement {
    document.get_element_by_id(id)?.query_selector("input")?.as<HTMLInputElement>()
      else panic("a figure has an input")
  }

  // The next fish could as well be typed into the figure, or over it, so the cursor goes to the
  // end.
  task follow_refusals {
    restart on refused.times

    if refused.is_frozen(figure) { move_to_end(input()) }
    follow_cursor()
  }

  pub fn listen() {
    input().on_beforeinput(event => ignore_typing(event))
    input().on_keyup(_ => follow_cursor())
    input().on_click(_ => refused.thaw(figure))
  }

  pub fn press(event: KeyEvent) {
    if not event.in_text_field { return }
    follow_cursor()
    match event.key {
      "ArrowLeft" | "ArrowRight" | "ArrowUp" | "ArrowDown" | "Home" | "End" => refused.thaw(figure)
      "Tab" if refused.blocks_tab(figure) => event.prevent_default()
      else => {}
    }
  }

  fn ignore_typing(event: InputEvent) {
    typed = event.data else return
    follow_cursor()
    if not refused.is_frozen(figure) { return }
    event.prevent_default()

    // There, Tab would lead her Enter to a button that saves something.
    if refused.form is :in_question | :in_dialog
        and typed.chars.any(char => unicode.is_digit(char)) {
      refused.block_tab(figure)
    }
  }

  // Any cursor that isn't at the end is one that she has moved.
  fn follow_cursor() {
    if refused.is_frozen(figure) and (input().value.is_blank() or not is_at_end(input())) {
      refused.thaw(figure)
    }
  }
}

// With Ctrl, Alt or Command, a digit is one of the browser's shortcuts.
fn is_digit(event: KeyboardEvent) -> Bool {
  if event.ctrl_key or event.alt_key or event.meta_key { return false }
  event.key.chars.all(char => unicode.is_digit(char)) and not event.key.is_empty()
}

// Whether the element that has this id may take a key from wherever the focus is.
fn is_stray(event: KeyboardEvent, taker_id: Str) -> Bool {
  not is_in_text_field(event) and not is_behind_dialog(taker_id)
}

// Stet counts a select as a text field, but no figure can be typed in one.
fn is_in_text_field(event: KeyboardEvent) -> Bool {
  event.in_text_field and event.target?.as<HTMLSelectElement>() is none
}

fn is_behind_dialog(id: Str) -> Bool {
  dialog = document.query_selector("dialog[open]") else return false
  not dialog.contains(document.get_element_by_id(id))
}

fn move_to_end(field: HTMLInputElement) {
  end = field.value.utf16_size()
  field.set_selection_range(end, end)
}

// Whether its cursor is at the end, with nothing selected.
fn is_at_end(field: HTMLInputElement) -> Bool { field.selection_start == field.value.utf16_size() }
