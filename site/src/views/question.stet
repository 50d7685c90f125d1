import browser
import page
import widgets/shortcuts
import ../state/chime
import ./keys

// The key that answered the latest question, until it's pressed afresh.
var answering_key: Text? = none

// If that key is held, its repeats go wherever the answer has put the focus, even into a dialog.
task drop_repeats {
  document.on_keydown(event => {
    if event.code != @answering_key { return }
    if event.repeat { event.prevent_default() } else { @answering_key = none }
  }, capture: true)
}

// These aren't a shortcuts.Listener's commands, since that leaves a field its letters.
fn answer_of(event: KeyEvent) -> Bool? {
  match try shortcuts.keys_of(event) {
    "y" | "shift+y" => true
    "n" | "shift+n" => false
    else => none
  }
}

// Gives the focus back to the open question, if there is one, since Y and N only work in it.
pub fn focus_question() { Window.focus_match(".question", 0) }

// A question that interrupts the measuring. It takes the focus itself, and is answered by Y or N
// but never by Enter, so that someone who is typing with her eyes on the fish can't answer it
// unseen.
pub view Question(title: Str, yes: Str, no: Str, children: view(), on.answer: Bool, ...section) {
  var id = page.uuid()
  var is_typing_on = false

  // The Tab that ends her next figure would lead to a control, where Enter does answer. So from a
  // digit on, neither key works until she shows that she has looked up.
  fn hold_keys(event: KeyboardEvent) {
    if keys.is_in_text_field(event) or keys.is_behind_dialog("question-{@id}") { return }
    match event.key {
      _ if keys.is_digit(event) => {
        @is_typing_on = true
        Window.focus("question-{@id}")
      }
      "Tab" if @is_typing_on => {}
      "Enter" if @is_typing_on => chime.play(:refusal)
      "Escape" if @is_typing_on => @is_typing_on = false
      else => return
    }

    event.prevent_default()
    event.stop_propagation()
  }

  // It waits for the click and not the press, since the page shifts as the notice goes.
  task listen {
    document.on_keydown(event => hold_keys(event), capture: true)
    document.on_click(_ => @is_typing_on = false, capture: true)
  }

  // One question can follow another, so a held key only counts once.
  fn press(event: KeyEvent) {
    answer = answer_of(event) else return
    event.prevent_default()
    @answering_key = event.code
    if event.repeat { return }
    @is_typing_on = false
    on.answer(answer)
  }

  <section
    id="question-{@id}"
    class="question"
    ...
    role="alertdialog"
    aria-label={title}
    tabindex="-1"
    autofocus
    on.keydown={press(event)}
  >
    <h2>{title}</h2>
    children()
    <div class="row">
      <button class="yes" aria-label={yes} aria-keyshortcuts="Y" on.click={on.answer(true)}>
        {yes}<kbd>"Y"</kbd>
      </button>
      <button aria-label={no} aria-keyshortcuts="N" on.click={on.answer(false)}>
        {no}<kbd>"N"</kbd>
      </button>
    </div>
    if @is_typing_on {
      <p class="held" role="alert">
        "Tab and Enter do nothing until you press Escape or click. Y and N still answer."
      </p>
    }
  </section>
}
