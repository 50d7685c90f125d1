import browser
import page
import widgets/shortcuts
import ./keys

// The key that answered the latest question, until it's pressed afresh.
var answering_key: Text? = none

// If that key is held, its repeats go wherever the answer has put the focus, even into a dialog.
task drop_repeats {
  document.on_keydown(event => {
    if event.code != @answering_key { return }
    if event.repeat { event.prevent_default() } else { @answering_key = none }
  }, capture: true)
}

// These aren't a shortcuts.Listener's commands, since that leaves a field its letters.
fn answer_of(event: KeyEvent) -> Bool? {
  match try shortcuts.keys_of(event) {
    "y" | "shift+y" => true
    "n" | "shift+n" => false
    else => none
  }
}

// A question that interrupts the measuring. It takes the focus itself, and is answered by Y or N
// but never by Enter, so that someone who is typing with her eyes on the fish can't answer it
// unseen.
pub view Question(title: Str, yes: Str, no: Str, children: view(), on.answer: Bool, ...section) {
  var id = page.uuid()
  var is_typing_on = false

  task take_stray_digits {
    document.on_keydown(event => {
      if not keys.is_digit(event) or keys.is_in_text_field(event) { return }
      if keys.is_behind_dialog("question-{@id}") { return }
      event.prevent_default()
      event.stop_propagation()
      @is_typing_on = true
      Window.focus("question-{@id}")
    }, capture: true)
  }

  // The Tab that ends her next figure would lead to a control, where Enter does answer.
  fn hold_focus(event: KeyEvent) {
    if not event.target_is_self { return }
    if event.key == "Tab" and @is_typing_on { event.prevent_default() }
    if event.key is "Tab" | "Enter" { @is_typing_on = false }
  }

  // One question can follow another, so a held key only counts once.
  fn press(event: KeyEvent) {
    hold_focus(event)
    answer = answer_of(event) else return
    event.prevent_default()
    @answering_key = event.code
    if not event.repeat { on.answer(answer) }
  }

  <section
    id="question-{@id}"
    class="question"
    ...
    role="alertdialog"
    aria-label={title}
    tabindex="-1"
    autofocus
    on.keydown={press(event)}
  >
    <h2>{title}</h2>
    children()
    <div class="row">
      <button class="yes" aria-label={yes} aria-keyshortcuts="Y" on.click={on.answer(true)}>
        {yes}<kbd>"Y"</kbd>
      </button>
      <button aria-label={no} aria-keyshortcuts="N" on.click={on.answer(false)}>
        {no}<kbd>"N"</kbd>
      </button>
    </div>
  </section>
}
