import page
import ./typing_on { question_keys }

// Gives the focus back to the open question, if there is one, since Y and N only work in it.
pub fn focus_question() { Window.focus_match(".question", 0) }

// A question that interrupts the measuring. It takes the focus itself, and is answered by Y or N
// but never by Enter, so that someone who is typing with her eyes on the fish can't answer it
// unseen.
pub view Question(title: Str, yes: Str, no: Str, children: view(), on.answer: Bool, ...section) {
  var id = page.uuid()

  live keys = question_keys("question-{@id}", on.answer: on.answer(value))

  <section
    id="question-{@id}"
    class="question"
    ...
    role="alertdialog"
    aria-label={title}
    tabindex="-1"
    autofocus
    on.keydown={@keys.press(event)}
  >
    <h2>{title}</h2>
    children()
    <div class="row">
      <button class="yes" aria-label={yes} aria-keyshortcuts="Y" on.click={on.answer(true)}>
        {yes}<kbd>"Y"</kbd>
      </button>
      <button aria-label={no} aria-keyshortcuts="N" on.click={on.answer(false)}>
        {no}<kbd>"N"</kbd>
      </button>
    </div>
    if @keys.is_blocking {
      <p class="blocking" role="alert">
        "Tab and Enter do nothing until you press Escape or click. Y and N still answer."
      </p>
    }
  </section>
}
