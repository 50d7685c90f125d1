// The fields for the figures that are typed with an eye on the fish. Tie each to a draft, in a form
// that says `novalidate`, or else the browser would refuse text that doesn't read without a sound.
import browser
import editing { Draft }
import page
import unicode
import ../rules/fish { Envelope }
import ../rules/units { Measurement }
import ../state/chime
import ../state/store
import ./keys

pub table Figure | accepts: Str {
  length         | "A length is from 0.1 to 999.9 cm with one decimal at most."
  weight         | "A weight is from 0.1 to 2,000,000 g with one decimal at most."
  basket         | "A basket may weigh from 0.001 to 100,000 kg with three decimals at most. Type no thousands separator."
  envelope       | "Enter the number that's on the envelope. An envelope is a whole number from 1 to 999,999,999."
}

// What a refused figure's field ignores, until she shows that she has seen the refusal.
type Ignored = nothing | typing | typing_and_tab

// The figures of one form that have been refused, and not changed since.
pub helper refusals() {
  var figures = Map<Figure, Ignored>()

  // This counts the refusals, even of a figure that was refused already.
  pub var times = 0

  pub fn has(figure: Figure) -> Bool { @figures.has(figure) }

  pub fn is_held(figure: Figure) -> Bool { @figures.get(figure) is some(:typing | :typing_and_tab) }

  pub fn holds_tab(figure: Figure) -> Bool { @figures.get(figure) is some(:typing_and_tab) }

  pub fn refuse(refused: [Figure]) {
    for figure in refused {
      if not is_held(figure) { @figures[figure] = :typing }
    }

    @times += 1
    chime.play(:refusal)
  }

  pub fn hold_tab(figure: Figure) {
    if is_held(figure) { @figures[figure] = :typing_and_tab }
  }

  pub fn release(figure: Figure) {
    if is_held(figure) { @figures[figure] = :nothing }
  }

  pub fn withdraw(figure: Figure) { _ = @figures.swap_remove(figure) }
}

// Returns the figures that don't read, or are blank and mustn't be, in the order of their fields.
pub fn lacking_in(entry: Draft<Measurement>, needs_weight: Bool) -> List<Figure> {
  var figures = List<Figure>()
  if entry.length.value() is none { figures.push(:length) }
  if entry.weight.value() is none and (needs_weight or not entry.weight.text().is_blank()) {
    figures.push(:weight)
  }

  figures
}

// Its children are the input and its label. A refusal says what the figure accepts, and then
// `more`.
pub view FigureField(figure: Figure, refused: refusals, children: view(), more: Str? = none) {
  <Field figure={figure} refused={refused}>
    children()
    view reason() {
      <Reason>
        {figure.accepts} if more is some(words) { " {words}" }
      </Reason>
    }
  </Field>
}

// The same, for the fish at this position in the log. She can strike out or restore a refused
// number's owner while that shows, so what it says is worked out from the survey as it is now.
pub view EnvelopeField(
  position: Size,
  typed: Envelope?,
  refused: refusals,
  children: view(),
  on.move: Envelope,
) {
  <Field figure={:envelope} refused={refused}>
    children()
    view reason() {
      if typed is some(envelope) {
        <Owner envelope={envelope} taker={position} on.move={on.move(envelope)}/>
      } else {
        <Reason>{Figure.envelope.accepts}</Reason>
      }
    }
  </Field>
}

// It ignores what's typed at the end of a refused figure, since that may be the next fish.
view Field(figure: Figure, refused: refusals, children: view(), reason: view()) {
  var id = page.uuid()

  fn input() -> HTMLInputElement {
    document.query_selector("#figure-{@id} input")?.as<HTMLInputElement>()
      else panic("a figure has an input")
  }

  // The next fish could as well be typed into the figure, or over it, so the cursor goes to the
  // end.
  task hold_at_end {
    restart on refused.times

    if refused.is_held(figure) { keys.move_to_end(input()) }
    follow_cursor()
  }

  // Any cursor that isn't at the end is one that she has moved.
  fn follow_cursor() {
    if refused.is_held(figure) and (input().value.is_blank() or not keys.is_at_end(input())) {
      refused.release(figure)
    }
  }

  fn ignore_typing(event: InputEvent) {
    typed = event.data else return
    follow_cursor()
    if not refused.is_held(figure) { return }
    event.prevent_default()

    // There, Tab would lead her Enter to a button that saves something.
    if typed.chars.any(char => unicode.is_digit(char))
        and input().matches(":is(.question, dialog) *") {
      refused.hold_tab(figure)
    }
  }

  fn press(event: KeyEvent) {
    if not event.in_text_field { return }
    follow_cursor()
    match event.key {
      "ArrowLeft" | "ArrowRight" | "ArrowUp" | "ArrowDown" | "Home" | "End" =>
        refused.release(figure)
      "Tab" if refused.holds_tab(figure) => event.prevent_default()
      else => {}
    }
  }

  fn listen() {
    input().on_beforeinput(event => ignore_typing(event))
    input().on_keyup(_ => follow_cursor())
    input().on_click(_ => refused.release(figure))
  }

  <div
    id="figure-{@id}"
    class="figure"
    on.mount={listen()}
    on.keydown={press(event)}
    on.input={refused.withdraw(figure)}
  >
    children()
    if refused.has(figure) {
      <div class="refusal">
        reason()
        if refused.is_held(figure) {
          <small class="held" role="status">
            if refused.holds_tab(figure) { "Typing and Tab are" } else { "Typing is" }
            " ignored until you delete something, select, click in the field or move the cursor."
          </small>
        }
      </div>
    }
  </div>
}

view Owner(envelope: Envelope, taker: Size, on.move) {
  if store.survey.log.owner_of(envelope) is some(owner) and owner != taker {
    belongs = "Envelope {envelope} already belongs to fish {owner + 1}"
    if store.survey.log.all[owner].is_struck {
      <Reason>"{belongs}, which is struck out."</Reason>
      // It mustn't be a submit button, which Enter in the field would press.
      <button type="button" class="move" on.click={on.move()}>"Move it to this fish"</button>
    } else {
      <Reason>"{belongs}."</Reason>
    }
  }
}

view Reason(children: view()) {
  <small class="field-error" role="alert">children()</small>
}
