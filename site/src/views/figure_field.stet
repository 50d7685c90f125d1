// The fields for the figures that are typed with an eye on the fish. Tie each to a draft, in a form
// that says `novalidate`, or else the browser would refuse text that doesn't read without a sound.
import page
import ../rules/fish { Envelope }
import ../state/store
import ./refusals { Figure, refusals }
import ./typing_on { figure_keys }

// Its children are the input and its label. A refusal says what the figure accepts, and then
// `more`.
pub view FigureField(figure: Figure, refused: refusals, children: view(), more: Str? = none) {
  <Field figure={figure} refused={refused}>
    children()
    view reason() {
      <Reason>
        {figure.accepts} if more is some(words) { " {words}" }
      </Reason>
    }
  </Field>
}

// The same, for the fish at this position in the log. She can strike out or restore a refused
// number's owner while that shows, so what it says is worked out from the survey as it is now.
pub view EnvelopeField(
  position: Size,
  typed: Envelope?,
  refused: refusals,
  children: view(),
  on.move: Envelope,
) {
  <Field figure={:envelope} refused={refused}>
    children()
    view reason() {
      if typed is some(envelope) {
        <Owner envelope={envelope} taker={position} on.move={on.move(envelope)}/>
      } else {
        <Reason>{Figure.envelope.accepts}</Reason>
      }
    }
  </Field>
}

view Field(figure: Figure, refused: refusals, children: view(), reason: view()) {
  var id = page.uuid()

  live keys = figure_keys("figure-{@id}", figure, refused)

  <div
    id="figure-{@id}"
    class="figure"
    on.mount={@keys.listen()}
    on.keydown={@keys.press(event)}
    on.input={refused.withdraw(figure)}
  >
    children()
    if refused.has(figure) {
      <div class="refusal">
        reason()
        if refused.is_frozen(figure) {
          <small class="frozen" role="status">
            if refused.blocks_tab(figure) { "Typing and Tab are" } else { "Typing is" }
            " ignored until you delete something, select, click in the field or move the cursor."
          </small>
        }
      </div>
    }
  </div>
}

view Owner(envelope: Envelope, taker: Size, on.move) {
  if store.survey.log.owner_of(envelope) is some(owner) and owner != taker {
    belongs = "Envelope {envelope} already belongs to fish {owner + 1}"
    if store.survey.log.all[owner].is_struck {
      <Reason>"{belongs}, which is struck out."</Reason>
      // It mustn't be a submit button, which Enter in the field would press.
      <button type="button" class="move" on.click={on.move()}>"Move it to this fish"</button>
    } else {
      <Reason>"{belongs}."</Reason>
    }
  }
}

view Reason(children: view()) {
  <small class="field-error" role="alert">children()</small>
}
