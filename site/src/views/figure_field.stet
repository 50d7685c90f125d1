// The fields for the figures that are typed with an eye on the fish. Tie each to a draft, in a form
// that says `novalidate`, or else the browser would refuse text that doesn't read without a sound.
import editing { Draft }
import ../rules/fish { Envelope }
import ../rules/units { Measurement }
import ../state/chime
import ../state/store

pub table Figure | accepts: Str {
  length         | "A length is from 0.1 to 999.9 cm with one decimal at most."
  weight         | "A weight is from 0.1 to 2,000,000 g with one decimal at most."
  basket         | "A basket may weigh from 0.001 to 100,000 kg with three decimals at most. Type no thousands separator."
  envelope       | "Enter the number that's on the envelope. An envelope is a whole number from 1 to 999,999,999."
}

// The figures of one form that have been refused, and not changed since.
pub helper refusals() {
  var figures = Set<Figure>()

  pub fn has(figure: Figure) -> Bool { @figures.has(figure) }

  pub fn refuse(refused: [Figure]) {
    for figure in refused { @figures.add(figure) }
    chime.play(:refusal)
  }

  pub fn withdraw(figure: Figure) { _ = @figures.swap_remove(figure) }
}

// Returns the figures that don't read, or are blank and mustn't be, in the order of their fields.
pub fn lacking_in(entry: Draft<Measurement>, needs_weight: Bool) -> List<Figure> {
  var figures = List<Figure>()
  if entry.length.value() is none { figures.push(:length) }
  if entry.weight.value() is none and (needs_weight or not entry.weight.text().is_blank()) {
    figures.push(:weight)
  }

  figures
}

// Its children are the input and its label. A refusal says what the figure accepts, and then
// `more`.
pub view FigureField(figure: Figure, refused: refusals, children: view(), more: Str? = none) {
  <div class="figure" on.input={refused.withdraw(figure)}>
    children()
    if refused.has(figure) {
      <Reason>
        {figure.accepts} if more is some(words) { " {words}" }
      </Reason>
    }
  </div>
}

// The same, for the fish at this position in the log. She can strike out or restore a refused
// number's owner while that shows, so what it says is worked out from the survey as it is now.
pub view EnvelopeField(
  position: Size,
  typed: Envelope?,
  refused: refusals,
  children: view(),
  on.move: Envelope,
) {
  <div class="figure" on.input={refused.withdraw(:envelope)}>
    children()
    if refused.has(:envelope) {
      if typed is some(envelope) {
        <Owner envelope={envelope} taker={position} on.move={on.move(envelope)}/>
      } else {
        <Reason>{Figure.envelope.accepts}</Reason>
      }
    }
  </div>
}

view Owner(envelope: Envelope, taker: Size, on.move) {
  if store.survey.log.owner_of(envelope) is some(owner) and owner != taker {
    belongs = "Envelope {envelope} already belongs to fish {owner + 1}"
    if store.survey.log.all[owner].is_struck {
      <Reason>"{belongs}, which is struck out."</Reason>
      // It mustn't be a submit button, which Enter in the field would press.
      <button type="button" class="move" on.click={on.move()}>"Move it to this fish"</button>
    } else {
      <Reason>"{belongs}."</Reason>
    }
  }
}

view Reason(children: view()) {
  <small class="field-error" role="alert">children()</small>
}
