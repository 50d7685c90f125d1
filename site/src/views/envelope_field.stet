// The field for an envelope's number, and the offer to move a struck-out fish's envelope.
import icons
import ../rules/fish { Envelope }
import ../state/store
import ./figure_field { FigureField, Reason }
import ./refusals { Figure, refusals }

// It's for the fish at this position in the log. She can strike out or restore a refused number's
// owner while that shows, so what it says is worked out from the survey as it is now.
pub view EnvelopeField(
  label: Str,
  position: Size,
  typed: Envelope?,
  refused: refusals,
  icon: icons.Drawing? = none,
  on.move: Envelope,
  ...FigureField,
) {
  <FigureField label={label} icon={icon} figure={:envelope} refused={refused} ...>
    view reason() {
      if typed is some(envelope) {
        <Owner envelope={envelope} taker={position} on.move={on.move(envelope)}/>
      } else {
        <Reason>{Figure.envelope.accepts}</Reason>
      }
    }
  </FigureField>
}

view Owner(envelope: Envelope, taker: Size, on.move) {
  if store.survey.log.owner_of(envelope) is some(owner) and owner != taker {
    belongs = "Envelope {envelope} already belongs to fish {owner + 1}"
    if store.survey.log.all[owner].is_struck {
      <Reason>"{belongs}, which is struck out."</Reason>
      // It mustn't be a submit button, which Enter in the field would press.
      <button type="button" class="move" on.click={on.move()}>"Move it to this fish"</button>
    } else {
      <Reason>"{belongs}."</Reason>
    }
  }
}
