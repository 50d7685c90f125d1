// The fields for the figures that are typed with an eye on the fish. Tie each to a draft, in a form
// that says `novalidate`, or else the browser would refuse text that doesn't read without a sound.
import editing { Draft }
import ../rules/units { Measurement }
import ../state/chime

pub table Figure | accepts: Str {
  length         | "A length is from 0.1 to 999.9 cm with one decimal at most."
  weight         | "A weight is from 0.1 to 2,000,000 g with one decimal at most."
  basket         | "A basket may weigh from 0.001 to 100,000 kg with three decimals at most. Type no thousands separator."
  envelope       | "An envelope is a whole number from 1 to 999,999,999."
}

// The figures of one form that have been refused, and not changed since.
pub helper refusals() {
  pub var reasons = Map<Figure, Text>()

  pub fn has(figure: Figure) -> Bool { @reasons.has(figure) }

  // Without a reason, each field says what it accepts.
  pub fn refuse(figures: [Figure], reason: Text? = none) {
    for figure in figures { @reasons[figure] = reason else Text(figure.accepts) }
    chime.play(:refusal)
  }

  pub fn withdraw(figure: Figure) { _ = @reasons.swap_remove(figure) }
}

// Returns the figures that are blank or don't read, in the order of their fields.
pub fn lacking_in(entry: Draft<Measurement>) -> List<Figure> {
  var figures = List<Figure>()
  if entry.length.value() is none { figures.push(:length) }
  if entry.weight.value() is none { figures.push(:weight) }
  figures
}

// Its children are the input and its label.
pub view FigureField(figure: Figure, refused: refusals, children: view()) {
  <div class="figure" on.input={refused.withdraw(figure)}>
    children()
    if refused.reasons.get(figure) is some(reason) {
      <small class="field-error" role="alert">{reason}</small>
    }
  </div>
}
