// The figures that are typed with an eye on the fish, and which of them a form has refused.
import editing { Draft }
import ../rules/units { Measurement }
import ../state/chime

pub table Figure | accepts: Str {
  length         | "A length is from 0.1 to 999.9 cm with one decimal at most."
  weight         | "A weight is from 0.1 to 2,000,000 g with one decimal at most."
  basket         | "A basket may weigh from 0.001 to 100,000 kg with three decimals at most. Type no thousands separator."
  envelope       | "Enter the number that's on the envelope. An envelope is a whole number from 1 to 999,999,999."
}

pub type FormPlace = on_page | in_question | in_dialog

// A figure is frozen as it's refused. typing_on.stet says what that ignores, and what thaws it.
type Refusal = frozen | frozen_and_blocking_tab | thawed

// The figures of one form that have been refused, and not changed since.
pub helper refusals(place: FormPlace) {
  var figures = Map<Figure, Refusal>()

  pub live form = place

  // This counts the refusals, even of a figure that was refused already.
  pub var times = 0

  pub fn has(figure: Figure) -> Bool { @figures.has(figure) }

  pub fn is_frozen(figure: Figure) -> Bool {
    @figures.get(figure) is some(:frozen | :frozen_and_blocking_tab)
  }

  pub fn blocks_tab(figure: Figure) -> Bool {
    @figures.get(figure) is some(:frozen_and_blocking_tab)
  }

  pub fn refuse(refused: [Figure]) {
    for figure in refused {
      if not is_frozen(figure) { @figures[figure] = :frozen }
    }

    @times += 1
    chime.play(:refusal)
  }

  pub fn block_tab(figure: Figure) {
    if is_frozen(figure) { @figures[figure] = :frozen_and_blocking_tab }
  }

  pub fn thaw(figure: Figure) {
    if is_frozen(figure) { @figures[figure] = :thawed }
  }

  pub fn withdraw(figure: Figure) { _ = @figures.swap_remove(figure) }
}

// Returns the figures that don't read, or are blank and mustn't be, in the order of their fields.
pub fn lacking_in(entry: Draft<Measurement>, needs_weight: Bool) -> List<Figure> {
  var figures = List<Figure>()
  if entry.length.value() is none { figures.push(:length) }
  if entry.weight.value() is none and (needs_weight or not entry.weight.text().is_blank()) {
    figures.push(:weight)
  }

  figures
}
