// The board's fields, which read a fish or a pile, and refuse a figure that doesn't read.
import browser
import editing { Draft }
import ../rules/units { Measurement }
import ./figure_field { FigureField }
import ./new_fish { NewFish }
import ./refusals { Figure, lacking_in, refusals }
import ./typed_number
import ./typed_pile { read_pile }

const count_accepts = "A count is a whole number from 1 to 30, as in 24.5×12."
const count_needs = `A count needs "only aged fish", under Protocol.`

// It raises `edit` whenever what's in its fields changes.
pub view FishForm(
  edit entry: Draft<Measurement>,
  needs_weight: Bool,
  is_disabled: Bool,
  on.enter: NewFish,
  on.edit,
) {
  live refused = refusals(:on_page)
  live typed = read_pile(@entry.length.text(), typed_number.has_decimal_comma)

  // Another tab can change the protocol. A weight mustn't then be recorded from a field that's
  // gone.
  task follow_protocol {
    restart on needs_weight

    @entry.weight.set(none)
    @refused.withdraw(:weight)
    on.edit()
  }

  fn submit() {
    if @typed?.pile() is some(pile) and not needs_weight { return on.enter(:pile(pile)) }
    lacking = lacking_in(@entry, needs_weight)
    if not lacking.is_empty() { return ask_for(lacking) }
    measurement = @entry.value() else panic("its figures have been checked")
    on.enter(:single(measurement))
  }

  // A blank is only waited for, but a figure that doesn't read is refused.
  fn ask_for(lacking: [Figure]) {
    mistyped = lacking.filter(figure => not text_of(figure).is_blank())
    if not mistyped.is_empty() { @refused.refuse(mistyped) }
    if (mistyped.first() else lacking.first()) is some(next) { Window.focus(next.name) }
  }

  fn text_of(figure: Figure) -> Text {
    if figure == :length { @entry.length.text() } else { @entry.weight.text() }
  }

  <form
    class="entry"
    class.lengths-only={not needs_weight}
    novalidate
    on.submit={submit()}
    on.input={on.edit()}
  >
    <FigureField
      label="Length (cm)"
      figure={:length}
      refused={@refused}
      more={if @typed is none { none } else if needs_weight { count_needs } else { count_accepts }}
      id="length"
      value={edit @entry.length}
      disabled={is_disabled}
    />
    if needs_weight {
      <FigureField
        label="Weight (g)"
        figure={:weight}
        refused={@refused}
        id="weight"
        value={edit @entry.weight}
        disabled={is_disabled}
      />
    } else {
      // It never takes the focus. That would close a touch keypad, or come between Tab and Enter.
      <button
        type="button"
        class="times"
        tabindex="-1"
        disabled={is_disabled}
        on.mousedown={event.prevent_default()}
        on.click={if not @refused.is_frozen(:length) { type_sign() }}
      >
        "×"
      </button>
    }
    <button class="primary" disabled={is_disabled}>"Record fish"</button>
  </form>
}

// The browser types it, so that it goes in at the cursor, and ends a query as any key would.
fn type_sign() {
  field = document.get_element_by_id("length")?.as<HTMLInputElement>()
    else panic("the board has a length field")
  field.focus()
  _ = document.exec_command(:insert_text, "×")
}
