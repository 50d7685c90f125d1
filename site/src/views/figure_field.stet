import icons { Icon }
import page
import ./refusals { Figure, refusals }
import ./typing_on { figure_keys }

// The field for a figure that's typed with an eye on the fish. Its other attributes go to its
// input. Tie its `value` to a draft, in a form that says `novalidate`, or else the browser would
// refuse text that doesn't read without a sound.
//
// A refusal says what the figure accepts, and then `more`, unless it's given another `reason`.
pub view FigureField(
  label: Str,
  figure: Figure,
  refused: refusals,
  shows_label: Bool = true,
  icon: icons.Drawing? = none,
  more: Str? = none,
  reason: view() = view() {
    <Reason>
      {figure.accepts} if more is some(words) { " {words}" }
    </Reason>
  },
  ...input,
) {
  var id = page.uuid()

  live keys = figure_keys("figure-{@id}", figure, refused)

  <div
    id="figure-{@id}"
    class="figure"
    on.mount={@keys.listen()}
    on.keydown={@keys.press(event)}
    on.input={refused.withdraw(figure)}
  >
    <Labeled label={if shows_label { label } else { none }} icon={icon}>
      <input
        inputmode={if figure == :envelope { "numeric" } else { "decimal" }}
        autocomplete="off"
        aria-label={if not shows_label { label }}
        aria-invalid={refused.has(figure)}
        ...
      />
    </Labeled>
    if refused.has(figure) {
      <div class="refusal">
        reason()
        if refused.is_frozen(figure) {
          <small class="frozen" role="status">
            if refused.blocks_tab(figure) { "Typing and Tab are" } else { "Typing is" }
            " ignored until you delete something, select, click in the field or move the cursor."
          </small>
        }
      </div>
    }
  </div>
}

view Labeled(label: Str?, icon: icons.Drawing?, children: view()) {
  if label is some(words) {
    <label>
      if icon is some(drawing) { <span><Icon name={drawing}/>" {words}"</span> } else { {words} }
      children()
    </label>
  } else {
    children()
  }
}

pub view Reason(children: view()) {
  <small class="field-error" role="alert">children()</small>
}
