import browser
import editing { Draft }
import ../rules/pile { Pile }
import ../rules/recording { Queried, Reading }
import ../rules/sheet { Grade, Sheet }
import ../rules/species { Species }
import ../rules/units { Measurement }
import ../state/store
import ./board { Board }
import ./figure_field { Figure, FigureField, lacking_in, refusals }
import ./keys
import ./last_fish { LastFish }
import ./query { Query }
import ./requests { RequestPanel, requests_on }
import ./typed_number
import ./typed_pile { read_pile }
import ./under_query

const count_accepts = "A count is a whole number from 1 to 30, as in 24.5×12."
const count_needs = `A count needs "only aged fish", under Protocol.`

pub view FishEntry(sheet: Sheet, species: Species, grade: Grade, edit entry: Draft<Measurement>) {
  live latest = store.survey.log.all.find_last_where(fish => fish.counts_on(sheet))
  live requests = requests_on(sheet)
  live is_waiting = @requests.open is not none
  live needs_weight = species.weighing == :every_fish
  live refused = refusals()
  live typed = read_pile(@entry.length.text(), typed_number.has_decimal_comma)

  // The latest pile that was entered here, and the position of its last fish.
  var last_pile: (Pile, Size)? = none

  // Another tab can change the protocol. A weight mustn't then be recorded from a field that's
  // gone.
  task follow_protocol {
    restart on @needs_weight

    @entry.weight.set(none)
    @refused.withdraw(:weight)
    under_query.end(:fish)
  }

  // A digit begins the next fish wherever the focus is, or its Tab and Enter would press a button.
  // An open question takes the digit itself.
  task take_stray_digits {
    run while not @is_waiting and under_query.of(:fish) is none

    document.on_keydown(event => {
      if not keys.is_digit(event) or keys.is_in_text_field(event) { return }
      if keys.is_behind_dialog("length") { return }
      event.stop_propagation()

      // Window.focus would act too late for this key to be typed there.
      length_field().focus()
      keys.move_to_end(length_field())
    }, capture: true)
  }

  fn record(is_confirmed: Bool) {
    if @typed?.pile() is some(pile) and not @needs_weight { return record_pile(pile, is_confirmed) }
    if not lacking_in(@entry, @needs_weight).is_empty() { return ask_for_rest() }
    entered = @entry.value() else panic("its figures have been checked")
    store.record(sheet, Reading {
      grade,
      measurement: entered,
      is_confirmed,
    }) catch Queried(query) {
      return under_query.begin(:fish(entered, 1, query.doubt))
    }

    start_over()
    @requests.announce()
  }

  fn record_pile(pile: Pile, is_confirmed: Bool) {
    store.record_pile(sheet, grade, pile, is_confirmed) catch Queried(query) {
      return under_query.begin(:fish(pile.measurement(), pile.count, query.doubt))
    }

    @last_pile = (pile, store.survey.log.all.size - 1)
    start_over()
    @requests.announce()
  }

  // A blank is only waited for, but a figure that doesn't read is refused.
  fn ask_for_rest() {
    lacking = lacking_in(@entry, @needs_weight)
    mistyped = lacking.filter(figure => not text_of(figure).is_blank())
    if not mistyped.is_empty() { @refused.refuse(mistyped) }
    if (mistyped.first() else lacking.first()) is some(next) { Window.focus(next.name) }
  }

  fn text_of(figure: Figure) -> Text {
    if figure == :length { @entry.length.text() } else { @entry.weight.text() }
  }

  fn start_over() {
    @entry = Draft<Measurement>.blank()
    under_query.end(:fish)
    Window.focus("length")
  }

  <under_query.Scope kind={:fish}/>

  // Typing ends a query, so that what's confirmed is always what was queried.
  <form
    class="entry"
    class.lengths-only={not @needs_weight}
    novalidate
    on.submit={record(false)}
    on.input={under_query.end(:fish)}
  >
    <FigureField
      figure={:length}
      refused={@refused}
      more={if @typed is none { none } else if @needs_weight { count_needs } else { count_accepts }}
    >
      <label>
        "Length (cm)"
        <input
          id="length"
          inputmode="decimal"
          autocomplete="off"
          aria-invalid={@refused.has(:length)}
          value={edit @entry.length}
          disabled={@is_waiting}
        />
      </label>
    </FigureField>
    if @needs_weight {
      <FigureField figure={:weight} refused={@refused}>
        <label>
          "Weight (g)"
          <input
            id="weight"
            inputmode="decimal"
            autocomplete="off"
            aria-invalid={@refused.has(:weight)}
            value={edit @entry.weight}
            disabled={@is_waiting}
          />
        </label>
      </FigureField>
    } else {
      // It never takes the focus. That would close a touch keypad, or come between Tab and Enter.
      <button
        type="button"
        class="times"
        tabindex="-1"
        disabled={@is_waiting}
        on.mousedown={event.prevent_default()}
        on.click={if not @refused.is_held(:length) { type_sign() }}
      >
        "×"
      </button>
    }
    <button class="primary" disabled={@is_waiting}>"Record fish"</button>
  </form>
  if @requests.open is some(request) {
    <RequestPanel
      request={request}
      species={species}
      on.weighed={@requests.announce()}
      on.finished={Window.focus("length")}
    />
  } else if under_query.of(:fish) is some(:fish(measurement, count, doubt)) {
    <Query
      doubt={doubt}
      measurement={measurement}
      species={species}
      count={count}
      on.answer={if value { record(true) } else { start_over() }}
    />
  } else {
    // The last fish stays on the board until the next is begun.
    (length, weight) = (@typed?.length else @entry.length.value(), @entry.weight.value())
    last = if length is none {
      @latest.map(at => store.survey.log.all[at].measurement)
    } else {
      none
    }
    <Board
      species={species}
      length={last?.length else length}
      weight={if last is some(fish) { fish.weight } else { weight }}
    />
    <LastFish latest={@latest} last_pile={@last_pile} needs_weight={@needs_weight}/>
  }
}

fn length_field() -> HTMLInputElement {
  document.get_element_by_id("length")?.as<HTMLInputElement>()
    else panic("the board has a length field")
}

// The browser types it, so that it goes in at the cursor, and ends a query as any key would.
fn type_sign() {
  length_field().focus()
  _ = document.exec_command(:insert_text, "×")
}
