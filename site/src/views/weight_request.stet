import editing { Draft }
import ../rules/recording { Queried }
import ../rules/species { Species }
import ../rules/units { Length, Measurement, Weight }
import ../state/store
import ./figure_field { FigureField }
import ./query { Query }
import ./question { Question }
import ./refusals { refusals }
import ./under_query
import ./wording { centimeters }

// Asks for the weight of the fish at this position in the log, before its ear bone.
pub view WeightRequest(position: Size, length: Length, species: Species, on.answered) {
  fn answer(weight: Weight?, is_confirmed: Bool) {
    store.answer_weight(position, weight, is_confirmed) catch Queried(query) {
      given = weight else panic("only a weight is queried")
      return under_query.begin(:weight(given, query.doubt))
    }

    on.answered()
  }

  <under_query.Scope kind={:weight}/>
  if under_query.of(:weight) is some(:weight(weight, doubt)) {
    <Query
      doubt={doubt}
      measurement={Measurement { length, weight }}
      species={species}
      on.answer={if value { answer(weight, true) } else { under_query.end(:weight) }}
    />
  } else {
    <WeightQuestion position={position} length={length} on.answer={answer(value, false)}/>
  }
}

// It has no field until she says yes, or the next fish's length could become this one's weight.
view WeightQuestion(position: Size, length: Length, on.answer: Weight?) {
  var is_weighing = false
  var weight = Draft<Weight>.blank()

  live refused = refusals(:in_question)

  // A blank is only waited for, as it is at the board, so the first yes just opens the field.
  fn weigh() {
    if @weight.value() is some(entered) { return on.answer(entered) }
    if not @weight.text().is_blank() { @refused.refuse([:weight]) }
    @is_weighing = true
    Window.focus("asked-weight")
  }

  <Question
    class="tone-ear-bone"
    title="Weigh this fish"
    yes={if @is_weighing { "Save weight" } else { "Weigh it" }}
    no="Can't weigh it"
    on.answer={if value { weigh() } else { on.answer(none) }}
  >
    <p>
      "Fish {position + 1} is {centimeters(length)}. Its ear bone is wanted, so weigh it first."
    </p>
    if @is_weighing {
      <form novalidate on.submit={weigh()}>
        <FigureField
          label="Its weight (g)"
          figure={:weight}
          refused={@refused}
          id="asked-weight"
          value={edit @weight}
        />
      </form>
    }
  </Question>
}
