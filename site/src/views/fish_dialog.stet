import calls { Edit }
import editing { Draft }
import ../rules/fish { Envelope, Fish }
import ../rules/fish_log { LogRefusal }
import ../rules/plausibility { Doubt }
import ../rules/recording { Queried, Reading, WeightNeeded }
import ../rules/sheet { Grade }
import ../rules/species { Species }
import ../rules/survey { SurveyRefusal }
import ../rules/units { Measurement }
import ../state/store
import ./envelope_field { EnvelopeField }
import ./figure_field { FigureField }
import ./parts { FormDialog, Problem }
import ./query { Query }
import ./refusals { Figure, lacking_in, refusals }
import ./wording { explain }

data Correction { grade: Grade, measurement: Measurement, envelope: Envelope? }

// Corrects the fish at this position in the log.
pub view FishDialog(position: Size, fish: Fish, species: Species, on.close) {
  live saved = Correction {
    grade: fish.grade,
    measurement: fish.measurement,
    envelope: fish.envelope(),
  }

  live is_locked = fish.confirmed is not none
  live has_weight = fish.measurement.weight is not none
  live needs_weight = @has_weight and species.weighing == :every_fish

  var draft = Draft.of(@saved)
  var queried: (Correction, Doubt)? = none
  var problem: Text? = none

  // What she confirmed before its envelope was refused, which moving that needn't query again.
  var confirmed: Measurement? = none

  live refused = refusals(:in_dialog)

  // A queried correction holds the fish's envelope and grade as they were, so confirming it would
  // undo what another tab has done since.
  task withdraw_stale_query {
    restart on @saved

    @queried = none
  }

  // Returns whether every figure reads, and refuses those that don't.
  fn check_figures() -> Bool {
    var figures = lacking_in(@draft.measurement, @needs_weight)
    if @draft.envelope.value() is none and not @draft.envelope.text().is_blank() {
      figures.push(:envelope)
    }

    if not figures.is_empty() { refuse(figures) }
    figures.is_empty()
  }

  fn refuse(figures: [Figure]) {
    @refused.refuse(figures)
    Window.focus("corrected-{figures[0].name}")
  }

  fn submit(change: Edit<Correction>) { save(change.over(@saved), false) }

  fn move() {
    if not check_figures() { return }
    correction = @draft.value() else panic("its figures have been checked")
    save(correction, correction.measurement == @confirmed, is_moving: true)
  }

  fn save(correction: Correction, is_confirmed: Bool, is_moving: Bool = false) {
    (@queried, @problem) = (none, none)
    @confirmed = if is_confirmed { correction.measurement } else { none }
    reading = Reading { grade: correction.grade, measurement: correction.measurement, is_confirmed }
    {
      if is_moving and correction.envelope is some(envelope) {
        store.correct_by_moving(position, reading, envelope)
      } else {
        store.correct(position, reading, correction.envelope)
      }
    } catch failure {
      match failure {
        Queried(query) => @queried = (correction, query.doubt)
        WeightNeeded(_) => refuse([:weight])
        LogRefusal(:envelope_taken(_, _)) => refuse([:envelope])
        LogRefusal(:measurement_confirmed) =>
          @problem = "That measurement has been confirmed, so it stays as it was entered."
        SurveyRefusal(refusal) => @problem = explain(refusal)
      }

      return
    }

    on.close()
  }

  <FormDialog title="Correct fish {position + 1}" on.close={on.close()}>
    <form
      edits={edit @draft}
      key={position}
      novalidate
      on.submit={if check_figures() { submit(form) }}
      on.input={@queried = none}
    >
      <div class="fields in-pairs">
        <FigureField
          label="Length in cm"
          figure={:length}
          refused={@refused}
          id="corrected-length"
          value={edit @draft.measurement.length}
          disabled={@is_locked}
          autocomplete={none}
        />
        <FigureField
          label="Weight in g"
          figure={:weight}
          refused={@refused}
          id="corrected-weight"
          value={edit @draft.measurement.weight}
          placeholder={if not @needs_weight { "None" }}
          disabled={@is_locked and @has_weight}
          autocomplete={none}
        />
        <label>
          "Size grade"
          <select value={edit @draft.grade}>
            for grade in Grade.all { <option value={grade.name}>{grade.label}</option> }
          </select>
        </label>
        <EnvelopeField
          label="Envelope number"
          position={position}
          typed={@draft.envelope.value()}
          refused={@refused}
          on.move={move()}
          id="corrected-envelope"
          value={edit @draft.envelope}
          placeholder="None"
          autocomplete={none}
        />
      </div>
      if @is_locked {
        <p class="muted">
          "This odd measurement was confirmed, so it stays as entered. If it's wrong after all, strike the fish out and enter it again."
          if not @has_weight { " It can still be given a weight, once." }
        </p>
      }
      <Problem message={@problem}/>
      <footer>
        <button class="primary">"Save fish"</button>
        <button type="button" on.click={on.close()}>"Cancel"</button>
      </footer>
    </form>
    if @queried is some((correction, doubt)) {
      <Query
        doubt={doubt}
        measurement={correction.measurement}
        species={species}
        on.answer={
          if value { return save(correction, true) }
          @queried = none
          Window.focus(if @is_locked { "corrected-weight" } else { "corrected-length" })
        }
      />
    }
  </FormDialog>
}
