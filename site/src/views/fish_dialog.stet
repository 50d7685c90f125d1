import calls { Edit }
import editing { Draft }
import ../rules/fish { Envelope, Fish }
import ../rules/fish_log { LogRefusal }
import ../rules/plausibility { Doubt }
import ../rules/recording { Queried, Reading }
import ../rules/sheet { Grade }
import ../rules/species { Species }
import ../rules/survey { SurveyRefusal }
import ../rules/units { Measurement }
import ../state/store
import ./parts { FormDialog, Problem }
import ./query { Query }
import ./wording { explain, explain_log_refusal }

data Correction { grade: Grade, measurement: Measurement, envelope: Envelope? }

// Corrects the fish at this position in the log.
pub view FishDialog(position: Size, fish: Fish, species: Species, on.close) {
  live saved = Correction {
    grade: fish.grade,
    measurement: fish.measurement,
    envelope: fish.envelope(),
  }

  live is_locked = fish.confirmed is not none

  var draft = Draft.of(@saved)
  var queried: (Correction, Doubt)? = none
  var problem: Text? = none

  // A queried correction holds the fish's envelope and grade as they were, so confirming it would
  // undo what another tab has done since.
  task withdraw_stale_query {
    restart on @saved

    @queried = none
  }

  fn submit(change: Edit<Correction>) { save(change.over(@saved), false) }

  fn save(correction: Correction, is_confirmed: Bool) {
    (@queried, @problem) = (none, none)
    reading = Reading { grade: correction.grade, measurement: correction.measurement, is_confirmed }
    store.correct(position, reading, correction.envelope) catch failure {
      match failure {
        Queried(query) => @queried = (correction, query.doubt)
        LogRefusal(refusal) => @problem = explain_log_refusal(refusal)
        SurveyRefusal(refusal) => @problem = explain(refusal)
      }

      return
    }

    on.close()
  }

  <FormDialog title="Correct fish {position + 1}" on.close={on.close()}>
    <form edits={edit @draft} key={position} on.submit={submit(form)} on.input={@queried = none}>
      <div class="fields in-pairs">
        <label>
          "Length in cm"
          <input
            id="corrected-length"
            inputmode="decimal"
            value={edit @draft.measurement.length}
            disabled={@is_locked}
          />
        </label>
        <label>
          "Weight in g"
          <input inputmode="decimal" value={edit @draft.measurement.weight} disabled={@is_locked}/>
        </label>
        <label>
          "Size grade"
          <select value={edit @draft.grade}>
            for grade in Grade.all { <option value={grade.name}>{grade.label}</option> }
          </select>
        </label>
        <label>
          "Envelope number"
          <input inputmode="numeric" placeholder="None" value={edit @draft.envelope}/>
        </label>
      </div>
      if @is_locked {
        <p class="muted">
          "This odd measurement was confirmed, so it stays as entered. If it's wrong after all, strike the fish out and enter it again."
        </p>
      }
      <Problem message={@problem}/>
      <footer>
        <button class="primary">"Save fish"</button>
        <button type="button" on.click={on.close()}>"Cancel"</button>
      </footer>
    </form>
    if @queried is some((correction, doubt)) {
      <Query
        doubt={doubt}
        measurement={correction.measurement}
        species={species}
        on.answer={
          if value { return save(correction, true) }
          @queried = none
          Window.focus("corrected-length")
        }
      />
    }
  </FormDialog>
}
