import icons { Icon }
import ../rules/fish { Envelope, Fish }
import ../rules/fish_log { LogRefusal }
import ../rules/species { Species }
import ../rules/targets { ear_bone_counts }
import ../state/store
import ./parts { Problem }
import ./question { Question }
import ./wording { centimeters, explain_log_refusal, grams }

// Asks for the ear bone of the fish at this position in the log.
pub view EarBoneRequest(position: Size, fish: Fish, species: Species, on.answered) {
  var envelope: Envelope? = store.survey.log.next_envelope()
  var problem: Text? = none

  live class = species.class_width.class_of(fish.measurement.length)
  live collected = ear_bone_counts(store.survey.log.all, fish.sheet, species)[@class]

  // The class may have filled since the request was made. It's still put to her, since she may
  // have the ear bone in her hand by now.
  live is_short = @collected < species.target

  fn answer(is_collected: Bool) {
    if is_collected and @envelope is none {
      @problem = "Enter the number that's on the envelope."
      return
    }

    store.answer_ear_bone(
      position,
      if is_collected { @envelope } else { none },
    ) catch LogRefusal(refusal) {
      @problem = explain_log_refusal(refusal)
      return
    }

    on.answered()
  }

  <Question
    class="tone-ear-bone"
    title={if @is_short { "Collect an ear bone" } else { "This ear bone is no longer needed" }}
    yes="It's in the envelope"
    no={if @is_short { "Couldn't get it" } else { "Leave it" }}
    on.answer={answer(value)}
  >
    <div class="request">
      <p>
        "Fish {position + 1} is {centimeters(fish.measurement.length)} and {grams(fish.measurement.weight)}. "
        "The {species.class_width.range(@class)} cm class has {@collected} of the {species.target} wanted {species.target_scope.label}."
      </p>
      <form on.submit={answer(true)}>
        <label>
          <span><Icon name={icons.mail}/>" Envelope"</span>
          <input
            inputmode="numeric"
            autocomplete="off"
            value={edit @envelope}
            on.input={@problem = none}
          />
        </label>
      </form>
    </div>
    <Problem message={@problem}/>
  </Question>
}
