import editing { Draft }
import icons
import ../rules/fish { Envelope, Fish }
import ../rules/fish_log { LogRefusal }
import ../rules/species { Species }
import ../rules/targets { ear_bone_counts }
import ../state/store
import ./envelope_field { EnvelopeField }
import ./question { Question }
import ./refusals { refusals }
import ./wording { size_of }

// Asks for the ear bone of the fish at this position in the log.
pub view EarBoneRequest(position: Size, fish: Fish, species: Species, on.answered) {
  var envelope = Draft.of(store.survey.log.next_envelope())

  live refused = refusals(:in_question)
  live class = species.class_width.class_of(fish.measurement.length)
  live collected = ear_bone_counts(store.survey.log.all, fish.sheet, species)[@class]

  // The class may have filled since the request was made. It's still put to her, since she may
  // have the ear bone in her hand by now.
  live is_short = @collected < species.target

  fn answer(is_collected: Bool) {
    number = if is_collected { @envelope.value() } else { none }
    if is_collected and number is none { return @refused.refuse([:envelope]) }
    store.answer_ear_bone(position, number) catch LogRefusal(_) {
      return @refused.refuse([:envelope])
    }

    on.answered()
  }

  fn move(number: Envelope) {
    store.answer_by_moving(position, number) catch LogRefusal(_) {
      return @refused.refuse([:envelope])
    }

    on.answered()
  }

  <Question
    class="tone-ear-bone"
    title={if @is_short { "Collect an ear bone" } else { "This ear bone is no longer needed" }}
    yes="It's in the envelope"
    no={if @is_short { "Couldn't get it" } else { "Leave it" }}
    on.answer={answer(value)}
  >
    <div class="request">
      <p>
        "Fish {position + 1} is {size_of(fish.measurement)}. "
        "The {species.class_width.range(@class)} cm class has {@collected} of the {species.target} wanted {species.target_scope.label}."
      </p>
      <form novalidate on.submit={answer(true)}>
        <EnvelopeField
          label="Envelope"
          icon={icons.mail}
          position={position}
          typed={@envelope.value()}
          refused={@refused}
          on.move={move(value)}
          value={edit @envelope}
        />
      </form>
    </div>
  </Question>
}
