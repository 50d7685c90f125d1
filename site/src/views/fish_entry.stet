import ../rules/fish { EarBone }
import ../rules/plausibility { Doubt }
import ../rules/recording { Queried, Reading, awaiting_ear_bone }
import ../rules/sheet { Grade, Sheet }
import ../rules/species { Species }
import ../rules/units { Length, Measurement, Weight }
import ../state/chime
import ../state/store
import ./board { Board }
import ./ear_bone_request { EarBoneRequest }
import ./query { Query }
import ./wording { centimeters, grams }

pub view FishEntry(
  sheet: Sheet,
  species: Species,
  grade: Grade,
  edit length: Length?,
  edit weight: Weight?,
) {
  // Typing clears this, so that what's confirmed is always what was queried.
  var doubt: Doubt? = none

  live latest = store.survey.log.all.find_last_where(fish => fish.counts_on(sheet))
  live awaited = awaiting_ear_bone(store.survey, sheet)
  live is_held_up = @awaited is not none
  live measurement = Measurement.from_parts(@length, @weight)

  fn record(is_confirmed: Bool) {
    entered =
      @measurement else return Window.focus(if @length is none { "length" } else { "weight" })
    store.record(sheet, Reading {
      grade,
      measurement: entered,
      is_confirmed,
    }) catch Queried(query) {
      @doubt = query.doubt
      chime.play(:query)
      return
    }

    start_over()
    if @is_held_up { chime.play(:ear_bone) }
  }

  fn start_over() {
    (@length, @weight, @doubt) = (none, none, none)
    Window.focus("length")
  }

  <form class="entry" on.submit={record(false)} on.input={@doubt = none}>
    <label>
      "Length (cm)"
      <input
        id="length"
        inputmode="decimal"
        autocomplete="off"
        value={edit @length}
        disabled={@is_held_up}
      />
    </label>
    <label>
      "Weight (g)"
      <input
        id="weight"
        inputmode="decimal"
        autocomplete="off"
        value={edit @weight}
        disabled={@is_held_up}
      />
    </label>
    <button class="primary" disabled={@is_held_up}>"Record fish"</button>
  </form>
  if @awaited is some(position) {
    <EarBoneRequest
      key={position}
      position={position}
      fish={store.survey.log.all[position]}
      species={species}
      on.answered={Window.focus("length")}
    />
  } else if @doubt is some(doubt) and @measurement is some(measurement) {
    <Query
      doubt={doubt}
      measurement={measurement}
      species={species}
      on.answer={if value { record(true) } else { start_over() }}
    />
  } else {
    // The last fish stays on the board until the next is begun.
    last = if @length is none {
      @latest.map(at => store.survey.log.all[at].measurement)
    } else {
      none
    }
    <Board species={species} length={last?.length else @length} weight={last?.weight else @weight}/>
    <LastFish latest={@latest}/>
  }
}

view LastFish(latest: Size?) {
  <p class="last-fish" role="status">
    if latest is some(position) {
      fish = store.survey.log.all[position]
      "Last recorded: fish {position + 1}, "
      <strong>"{centimeters(fish.measurement.length)}, {grams(fish.measurement.weight)}"</strong>
      if fish.confirmed is some(doubt) { ", confirmed {doubt.label}" }
      ". {outcome(fish.ear_bone)}"
    } else {
      "Type a length, press Enter, type a weight, and press Enter again."
    }
  </p>
}

fn outcome(ear_bone: EarBone) -> Text {
  match ear_bone {
    :not_needed => "No ear bone is needed."
    :due => "Its ear bone is wanted."
    :collected(envelope) => "Its ear bone is in envelope {envelope}."
    :missed => "Its ear bone was missed."
  }
}
