import editing { Draft }
import extra/data_table { column }
import ../rules/sample { Sample }
import ../rules/sheet { Grade, Sheet }
import ../rules/species { Species }
import ../rules/units { Measurement }
import ../state/place
import ../state/store
import ./ear_bone_tally { EarBoneTally }
import ./fish_entry { FishEntry }
import ./fish_table { FishTable }
import ./parts { GradeLabel }
import ./question { focus_question }
import ./weight_chart { WeightChart }
import ./wording { fish_weight, kilograms, unweighed_note }

pub view MeasureStep(sheet: Sheet, species: Species) {
  var entry = Draft<Measurement>.blank()

  // This isn't live, since the next fish mustn't change grade while she isn't looking.
  var grade = place.grade_on(sheet)

  // Once measuring has begun, the grade is kept for her return as if she had chosen it.
  task hold_grade {
    run while store.survey.log.all.any(fish => fish.sheet == sheet)

    place.choose_grade(sheet, @grade)
  }

  <div class="side-by-side">
    <section class="panel">
      <div class="heading">
        <h2>"{species.name} on the board"</h2>
        <div class="segmented" role="group" aria-label="Grade being measured">
          for choice in Grade.all {
            <button
              aria-pressed={choice == @grade}
              on.click={
                @grade = choice
                place.choose_grade(sheet, choice)
                Window.focus("length")
                focus_question()
              }
            >
              <GradeLabel grade={choice}/>
            </button>
          }
        </div>
      </div>
      <FishEntry sheet={sheet} species={species} grade={@grade} entry={edit @entry}/>
      <Progress sample={store.survey.sample(sheet, @grade)} species={species}/>
    </section>
    <WeightChart sheet={sheet} species={species} typed={@entry.value()}/>
  </div>
  <EarBoneTally sheet={sheet} species={species}/>
  <Record sheet={sheet}/>
}

view Record(sheet: Sheet) {
  <section class="panel">
    <h2>"The record"</h2>
    <FishTable
      positions={store.survey.log.positions_where(fish => fish.sheet == sheet)}
      columns={[
        column("number", "Fish"), column("grade", "Grade"), column("length", "Length, cm"),
        column("weight", "Weight, g"), column("envelope", "Envelope no."),
      ]}
      default_sort="-number"
      label="Measured fish"
      empty="No fish have been measured yet."
    />
  </section>
}

// Shows how much of the sample baskets' weight the measured fish account for.
view Progress(sample: Sample, species: Species) {
  <div class="progress">
    if sample.sampled > 0 {
      <progress
        aria-label="Share of the sample measured"
        value={F64(sample.fish_weight(species)) / 1000.0}
        max={F64(sample.sampled)}
      ></progress>
      <p class.warning={sample.gap(species) == :fish_too_heavy}>
        "{sample.count()} {sample.grade.name} fish measured: {fish_weight(sample, species)} of the {kilograms(sample.sampled)} sampled{unweighed_note(sample)}"
      </p>
    } else {
      <p class="warning">
        "There's no sample basket of {sample.grade.name} fish yet, so they can't be scaled up."
      </p>
    }
  </div>
}
