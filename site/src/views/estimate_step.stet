import icons { Icon }
import locale
import ../rules/estimate { Estimate }
import ../rules/haul { Haul }
import ../rules/sample { Sample }
import ../rules/sheet { Sheet }
import ../rules/species { Species }
import ../state/store
import ./class_table { ClassTable }
import ./haul_summary { HaulSummary }
import ./length_chart { LengthChart }
import ./parts { GradeLabel }
import ./wording { fish_weight, kilograms, tenths, unweighed_note, whole }

pub view EstimateStep(sheet: Sheet, haul: Haul, species: Species) {
  live estimate = store.survey.estimate_for(sheet)

  if @estimate.samples.is_empty() {
    <p class="panel empty">
      "{species.name} has no baskets or fish in this haul, so there's nothing to scale up yet."
    </p>
    if store.survey.has_entries(it => it.haul == sheet.haul) { <HaulSummary haul={sheet.haul}/> }
  } else {
    for sample in @estimate.samples key sample.grade {
      if warning_about(sample, species) is some(warning) { <p class="alert warning">{warning}</p> }
    }
    <div class="report">
      <div class="summary">
        <section class="panel">
          <div class="heading">
            <h2>"{species.name} in the whole haul"</h2>
            <button class="small screen-only" on.click={Window.print()}>
              <Icon name={icons.printer}/>"Print"
            </button>
          </div>
          <Figures estimate={@estimate} haul={haul}/>
          <LengthChart estimate={@estimate} width={species.class_width}/>
          <ul class="working" aria-label="How each grade is scaled">
            for sample in @estimate.samples key sample.grade { <Working sample={sample}/> }
          </ul>
        </section>
        <HaulSummary haul={sheet.haul}/>
      </div>
      <section class="panel">
        <h2>"Estimated numbers by size"</h2>
        <ClassTable estimate={@estimate} width={species.class_width}/>
        <small>
          "Each figure is rounded by itself, so the classes may not add up to exactly the total."
        </small>
      </section>
    </div>
  }
}

view Figures(estimate: Estimate, haul: Haul) {
  total = F64(estimate.total())

  <dl class="stats">
    <div>
      <dt>
        if estimate.is_partial() { "Fish, so far" } else { "Estimated fish" }
      </dt>
      <dd>{whole(total)}</dd>
    </div>
    <div><dt>"Catch weight"</dt><dd>{kilograms(estimate.caught())}</dd></div>
    if estimate.mean_length() is some(mean) {
      <div><dt>"Mean length"</dt><dd>"{locale.number(mean, decimals: 1)} cm"</dd></div>
    }
    if haul.minutes is some(minutes) {
      <div><dt>"Fish per hour"</dt><dd>{whole(total * 60.0 / F64(minutes))}</dd></div>
    }
  </dl>
}

view Working(sample: Sample) {
  <li>
    <GradeLabel grade={sample.grade}/>
    if sample.sampled > 0 {
      <span class="sum">
        "{sample.count()} measured × {kilograms(sample.caught)} caught ÷ {kilograms(sample.sampled)} sampled = "
        <strong>{tenths(sample.total())}</strong>
      </span>
    } else {
      <span class="sum">"{sample.count()} measured, with no sample basket"</span>
    }
  </li>
}

fn warning_about(sample: Sample, species: Species) -> Text? {
  grade = sample.grade.name
  balance = "The measured {grade} fish weigh {fish_weight(sample, species)}{unweighed_note(sample)}, but their baskets weigh {kilograms(sample.sampled)}."
  match try sample.gap(species) {
    :no_sample_basket =>
      "The {grade} fish are left out, because no basket of them is ticked as a sample."
    :no_fish => "The {grade} fish are left out, because none has been measured."
    :fish_too_light => "{balance} If some are still to be measured, the estimate is too low."
    :fish_too_heavy => "{balance} If a sample basket isn't ticked, the estimate is too high."
  }
}
