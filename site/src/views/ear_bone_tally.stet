import locale
import ../rules/sheet { Sheet }
import ../rules/species { Species }
import ../rules/targets { ClassProgress, progress_by_class }
import ../state/store

// A larger target is shown as a fraction.
const most_marks = 5

pub view EarBoneTally(sheet: Sheet, species: Species) {
  live classes = progress_by_class(store.survey.log.all, sheet, species)

  <section class="panel">
    <div class="heading">
      <h2>"Ear bones by length class"</h2>
      <small class="tally-summary">{summary(@classes, species)}</small>
    </div>
    <ul class="tally">
      for progress in @classes { <ClassTile progress={progress} species={species}/> }
    </ul>
  </section>
}

view ClassTile(progress: ClassProgress, species: Species) {
  width = species.class_width
  words = "{width.range(progress.class)} cm: {progress.ear_bones} of {species.target} ear bones"

  <li class.short={progress.ear_bones < species.target} data-tip={words}>
    <strong>{locale.number(F64(width.shortest(progress.class)))}</strong>
    <span class="marks" role="img" aria-label={words}>
      if species.target <= most_marks {
        for index in 0..species.target { <i class.collected={index < progress.ear_bones}></i> }
      } else {
        "{progress.ear_bones}/{species.target}"
      }
    </span>
    <small>"{progress.measured} fish"</small>
  </li>
}

fn summary(classes: [ClassProgress], species: Species) -> Text {
  if species.target == 0 { return "None are wanted from this species." }
  target = "The target is {species.target} per {species.class_width.label} class {species.target_scope.label}."
  if classes.is_empty() { return target }
  short = classes.count(it => it.ear_bones < species.target)
  "{target} Still short: {short} of {classes.size.with_noun("class", "classes")}."
}
