// The claims say what each change does, but not which one a control asks for. So each step here is
// taken on the page, and also made directly to a survey that the saved one then has to equal.
import random { Rng }
import test_tabs { BrowserTab, css, open_tab, wait }
import ./deck {
  NoLocks, choose_grade, measure, measure_length, open_sheet, open_survey, saved_survey, weigh,
}
import ./rules/haul { Haul }
import ./rules/pile { Pile, ask_next_in_line, record_pile }
import ./rules/plausibility { doubt_about, doubt_about_weight }
import ./rules/recording {
  Reading, answer_ear_bone, answer_weight, awaiting_ear_bone, correct, record, set_struck,
}
import ./rules/sheet { Grade, Sheet }
import ./rules/species { Species, Weighing }
import ./rules/survey { Survey }
import ./rules/units { Measurement }
import ./rules/varied { all_sheets, pick, varied_measurement, varied_survey }
import ./state/turn { Locks }

with test_tabs

type Step = new_fish | new_pile | correction | strike | new_basket | tick | removal | haul | species

// The sheet and grade that a step is about, and the tab in which it's taken.
data Desk { tab: BrowserTab, sheet: Sheet, grade: Grade }

test "in two tabs, each control makes its own change and no other" with Locks = NoLocks {} {
  set_time_limit(3m)
  seed = each(0..6)
  var survey = varied_survey(seed), rng = random.stream(seed, 1)
  tabs = [open_survey(survey: survey), open_tab("/")]

  // Only Chromium can chime, and the simulated browser is quicker.
  tabs[0].click("Chime at each question")
  for _ in 0..3 {
    for step in rng.sample(Step.all, Step.all.size) {
      desk = Desk {
        tab: pick(edit rng, tabs),
        sheet: pick(edit rng, all_sheets(survey)),
        grade: pick(edit rng, Grade.all),
      }

      open_sheet(desk.tab, survey, desk.sheet)
      desk.take_step(step, edit survey, edit rng)
      expect saved_survey(desk.tab) == survey

      // This outlasts a toast.
      wait(1m)
    }
  }
}

fn Desk.take_step(self, step: Step, edit survey: Survey, edit rng: Rng) {
  @tab.click(if step is :new_basket | :tick | :removal { "Weigh baskets" } else { "Measure fish" })
  match step {
    :new_fish => {
      @answer_requests(edit survey, edit rng)
      @add_fish(edit survey, edit rng)
    }
    :new_pile => if not @weighs_all(survey) {
      @answer_requests(edit survey, edit rng)
      @add_pile(edit survey, edit rng)
    }
    :correction => @correct_fish(edit survey, edit rng)
    :strike => @strike_fish(edit survey, edit rng)
    :new_basket => @add_basket(edit survey)
    :tick | :removal => @change_basket(step, edit survey, edit rng)
    :haul => @edit_haul(edit survey, edit rng)
    :species => @edit_species(edit survey, edit rng)
  }
}

fn Desk.answer_requests(self, edit survey: Survey, edit rng: Rng) {
  while awaiting_ear_bone(survey, @sheet) is some(position) {
    if survey.log.all[position].is_weight_due() {
      @answer_for_weight(position, edit survey, edit rng)
    }

    envelope = if rng.chance(0.5) { survey.log.next_envelope() } else { none }
    @tab.click(css(if envelope is none { ".question button:not(.yes)" } else { ".question .yes" }))
    answer_ear_bone(edit survey, position, envelope)
    ask_next_in_line(edit survey, @sheet)
    wait(2s)
  }
}

fn Desk.answer_for_weight(self, position: Size, edit survey: Survey, edit rng: Rng) {
  weight = if rng.chance(0.7) { varied_measurement(edit rng).weight } else { none }
  measurement = Measurement { ..survey.log.all[position].measurement, weight }
  is_confirmed = doubt_about_weight(measurement, survey.species[@sheet.species]) is not none
  @tab.click(if weight is none { "Can't weigh it" } else { "Weigh it" })
  if weight is not none {
    @tab.type("Its weight (g)", typed_weight(measurement))
    @tab.press("enter")
  }

  if is_confirmed { @tab.press("y") }
  answer_weight(edit survey, position, weight, is_confirmed)
  wait(2s)
}

fn Desk.weighs_all(self, survey: Survey) -> Bool {
  survey.species[@sheet.species].weighing == :every_fish
}

fn Desk.add_fish(self, edit survey: Survey, edit rng: Rng) {
  var measurement = varied_measurement(edit rng)
  if not @weighs_all(survey) { measurement.weight = none }
  is_confirmed = doubt_about(measurement, survey.species[@sheet.species]) is not none
  choose_grade(@tab, @grade.label)
  if measurement.weight is some(weight) {
    measure(@tab, "{measurement.length}", "{weight}")
  } else {
    measure_length(@tab, "{measurement.length}")
  }

  if is_confirmed { @tab.click("Confirm as entered") }
  record(edit survey, @sheet, Reading { grade: @grade, measurement, is_confirmed })
}

fn Desk.add_pile(self, edit survey: Survey, edit rng: Rng) {
  is_short = rng.chance(0.3)
  pile = Pile {
    length: if is_short { 3 } else { varied_measurement(edit rng).length },
    count: 1 + rng.below(4),
  }

  choose_grade(@tab, @grade.label)
  measure_length(@tab, "{pile.length}*{pile.count}")
  if is_short { @tab.click("Confirm as entered") }
  record_pile(edit survey, @sheet, @grade, pile, is_short)
}

fn typed_weight(measurement: Measurement) -> Text { measurement.weight.map(it => "{it}") else "" }

fn Desk.pick_fish(self, survey: Survey, edit rng: Rng) -> Size? {
  rng.choice(survey.log.positions_where(fish => fish.sheet == @sheet))
}

// It changes some of the fields, and has to keep the others.
fn Desk.correct_fish(self, edit survey: Survey, edit rng: Rng) {
  position = @pick_fish(survey, edit rng) else return
  fish = survey.log.all[position]
  var reading = Reading { grade: fish.grade, measurement: fish.measurement }
  var envelope = fish.envelope()
  @tab.click("Correct fish {position + 1}")
  if rng.chance(0.5) {
    reading.grade = @grade
    @tab.type("Size grade", @grade.label)
  }

  if rng.chance(0.3) {
    envelope = if rng.chance(0.5) { survey.log.next_envelope() } else { none }
    @tab.type("Envelope number", envelope.map(it => "{it}") else "")
  }

  is_unweighed = fish.measurement.weight is none
  if fish.confirmed is none or is_unweighed {
    reading.measurement = varied_measurement(edit rng)
    if fish.confirmed is not none { reading.measurement.length = fish.measurement.length }
    if (is_unweighed or not @weighs_all(survey)) and rng.chance(0.4) {
      reading.measurement.weight = none
    }

    reading.is_confirmed =
      doubt_about(reading.measurement, survey.species[@sheet.species]) is not none
    if fish.confirmed is none { @tab.type("Length in cm", "{reading.measurement.length}") }
    @tab.type("Weight in g", typed_weight(reading.measurement))
  }

  @tab.click("Save fish")
  if reading.is_confirmed { @tab.click("Confirm as entered") }
  correct(edit survey, position, reading, envelope)
  ask_next_in_line(edit survey, @sheet)
}

fn Desk.strike_fish(self, edit survey: Survey, edit rng: Rng) {
  position = @pick_fish(survey, edit rng) else return
  was_struck = survey.log.all[position].is_struck
  @tab.click("{if was_struck { "Restore" } else { "Strike out" }} fish {position + 1}")
  set_struck(edit survey, position, not was_struck)
  ask_next_in_line(edit survey, @sheet)
}

fn Desk.add_basket(self, edit survey: Survey) {
  is_first = not survey.baskets.any(it => it.sheet == @sheet and it.grade == @grade)
  weigh(@tab, @grade.label, "12.345")
  survey.add_basket(@sheet, @grade, 12.345, is_first)
}

fn Desk.change_basket(self, step: Step, edit survey: Survey, edit rng: Rng) {
  baskets = survey.baskets.filter(it => it.sheet == @sheet and it.grade == @grade)
  if baskets.is_empty() { return }
  at = rng.below(baskets.size)
  (basket, name) = (baskets[at], "{@grade.name} basket {at + 1}")
  if step == :tick {
    @tab.click("Sample {name}")
    return survey.set_sampled(basket.id, not basket.is_sample)
  }

  @tab.click("Remove {name}")
  survey.remove_basket(basket.id)
  if rng.chance(0.5) {
    @tab.click("Undo")
    survey.add_basket(@sheet, @grade, basket.weight, basket.is_sample)
  }
}

fn Desk.edit_haul(self, edit survey: Survey, edit rng: Rng) {
  gear = "Trawl {rng.below(100)}"
  @tab.click("Details")
  @tab.type("Gear", gear)
  @tab.click("Save haul")
  _ = survey.save_haul(@sheet.haul, Haul { ..survey.hauls[@sheet.haul], gear })
}

fn Desk.edit_species(self, edit survey: Survey, edit rng: Rng) {
  species = Species {
    ..survey.species[@sheet.species],
    tolerance: 5 + rng.below(50),
    weighing: pick(edit rng, Weighing.all),
  }

  @tab.click("Protocol")
  @tab.click("Edit {species.name}")
  @tab.type("Query a weight off by more than (%)", "{species.tolerance}")
  @tab.type("Weigh", species.weighing.label)
  @tab.click("Save species")
  @tab.click("Haul sheet")
  _ = survey.save_species(@sheet.species, species)
}
