import test_tabs { BrowserTab, css }
import ../deck { Listener, measure, open_survey, refusals_heard, saved_survey, type_on }
import ../rules/fish { Fish }
import ../rules/fixtures { sorted_survey, unweighed_fish }
import ../rules/survey { Survey }
import ../state/chime { Speaker }

with test_tabs, Speaker = Listener {}

// Every field that takes a figure, with the ends of its range and the nearest entries beyond them.
pub table Field      | label: Str                 | least: Str | most: Str   | beyond: Str {
  length             | "Length (cm)"              | "0.1"      | "999.9"     | "1000 30.55"
  weight             | "Weight (g)"               | "0.1"      | "2000000"   | "2000000.1 280.55"
  asked_weight       | "Its weight (g)"           | "0.1"      | "2000000"   | "2000000.1 280.55"
  basket             | "Small basket weight (kg)" | "0.001"    | "100000"    | "100000.001 4.0005 1,000"
  envelope           | "Envelope"                 | "1"        | "999999999" | "1000000000 7.5"
  corrected_length   | "Length in cm"             | "0.1"      | "999.9"     | "1000 30.55"
  corrected_weight   | "Weight in g"              | "0.1"      | "2000000"   | "2000000.1 280.55"
  corrected_envelope | "Envelope number"          | "1"        | "999999999" | "1000000000 7.5"
}

table range_of(field: Field) -> Str {
  :length or :corrected_length                  => "from 0.1 to 999.9 cm with one decimal at most"
  :weight or :asked_weight or :corrected_weight => "from 0.1 to 2,000,000 g with one decimal at most"
  :basket                                       => "from 0.001 to 100,000 kg with three decimals at most"
  :envelope or :corrected_envelope              => "a whole number from 1 to 999,999,999"
}

// Any other field of its form holds a sound figure.
pub fn open_field(field: Field) -> BrowserTab {
  var survey = sorted_survey()
  if field == :asked_weight {
    survey.add_fish(Fish { ..unweighed_fish(30), ear_bone: :due })
  }

  tab = open_survey(survey: survey)
  match field {
    :length => tab.type("Weight (g)", "270")
    :weight => tab.type("Length (cm)", "30")
    :asked_weight => tab.click("Weigh it")
    :basket => tab.click("Weigh baskets")
    :envelope => measure(tab, "25", "160")
    else => tab.click("Correct fish 5")
  }

  tab
}

fn submit(tab: BrowserTab, field: Field, typed: Str) {
  tab.type(field.label, typed)
  tab.press("enter")
}

fn saved_figure(survey: Survey, field: Field) -> Text {
  fish = survey.log.all[survey.log.all.size - 1]
  match field {
    :length | :corrected_length => "{fish.measurement.length}"
    :weight | :asked_weight | :corrected_weight => "{fish.measurement.weight else 0}"
    :basket => "{survey.baskets[survey.baskets.size - 1].weight}"
    :envelope | :corrected_envelope => "{fish.envelope() else 0}"
  }
}

test "every field takes the ends of its range, with no refusal" {
  set_time_limit(2m)
  field = each(Field.all)
  typed = each(field.least, field.most)
  tab = open_field(field)
  submit(tab, field, " {typed} ")
  if tab.is_visible("Confirm as entered") { tab.press("y") }
  expect saved_figure(saved_survey(tab), field).to_float() == typed.to_float()
  expect refusals_heard() == 0 and tab.count(css(".field-error")) == 0
}

test "every refused figure chimes once, and its field says what it accepts until it's changed" {
  set_time_limit(2m)
  (field, is_silenced) = (each(Field.all), each(false, true))
  tab = open_field(field)
  if is_silenced { tab.store(:local, "chimes", "false") }
  survey = saved_survey(tab)
  for count, typed in "0 -3 2x A12 {field.beyond}".split(' ').list() {
    submit(tab, field, typed)
    expect refusals_heard() == if is_silenced { 0 } else { count + 1 }
    expect saved_survey(tab) == survey

    tab.press("tab")
    expect tab.value(field.label) == typed and tab.attribute(field.label, "aria-invalid") == "true"
    expect tab.count(css(".field-error")) == 1
      and tab.has_text(css(".field-error"), range_of(field))
    tab.type(field.label, "5")
    expect tab.count(css(".field-error")) == 0
  }
}

test "a blank is refused, except at the board and as a correction's envelope" {
  field = each(Field.all)
  tab = open_field(field)
  submit(tab, field, "")
  if field is :length | :weight | :asked_weight | :corrected_envelope {
    expect refusals_heard() == 0 and tab.count(css(".field-error")) == 0
  } else {
    expect refusals_heard() == 1 and tab.has_text(css(".field-error"), range_of(field))
  }
}

test "another fish's envelope chimes as well" {
  field = each(Field.envelope, :corrected_envelope)
  tab = open_field(field)
  submit(tab, field, "11")
  expect refusals_heard() == 1
  expect tab.texts(css(".field-error")) == ["Envelope 11 already belongs to fish 1."]
}

test "two refused figures chime once, and each keeps its message until it's changed itself" {
  (length, weight) = each((Field.length, Field.weight), (:corrected_length, :corrected_weight))
  tab = open_field(length)
  tab.type(length.label, "30.55")
  type_on(tab, "Tab 2x Enter")
  expect refusals_heard() == 1 and tab.count(css(".field-error")) == 2
  expect tab.is_focused(length.label)
  tab.type(length.label, "30.5")
  expect tab.count(css(".field-error")) == 1 and tab.has_text(css(".field-error"), range_of(weight))
}

test "a figure that's submitted by its button is refused in the same way" {
  (field, button) = each(
    (Field.length, "Record fish"),
    (:asked_weight, "Save weight"),
    (:basket, "Add small basket"),
    (:envelope, "It's in the envelope"),
    (:corrected_envelope, "Save fish"),
  )

  tab = open_field(field)
  tab.type(field.label, "A12")
  tab.click(button)
  expect refusals_heard() == 1 and tab.value(field.label) == "A12"
  expect tab.has_text(css(".field-error"), range_of(field))
}
