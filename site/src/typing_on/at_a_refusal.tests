// Typing the next fish after a figure that she hasn't noticed was refused.
import random
import test_tabs { BrowserTab, css }
import ../deck {
  Listener, asked, ear_bones, lengths, measure, open_board, random_typing, refusals_heard,
  saved_survey, type_on,
}
import ../rules/fixtures { sized }
import ../state/chime { Speaker }
import ../views/refusals { Field, open_field }

with test_tabs, Speaker = Listener {}

const until_when =
  "ignored until you delete something, select, click in the field or move the cursor."

// Envelope 1001 is fish 1's, and has just been refused for fish 2.
fn refuse_envelope() -> BrowserTab {
  tab = open_board(:every_fish)
  for _ in 0..2 {
    measure(tab, "30", "250")
    type_on(tab, "Tab 1001 Enter")
  }

  tab
}

fn refuse_pile() -> BrowserTab {
  tab = open_board(:aged_fish, target: 0)
  type_on(tab, "30* Enter")
  tab
}

test "the next fish isn't joined to a refused envelope" {
  tab = refuse_envelope()
  for earlier, typed in ["31 Enter", "31 Tab Tab Enter"] {
    type_on(tab, typed)
    expect ear_bones(tab) == [:collected(1001), :due]
    expect refusals_heard() == earlier + 2 and tab.value("Envelope") == "1001"
  }

  type_on(tab, "Backspace 2 Enter")
  expect saved_survey(tab).log.all.map(it => it.envelope()) == [1001, 1002]
}

test "the next length doesn't become the count of a refused pile" {
  tab = refuse_pile()
  type_on(tab, "24 Enter")
  expect saved_survey(tab).log.all.size == 0
  expect refusals_heard() == 2 and tab.value("Length (cm)") == "30*"
  type_on(tab, "Backspace *4 Enter")
  expect lengths(tab) == [30, 30, 30, 30]
}

type Release = left_and_right | end | click | deletion | selection

test "the field says that it ignores typing, and takes it again once she has seen that" {
  set_time_limit(2m)
  is_pile = each(true, false)
  (tab, label) = if is_pile {
    (refuse_pile(), "Length (cm)")
  } else {
    (refuse_envelope(), "Envelope")
  }

  refused = tab.value(label)
  expect tab.is_visible("Typing is {until_when}")
  type_on(tab, "7 Escape Delete")
  expect tab.is_visible("{if is_pile { "Typing is" } else { "Typing and Tab are" }} {until_when}")

  release = each(Release.all)
  match release {
    :left_and_right => type_on(tab, "Left Right")
    :end => type_on(tab, "End")
    :click => tab.click(label)
    :deletion => type_on(tab, "Backspace")
    :selection => type_on(tab, "Ctrl+A")
  }

  expect tab.count(css(".figure .frozen")) == 0
  type_on(tab, "2 Tab")
  kept = match release {
    :deletion => refused[..refused.size - 1]
    :selection => ""
    else => refused[..]
  }

  expect tab.value(label) == "{kept}2" and not tab.is_focused(label)
}

test "a refused pile stays held after she has used a button" {
  tab = refuse_pile()
  tab.click(each("Record fish", "Measure fish", "×", css(".segmented button", text: "Large")))
  type_on(tab, "24 Enter")
  expect tab.value("Length (cm)") == "30*" and saved_survey(tab).log.all.is_empty()
}

test "Y and N still answer from a refused envelope, and Tab leaves it until a digit is ignored" {
  tab = refuse_envelope()
  if each(true, false) { type_on(tab, "31 Enter Tab") } else { type_on(tab, "x Tab") }
  expect tab.is_focused(if refusals_heard() == 2 { "Envelope" } else { "It's in the envelope" })
  heard = refusals_heard()
  tab.press("y")
  expect refusals_heard() == heard + 1
  tab.press("n")
  expect ear_bones(tab) == [:collected(1001), :missed]
}

test "a blank that's refused takes what's typed" {
  tab = refuse_envelope()
  type_on(tab, "Ctrl+A Backspace Enter")
  expect refusals_heard() == 2 and tab.count(css(".figure .frozen")) == 0
  type_on(tab, "7 Enter")
  expect saved_survey(tab).log.all.map(it => it.envelope()) == [1001, 7]
}

test "after a refused weight, the next fish's weight lands in the length, and nothing is saved" {
  tab = open_board(:every_fish)
  type_on(tab, "30 Tab 250.55 Enter 31 Tab 280 Enter")
  expect Speaker.heard == [:refusal, :refusal] and saved_survey(tab).log.all.is_empty()
  expect tab.value("Length (cm)") == "30280" and tab.value("Weight (g)") == "250.55"
  type_on(tab, "Backspace Backspace Backspace Tab 250 Enter")
  expect saved_survey(tab).log.all.map(it => it.measurement) == [sized(30, 250)]
}

// One more digit would make each of these right. Envelope 11 is another fish's.
table unfinished(field: Field) -> Str {
  :envelope or :corrected_envelope => "11"
  else                             => "0"
}

test "typing on changes no refused figure and saves nothing, wherever its cursor was" {
  set_time_limit(3m)
  field = each(Field.all)
  var rng = random.new(Int(field))
  tab = open_field(field)
  survey = saved_survey(tab)

  // Outside a question or a dialog, a second Tab leaves the form, as it's meant to.
  others: List<Str> = if field is :length | :weight | :basket {
    ["Enter", "Tab Enter"]
  } else {
    ["Enter", "Tab", "Tab Tab", "Shift+Tab"]
  }

  for cursor in ["End", "Home", "Ctrl+A"] {
    tab.type(field.label, unfinished(field))
    type_on(tab, "{cursor} Enter")
    for typed in ["31 Enter", random_typing(edit rng, others), random_typing(edit rng, others)] {
      heard = refusals_heard()
      type_on(tab, typed)
      expect saved_survey(tab) == survey and tab.value(field.label) == unfinished(field)
      expect refusals_heard() - heard == typed.split(' ').list().count(key => key == "Enter")
    }
  }
}

test "a mistyped length chimes, and again for each figure that's typed on after it" {
  tab = open_board(:every_fish)
  tab.type("Length (cm)", "30.55")
  tab.press("enter")
  expect Speaker.heard == [:refusal]
  expect tab.texts(css(".field-error"))
    == ["A length is from 0.1 to 999.9 cm with one decimal at most."]
  type_on(tab, "280 Enter")
  expect Speaker.heard == [:refusal, :refusal] and tab.value("Length (cm)") == "30.55"
  expect saved_survey(tab).log.all.is_empty()

  tab.type("Length (cm)", "30.5")
  expect tab.count(css(".field-error")) == 0
  type_on(tab, "Enter 280 Enter")
  expect saved_survey(tab).log.all.map(it => it.measurement) == [sized(30.5, 280)]
  expect asked(tab) == ["Collect an ear bone"]
}
