// Typing the next fish at a question that she hasn't noticed.
import test_tabs { BrowserTab, css }
import ./deck {
  Listener, haddock_survey, lengths_survey, measure, measure_length, open_survey, protocol_survey,
  saved_survey, type_on,
}
import ./rules/fixtures { sized }
import ./state/chime { Speaker }

with test_tabs, Speaker = Listener {}

const how_to_go_on =
  "Tab and Enter do nothing until you press Escape or click. Y and N still answer."

fn asked(tab: BrowserTab) -> List<Text> { tab.texts(css(".question h2")) }

fn choose_large(tab: BrowserTab) { tab.click(css(".segmented button", text: "Large")) }

fn refusals_heard() -> Int { Speaker.heard.count(it => it == :refusal) }

test "typing on saves no envelope, until Escape lets her go on" {
  tab = open_survey(survey: haddock_survey())
  measure(tab, "30", "250")
  type_on(tab, "31 Enter Tab 29 Enter 31 Tab 280 Tab Tab Enter")
  choose_large(tab)
  type_on(tab, "31 Tab 280 Enter")
  expect saved_survey(tab).log.all.map(it => it.ear_bone) == [:due]
  expect refusals_heard() == 4 and asked(tab) == ["Collect an ear bone"]
  expect tab.is_visible(how_to_go_on)
  type_on(tab, "Escape Tab 1001 Enter")

  measure(tab, "30", "250")
  tab.click("Correct fish 2")
  tab.type("Length in cm", "31")
  type_on(tab, "Enter y")
  expect saved_survey(tab).log.all.map(it => it.envelope()) == [1001, 1002]
}

test "typing on doesn't confirm a heavy fish" {
  tab = open_survey(survey: protocol_survey(:every_fish, 0))
  measure(tab, "30", "600")
  type_on(tab, "31 Enter Tab Enter")
  expect asked(tab) == ["600 g is heavy for 30 cm"]
  tab.press("n")
  expect asked(tab).is_empty() and saved_survey(tab).log.all.is_empty()
}

test "typing on doesn't confirm a short pile, and Y does after she has chosen a grade" {
  tab = open_survey(survey: lengths_survey(0))
  measure_length(tab, "3*12")
  type_on(tab, "31 Tab Tab Enter")
  expect asked(tab) == ["3 cm is unusually short, for a pile of 12 fish"]
  choose_large(tab)
  tab.press("y")
  expect saved_survey(tab).log.all.map(it => (it.grade, it.measurement, it.confirmed))
    == List.filled(12, (:large, sized(3, none), :too_short))
}
