// Typing the next fish when the focus isn't in the board's fields.
import test_tabs { css }
import ../deck {
  Listener, correct_fish, measure, open_board, open_survey, protocol_survey, rows_of, saved_survey,
  type_on, weigh,
}
import ../rules/fixtures { sized }
import ../rules/recording { Reading, record }
import ../rules/sheet { Sheet }
import ../rules/species { Weighing }
import ../rules/units { Weight }
import ../state/chime { Speaker }

with test_tabs, Speaker = Listener {}

test "after a correction, the next fish is recorded and none is struck out" {
  tab = open_board(:every_fish, target: 0)
  tab.click("Weigh baskets")
  for kilograms in ["2.5", "22.5"] { weigh(tab, "Unsorted", kilograms) }
  tab.click("Measure fish")
  for _ in 0..10 { measure(tab, "30", "250") }
  correct_fish(tab, 10, "Weight in g", "260")
  type_on(tab, each("31 Tab 280 Enter", "31 Enter 280 Enter"))
  fish = saved_survey(tab).log.all
  expect not fish.any(it => it.is_struck)
  expect fish[9..].map(it => it.measurement) == [sized(30, 260), sized(31, 280)]
  tab.click("Scale up")
  expect rows_of(tab, ".class-table") == ["30.0–30.9 | 10 | 100.0", "31.0–31.9 | 1 | 10.0"]
}

test "the next fish is recorded after Measure fish, after saving Details and after choosing Cod" {
  tab = open_board(:every_fish, target: 0)
  for step in ["Weigh baskets", "Measure fish"] { tab.click(step) }
  type_on(tab, "30 Tab 250 Enter")
  for control in ["Details", "Save haul"] { tab.click(control) }
  type_on(tab, "31 Tab 280 Enter")
  tab.click("Cod")
  type_on(tab, "31 Tab 280 Enter")
  survey = saved_survey(tab)
  expect survey.log.all.map(it => (survey.species[it.sheet.species].name, it.measurement))
    == [("Haddock", sized(30, 250)), ("Haddock", sized(31, 280)), ("Cod", sized(31, 280))]
  expect survey.hauls.size == 1 and tab.count(css("dialog")) == 0
}

test "the next fish doesn't restore one that has just been struck out" {
  tab = open_board(:aged_fish, target: 0)
  tab.focus("Length (cm)")
  type_on(tab, "30 Enter")
  tab.click("Strike out fish 1")
  type_on(tab, "31 Enter")
  expect saved_survey(tab).log.all.map(it => (it.measurement.length, it.is_struck))
    == [(30, true), (31, false)]
}

// It walks the page with Tab, and so covers any control that's added later.
test "from any control but a text field, the next fish is recorded and nothing else changes" {
  set_time_limit(3m)
  (weighing, typed, weight) =
    each((Weighing.every_fish, "31 Tab 280 Enter", Weight.of(280)), (:aged_fish, "31 Enter", none))

  var survey = protocol_survey(weighing, 0)
  sheet = Sheet { haul: survey.hauls.keys()[0], species: survey.species.keys()[0] }
  record(edit survey, sheet, Reading { grade: :unsorted, measurement: sized(30, 250) })
  tab = open_survey(survey: survey)
  tab.focus("Length (cm)")
  key = each("shift+tab", "tab")
  for presses in 1..100 {
    for _ in 0..presses { tab.press(key) }
    is_last =
      tab.is_focused("Haul sheet") or tab.is_focused("Strike out fish {survey.log.all.size}")
    if tab.count(css("input:focus")) > 0 {
      tab.focus("Length (cm)")
      continue
    }

    type_on(tab, typed)
    record(edit survey, sheet, Reading { grade: :unsorted, measurement: sized(31, weight) })
    expect saved_survey(tab) == survey and tab.count(css("dialog")) == 0
    expect tab.is_focused("Length (cm)") and tab.value("Length (cm)") == ""
    if is_last { return }
  }

  panic("Tab never came to the last control")
}

test "a digit goes to the end of a half-typed length, even if nothing has the focus" {
  tab = open_board(:every_fish, target: 0)
  type_on(tab, "3")
  tab.press("home")
  tab.click(each(css("h1"), "Chime at each question"))
  type_on(tab, "1.5")
  expect tab.value("Length (cm)") == "31.5"
}

test "a text field, a dialog, a shortcut and another step keep their digits" {
  tab = open_board(:every_fish, target: 0)
  measure(tab, "30", "250")
  tab.press_in("Search", "1")
  tab.press_in("Cod", "alt+2")
  expect tab.value("Search") == "1" and tab.is_focused("Cod")
  tab.click("Details")
  tab.press_in("Cancel", "3")
  type_on(tab, "Enter")
  expect tab.count(css("dialog")) == 0 and tab.value("Length (cm)") == ""
  tab.click("Scale up")
  type_on(tab, "4")
  expect tab.is_focused("Scale up")
}

test "the buttons still work by Tab and Enter" {
  tab = open_board(:every_fish, target: 0)
  measure(tab, "30", "250")
  tab.focus("Correct fish 1")
  type_on(tab, "Tab Enter")
  expect saved_survey(tab).log.all[0].is_struck
}

test "a dialog takes keys as usual, so typing on can press its Leave" {
  tab = open_board(:every_fish)
  measure(tab, "30", "600")
  tab.click("Cod")
  expect tab.texts(css("dialog h2")) == ["Leave the queried fish?"]
  type_on(tab, "31 Tab 280 Enter")
  expect tab.is_visible("Cod on the board") and saved_survey(tab).log.all.is_empty()
}
