import test_tabs { css, open_tab }
import ../deck {
  Listener, NoLocks, asked, begin_correction, correct_fish, measure, measure_length, open_board,
  open_survey, rows_of, set_weighing, type_on,
}
import ../rules/fixtures { sorted_survey }
import ../state/chime { Speaker }
import ../state/turn { Locks }

with test_tabs

test "a fish can be corrected, but not into another's envelope" {
  tab = open_survey(survey: sorted_survey())
  begin_correction(tab, 5, "Length in cm", "38")
  tab.type("Size grade", "Small")
  tab.type("Envelope number", "11")
  tab.click("Save fish")
  expect tab.is_visible("Envelope 11 already belongs to fish 1.")
  tab.type("Envelope number", "41")
  tab.click("Save fish")
  expect rows_of(tab, ".fish-table")[0] == "5 | Small | 38.0 | 600.0 | 41 |  | "
}

test "an odd correction is queried, and once it's confirmed it can't be changed" {
  tab = open_survey(survey: sorted_survey())
  begin_correction(tab, 5, "Weight in g", "6000")
  tab.click("Save fish")
  expect asked(tab) == ["6,000 g is heavy for 39 cm"]
  tab.type("Weight in g", "900")
  expect tab.count(css(".question")) == 0
  tab.click("Save fish")
  tab.press("y")

  tab.click("Correct fish 5")
  expect tab.is_disabled("Length in cm") and tab.is_disabled("Weight in g")
  tab.type("Envelope number", "")
  tab.click("Save fish")
  expect rows_of(tab, ".fish-table")[0]
    == "5 | Large | 39.0 | 900.0 |  | confirmed heavy, ear bone missed | "
}

test "a correction that's abandoned at its query changes nothing" {
  tab = open_survey(survey: sorted_survey())
  begin_correction(tab, 5, "Weight in g", "6000")
  tab.click("Save fish")
  tab.press("escape")
  expect tab.count(css("dialog")) == 0
  expect rows_of(tab, ".fish-table")[0] == "5 | Large | 39.0 | 600.0 | 14 |  | "
}

test "a correction that waits at its query doesn't erase the envelope that another tab has given"
    with Locks = NoLocks {} {
  tab = open_survey(survey: sorted_survey())
  other = open_tab("/")
  begin_correction(tab, 2, "Weight in g", "900")
  tab.click("Save fish")
  expect tab.is_visible("Confirm as entered")

  begin_correction(other, 2, "Envelope number", "77")
  other.type("Size grade", "Large")
  other.click("Save fish")
  expect not tab.is_visible("Confirm as entered")

  // The first press only shows what the other tab changed.
  tab.click("Save fish")
  expect not tab.is_visible("Confirm as entered")
  tab.click("Save fish")
  tab.click("Confirm as entered")
  expect rows_of(other, ".fish-table")[3] == "2 | Large | 20.9 | 900.0 | 77 | confirmed heavy | "
}

test "a fish that was confirmed short can be given a weight, once" with Speaker = Listener {} {
  tab = open_board(:aged_fish, target: 0)
  measure_length(tab, "4.9")
  tab.press("y")
  tab.click("Correct fish 1")
  expect tab.is_disabled("Length in cm")
  tab.type("Weight in g", "1")
  tab.press("enter")
  expect rows_of(tab, ".fish-table") == ["1 | Unsorted | 4.9 | 1.0 |  | confirmed short | "]
  tab.click("Correct fish 1")
  expect tab.is_disabled("Length in cm") and tab.is_disabled("Weight in g")
}

test "of a fish that was confirmed long, only the weight is queried, and its flag stays"
    with Speaker = Listener {} {
  tab = open_board(:aged_fish, target: 0)
  measure_length(tab, "95")
  tab.press("y")
  correct_fish(tab, 1, "Weight in g", "870")
  expect asked(tab) == ["870 g is light for 95 cm"]
  tab.press("n")
  expect tab.is_focused("Weight in g")
  type_on(tab, "Enter y")
  expect rows_of(tab, ".fish-table") == ["1 | Unsorted | 95.0 | 870.0 |  | confirmed long | "]
}

test "clearing a tiny fish's weight has it queried as short" with Speaker = Listener {} {
  tab = open_board(:aged_fish, target: 0)
  set_weighing(tab, "every fish")
  measure(tab, "4", "0.5")
  set_weighing(tab, "only aged fish")
  correct_fish(tab, 1, "Weight in g", "")
  expect asked(tab) == ["4 cm is unusually short"]
  tab.press("y")
  expect rows_of(tab, ".fish-table") == ["1 | Unsorted | 4.0 | – |  | confirmed short | "]
}

test "a mistyped weight is refused, and isn't taken for a blank one" with Speaker = Listener {} {
  tab = open_board(:aged_fish, target: 0)
  measure_length(tab, "30")
  correct_fish(tab, 1, "Weight in g", "25o")
  expect Speaker.heard == [:refusal] and tab.count(css("dialog .field-error")) == 1
}
