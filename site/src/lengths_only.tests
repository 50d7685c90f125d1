// Measuring haddock under "only aged fish", with no ear bones wanted.
import test_tabs { css, open_tab }
import ./deck {
  Listener, NoLocks, download_rows, haddock_survey, lengths_survey, measure, measure_length,
  open_survey, press_all, rows_of, saved_survey, set_weighing,
}
import ./rules/fixtures { sized }
import ./state/chime { Speaker }
import ./state/turn { Locks }

with test_tabs, Speaker = Listener {}

test "a length and Enter records a fish, ready for the next, and other species still need a weight" {
  tab = open_survey(survey: lengths_survey(0))
  expect tab.texts(css(".entry label")) == ["Length (cm)"]
  tab.focus("Length (cm)")
  press_all(tab, "3 0 enter 3 1 enter 3 0 . 5 enter enter")
  expect Speaker.heard.is_empty() and tab.count(css(".question, .dot, .typed")) == 0
  expect rows_of(tab, ".fish-table") == [
    "3 | Unsorted | 30.5 | – |  |  | ",
    "2 | Unsorted | 31.0 | – |  |  | ",
    "1 | Unsorted | 30.0 | – |  |  | ",
  ]

  measure_length(tab, "30.55")
  expect Speaker.heard == [:refusal]
  expect tab.texts(css(".field-error"))
    == ["A length is from 0.1 to 999.9 cm with one decimal at most."]

  tab.click("Cod")
  measure_length(tab, "30")
  expect tab.is_focused("Weight (g)")
  expect download_rows(tab, "fish") == [
    "1,Haddock,unsorted,1,30.0,,,no,", "1,Haddock,unsorted,2,31.0,,,no,",
    "1,Haddock,unsorted,3,30.5,,,no,",
  ]
}

test "a short or long fish is queried, and is flagged if she confirms it" {
  tab = open_survey(survey: lengths_survey(0))
  for length in ["5", "3"] { measure_length(tab, length) }
  expect Speaker.heard == [:query]
  expect tab.texts(css(".question h2, .question p")) == [
    "3 cm is unusually short",
    "Haddock under 5 cm are queried if they have no weight. It may be a slip for 30 cm. Is the entry right?",
  ]
  tab.click("Cod")
  expect tab.has_text(css("dialog"), "The fish of 3 cm hasn't been recorded")
  tab.click("Stay")
  tab.press("n")

  measure_length(tab, "4.9")
  tab.press("y")
  measure_length(tab, "95")
  expect tab.texts(css(".question h2")) == ["95 cm is unusually long"]
  tab.press("y")
  expect rows_of(tab, ".fish-table") == [
    "3 | Unsorted | 95.0 | – |  | confirmed long | ",
    "2 | Unsorted | 4.9 | – |  | confirmed short | ",
    "1 | Unsorted | 5.0 | – |  |  | ",
  ]
}

test "a weight isn't recorded from a field that another tab has taken away"
    with Locks = NoLocks {} {
  tab = open_survey(survey: haddock_survey())
  measure(tab, "30", each("400", "25o"))
  set_weighing(open_tab("/"), "only aged fish")
  expect tab.count(css(".question")) == 0
  measure_length(tab, "35")
  expect saved_survey(tab).log.all.map(it => it.measurement) == [sized(35, none)]
}
