// Measuring haddock under "only aged fish", with no ear bones wanted.
import test_tabs { BrowserTab, css, open_tab }
import ./deck {
  Listener, NoLocks, asked, choose_grade, correct_fish, download_rows, measure, measure_length,
  open_board, rows_of, saved_survey, set_weighing, type_on, weigh,
}
import ./rules/fixtures { sized }
import ./state/chime { Speaker }
import ./state/turn { Locks }

with test_tabs, Speaker = Listener {}

test "a length and Enter records a fish, ready for the next, and other species still need a weight" {
  tab = open_board(:aged_fish, target: 0)
  expect tab.texts(css(".entry label")) == ["Length (cm)"]
  tab.focus("Length (cm)")
  type_on(tab, "30 Enter 31 Enter 30.5 Enter Enter")
  expect Speaker.heard.is_empty() and tab.count(css(".question, .dot, .typed")) == 0
  expect rows_of(tab, ".fish-table") == [
    "3 | Unsorted | 30.5 | – |  |  | ",
    "2 | Unsorted | 31.0 | – |  |  | ",
    "1 | Unsorted | 30.0 | – |  |  | ",
  ]

  measure_length(tab, "30.55")
  expect Speaker.heard == [:refusal]
  expect tab.texts(css(".field-error"))
    == ["A length is from 0.1 to 999.9 cm with one decimal at most."]

  tab.click("Cod")
  measure_length(tab, "30")
  expect tab.is_focused("Weight (g)")
  expect download_rows(tab, "fish") == [
    "1,Haddock,unsorted,1,30.0,,,no,", "1,Haddock,unsorted,2,31.0,,,no,",
    "1,Haddock,unsorted,3,30.5,,,no,",
  ]
}

test "a short or long fish is queried, and is flagged if she confirms it" {
  tab = open_board(:aged_fish, target: 0)
  for length in ["5", "3"] { measure_length(tab, length) }
  expect Speaker.heard == [:query]
  expect tab.texts(css(".question h2, .question p")) == [
    "3 cm is unusually short",
    "Haddock under 5 cm are queried if they have no weight. It may be a slip for 30 cm. Is the entry right?",
  ]
  tab.click("Cod")
  expect tab.has_text(css("dialog"), "The fish of 3 cm hasn't been recorded")
  tab.click("Stay")
  tab.press("n")

  measure_length(tab, "4.9")
  tab.press("y")
  measure_length(tab, "95")
  expect asked(tab) == ["95 cm is unusually long"]
  tab.press("y")
  expect rows_of(tab, ".fish-table") == [
    "3 | Unsorted | 95.0 | – |  | confirmed long | ",
    "2 | Unsorted | 4.9 | – |  | confirmed short | ",
    "1 | Unsorted | 5.0 | – |  |  | ",
  ]
}

test "a weight isn't recorded from a field that another tab has taken away"
    with Locks = NoLocks {} {
  tab = open_board(:every_fish)
  measure(tab, "30", each("400", "25o"))
  set_weighing(open_tab("/"), "only aged fish")
  expect tab.count(css(".question")) == 0
  measure_length(tab, "35")
  expect saved_survey(tab).log.all.map(it => it.measurement) == [sized(35, none)]
}

test "a fish that was confirmed short can be given a weight, once" {
  tab = open_board(:aged_fish, target: 0)
  measure_length(tab, "4.9")
  tab.press("y")
  tab.click("Correct fish 1")
  expect tab.is_disabled("Length in cm")
  tab.type("Weight in g", "1")
  tab.press("enter")
  expect rows_of(tab, ".fish-table") == ["1 | Unsorted | 4.9 | 1.0 |  | confirmed short | "]
  tab.click("Correct fish 1")
  expect tab.is_disabled("Length in cm") and tab.is_disabled("Weight in g")
}

test "of a fish that was confirmed long, only the weight is queried, and its flag stays" {
  tab = open_board(:aged_fish, target: 0)
  measure_length(tab, "95")
  tab.press("y")
  correct_fish(tab, 1, "Weight in g", "870")
  expect asked(tab) == ["870 g is light for 95 cm"]
  tab.press("n")
  expect tab.is_focused("Weight in g")
  type_on(tab, "Enter y")
  expect rows_of(tab, ".fish-table") == ["1 | Unsorted | 95.0 | 870.0 |  | confirmed long | "]
}

test "clearing a tiny fish's weight has it queried as short" {
  tab = open_board(:aged_fish, target: 0)
  set_weighing(tab, "every fish")
  measure(tab, "4", "0.5")
  set_weighing(tab, "only aged fish")
  correct_fish(tab, 1, "Weight in g", "")
  expect asked(tab) == ["4 cm is unusually short"]
  tab.press("y")
  expect rows_of(tab, ".fish-table") == ["1 | Unsorted | 4.0 | – |  | confirmed short | "]
}

test "a mistyped weight is refused, and isn't taken for a blank one" {
  tab = open_board(:aged_fish, target: 0)
  measure_length(tab, "30")
  correct_fish(tab, 1, "Weight in g", "25o")
  expect Speaker.heard == [:refusal] and tab.count(css("dialog .field-error")) == 1
}

fn expect_estimate_of_42(tab: BrowserTab) {
  tab.click("Scale up")
  expect rows_of(tab, ".class-table")
    == ["30.0–30.9 | 4 | 40.0 | – | 40.0", "40.0–40.9 | 2 | – | 2.0 | 2.0"]
  expect tab.texts(css(".stats dd"))[..3] == ["42", "11.2 kg", "30.5 cm"]
  expect tab.count(css(".alert.warning")) == 0
  tab.click("Measure fish")
}

test "giving a weight changes the progress and not the estimate, and it can't be cleared once all are weighed" {
  tab = open_board(:aged_fish, target: 0)
  tab.click("Weigh baskets")
  for (grade, kilograms) in [("Small", "1"), ("Small", "9"), ("Large", "1.2")] {
    weigh(tab, grade, kilograms)
  }

  tab.click("Measure fish")
  for _ in 0..4 { measure_length(tab, "30") }
  choose_grade(tab, "Large")
  for _ in 0..2 { measure_length(tab, "40") }
  choose_grade(tab, "Small")
  expect_estimate_of_42(tab)
  expect tab.is_visible(
    "4 small fish measured: about 1.014 kg of the 1 kg sampled, with 4 unweighed"
  )

  correct_fish(tab, 1, "Weight in g", "250")
  expect_estimate_of_42(tab)
  expect tab.is_visible(
    "4 small fish measured: about 1.011 kg of the 1 kg sampled, with 3 unweighed"
  )

  set_weighing(tab, "every fish")
  correct_fish(tab, 2, "Length in cm", "31")
  correct_fish(tab, 1, "Weight in g", "")
  expect Speaker.heard == [:refusal] and tab.attribute("Weight in g", "aria-invalid") == "true"
  expect saved_survey(tab).log.all[..2].map(it => it.measurement)
    == [sized(30, 250), sized(31, none)]
}
