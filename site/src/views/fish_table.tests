import test_tabs { css, open_tab }
import ../deck { NoLocks, asked, begin_correction, measure, open_survey, rows_of, saved_survey }
import ../rules/fish { EarBone, Fish }
import ../rules/fixtures { a_fish, sorted_survey }
import ../rules/plausibility { Doubt }
import ../state/turn { Locks }

with test_tabs

test "the record lists the newest fish first" {
  tab = open_survey(survey: sorted_survey())
  expect rows_of(tab, ".fish-table") == [
    "5 | Large | 39.0 | 600.0 | 14 |  | ",
    "4 | Large | 30.5 | 300.0 | 13 |  | ",
    "3 | Small | 30.0 | 270.0 | 12 |  | ",
    "2 | Small | 20.9 | 90.0 |  | ear bone missed | ",
    "1 | Small | 20.0 | 80.0 | 11 |  | ",
  ]
}

test "a struck fish stays in the record with its envelope, and counts again once it's restored" {
  tab = open_survey(survey: sorted_survey())
  tab.click("Strike out fish 5")
  expect rows_of(tab, ".fish-table")[0] == "5 | Large | 39.0 | 600.0 | 14 | struck out | "
  expect tab.is_visible("1 large fish measured: 0.3 kg of the 0.9 kg sampled")
  measure(tab, "39", "590")
  expect tab.value("Envelope") == "15"
  tab.click("Strike out fish 6")
  tab.click("Restore fish 5")
  expect tab.is_visible("2 large fish measured: 0.9 kg of the 0.9 kg sampled")
  expect not tab.is_disabled("Length (cm)")
}

test "a fish can be corrected, but not into another's envelope" {
  tab = open_survey(survey: sorted_survey())
  begin_correction(tab, 5, "Length in cm", "38")
  tab.type("Size grade", "Small")
  tab.type("Envelope number", "11")
  tab.click("Save fish")
  expect tab.is_visible("Envelope 11 already belongs to fish 1.")
  tab.type("Envelope number", "41")
  tab.click("Save fish")
  expect rows_of(tab, ".fish-table")[0] == "5 | Small | 38.0 | 600.0 | 41 |  | "
}

test "an odd correction is queried, and once it's confirmed it can't be changed" {
  tab = open_survey(survey: sorted_survey())
  begin_correction(tab, 5, "Weight in g", "6000")
  tab.click("Save fish")
  expect asked(tab) == ["6,000 g is heavy for 39 cm"]
  tab.type("Weight in g", "900")
  expect tab.count(css(".question")) == 0
  tab.click("Save fish")
  tab.press("y")

  tab.click("Correct fish 5")
  expect tab.is_disabled("Length in cm") and tab.is_disabled("Weight in g")
  tab.type("Envelope number", "")
  tab.click("Save fish")
  expect rows_of(tab, ".fish-table")[0]
    == "5 | Large | 39.0 | 900.0 |  | confirmed heavy, ear bone missed | "
}

test "a correction that's abandoned at its query changes nothing" {
  tab = open_survey(survey: sorted_survey())
  begin_correction(tab, 5, "Weight in g", "6000")
  tab.click("Save fish")
  tab.press("escape")
  expect tab.count(css("dialog")) == 0
  expect rows_of(tab, ".fish-table")[0] == "5 | Large | 39.0 | 600.0 | 14 |  | "
}

test "a struck fish leaves the tally, and correcting it doesn't bring it back" {
  tab = open_survey(survey: sorted_survey())
  tab.click("Strike out fish 5")
  begin_correction(tab, 5, "Length in cm", "38")
  tab.click("Save fish")
  expect rows_of(tab, ".fish-table")[0] == "5 | Large | 38.0 | 600.0 | 14 | struck out | "
  expect tab.texts(css(".tally strong")).last() == "30"
}

test "regrading the latest fish doesn't change the grade of the next" {
  tab = open_survey(survey: sorted_survey())
  measure(tab, "30", "270")
  begin_correction(tab, 6, "Size grade", "Small")
  tab.click("Save fish")
  measure(tab, "30", "280")
  expect rows_of(tab, ".fish-table")[0] == "7 | Large | 30.0 | 280.0 |  |  | "
}

test "a correction that waits at its query doesn't erase the envelope that another tab has given"
    with Locks = NoLocks {} {
  tab = open_survey(survey: sorted_survey())
  other = open_tab("/")
  begin_correction(tab, 2, "Weight in g", "900")
  tab.click("Save fish")
  expect tab.is_visible("Confirm as entered")

  begin_correction(other, 2, "Envelope number", "77")
  other.type("Size grade", "Large")
  other.click("Save fish")
  expect not tab.is_visible("Confirm as entered")

  // The first press only shows what the other tab changed.
  tab.click("Save fish")
  expect not tab.is_visible("Confirm as entered")
  tab.click("Save fish")
  tab.click("Confirm as entered")
  expect rows_of(other, ".fish-table")[3] == "2 | Large | 20.9 | 900.0 | 77 | confirmed heavy | "
}

test "any kind of fish can be struck out, regraded and restored, and loses nothing else" {
  fish = Fish {
    ..a_fish(25, grade: :large),
    confirmed: each(none, some(Doubt.too_heavy), some(Doubt.too_light), some(Doubt.too_long)),
    ear_bone: each(EarBone.not_needed, :due, :collected(20), :missed, :moved),
  }

  var survey = sorted_survey()
  survey.add_fish(fish)
  tab = open_survey(survey: survey)
  tab.click("Strike out fish 6")
  begin_correction(tab, 6, "Size grade", "Small")
  tab.click("Save fish")
  tab.click("Restore fish 6")
  expect saved_survey(tab).log.all == sorted_survey().log.all + [Fish { ..fish, grade: :small }]
}
