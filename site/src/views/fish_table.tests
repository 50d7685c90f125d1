import test_tabs { css }
import ../deck { begin_correction, download_rows, measure, open_survey, rows_of, saved_survey }
import ../rules/fish { EarBone, Fish }
import ../rules/fixtures { a_fish, sized, small_survey, sorted_survey, unweighed_fish }
import ../rules/plausibility { Doubt }

with test_tabs

test "the record lists the newest fish first" {
  tab = open_survey(survey: sorted_survey())
  expect rows_of(tab, ".fish-table") == [
    "5 | Large | 39.0 | 600.0 | 14 |  | ",
    "4 | Large | 30.5 | 300.0 | 13 |  | ",
    "3 | Small | 30.0 | 270.0 | 12 |  | ",
    "2 | Small | 20.9 | 90.0 |  | ear bone missed | ",
    "1 | Small | 20.0 | 80.0 | 11 |  | ",
  ]
}

test "a struck fish stays in the record with its envelope, and counts again once it's restored" {
  tab = open_survey(survey: sorted_survey())
  tab.click("Strike out fish 5")
  expect rows_of(tab, ".fish-table")[0] == "5 | Large | 39.0 | 600.0 | 14 | struck out | "
  expect tab.is_visible("1 large fish measured: 0.3 kg of the 0.9 kg sampled")
  measure(tab, "39", "590")
  expect tab.value("Envelope") == "15"
  tab.click("Strike out fish 6")
  tab.click("Restore fish 5")
  expect tab.is_visible("2 large fish measured: 0.9 kg of the 0.9 kg sampled")
  expect not tab.is_disabled("Length (cm)")
}

test "a struck fish leaves the tally, and correcting it doesn't bring it back" {
  tab = open_survey(survey: sorted_survey())
  tab.click("Strike out fish 5")
  begin_correction(tab, 5, "Length in cm", "38")
  tab.click("Save fish")
  expect rows_of(tab, ".fish-table")[0] == "5 | Large | 38.0 | 600.0 | 14 | struck out | "
  expect tab.texts(css(".tally strong")).last() == "30"
}

test "regrading the latest fish doesn't change the grade of the next" {
  tab = open_survey(survey: sorted_survey())
  measure(tab, "30", "270")
  begin_correction(tab, 6, "Size grade", "Small")
  tab.click("Save fish")
  measure(tab, "30", "280")
  expect rows_of(tab, ".fish-table")[0] == "7 | Large | 30.0 | 280.0 |  |  | "
}

test "any kind of fish can be struck out, regraded and restored, and loses nothing else" {
  fish = Fish {
    ..a_fish(25, grade: :large),
    confirmed: each(none, some(Doubt.too_heavy), some(Doubt.too_light), some(Doubt.too_long)),
    ear_bone: each(EarBone.not_needed, :due, :collected(20), :missed, :moved),
  }

  var survey = sorted_survey()
  survey.add_fish(fish)
  tab = open_survey(survey: survey)
  tab.click("Strike out fish 6")
  begin_correction(tab, 6, "Size grade", "Small")
  tab.click("Save fish")
  tab.click("Restore fish 6")
  expect saved_survey(tab).log.all == sorted_survey().log.all + [Fish { ..fish, grade: :small }]
}

test "an unweighed fish has a dash or a blank for its weight, and no dot" {
  var survey = small_survey()
  survey.add_fish(Fish { ..unweighed_fish(20), measurement: sized(20, 80) })
  survey.add_fish(Fish { ..unweighed_fish(30), ear_bone: :collected(7) })
  tab = open_survey(survey: survey)
  expect rows_of(tab, ".fish-table")
    == ["2 | Unsorted | 30.0 | – | 7 |  | ", "1 | Unsorted | 20.0 | 80.0 |  |  | "]
  expect tab.texts(css(".last-fish strong")) == ["30 cm, not weighed"]
  expect tab.count(css(".dot")) == 1 and tab.attribute(css(".dot"), "data-tip") == "20 cm, 80 g"
  expect download_rows(tab, "fish")
    == ["1,Cubefish,unsorted,1,20.0,80.0,,no,", "1,Cubefish,unsorted,2,30.0,,7,no,"]
  tab.click("Envelopes")
  expect rows_of(tab, ".fish-table") == ["7 | 1 | Cubefish | 2 | 30.0 | – |  | "]
}
