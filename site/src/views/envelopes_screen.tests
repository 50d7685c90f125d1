import test_tabs
import ../deck { open_survey, rows_of }
import ../rules/fixtures { mixed_survey }

with test_tabs

test "every haul's envelopes are listed in order, including a struck fish's" {
  tab = open_survey(survey: mixed_survey())
  tab.click("Envelopes")
  tab.click("Strike out fish 3")
  expect rows_of(tab, ".fish-table") == [
    "7 | 2 | Dab | 7 | 10.0 | 10.0 |  | ",
    "11 | 1 | Cubefish | 1 | 20.0 | 80.0 |  | ",
    "12 | 1 | Cubefish | 3 | 30.0 | 270.0 | struck out | ",
    "13 | 1 | Cubefish | 4 | 30.5 | 300.0 |  | ",
    "14 | 1 | Cubefish | 5 | 39.0 | 600.0 |  | ",
  ]
  expect tab.screen().contains("The survey has used 5 envelopes.")
}

test "an empty list says so" {
  tab = open_survey()
  tab.click("Envelopes")
  expect tab.is_visible("No ear bones have been collected yet.")
}
