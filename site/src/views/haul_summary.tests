import test_tabs
import ../deck { open_survey, rows_of }
import ../rules/fixtures { a_fish, mixed_survey, sorted_survey }

with test_tabs

test "each species in a haul is listed with what's left to do" {
  tab = open_survey(survey: mixed_survey())
  tab.click("Scale up")
  expect rows_of(tab, ".catch-table") == ["Dab | 0 kg | 1 | 0.0 | Unfinished"]
  tab.type("Open a haul", "Haul 1")
  expect rows_of(tab, ".catch-table")
    == ["Cubefish | 5.8 kg | 5 | 33.0 | Weights agree", "Dab | 0.2 kg | 1 | 4.0 | Ear bone due"]

  tab.click("Show Dab")
  tab.click("Measure fish")
  tab.click("Couldn't get it")
  tab.click("Weigh baskets")
  tab.click("Sample unsorted basket 2")
  tab.click("Scale up")
  expect rows_of(tab, ".catch-table")[1] == "Dab | 0.2 kg | 1 | 1.0 | Check weights"
}

test "fish that outweigh their baskets in one grade are enough to call for a check" {
  var survey = sorted_survey()
  survey.add_fish(a_fish(30, grade: :large))
  tab = open_survey(survey: survey)
  tab.click("Scale up")
  expect rows_of(tab, ".catch-table") == ["Cubefish | 5.8 kg | 6 | 34.5 | Check weights"]
}
