import test_tabs { css }
import ../deck { measure, open_survey }
import ../rules/fixtures { cubefish, first_sheet, sorted_survey }
import ../rules/haul { Haul }

with test_tabs

test "the tally has every class from the shortest fish to the longest, and marks those that are short" {
  var survey = sorted_survey()
  _ = survey.save_species(first_sheet.species, Species { ..cubefish(), class_width: :five_cm })
  tab = open_survey(survey: survey)
  expect tab.texts(css(".tally strong")) == ["20", "25", "30", "35"]
  expect tab.texts(css(".tally small")) == ["2 fish", "0 fish", "2 fish", "1 fish"]
  expect [1, 2, 3, 4].map(at => tab.count(css(".tally li:nth-child({at}) .collected")))
    == [1, 0, 2, 1]
  expect tab.texts(css(".short strong")) == ["20", "25", "35"]

  measure(tab, "35", "430")
  tab.press("y")
  expect tab.texts(css(".short strong")) == ["20", "25"]
  expect tab.is_visible("The target is 2 per 5 cm class in each haul. Still short: 2 of 4 classes.")
}

test "a target for the whole survey counts the ear bones of earlier hauls" {
  var survey = sorted_survey()
  species = Species { ..cubefish(), class_width: :five_cm, target: 10, target_scope: :survey }
  _ = survey.save_species(first_sheet.species, species)
  _ = survey.save_haul(none, Haul { number: 2 })
  tab = open_survey(survey: survey)
  expect tab.texts(css(".marks")) == ["1/10", "0/10", "2/10", "1/10"]
  expect tab.texts(css(".tally small")).all(text => text == "0 fish")
}

test "a freak length adds no empty classes beyond the species' longest" {
  tab = open_survey(survey: sorted_survey())
  measure(tab, "300", "270")
  tab.press("y")
  expect tab.texts(css(".tally strong")).reversed()[..3] == ["300", "80", "79"]
}
