import test_tabs { css }
import ../deck {
  asked, haddock_survey, measure, measure_length, open_board, open_survey, rows_of, saved_survey,
}
import ../rules/fixtures { sorted_survey }

with test_tabs

test "a new species is queried and sampled by its own figures" {
  tab = open_survey()
  tab.click("Protocol")
  tab.click("Add a species")
  expect tab.value("Name") == ""
  tab.type("Name", "cubefish")
  tab.type("Query a length over (cm)", "100")
  tab.type("Coefficient a", "0.002")
  tab.type("Query a weight off by more than (%)", "50")
  tab.type("Ear bones per class", "1")
  tab.type("Counted", "over the whole survey")
  expect tab.is_visible("These pass without a query: 27 g to 81 g at 30 cm.")
  tab.click("Save species")
  expect tab.is_visible("Another species already has that name.")
  tab.type("Name", "Eel")
  tab.click("Save species")
  expect rows_of(tab, ".species-table") == [
    "Cubefish | 1 cm | 2 per class in each haul | every fish | ±30%: 189 g to 351 g at 30 cm | 80 cm | 5 cm | ",
    "Eel | 1 cm | 1 per class over the whole survey | every fish | ±50%: 27 g to 81 g at 30 cm | 100 cm | 5 cm | ",
  ]

  tab.click("Haul sheet")
  tab.click("Eel")
  measure(tab, "30", "270")
  expect asked(tab) == ["270 g is heavy for 30 cm"]
}

test "wider classes regroup the fish that are already measured" {
  tab = open_survey(survey: sorted_survey())
  tab.click("Protocol")
  tab.click("Edit Cubefish")
  expect not tab.is_visible("Remove species")
  tab.type("Length classes", "5 cm")
  tab.click("Save species")
  tab.back()
  tab.click("Scale up")
  expect rows_of(tab, ".class-table").map(row => row.cut(' ').0)
    == ["20.0–24.9", "30.0–34.9", "35.0–39.9"]
}

test "which fish are weighed and the shortest that passes can be changed, and alter no fish" {
  tab = open_survey(survey: sorted_survey())
  for control in ["Protocol", "Edit Cubefish"] { tab.click(control) }
  tab.type("Weigh", "only aged fish")
  tab.type("Query an unweighed fish under (cm)", "25.5")
  tab.click("Save species")
  expect rows_of(tab, ".species-table") == [
    "Cubefish | 1 cm | 2 per class in each haul | only aged fish | ±30%: 189 g to 351 g at 30 cm | 80 cm | 25.5 cm | ",
  ]
  expect saved_survey(tab).log == sorted_survey().log

  tab.click("Haul sheet")
  measure_length(tab, "25.4")
  expect asked(tab) == ["25.4 cm is unusually short"]
}

test "a survey with no species says where to add one" {
  tab = open_survey()
  tab.click("Protocol")
  tab.click("Edit Cubefish")
  for control in ["Remove species", "Remove it"] { tab.click(control) }
  tab.click("Haul sheet")
  expect tab.is_visible("This survey has no species yet. Add one under Protocol.")
}

test "removing a species asks about it by its saved name, and only a yes removes it" {
  tab = open_board(:every_fish)
  for control in ["Protocol", "Edit Cod"] { tab.click(control) }
  tab.type("Name", "Ling")
  tab.click("Remove species")
  expect tab.is_visible("Remove Cod?")
  if each(true, false) { tab.click("Keep it") } else { tab.press("escape") }
  expect saved_survey(tab) == haddock_survey() and tab.value("Name") == "Ling"

  for control in ["Remove species", "Remove it"] { tab.click(control) }
  expect tab.count(css("dialog")) == 0
  expect saved_survey(tab).species.values().map(it => it.name)
    == ["Haddock", "Whiting", "Plaice", "Herring", "Mackerel"]
}
