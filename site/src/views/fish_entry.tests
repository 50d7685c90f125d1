import test_tabs { css }
import ../deck {
  asked, choose_grade, last_line, measure, open_survey, saved_survey, weigh, without_ear_bones,
}

with test_tabs

test "Enter goes from the length to the weight, and then on to the next fish" {
  tab = open_survey(survey: without_ear_bones())
  tab.type("Length (cm)", "30.5")
  tab.press("enter")
  expect tab.is_focused("Weight (g)")
  tab.type("Weight (g)", "280")
  tab.press("enter")
  tab.press("enter")
  expect tab.is_focused("Length (cm)")
  expect tab.value("Length (cm)") == "" and tab.value("Weight (g)") == ""
  expect last_line(tab) == "Last recorded: fish 1, 30.5 cm, 280 g. No ear bone is needed."
}

test "a fish that's half entered or unreadable isn't recorded" {
  tab = open_survey(survey: without_ear_bones())
  for (length, weight) in [("30", ""), ("", "270"), ("0", "270"), ("30.55", "270"), ("3o", "270")] {
    measure(tab, length, weight)
  }

  expect saved_survey(tab).log.all.is_empty()
}

test "a heavy fish is queried, and Enter doesn't confirm it" {
  tab = open_survey(survey: without_ear_bones())
  measure(tab, "30", "2700")
  tab.press("enter")
  expect tab.texts(css(".question h2, .question p")) == [
    "2,700 g is heavy for 30 cm",
    "Cubefish of this length usually weigh 189 g to 351 g. It may be a slip for 270 g. Is the entry right?",
  ]
  tab.press("n")
  expect tab.is_focused("Length (cm)") and tab.value("Length (cm)") == ""
  expect saved_survey(tab).log.all.is_empty()
}

test "a confirmed fish is recorded as entered, and not as the hint has it" {
  tab = open_survey(survey: without_ear_bones())
  measure(tab, "305", "270")
  expect tab.texts(css(".question p")) == [
    "Cubefish seldom grow past 80 cm. Cubefish of this length usually weigh 198,608.5 g to 368,844.1 g. It may be a slip for 30.5 cm. Is the entry right?",
  ]
  tab.press("y")
  tab.reload()
  expect last_line(tab)
    == "Last recorded: fish 1, 305 cm, 270 g, confirmed long. No ear bone is needed."
}

test "a fish that's too long is asked about its weight too, if that's odd" {
  tab = open_survey(survey: without_ear_bones())
  measure(tab, "81", "53000")
  expect tab.texts(css(".question h2, .question p")) == [
    "81 cm is unusually long, and 53,000 g is heavy for it",
    "Cubefish seldom grow past 80 cm. Cubefish of this length usually weigh 3,720.1 g to 6,908.7 g. Is the entry right?",
  ]
}

test "changing a queried entry withdraws the query" {
  tab = open_survey(survey: without_ear_bones())
  measure(tab, "30", "400")
  expect tab.is_visible("Confirm as entered")
  tab.type("Weight (g)", "100")
  expect not tab.is_visible("Confirm as entered")
  tab.press("enter")
  expect asked(tab) == ["100 g is light for 30 cm"]
}

test "fish go into the chosen grade, and are weighed against its sample baskets" {
  tab = open_survey(survey: without_ear_bones())
  expect tab.is_visible(
    "There's no sample basket of unsorted fish yet, so they can't be scaled up."
  )
  tab.click("Weigh baskets")
  for kilos in ["1", "9"] { weigh(tab, "Small", kilos) }
  weigh(tab, "Large", "2")
  tab.click("Measure fish")
  measure(tab, "20", "80")
  measure(tab, "20", "85")
  expect tab.is_visible("2 small fish measured: 0.165 kg of the 1 kg sampled")
  choose_grade(tab, "Large")
  tab.reload()
  measure(tab, "40", "640")
  expect tab.is_visible("1 large fish measured: 0.64 kg of the 2 kg sampled")
}
