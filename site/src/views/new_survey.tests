import test_tabs { css, open_tab }
import ../deck { asked, measure, open_survey, saved_survey }
import ../rules/fixtures { mixed_survey }
import ../rules/species { Species, preset }
import ../rules/survey { Survey }

with test_tabs

test "the example's two suggestions show an ear bone request and a query" {
  tab = open_tab("/")
  measure(tab, "47", "980")
  expect asked(tab) == ["Collect an ear bone"]
  tab.press("y")
  measure(tab, "30", "2600")
  expect asked(tab) == ["2,600 g is heavy for 30 cm"]
}

test "a new survey says what it erases, and keeps only the species" {
  tab = open_tab("/")
  tab.click("Start your own survey")
  expect tab.has_text(css("dialog"), "This erases “Example survey”, with its 1 haul and 175 fish.")
  tab.click("Erase and start")
  expect tab.is_visible("Enter a name for the survey.")
  tab.type("Survey name", "Spring cruise")
  tab.click("Erase and start")
  expect tab.is_visible("No hauls yet") and not tab.is_visible("Start your own survey")
  survey = saved_survey(tab)
  expect survey.name == "Spring cruise" and survey.species.size == 6 and survey.log.all.is_empty()
}

test "a new survey keeps every figure of a protocol that was edited" {
  eel = Species {
    ..preset("Eel", :five_cm, 0.002, 3.1, 120),
    target: 7,
    target_scope: :survey,
    tolerance: 45,
  }

  tab = open_survey(survey: Survey.with_species("Autumn", [eel]))
  tab.click("Files")
  tab.click("New survey")
  tab.type("Survey name", "Spring")
  tab.click("Erase and start")
  expect saved_survey(tab) == Survey.with_species("Spring", [eel])
}

// The claim in app.stet lets any of this dialog's handlers erase the survey.
test "backing out of a new survey erases nothing" {
  tab = open_survey(survey: mixed_survey())
  tab.click("Files")
  tab.click("New survey")
  tab.type("Survey name", "Spring")
  if each(true, false) { tab.click("Cancel") } else { tab.press("escape") }
  expect tab.count(css("dialog")) == 0 and saved_survey(tab) == mixed_survey()
}
