import test_tabs { css, open_tab }
import ../deck { measure, saved_survey }

with test_tabs

test "the example's two suggestions show an ear bone request and a query" {
  tab = open_tab("/")
  measure(tab, "47", "980")
  expect tab.texts(css(".question h2")) == ["Collect an ear bone"]
  tab.press("y")
  measure(tab, "30", "2600")
  expect tab.texts(css(".question h2")) == ["2,600 g is heavy for 30 cm"]
}

test "a new survey says what it erases, and keeps only the species" {
  tab = open_tab("/")
  tab.click("Start your own survey")
  expect tab.has_text(css("dialog"), "This erases “Example survey”, with its 1 haul and 175 fish.")
  tab.click("Erase and start")
  expect tab.is_visible("Enter a name for the survey.")
  tab.type("Survey name", "Spring cruise")
  tab.click("Erase and start")
  expect tab.is_visible("No hauls yet") and not tab.is_visible("Start your own survey")
  survey = saved_survey(tab)
  expect survey.name == "Spring cruise" and survey.species.size == 6 and survey.log.all.is_empty()
}
