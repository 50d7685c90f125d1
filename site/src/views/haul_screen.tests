import test_tabs { css, open_tab }
import ../deck { NoLocks, open_survey, saved_survey }
import ../rules/survey { Survey }
import ../state/turn { Locks }

with test_tabs

test "a haul's details are shown, and are still there after a reload" {
  tab = open_survey(survey: Survey("Empty"))
  expect tab.is_visible("No hauls yet")
  tab.click("New haul")
  tab.type("Station", "44E9")
  tab.type("Gear", "GOV trawl")
  tab.type("Date", "2027-01-08")
  tab.type("Start time", "06:05")
  tab.type("Tow (minutes)", "30")
  tab.type("Latitude", "57.5")
  tab.type("Longitude", "-1.25")
  tab.type("Depth (m)", "96")
  tab.click("Save haul")
  tab.reload()

  // Saving the details again as they are changes nothing.
  tab.click("Details")
  tab.click("Save haul")
  expect tab.count(css("dialog")) == 0
  expect tab.texts(css("h1")) == ["Haul 1 · 44E9"]
  expect tab.texts(css(".haul-details"))
    == ["Jan 8, 2027 · 06:05 · 30 min tow · 96 m deep · 57.500°N 1.250°W · GOV trawl"]
}

test "a new haul gets the next number, and can't take one that's used" {
  tab = open_survey()
  tab.click("New haul")
  expect tab.value("Haul number") == "2"
  tab.type("Haul number", "1")
  tab.click("Save haul")
  expect tab.is_visible("Another haul already has that number.")
  tab.type("Haul number", "5")
  tab.type("Latitude", "91")
  tab.click("Save haul")
  expect tab.is_visible("Enter degrees from -90 to 90.")
  tab.type("Latitude", "")
  tab.click("Save haul")
  expect tab.texts(css("h1")) == ["Haul 5"]
  tab.type("Open a haul", "Haul 1")
  expect tab.texts(css("h1")) == ["Haul 1"]
}

test "an empty haul can be removed" {
  tab = open_survey()
  tab.click("Details")
  for control in ["Remove haul", "Remove it"] { tab.click(control) }
  expect tab.is_visible("No hauls yet")
}

test "a haul that's added in another tab doesn't move this one" with Locks = NoLocks {} {
  tab = open_survey()
  other = open_tab("/")
  other.click("New haul")
  other.click("Save haul")
  expect tab.count(css(".haul-header option")) == 2
  expect tab.texts(css("h1")) == ["Haul 1"]
}

test "removing a haul asks about that one, and declining keeps it with its details" {
  tab = open_survey()
  tab.click("New haul")
  tab.type("Station", "44E9")
  tab.click("Save haul")
  survey = saved_survey(tab)
  tab.click("Details")
  tab.click("Remove haul")
  expect tab.is_visible("Remove haul 2?")
  tab.click("Keep it")
  expect saved_survey(tab) == survey and tab.value("Station") == "44E9"

  tab.click("Remove haul")
  tab.click("Remove it")
  expect saved_survey(tab).hauls.values().map(it => it.number) == [1]
  expect tab.count(css("dialog")) == 0 and tab.texts(css("h1")) == ["Haul 1"]
}
