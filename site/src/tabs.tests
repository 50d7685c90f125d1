import test_tabs { css, open_tab }
import ./deck { Listener, haddock_survey, measure, open_survey, rows_of }
import ./state/chime { Speaker }

with test_tabs, Speaker = Listener {}

test "a second tab can work only once the first has closed, and then has all its fish" {
  first = open_survey(survey: haddock_survey())
  measure(first, "30", "250")
  first.press("y")

  second = open_tab("/")
  expect second.count(css("form")) == 0 and second.texts(css("a, button")) == ["Work here"]
  expect second.texts(css("h1")) == ["The survey is open in another tab"]
  second.click("Work here")
  expect second.has_text(css("[role=alert]"), "Close the other tab")

  first.reload()
  measure(first, "35", "400")
  first.press("y")
  first.close()
  second.click("Work here")
  expect rows_of(second, ".fish-table")
    == ["2 | Unsorted | 35.0 | 400.0 | 2 |  | ", "1 | Unsorted | 30.0 | 250.0 | 1 |  | "]
  measure(second, "40", "610")
  expect second.value("Envelope") == "3"
}

test "a tab whose save has failed keeps the survey, so no other gives out its envelope again" {
  first = open_survey(survey: haddock_survey())
  first.set_storage_full(true)
  measure(first, "30", "250")
  first.press("y")
  first.set_storage_full(false)

  second = open_tab("/")
  expect not second.is_visible("Record fish")
  second.click("Work here")
  expect not second.is_visible("Record fish") and first.is_visible("Record fish")
}
