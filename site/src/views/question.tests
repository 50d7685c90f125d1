import test_tabs { BrowserTab, css }
import ../deck { measure, open_survey, saved_survey }

with test_tabs

fn press_all(tab: BrowserTab, keys: Str) {
  for key in keys.split(' ') { tab.press(key) }
}

test "the next fish, typed with Tab between its figures, doesn't confirm a query" {
  tab = open_survey()
  measure(tab, "30", "2700")
  press_all(tab, "3 1 tab 2 8 0 enter")
  expect saved_survey(tab).log.all.is_empty()
  expect tab.texts(css(".question h2")) == ["2,700 g is heavy for 30 cm"]
}
