import test_tabs { BrowserTab, css, open_tab }
import ../deck {
  Listener, NoLocks, asked, correct_fish, last_download, measure_length, open_board, rows_of,
  saved_survey, type_on,
}
import ../rules/fixtures { sized }
import ../state/chime { Speaker }
import ../state/turn { Locks }

with test_tabs, Speaker = Listener {}

pub fn asks_for_weight(tab: BrowserTab) -> Bool {
  asked(tab) == ["Weigh this fish"]
    and tab.is_focused(css(".question"))
    and tab.count(css(".question input")) == 0
}

pub fn open_weight_request() -> BrowserTab {
  tab = open_board(:aged_fish)
  measure_length(tab, "30")
  tab
}

test "an aged fish is weighed before its ear bone is asked for, and a backup keeps the answers" {
  tab = open_weight_request()
  expect Speaker.heard == [:ear_bone]
    and rows_of(tab, ".fish-table") == ["1 | Unsorted | 30.0 | – |  | ear bone due | "]
  before = tab.screen()
  type_on(tab, "31 Enter Tab 29 Enter Escape")
  expect asks_for_weight(tab) and tab.screen() == before
  type_on(tab, "y 250 Enter")
  expect asked(tab) == ["Collect an ear bone"]
    and Speaker.heard == [:ear_bone, :refusal, :refusal, :ear_bone]

  type_on(tab, "y 30.4 Enter n")
  tab.reload()
  expect tab.texts(css(".request p"))
    == ["Fish 2 is 30.4 cm. The 30.0–30.9 cm class has 1 of the 2 wanted in each haul."]
  type_on(tab, "y 30.9 Enter")
  rows: List<Text> = [
    "3 | Unsorted | 30.9 | – |  |  | ",
    "2 | Unsorted | 30.4 | – | 2 |  | ",
    "1 | Unsorted | 30.0 | 250.0 | 1 |  | ",
  ]
  expect rows_of(tab, ".fish-table") == rows and tab.count(css(".question")) == 0
  expect tab.texts(css(".tally li[data-tip='30.0–30.9 cm: 2 of 2 ear bones'] small")) == ["3 fish"]

  survey = saved_survey(tab)
  for control in ["Files", "Download a backup", "New survey"] { tab.click(control) }
  tab.type("Survey name", "Next")
  tab.click("Erase and start")
  tab.add_file("backup.json", "application/json", last_download(tab).bytes)
  tab.type(css("input[type=file]"), "backup.json")
  for control in ["Erase and open", "Haul sheet"] { tab.click(control) }
  expect saved_survey(tab) == survey and rows_of(tab, ".fish-table") == rows
  expect tab.count(css(".question")) == 0 and tab.texts(css(".entry label")) == ["Length (cm)"]
}

test "an odd weight is asked for again until it's confirmed, and is then fixed" {
  tab = open_weight_request()
  type_on(tab, "y 400 Enter")
  expect asked(tab) == ["400 g is heavy for 30 cm"] and Speaker.heard == [:ear_bone, :query]
  tab.press("n")
  expect asks_for_weight(tab)
    and saved_survey(tab).log.all.map(it => it.measurement) == [sized(30, none)]
  tab.reload()
  expect asks_for_weight(tab)

  type_on(tab, "y Enter 25o Enter")
  expect Speaker.heard == [:ear_bone, :query, :refusal]
  expect tab.texts(css(".field-error"))
    == ["A weight is from 0.1 to 2,000,000 g with one decimal at most."]
  tab.type("Its weight (g)", "400")
  tab.click("Save weight")
  tab.press("y")
  expect asked(tab) == ["Collect an ear bone"]
  expect rows_of(tab, ".fish-table")
    == ["1 | Unsorted | 30.0 | 400.0 |  | confirmed heavy, ear bone due | "]
  tab.click("Correct fish 1")
  expect tab.is_disabled("Length in cm") and tab.is_disabled("Weight in g")
}

test "a fish that was confirmed long has only its weight queried, and keeps its flag" {
  weight = each("8700", "870")
  tab = open_board(:aged_fish)
  measure_length(tab, "95")
  type_on(tab, "y y")
  tab.type("Its weight (g)", weight)
  tab.press("enter")
  if weight == "870" {
    expect asked(tab) == ["870 g is light for 95 cm"]
    tab.press("y")
  }

  tab.press("y")
  expect rows_of(tab, ".fish-table") == ["1 | Unsorted | 95.0 | {weight}.0 | 1 | confirmed long | "]
  tab.click("Correct fish 1")
  expect tab.is_disabled("Length in cm") and tab.is_disabled("Weight in g")
}

test "a held N or a double click declines the query, and doesn't also say that it can't be weighed" {
  tab = open_weight_request()
  type_on(tab, "y 400 Enter")
  tab.key_down("n")
  for _ in 0..2 { tab.key_repeat("n") }
  tab.key_up("n")
  expect asks_for_weight(tab)

  type_on(tab, "y 400 Enter")
  tab.double_click("Measure again")
  expect asked(tab) == ["Weigh this fish"]
}

test "a weight's query is withdrawn if its fish's length is corrected meanwhile" {
  tab = open_weight_request()
  type_on(tab, "y 400 Enter")
  correct_fish(tab, 1, "Length in cm", "35")
  expect asks_for_weight(tab)
}

test "once one tab has answered, another's query can't replace the weight" with Locks = NoLocks {} {
  tab = open_weight_request()
  other = open_tab("/")
  type_on(tab, "y 400 Enter")
  type_on(other, "y 250 Enter")
  expect asked(tab) == ["Collect an ear bone"]
  tab.click("Files")
  expect tab.count(css("dialog")) == 0
    and saved_survey(tab).log.all.map(it => it.measurement) == [sized(30, 250)]
}
