// A basket of over 100 kg is queried.
import test_tabs { BrowserTab, css }
import ./deck { Listener, measure, open_survey, protocol_survey, saved_survey, type_on, weigh }
import ./rules/units { BasketWeight }
import ./state/chime { Speaker }

with test_tabs, Speaker = Listener {}

const unsorted_field = "Unsorted basket weight (kg)"

fn open_baskets() -> BrowserTab {
  tab = open_survey(survey: protocol_survey(:every_fish, 0))
  tab.click("Weigh baskets")
  tab
}

fn asked(tab: BrowserTab) -> List<Text> { tab.texts(css(".question h2")) }

fn weights(tab: BrowserTab) -> List<BasketWeight> { saved_survey(tab).baskets.map(it => it.weight) }

test "a slip in a basket's weight is queried, and stays out of the estimate" {
  tab = open_baskets()
  for kilograms in ["1", "2485"] { weigh(tab, "Unsorted", kilograms) }
  expect weights(tab) == [1] and Speaker.heard == [:query]
  type_on(tab, "31 Enter Tab Enter")
  expect asked(tab) == ["2,485 kg is heavy for a basket of unsorted fish"]

  tab.click("Measure fish")
  expect tab.texts(css("dialog h2")) == ["Leave the queried basket?"]
  tab.click("Stay")
  tab.press("n")
  expect weights(tab) == [1] and tab.value(unsorted_field) == "" and tab.is_focused(unsorted_field)
  type_on(tab, "24.85 Enter")

  tab.click("Measure fish")
  for _ in 0..4 { measure(tab, "30", "250") }
  tab.click("Scale up")
  expect tab.texts(css(".class-table tbody strong")) == ["103.4"]
}

test "the query begins just over 100 kg, and Undo doesn't ask again" {
  tab = open_baskets()
  for kilograms in ["100", "100.001"] { weigh(tab, "Small", kilograms) }
  expect weights(tab) == [100]
  expect asked(tab) == ["100.001 kg is heavy for a basket of small fish"]
  tab.press("y")
  expect weights(tab) == [100, 100.001]
  for control in ["Remove small basket 2", "Undo"] { tab.click(control) }
  tab.reload()
  expect weights(tab) == [100, 100.001] and Speaker.heard == [:query]
}
