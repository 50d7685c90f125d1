import json
import test_tabs { css, open_tab }
import ../deck {
  Listener, NoLocks, asked, basket_weights, measure, open_baskets, open_board, open_survey,
  protocol_survey, saved_survey, type_on, weigh,
}
import ../rules/fixtures { mixed_survey }
import ../rules/sheet { Sheet }
import ../rules/survey { Survey }
import ../state/chime { Speaker }
import ../state/turn { Locks }

with test_tabs

test "each grade has its own totals and its own rate" {
  tab = open_survey()
  tab.click("Weigh baskets")
  for kilos in ["4", "30.5", "25.5"] { weigh(tab, "Small", kilos) }
  for kilos in ["20", "10.125"] { weigh(tab, "Large", kilos) }
  expect tab.texts(css(".grade-small dd")) == ["60 kg", "4 kg", "×15.00"]
  expect tab.texts(css(".grade-large dd")) == ["30.125 kg", "20 kg", "×1.51"]

  tab.click("Sample large basket 2")
  tab.click("Sample small basket 1")
  expect tab.texts(css(".grade-large dd")) == ["30.125 kg", "30.125 kg", "×1.00"]
  expect tab.texts(css(".grade-small dd")) == ["60 kg", "0 kg", "–"]
  expect tab.is_visible("Tick at least one basket, or this grade can't be scaled up.")
}

test "a second Enter, or a weight that makes no sense, adds no basket" {
  tab = open_survey()
  tab.click("Weigh baskets")
  weigh(tab, "Small", "4")
  tab.press("enter")
  for typed in ["0", "-3", "heavy"] { weigh(tab, "Small", typed) }
  expect tab.texts(css("li strong")) == ["4 kg"]
  expect tab.count(css(".field-error")) == 1
}

test "a basket that's removed by mistake can be put back" {
  tab = open_survey()
  tab.click("Weigh baskets")
  for kilos in ["4", "8"] { weigh(tab, "Small", kilos) }
  tab.click("Remove small basket 1")
  expect tab.texts(css("li strong")) == ["8 kg"]
  tab.click("Undo")
  expect tab.texts(css(".grade-small dd")) == ["12 kg", "4 kg", "×3.00"]
}

test "Undo still works after another tab has added to the survey" with Locks = NoLocks {} {
  (tab, other) = (open_survey(), open_tab("/"))
  for open in [tab, other] { open.click("Weigh baskets") }
  weigh(tab, "Small", "4")
  tab.click("Remove small basket 1")
  weigh(other, "Large", "8")
  tab.click("Undo")
  expect other.texts(css("li strong")) == ["4 kg", "8 kg"]
}

test "a sheet shows no basket from another haul or species" {
  tab = open_survey(survey: mixed_survey())
  tab.click("Weigh baskets")
  expect tab.count(css("li strong")) == 0
  tab.type("Open a haul", "Haul 1")
  tab.click("Dab")
  expect tab.texts(css("li strong")) == ["0.05 kg", "0.15 kg"]
}

const unsorted_field = "Unsorted basket weight (kg)"

test "a slip in a basket's weight is queried, and stays out of the estimate"
    with Speaker = Listener {} {
  tab = open_baskets()
  for kilograms in ["1", "2485"] { weigh(tab, "Unsorted", kilograms) }
  expect basket_weights(tab) == [1] and Speaker.heard == [:query]
  type_on(tab, "31 Enter Tab Enter")
  expect asked(tab) == ["2,485 kg is heavy for a basket of unsorted fish"]

  tab.click("Measure fish")
  expect tab.texts(css("dialog h2")) == ["Leave the queried basket?"]
  tab.click("Stay")
  tab.press("n")
  expect basket_weights(tab) == [1]
    and tab.value(unsorted_field) == ""
    and tab.is_focused(unsorted_field)
  type_on(tab, "24.85 Enter")

  tab.click("Measure fish")
  for _ in 0..4 { measure(tab, "30", "250") }
  tab.click("Scale up")
  expect tab.texts(css(".class-table tbody strong")) == ["103.4"]
}

test "the query begins just over 100 kg, and Undo doesn't ask again" with Speaker = Listener {} {
  tab = open_baskets()
  for kilograms in ["100", "100.001"] { weigh(tab, "Small", kilograms) }
  expect basket_weights(tab) == [100]
  expect asked(tab) == ["100.001 kg is heavy for a basket of small fish"]
  tab.press("y")
  expect basket_weights(tab) == [100, 100.001]
  for control in ["Remove small basket 2", "Undo"] { tab.click(control) }
  expect basket_weights(tab) == [100, 100.001]
    and asked(tab).is_empty()
    and Speaker.heard == [:query]
}

test "changing any basket's field withdraws the query, and ticking a basket doesn't"
    with Speaker = Listener {} {
  tab = open_baskets()
  for kilograms in ["1", "2485"] { weigh(tab, "Unsorted", kilograms) }
  tab.click("Sample unsorted basket 1")
  expect asked(tab).size == 1
  tab.type(each(unsorted_field, "Small basket weight (kg)"), "248")
  expect asked(tab).is_empty()
  tab.click("Measure fish")
  expect tab.is_visible("Record fish") and basket_weights(tab) == [1]
}

test "a heavy basket that's saved already, or in a backup, isn't queried"
    with Speaker = Listener {} {
  var survey = protocol_survey(:every_fish, 0)
  sheet = Sheet { haul: survey.hauls.keys()[0], species: survey.species.keys()[0] }
  survey.add_basket(sheet, :small, 2485, true)
  expect Survey.from_backup(json.encode(survey)) == survey
  tab = open_survey(survey: survey)
  tab.click("Weigh baskets")
  expect tab.texts(css("li strong")) == ["2,485 kg"] and asked(tab).is_empty()
}

test "a second heavy basket takes the query over, and the first stays in its field"
    with Speaker = Listener {} {
  tab = open_board(:every_fish)
  tab.click("Weigh baskets")
  tab.type("Large basket weight (kg)", "300")
  weigh(tab, "Small", "200")
  expect asked(tab) == ["200 kg is heavy for a basket of small fish"]
  tab.click("Add large basket")
  expect asked(tab) == ["300 kg is heavy for a basket of large fish"]
  tab.press("y")
  expect saved_survey(tab).baskets.map(it => (it.grade, it.weight)) == [(:large, 300)]
  expect tab.value("Small basket weight (kg)") == "200"

  tab.click("Measure fish")
  expect tab.count(css("dialog")) == 0 and tab.is_visible("Record fish")
  tab.click("Weigh baskets")
  expect tab.value("Small basket weight (kg)") == "" and Speaker.heard == [:query, :query]
}
