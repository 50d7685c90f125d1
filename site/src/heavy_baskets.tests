// A basket of over 100 kg is queried.
import json
import random
import test_tabs { css }
import ./deck {
  Listener, asked, basket_weights, measure, open_baskets, open_board, open_survey, protocol_survey,
  saved_survey, type_on, weigh,
}
import ./rules/sheet { Sheet }
import ./rules/survey { Survey }
import ./state/chime { Speaker }

with test_tabs, Speaker = Listener {}

const unsorted_field = "Unsorted basket weight (kg)"

test "a slip in a basket's weight is queried, and stays out of the estimate" {
  tab = open_baskets()
  for kilograms in ["1", "2485"] { weigh(tab, "Unsorted", kilograms) }
  expect basket_weights(tab) == [1] and Speaker.heard == [:query]
  type_on(tab, "31 Enter Tab Enter")
  expect asked(tab) == ["2,485 kg is heavy for a basket of unsorted fish"]

  tab.click("Measure fish")
  expect tab.texts(css("dialog h2")) == ["Leave the queried basket?"]
  tab.click("Stay")
  tab.press("n")
  expect basket_weights(tab) == [1]
    and tab.value(unsorted_field) == ""
    and tab.is_focused(unsorted_field)
  type_on(tab, "24.85 Enter")

  tab.click("Measure fish")
  for _ in 0..4 { measure(tab, "30", "250") }
  tab.click("Scale up")
  expect tab.texts(css(".class-table tbody strong")) == ["103.4"]
}

test "the query begins just over 100 kg, and Undo doesn't ask again" {
  tab = open_baskets()
  for kilograms in ["100", "100.001"] { weigh(tab, "Small", kilograms) }
  expect basket_weights(tab) == [100]
  expect asked(tab) == ["100.001 kg is heavy for a basket of small fish"]
  tab.press("y")
  expect basket_weights(tab) == [100, 100.001]
  for control in ["Remove small basket 2", "Undo"] { tab.click(control) }
  expect basket_weights(tab) == [100, 100.001]
    and asked(tab).is_empty()
    and Speaker.heard == [:query]
}

test "changing any basket's field withdraws the query, and ticking a basket doesn't" {
  tab = open_baskets()
  for kilograms in ["1", "2485"] { weigh(tab, "Unsorted", kilograms) }
  tab.click("Sample unsorted basket 1")
  expect asked(tab).size == 1
  tab.type(each(unsorted_field, "Small basket weight (kg)"), "248")
  expect asked(tab).is_empty()
  tab.click("Measure fish")
  expect tab.is_visible("Record fish") and basket_weights(tab) == [1]
}

test "every way of leaving but Back asks first, and leaving adds nothing" {
  tab = open_baskets()
  for screen in ["Files", "Haul sheet"] { tab.click(screen) }
  weigh(tab, "Small", "2485")
  control = each("Scale up", "Cod", "New haul", "Envelopes", "Back")
  if control == "Back" {
    tab.back()
  } else {
    tab.click(control)
    expect tab.is_visible(
      "The small basket of 2,485 kg hasn't been added, and won't be if you leave."
    )
    tab.click("Leave")
    tab.press("escape")
  }

  tab.click("Protocol")
  expect tab.texts(css("h1")) == ["Protocol"] and basket_weights(tab).is_empty()
}

test "removing the haul says that its queried basket goes too" {
  tab = open_baskets()
  weigh(tab, "Small", "2485")
  for control in ["Details", "Remove haul"] { tab.click(control) }
  expect tab.is_visible("Its details will go, and so will the queried small basket of 2,485 kg.")
}

test "a heavy basket that's saved already, or in a backup, isn't queried" {
  var survey = protocol_survey(:every_fish, 0)
  sheet = Sheet { haul: survey.hauls.keys()[0], species: survey.species.keys()[0] }
  survey.add_basket(sheet, :small, 2485, true)
  expect Survey.from_backup(json.encode(survey)) == survey
  tab = open_survey(survey: survey)
  tab.click("Weigh baskets")
  expect tab.texts(css("li strong")) == ["2,485 kg"] and asked(tab).is_empty()
}

test "a second heavy basket takes the query over, and the first stays in its field" {
  tab = open_board(:every_fish)
  tab.click("Weigh baskets")
  tab.type("Large basket weight (kg)", "300")
  weigh(tab, "Small", "200")
  expect asked(tab) == ["200 kg is heavy for a basket of small fish"]
  tab.click("Add large basket")
  expect asked(tab) == ["300 kg is heavy for a basket of large fish"]
  tab.press("y")
  expect saved_survey(tab).baskets.map(it => (it.grade, it.weight)) == [(:large, 300)]
  expect tab.value("Small basket weight (kg)") == "200"

  tab.click("Measure fish")
  expect tab.count(css("dialog")) == 0 and tab.is_visible("Record fish")
  tab.click("Weigh baskets")
  expect tab.value("Small basket weight (kg)") == "" and Speaker.heard == [:query, :query]
}
