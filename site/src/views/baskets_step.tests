import test_tabs { css, open_tab }
import ../deck { NoLocks, open_survey, weigh }
import ../rules/fixtures { mixed_survey }
import ../state/turn { Locks }

with test_tabs

test "each grade has its own totals and its own rate" {
  tab = open_survey()
  tab.click("Weigh baskets")
  for kilos in ["4", "30.5", "25.5"] { weigh(tab, "Small", kilos) }
  for kilos in ["20", "10.125"] { weigh(tab, "Large", kilos) }
  expect tab.texts(css(".grade-small dd")) == ["60 kg", "4 kg", "×15.00"]
  expect tab.texts(css(".grade-large dd")) == ["30.125 kg", "20 kg", "×1.51"]

  tab.click("Sample large basket 2")
  tab.click("Sample small basket 1")
  expect tab.texts(css(".grade-large dd")) == ["30.125 kg", "30.125 kg", "×1.00"]
  expect tab.texts(css(".grade-small dd")) == ["60 kg", "0 kg", "–"]
  expect tab.is_visible("Tick at least one basket, or this grade can't be scaled up.")
}

test "a second Enter, or a weight that makes no sense, adds no basket" {
  tab = open_survey()
  tab.click("Weigh baskets")
  weigh(tab, "Small", "4")
  tab.press("enter")
  for typed in ["0", "-3", "heavy"] { weigh(tab, "Small", typed) }
  expect tab.texts(css("li strong")) == ["4 kg"]
  expect tab.count(css(".field-error")) == 1
}

test "a basket that's removed by mistake can be put back" {
  tab = open_survey()
  tab.click("Weigh baskets")
  for kilos in ["4", "8"] { weigh(tab, "Small", kilos) }
  tab.click("Remove small basket 1")
  expect tab.texts(css("li strong")) == ["8 kg"]
  tab.click("Undo")
  expect tab.texts(css(".grade-small dd")) == ["12 kg", "4 kg", "×3.00"]
}

test "Undo still works after another tab has added to the survey" with Locks = NoLocks {} {
  (tab, other) = (open_survey(), open_tab("/"))
  for open in [tab, other] { open.click("Weigh baskets") }
  weigh(tab, "Small", "4")
  tab.click("Remove small basket 1")
  weigh(other, "Large", "8")
  tab.click("Undo")
  expect other.texts(css("li strong")) == ["4 kg", "8 kg"]
}

test "a sheet shows no basket from another haul or species" {
  tab = open_survey(survey: mixed_survey())
  tab.click("Weigh baskets")
  expect tab.count(css("li strong")) == 0
  tab.type("Open a haul", "Haul 1")
  tab.click("Dab")
  expect tab.texts(css("li strong")) == ["0.05 kg", "0.15 kg"]
}
