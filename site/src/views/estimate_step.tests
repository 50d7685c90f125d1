import test_tabs { BrowserTab, css }
import ../deck { measure, number_in, open_survey, rows_of }
import ../rules/fixtures { a_fish, first_sheet, sorted_survey }

with test_tabs

fn open_estimate() -> BrowserTab {
  tab = open_survey(survey: sorted_survey())
  tab.click("Scale up")
  tab
}

test "the figures are those worked out by hand" {
  tab = open_estimate()

  // The mean is (10 × 70.9 + 1.5 × 69.5) ÷ 33, and the tow took half an hour.
  expect tab.texts(css(".stats dd")) == ["33", "5.8 kg", "24.6 cm", "66"]
  expect tab.texts(css(".sum")) == [
    "3 measured × 4.45 kg caught ÷ 0.445 kg sampled = 30.0",
    "2 measured × 1.35 kg caught ÷ 0.9 kg sampled = 3.0",
  ]
  expect tab.texts(css(".class-table thead th"))
    == ["Length (cm)", "Measured", "Small", "Large", "Whole haul"]
  expect rows_of(tab, ".class-table") == [
    "20.0–20.9 | 2 | 20.0 | – | 20.0",
    "30.0–30.9 | 2 | 10.0 | 1.5 | 11.5",
    "39.0–39.9 | 1 | – | 1.5 | 1.5",
  ]
  expect tab.count(css(".alert")) == 0 and tab.is_visible("Estimated fish")
}

test "the chart stacks each grade's estimate over its length class" {
  tab = open_estimate()
  expect tab.texts(css(".x-tick")) == ["20", "25", "30", "35", "40"]
  expect tab.texts(css(".y-tick")) == ["0", "5", "10", "15", "20"]
  expect tab.count(css(".bar rect")) == 4
  expect box_of(tab, ".bar:nth-of-type(2) .grade-small") == [50.0, 5.0, 50.0, 50.0]
  expect box_of(tab, ".bar:nth-of-type(2) .grade-large") == [50.0, 5.0, 42.5, 7.5]
}

test "a third grade is stacked on both of the others" {
  var survey = sorted_survey()
  survey.add_basket(first_sheet, :unsorted, 0.25, true)
  survey.add_fish(a_fish(30))
  tab = open_survey(survey: survey)
  tab.click("Scale up")

  // The class has 1 + 10 + 1.5 fish, on an axis that ends at 20.
  expect box_of(tab, ".bar:nth-of-type(2) .grade-large") == [50.0, 5.0, 37.5, 7.5]
}

fn box_of(tab: BrowserTab, selector: Str) -> List<F64> {
  ["x", "width", "y", "height"].map(name => number_in(tab, selector, name))
}

test "a grade with no sample basket is said to be left out" {
  tab = open_survey(survey: sorted_survey())
  tab.click("Weigh baskets")
  tab.click("Sample small basket 1")
  tab.click("Scale up")
  expect tab.texts(css(".alert"))
    == ["The small fish are left out, because no basket of them is ticked as a sample."]
  expect tab.is_visible("Fish, so far") and tab.texts(css(".stats dd"))[0] == "3"
}

test "fish that don't account for their baskets are pointed out" {
  tab = open_survey(survey: sorted_survey())
  measure(tab, "30", "270")
  tab.click("Weigh baskets")
  tab.click("Sample small basket 2")
  tab.click("Scale up")
  expect tab.texts(css(".alert")) == [
    "The measured small fish weigh 0.44 kg, but their baskets weigh 4.45 kg. If some are still to be measured, the estimate is too low.",
    "The measured large fish weigh 1.17 kg, but their baskets weigh 0.9 kg. If a sample basket isn't ticked, the estimate is too high.",
  ]
}

test "an empty sheet says that there's nothing to scale" {
  tab = open_survey()
  tab.click("Scale up")
  expect tab.is_visible(
    "Cubefish has no baskets or fish in this haul, so there's nothing to scale up yet."
  )
}

test "the hourly rate follows the tow's length, and is left out if that isn't known" {
  var survey = sorted_survey()
  _ = survey.save_haul(first_sheet.haul, Haul { number: 1, minutes: 45 })
  tab = open_survey(survey: survey)
  tab.click("Scale up")
  expect tab.texts(css(".stats dd"))[3] == "44"
  tab.click("Details")
  tab.type("Tow (minutes)", "")
  tab.click("Save haul")
  expect tab.count(css(".stats dd")) == 3
}
