import test_tabs { BrowserTab, css }
import ../deck {
  Listener, choose_grade, correct_fish, download_rows, haddock_survey, lengths, measure,
  measure_length, number_in, open_board, open_survey, rows_of, saved_survey, set_weighing, weigh,
}
import ../rules/fish { Fish }
import ../rules/fixtures { a_fish, first_sheet, sized, sorted_survey }
import ../rules/haul { Haul }
import ../rules/sheet { Sheet }
import ../rules/units { BasketWeight, Weight }
import ../state/chime { Speaker }

with test_tabs

fn open_estimate() -> BrowserTab {
  tab = open_survey(survey: sorted_survey())
  tab.click("Scale up")
  tab
}

test "the figures are those worked out by hand" {
  tab = open_estimate()

  // The mean is (10 × 70.9 + 1.5 × 69.5) ÷ 33, and the tow took half an hour.
  expect tab.texts(css(".stats dd")) == ["33", "5.8 kg", "24.6 cm", "66"]
  expect tab.texts(css(".sum")) == [
    "3 measured × 4.45 kg caught ÷ 0.445 kg sampled = 30.0",
    "2 measured × 1.35 kg caught ÷ 0.9 kg sampled = 3.0",
  ]
  expect tab.texts(css(".class-table thead th"))
    == ["Length (cm)", "Measured", "Small", "Large", "Whole haul"]
  expect rows_of(tab, ".class-table") == [
    "20.0–20.9 | 2 | 20.0 | – | 20.0",
    "30.0–30.9 | 2 | 10.0 | 1.5 | 11.5",
    "39.0–39.9 | 1 | – | 1.5 | 1.5",
  ]
  expect tab.count(css(".alert")) == 0 and tab.is_visible("Estimated fish")
}

test "the chart stacks each grade's estimate over its length class" {
  tab = open_estimate()
  expect tab.texts(css(".x-tick")) == ["20", "25", "30", "35", "40"]
  expect tab.texts(css(".y-tick")) == ["0", "5", "10", "15", "20"]
  expect tab.count(css(".bar rect")) == 4
  expect box_of(tab, ".bar:nth-of-type(2) .grade-small") == [50.0, 5.0, 50.0, 50.0]
  expect box_of(tab, ".bar:nth-of-type(2) .grade-large") == [50.0, 5.0, 42.5, 7.5]
}

test "a third grade is stacked on both of the others" {
  var survey = sorted_survey()
  survey.add_basket(first_sheet, :unsorted, 0.25, true)
  survey.add_fish(a_fish(30))
  tab = open_survey(survey: survey)
  tab.click("Scale up")

  // The class has 1 + 10 + 1.5 fish, on an axis that ends at 20.
  expect box_of(tab, ".bar:nth-of-type(2) .grade-large") == [50.0, 5.0, 37.5, 7.5]
}

fn box_of(tab: BrowserTab, selector: Str) -> List<F64> {
  ["x", "width", "y", "height"].map(name => number_in(tab, selector, name))
}

test "a grade with no sample basket is said to be left out" {
  tab = open_survey(survey: sorted_survey())
  tab.click("Weigh baskets")
  tab.click("Sample small basket 1")
  tab.click("Scale up")
  expect tab.texts(css(".alert"))
    == ["The small fish are left out, because no basket of them is ticked as a sample."]
  expect tab.is_visible("Fish, so far") and tab.texts(css(".stats dd"))[0] == "3"
}

test "fish that don't account for their baskets are pointed out" {
  tab = open_survey(survey: sorted_survey())
  measure(tab, "30", "270")
  tab.click("Weigh baskets")
  tab.click("Sample small basket 2")
  tab.click("Scale up")
  expect tab.texts(css(".alert")) == [
    "The measured small fish weigh 0.44 kg, but their baskets weigh 4.45 kg. If some are still to be measured, the estimate is too low.",
    "The measured large fish weigh 1.17 kg, but their baskets weigh 0.9 kg. If a sample basket isn't ticked, the estimate is too high.",
  ]
}

test "an empty sheet says that there's nothing to scale" {
  tab = open_survey()
  tab.click("Scale up")
  expect tab.is_visible(
    "Cubefish has no baskets or fish in this haul, so there's nothing to scale up yet."
  )
}

test "the hourly rate follows the tow's length, and is left out if that isn't known" {
  var survey = sorted_survey()
  _ = survey.save_haul(first_sheet.haul, Haul { number: 1, minutes: 45 })
  tab = open_survey(survey: survey)
  tab.click("Scale up")
  expect tab.texts(css(".stats dd"))[3] == "44"
  tab.click("Details")
  tab.type("Tow (minutes)", "")
  tab.click("Save haul")
  expect tab.count(css(".stats dd")) == 3
}

// They're small haddock of 30 cm, from one sample basket. A typical one weighs 253.5 g.
fn open_sample(weights: [Weight?], basket: BasketWeight) -> BrowserTab {
  var survey = haddock_survey()
  sheet = Sheet { haul: survey.hauls.keys()[0], species: survey.species.keys()[0] }
  survey.add_basket(sheet, :small, basket, true)
  for weight in weights {
    survey.add_fish(Fish { sheet, grade: :small, measurement: sized(30, weight) })
  }

  open_survey(survey: survey)
}

data Balance { weights: List<Weight?>, basket: BasketWeight, warns: Bool }

test "the warning, the summary and the file all allow a tenth of the guessed part as well" {
  balance = each(
    Balance { weights: [none, none, none, none], basket: 0.829, warns: true },
    Balance { weights: [none, none, none, none], basket: 0.83, warns: false },
    Balance { weights: [none, none, none, none], basket: 1.239, warns: false },
    Balance { weights: [none, none, none, none], basket: 1.24, warns: true },
    Balance { weights: [250, 250, none, none], basket: 1.175, warns: false },
    Balance { weights: [250, 250, none, none], basket: 1.176, warns: true },
    Balance { weights: [253.5, 253.5, 253.5, 253.5], basket: 1.126, warns: false },
    Balance { weights: [253.5, 253.5, 253.5, 253.5], basket: 1.127, warns: true },
  )

  tab = open_sample(balance.weights, balance.basket)
  expect tab.count(css(".progress .warning")) == if balance.basket == 0.829 { 1 } else { 0 }
  tab.click("Scale up")
  expect tab.count(css(".alert.warning")) == if balance.warns { 1 } else { 0 }
  expect tab.texts(css(".status"))
    == [if balance.warns { "Check weights" } else { "Weights agree" }]
  expect download_rows(tab, "numbers")[0].ends_with(if balance.warns { ",yes" } else { ",no" })
}

test "a sum that has a guess in it says so, and how many fish were unweighed" {
  tab = open_sample([250, none, none, none], 2)
  expect tab.texts(css(".progress p"))
    == ["4 small fish measured: about 1.011 kg of the 2 kg sampled, with 3 unweighed"]
  tab.click("Scale up")
  expect tab.texts(css(".alert.warning")) == [
    "The measured small fish weigh about 1.011 kg, with 3 unweighed, but their baskets weigh 2 kg. If some are still to be measured, the estimate is too low.",
  ]
}

fn expect_estimate_of_42(tab: BrowserTab) {
  tab.click("Scale up")
  expect rows_of(tab, ".class-table")
    == ["30.0–30.9 | 4 | 40.0 | – | 40.0", "40.0–40.9 | 2 | – | 2.0 | 2.0"]
  expect tab.texts(css(".stats dd"))[..3] == ["42", "11.2 kg", "30.5 cm"]
  expect tab.count(css(".alert.warning")) == 0
  tab.click("Measure fish")
}

test "giving a weight changes the progress and not the estimate, and it can't be cleared once all are weighed"
    with Speaker = Listener {} {
  tab = open_board(:aged_fish, target: 0)
  tab.click("Weigh baskets")
  for (grade, kilograms) in [("Small", "1"), ("Small", "9"), ("Large", "1.2")] {
    weigh(tab, grade, kilograms)
  }

  tab.click("Measure fish")
  for _ in 0..4 { measure_length(tab, "30") }
  choose_grade(tab, "Large")
  for _ in 0..2 { measure_length(tab, "40") }
  choose_grade(tab, "Small")
  expect_estimate_of_42(tab)
  expect tab.is_visible(
    "4 small fish measured: about 1.014 kg of the 1 kg sampled, with 4 unweighed"
  )

  correct_fish(tab, 1, "Weight in g", "250")
  expect_estimate_of_42(tab)
  expect tab.is_visible(
    "4 small fish measured: about 1.011 kg of the 1 kg sampled, with 3 unweighed"
  )

  set_weighing(tab, "every fish")
  correct_fish(tab, 2, "Length in cm", "31")
  correct_fish(tab, 1, "Weight in g", "")
  expect Speaker.heard == [:refusal] and tab.attribute("Weight in g", "aria-invalid") == "true"
  expect saved_survey(tab).log.all[..2].map(it => it.measurement)
    == [sized(30, 250), sized(31, none)]
}

test "a pile is scaled in the grade at the board, and each of its fish is put right by itself"
    with Speaker = Listener {} {
  tab = open_board(:aged_fish, target: 0)
  tab.click("Weigh baskets")
  for (grade, kilograms) in [("Small", "1"), ("Small", "9"), ("Large", "1.2")] {
    weigh(tab, grade, kilograms)
  }

  tab.click("Measure fish")
  measure_length(tab, "30*4")
  expect tab.is_visible(
    "4 small fish measured: about 1.014 kg of the 1 kg sampled, with 4 unweighed"
  )
  choose_grade(tab, "Large")
  measure_length(tab, "40*2")
  tab.click("Scale up")
  expect rows_of(tab, ".class-table")
    == ["30.0–30.9 | 4 | 40.0 | – | 40.0", "40.0–40.9 | 2 | – | 2.0 | 2.0"]
  expect tab.texts(css(".stats dd"))[0] == "42"

  for control in ["Measure fish", "Strike out fish 2"] { tab.click(control) }
  correct_fish(tab, 3, "Length in cm", "31")
  expect lengths(tab) == [30, 30, 31, 30, 40, 40]
  tab.click("Scale up")
  expect rows_of(tab, ".class-table") == [
    "30.0–30.9 | 2 | 20.0 | – | 20.0",
    "31.0–31.9 | 1 | 10.0 | – | 10.0",
    "40.0–40.9 | 2 | – | 2.0 | 2.0",
  ]
  expect tab.texts(css(".stats dd"))[0] == "32"
}
