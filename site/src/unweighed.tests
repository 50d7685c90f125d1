// How a fish that has no weight is shown and scaled. A typical haddock of 30 cm weighs 253.5 g.
import test_tabs { BrowserTab, css }
import ./deck { download_rows, haddock_survey, open_survey, rows_of }
import ./rules/fish { Fish }
import ./rules/fixtures { first_sheet, sized, small_survey, unweighed_fish }
import ./rules/sheet { Sheet }
import ./rules/units { BasketWeight, Weight }

with test_tabs

test "an unweighed fish has a dash or a blank for its weight, and no dot" {
  var survey = small_survey()
  survey.add_fish(Fish { ..unweighed_fish(20), measurement: sized(20, 80) })
  survey.add_fish(Fish { ..unweighed_fish(30), ear_bone: :collected(7) })
  tab = open_survey(survey: survey)
  expect rows_of(tab, ".fish-table")
    == ["2 | Unsorted | 30.0 | – | 7 |  | ", "1 | Unsorted | 20.0 | 80.0 |  |  | "]
  expect tab.texts(css(".last-fish strong")) == ["30 cm, not weighed"]
  expect tab.count(css(".dot")) == 1 and tab.attribute(css(".dot"), "data-tip") == "20 cm, 80 g"
  expect download_rows(tab, "fish")
    == ["1,Cubefish,unsorted,1,20.0,80.0,,no,", "1,Cubefish,unsorted,2,30.0,,7,no,"]
  tab.click("Envelopes")
  expect rows_of(tab, ".fish-table") == ["7 | 1 | Cubefish | 2 | 30.0 | – |  | "]
}

// They're small haddock of 30 cm, from one sample basket.
fn open_sample(weights: [Weight?], basket: BasketWeight) -> BrowserTab {
  var survey = haddock_survey()
  sheet = Sheet { haul: survey.hauls.keys()[0], species: survey.species.keys()[0] }
  survey.add_basket(sheet, :small, basket, true)
  for weight in weights {
    survey.add_fish(Fish { sheet, grade: :small, measurement: sized(30, weight) })
  }

  open_survey(survey: survey)
}

data Balance { weights: List<Weight?>, basket: BasketWeight, warns: Bool }

test "the warning, the summary and the file all allow a tenth of the guessed part as well" {
  balance = each(
    Balance { weights: [none, none, none, none], basket: 0.829, warns: true },
    Balance { weights: [none, none, none, none], basket: 0.83, warns: false },
    Balance { weights: [none, none, none, none], basket: 1.239, warns: false },
    Balance { weights: [none, none, none, none], basket: 1.24, warns: true },
    Balance { weights: [250, 250, none, none], basket: 1.175, warns: false },
    Balance { weights: [250, 250, none, none], basket: 1.176, warns: true },
    Balance { weights: [253.5, 253.5, 253.5, 253.5], basket: 1.126, warns: false },
    Balance { weights: [253.5, 253.5, 253.5, 253.5], basket: 1.127, warns: true },
  )

  tab = open_sample(balance.weights, balance.basket)
  expect tab.count(css(".progress .warning")) == if balance.basket == 0.829 { 1 } else { 0 }
  tab.click("Scale up")
  expect tab.count(css(".alert.warning")) == if balance.warns { 1 } else { 0 }
  expect tab.texts(css(".status"))
    == [if balance.warns { "Check weights" } else { "Weights agree" }]
  expect download_rows(tab, "numbers")[0].ends_with(if balance.warns { ",yes" } else { ",no" })
}

test "a sum that has a guess in it says so, and how many fish were unweighed" {
  tab = open_sample([250, none, none, none], 2)
  expect tab.texts(css(".progress p"))
    == ["4 small fish measured: about 1.011 kg of the 2 kg sampled, with 3 unweighed"]
  tab.click("Scale up")
  expect tab.texts(css(".alert.warning")) == [
    "The measured small fish weigh about 1.011 kg, with 3 unweighed, but their baskets weigh 2 kg. If some are still to be measured, the estimate is too low.",
  ]
}
