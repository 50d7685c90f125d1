// Figures with three decimals, where a comma could be mistaken for a thousands separator.
import test_tabs { BrowserTab, css, open_blank_tab }
import ./deck { Listener, haddock_survey, open_survey, saved_survey, weigh }
import ./rules/units { BasketWeight }
import ./state/chime { Speaker }

with test_tabs, Speaker = Listener {}

fn open_baskets(language: Str) -> BrowserTab {
  open_survey(survey: haddock_survey()).close()
  tab = open_blank_tab()
  tab.set_language(language)
  tab.visit("/")
  tab.click("Weigh baskets")
  tab
}

fn weights(tab: BrowserTab) -> List<BasketWeight> { saved_survey(tab).baskets.map(it => it.weight) }

test "a basket is weighed to the gram with a decimal comma, and a position takes one too" {
  tab = open_baskets(each("de", "da", "fr", "nb"))
  for kilograms in ["24,855", "1,250"] { weigh(tab, "Small", kilograms) }
  expect weights(tab) == [24.855, 1.25]
  tab.click("Details")
  tab.type("Latitude", "57,512")
  tab.click("Save haul")
  expect saved_survey(tab).hauls.values()[0].latitude == 57.512
}

test "points and English are read as before, and a refusal says to use a comma where that's the mark" {
  (language, taken, refused) =
    each(("de", "24.85", "24.855"), ("fr", "24.855", "1.250,5"), ("en", "24.855", "1,250"))
  tab = open_baskets(language)
  for kilograms in [taken, refused] { weigh(tab, "Small", kilograms) }
  expect weights(tab).map(it => F64(it)) == [taken.to_float() else 0.0]
  expect Speaker.heard == [:refusal]
  expect tab.has_text(css(".field-error"), "Use a comma") == (language != "en")
}
