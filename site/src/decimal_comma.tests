// Figures that are typed with a decimal comma. Before three decimals, it could be mistaken for a
// thousands separator.
import random
import test_tabs { BrowserTab, css, open_blank_tab }
import ./deck {
  Listener, asked, basket_weights, download_rows, measure, open_board, saved_survey, weigh,
}
import ./rules/fixtures { sized }
import ./state/chime { Speaker }

with test_tabs, Speaker = Listener {}

fn open_baskets_in(language: Str) -> BrowserTab {
  open_board(:every_fish).close()
  tab = open_blank_tab()
  tab.set_language(language)
  tab.visit("/")
  tab.click("Weigh baskets")
  tab
}

test "a basket is weighed to the gram with a decimal comma, and a position takes one too" {
  tab = open_baskets_in(each("de", "da", "fr", "nb"))
  for kilograms in ["24,855", "1,250"] { weigh(tab, "Small", kilograms) }
  expect basket_weights(tab) == [24.855, 1.25]
  tab.click("Details")
  tab.type("Latitude", "57,512")
  tab.click("Save haul")
  expect saved_survey(tab).hauls.values()[0].latitude == 57.512
}

test "points and English are read as before, and a refusal says to use a comma where that's the mark" {
  (language, taken, refused) =
    each(("de", "24.85", "24.855"), ("fr", "24.855", "1.250,5"), ("en", "24.855", "1,250"))
  tab = open_baskets_in(language)
  for kilograms in [taken, refused] { weigh(tab, "Small", kilograms) }
  expect basket_weights(tab).map(it => F64(it)) == [taken.to_float() else 0.0]
  expect Speaker.heard == [:refusal]
  expect tab.has_text(css(".field-error"), "Use a comma") == (language != "en")
}

// Every field that takes three decimals, with its whole numbers and how many decimals it takes.
table Field | label: Str                 | least: Int | most: Int | decimals: Int {
  basket    | "Small basket weight (kg)" | 1          | 99        | 3
  latitude  | "Latitude"                 | -89        | 89        | 6
  longitude | "Longitude"                | -179       | 179       | 6
  exponent  | "Exponent b"               | 2          | 3         | 4
}

fn save(tab: BrowserTab, field: Field, typed: Str) -> F64? {
  if field != :basket {
    tab.click(if field == :exponent { "Edit Haddock" } else { "Details" })
  }

  tab.type(field.label, typed)
  tab.press("enter")
  survey = saved_survey(tab)
  match field {
    :basket => survey.baskets.last().map(it => F64(it.weight))
    :latitude => survey.hauls.values()[0].latitude.map(it => F64(it))
    :longitude => survey.hauls.values()[0].longitude.map(it => F64(it))
    :exponent => survey.species.values()[0].exponent
  }
}

test "one comma is the decimal mark, with any number of decimals that the field takes" {
  set_time_limit(2m)
  (language, field) = (each("de", "fr", "pt-BR"), each(Field.all))
  var rng = random.new(language.size + Int(field))
  tab = open_baskets_in(language)
  if field == :exponent { tab.click("Protocol") }
  for decimals in 1..=field.decimals {
    whole = field.least + rng.below(field.most - field.least + 1)
    fraction = rng.below(10.pow(decimals)).zero_pad(decimals)
    expect save(tab, field, " {whole},{fraction}") == "{whole}.{fraction}".to_float()
  }
}

test "a heavy basket that's typed with a comma is queried and filed with a point" {
  tab = open_baskets_in("de")
  weigh(tab, "Small", "124,855")
  expect asked(tab) == ["124.855 kg is heavy for a basket of small fish"]
  tab.press("y")
  expect download_rows(tab, "baskets") == ["1,Haddock,small,124.855,yes"]
}

test "a length, a weight and a basket take a decimal comma, in a language that has one" {
  tab = open_blank_tab()
  tab.set_language("de")
  tab.visit("/")
  measure(tab, "30,5", "280,5")
  tab.click("Weigh baskets")
  weigh(tab, "Small", "4,25")
  expect saved_survey(tab).log.all.last()?.measurement == sized(30.5, 280.5)
  expect basket_weights(tab).last() == 4.25
}
