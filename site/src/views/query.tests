import test_tabs { BrowserTab }
import ../deck { asked, measure, open_survey, without_ear_bones }
import ../rules/fixtures { a_fish }
import ../rules/units { Grams }

with test_tabs

fn enter(tab: BrowserTab, length: Int, weight: Grams, is_correction: Bool) {
  if not is_correction { return measure(tab, "{length}", "{weight}") }
  tab.type("Length in cm", "{length}")
  tab.type("Weight in g", "{weight}")
  tab.click("Save fish")
}

// Confirming locks both figures, so she has to have been asked about each one that's odd.
test "a query names all that's odd about a fish, and nothing else" {
  is_correction = each(false, true)
  var survey = without_ear_bones()
  survey.add_fish(a_fish(30))
  tab = open_survey(survey: survey)
  tab.click("Chime at each question")
  if is_correction { tab.click("Correct fish 1") }
  for length in [20, 80, 90, 200] {
    for percent in [10, 69, 70, 100, 130, 131, 1000] {
      (is_long, is_heavy, is_light) = (length > 80, percent > 130, percent < 70)
      if not (is_long or is_heavy or is_light) { continue }
      enter(tab, length, Grams.units(length.pow(3) * percent / 1000), is_correction)
      headline = asked(tab)[0]
      expect ["long", "heavy", "light"].map(word => headline.contains(word))
        == [is_long, is_heavy, is_light]
    }
  }
}
