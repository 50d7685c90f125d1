import test_tabs { css }
import ./deck { Listener, haddock_survey, measure, open_survey, saved_survey }
import ./rules/fixtures { sized }
import ./state/chime { Speaker }

with test_tabs, Speaker = Listener {}

test "choosing another species asks about a queried fish, which Y still confirms if she stays" {
  tab = open_survey(survey: haddock_survey())
  measure(tab, "30", "400")
  tab.click("Cod")
  expect tab.texts(css("dialog h2")) == ["Leave the queried fish?"]
  tab.click("Stay")
  tab.press("y")
  survey = saved_survey(tab)
  expect survey.log.all.map(
    it => (survey.species[it.sheet.species].name, it.measurement, it.confirmed)
  ) == [("Haddock", sized(30, 400), :too_heavy)]
}
