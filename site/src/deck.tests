// The steps that the page tests share.
import json
import test_tabs { BrowserTab, open_tab }
import ./rules/fixtures { small_survey }
import ./rules/survey { Survey }

pub fn open_survey(survey: Survey = small_survey()) -> BrowserTab {
  tab = open_tab("/")
  tab.store(:unsent, "survey", json.encode(survey))
  tab.reload()
  tab
}

pub fn weigh(tab: BrowserTab, grade: Str, kilograms: Str) {
  tab.type("{grade} basket weight (kg)", kilograms)
  tab.press("enter")
}
