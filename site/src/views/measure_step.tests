import test_tabs { BrowserTab, css, open_tab }
import ../deck {
  NoLocks, begin_correction, choose_grade, measure, number_in, open_survey, rows_of, saved_survey,
  weigh, without_ear_bones,
}
import ../rules/fixtures { a_fish, first_sheet, mixed_survey, sorted_survey }
import ../rules/sheet { Grade }
import ../state/turn { Locks }

with test_tabs

fn center_of(tab: BrowserTab, selector: Str) -> (F64, F64) {
  (number_in(tab, selector, "cx"), number_in(tab, selector, "cy"))
}

test "the board's fish reaches its length on the ruler, and is as fat as its weight" {
  tab = open_survey()
  expect tab.count(css(".board .fish")) == 0
  tab.type("Length (cm)", "15")
  expect tab.texts(css(".board text"))[2] == "15"
  expect number_in(tab, ".reading", "x1") == number_in(tab, ".board text:nth-of-type(3)", "x")

  // The ruler's 55 cm are 570 units, so 20 cm is 207. 180 g is 1.5 squared times the typical
  // weight.
  tab.type("Length (cm)", "20")
  tab.type("Weight (g)", "180")
  expect tab.attribute(css(".board .fish"), "transform") == "translate(14 58) scale(2.07 3.11)"
}

test "the chart plots each fish that counts, over the band in which none is queried" {
  tab = open_survey(survey: sorted_survey())
  expect tab.texts(css(".x-tick")) == ["15", "20", "25", "30", "35", "40", "45"]
  expect tab.texts(css(".y-tick")) == ["0", "200", "400", "600", "800"]
  expect center_of(tab, ".dot:nth-of-type(5)") == (80.0, 25.0)

  // At 30 cm it runs from 189 g to 351 g.
  outline = tab.attribute(css(".band"), "points") else ""
  expect outline.contains(" 50.0,76.4 ") and outline.contains(" 50.0,56.1 ")

  measure(tab, "30", "400")
  expect center_of(tab, ".typed") == (50.0, 50.0)
  tab.press("y")
  expect center_of(tab, ".odd") == (50.0, 50.0) and tab.count(css(".typed")) == 0
  tab.click("Strike out fish 6")
  expect tab.count(css(".dot")) == 5
}

test "a sheet shows no fish from another haul or species" {
  tab = open_survey(survey: mixed_survey())
  tab.type("Open a haul", "Haul 1")
  tab.click("Dab")
  tab.click("Couldn't get it")
  expect tab.count(css(".dot")) == 1 and tab.texts(css(".tally strong")) == ["14"]
  expect tab.texts(css(".last-fish strong")) == ["15 cm, 50 g"]
  expect rows_of(tab, ".fish-table")
    == ["6 | Unsorted | 15.0 | 50.0 |  | confirmed heavy, ear bone missed | "]
}

test "a query that's left open doesn't follow to another species" {
  tab = open_survey(survey: mixed_survey())
  measure(tab, "30", "400")
  expect tab.count(css(".question")) == 1
  for control in ["Dab", "Leave"] { tab.click(control) }
  expect tab.count(css(".question")) == 0 and tab.value("Length (cm)") == ""
}

test "in a new tab, a fish that's struck out and entered again keeps its grade" {
  tab = open_survey(survey: sorted_survey())
  for number in [5, 4] { tab.click("Strike out fish {number}") }
  measure(tab, "30.5", "300")
  expect saved_survey(tab).log.all[5].grade == :large
}

type Meanwhile = strike | regrade | new_fish | untick

fn do_meanwhile(tab: BrowserTab, step: Meanwhile) {
  match step {
    :strike => tab.click("Strike out fish 2")
    :regrade => {
      begin_correction(tab, 2, "Size grade", "Unsorted")
      tab.click("Save fish")
    }
    :new_fish => {
      choose_grade(tab, "Unsorted")
      measure(tab, "30", "270")
    }
    :untick => {
      tab.click("Weigh baskets")
      tab.click("Sample small basket 1")
    }
  }
}

fn grade_at(tab: BrowserTab) -> Text { tab.texts(css(".segmented [aria-pressed=true]"))[0] }

test "once a sheet has fish, only she changes the grade at her board, even after a reload"
    with Locks = NoLocks {} {
  var survey = without_ear_bones()
  survey.add_basket(first_sheet, :small, 1, true)
  for grade in [Grade.small, :large] { survey.add_fish(a_fish(30, grade: grade)) }
  tab = open_survey(survey: survey)
  (step, is_in_own_tab) = (each(Meanwhile.all), each(true, false))
  do_meanwhile(if is_in_own_tab { tab } else { open_tab("/") }, step)

  chosen = if is_in_own_tab and step == :new_fish { "Unsorted" } else { "Large" }
  tab.click("Measure fish")
  expect grade_at(tab) == chosen
  tab.reload()
  expect grade_at(tab) == chosen
}

test "before a sheet has fish, the grade comes from its baskets, but never changes under her hands"
    with Locks = NoLocks {} {
  tab = open_survey(survey: without_ear_bones())
  expect grade_at(tab) == "Unsorted"
  tab.click("Weigh baskets")
  weigh(tab, "Small", "1")
  tab.click("Measure fish")
  do_meanwhile(open_tab("/"), each(Meanwhile.new_fish, :untick))
  expect grade_at(tab) == "Small"
}
