import test_tabs { BrowserTab, css }
import ../deck {
  Listener, asked, correct_fish, ear_bones, measure, open_board, open_survey, saved_survey, type_on,
}
import ../rules/fixtures { sorted_survey }
import ../state/chime { Speaker }

with test_tabs

test "the next fish, typed with Tab between its figures, doesn't confirm a query" {
  tab = open_survey()
  measure(tab, "30", "2700")
  type_on(tab, "31 Tab 280 Enter")
  expect saved_survey(tab).log.all.is_empty()
  expect asked(tab) == ["2,700 g is heavy for 30 cm"]
}

type Asked = query | ear_bone | correction

fn open_question(kind: Asked) -> BrowserTab {
  tab = open_survey(survey: sorted_survey())
  tab.store(:local, "chimes", "false")
  match kind {
    :query => measure(tab, "30", "2700")
    :ear_bone => measure(tab, "25", "160")
    :correction => { correct_fish(tab, 5, "Weight in g", "6000") }
  }

  tab
}

test "no way of typing on at the board answers any question, and Y still does afterward" {
  tab = open_question(each(Asked.all))
  (survey, question) = (saved_survey(tab), asked(tab))
  for length in ["9", "31.5", "31,5", "311 Backspace"] {
    for between in ["Enter", "Tab"] {
      for ending in ["Enter", "Tab Enter", "Enter Enter"] {
        type_on(tab, "{length} {between} 280 {ending}")
        expect saved_survey(tab) == survey and asked(tab) == question
      }
    }
  }

  tab.press("y")
  expect saved_survey(tab) != survey
}

test "a figure that's typed after a stray Tab doesn't press the button that it reached" {
  tab = open_question(each(Asked.query, :correction))
  survey = saved_survey(tab)
  type_on(tab, "31 Enter Tab 29 Enter Enter")
  expect saved_survey(tab) == survey and tab.is_focused(css(".question"))
}

test "someone who has seen a question can still reach its controls with Tab" {
  tab = open_question(:ear_bone)
  type_on(tab, each("Tab", "31 Enter Escape Tab", "31 Tab Escape Tab"))
  expect tab.is_focused("Envelope")
  type_on(tab, "7 Tab")
  expect tab.is_focused("It's in the envelope")
}

test "Y answers from the envelope's field, with Shift, and once if it's held"
    with Speaker = Listener {} {
  tab = open_board(:every_fish)
  measure(tab, "30", "250")
  tab.type("Envelope", "55")
  tab.press("y")
  expect saved_survey(tab).log.all[0].envelope() == 55

  measure(tab, "35", "400")
  tab.press("shift+y")
  measure(tab, "40", "610")
  hold(tab, "y")
  expect saved_survey(tab).log.all.map(it => it.envelope()) == [55, 56, 57]
  expect tab.is_focused("Length (cm)") and tab.value("Length (cm)") == ""
}

fn hold(tab: BrowserTab, key: Str) {
  tab.key_down(key)
  for _ in 0..2 { tab.key_repeat(key) }
  tab.key_up(key)
}

fn controls_of(kind: Asked) -> List<Text> {
  if kind == :ear_bone {
    [css(".question"), "It's in the envelope", "Couldn't get it", "Envelope"]
  } else {
    [css(".question"), "Confirm as entered", "Measure again"]
  }
}

// What's saved, what shows, and what's in each field.
fn outcome_of(tab: BrowserTab) -> (Text?, Text) {
  outcome = (tab.stored(:unsent, "survey"), tab.screen())
  tab.close()
  outcome
}

test "either letter, held down in either case anywhere in a question, does just what its button does" {
  set_time_limit(3m)
  (kind, is_yes) = (each(Asked.all), each(true, false))
  clicked = open_question(kind)
  clicked.click(controls_of(kind)[if is_yes { 1 } else { 2 }])
  expected = outcome_of(clicked)

  for control in controls_of(kind) {
    for is_capital in [false, true] {
      tab = open_question(kind)
      tab.focus(control)
      if is_capital { tab.key_down("shift") }
      hold(tab, if is_yes { "y" } else { "n" })
      expect outcome_of(tab) == expected
    }
  }
}

test "a held Y confirms a query, and leaves the request that follows to a second press" {
  tab = open_survey()
  tab.click("Chime at each question")
  measure(tab, "30", "400")
  hold(tab, "y")
  expect ear_bones(tab) == [:due] and tab.value("Envelope") == "1"
  tab.press("y")
  expect saved_survey(tab).log.all[0].envelope() == 1
}

test "the browser's own shortcuts don't answer, and a letter that answered nothing is still typed" {
  tab = open_question(:ear_bone)
  type_on(tab, "Ctrl+Y Alt+N Meta+Y")
  expect saved_survey(tab).log.all[5].ear_bone == :due
  hold(tab, "y")
  tab.click("Details")
  tab.focus("Station")
  hold(tab, "y")
  expect tab.value("Station") == "yyy"
}
