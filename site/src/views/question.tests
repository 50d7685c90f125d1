import test_tabs { BrowserTab, css }
import ../deck {
  Asked, Listener, ear_bones, measure, open_board, open_question, open_survey, saved_survey,
  type_on,
}
import ../state/chime { Speaker }

with test_tabs, Speaker = Listener {}

test "Y answers from the envelope's field, with Shift, and once if it's held" {
  tab = open_board(:every_fish)
  measure(tab, "30", "250")
  tab.type("Envelope", "55")
  tab.press("y")
  expect saved_survey(tab).log.all[0].envelope() == 55

  measure(tab, "35", "400")
  tab.press("shift+y")
  measure(tab, "40", "610")
  hold(tab, "y")
  expect saved_survey(tab).log.all.map(it => it.envelope()) == [55, 56, 57]
  expect tab.is_focused("Length (cm)") and tab.value("Length (cm)") == ""
}

fn hold(tab: BrowserTab, key: Str) {
  tab.key_down(key)
  for _ in 0..2 { tab.key_repeat(key) }
  tab.key_up(key)
}

fn controls_of(kind: Asked) -> List<Text> {
  if kind == :ear_bone {
    [css(".question"), "It's in the envelope", "Couldn't get it", "Envelope"]
  } else {
    [css(".question"), "Confirm as entered", "Measure again"]
  }
}

// What's saved, what shows, and what's in each field.
fn outcome_of(tab: BrowserTab) -> (Text?, Text) {
  outcome = (tab.stored(:unsent, "survey"), tab.screen())
  tab.close()
  outcome
}

test "either letter, held down in either case anywhere in a question, does just what its button does" {
  set_time_limit(3m)
  (kind, is_yes) = (each(Asked.heavy_fish, :ear_bone, :correction), each(true, false))
  clicked = open_question(kind)
  clicked.click(controls_of(kind)[if is_yes { 1 } else { 2 }])
  expected = outcome_of(clicked)

  for control in controls_of(kind) {
    for is_capital in [false, true] {
      tab = open_question(kind)
      tab.focus(control)
      if is_capital { tab.key_down("shift") }
      hold(tab, if is_yes { "y" } else { "n" })
      expect outcome_of(tab) == expected
    }
  }
}

test "a held Y confirms a query, and leaves the request that follows to a second press" {
  tab = open_survey()
  measure(tab, "30", "400")
  hold(tab, "y")
  expect ear_bones(tab) == [:due] and tab.value("Envelope") == "1"
  tab.press("y")
  expect saved_survey(tab).log.all[0].envelope() == 1
}

test "the browser's own shortcuts don't answer, and a letter that answered nothing is still typed" {
  tab = open_question(:ear_bone)
  type_on(tab, "Ctrl+Y Alt+N Meta+Y")
  expect saved_survey(tab).log.all[5].ear_bone == :due
  hold(tab, "y")
  tab.click("Details")
  tab.focus("Station")
  hold(tab, "y")
  expect tab.value("Station") == "yyy"
}
