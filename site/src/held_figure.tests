// Typing the next fish after a figure that she hasn't noticed was refused.
import test_tabs { BrowserTab, css }
import ./deck {
  Listener, haddock_survey, lengths_survey, measure, open_survey, saved_survey, type_on,
}
import ./state/chime { Speaker }

with test_tabs, Speaker = Listener {}

fn refusals_heard() -> Int { Speaker.heard.count(it => it == :refusal) }

// Envelope 1001 is fish 1's, and has just been refused for fish 2.
fn refuse_envelope() -> BrowserTab {
  tab = open_survey(survey: haddock_survey())
  for _ in 0..2 {
    measure(tab, "30", "250")
    type_on(tab, "Tab 1001 Enter")
  }

  tab
}

fn refuse_pile() -> BrowserTab {
  tab = open_survey(survey: lengths_survey(0))
  type_on(tab, "30* Enter")
  tab
}

test "the next fish isn't joined to a refused envelope" {
  tab = refuse_envelope()
  for earlier, typed in ["31 Enter", "31 Tab Tab Enter"] {
    type_on(tab, typed)
    expect saved_survey(tab).log.all.map(it => it.ear_bone) == [:collected(1001), :due]
    expect refusals_heard() == earlier + 2 and tab.value("Envelope") == "1001"
  }

  type_on(tab, "Backspace 2 Enter")
  expect saved_survey(tab).log.all.map(it => it.envelope()) == [1001, 1002]
}

test "the next length doesn't become the count of a refused pile" {
  tab = refuse_pile()
  type_on(tab, "24 Enter")
  expect saved_survey(tab).log.all.size == 0
  expect refusals_heard() == 2 and tab.value("Length (cm)") == "30*"
  type_on(tab, "Backspace *4 Enter")
  expect saved_survey(tab).log.all.map(it => it.measurement.length) == [30, 30, 30, 30]
}
