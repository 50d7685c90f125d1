// Moving a struck-out fish's envelope to another fish.
import test_tabs { BrowserTab, css, wait }
import ../deck {
  Listener, asked, begin_correction, ear_bones, last_download, measure, open_board, rows_of,
  saved_survey,
}
import ../state/chime { Speaker }

with test_tabs, Speaker = Listener {}

const offer = "Move it to this fish"

// Fish 1 is confirmed heavy, in envelope 1 and struck out, and fish 2's ear bone is asked for.
fn open_reentered() -> BrowserTab {
  tab = open_board(:every_fish)
  measure(tab, "30", "400")
  for _ in 0..2 { tab.press("y") }
  tab.click("Strike out fish 1")
  measure(tab, "35", "400")
  tab
}

fn give(tab: BrowserTab, field: Str, envelope: Str) {
  tab.type(field, envelope)
  tab.press("enter")
}

fn refusal(tab: BrowserTab) -> List<Text> { tab.texts(css(".field-error, .move")) }

test "only its button moves a struck fish's envelope, and restoring that fish takes nothing back" {
  tab = open_reentered()
  before = saved_survey(tab)
  tab.type("Envelope", "1")
  for key in ["enter", "y", "enter"] {
    tab.press(key)
    expect refusal(tab) == ["Envelope 1 already belongs to fish 1, which is struck out.", offer]
    expect saved_survey(tab) == before
  }

  tab.click(offer)
  expect tab.is_focused("Length (cm)")
  expect rows_of(tab, ".fish-table") == [
    "2 | Unsorted | 35.0 | 400.0 | 1 |  | ",
    "1 | Unsorted | 30.0 | 400.0 |  | confirmed heavy, envelope moved, struck out | ",
  ]

  tab.click("Restore fish 1")
  expect tab.count(css(".question")) == 0
  expect tab.screen().contains("30.0–30.9 cm: 0 of 2 ear bones")
  tab.click("Envelopes")
  expect rows_of(tab, ".fish-table") == ["1 | 1 | Haddock | 2 | 35.0 | 400.0 |  | "]
  for control in ["Files", "Download fish"] { tab.click(control) }
  expect last_download(tab).lines()[1..] == [
    `1,Haddock,unsorted,1,30.0,400.0,,no,"confirmed heavy, envelope moved"`,
    "1,Haddock,unsorted,2,35.0,400.0,1,no,",
  ]
}

test "a correction is offered an envelope only if its fish is struck out, and Cancel moves nothing" {
  tab = open_reentered()
  give(tab, "Envelope", "1")
  for control in [offer, "Restore fish 1", "Correct fish 1"] { tab.click(control) }
  give(tab, "Envelope number", "1")
  expect refusal(tab) == ["Envelope 1 already belongs to fish 2."]

  for control in ["Cancel", "Strike out fish 2", "Correct fish 1"] { tab.click(control) }
  give(tab, "Envelope number", "1")
  tab.press("enter")
  expect refusal(tab) == ["Envelope 1 already belongs to fish 2, which is struck out.", offer]
  tab.click("Cancel")
  expect ear_bones(tab) == [:moved, :collected(1)]
}

test "the offer follows the old entry as it's restored and struck out, and goes if she types on" {
  tab = open_reentered()
  give(tab, "Envelope", "1")
  tab.click("Restore fish 1")
  expect refusal(tab) == ["Envelope 1 already belongs to fish 1."]
  tab.click("Strike out fish 1")
  expect tab.is_visible(offer)
  tab.type("Envelope", "13")
  expect refusal(tab).is_empty()
}

// Fish 2 is in envelope 2, and is being corrected to envelope 1.
fn open_correction() -> BrowserTab {
  tab = open_reentered()
  tab.press("y")
  begin_correction(tab, 2, "Envelope number", "1")
  tab
}

test "a move completes the whole correction, as it stands when the button is pressed" {
  tab = open_correction()
  tab.type("Weight in g", "900")
  tab.press("enter")
  tab.press("y")
  tab.type("Size grade", "Large")
  tab.click(offer)
  expect tab.count(css("dialog")) == 0
  expect rows_of(tab, ".fish-table") == [
    "2 | Large | 35.0 | 900.0 | 1 | confirmed heavy | ",
    "1 | Unsorted | 30.0 | 400.0 |  | confirmed heavy, envelope moved, struck out | ",
  ]
}

test "a figure that's changed after the offer is checked, and confirming it doesn't move the envelope" {
  tab = open_correction()
  before = saved_survey(tab)
  tab.type("Weight in g", "900")
  tab.press("enter")
  tab.press("y")

  tab.type("Weight in g", "9x")
  tab.click(offer)
  expect tab.count(css(".field-error")) == 2
  tab.type("Weight in g", "950")
  tab.click(offer)
  expect asked(tab) == ["950 g is heavy for 35 cm"]
  tab.press("y")
  expect saved_survey(tab) == before

  wait(1s)
  tab.click(offer)
  expect rows_of(tab, ".fish-table")[0] == "2 | Unsorted | 35.0 | 950.0 | 1 | confirmed heavy | "
}
