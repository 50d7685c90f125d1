// The steps that the page tests share.
import json
import random { Rng }
import test_tabs { BrowserTab, css, open_tab }
import ./rules/fish { EarBone }
import ./rules/fixtures { cubefish, first_sheet, small_survey, sorted_survey }
import ./rules/haul { Haul }
import ./rules/sheet { Sheet }
import ./rules/species { Species, Target, Weighing, starting_species }
import ./rules/survey { Survey }
import ./rules/units { BasketWeight, Length }
import ./rules/varied { pick }
import ./state/chime { Chime, Speaker }
import ./state/turn { Locks }

// This lets `refusals_heard` read the Listener that a test provides.
with Speaker = Listener {}

pub fn open_survey(survey: Survey = small_survey()) -> BrowserTab {
  tab = open_tab("/")
  tab.store(:unsent, "survey", json.encode(survey))

  // The example's ids, and so the grade that was at its board, may mean something in this survey.
  tab.store(:session, "place", none, is_heard: false)
  tab.reload()
  tab
}

pub fn open_sheet(tab: BrowserTab, survey: Survey, sheet: Sheet) {
  tab.type("Open a haul", "Haul {survey.hauls[sheet.haul].number}")
  tab.click(css(".species-picker button", text: survey.species[sheet.species].name))
}

// For the tests that aren't about ear bones.
pub fn without_ear_bones() -> Survey {
  var survey = small_survey()
  _ = survey.save_species(first_sheet.species, Species { ..cubefish(), target: 0 })
  survey
}

// A new survey with the starting species, of which haddock is the first, and haul 1.
pub fn haddock_survey() -> Survey {
  var survey = Survey.with_species("Test cruise", starting_species())
  _ = survey.save_haul(none, Haul { number: 1 })
  survey
}

// The same, with this protocol for haddock.
pub fn protocol_survey(weighing: Weighing, target: Target) -> Survey {
  var survey = haddock_survey()
  id = survey.species.keys()[0]
  _ = survey.save_species(id, Species { ..survey.species[id], weighing, target })
  survey
}

// It's at haddock's board, in a new survey.
pub fn open_board(weighing: Weighing, target: Target = 2) -> BrowserTab {
  open_survey(survey: protocol_survey(weighing, target))
}

pub fn open_baskets() -> BrowserTab {
  tab = open_board(:every_fish, target: 0)
  tab.click("Weigh baskets")
  tab
}

pub fn set_weighing(tab: BrowserTab, choice: Str) {
  for control in ["Protocol", "Edit Haddock"] { tab.click(control) }
  tab.type("Weigh", choice)
  for control in ["Save species", "Haul sheet"] { tab.click(control) }
}

// Types wherever the focus is. A word with a capital names a key, as in "31 Tab 280 Enter".
pub fn type_on(tab: BrowserTab, typed: Str) {
  for word in typed.split(' ') {
    if word[0] is 'A'..='Z' {
      tab.press(word.lower_ascii())
    } else {
      for char in word.chars { tab.press("{char}") }
    }
  }
}

// What a fast typist might send: a digit, some figures with these keys among them, and Enter.
pub fn random_typing(edit rng: Rng, others: [Str]) -> Text {
  var typed = "{rng.below(10)}"
  for _ in 0..rng.below(10) {
    key = pick(edit rng, if rng.chance(0.5) { ["1", "28", ".", ",", "x"] } else { others })
    typed += " {key}"
  }

  "{typed} Enter"
}

pub fn weigh(tab: BrowserTab, grade: Str, kilograms: Str) {
  tab.type("{grade} basket weight (kg)", kilograms)
  tab.press("enter")
}

// Enters a fish as it's done from the keypad.
pub fn measure(tab: BrowserTab, length: Str, weight: Str) {
  measure_length(tab, length)
  tab.type("Weight (g)", weight)
  tab.press("enter")
}

pub fn measure_length(tab: BrowserTab, length: Str) {
  tab.type("Length (cm)", length)
  tab.press("enter")
}

pub fn choose_grade(tab: BrowserTab, grade: Str) {
  tab.click(css(".segmented button", text: grade))
}

// It leaves the dialog open, with this in one of its fields.
pub fn begin_correction(tab: BrowserTab, number: Int, field: Str, typed: Str) {
  tab.click("Correct fish {number}")
  tab.type(field, typed)
}

pub fn correct_fish(tab: BrowserTab, number: Int, field: Str, typed: Str) {
  begin_correction(tab, number, field, typed)
  tab.press("enter")
}

// Returns the title of each question that's open.
pub fn asked(tab: BrowserTab) -> List<Text> { tab.texts(css(".question h2")) }

pub type Asked = heavy_fish | short_pile | ear_bone | weight | heavy_weight | correction

// The sheet has five fish already, and its 30 cm class has its ear bones.
pub fn open_question(kind: Asked) -> BrowserTab {
  var survey = sorted_survey()
  if kind is :short_pile | :weight | :heavy_weight {
    _ = survey.save_species(first_sheet.species, Species { ..cubefish(), weighing: :aged_fish })
  }

  tab = open_survey(survey: survey)
  match kind {
    :heavy_fish => type_on(tab, "30 Tab 2700 Enter")
    :short_pile => type_on(tab, "3x12 Enter")
    :ear_bone => type_on(tab, "25 Tab 160 Enter")
    :weight => type_on(tab, "25 Enter")
    :heavy_weight => type_on(tab, "25 Enter y 600 Enter")
    :correction => correct_fish(tab, 5, "Weight in g", "6000")
  }

  expect asked(tab).size == 1
  tab
}

pub fn last_line(tab: BrowserTab) -> Text { tab.texts(css(".last-fish"))[0] }

pub fn saved_survey(tab: BrowserTab) -> Survey {
  json.decode<Survey>(tab.stored(:unsent, "survey") else panic("nothing is saved"))
}

pub fn lengths(tab: BrowserTab) -> List<Length> {
  saved_survey(tab).log.all.map(it => it.measurement.length)
}

pub fn ear_bones(tab: BrowserTab) -> List<EarBone> {
  saved_survey(tab).log.all.map(it => it.ear_bone)
}

pub fn basket_weights(tab: BrowserTab) -> List<BasketWeight> {
  saved_survey(tab).baskets.map(it => it.weight)
}

// Returns each row of a table, with " | " between its cells.
pub fn rows_of(tab: BrowserTab, table: Str) -> List<Text> {
  cells = tab.texts(css("{table} tbody tr[aria-rowindex] > *"))
  cells.chunks(max(tab.count(css("{table} thead th")), 1)).map(row => row.join(" | "))
}

// Returns the number in an attribute of a drawing, such as 12.5 for "12.5%".
pub fn number_in(tab: BrowserTab, selector: Str, attribute: Str) -> F64 {
  text = tab.attribute(css(selector), attribute) else panic("there's no such attribute")
  text.replace("%", "").to_float() else panic("the attribute isn't a number")
}

// Returns the lines of a CSV file, below its headings.
pub fn download_rows(tab: BrowserTab, report: Str) -> List<Text> {
  for control in ["Files", "Download {report}", "Haul sheet"] { tab.click(control) }
  last_download(tab).lines()[1..].map(line => Text(line))
}

pub fn last_download(tab: BrowserTab) -> Text {
  downloads = tab.downloads()
  downloads[downloads.size - 1].body.utf8_lossy()
}

pub data Listener { heard: List<Chime> = [] }

pub Listener is Speaker {
  fn sound(edit self, chime: Chime) { @heard.push(chime) }
}

pub fn refusals_heard() -> Int { Speaker.heard.count(it => it == :refusal) }

// With this, every tab works on the survey at once, as it does over plain http.
pub data NoLocks {}

pub NoLocks is Locks {
  fn are_offered(self) -> Bool { false }
}
