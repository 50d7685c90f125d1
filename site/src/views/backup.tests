import json
import test_tabs { BrowserTab, css, open_tab, wait }
import ../deck {
  NoLocks, begin_correction, choose_grade, last_download, measure, open_survey, saved_survey, weigh,
  without_ear_bones,
}
import ../rules/fixtures { mixed_survey, sorted_survey }
import ../rules/survey { Survey }
import ../state/turn { Locks }

with test_tabs

fn open_backup(tab: BrowserTab, text: Str) {
  tab.click("Files")
  tab.add_file("backup.json", "application/json", text.bytes)
  tab.type(css("input[type=file]"), "backup.json")
}

test "a backup brings the whole survey to another browser, once that's agreed to" {
  tab = open_survey(survey: mixed_survey())
  tab.click("Files")
  tab.click("Download a backup")

  other = open_tab("/", browser: "laptop")
  open_backup(other, last_download(tab))
  expect other.has_text(css("dialog"), "opens “Test cruise”, with its 2 hauls and 7 fish.")
  other.click("Cancel")
  expect other.value("Name") == "Example survey"
  open_backup(other, last_download(tab))
  other.click("Erase and open")
  expect saved_survey(other) == mixed_survey()
}

test "a backup that's cut short or breaks a rule isn't opened" {
  sound = json.encode(mixed_survey())
  damaged = each(
    Text(sound.first_bytes(200)),
    sound.replace(`"collected":12`, `"collected":11`),
    sound.replace(`"haul":2`, `"haul":99`),
    // Two baskets share an id, or one has the id that the next will be given.
    sound.replace(`"id":4`, `"id":3`),
    sound.replace(`"id":10`, `"id":11`),
    // Two hauls share a number, or two species a name.
    sound.replace(`"number":2`, `"number":1`),
    sound.replace(`"Dab"`, `"Cubefish"`),
    // It's some other program's file, or has lost its fish.
    Text(`{"name":"my-app","version":"1.0.0"}`),
    sound.replace(`"log"`, `"lug"`),
  )
  expect damaged != sound

  tab = open_survey()
  open_backup(tab, damaged)
  expect tab.has_text(css(".toast"), "Nothing was changed.")
  expect saved_survey(tab).log.all.is_empty()
}

test "a backup is opened if it has all its parts, even empty ones, and not if any is missing" {
  sound = json.encode(each(Survey("Empty"), mixed_survey()))
  tab = open_survey()
  for part in json.parse(sound).root().entries() {
    open_backup(tab, sound.replace(`"` + part.name + `":`, `"other":`))
    expect tab.count(css("dialog")) == 0 and tab.has_text(css(".toast"), "Nothing was changed.")
    wait(1m)
  }

  open_backup(tab, sound)
  tab.click("Erase and open")
  expect json.encode(saved_survey(tab)) == sound
}

test "Undo doesn't put a basket into a survey that has replaced its own, in any tab"
    with Locks = NoLocks {} {
  tab = open_survey(survey: sorted_survey())
  replacing = if each(true, false) { tab } else { open_tab("/") }
  tab.click("Weigh baskets")
  tab.click("Remove small basket 1")
  open_backup(replacing, json.encode(sorted_survey()))
  replacing.click("Erase and open")
  tab.click("Undo")
  expect saved_survey(tab) == sorted_survey()
}

test "a correction that was begun before another tab opened a backup isn't made to the backup"
    with Locks = NoLocks {} {
  (tab, other) = (open_survey(survey: sorted_survey()), open_tab("/"))
  begin_correction(tab, 2, "Envelope number", "77")
  open_backup(other, json.encode(sorted_survey()))
  other.click("Erase and open")
  tab.press("enter")
  expect saved_survey(tab) == sorted_survey()
}

type Begun = choices | fish | query | envelope | correction | basket | haul | new_haul | species

fn begin(tab: BrowserTab, begun: Begun) {
  match begun {
    :choices => {
      tab.type("Open a haul", "Haul 1")
      choose_grade(tab, "Small")
      tab.click("Dab")
    }
    :fish => tab.type("Length (cm)", "30")
    :query => measure(tab, "30", "2700")
    :envelope => {
      tab.type("Open a haul", "Haul 1")
      tab.click("Dab")
      tab.type("Envelope", "77")
    }
    :correction => {
      tab.click("Envelopes")
      tab.click("Correct fish 1")
    }
    :basket => {
      tab.click("Weigh baskets")
      tab.type("Small basket weight (kg)", "4")
    }
    :haul => tab.click("Details")
    :new_haul => tab.click("New haul")
    :species => {
      tab.click("Protocol")
      tab.click("Edit Dab")
    }
  }
}

// The two surveys have the same ids, as any two may.
test "whatever a tab had begun or chosen, it shows just what a new tab does once the survey is replaced"
    with Locks = NoLocks {} {
  (tab, other) = (open_survey(survey: mixed_survey()), open_tab("/"))
  tab.click("Chime at each question")
  begin(tab, each(Begun.all))
  open_backup(other, json.encode(mixed_survey()))
  other.click("Erase and open")

  fresh = open_tab(tab.address())
  expect tab.screen() == fresh.screen()
  for open in [tab, fresh] {
    open.click("Haul sheet")
    open.type("Open a haul", "Haul 1")
  }

  expect tab.screen() == fresh.screen()
}

test "a survey can be renamed, but not to nothing" {
  tab = open_survey()
  for name in ["Autumn", " "] { rename(tab, name) }
  expect saved_survey(tab).name == "Autumn"
}

test "fish that the browser has no room for are still in a backup" {
  tab = open_survey(survey: without_ear_bones())
  tab.set_storage_full(true)
  measure(tab, "30", "270")
  measure(tab, "20", "80")
  tab.click("Download a backup")
  expect json.decode<Survey>(last_download(tab)).log.all.size == 2

  tab.set_storage_full(false)
  measure(tab, "10", "10")
  expect saved_survey(tab).log.all.size == 3 and not tab.is_visible("Download a backup")
}

test "the browser asks before a reload loses a fish that it had no room for" {
  tab = open_survey(survey: without_ear_bones())
  tab.set_storage_full(true)
  measure(tab, "30", "270")
  tab.reload()
  expect tab.browser_messages() == ["Leave site?"]
}

type Entry = fish | basket | haul | name

test "leaving is asked about just while any kind of entry is unsaved, and moving about never is" {
  (entry, is_full, is_saved_later) = (each(Entry.all), each(true, false), each(false, true))
  tab = open_survey(survey: without_ear_bones())
  tab.set_storage_full(is_full)
  match entry {
    :fish => measure(tab, "30", "270")
    :basket => {
      tab.click("Weigh baskets")
      weigh(tab, "Small", "4")
    }
    :haul => for control in ["New haul", "Save haul"] { tab.click(control) }
    :name => rename(tab, "A longer name")
  }

  tab.click("Envelopes")
  tab.set_storage_full(false)
  if is_saved_later { rename(tab, "Autumn") }
  tab.reload()
  expect tab.browser_messages().size == if is_full and not is_saved_later { 1 } else { 0 }
}

fn rename(tab: BrowserTab, name: Str) {
  tab.click("Files")
  tab.type("Name", name)
  tab.press("enter")
}

test "a saved survey that can't be read is offered as a file, and nothing can be entered over it" {
  tab = open_survey()
  tab.store(:unsent, "survey", "scrambled")
  tab.reload()
  expect not tab.is_visible("Record fish")
  tab.click("Download it")
  expect last_download(tab) == "scrambled"
  tab.click("Start again")
  tab.click("Cancel")
  expect tab.stored(:unsent, "survey") == "scrambled"
  tab.click("Start again")
  tab.click("Erase it")
  expect tab.is_visible("No hauls yet")
}
