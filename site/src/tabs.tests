import json
import random
import test_tabs { BrowserTab, becomes_true, css, open_blank_tab, open_tab, wait }
import ./deck { Listener, measure, open_board, open_survey, rows_of, saved_survey }
import ./rules/fixtures { sorted_survey }
import ./state/chime { Speaker }

with test_tabs, Speaker = Listener {}

test "a second tab can work only once the first has closed, and then has all its fish" {
  first = open_board(:every_fish)
  measure(first, "30", "250")
  first.press("y")

  second = open_tab("/")
  expect second.count(css("form")) == 0 and second.texts(css("a, button")) == ["Work here"]
  expect second.texts(css("h1")) == ["The survey is open in another tab"]
  second.click("Work here")
  expect second.has_text(css("[role=alert]"), "Close the other tab")

  first.reload()
  measure(first, "35", "400")
  first.press("y")
  first.close()
  second.click("Work here")
  expect rows_of(second, ".fish-table")
    == ["2 | Unsorted | 35.0 | 400.0 | 2 |  | ", "1 | Unsorted | 30.0 | 250.0 | 1 |  | "]
  measure(second, "40", "610")
  expect second.value("Envelope") == "3"
}

test "a tab whose save has failed keeps the survey, so no other gives out its envelope again" {
  first = open_board(:every_fish)
  first.set_storage_full(true)
  measure(first, "30", "250")
  first.press("y")
  first.set_storage_full(false)

  second = open_tab("/")
  expect not second.is_visible("Record fish")
  second.click("Work here")
  expect not second.is_visible("Record fish") and first.is_visible("Record fish")
}

type Step = open | close | reload | work_here | record

// Which tab should be working, among those that are on the page.
data Tabs { all: List<BrowserTab>, working: BrowserTab?, fish: Int = 0 }

fn Tabs.take_step(edit self, step: Step, tab: BrowserTab) {
  match step {
    :open => @arrive(open_tab("/"))
    :close => {
      tab.close()
      @all.retain(other => other != tab)
      if @working == tab { @working = none }
    }
    :reload => {
      tab.reload()
      @working = @working else tab
    }
    :work_here => if @working != tab {
      tab.click("Work here")
      @working = @working else tab
    }
    :record => if @working is some(working) {
      // Each is in a class of its own, and so needs an envelope.
      length = 20 + @fish
      measure(working, "{length}", "{length.pow(3) / 100}")
      working.press("y")
      @fish += 1
    }
  }
}

fn Tabs.arrive(edit self, tab: BrowserTab) {
  @all.push(tab)
  @working = @working else tab
}

test "however tabs come and go, just one works, and it has every fish in its own envelope" {
  set_time_limit(2m)
  var rng = random.new(each(0..4))
  first = open_board(:every_fish)
  var tabs = Tabs { all: [first], working: first }
  for _ in 0..5 {
    for step in rng.sample(Step.all, Step.all.size) {
      while tabs.all.size < 2 { tabs.arrive(open_tab("/")) }
      tab = rng.choice(tabs.all) else panic("there are two tabs")
      tabs.take_step(step, tab)
      wait(5s)

      for open in tabs.all {
        expect open.is_visible("Record fish") == (open == tabs.working)
        expect (open.texts(css("a, button, input, select")) == ["Work here"])
          == (open != tabs.working)
      }

      working = tabs.working else continue
      expect rows_of(working, ".fish-table").size == tabs.fish
      expect saved_survey(working).log.all.map(it => it.envelope() else 0)
        == List.filled_by(tabs.fish, at => at + 1)
    }
  }
}

test "a tab that takes over starts at the latest haul" {
  first = open_survey()
  second = open_tab("/")
  for control in ["New haul", "Save haul"] { first.click(control) }
  first.close()
  second.click("Work here")
  expect second.texts(css("h1")) == ["Haul 2"]
}

test "a tab that takes over has even the saves that it didn't hear of" {
  first = open_survey()
  second = open_tab("/")
  first.close()
  second.store(:unsent, "survey", json.encode(sorted_survey()), is_heard: false)
  second.click("Work here")
  expect rows_of(second, ".fish-table").size == 5
}

test "a copy of the working tab, which has its session, still has to wait its turn" {
  (first, second) = (open_survey(), open_blank_tab())
  second.store(:session, "was_working", "true")
  second.visit("/")
  expect becomes_true(2s, () => second.is_visible("Work here")) and first.is_visible("Record fish")
}
