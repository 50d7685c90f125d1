// Typing the next fish at a question that she hasn't noticed.
import random
import test_tabs { BrowserTab, css }
import ./deck {
  Listener, asked, begin_correction, choose_grade, correct_fish, ear_bones, haddock_survey, measure,
  measure_length, open_board, open_survey, protocol_survey, random_typing, refusals_heard,
  saved_survey, type_on,
}
import ./rules/fixtures { sized }
import ./state/chime { Speaker }

with test_tabs, Speaker = Listener {}

const how_to_go_on =
  "Tab and Enter do nothing until you press Escape or click. Y and N still answer."

test "typing on saves no envelope, until Escape lets her go on" {
  tab = open_board(:every_fish)
  measure(tab, "30", "250")
  type_on(tab, "31 Enter Tab 29 Enter 31 Tab 280 Tab Tab Enter")
  choose_grade(tab, "Large")
  type_on(tab, "31 Tab 280 Enter")
  expect ear_bones(tab) == [:due]
  expect refusals_heard() == 4 and asked(tab) == ["Collect an ear bone"]
  expect tab.is_visible(how_to_go_on)
  type_on(tab, "Escape Tab 1001 Enter")

  measure(tab, "30", "250")
  begin_correction(tab, 2, "Length in cm", "31")
  type_on(tab, "Enter y")
  expect saved_survey(tab).log.all.map(it => it.envelope()) == [1001, 1002]
}

test "typing on doesn't confirm a heavy fish" {
  tab = open_board(:every_fish, target: 0)
  measure(tab, "30", "600")
  type_on(tab, "31 Enter Tab Enter")
  expect asked(tab) == ["600 g is heavy for 30 cm"]
  tab.press("n")
  expect asked(tab).is_empty() and saved_survey(tab).log.all.is_empty()
}

test "typing on doesn't confirm a short pile, and Y does after she has chosen a grade" {
  tab = open_board(:aged_fish, target: 0)
  measure_length(tab, "3*12")
  type_on(tab, "31 Tab Tab Enter")
  expect asked(tab) == ["3 cm is unusually short, for a pile of 12 fish"]
  choose_grade(tab, "Large")
  tab.press("y")
  expect saved_survey(tab).log.all.map(it => (it.grade, it.measurement, it.confirmed))
    == List.filled(12, (:large, sized(3, none), :too_short))
}

type Asked = heavy_fish | short_pile | ear_bone | weight | heavy_weight | correction

fn open_question(kind: Asked) -> BrowserTab {
  tab = open_survey(survey: match kind {
    :heavy_fish | :correction => protocol_survey(:every_fish, 0)
    :ear_bone => haddock_survey()
    :short_pile => protocol_survey(:aged_fish, 0)
    :weight | :heavy_weight => protocol_survey(:aged_fish, 2)
  })

  type_on(tab, match kind {
    :heavy_fish => "30 Tab 600 Enter"
    :short_pile => "3x12 Enter"
    :ear_bone | :correction => "30 Tab 250 Enter"
    :weight => "30 Enter"
    :heavy_weight => "30 Enter y 600 Enter"
  })

  if kind == :correction { correct_fish(tab, 1, "Weight in g", "600") }

  expect asked(tab).size == 1
  tab
}

// What she may do while a question is open, none of which answers it.
type Detour = stay_put | grade | saved_dialog | escaped_dialog | declined_leaving | other_button

fn take_detour(tab: BrowserTab, kind: Asked, detour: Detour) {
  // A correction's dialog keeps her from the rest of the page.
  if kind == :correction {
    return if detour == :other_button { tab.click("Save fish") } else { tab.press("escape") }
  }

  match detour {
    :stay_put => tab.press("escape")
    :grade => choose_grade(tab, "Large")
    :saved_dialog => for control in ["Details", "Save haul"] { tab.click(control) }
    :escaped_dialog => {
      tab.click("Details")
      tab.press("escape")
    }
    :declined_leaving => {
      tab.click("New haul")
      tab.click(if kind is :ear_bone | :weight { "Cancel" } else { "Stay" })
    }
    :other_button => tab.click("Measure fish")
  }
}

test "no keys that begin with a digit answer any question, whatever she has just done" {
  set_time_limit(3m)
  kind = each(Asked.all)
  var rng = random.new(Int(kind))
  tab = open_question(kind)
  (survey, question) = (saved_survey(tab), asked(tab))
  for detour in Detour.all {
    for is_first in [true, false] {
      if not is_first { take_detour(tab, kind, detour) }
      typed = random_typing(edit rng, ["Tab", "Tab Tab", "Shift+Tab", "Enter", "Space"])
      heard = refusals_heard()
      type_on(tab, typed)
      expect saved_survey(tab) == survey and asked(tab) == question
      expect refusals_heard() - heard == typed.split(' ').list().count(key => key == "Enter")
      expect tab.is_visible(how_to_go_on)
    }
  }

  tab.press("n")
  expect asked(tab) != question
}

test "after a grade or a dialog, the question takes Y, N and Tab as it did before" {
  set_time_limit(3m)
  kind = each(Asked.heavy_fish, :ear_bone, :weight)
  detour = each(Detour.grade, :saved_dialog, :escaped_dialog, :declined_leaving)
  tab = open_question(kind)
  type_on(tab, "31")
  take_detour(tab, kind, detour)
  expect tab.is_focused(css(".question")) and not tab.is_visible(how_to_go_on)
  tab.press("tab")
  expect tab.count(css(".question :focus")) == 1
  before = tab.screen()
  tab.press("y")
  expect tab.screen() != before and refusals_heard() == 0
}

test "a click on the board's disabled field counts as a click" {
  tab = open_question(:ear_bone)
  type_on(tab, "31")
  field = tab.bounding_box("Length (cm)")
  form = tab.bounding_box(css("form.entry"))
  tab.point_at(css("form.entry"), field.x - form.x + 20.0, field.y - form.y + 20.0)
  tab.pointer_down()
  tab.pointer_up()
  expect not tab.is_visible(how_to_go_on)
}
