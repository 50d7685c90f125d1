// Typing the next fish at a question that she hasn't noticed.
import random
import test_tabs { BrowserTab, css }
import ../deck {
  Asked, Listener, asked, basket_weights, begin_correction, choose_grade, ear_bones, measure,
  measure_length, open_baskets, open_board, open_question, open_survey, random_typing,
  refusals_heard, saved_survey, type_on, weigh,
}
import ../rules/fixtures { sized }
import ../state/chime { Speaker }
import ../views/weight_request { asks_for_weight, open_weight_request }

with test_tabs, Speaker = Listener {}

const how_to_go_on =
  "Tab and Enter do nothing until you press Escape or click. Y and N still answer."

test "typing on saves no envelope, until Escape lets her go on" {
  tab = open_board(:every_fish)
  measure(tab, "30", "250")
  type_on(tab, "31 Enter Tab 29 Enter 31 Tab 280 Tab Tab Enter")
  choose_grade(tab, "Large")
  type_on(tab, "31 Tab 280 Enter")
  expect ear_bones(tab) == [:due]
  expect refusals_heard() == 4 and asked(tab) == ["Collect an ear bone"]
  expect tab.is_visible(how_to_go_on)
  type_on(tab, "Escape Tab 1001 Enter")

  measure(tab, "30", "250")
  begin_correction(tab, 2, "Length in cm", "31")
  type_on(tab, "Enter y")
  expect saved_survey(tab).log.all.map(it => it.envelope()) == [1001, 1002]
}

test "typing on doesn't confirm a heavy fish" {
  tab = open_board(:every_fish, target: 0)
  measure(tab, "30", "600")
  type_on(tab, "31 Enter Tab Enter")
  expect asked(tab) == ["600 g is heavy for 30 cm"]
  tab.press("n")
  expect asked(tab).is_empty() and saved_survey(tab).log.all.is_empty()
}

test "typing on doesn't confirm a short pile, and Y does after she has chosen a grade" {
  tab = open_board(:aged_fish, target: 0)
  measure_length(tab, "3*12")
  type_on(tab, "31 Tab Tab Enter")
  expect asked(tab) == ["3 cm is unusually short, for a pile of 12 fish"]
  choose_grade(tab, "Large")
  tab.press("y")
  expect saved_survey(tab).log.all.map(it => (it.grade, it.measurement, it.confirmed))
    == List.filled(12, (:large, sized(3, none), :too_short))
}

// What she may do while a question is open, none of which answers it.
type Detour = stay_put | grade | saved_dialog | escaped_dialog | declined_leaving | other_button

fn take_detour(tab: BrowserTab, kind: Asked, detour: Detour) {
  // A correction's dialog keeps her from the rest of the page.
  if kind == :correction {
    return if detour == :other_button { tab.click("Save fish") } else { tab.press("escape") }
  }

  match detour {
    :stay_put => tab.press("escape")
    :grade => choose_grade(tab, "Small")
    :saved_dialog => for control in ["Details", "Save haul"] { tab.click(control) }
    :escaped_dialog => {
      tab.click("Details")
      tab.press("escape")
    }
    :declined_leaving => {
      tab.click("New haul")
      tab.click(if kind is :ear_bone | :weight { "Cancel" } else { "Stay" })
    }
    :other_button => tab.click("Measure fish")
  }
}

test "no keys that begin with a digit answer any question, whatever she has just done" {
  set_time_limit(3m)
  kind = each(Asked.all)
  var rng = random.new(Int(kind))
  tab = open_question(kind)
  (survey, question) = (saved_survey(tab), asked(tab))
  for detour in Detour.all {
    for is_first in [true, false] {
      if not is_first { take_detour(tab, kind, detour) }
      typed = random_typing(edit rng, ["Tab", "Tab Tab", "Shift+Tab", "Enter", "Space"])
      heard = refusals_heard()
      type_on(tab, typed)
      expect saved_survey(tab) == survey and asked(tab) == question
      expect refusals_heard() - heard == typed.split(' ').list().count(key => key == "Enter")
      expect tab.is_visible(how_to_go_on)
    }
  }

  tab.press("n")
  expect asked(tab) != question
}

test "after a grade or a dialog, the question takes Y, N and Tab as it did before" {
  set_time_limit(3m)
  kind = each(Asked.heavy_fish, :ear_bone, :weight)
  detour = each(Detour.grade, :saved_dialog, :escaped_dialog, :declined_leaving)
  tab = open_question(kind)
  type_on(tab, "31")
  take_detour(tab, kind, detour)
  expect tab.is_focused(css(".question")) and not tab.is_visible(how_to_go_on)
  tab.press("tab")
  expect tab.count(css(".question :focus")) == 1
  before = tab.screen()
  tab.press("y")
  expect tab.screen() != before and refusals_heard() == 0
}

test "a click on the board's disabled field counts as a click" {
  tab = open_question(:ear_bone)
  type_on(tab, "31")
  field = tab.bounding_box("Length (cm)")
  form = tab.bounding_box(css("form.entry"))
  tab.point_at(css("form.entry"), field.x - form.x + 20.0, field.y - form.y + 20.0)
  tab.pointer_down()
  tab.pointer_up()
  expect not tab.is_visible(how_to_go_on)
}

test "the next fish, typed with Tab between its figures, doesn't confirm a query" {
  tab = open_survey()
  measure(tab, "30", "2700")

  // Asking about the layout moves the test to Chromium, so that its keys are real ones.
  expect tab.bounding_box(css(".question")).height > 0.0
  type_on(tab, "31 Tab 280 Enter")
  expect saved_survey(tab).log.all.is_empty()
  expect asked(tab) == ["2,700 g is heavy for 30 cm"]
}

test "no way of typing on at the board answers any question, and Y still does afterward" {
  tab = open_question(each(Asked.heavy_fish, :ear_bone, :correction))
  (survey, question) = (saved_survey(tab), asked(tab))
  for length in ["9", "31.5", "31,5", "311 Backspace"] {
    for between in ["Enter", "Tab"] {
      for ending in ["Enter", "Tab Enter", "Enter Enter"] {
        type_on(tab, "{length} {between} 280 {ending}")
        expect saved_survey(tab) == survey and asked(tab) == question
      }
    }
  }

  tab.press("y")
  expect saved_survey(tab) != survey
}

test "a figure that's typed after a stray Tab doesn't press the button that it reached" {
  tab = open_question(each(Asked.heavy_fish, :correction))
  survey = saved_survey(tab)
  type_on(tab, "31 Enter Tab 29 Enter Enter")
  expect saved_survey(tab) == survey and tab.is_focused(css(".question"))
}

test "someone who has seen a question can still reach its controls with Tab" {
  tab = open_question(:ear_bone)
  type_on(tab, each("Tab", "31 Enter Escape Tab", "31 Tab Escape Tab"))
  expect tab.is_focused("Envelope")
  type_on(tab, "7 Tab")
  expect tab.is_focused("It's in the envelope")
}

test "no way of typing the next lengths answers the question or opens its field" {
  tab = open_weight_request()
  survey = saved_survey(tab)
  for length in ["9", "31.5", "311 Backspace"] {
    for ending in ["Enter", "Enter Enter", "Tab", "Tab Enter", "Enter Tab"] {
      type_on(tab, "{length} {ending} 29 Enter")
      expect asks_for_weight(tab) and saved_survey(tab) == survey
    }
  }
}

test "typing the next pile answers no question" {
  tab = open_board(:aged_fish)
  measure_length(tab, each("30*5", "3*5"))
  (survey, before) = (saved_survey(tab), tab.screen())
  for keys in ["31*4", "31x4", "31 Space Shift+X Space 4", "31*"] {
    for ending in ["Enter", "Enter Tab", "Tab Enter"] {
      type_on(tab, "{keys} {ending} 29 Space * Space 2 Enter Escape")
      expect saved_survey(tab) == survey and tab.screen() == before
    }
  }
}

test "typing on doesn't answer, and Y adds the basket as typed, as its grade's sample" {
  var rng = random.new(0)
  tab = open_baskets()
  weigh(tab, "Large", "2485.125")
  for control in ["Add large basket", "Weigh baskets", "Large basket weight (kg)"] {
    tab.click(control)
    if control.ends_with("(kg)") { tab.press("enter") }
    type_on(tab, random_typing(edit rng, ["Tab", "Tab Tab", "Shift+Tab", "Enter", "Space"]))
    expect basket_weights(tab).is_empty() and asked(tab).size == 1
  }

  for control in ["Details", "Save haul"] { tab.click(control) }
  type_on(tab, "y 20 Enter")
  expect saved_survey(tab).baskets.map(it => (it.grade, it.weight, it.is_sample))
    == [(:large, 2485.125, true), (:large, 20, false)]
}

test "a digit goes to the question if one is open, and presses nothing" {
  tab = open_board(:every_fish)
  measure(tab, "30", "250")
  if each(true, false) {
    tab.press("y")
    measure(tab, "30", "600")
  }

  (survey, question) = (saved_survey(tab), asked(tab))
  tab.focus("Correct fish 1")
  type_on(tab, "31 Tab 280 Enter")
  expect saved_survey(tab) == survey and asked(tab) == question
  expect tab.is_focused(css(".question"))
}
