import test_tabs { css, open_blank_tab, open_tab }
import ../deck {
  Listener, NoLocks, correct_fish, lengths, measure, measure_length, open_board, saved_survey,
  set_weighing, type_on,
}
import ../rules/fixtures { sized }
import ../state/chime { Speaker }
import ../state/turn { Locks }

with test_tabs, Speaker = Listener {}

const length_accepts = "A length is from 0.1 to 999.9 cm with one decimal at most."

test "a bad count or length chimes, says what the field accepts, and records nothing" {
  tab = open_board(:aged_fish, target: 0)
  for earlier, typed in ["30*0", "30*31", "30*2.5", "30*-2", "30*", "*4", "30*2*2", "30.55*2"] {
    measure_length(tab, typed)
    expect Speaker.heard == List.filled(earlier + 1, :refusal) and lengths(tab).is_empty()
    expect tab.value("Length (cm)") == typed
    expect tab.texts(css(".field-error"))
      == ["{length_accepts} A count is a whole number from 1 to 30, as in 24.5×12."]
  }

  measure_length(tab, "30*30")
  expect lengths(tab) == List.filled(30, 30) and tab.count(css(".field-error")) == 0
}

test "a count is refused where every fish is weighed, and in a correction" {
  tab = open_board(:aged_fish, target: 0)
  expect tab.is_visible("×")
  tab.click("Cod")
  expect not tab.is_visible("×")
  tab.type("Weight (g)", each("", "260"))
  measure_length(tab, each("30*4", "30*1"))
  expect Speaker.heard == [:refusal] and lengths(tab).is_empty()
  expect tab.texts(css(".field-error"))
    == ["{length_accepts} A count needs \"only aged fish\", under Protocol."]

  tab.click("Haddock")
  measure_length(tab, "30")
  correct_fish(tab, 1, "Length in cm", "30*4")
  expect Speaker.heard == [:refusal, :refusal] and lengths(tab) == [30]
  expect tab.texts(css("dialog .field-error")) == [length_accepts]
}

test "a length reads before a sign just as it does alone, in each language" {
  set_time_limit(2m)
  open_board(:aged_fish, target: 0).close()
  tab = open_blank_tab()
  tab.set_language(each("en", "de", "ar-EG"))
  tab.visit("/")
  for typed in ["24.5", "24,5", "24.50", "24,500", "24.", "24,", "024", "2 4", "٢٤٫٥", "２４．５"] {
    before = lengths(tab).size
    measure_length(tab, typed)
    alone = lengths(tab)[before..]
    measure_length(tab, "{typed}*2")
    expect lengths(tab)[before..] == alone + alone + alone
  }

  expect lengths(tab)[..3] == [24.5, 24.5, 24.5]
}

test "on a phone, the × button types the sign and leaves the cursor in the field" {
  open_board(:aged_fish, target: 0).close()
  tab = open_blank_tab()
  tab.add_touch_screen()
  tab.visit("/")
  tab.resize(each(320, 390), 800)
  tab.type("Length (cm)", "24")
  tab.tap("×")
  expect tab.value("Length (cm)") == "24×" and tab.is_focused("Length (cm)")
  expect not tab.overflows_horizontally(css("html"))
  tab.press("3")
  tab.tap("Record fish")
  expect lengths(tab) == [24, 24, 24] and Speaker.heard.is_empty()
}

test "the × button types at the cursor, and ends a query or a refusal as a key does" {
  tab = open_board(:aged_fish, target: 0)
  measure_length(tab, "3")
  tab.click("×")
  expect tab.count(css(".question")) == 0 and tab.is_focused("Length (cm)")
  tab.press("enter")
  expect Speaker.heard == [:query, :refusal] and tab.count(css(".field-error")) == 1
  tab.click("×")
  expect tab.value("Length (cm)") == "3×" and tab.count(css(".field-error")) == 1
  tab.press("end")
  tab.click("×")
  expect tab.value("Length (cm)") == "3××" and tab.count(css(".field-error")) == 0

  tab.type("Length (cm)", "242")
  tab.press("left")
  tab.point_at("×", 20.0, 20.0)
  tab.pointer_down()
  expect tab.is_focused("Length (cm)")
  tab.pointer_up()
  tab.press("enter")
  expect lengths(tab) == [24, 24]
}

test "Tab and Enter after a length still record it" {
  tab = open_board(:aged_fish, target: 0)
  tab.focus("Length (cm)")
  type_on(tab, "30 Tab Enter")
  expect lengths(tab) == [30]
}

test "a weight isn't recorded from a field that another tab has taken away"
    with Locks = NoLocks {} {
  tab = open_board(:every_fish)
  measure(tab, "30", each("400", "25o"))
  set_weighing(open_tab("/"), "only aged fish")
  expect tab.count(css(".question")) == 0
  measure_length(tab, "35")
  expect saved_survey(tab).log.all.map(it => it.measurement) == [sized(35, none)]
}

test "a queried pile isn't recorded once another tab has every fish weighed"
    with Locks = NoLocks {} {
  tab = open_board(:aged_fish, target: 0)
  measure_length(tab, "3*12")
  set_weighing(open_tab("/"), "every fish")
  expect tab.count(css(".question")) == 0
  tab.click("Record fish")
  expect Speaker.heard == [:query, :refusal] and lengths(tab).is_empty()
}
