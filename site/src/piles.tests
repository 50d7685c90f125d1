// Entering haddock by the pile, under "only aged fish", with no ear bones wanted.
import test_tabs { css, open_blank_tab, open_tab }
import ./deck {
  Listener, NoLocks, asked, choose_grade, correct_fish, download_rows, last_line, lengths,
  measure_length, open_board, rows_of, saved_survey, set_weighing, type_on, weigh,
}
import ./rules/fixtures { sized }
import ./rules/units { Length }
import ./state/chime { Speaker }
import ./state/turn { Locks }

with test_tabs, Speaker = Listener {}

const length_accepts = "A length is from 0.1 to 999.9 cm with one decimal at most."

test "a count records that many fish in a row, each with its own row in the record and the file" {
  tab = open_board(:aged_fish, target: 0)
  measure_length(tab, "30*4")
  expect last_line(tab) == "Last recorded: 4 fish of 30 cm, numbered 1 to 4. No ear bone is needed."
  expect tab.value("Length (cm)") == "" and tab.is_focused("Length (cm)")
  type_on(tab, "31x2 Enter 30.5 Enter")
  expect last_line(tab) == "Last recorded: fish 7, 30.5 cm, not weighed. No ear bone is needed."
  measure_length(tab, "32 X 1")
  expect last_line(tab) == "Last recorded: 1 fish of 32 cm, numbered 8. No ear bone is needed."
  expect Speaker.heard.is_empty()

  var rows = List<Text>(), lines = List<Text>()
  for at, length in ["30.0", "30.0", "30.0", "30.0", "31.0", "31.0", "30.5", "32.0"] {
    rows.insert(0, "{at + 1} | Unsorted | {length} | – |  |  | ")
    lines.push("1,Haddock,unsorted,{at + 1},{length},,,no,")
  }

  expect rows_of(tab, ".fish-table") == rows
  tab.reload()
  expect rows_of(tab, ".fish-table") == rows and download_rows(tab, "fish") == lines
}

test "a pile is scaled in the grade at the board, and each of its fish is put right by itself" {
  tab = open_board(:aged_fish, target: 0)
  tab.click("Weigh baskets")
  for (grade, kilograms) in [("Small", "1"), ("Small", "9"), ("Large", "1.2")] {
    weigh(tab, grade, kilograms)
  }

  tab.click("Measure fish")
  measure_length(tab, "30*4")
  expect tab.is_visible(
    "4 small fish measured: about 1.014 kg of the 1 kg sampled, with 4 unweighed"
  )
  choose_grade(tab, "Large")
  measure_length(tab, "40*2")
  tab.click("Scale up")
  expect rows_of(tab, ".class-table")
    == ["30.0–30.9 | 4 | 40.0 | – | 40.0", "40.0–40.9 | 2 | – | 2.0 | 2.0"]
  expect tab.texts(css(".stats dd"))[0] == "42"

  for control in ["Measure fish", "Strike out fish 2"] { tab.click(control) }
  correct_fish(tab, 3, "Length in cm", "31")
  expect lengths(tab) == [30, 30, 31, 30, 40, 40]
  tab.click("Scale up")
  expect rows_of(tab, ".class-table") == [
    "30.0–30.9 | 2 | 20.0 | – | 20.0",
    "31.0–31.9 | 1 | 10.0 | – | 10.0",
    "40.0–40.9 | 2 | – | 2.0 | 2.0",
  ]
  expect tab.texts(css(".stats dd"))[0] == "32"
}

test "the line under the board drops a count that's no longer true" {
  tab = open_board(:aged_fish, target: 0)
  measure_length(tab, "30*4")
  if each(true, false) {
    tab.click("Strike out fish 1")
  } else {
    correct_fish(tab, 2, "Length in cm", "31")
  }

  expect last_line(tab) == "Last recorded: fish 4, 30 cm, not weighed. No ear bone is needed."
}

test "a bad count or length chimes, says what the field accepts, and records nothing" {
  tab = open_board(:aged_fish, target: 0)
  for earlier, typed in ["30*0", "30*31", "30*2.5", "30*-2", "30*", "*4", "30*2*2", "30.55*2"] {
    measure_length(tab, typed)
    expect Speaker.heard == List.filled(earlier + 1, :refusal) and lengths(tab).is_empty()
    expect tab.value("Length (cm)") == typed
    expect tab.texts(css(".field-error"))
      == ["{length_accepts} A count is a whole number from 1 to 30, as in 24.5×12."]
  }

  measure_length(tab, "30*30")
  expect lengths(tab) == List.filled(30, 30) and tab.count(css(".field-error")) == 0
}

test "an odd length is queried once for its pile, which is recorded whole or not at all" {
  tab = open_board(:aged_fish, target: 0)
  measure_length(tab, "3*12")
  expect asked(tab) == ["3 cm is unusually short, for a pile of 12 fish"]
  tab.press("n")
  measure_length(tab, "95*2")
  tab.click("Cod")
  expect tab.is_visible("The 2 fish of 95 cm haven't been recorded, and won't be if you leave.")
  for control in ["Leave", "Haddock"] { tab.click(control) }
  expect lengths(tab).is_empty()

  measure_length(tab, "4.9*3")
  tab.press("y")
  expect Speaker.heard == [:query, :query, :query]
  expect saved_survey(tab).log.all.map(it => (it.measurement, it.confirmed))
    == List.filled(3, (sized(4.9, none), :too_short))
  expect last_line(tab)
    == "Last recorded: 3 fish of 4.9 cm, numbered 1 to 3, confirmed short. No ear bone is needed."
}

test "a count is refused where every fish is weighed, and in a correction" {
  tab = open_board(:aged_fish, target: 0)
  expect tab.is_visible("×")
  tab.click("Cod")
  expect not tab.is_visible("×")
  tab.type("Weight (g)", each("", "260"))
  measure_length(tab, each("30*4", "30*1"))
  expect Speaker.heard == [:refusal] and lengths(tab).is_empty()
  expect tab.texts(css(".field-error"))
    == ["{length_accepts} A count needs \"only aged fish\", under Protocol."]

  tab.click("Haddock")
  measure_length(tab, "30")
  correct_fish(tab, 1, "Length in cm", "30*4")
  expect Speaker.heard == [:refusal, :refusal] and lengths(tab) == [30]
  expect tab.texts(css("dialog .field-error")) == [length_accepts]
}

test "a queried pile isn't recorded once another tab has every fish weighed"
    with Locks = NoLocks {} {
  tab = open_board(:aged_fish, target: 0)
  measure_length(tab, "3*12")
  set_weighing(open_tab("/"), "every fish")
  expect tab.count(css(".question")) == 0
  tab.click("Record fish")
  expect Speaker.heard == [:query, :refusal] and lengths(tab).is_empty()
}

test "a length reads before a sign just as it does alone, in each language" {
  set_time_limit(2m)
  open_board(:aged_fish, target: 0).close()
  tab = open_blank_tab()
  tab.set_language(each("en", "de", "ar-EG"))
  tab.visit("/")
  for typed in ["24.5", "24,5", "24.50", "24,500", "24.", "24,", "024", "2 4", "٢٤٫٥", "２４．５"] {
    before = lengths(tab).size
    measure_length(tab, typed)
    alone = lengths(tab)[before..]
    measure_length(tab, "{typed}*2")
    expect lengths(tab)[before..] == alone + alone + alone
  }

  expect lengths(tab)[..3] == [24.5, 24.5, 24.5]
}

test "on a phone, the × button types the sign and leaves the cursor in the field" {
  open_board(:aged_fish, target: 0).close()
  tab = open_blank_tab()
  tab.add_touch_screen()
  tab.visit("/")
  tab.resize(each(320, 390), 800)
  tab.type("Length (cm)", "24")
  tab.tap("×")
  expect tab.value("Length (cm)") == "24×" and tab.is_focused("Length (cm)")
  expect not tab.overflows_horizontally(css("html"))
  tab.press("3")
  tab.tap("Record fish")
  expect lengths(tab) == [24, 24, 24] and Speaker.heard.is_empty()
}

test "the × button types at the cursor, and ends a query or a refusal as a key does" {
  tab = open_board(:aged_fish, target: 0)
  measure_length(tab, "3")
  tab.click("×")
  expect tab.count(css(".question")) == 0 and tab.is_focused("Length (cm)")
  tab.press("enter")
  expect Speaker.heard == [:query, :refusal] and tab.count(css(".field-error")) == 1
  tab.click("×")
  expect tab.value("Length (cm)") == "3×" and tab.count(css(".field-error")) == 1
  tab.press("end")
  tab.click("×")
  expect tab.value("Length (cm)") == "3××" and tab.count(css(".field-error")) == 0

  tab.type("Length (cm)", "242")
  tab.press("left")
  tab.point_at("×", 20.0, 20.0)
  tab.pointer_down()
  expect tab.is_focused("Length (cm)")
  tab.pointer_up()
  tab.press("enter")
  expect lengths(tab) == [24, 24]
}

test "Tab and Enter after a length still record it" {
  tab = open_board(:aged_fish, target: 0)
  tab.focus("Length (cm)")
  type_on(tab, "30 Tab Enter")
  expect lengths(tab) == [30]
}
