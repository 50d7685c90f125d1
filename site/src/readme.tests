// README.md's example, step for step. Change the two together.
import test_tabs { css, open_tab }
import ./deck { Listener, asked, choose_grade, ear_bones, last_line, rows_of, type_on }
import ./state/chime { Speaker }

with test_tabs, Speaker = Listener {}

test "README.md's example gives every figure that it says" {
  tab = open_tab("/")
  tab.click("Start your own survey")
  tab.type("Survey name", "Practice")
  for control in ["Erase and start", "New haul"] { tab.click(control) }
  tab.type("Tow (minutes)", "30")
  tab.click("Save haul")
  expect tab.texts(css("h1")) == ["Haul 1"]
  expect tab.texts(css(".species-picker [aria-pressed=true]")) == ["Haddock"]

  tab.click("Small basket weight (kg)")
  type_on(tab, "1 Enter 9 Enter")
  tab.click("Large basket weight (kg)")
  type_on(tab, "1.2 Enter")
  expect tab.texts(css(".grade-small dd")) == ["10 kg", "1 kg", "×10.00"]

  tab.click("Measure fish")
  expect tab.texts(css(".segmented [aria-pressed=true]")) == ["Small"]
  type_on(tab, "30 Enter 250 Enter")
  expect asked(tab) == ["Collect an ear bone"] and tab.value("Envelope") == "1"
  type_on(tab, "y 30 Enter 260 Enter y 30.5 Enter 270 Enter")
  expect last_line(tab) == "Last recorded: fish 3, 30.5 cm, 270 g. No ear bone is needed."

  type_on(tab, "29 Enter 2300 Enter")
  expect asked(tab) == ["2,300 g is heavy for 29 cm"]
  type_on(tab, "n 29 Enter 230 Enter y")

  choose_grade(tab, "Large")
  type_on(tab, "40 Enter 600 Enter y 40 Enter 620 Enter y")
  expect ear_bones(tab)
    == [:collected(1), :collected(2), :not_needed, :collected(3), :collected(4), :collected(5)]

  tab.click("Scale up")
  expect tab.texts(css(".stats dd")) == ["42", "11.2 kg", "30.4 cm", "84"]
  expect tab.texts(css(".class-table thead th"))
    == ["Length (cm)", "Measured", "Small", "Large", "Whole haul"]
  expect rows_of(tab, ".class-table") == [
    "29.0–29.9 | 1 | 10.0 | – | 10.0",
    "30.0–30.9 | 3 | 30.0 | – | 30.0",
    "40.0–40.9 | 2 | – | 2.0 | 2.0",
  ]
  expect tab.count(css(".alert")) == 0
}
