import test_tabs { css }
import ../deck {
  Listener, asked, choose_grade, download_rows, last_line, lengths, measure, measure_length,
  open_board, open_survey, rows_of, saved_survey, type_on, weigh, without_ear_bones,
}
import ../rules/fixtures { sized }
import ../state/chime { Speaker }

with test_tabs

test "Enter goes from the length to the weight, and then on to the next fish" {
  tab = open_survey(survey: without_ear_bones())
  tab.type("Length (cm)", "30.5")
  tab.press("enter")
  expect tab.is_focused("Weight (g)")
  tab.type("Weight (g)", "280")
  tab.press("enter")
  tab.press("enter")
  expect tab.is_focused("Length (cm)")
  expect tab.value("Length (cm)") == "" and tab.value("Weight (g)") == ""
  expect last_line(tab) == "Last recorded: fish 1, 30.5 cm, 280 g. No ear bone is needed."
}

test "a fish that's half entered or unreadable isn't recorded" {
  tab = open_survey(survey: without_ear_bones())
  for (length, weight) in [("30", ""), ("", "270"), ("0", "270"), ("30.55", "270"), ("3o", "270")] {
    measure(tab, length, weight)
  }

  expect saved_survey(tab).log.all.is_empty()
}

test "a heavy fish is queried, and Enter doesn't confirm it" {
  tab = open_survey(survey: without_ear_bones())
  measure(tab, "30", "2700")
  tab.press("enter")
  expect tab.texts(css(".question h2, .question p")) == [
    "2,700 g is heavy for 30 cm",
    "Cubefish of this length usually weigh 189 g to 351 g. It may be a slip for 270 g. Is the entry right?",
  ]
  tab.press("n")
  expect tab.is_focused("Length (cm)") and tab.value("Length (cm)") == ""
  expect saved_survey(tab).log.all.is_empty()
}

test "a confirmed fish is recorded as entered, and not as the hint has it" {
  tab = open_survey(survey: without_ear_bones())
  measure(tab, "305", "270")
  expect tab.texts(css(".question p")) == [
    "Cubefish seldom grow past 80 cm. Cubefish of this length usually weigh 198,608.5 g to 368,844.1 g. It may be a slip for 30.5 cm. Is the entry right?",
  ]
  tab.press("y")
  tab.reload()
  expect last_line(tab)
    == "Last recorded: fish 1, 305 cm, 270 g, confirmed long. No ear bone is needed."
}

test "a fish that's too long is asked about its weight too, if that's odd" {
  tab = open_survey(survey: without_ear_bones())
  measure(tab, "81", "53000")
  expect tab.texts(css(".question h2, .question p")) == [
    "81 cm is unusually long, and 53,000 g is heavy for it",
    "Cubefish seldom grow past 80 cm. Cubefish of this length usually weigh 3,720.1 g to 6,908.7 g. Is the entry right?",
  ]
}

test "changing a queried entry withdraws the query" {
  tab = open_survey(survey: without_ear_bones())
  measure(tab, "30", "400")
  expect tab.is_visible("Confirm as entered")
  tab.type("Weight (g)", "100")
  expect not tab.is_visible("Confirm as entered")
  tab.press("enter")
  expect asked(tab) == ["100 g is light for 30 cm"]
}

test "fish go into the chosen grade, and are weighed against its sample baskets" {
  tab = open_survey(survey: without_ear_bones())
  expect tab.is_visible(
    "There's no sample basket of unsorted fish yet, so they can't be scaled up."
  )
  tab.click("Weigh baskets")
  for kilos in ["1", "9"] { weigh(tab, "Small", kilos) }
  weigh(tab, "Large", "2")
  tab.click("Measure fish")
  measure(tab, "20", "80")
  measure(tab, "20", "85")
  expect tab.is_visible("2 small fish measured: 0.165 kg of the 1 kg sampled")
  choose_grade(tab, "Large")
  tab.reload()
  measure(tab, "40", "640")
  expect tab.is_visible("1 large fish measured: 0.64 kg of the 2 kg sampled")
}

test "a length and Enter records a fish, ready for the next, and other species still need a weight"
    with Speaker = Listener {} {
  tab = open_board(:aged_fish, target: 0)
  expect tab.texts(css(".entry label")) == ["Length (cm)"]
  tab.focus("Length (cm)")
  type_on(tab, "30 Enter 31 Enter 30.5 Enter Enter")
  expect Speaker.heard.is_empty() and tab.count(css(".question, .dot, .typed")) == 0
  expect rows_of(tab, ".fish-table") == [
    "3 | Unsorted | 30.5 | – |  |  | ",
    "2 | Unsorted | 31.0 | – |  |  | ",
    "1 | Unsorted | 30.0 | – |  |  | ",
  ]

  measure_length(tab, "30.55")
  expect Speaker.heard == [:refusal]
  expect tab.texts(css(".field-error"))
    == ["A length is from 0.1 to 999.9 cm with one decimal at most."]

  tab.click("Cod")
  measure_length(tab, "30")
  expect tab.is_focused("Weight (g)")
  expect download_rows(tab, "fish") == [
    "1,Haddock,unsorted,1,30.0,,,no,", "1,Haddock,unsorted,2,31.0,,,no,",
    "1,Haddock,unsorted,3,30.5,,,no,",
  ]
}

test "a short or long fish is queried, and is flagged if she confirms it"
    with Speaker = Listener {} {
  tab = open_board(:aged_fish, target: 0)
  for length in ["5", "3"] { measure_length(tab, length) }
  expect Speaker.heard == [:query]
  expect tab.texts(css(".question h2, .question p")) == [
    "3 cm is unusually short",
    "Haddock under 5 cm are queried if they have no weight. It may be a slip for 30 cm. Is the entry right?",
  ]
  tab.click("Cod")
  expect tab.has_text(css("dialog"), "The fish of 3 cm hasn't been recorded")
  tab.click("Stay")
  tab.press("n")

  measure_length(tab, "4.9")
  tab.press("y")
  measure_length(tab, "95")
  expect asked(tab) == ["95 cm is unusually long"]
  tab.press("y")
  expect rows_of(tab, ".fish-table") == [
    "3 | Unsorted | 95.0 | – |  | confirmed long | ",
    "2 | Unsorted | 4.9 | – |  | confirmed short | ",
    "1 | Unsorted | 5.0 | – |  |  | ",
  ]
}

test "a count records that many fish in a row, each with its own row in the record and the file"
    with Speaker = Listener {} {
  tab = open_board(:aged_fish, target: 0)
  measure_length(tab, "30*4")
  expect last_line(tab) == "Last recorded: 4 fish of 30 cm, numbered 1 to 4. No ear bone is needed."
  expect tab.value("Length (cm)") == "" and tab.is_focused("Length (cm)")
  type_on(tab, "31x2 Enter 30.5 Enter")
  expect last_line(tab) == "Last recorded: fish 7, 30.5 cm, not weighed. No ear bone is needed."
  measure_length(tab, "32 X 1")
  expect last_line(tab) == "Last recorded: 1 fish of 32 cm, numbered 8. No ear bone is needed."
  expect Speaker.heard.is_empty()

  var rows = List<Text>(), lines = List<Text>()
  for at, length in ["30.0", "30.0", "30.0", "30.0", "31.0", "31.0", "30.5", "32.0"] {
    rows.insert(0, "{at + 1} | Unsorted | {length} | – |  |  | ")
    lines.push("1,Haddock,unsorted,{at + 1},{length},,,no,")
  }

  expect rows_of(tab, ".fish-table") == rows
  tab.reload()
  expect rows_of(tab, ".fish-table") == rows and download_rows(tab, "fish") == lines
}

test "an odd length is queried once for its pile, which is recorded whole or not at all"
    with Speaker = Listener {} {
  tab = open_board(:aged_fish, target: 0)
  measure_length(tab, "3*12")
  expect asked(tab) == ["3 cm is unusually short, for a pile of 12 fish"]
  tab.press("n")
  measure_length(tab, "95*2")
  tab.click("Cod")
  expect tab.is_visible("The 2 fish of 95 cm haven't been recorded, and won't be if you leave.")
  for control in ["Leave", "Haddock"] { tab.click(control) }
  expect lengths(tab).is_empty()

  measure_length(tab, "4.9*3")
  tab.press("y")
  expect Speaker.heard == [:query, :query, :query]
  expect saved_survey(tab).log.all.map(it => (it.measurement, it.confirmed))
    == List.filled(3, (sized(4.9, none), :too_short))
  expect last_line(tab)
    == "Last recorded: 3 fish of 4.9 cm, numbered 1 to 3, confirmed short. No ear bone is needed."
}
