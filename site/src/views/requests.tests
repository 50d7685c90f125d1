// Which request is open on a sheet, and when it chimes.
import test_tabs { BrowserTab, css, open_tab }
import ../deck {
  Listener, NoLocks, asked, correct_fish, ear_bones, last_line, measure_length, open_board, rows_of,
  set_weighing, type_on,
}
import ../state/chime { Speaker }
import ../state/turn { Locks }
import ./weight_request { asks_for_weight, open_weight_request }

with test_tabs, Speaker = Listener {}

fn open_pile() -> BrowserTab {
  tab = open_board(:aged_fish)
  measure_length(tab, "30*5")
  tab
}

fn asks_to_weigh(tab: BrowserTab, number: Int) -> Bool {
  tab.texts(css(".question p"))
      == ["Fish {number} is 30 cm. Its ear bone is wanted, so weigh it first."]
    and tab.is_focused(css(".question"))
}

test "a pile's fish are weighed and aged in turn until the class is full, and a miss is made up" {
  tab = open_pile()
  expect asks_to_weigh(tab, 1) and Speaker.heard == [:ear_bone] and tab.is_disabled("×")
  expect rows_of(tab, ".fish-table").count(row => row.contains("ear bone due")) == 1
  type_on(tab, "y 250 Enter n")
  expect asks_to_weigh(tab, 2) and Speaker.heard.size == 3
  type_on(tab, "n y")
  expect asks_to_weigh(tab, 3)
  type_on(tab, "y 260 Enter y")
  expect Speaker.heard == List.filled(6, :ear_bone) and tab.is_focused("Length (cm)")
  expect last_line(tab)
    == "Last recorded: 5 fish of 30 cm, numbered 1 to 5. Ear bones: 2 collected, 1 missed."
  expect rows_of(tab, ".fish-table") == [
    "5 | Unsorted | 30.0 | – |  |  | ",
    "4 | Unsorted | 30.0 | – |  |  | ",
    "3 | Unsorted | 30.0 | 260.0 | 2 |  | ",
    "2 | Unsorted | 30.0 | – | 1 |  | ",
    "1 | Unsorted | 30.0 | 250.0 |  | ear bone missed | ",
  ]

  // The rest have left the board by now, so a class that falls short again doesn't ask for them.
  tab.click("Strike out fish 3")
  expect tab.count(css(".question")) == 0
}

test "the line waits through a reload or a change of screen" {
  tab = open_pile()
  type_on(tab, "n y")
  if each(true, false) {
    tab.reload()
  } else {
    for screen in ["Files", "Haul sheet"] { tab.click(screen) }
  }

  expect asks_to_weigh(tab, 2)
  type_on(tab, "n n")
  expect asks_to_weigh(tab, 3)
}

type Ending = struck | corrected | given_envelope | answered_by_moving | corrected_by_moving

test "however a request ends, the next in line is asked" {
  // Fish 1 and 2 fill the 20 cm class, and fish 3 is struck out with envelope 3.
  tab = open_board(:aged_fish)
  measure_length(tab, "20*2")
  type_on(tab, "n y n y 40 Enter n y")
  tab.click("Strike out fish 3")
  measure_length(tab, "30*2")
  ending = each(Ending.all)
  match ending {
    :struck => tab.click("Strike out fish 4")
    :answered_by_moving => {
      tab.press("n")
      tab.type("Envelope", "3")
      tab.press("enter")
    }
    else => {
      tab.click("Correct fish 4")
      if ending == :corrected {
        tab.type("Length in cm", "20")
      } else {
        tab.type("Envelope number", if ending == :given_envelope { "9" } else { "3" })
      }

      tab.press("enter")
    }
  }

  if ending is :answered_by_moving | :corrected_by_moving { tab.click("Move it to this fish") }
  expect asks_to_weigh(tab, 5)
}

test "two tabs work through one line, and ask for no fish twice" with Locks = NoLocks {} {
  tab = open_pile()
  other = open_tab("/")
  type_on(other, "n y")
  expect asks_to_weigh(tab, 2)
  type_on(tab, "n y")
  expect other.count(css(".question")) == 0
  expect ear_bones(other) == [:collected(1), :collected(2), :not_needed, :not_needed, :not_needed]
}

test "a queried pile outlasts Remove haul, and each of its requests then chimes once" {
  tab = open_board(:aged_fish)
  measure_length(tab, "3*3")
  for control in ["Details", "Remove haul"] { tab.click(control) }
  expect tab.is_visible("Its details will go, and so will the queried 3 fish of 3 cm.")
  for control in ["Keep it", "Cancel"] { tab.click(control) }
  type_on(tab, "y n y n y")
  expect last_line(tab)
    == "Last recorded: 3 fish of 3 cm, numbered 1 to 3, confirmed short. Ear bones: 2 collected, 0 missed."
  expect Speaker.heard == [:query, :ear_bone, :ear_bone, :ear_bone, :ear_bone]
}

test "a correction or a restoring that asks for an ear bone chimes and asks for the weight, under either setting" {
  tab = open_weight_request()
  type_on(tab, "n y 30 Enter n y 30 Enter")
  set_weighing(tab, each("every fish", "only aged fish"))
  heard = Speaker.heard.size
  correct_fish(tab, 3, "Length in cm", "31")
  expect asks_for_weight(tab) and Speaker.heard[heard..] == [:ear_bone]
  for control in ["Strike out fish 3", "Restore fish 3"] { tab.click(control) }
  expect asks_for_weight(tab) and Speaker.heard[heard..] == [:ear_bone, :ear_bone]
}

test "the request for an ear bone is silent if it's a correction that gives the weight" {
  tab = open_weight_request()
  for weight in ["250", ""] {
    correct_fish(tab, 1, "Weight in g", weight)
    expect asked(tab) == [if weight == "" { "Weigh this fish" } else { "Collect an ear bone" }]
    expect Speaker.heard == List.filled(if weight == "" { 2 } else { 1 }, :ear_bone)
  }
}

test "neither a correction's query nor the request that it raises for a weighed fish chimes" {
  tab = open_board(:every_fish)
  type_on(tab, "30 Tab 250 Enter y 30 Tab 250 Enter y 30 Tab 250 Enter")
  correct_fish(tab, 3, "Length in cm", "40")
  expect asked(tab) == ["250 g is light for 40 cm"]
  tab.press("y")
  expect asked(tab) == ["Collect an ear bone"]
  tab.press("y")
  expect rows_of(tab, ".fish-table")[0] == "3 | Unsorted | 40.0 | 250.0 | 3 | confirmed light | "
  expect Speaker.heard == [:ear_bone, :ear_bone]
}
