import test_tabs
import ../deck { Listener, correct_fish, last_line, measure_length, open_board }
import ../state/chime { Speaker }

with test_tabs, Speaker = Listener {}

test "the line under the board drops a count that's no longer true" {
  tab = open_board(:aged_fish, target: 0)
  measure_length(tab, "30*4")
  if each(true, false) {
    tab.click("Strike out fish 1")
  } else {
    correct_fish(tab, 2, "Length in cm", "31")
  }

  expect last_line(tab) == "Last recorded: fish 4, 30 cm, not weighed. No ear bone is needed."
}
