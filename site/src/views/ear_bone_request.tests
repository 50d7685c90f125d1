import test_tabs { css, open_tab }
import ../deck { NoLocks, asked, ear_bones, last_line, measure, open_survey }
import ../state/turn { Locks }

with test_tabs

test "ear bones are asked for, in one envelope after another, until the class is full" {
  tab = open_survey()
  measure(tab, "30", "270")
  tab.type("Envelope", "501")
  tab.press("enter")
  expect tab.is_focused("Length (cm)")
  expect last_line(tab) == "Last recorded: fish 1, 30 cm, 270 g. Its ear bone is in envelope 501."

  measure(tab, "30.9", "280")
  expect tab.texts(css(".request p"))
    == ["Fish 2 is 30.9 cm and 280 g. The 30.0–30.9 cm class has 1 of the 2 wanted in each haul."]
  tab.press("n")
  measure(tab, "30.2", "280")
  tab.press("y")
  measure(tab, "30.4", "280")
  expect ear_bones(tab) == [:collected(501), :missed, :collected(502), :not_needed]
}

test "an envelope that's used or left blank is refused" {
  tab = open_survey()
  measure(tab, "30", "270")
  tab.press("y")
  measure(tab, "20", "80")
  tab.type("Envelope", "1")
  tab.click("It's in the envelope")
  expect tab.is_visible("Envelope 1 already belongs to fish 1.")
  tab.type("Envelope", "")
  tab.click("It's in the envelope")
  expect tab.is_visible(
    "Enter the number that's on the envelope. An envelope is a whole number from 1 to 999,999,999."
  )
  expect ear_bones(tab) == [:collected(1), :due]
}

test "the request holds up the next fish, through Enter and a reload" {
  tab = open_survey()
  measure(tab, "30", "270")
  tab.press("enter")
  tab.reload()
  expect tab.is_disabled("Length (cm)") and tab.is_disabled("Record fish")
  tab.press("y")
  expect ear_bones(tab) == [:collected(1)]
}

test "confirming an odd fish doesn't also answer for its ear bone" {
  tab = open_survey()
  measure(tab, "30", "400")
  tab.double_click("Confirm as entered")
  expect ear_bones(tab) == [:due]
}

test "two tabs that are offered the same envelope can't both use it" with Locks = NoLocks {} {
  tab = open_survey()
  other = open_tab("/")
  other.click("New haul")
  other.click("Save haul")
  other.click("Measure fish")
  measure(tab, "30", "270")
  measure(other, "20", "80")
  expect tab.value("Envelope") == "1" and other.value("Envelope") == "1"
  other.click("It's in the envelope")
  tab.click("It's in the envelope")
  expect tab.is_visible("Envelope 1 already belongs to fish 2.")
  expect ear_bones(tab) == [:due, :collected(1)]
}

test "a restored fish isn't asked for its ear bone if its class has filled meanwhile" {
  tab = open_survey()
  measure(tab, "30", "270")
  tab.click("Strike out fish 1")
  for _ in 0..2 {
    measure(tab, "30", "270")
    tab.press("y")
  }

  tab.click("Restore fish 1")
  expect asked(tab) == ["This ear bone is no longer needed"]
  tab.click("Leave it")
  expect ear_bones(tab) == [:not_needed, :collected(1), :collected(2)]
}
