import test_tabs { BrowserTab, css, wait }
import ../deck {
  Listener, asked, basket_weights, haddock_survey, measure, open_baskets, open_board, open_survey,
  rows_of, saved_survey, type_on, weigh,
}
import ../rules/fixtures { sized }
import ../rules/haul { Haul }
import ../state/chime { Speaker }
import ./weight_request { asks_for_weight, open_weight_request }

with test_tabs, Speaker = Listener {}

test "choosing another species asks about a queried fish, which Y still confirms if she stays" {
  tab = open_board(:every_fish)
  measure(tab, "30", "400")
  tab.click("Cod")
  expect tab.texts(css("dialog h2")) == ["Leave the queried fish?"]
  tab.click("Stay")
  tab.press("y")
  survey = saved_survey(tab)
  expect survey.log.all.map(
    it => (survey.species[it.sheet.species].name, it.measurement, it.confirmed)
  ) == [("Haddock", sized(30, 400), :too_heavy)]
}

// It's at haul 2, and could go to haul 1.
fn open_second_haul() -> BrowserTab {
  var survey = haddock_survey()
  _ = survey.save_haul(none, Haul { number: 2 })
  open_survey(survey: survey)
}

// It takes the controls from the page, and so covers any that's added later.
test "no link or button outside a query drops its fish in one press" {
  set_time_limit(2m)
  tab = open_second_haul()
  measure(tab, "30", "400")
  (survey, question) = (saved_survey(tab), asked(tab))
  for label in tab.texts(css("a, button:not(.question button)")).filter(it => not it.is_empty()) {
    tab.click(css("a, button", text: label))
    tab.press("escape")
    expect asked(tab) == question and saved_survey(tab) == survey
    wait(1s)
  }
}

type Move = step | step_by_key | species | haul | new_haul | screen

fn make(tab: BrowserTab, move: Move) {
  match move {
    :step => tab.click("Weigh baskets")
    :step_by_key => tab.press_in("Measure fish", "right")
    :species => tab.click("Cod")
    :haul => tab.type("Open a haul", "Haul 1")
    :new_haul => tab.click("New haul")
    :screen => tab.click("Envelopes")
  }
}

test "whatever the move, staying leaves the query as it was" {
  tab = open_second_haul()
  measure(tab, "30", "400")
  before = tab.screen()
  make(tab, each(Move.all))
  expect tab.has_text(css("dialog"), "The fish of 30 cm and 400 g hasn't been recorded")
  if each(true, false) { tab.click("Stay") } else { tab.press("escape") }
  expect tab.screen() == before
  tab.press("y")
  expect saved_survey(tab).log.all.map(it => it.measurement) == [sized(30, 400)]
}

test "whatever the move, leaving records nothing, and goes where a half-typed fish goes unasked" {
  move = each(Move.all)
  var ends = List<Text>()
  for is_queried in [false, true] {
    tab = open_second_haul()
    if is_queried { measure(tab, "30", "400") } else { tab.type("Length (cm)", "30") }
    make(tab, move)
    if is_queried { tab.click("Leave") }
    if move == :new_haul { tab.click("Save haul") }
    expect tab.count(css("dialog")) == 0 and saved_survey(tab).log.all.is_empty()
    ends.push(tab.screen())
    tab.close()
  }

  expect ends[0] == ends[1]
}

type Ending = confirmed | measured_again | retyped | back

test "once a query is over, nothing more is asked about it" {
  tab = open_second_haul()
  for screen in ["Envelopes", "Haul sheet"] { tab.click(screen) }
  measure(tab, "30", "400")
  match each(Ending.all) {
    :confirmed => tab.press("y")
    :measured_again => tab.press("n")
    :retyped => tab.type("Weight (g)", "40")
    :back => tab.back()
  }

  tab.click("Files")
  expect tab.texts(css("h1")) == ["Files"]
}

test "choosing where she already is asks nothing" {
  tab = open_second_haul()
  measure(tab, "30", "400")
  for control in ["Measure fish", "Haddock", "Haul sheet"] {
    tab.click(control)
    expect tab.count(css("dialog")) == 0 and tab.count(css(".question")) == 1
  }
}

test "removing the haul says that its queried fish goes too" {
  tab = open_second_haul()
  measure(tab, "30", "400")
  for control in ["Details", "Remove haul"] { tab.click(control) }
  expect tab.is_visible("Its details will go, and so will the queried fish of 30 cm and 400 g.")
  tab.click("Remove it")
  tab.click("Cod")
  expect tab.count(css("dialog, .question")) == 0 and saved_survey(tab).log.all.is_empty()
}

test "a new pile's query waits behind a weight's, and leaving names them both" {
  tab = open_board(:aged_fish)
  type_on(tab, "30 Enter")
  tab.click("Strike out fish 1")
  type_on(tab, "3*12 Enter")
  tab.click("Restore fish 1")
  type_on(tab, "y 400 Enter")
  tab.click("Cod")
  expect tab.texts(css("dialog h2")) == ["Leave the queried fish?"]
  expect tab.is_visible(
    "The 12 fish of 3 cm haven't been recorded, and won't be if you leave. The weight of 400 g hasn't been saved, and will be asked for again."
  )

  tab.click("Stay")
  type_on(tab, "y y")
  expect rows_of(tab, ".fish-table") == ["1 | Unsorted | 30.0 | 400.0 | 1 | confirmed heavy | "]
  expect asked(tab) == ["3 cm is unusually short, for a pile of 12 fish"]
  tab.press("n")
  expect saved_survey(tab).log.all.size == 1 and tab.count(css(".question")) == 0
}

test "every way of leaving a basket but Back asks first, and leaving adds nothing" {
  tab = open_baskets()
  for screen in ["Files", "Haul sheet"] { tab.click(screen) }
  weigh(tab, "Small", "2485")
  control = each("Scale up", "Cod", "New haul", "Envelopes", "Back")
  if control == "Back" {
    tab.back()
  } else {
    tab.click(control)
    expect tab.is_visible(
      "The small basket of 2,485 kg hasn't been added, and won't be if you leave."
    )
    tab.click("Leave")
    tab.press("escape")
  }

  tab.click("Protocol")
  expect tab.texts(css("h1")) == ["Protocol"] and basket_weights(tab).is_empty()
}

test "removing the haul says that its queried basket goes too" {
  tab = open_baskets()
  weigh(tab, "Small", "2485")
  for control in ["Details", "Remove haul"] { tab.click(control) }
  expect tab.is_visible("Its details will go, and so will the queried small basket of 2,485 kg.")
}

type Exit = screen | species | step | reload | back

test "leaving a queried weight saves none, and it's asked for again" {
  exit = each(Exit.all)
  tab = open_weight_request()
  for screen in ["Files", "Haul sheet"] { tab.click(screen) }
  type_on(tab, "y 400 Enter")
  match exit {
    :screen => for control in ["Envelopes", "Leave", "Haul sheet"] { tab.click(control) }
    :species => for control in ["Cod", "Leave", "Haddock"] { tab.click(control) }
    :step => for control in ["Scale up", "Leave", "Measure fish"] { tab.click(control) }
    :reload => tab.reload()
    :back => {
      tab.back()
      tab.click("Haul sheet")
    }
  }

  expect asks_for_weight(tab)
    and saved_survey(tab).log.all.map(it => it.measurement) == [sized(30, none)]
}

test "staying leaves a queried weight as it was" {
  tab = open_weight_request()
  type_on(tab, "y 400 Enter")
  tab.click("Cod")
  expect tab.has_text(css("dialog"), "The weight of 400 g hasn't been saved")
  tab.click("Stay")
  tab.press("y")
  expect saved_survey(tab).log.all.map(it => it.measurement) == [sized(30, 400)]
}
