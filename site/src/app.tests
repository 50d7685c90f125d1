import test_tabs { css, open_tab }
import ./deck { open_survey }
import ./rules/fish { Fish }
import ./rules/fixtures { mixed_survey, small_survey, unweighed_fish }

with test_tabs

test "every screen fits a phone, with no estimate cut off" {
  set_time_limit(120s)
  tab = open_tab("/")
  tab.resize(375, 800)
  for control in ["Envelopes", "Protocol", "Files", "Haul sheet", "Weigh baskets", "Scale up"] {
    tab.click(control)
    expect not tab.overflows_horizontally(css("html"))
  }

  expect not tab.overflows_horizontally(css(".class-table"))
}

test "on a phone, all of a fish and its buttons show without scrolling sideways" {
  set_time_limit(120s)
  var survey = small_survey()
  survey.add_fish(Fish {
    ..unweighed_fish(3),
    confirmed: :too_short,
    ear_bone: :moved,
    is_struck: true,
  })

  survey.add_fish(Fish {
    ..unweighed_fish(999.9),
    confirmed: :too_long,
    ear_bone: :collected(999_999_999),
    is_struck: true,
  })

  tab = open_survey(survey: survey)
  tab.resize(each(320, 390, 780), 800)
  for screen in ["Haul sheet", "Envelopes"] {
    tab.click(screen)
    expect not tab.overflows_horizontally(css("html"))
      and not tab.overflows_horizontally(css(".fish-table"))
    for text in ["999.9", "999999999", "confirmed long, struck out"] {
      expect not tab.overflows_horizontally(css(".fish-table td", text: text))
    }

    expect tab.is_visible("–")
      and tab.is_visible("Correct fish 2")
      and tab.is_visible("Restore fish 2")
  }
}

test "on a tablet, the protocol's columns leave room for its buttons" {
  tab = open_tab("/?screen=protocol")
  tab.resize(800, 1000)
  expect not tab.overflows_horizontally(css(".species-table"))
}

test "nothing in the top bar overlaps or leaves the window, whatever its width and the survey's name" {
  set_time_limit(120s)
  var survey = small_survey()
  survey.rename(each("A", "North Sea bottom trawl, first quarter", "W".repeat(200)))
  tab = open_survey(survey: survey)
  for width in [280, 320, 390, 600, 768, 769, 780, 820, 896, 900, 1024, 1280, 1920] {
    tab.resize(width, 800)
    parts = tab.bounding_boxes(css(".shell > header :is(.brand, a, .survey-name, button)"))
    expect tab.is_visible(css(".survey-name")) == (width > 768)
    for at, part in parts {
      expect 0.0 <= part.x and part.x + part.width <= F64(width)
      expect not parts[..at].any(other => other.overlaps(part))
    }

    // A part's box could also be too narrow for what's in it.
    for part in [css(".brand"), css(".shell nav")] { expect not tab.overflows_horizontally(part) }
  }
}

test "random use never breaks the page, or leaves a survey that it can't read" {
  set_time_limit(6m)
  tab = open_survey(survey: mixed_survey())
  tab.type("Open a haul", "Haul 1")
  tab.click(each("Weigh baskets", "Measure fish", "Scale up", "Protocol"))
  tab.run_random_steps(120)
  tab.visit("/")
  expect not tab.is_visible("The saved survey can't be read")
}

test "the chimes stay off once they're turned off" {
  tab = open_survey()
  expect tab.attribute("Chime at each question", "aria-pressed") == "true"
  tab.click("Chime at each question")
  tab.reload()
  expect tab.attribute("Chime at each question", "aria-pressed") == "false"
}

test "the page opens again without a network" {
  tab = open_survey()
  tab.set_network(:offline)
  tab.reload()
  expect tab.texts(css("h1")) == ["Haul 1"]
}
