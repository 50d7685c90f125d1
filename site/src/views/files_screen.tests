import test_tabs
import time
import ../deck { last_download, open_survey }
import ../rules/fixtures { a_fish, first_sheet, mixed_survey, small_survey }
import ../rules/haul { Haul }
import ../rules/recording { set_struck }
import ../rules/survey { Survey }

with test_tabs

fn lines_of(report: Str, survey: Survey) -> List<Text> {
  tab = open_survey(survey: survey)
  tab.click("Files")
  tab.click("Download {report}")
  text = last_download(tab)
  tab.close()
  text.replace("\u{feff}", "").lines().map(line => Text(line))
}

test "the numbers have their working, and a grade that can't be scaled has a blank and not a zero" {
  expect lines_of("numbers", mixed_survey()) == [
    "haul,species,grade,from_cm,to_cm,measured,caught_kg,sampled_kg,estimated,species_unfinished,weights_disagree",
    "1,Cubefish,small,20.0,20.9,2,4.450,0.445,20.0,no,no",
    "1,Cubefish,small,30.0,30.9,1,4.450,0.445,10.0,no,no",
    "1,Cubefish,large,30.0,30.9,1,1.350,0.900,1.5,no,no",
    "1,Cubefish,large,39.0,39.9,1,1.350,0.900,1.5,no,no",
    "1,Dab,unsorted,14.0,15.9,1,0.200,0.050,4.0,no,no",
    "2,Dab,unsorted,10.0,11.9,1,0.000,0.000,,yes,no",
  ]
}

test "the numbers show a catch that wasn't measured, or was only half measured" {
  var survey = small_survey()
  survey.add_basket(first_sheet, :small, 0.5, true)
  survey.add_basket(first_sheet, :small, 49.5, false)
  expect lines_of("numbers", survey)[1..] == ["1,Cubefish,small,,,0,50.000,0.500,,yes,no"]

  survey.add_fish(a_fish(30, grade: :small))
  expect lines_of("numbers", survey)[1..]
    == ["1,Cubefish,small,30.0,30.9,1,50.000,0.500,100.0,no,yes"]
}

test "the fish are as they were entered, including those that are odd or struck out" {
  var survey = mixed_survey()
  set_struck(edit survey, 0, true)
  expect lines_of("fish", survey) == [
    "haul,species,grade,fish,length_cm,weight_g,envelope,struck_out,notes",
    "1,Cubefish,small,1,20.0,80.0,11,yes,struck out",
    "1,Cubefish,small,2,20.9,90.0,,no,ear bone missed",
    "1,Cubefish,small,3,30.0,270.0,12,no,",
    "1,Cubefish,large,4,30.5,300.0,13,no,",
    "1,Cubefish,large,5,39.0,600.0,14,no,",
    `1,Dab,unsorted,6,15.0,50.0,,no,"confirmed heavy, ear bone due"`,
    "2,Dab,unsorted,7,10.0,10.0,7,no,",
  ]
}

test "the baskets say which were sampled" {
  expect lines_of("baskets", mixed_survey())[..3] == [
    "haul,species,grade,weight_kg,sampled", "1,Cubefish,small,0.445,yes",
    "1,Cubefish,small,4.005,no",
  ]
}

test "a haul has each detail in its column, and its notes can't run as a formula" {
  var survey = mixed_survey()
  haul = Haul {
    number: 1,
    station: "A4",
    date: time.Date.of(2027, 1, 8),
    start: time.TimeOfDay.of(6, 5, 0),
    minutes: 30,
    depth: 96,
    latitude: 57.5,
    longitude: -1.25,
    gear: "GOV",
    notes: "=1+1",
  }

  _ = survey.save_haul(first_sheet.haul, haul)
  expect lines_of("hauls", survey) == [
    "haul,station,date,start,minutes,depth_m,latitude,longitude,gear,notes",
    `"1","A4","2027-01-08","06:05:00","30","96","57.500000","-1.250000","GOV","'=1+1"`,
    "2,,,,,,,,,",
  ]
}
