// The survey as CSV files, for a spreadsheet or a statistics program.
import csv { Writer }
import ./sheet { Sheet }
import ./survey { Survey }

pub table Report | label: Str          | about: Str {
  numbers        | "Numbers at length" | "The estimate for each length class and grade, with the weights that scaled it."
  fish           | "Fish"              | "Every fish as it was entered, with its envelope. Struck ones are marked."
  baskets        | "Baskets"           | "Every basket's weight, and whether it was sampled."
  hauls          | "Hauls"             | "Each haul's time, place and gear."
}

pub fn Report.to_csv(self, survey: Survey) -> Text {
  var out = Writer.for_people(',')
  match self {
    :numbers => write_numbers(edit out, survey)
    :fish => write_fish(edit out, survey)
    :baskets => write_baskets(edit out, survey)
    :hauls => write_hauls(edit out, survey)
  }

  // Excel needs the byte-order mark to read accented letters.
  "\u{feff}{out.take_text()}"
}

fn write_numbers(edit out: Writer, survey: Survey) {
  out.write_row([
    "haul", "species", "grade", "from_cm", "to_cm", "measured", "caught_kg", "sampled_kg",
    "estimated", "species_unfinished", "weights_disagree",
  ])
  for haul, _ in survey.hauls {
    for sheet in survey.sheets_in(haul) { write_estimate(edit out, survey, sheet) }
  }
}

fn write_estimate(edit out: Writer, survey: Survey, sheet: Sheet) {
  estimate = survey.estimate_for(sheet)
  species = survey.species[sheet.species]
  width = species.class_width
  gaps = estimate.samples.map(sample => sample.gap(species))
  for row in estimate.classes {
    for index, share in row.shares {
      if share.measured == 0 { continue }
      sample = estimate.samples[index]
      write_sheet_row(edit out, survey, sheet, [
        share.grade.name,
        "{width.shortest(row.class)}",
        "{width.longest(row.class)}",
        "{share.measured}",
        "{sample.caught}",
        "{sample.sampled}",
        if sample.sampled > 0 { "{share.estimated}" } else { "" },
        yes_or_no(estimate.is_partial()),
        yes_or_no(gaps[index] is some(:fish_too_light | :fish_too_heavy)),
      ])
    }
  }

  // A grade that's only been weighed gets a row with no class, or it would read as not caught.
  for sample in estimate.samples.filter(it => it.count() == 0) {
    write_sheet_row(edit out, survey, sheet, [
      sample.grade.name,
      "",
      "",
      "0",
      "{sample.caught}",
      "{sample.sampled}",
      "",
      "yes",
      "no",
    ])
  }
}

fn write_fish(edit out: Writer, survey: Survey) {
  out.write_row([
    "haul", "species", "grade", "fish", "length_cm", "weight_g", "envelope", "struck_out", "notes",
  ])
  for position, fish in survey.log.all {
    write_sheet_row(edit out, survey, fish.sheet, [
      fish.grade.name,
      "{position + 1}",
      "{fish.measurement.length}",
      or_blank(fish.measurement.weight),
      or_blank(fish.envelope()),
      yes_or_no(fish.is_struck),
      fish.notes(),
    ])
  }
}

fn write_baskets(edit out: Writer, survey: Survey) {
  out.write_row(["haul", "species", "grade", "weight_kg", "sampled"])
  for basket in survey.baskets {
    write_sheet_row(edit out, survey, basket.sheet, [
      basket.grade.name,
      "{basket.weight}",
      yes_or_no(basket.is_sample),
    ])
  }
}

fn write_hauls(edit out: Writer, survey: Survey) {
  out.write_row([
    "haul", "station", "date", "start", "minutes", "depth_m", "latitude", "longitude", "gear",
    "notes",
  ])
  for _, haul in survey.hauls {
    out.write_row([
      "{haul.number}",
      haul.station,
      or_blank(haul.date),
      or_blank(haul.start),
      or_blank(haul.minutes),
      or_blank(haul.depth),
      or_blank(haul.latitude),
      or_blank(haul.longitude),
      haul.gear,
      haul.notes,
    ])
  }
}

// Writes a row that begins with its haul and its species.
fn write_sheet_row(edit out: Writer, survey: Survey, sheet: Sheet, cells: [Text]) {
  var row: List<Text> = ["{survey.hauls[sheet.haul].number}", survey.species[sheet.species].name]
  row.extend(cells)
  out.write_row(row)
}

fn or_blank<T: Shown>(value: T?) -> Text {
  if value is some(present) { "{present}" } else { "" }
}

fn yes_or_no(is_so: Bool) -> Text {
  if is_so { "yes" } else { "no" }
}
