test "a length on a boundary is in the class that starts there" {
  width = ClassWidth.one_cm
  expect width.range(width.class_of(33.9)) == "33.0–33.9"
  expect width.range(width.class_of(34.0)) == "34.0–34.9"
  expect width.range(width.class_of(34.9)) == "34.0–34.9"
}

test "each width has its own classes" {
  ranges = ClassWidth.all.map(width => width.range(width.class_of(27.6)))
  expect ranges == ["27.5–27.9", "27.0–27.9", "26.0–27.9", "25.0–29.9"]
}

test "the shortest and longest fish have a class" {
  counts = tally([0.1, 999.9, 999.5], :half_cm)
  expect counts[0] == 1 and counts[1999] == 2 and counts.sum() == 3
}
