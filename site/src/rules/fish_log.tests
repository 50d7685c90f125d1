import ./fixtures { a_fish, sized }

fn in_envelope(envelope: Envelope) -> Fish { Fish { ..a_fish(30), ear_bone: :collected(envelope) } }

fn log_of(envelopes: [Envelope]) -> FishLog {
  var log = FishLog()
  for envelope in envelopes { log.add(in_envelope(envelope)) }
  log
}

test "an envelope can't go to a second fish, even if the first is struck out" {
  var log = log_of([7, 8])
  expect log.add(in_envelope(8)) fails :envelope_taken(8, 1)
  log.replace(0, Fish { ..in_envelope(7), is_struck: true })
  expect log.replace(1, in_envelope(7)) fails :envelope_taken(7, 0)
}

test "a mistyped envelope number is free again once it's corrected" {
  var log = log_of([70])
  log.replace(0, in_envelope(7))
  log.add(in_envelope(70))
  expect log.all.filter_map(fish => fish.envelope()) == [7, 70]
}

test "the next envelope follows the latest stack, and skips those that are used" {
  expect log_of([]).next_envelope() == 1
  expect log_of([900, 101]).next_envelope() == 102
  expect log_of([102, 103, 101]).next_envelope() == 104
  expect log_of([999_999_999]).next_envelope() is none
}

test "a confirmed measurement can't be changed or unflagged, but its fish can be regraded" {
  odd = Fish { ..a_fish(30), measurement: sized(30, 500), confirmed: :too_heavy }
  var log = FishLog()
  log.add(odd)
  expect log.replace(0, Fish { ..odd, measurement: sized(30, 499) }) fails :measurement_confirmed
  expect log.replace(0, Fish { ..odd, confirmed: none }) fails :measurement_confirmed
  log.replace(0, Fish { ..odd, grade: :large })
  expect log.all[0].grade == :large
}

test "a saved log in which two fish share an envelope isn't loaded" {
  expect FishLog.from_stand_in([in_envelope(1), a_fish(30), a_fish(30)]) is not none
  expect FishLog.from_stand_in([in_envelope(1), a_fish(30), in_envelope(1)]) is none
}

test "a fish that was confirmed with no weight can gain one, and nothing else" {
  odd = Fish { ..a_fish(3), measurement: sized(3, none), confirmed: :too_short }
  var log = FishLog()
  log.add(odd)
  expect log.replace(0, Fish {
    ..odd,
    measurement: sized(30, each(none, 1)),
  }) fails :measurement_confirmed

  expect log.replace(0, Fish {
    ..odd,
    measurement: sized(3, 1),
    confirmed: none,
  }) fails :measurement_confirmed

  log.replace(0, Fish { ..odd, measurement: sized(3, 1) })
  expect log.replace(0, Fish {
    ..odd,
    measurement: sized(3, each(none, 2)),
  }) fails :measurement_confirmed
}
