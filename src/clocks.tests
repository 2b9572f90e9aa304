import ./helpers { berlin, minute_at }

fn in_berlin(local: Str) -> Reading { berlin().to_universal(minute_at(local)) }

fn doubtful(kind: DoubtKind, by_old_clock: Str, by_new_clock: Str) -> Reading {
  :doubtful(Doubt {
    kind,
    by_old_clock: minute_at(by_old_clock),
    by_new_clock: minute_at(by_new_clock),
  })
}

test "a skipped hour is in doubt from its first minute to its last, and no further" {
  expect in_berlin("2027-03-28 01:59") == :certain(minute_at("2027-03-28 00:59"))
  expect in_berlin("2027-03-28 02:00") == doubtful(:skipped, "2027-03-28 01:00", "2027-03-28 00:00")
  expect in_berlin("2027-03-28 02:59") == doubtful(:skipped, "2027-03-28 01:59", "2027-03-28 00:59")
  expect in_berlin("2027-03-28 03:00") == :certain(minute_at("2027-03-28 01:00"))
}

test "a repeated hour is in doubt from its first minute to its last, and no further" {
  expect in_berlin("2027-10-31 01:59") == :certain(minute_at("2027-10-30 23:59"))
  expect in_berlin("2027-10-31 02:00")
    == doubtful(:repeated, "2027-10-31 00:00", "2027-10-31 01:00")
  expect in_berlin("2027-10-31 02:59")
    == doubtful(:repeated, "2027-10-31 00:59", "2027-10-31 01:59")
  expect in_berlin("2027-10-31 03:00") == :certain(minute_at("2027-10-31 02:00"))
}

test "a change has to come after the last one, and after the times that it repeats" {
  var zone = berlin()
  expect zone.add_change(minute_at("2027-10-31 01:00"), 0) fails :out_of_order
  expect zone.add_change(minute_at("2027-10-31 02:59"), 0) fails :too_close
  zone.add_change(minute_at("2027-10-31 03:00"), 0)
}
