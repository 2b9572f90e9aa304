import ./calendar { time_text }
import ./helpers { berlin, date, minute_at, time_of_day }

const spring = "2027-03-28"
const autumn = "2027-10-31"

fn lasting(start: Str, length: Length, treatment: Treatment? = none) -> Slot {
  Slot {
    zone: Frozen.of(berlin()),
    start: time_of_day(start),
    ending: :after(length),
    if_skipped: treatment,
    if_repeated: treatment,
  }
}

fn between(start: Str, stop: Str, treatment: Treatment? = none) -> Slot {
  Slot { ..lasting(start, 1, treatment), ending: :at(time_of_day(stop)) }
}

fn Slot.times_on(self, day: Str) -> List<Text> {
  @broadcasts_on(date(day))
    .map(span => "{time_text(span.start % 1440)}-{time_text(span.stop % 1440)}")
}

test "a stop before the start is on the next day" {
  expect between("23:00", "03:00").broadcasts_on(date("2027-06-01"))
    == [Span { start: minute_at("2027-06-01 21:00"), stop: minute_at("2027-06-02 01:00") }]
}

test "a start or a stop that's in doubt needs a treatment" {
  expect lasting("02:30", 15).times_on(spring) fails :untreated(:start, :skipped)
  expect lasting("02:30", 15).times_on(autumn) fails :untreated(:start, :repeated)
  expect between("01:00", "02:01").times_on(spring) fails :untreated(:stop, :skipped)
  expect between("23:00", "02:30").times_on("2027-10-30") fails :untreated(:stop, :repeated)
}

test "a treatment of skipped times doesn't cover repeated ones" {
  slot = Slot { ..lasting("02:30", 15), if_skipped: :cancel }
  expect slot.times_on(autumn) fails :untreated(:start, :repeated)
}

test "each treatment gives its own reading of a time in doubt" {
  expect lasting("02:30", 15, :old_clock).times_on(spring) == ["01:30-01:45"]
  expect lasting("02:30", 15, :new_clock).times_on(spring) == ["00:30-00:45"]
  expect lasting("02:30", 15, :old_clock).times_on(autumn) == ["00:30-00:45"]
  expect lasting("02:30", 15, :new_clock).times_on(autumn) == ["01:30-01:45"]
  expect lasting("02:30", 15, :both_clocks).times_on(autumn) == ["00:30-00:45", "01:30-01:45"]
  expect lasting("02:30", 15, :cancel).times_on(each(spring, autumn)) == []
  expect between("01:00", "02:30", :cancel).times_on(each(spring, autumn)) == []
}

test "a treatment only moves the end that's in doubt" {
  expect between("01:00", "02:30", :new_clock).times_on(autumn) == ["23:00-01:30"]
  expect between("02:30", "05:00", :old_clock).times_on(spring) == ["01:30-03:00"]
}

test "a stop goes with the minute before it" {
  expect between("01:00", "02:00").times_on(spring) == ["00:00-01:00"]
  expect between("01:00", "02:00").times_on(autumn) == ["23:00-00:00"]
  expect between("02:30", "03:00", :old_clock).times_on(spring) == ["01:30-02:00"]
  expect between("02:30", "03:00", :old_clock).times_on(autumn) == ["00:30-01:00"]
}

test "a treatment that leaves no time on the air is reported" {
  expect between("02:30", each("03:15", "03:30"), :old_clock).times_on(spring) fails :no_time_left
}

test "a broadcast that leaves the calendar is reported" {
  expect lasting("00:30", 15).times_on("0000-01-01") fails :outside_calendar
  expect lasting("23:00", 121).times_on("9999-12-31") fails :outside_calendar
  expect lasting("23:00", 120).times_on("9999-12-31") == ["22:00-00:00"]
}

test "a length is judged whether or not a treatment decided an end" {
  expect between("02:30", "03:31", :old_clock).minutes_gained_on(date(spring)) == [-60]
  expect between("01:00", "03:00", :new_clock).minutes_gained_on(date(spring)) == [-60]
  expect between("01:00", "02:30", :both_clocks).minutes_gained_on(date(autumn)) == [60]
  expect between("02:30", "04:00", :both_clocks).minutes_gained_on(date(autumn)) == [60]
}

test "a broadcast that's canceled or keeps its length gains nothing" {
  expect between("02:30", "04:00", :cancel).minutes_gained_on(date(each(spring, autumn))) == []
  expect between("02:30", "03:31", :new_clock).minutes_gained_on(date(spring)) == []

  // These two touch, and are joined into two hours.
  expect between("02:00", "03:00", :both_clocks).minutes_gained_on(date(autumn)) == []
}
