// Lets tests write dates and times as people do.
import ./calendar { Day, Minute, TimeOfDay }
import ./clocks { Zone }

pub fn date(text: Str) -> Day {
  calendar.parse_date(text) else panic("a test has a bad date")
}

// Reads "19:30".
pub fn time_of_day(text: Str) -> TimeOfDay {
  hour = text[..2].to_int() else panic("a test has a bad hour")
  minute = text[3..].to_int() else panic("a test has a bad minute")
  hour * 60 + minute
}

// Reads "2027-03-28 19:30".
pub fn minute_at(text: Str) -> Minute { date(text[..10]) * 1440 + time_of_day(text[11..]) }

// In 2027, 02:00 to 03:00 is skipped on March 28 and repeated on October 31. Both are Sundays.
pub fn berlin() -> Zone {
  var zone = Zone(60)
  zone.add_change(minute_at("2027-03-28 01:00"), 120)
  zone.add_change(minute_at("2027-10-31 01:00"), 60)
  zone
}
