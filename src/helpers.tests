// Lets tests write dates and times as people do.
import ./calendar { Day, Minute, TimeOfDay }

pub fn date(text: Str) -> Day {
  calendar.parse_date(text) else panic("a test has a bad date")
}

// Reads "19:30".
pub fn time_of_day(text: Str) -> TimeOfDay {
  hour = text[..2].to_int() else panic("a test has a bad hour")
  minute = text[3..].to_int() else panic("a test has a bad minute")
  hour * 60 + minute
}

// Reads "2027-03-28 19:30".
pub fn minute_at(text: Str) -> Minute { date(text[..10]) * 1440 + time_of_day(text[11..]) }
