// Days and minutes as plain numbers, counted from the start of 1970. The same numbers serve for
// universal time and for what a listener's clock shows.
import time

pub const minutes_per_day = 1440

// The calendar has the years 0000 to 9999, which are all that a date can be written with.
pub const first_day = -719_528
pub const last_day = 2_932_896
pub const total_minutes = (last_day + 1 - first_day) * minutes_per_day

pub type Day = Int where first_day <= it <= last_day

// Both ends are included.
pub data DateRange { first: Day, last: Day } where first <= last

pub const all_dates = DateRange { first: first_day, last: last_day }

// From 1 January of its first year to 31 December of its last.
pub fn DateRange.whole_years(self) -> DateRange {
  DateRange {
    first: time.Date { year: year_of(@first), month: 1, day: 1 }.day_number(),
    last: time.Date { year: year_of(@last), month: 12, day: 31 }.day_number(),
  }
}

fn year_of(day: Day) -> time.Year { time.Date.from_day_number(day).year }

pub const start_of_time = first_day * minutes_per_day
pub const end_of_time = (last_day + 1) * minutes_per_day

// The end of the last day is included, since a broadcast may stop there.
pub type Minute = Int where start_of_time <= it <= end_of_time

// An amount of time, which may be none.
pub type Minutes = Int where 0 <= it <= total_minutes

// Minutes since midnight, from 00:00 to 24:00.
pub type TimeOfDay = Int where 0 <= it <= minutes_per_day

pub fn midnight(day: Day) -> Minute { day * minutes_per_day }

// Monday is 0.
pub type Weekday = Int where 0 <= it < 7

pub fn weekday(day: Day) -> Weekday {
  claim result + 1 == time.Date.from_day_number(day).weekday()

  (day + 3).floor_mod(7)
}

// Both ends are included, and a range such as Friday to Monday runs through the weekend.
pub fn weekday_range(first: Weekday, last: Weekday) -> List<Weekday> {
  claim every day: Weekday {
    result.has(day)
      == if first <= last { first <= day <= last } else { day >= first or day <= last }
  }

  List.filled_by((last - first).floor_mod(7) + 1, step => Weekday((first + step) % 7))
}

pub data Weekdays { included: [Bool; 7] = [false; 7] }

pub fn Weekdays.of(days: [Weekday]) -> Weekdays {
  claim every day: Weekday { result.included[day] == days.has(day) }

  var weekdays = Weekdays {}
  for day in days { weekdays.add(day) }
  weekdays
}

pub fn Weekdays.has(self, day: Weekday) -> Bool { @included[day] }

pub fn Weekdays.add(edit self, day: Weekday) { @included[day] = true }

// One place for each day from Monday to Sunday, as in "MTWTF..".
pub fn Weekdays.letters(self) -> Text {
  var letters = ""
  for day in 0..7 {
    letters.add(if @has(day) { "MTWTFSS"[day..day + 1] } else { "." })
  }

  letters
}

pub fn parse_date(text: Str) -> Day? { (try time.Date.parse(text)).day_number() }

pub fn date_text(day: Day) -> Text { "{time.Date.from_day_number(day)}" }

pub fn time_text(minutes: TimeOfDay) -> Text {
  "{(minutes / 60).zero_pad(2)}:{(minutes % 60).zero_pad(2)}"
}

pub fn day_of(minute: Minute) -> Day { minute.floor_div(minutes_per_day) }

pub fn minute_text(minute: Minute) -> Text {
  "{date_text(day_of(minute))} {time_text(minute.floor_mod(minutes_per_day))}"
}
