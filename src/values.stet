// Reads the times, lengths, weekdays and dates that statements are made of.
import ./calendar { DateRange, Day, Minutes, TimeOfDay, Weekday, Weekdays, minutes_per_day }
import ./clocks { Offset }
import ./slots { Length }
import ./statements { Statement }

pub fn date(edit statement: Statement) -> Day {
  statement.eat_parsed(calendar.parse_date)
    else fail statement.expected("a date such as 2027-03-28")
}

// Reads what may follow a date to make it a range, as in "to 2027-12-26".
pub fn range_from(edit statement: Statement, first: Day) -> DateRange {
  last = if statement.eat("to") { date(edit statement) } else { first }
  if last < first {
    fail statement.refusal("this range of dates ends before it starts")
  }

  DateRange { first, last }
}

// Reads "01:00 UTC". The last word is required, so that a local time isn't taken for one.
pub fn universal_time(edit statement: Statement) -> TimeOfDay {
  time = statement.eat_parsed(parse_24_hour) else fail statement.expected("a time such as 01:00")
  statement.need("UTC")
  time
}

pub fn offset(edit statement: Statement) -> Offset {
  statement.eat_parsed(parse_offset)
    else fail statement.expected("an offset such as +01:00 or -03:30")
}

fn parse_offset(word: Str) -> Offset? {
  if word.strip_prefix("-") is some(behind) { return Offset.of(-(try parse_24_hour(behind))) }
  Offset.of(try parse_24_hour(try word.strip_prefix("+")))
}

// The hour needs both digits, since 7:30 might have been meant for the evening.
fn parse_24_hour(word: Str) -> TimeOfDay? {
  (hour, minute) = word.cut(':')
  TimeOfDay.of((try parse_clock_digits(hour)) * 60 + try parse_clock_digits(try minute))
}

// Reads 00 to 59.
fn parse_clock_digits(digits: Str) -> Int? {
  number = try parse_number(digits)
  if digits.size == 2 and number < 60 { number } else { none }
}

const number_words: List<Text> = [
  "one", "two", "three", "four", "five", "six", "seven", "eight", "nine", "ten", "eleven", "twelve",
]

fn parse_number(word: Str) -> Int? {
  if number_words.find_where(name => name == word) is some(index) { return index + 1 }
  Int.of(try word.parse_digits(10))
}

// Reads "seven", "7" or "7:30" as minutes past twelve o'clock.
fn parse_12_hour(word: Str) -> Int? {
  (hour_text, minute_text) = word.cut(':')
  hour = try parse_number(hour_text)
  minute = if minute_text is some(digits) { try parse_clock_digits(digits) } else { 0 }
  if 1 <= hour <= 12 { hour % 12 * 60 + minute } else { none }
}

const noon = 12 * 60

// Their hours leave out "twelve in the evening" and the like, whose day would be a guess.
table PartOfDay | words: Str         | first_hour: Int | last_hour: Int {
  am            | "am"               | 0               | 11
  pm            | "pm"               | 12              | 23
  morning       | "in the morning"   | 1               | 11
  afternoon     | "in the afternoon" | 12              | 18
  evening       | "in the evening"   | 16              | 23
}

// A time such as 10:00 is `unmarked`. It's read on the 24-hour clock, but would fit the other too.
type Notation = twelve_hour | unmarked | unmistakable

pub type WrittenTime { pub readonly time: TimeOfDay, notation: Notation }

// "From 10:00 to 11:00 pm" may be meant to last one hour, or thirteen.
pub fn is_unclear_pair(start: WrittenTime, stop: WrittenTime) -> Bool {
  (start.notation, stop.notation) is (:twelve_hour, :unmarked) | (:unmarked, :twelve_hour)
}

// "midnight" is the end of a day, like 24:00.
pub fn time_of_day(edit statement: Statement) -> WrittenTime {
  if statement.eat("noon") { return WrittenTime { time: noon, notation: :unmistakable } }
  if statement.eat("midnight") {
    return WrittenTime { time: minutes_per_day, notation: :unmistakable }
  }

  not_a_time = statement.expected("a time such as 07:30, 7:30 am or seven in the evening")
  word = statement.eat_parsed(text => some("{text}")) else fail not_a_time

  for part in PartOfDay.all {
    // Its words may be joined to the number, as in 7pm.
    if not (word.ends_with(part.words) or statement.eat(part.words)) { continue }
    past_twelve = parse_12_hour(word.trim_suffix(part.words)) else fail not_a_time
    time = if part.first_hour < 12 { past_twelve } else { noon + past_twelve }
    if time / 60 < part.first_hour or time / 60 > part.last_hour {
      fail statement.refusal("that hour isn't {part.words}")
    }

    return WrittenTime { time, notation: :twelve_hour }
  }

  WrittenTime {
    time: parse_24_hour(word) else fail not_a_time,
    notation: if parse_12_hour(word) is none { :unmistakable } else { :unmarked },
  }
}

pub fn length(edit statement: Statement) -> Length {
  Length.of(amount_of_time(edit statement))
    else fail statement.refusal("a broadcast has to last at least a minute")
}

// Reads "30 minutes", "an hour" or "2 hours 15 minutes".
pub fn amount_of_time(edit statement: Statement) -> Minutes {
  count = if statement.eat("an") or statement.eat("a") {
    1
  } else {
    statement.eat_parsed(parse_number) else fail statement.expected("a length such as 30 minutes")
  }

  var minutes = i128(count)
  if statement.eat("hours") or statement.eat("hour") {
    minutes *= 60
    if statement.eat_parsed(parse_number) is some(more) {
      if not eat_minutes(edit statement) { fail statement.expected("'minutes'") }
      minutes += more
    }
  } else if not eat_minutes(edit statement) {
    fail statement.expected("'hours' or 'minutes'")
  }

  Minutes.of(minutes) else fail statement.refusal("that's longer than the years 0000 to 9999")
}

fn eat_minutes(edit statement: Statement) -> Bool {
  statement.eat("minutes") or statement.eat("minute")
}

// Steps over the comma, the "and" or both that come between the items of a list.
pub fn eat_separator(edit statement: Statement) -> Bool {
  has_comma = statement.eat(",")
  statement.eat("and") or has_comma
}

// Reads a list such as "Mondays, Wed to Fri and weekends".
pub fn weekdays(edit statement: Statement) -> Weekdays {
  var days = List<Weekday>()
  loop {
    days.append(run_of_weekdays(edit statement))
    if not eat_separator(edit statement) { return Weekdays.of(days) }
  }
}

fn run_of_weekdays(edit statement: Statement) -> List<Weekday> {
  if statement.eat("daily") { return [0, 1, 2, 3, 4, 5, 6] }
  if statement.eat("weekdays") { return [0, 1, 2, 3, 4] }
  if statement.eat("weekends") { return [5, 6] }

  first = statement.eat_parsed(parse_weekday)
    else fail statement.expected("days such as daily, weekdays or Mondays")
  if not statement.eat("to") { return [first] }

  last = statement.eat_parsed(parse_weekday) else fail statement.expected("a day of the week")
  calendar.weekday_range(first, last)
}

const weekday_names: List<Text> = [
  "monday", "tuesday", "wednesday", "thursday", "friday", "saturday", "sunday",
]

fn parse_weekday(word: Str) -> Weekday? {
  Weekday(
    try weekday_names.find_where(name => word == name or word == "{name}s" or word == name[..3])
  )
}
