// Lets tests compile a text, write dates and times as people do, and count the rows that some days
// need.
import ./calendar { DateRange, Day, Minute, TimeOfDay }
import ./clocks { Zone }
import ./compiler { Schedule }
import ./reports { Report }
import ./rows { Row }
import ./sources { SourceFile }

// The text is in a file named "in", and any `clocks` are in a second file.
pub fn compile_text(text: Str, clocks: Str? = none) -> Schedule {
  var files: List<SourceFile> = [SourceFile { name: "in", text }]
  if clocks is some(more) { files.push(SourceFile { name: "clocks", text: more }) }
  compiler.compile(files)
}

pub fn texts_of(reports: [Report]) -> List<Text> { reports.map(report => report.text()) }

pub fn plain_rows(schedule: Schedule) -> List<Row> {
  :plain(rows) = schedule.listing else panic("a test's source has transmitters")
  rows
}

pub fn date(text: Str) -> Day {
  calendar.parse_date(text) else panic("a test has a bad date")
}

// Writes "19:30". Models use it and `time_of_day`, so neither may call the compiler's code.
pub fn digits(minutes: Int) -> Text { "{(minutes / 60).zero_pad(2)}:{(minutes % 60).zero_pad(2)}" }

// Reads "19:30".
pub fn time_of_day(text: Str) -> TimeOfDay {
  hour = text[..2].to_int() else panic("a test has a bad hour")
  minute = text[3..].to_int() else panic("a test has a bad minute")
  hour * 60 + minute
}

// Reads "2027-03-28 19:30".
pub fn minute_at(text: Str) -> Minute { date(text[..10]) * 1440 + time_of_day(text[11..]) }

// In 2027, 02:00 to 03:00 is skipped on March 28 and repeated on October 31. Both are Sundays.
pub fn berlin() -> Zone {
  var zone = Zone("Berlin", 60)
  zone.add_change(minute_at("2027-03-28 01:00"), 120)
  zone.add_change(minute_at("2027-10-31 01:00"), 60)
  zone.known = DateRange { first: date("2027-01-01"), last: date("2027-12-31") }
  zone
}

fn is_one_row(days: [Int]) -> Bool {
  every day in days[0]..=days[days.size - 1] {
    days.has(day) == days.any(other => (other - day) % 7 == 0)
  }
}

// Tries every way to cut the days into stretches that are one row each.
pub fn fewest_rows(days: [Int]) -> Int {
  var fewest: List<Int> = [0]
  for end in 1..=days.size {
    var best = end
    for cut in 0..end {
      if is_one_row(days[cut..end]) { best = min(best, fewest[cut] + 1) }
    }

    fewest.push(best)
  }

  fewest[days.size]
}
