// Reads a printed table back, and checks that it's short. Days and minutes count from Monday,
// March 1, 2027.
import time
import ./compiler { Schedule }
import ./drawn
import ./helpers { fewest_rows, time_of_day }
import ./listings { Listing }
import ./output

fn day_in(text: Str) -> Int {
  time.days_between(drawn.day_zero(), time.Date.parse(text) else panic("a bad date"))
}

pub data PrintedRow { name: Text, first: Int, last: Int, letters: Text, start: Int, stop: Int }

fn read_row(line: Str) -> PrintedRow {
  [first, last, letters, start, stop, name] = line.words().list() else panic("a bad row")
  expect time_of_day(start) < time_of_day(stop) <= 1440
  PrintedRow {
    name,
    first: day_in(first),
    last: day_in(last),
    letters,
    start: time_of_day(start),
    stop: time_of_day(stop),
  }
}

pub fn read_table(listing: Listing) -> List<PrintedRow> {
  output.as_table(listing).lines()[1..].map(read_row)
}

// What `--transmitter` would print.
pub fn listing_of(schedule: Schedule, transmitter: Str) -> Listing {
  schedule.listing.only(transmitter) else panic("a test names an unknown transmitter")
}

// Does what a transmitter would. A minute that's in two rows is listed twice.
pub fn transmitted_minutes(rows: [PrintedRow]) -> List<Int> {
  var minutes = List<Int>()
  for row in rows {
    for day in row.first..=row.last {
      if row.letters[day.floor_mod(7)] == '.' { continue }
      for minute in row.start..row.stop { minutes.push(day * 1440 + minute) }
    }
  }

  minutes.sorted()
}

// Cuts the minutes at each gap and each midnight, and lists the days that have each start and stop.
fn days_by_hours(minutes: [Int]) -> Map<(Int, Int), List<Int>> {
  var days = Map<(Int, Int), List<Int>>(), start = 0
  for at, minute in minutes {
    time = minute.floor_mod(1440)
    if time == 0 or minutes.get(at - 1) != minute - 1 { start = time }
    if time == 1439 or minutes.get(at + 1) != minute + 1 {
      days.get_or_insert((start, time + 1), []).push(minute.floor_div(1440))
    }
  }

  days
}

pub fn expect_short_list(rows: [PrintedRow], minutes: [Int]) {
  expect rows.map(row => row.first * 1440 + row.start).is_sorted()
  for hours, days in days_by_hours(minutes) {
    alike = rows.filter(row => (row.start, row.stop) == hours)
    expect alike.size == fewest_rows(days)
    expect alike.all(row => days.has(row.first) and days.has(row.last))
    expect every at in 1..alike.size { alike[at - 1].last < alike[at].first }
  }
}
