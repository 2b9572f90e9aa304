// A season is only compiled by clock tables that reach as far as it does.
import ./helpers { compile_text, plain_rows }
import ./rows { Row }

type Year = Int where 2026 <= it <= 2028

// The days at and beside the ends of a year, and one in between.
const days_of_year: List<Text> = ["01-01", "01-02", "07-01", "12-30", "12-31"]
type DayOfYear = Int where 0 <= it < 5

data Date { year: Year, day: DayOfYear }
type Dates = List<Date> where it.size <= 3

// Dates are compared as text, which puts them in order.
fn in_order(dates: [Date]) -> List<Text> {
  dates.map(date => "{date.year}-{days_of_year[date.day]}").sorted()
}

fn range_of(ends: [Date; 2]) -> (Text, Text) { (in_order(ends)[0], in_order(ends)[1]) }

data Table { changes: Dates, is_at_end_of_day: Bool, stated: [Date; 2]?, mentions: Mentions }
type Mentions = Int where 0 <= it <= 2

fn Table.text(self) -> Text {
  var dates = in_order(@changes), text = "+01:00"
  dates.dedup()
  for date in dates {
    text += ", +01:00 from {date} {if @is_at_end_of_day { "24:00" } else { "00:00" }} UTC"
  }

  if @stated.map(range_of) is some((first, last)) { text += ", known from {first} to {last}" }
  text
}

fn Table.known(self) -> (Text, Text)? {
  if @stated is some(ends) { return range_of(ends) }
  years = @changes.map(date => date.year)
  ("{try years.min()}-01-01", "{try years.max()}-12-31")
}

test "each named zone that isn't known all season gets one error" (
  season: [Date; 2],
  tables: [Table; 3],
) {
  (first, last) = range_of(season)
  var zones = "", programs = "", expected = List<Text>()
  for at, each_table in tables {
    zones += "zone z{at}: {each_table.text()}\n"
    for mention in 0..each_table.mentions {
      // The programs name the zones in the opposite order.
      programs = "program p{at}-{mention}: Mondays at noon for an hour in z{at}\n{programs}"
    }

    (from, to) = each_table.known() else continue
    if each_table.mentions > 0 and (first < from or to < last) {
      expected.push("in:{at + 1}: zone 'z{at}' is only known from {from} to {to}")
    }
  }

  text = "{zones}season: {first} to {last}\n{programs}"
  _ = compile_text(text) catch errors {
    reported = errors.reports.map(report => copy report.text().cut(',').0)
    expect not reported.is_empty() and reported == expected
    return
  }

  expect expected == []
}

fn rows_by_table_of(first_year: Int, last_year: Int, season: [Date; 2]) -> List<Row>? {
  (first, last) = range_of(season)
  var text = "season: {first} to {last}\nprogram a: daily at 19:00 for an hour in A\nzone A: +01:00"
  for year in first_year..=last_year {
    text += ", +02:00 from {year}-03-28 01:00 UTC, +01:00 from {year}-10-28 01:00 UTC"
  }

  plain_rows(compile_text(text) catch _ { return none })
}

test "a table that lacks some years gives the rows of the full table, or none" (
  season: [Date; 2],
  one_end: Year,
  other_end: Year,
) {
  right = rows_by_table_of(2025, 2029, season)
  expect right is not none

  found = rows_by_table_of(min(one_end, other_end), max(one_end, other_end), season)
  expect found is none or found == right
}
