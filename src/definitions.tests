import ./calendar { date_text, first_day, last_day }
import ./helpers { berlin, date }
import ./statements

fn define(text: Str) -> Definitions {
  var definitions = Definitions(), all = statements.split("in", text)
  for edit statement in all { definitions.add(edit statement) }
  definitions
}

fn report_of(text: Str) -> Text? {
  _ = define(text) catch report { return report.text() }
  none
}

fn Definitions.dates_of(self, name: Str) -> List<Text> {
  dates = @dates(name) else panic("the list is missing")
  var found = List<Text>()
  for day in first_day..=last_day {
    if dates.has(day) { found.push(date_text(day)) }
  }

  found
}

test "a table of clock changes" {
  definitions = define("""
    zone Berlin: +01:00
      +02:00 from 2027-03-28 01:00 UTC
      +01:00 from 2027-10-31 01:00 UTC
    zone "St John's": -03:30
    """)
  expect definitions.zone("Berlin") == Frozen.of(berlin())
  expect definitions.zone("St John's") == Frozen.of(Zone(-210))
}

test "a season and lists of dates" {
  definitions = define(
    "season: 2027-03-28 to 2027-10-30\ndates off: 2027-12-24 to 2027-12-26, 2027-05-01\ndates spare:"
  )
  expect definitions.season == DateRange { first: date("2027-03-28"), last: date("2027-10-30") }
  expect definitions.dates_of("off") == ["2027-05-01", "2027-12-24", "2027-12-25", "2027-12-26"]
  expect definitions.dates_of("spare") == []
}

test "nothing is defined twice" {
  expect report_of("season: 2027-01-01\nseason: 2027-01-01") == "in:2: there's already a season"
  expect report_of("zone A: +01:00\nzone A: +02:00") == "in:2: there's already a zone named 'A'"
  expect report_of("dates A:\ndates A:") == "in:2: there are already dates named 'A'"
}

test "bad dates" {
  expect report_of("season: 2027-02-01 to 2027-01-31")
    == "in:1: this range of dates ends before it starts"
  expect report_of("season: 2027-01-01 2027-01-31")
    == "in:1: expected nothing more, but found '2027-01-31'"
  expect report_of("dates A: 2027-02-29")
    == "in:1: expected a date such as 2027-03-28, but found '2027-02-29'"
}

test "bad changes" {
  zone = "zone A: +02:00\n +01:00 from 2027-10-31 01:00 UTC\n"
  expect report_of("{zone} +02:00 from 2028-03-26 02:00")
    == "in:3: expected 'UTC', but the statement ends"
  expect report_of("{zone} +02:00 from 2027-03-28 01:00 UTC")
    == "in:3: this change isn't later than the one before it"
  expect report_of("{zone} +00:00 from 2027-10-31 01:30 UTC")
    == "in:3: this change is so soon after the one before it that their local times overlap"
}
