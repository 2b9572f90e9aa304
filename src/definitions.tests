import ./calendar { date_text, first_day, last_day }
import ./helpers { berlin, date }
import ./statements

fn define(text: Str) -> Definitions {
  var definitions = Definitions(), all = statements.split("in", text)
  for edit statement in all { definitions.add(edit statement) }
  definitions
}

fn report_of(text: Str) -> Text? {
  _ = define(text) catch report { return report.text() }
  none
}

fn Definitions.dates_of(self, name: Str) -> List<Text> {
  dates = @dates(name) else panic("the list is missing")
  var found = List<Text>()
  for day in first_day..=last_day {
    if dates.has(day) { found.push(date_text(day)) }
  }

  found
}

test "a zone is read with its clock changes" {
  definitions = define("""
    zone Berlin: +01:00
      +02:00 from 2027-03-28 01:00 UTC
      +01:00 from 2027-10-31 01:00 UTC
    zone "St John's": -03:30
    """)
  expect definitions.zone("Berlin") == Frozen.of(berlin())
  expect definitions.zone("St John's") == Frozen.of(Zone("St John's", -210))
}

test "a season and lists of dates are read" {
  definitions = define(
    "season: 2027-03-28 to 2027-10-30\ndates off: 2027-12-24 to 2027-12-26, 2027-05-01\ndates spare:"
  )
  expect definitions.season == DateRange { first: date("2027-03-28"), last: date("2027-10-30") }
  expect definitions.dates_of("off") == ["2027-05-01", "2027-12-24", "2027-12-25", "2027-12-26"]
  expect definitions.dates_of("spare") == []
}

test "nothing is defined twice" {
  expect report_of("season: 2027-01-01\nseason: 2027-01-01") == "in:2: there's already a season"
  expect report_of("zone A: +01:00\nzone A: +02:00") == "in:2: there's already a zone named 'A'"
  expect report_of("dates A:\ndates A:") == "in:2: there are already dates named 'A'"
}

test "a bad date or range of dates is refused" {
  expect report_of("season: 2027-02-01 to 2027-01-31")
    == "in:1: this range of dates ends before it starts"
  expect report_of("season: 2027-01-01 2027-01-31")
    == "in:1: expected nothing more, but found '2027-01-31'"
  expect report_of("dates A: 2027-02-29")
    == "in:1: expected a date such as 2027-03-28, but found '2027-02-29'"
}

test "a clock change is refused if it lacks 'UTC', is out of order or comes too soon" {
  zone = "zone A: +02:00\n +01:00 from 2027-10-31 01:00 UTC\n"
  expect report_of("{zone} +02:00 from 2028-03-26 02:00")
    == "in:3: expected 'UTC', but the statement ends"
  expect report_of("{zone} +02:00 from 2027-03-28 01:00 UTC")
    == "in:3: this change isn't later than the one before it"
  expect report_of("{zone} +00:00 from 2027-10-31 01:30 UTC")
    == "in:3: this change is so soon after the one before it that their local times overlap"
}

fn known_dates(table_lines: Str) -> Text {
  zone = define("zone A: +01:00{table_lines}").zone("A") else panic("the zone is missing")
  "{date_text(zone.known.first)} to {date_text(zone.known.last)}"
}

fn changes_at(times: [Str]) -> Text { times.map(at => "\n +02:00 from {at} UTC").join("") }

test "a zone is known for the years of its changes, as they're written" {
  expect known_dates("") == "0000-01-01 to 9999-12-31"
  expect known_dates(changes_at(["2027-03-28 01:00"])) == "2027-01-01 to 2027-12-31"
  expect known_dates(changes_at(["2016-12-31 23:59", "2020-06-01 01:00", "2028-01-01 00:00"]))
    == "2016-01-01 to 2028-12-31"
  expect known_dates(changes_at(["2027-12-31 24:00"])) == "2027-01-01 to 2027-12-31"
  expect known_dates(changes_at(["0000-01-01 00:00", "9999-12-31 24:00"]))
    == "0000-01-01 to 9999-12-31"
}

test "a zone may say that it's known for more dates or for fewer" {
  changes = each("", changes_at(["2027-03-28 01:00", "2027-10-31 01:00"]))
  range = each("2020-02-29 to 2030-01-08", "2027-06-01 to 2027-06-01", "2031-01-01 to 2031-02-01")
  expect known_dates("{changes}{each("\n ", ", ", " ")}known from {range}") == range
}

test "a zone's known dates have to be one range, after its changes" {
  zone = "zone A: +01:00\n known from 2027-01-01"
  expect report_of("{zone} to 2026-12-31") == "in:2: this range of dates ends before it starts"
  expect report_of(zone) == "in:2: expected 'to', but the statement ends"
  expect report_of("zone A: +01:00\n known 2027-01-01")
    == "in:2: expected 'from', but found '2027-01-01'"
  expect report_of("{zone} to 2027-12-31\n known from 2028-01-01 to 2028-12-31")
    == "in:3: expected nothing more after 'known from', but found 'known'"
  expect report_of("{zone} to 2027-12-31\n +02:00 from 2027-03-28 01:00 UTC")
    == "in:3: expected nothing more after 'known from', but found '+02:00'"
}

test "a transmitter is read with or without a changeover" {
  definitions = define("""
    transmitter Nauen: 5 minutes between programs
    transmitter "Ascension 2"
    Transmitter Issoudun:
      an hour 30 minutes Between Programs
    transmitter nauen: 0 minutes between programs
    zone Nauen: +01:00
    """)
  expect definitions.transmitters.map(transmitter => "{transmitter.name} {transmitter.changeover}")
    == ["Nauen 5", "Ascension 2 0", "Issoudun 90", "nauen 0"]
  expect definitions.transmitter("Ascension  2") == 1
  expect definitions.transmitter("Ascension") is none
}

test "a bad transmitter statement is refused, with what was expected" {
  expect report_of("transmitter")
    == "in:1: expected a name for the transmitter, but the statement ends"
  expect report_of("transmitter A\ntransmitter \"A\"")
    == "in:2: there's already a transmitter named 'A'"
  expect report_of("transmitter Ascension 2") == "in:1: expected ':', but found '2'"
  expect report_of("transmitter A:")
    == "in:1: expected a length such as 30 minutes, but the statement ends"
  expect report_of("transmitter A: 5 minutes")
    == "in:1: expected 'between programs', but the statement ends"
  expect report_of("transmitter A: 5 minutes between programs, B")
    == "in:1: expected nothing more, but found ','"
  expect report_of("transmitter A\nvia A")
    == "in:2: expected 'season', 'zone', 'dates', 'transmitter', 'program' or an indented line, "
      + "but found 'via'"
}
