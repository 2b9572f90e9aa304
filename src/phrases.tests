import ./airings
import ./calendar { date_text, time_text }
import ./clocks { Zone }
import ./helpers { berlin, date, time_of_day }
import ./rows { Row }

fn dates(first: Str, last: Str) -> DateRange { DateRange { first: date(first), last: date(last) } }

fn clause(range: DateRange) -> DateLists { DateLists { lists: [Frozen.of(Dates.of([range]))] } }

fn hour_on_weekdays(take zone: Zone, start: Str) -> Phrase {
  Phrase {
    name: "news",
    weekdays: Weekdays.of([0, 1, 2, 3, 4]),
    slot: Slot { zone: Frozen.of(zone), start: time_of_day(start), ending: :after(60) },
  }
}

fn Phrase.lower(self, season: DateRange) -> List<Row> {
  var found = List<Row>()
  airings.add_rows(edit found, @name, @minutes(season))
  found
}

// March 1, 2027 is a Monday.
fn Phrase.in_march(self) -> List<Text> {
  @lower(dates("2027-03-01", "2027-03-31")).map(row => {
    hours = "{time_text(row.hours.start)}-{time_text(row.hours.stop)}"
    "{date_text(row.first)} {date_text(row.last)} {row.weekdays.letters()} {hours}"
  })
}

test "a clock change starts a new row" {
  expect hour_on_weekdays(berlin(), "19:00").in_march()
    == ["2027-03-01 2027-03-26 MTWTF.. 18:00-19:00", "2027-03-29 2027-03-31 MTW.... 17:00-18:00"]
}

test "a broadcast that's shifted across midnight shifts its weekday" {
  expect hour_on_weekdays(Zone("Lima", -300), "20:00").in_march()
    == ["2027-03-02 2027-04-01 .TWTFS. 01:00-02:00"]
  expect hour_on_weekdays(Zone("Tokyo", 540), "06:00").in_march()
    == ["2027-02-28 2027-03-30 MTWT..S 21:00-22:00"]
}

test "each half of a split broadcast has its own weekdays" {
  expect hour_on_weekdays(Zone("Kathmandu", 345), "05:00").in_march()
    == ["2027-02-28 2027-03-30 MTWT..S 23:15-24:00", "2027-03-01 2027-03-31 MTWTF.. 00:00-00:15"]
}

test "dates are the listeners', and an exception wins" {
  phrase = Phrase {
    ..hour_on_weekdays(Zone("Lima", -300), "20:00"),
    only_on: clause(dates("2027-03-01", "2027-03-19")),
    except_on: clause(dates("2027-03-10", "2027-03-10")),
  }

  expect phrase.in_march()
    == ["2027-03-02 2027-03-10 .TWTFS. 01:00-02:00", "2027-03-12 2027-03-20 .TWTFS. 01:00-02:00"]
}

test "every day in doubt is reported, but only if the program is due then" {
  var phrase = hour_on_weekdays(berlin(), "02:30")
  year = dates("2027-01-01", "2027-12-31")
  expect phrase.lower(year).size == 3

  phrase.weekdays.add(6)
  expect phrase.lower(year) fails TroubledDays {
    days: [(_, :untreated(:start, :skipped)), (_, :untreated(:start, :repeated))],
  }
}
