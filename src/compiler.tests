import ./helpers { compile_text, plain_rows, texts_of }
import ./calendar

const clocks = """
  zone Berlin: +01:00, +02:00 from 2027-03-28 01:00 UTC, +01:00 from 2027-10-31 01:00 UTC
  season: 2027-01-01 to 2027-12-31
  """

fn errors_of(text: Str, others: Str? = clocks) -> List<Text> {
  _ = compile_text(text, others) catch errors { return texts_of(errors.reports) }
  []
}

fn warnings_of(text: Str) -> List<Text> { texts_of(compile_text(text, clocks).warnings) }

test "rows follow the order of the programs, which may use what a later file defines" {
  text = "program b: daily at 20:00 for an hour in Berlin\nprogram a: daily at 20:00 for an hour in Berlin"
  rows = plain_rows(compile_text(text, clocks))
  expect rows.map(row => row.program) == ["b", "b", "b", "a", "a", "a"]
}

test "every time in doubt is reported, with what to add" {
  expect errors_of("""
    program a: daily at 02:30 for an hour in Berlin, if repeated cancel
    program b: daily from 23:00 to 02:30 in Berlin, if skipped cancel
    program c: Sundays from 02:30 to 03:15 in Berlin, if skipped use the old clock, if repeated cancel
    """)
    == [
      "in:1: 'a' of 2027-03-28 starts at a local time that's skipped by a clock change; "
        + "add 'if skipped' with 'use the old clock', 'use the new clock' or 'cancel'",
      "in:2: 'b' of 2027-10-30 has its last minute at a local time that's repeated by a clock "
        + "change; add 'if repeated' with 'use the old clock', 'use the new clock', "
        + "'use both clocks' or 'cancel'",
      "in:3: 'c' of 2027-03-28 has no time left on the air, by the clock that its phrase says to use",
    ]
}

test "each bad program is reported, and two can't share a name" {
  expect errors_of("program a: daily\nprogram \"a\": daily at noon for an hour in Berlin") == [
    "in:1: expected 'at' or 'from', but the statement ends",
    "in:2: there's already a program named 'a'",
  ]
}

fn programs_named(all: [Str]) -> Text {
  all.map(name => "program \"{name}\": daily at noon for an hour in Berlin").join("\n")
}

test "two programs can't have names that look the same" {
  (first, second) = each(
    ("N", "N "),
    (" N", "N"),
    ("N", "N\u{a0}"),
    ("N", "N\u{200b}"),
    ("Late News", "Late  News"),
    ("Late News", "Late\u{a0}News"),
    ("Caf\u{e9}", "Cafe\u{301}"),
    ("Caf\u{e9}", "Cafe\u{200b}\u{301}"),
  )
  expect errors_of(programs_named([first, second]))
    == ["in:2: there's already a program named '{first}', which looks the same in a row"]
}

test "names differ if their case, their accents or their words do" {
  expect errors_of(programs_named(["Cafe", "cafe", "Caf\u{e9}", "Ca fe"])) == []
}

test "a name has to be visible" {
  name = each("", " ", "\u{200b}", "\u{3164} \u{a0}")
  expect errors_of(programs_named([name]))
    == ["in:1: expected a name for the program, but found \"{name}\""]
}

test "a bad zone isn't also reported as missing" {
  expect errors_of("zone A +01:00\nprogram a: daily at noon for an hour in A")
    == ["in:1: expected ':', but found '+01:00'"]
}

test "a clause that isn't indented is an error, and isn't lost" {
  expect errors_of("program a: daily at noon for an hour in Berlin\nexcept on 2027-05-01") == [
    "in:2: expected 'season', 'zone', 'dates', 'transmitter', 'program' or an indented line, "
      + "but found 'except'",
  ]
}

test "a source needs a season" {
  expect errors_of("", others: none)
    == ["in:1: there's no season; add a line such as 'season: 2027-03-28 to 2027-10-30'"]
}

test "a broadcast that a clock change stretches or shrinks gets a warning" {
  text = """
    program a: daily from 23:00 to 04:00 in Berlin
    program fixed: daily at 23:00 for 5 hours in Berlin
    program off: weekdays from 23:00 to 04:00 in Berlin
    """
  expect warnings_of(text) == [
    "in:1: 'a' of 2027-03-27 is 60 minutes shorter, because the clocks change during it",
    "in:1: 'a' of 2027-10-30 is 60 minutes longer, because the clocks change during it",
  ]
}

test "a broadcast that's one minute longer gets a warning, on the only day of a season" {
  text = """
    season: 2027-06-01
    zone Here: +00:01, +00:00 from 2027-06-01 12:00 UTC
    program a: daily from 11:00 to 13:00 in Here
    """
  expect texts_of(compile_text(text).warnings)
    == ["in:3: 'a' of 2027-06-01 is 1 minute longer, because the clocks change during it"]
}

test "a second list of holidays isn't ignored because its accent was typed another way" {
  expect errors_of("""
    dates F\u{ea}tes: 2027-05-01
    dates Fe\u{302}tes: 2027-07-14
    program a: daily at noon for an hour in Berlin, except on F\u{ea}tes
    """)
    == ["in:2: there are already dates named 'Fe\u{302}tes'"]
}

test "a stale zone is reported after bad phrases, and hides times in doubt" {
  text = """
    zone "S\u{e3}o Paulo": -03:00
      known from 2027-01-02 to 2027-12-31
    program early: daily at 02:30 for an hour in Berlin
    program never: daily at noon for an hour in "Sa\u{303}o  Paulo", only on 2020-01-01
    """
  expect errors_of(text) == [
    "in:1: zone 'S\u{e3}o Paulo' is only known from 2027-01-02 to 2027-12-31, which doesn't cover "
      + "the season; list more changes, or write 'known from DATE to DATE' after them",
  ]
  expect errors_of("{text}\nprogram bad: daily")
    == ["in:5: expected 'at' or 'from', but the statement ends"]
}

test "a program with no rows gets one warning, in its turn, whatever the cause" {
  phrase = each(
    "daily at noon for an hour in Berlin, only on 2026-07-01",
    "daily at noon for an hour in Berlin, except on 2027-01-01 to 2027-12-31",
    "Mondays at noon for an hour in Berlin, only on 2027-07-01",
    "daily from 02:30 to 04:00 in Berlin, only on 2027-03-28, if skipped cancel",
  )
  expect warnings_of("""
    program c: daily from 01:00 to 04:00 in Berlin, only on 2027-10-31
    program b:
      {phrase}
    program a: daily from 01:00 to 04:00 in Berlin, only on 2027-03-28
    """)
    == [
      "in:1: 'c' of 2027-10-31 is 60 minutes longer, because the clocks change during it",
      "in:2: 'b' has no broadcasts this season",
      "in:4: 'a' of 2027-03-28 is 60 minutes shorter, because the clocks change during it",
    ]
}

test "each of both clocks' broadcasts is judged, but no warning is given twice" {
  // 01:00 to 02:00 is repeated, and then a second change repeats or skips the times around 12:30.
  (second_change, changes): (Str, List<Str>) = each(
    ("+00:00 from 2027-06-01 12:00 UTC", ["60 minutes longer"]),
    ("+00:15 from 2027-06-01 12:00 UTC", ["60 minutes longer", "45 minutes longer"]),
    ("+02:00 from 2027-06-01 06:00 UTC", ["60 minutes shorter"]),
  )
  expect warnings_of("""
    zone Here: +02:00, +01:00 from 2027-06-01 00:00 UTC, {second_change}
    program a: daily from 01:30 to 12:30 in Here, if repeated use both clocks
    """)
    == changes.map(
      change => "in:2: 'a' of 2027-06-01 is {change}, because the clocks change during it"
    )
}

test "a time in doubt, or a change of length, isn't repeated for each transmitter" {
  night = "transmitter A\ntransmitter B\nprogram a: daily from 01:00 to"
  rest = "in Berlin, via B, A, only on 2027-03-28"
  expect warnings_of("{night} 04:00 {rest}")
    == ["in:3: 'a' of 2027-03-28 is 60 minutes shorter, because the clocks change during it"]
  expect errors_of("{night} 02:30 {rest}")
    == errors_of("\n\nprogram a: daily from 01:00 to 02:30 in Berlin, only on 2027-03-28")
}

test "clashes follow the order of programs and then of transmitters, and other errors hide them" {
  text = """
    transmitter B
    transmitter A
    program c: daily at noon for an hour in Berlin, via A, B
    program b: Fridays at 12:30 for an hour in Berlin, via A
    program a: Sundays at noon for a minute in Berlin, via A, B
    """
  expect errors_of(text) == [
    "in:4: 'b' clashes with 'c' on 'A', first at 2027-01-01 11:30 UTC and last on 2027-12-31",
    "in:5: 'a' clashes with 'c' on 'B', first at 2027-01-03 11:00 UTC and last on 2027-12-26",
    "in:5: 'a' clashes with 'c' on 'A', first at 2027-01-03 11:00 UTC and last on 2027-12-26",
  ]

  in_doubt = errors_of("{text}\nprogram d: daily at 02:30 for an hour in Berlin, via A")
  expect in_doubt.map(error => copy error[..23])
    == ["in:6: 'd' of 2027-03-28", "in:6: 'd' of 2027-10-31"]
}

// The programs are never on at the same time, and start on line 4.
fn with_clauses(programs: [(Str, Str)]) -> Text {
  var text = "transmitter A\ntransmitter B\ntransmitter C"
  for at, (name, clauses) in programs {
    text += "\nprogram {name}: daily at {at + 1} pm for an hour in Berlin, {clauses}"
  }

  text
}

test "a program may give way to earlier and later ones, by any spelling" {
  expect errors_of(with_clauses([
    ("\"a 1\"", "via A, B"),
    ("b", "gives way to \"a  1\" and c, via B, C"),
    ("c", "via C, A, gives way to \"a 1\""),
  ])) == []
}

test "a program can't give way to one that's unknown, listed twice or never on its transmitters" {
  expect errors_of(with_clauses([
    ("a", "via A, gives way to c,\n  D"),
    ("b", "via B, gives way to c"),
    ("c", "via A, C"),
  ]))
    == [
      "in:5: there's no program named 'D'",
      "in:6: 'b' gives way to 'c', but they share no transmitter",
    ]
  expect errors_of(with_clauses([("a", "via A, gives way to b, \" b\""), ("b", "via A")]))
    == ["in:4: ' b' is already listed after 'gives way to'"]
}

test "with no transmitters, there's none to give way on" {
  expect errors_of("{programs_named(["a", "b"])}, gives way to a")
    == ["in:2: 'b' gives way to 'a', but they share no transmitter"]
}

test "each program on a circle is reported, even if no transmitter carries them all" {
  expect errors_of(with_clauses([
    ("outside", "via A, gives way to a"),
    ("a", "via A, B, gives way to self, b"),
    ("b", "via B, C, gives way to c"),
    ("c", "via C, A, gives way to a"),
    ("self", "via A, gives way to self"),
  ]))
    == [
      "in:5: 'a' gives way to 'b', which makes a circle",
      "in:6: 'b' gives way to 'c', which makes a circle",
      "in:7: 'c' gives way to 'a', which makes a circle",
      "in:8: 'self' gives way to 'self', which makes a circle",
    ]
}

test "a program is warned of each transmitter where it has nothing left, unless that's all of them" {
  expect warnings_of("""
    transmitter C
    transmitter B
    transmitter A
    program some: daily from 01:00 to 04:00 in Berlin, via A, B, C, gives way to day, only on 2027-03-28
    program all: daily from 01:00 to 04:00 in Berlin, via A, C, gives way to day, only on 2027-03-28
    program day: daily at 00:00 for 24 hours in Berlin, via A, C
    """)
    == [
      "in:4: 'some' of 2027-03-28 is 60 minutes shorter, because the clocks change during it",
      "in:4: 'some' has no broadcasts on 'C' this season",
      "in:4: 'some' has no broadcasts on 'A' this season",
      "in:5: 'all' has no broadcasts this season",
      "in:1: 'C' is on the air from 2026-12-31 23:00 UTC, so check it against the previous season",
      "in:3: 'A' is on the air from 2026-12-31 23:00 UTC, so check it against the previous season",
    ]
}

test "the longest changeover reaches from one end of the calendar to the other" {
  text = """
    season: 0000-01-01 to 9999-12-31
    zone Here: +00:00
    transmitter A: {calendar.total_minutes} minutes between programs
    program last: daily at 23:59 for a minute in Here, only on 9999-12-31, via A
    program first: daily at 00:00 for a minute in Here, only on 0000-01-01, via A
    """
  expect errors_of(text, others: none) == [
    "in:5: 'first' clashes with 'last' on 'A', first at 9999-12-31 23:59 UTC and last on 9999-12-31",
  ]
  schedule = compile_text("{text}, gives way to last")
  expect texts_of(schedule.warnings) == [
    "in:5: 'first' has no broadcasts this season",
    "in:3: 'A' is on the air until 9999-12-31 24:00 UTC, so check it against the next season",
  ]
}

test "the warnings about other seasons are at a transmitter's first line, 'from' before 'until'" {
  expect warnings_of("""
    program a: daily at 00:30 for 25 hours in Berlin, via A, B
    transmitter B:
      5 minutes between programs
    transmitter Idle: 99999 hours between programs
    transmitter A
    """)
    == [
      "in:2: 'B' is on the air from 2026-12-31 23:30 UTC, so check it against the previous season",
      "in:2: 'B' is on the air until 2028-01-01 00:30 UTC, so check it against the next season",
      "in:5: 'A' is on the air from 2026-12-31 23:30 UTC, so check it against the previous season",
      "in:5: 'A' is on the air until 2028-01-01 00:30 UTC, so check it against the next season",
    ]
  expect warnings_of("program a: daily at 00:30 for 25 hours in Berlin") == []
}

test "a lead-in's bad length is reported at the program's line, wherever it's written" {
  length = each("0 minutes", "2 hours", "99999999999 hours", "90 seconds", "-3 minutes")
  errors = errors_of("\n{programs_named(["a"])},\n  with {length} of lead-in")
  expect errors.map(error => copy error[..5]) == ["in:2:"]
}

test "a lead-in may start with the calendar, but not before it" {
  (declared, via) = each(("", ""), ("transmitter A", "via A"))
  text = """
    season: 0000-01-01 to 0000-01-02
    zone Here: +00:00
    {declared}
    program a: daily at 00:05 for an hour in Here {via} with
    """
  expect errors_of("{text} 5 minutes of lead-in", others: none) == []
  expect errors_of("{text} 6 minutes of lead-in", others: none)
    == ["in:4: 'a' of 0000-01-01 falls outside the years 0000 to 9999"]
}
