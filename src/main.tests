// These tests run the real main on a simulated machine.
import server/scenarios { CommandResult, run_command, start_command, write_file }
import ./command/runs {
  berlin_clocks, example_clocks, example_season, heading, news_in, run_source, with_files,
}

with scenarios

test "the example" {
  expect run_source(example_season) == CommandResult {
    stdout: """
      first       last        days     start  stop   program
      2027-03-29  2027-05-05  MTWTF..  17:00  17:30  Evening News
      2027-05-07  2027-05-14  MTWTF..  17:00  17:30  Evening News
      2027-05-18  2027-10-29  MTWTF..  17:00  17:30  Evening News
      2027-04-03  2027-10-30  .....S.  01:00  02:00  Mailbag
      2027-03-27  2027-10-28  MTWT.SS  23:45  24:00  Daybreak
      2027-03-28  2027-10-29  MTWTF.S  00:00  00:45  Daybreak
      2027-03-27  2027-04-03  .....S.  15:30  15:45  Night Owl
      2027-04-03  2027-09-25  .....S.  16:30  16:45  Night Owl
      2027-10-09  2027-10-23  .....S.  15:30  15:45  Night Owl

      """,
  }
}

test "one time in doubt means no rows at all" {
  early = "program Early: daily at 02:00 for an hour in Berlin"
  expect run_source("\n{early}", clocks: example_clocks + example_season) == CommandResult {
    exit_code: 1,
    stderr: "season:2: 'Early' of 2027-03-28 starts at a local time that's skipped by a clock "
      + "change; add 'if skipped' with 'use the old clock', 'use the new clock' or 'cancel'\n",
  }
}

test "a warning doesn't hold back the rows" {
  season = "season: 2027-03-28\nprogram Night: daily from 01:00 to 04:00 in Berlin"
  expect run_source(season) == CommandResult {
    stdout: heading + "2027-03-28  2027-03-28  ......S  00:00  02:00  Night\n",
    stderr: "warning: season:2: 'Night' of 2027-03-28 is 60 minutes shorter, "
      + "because the clocks change during it\n",
  }
}

test "every file is compiled, and every name is printed in full" {
  names = ["N", "n", "Caf\u{e9}", "Новости, #1", "新闻", "Late  News", "Late ".repeat(40) + "News"]
  with_files("season: 2027-01-08", () => {
    var command = "clocks season", stdout = copy heading
    for at, name in names {
      write_file("file{at}", "program \"{name}\": daily at noon for an hour in Berlin")
      command += " file{at}"
      stdout += "2027-01-08  2027-01-08  ....F..  11:00  12:00  {name}\n"
    }

    expect run_command(command) == CommandResult { stdout }
  })
}

test "files that can't be read, and a bad command line" {
  with_files(example_season, () => {
    expect run_command("clocks x")
      == CommandResult { exit_code: 2, stderr: "airtime: \"x\": no such file or folder\n" }
    write_file("latin1", [0xe9])
    expect run_command("latin1").exit_code == 2
    expect run_command("").exit_code == 2
  })
}

test "a reader that goes away ends the tool quietly" {
  with_files(example_season, () => {
    process = start_command("clocks season")
    process.close_output()
    expect process.wait_for_exit(1m) == 141
  })
}

test "a comment doesn't swallow a file whose lines end in CR" {
  added = "# Added in May\rprogram Extra: daily at noon for an hour in Berlin\r"
  expect run_source(added, clocks: example_clocks + example_season) == CommandResult {
    exit_code: 1,
    stderr: "season:1: this line has a line break that isn't LF or CR LF\n",
  }
}

test "files with byte-order marks can be joined by cat" {
  joined = """
    \u{feff}zone Berlin: +01:00
      +02:00 from 2027-03-28 01:00 UTC
      +01:00 from 2027-10-31 01:00 UTC
    \u{feff}# Summer
    season: 2027-03-28 to 2027-10-30
    \u{feff}program News: weekdays at 19:00 for 30 minutes in Berlin

    """
  expect run_source(joined, clocks: "")
    == CommandResult { stdout: heading + "2027-03-29  2027-10-29  MTWTF..  17:00  17:30  News\n" }
}

test "a line that cat joins to a comment isn't lost, if it has a byte-order mark" {
  added = "# The end\u{feff}program Extra: daily at noon for an hour in Berlin\n"
  expect run_source(added, clocks: example_clocks + example_season) == CommandResult {
    exit_code: 1,
    stderr: "season:1: this comment has a byte-order mark, and may hide a line\n",
  }
}

fn refused_for(zone: Str, known: Str) -> CommandResult {
  CommandResult {
    exit_code: 1,
    stderr: "clocks:1: zone '{zone}' is only known from {known}, which doesn't cover the season; "
      + "list more changes, or write 'known from DATE to DATE' after them\n",
  }
}

test "the clock table of another year is refused" {
  new_york_clocks = """
    zone "New York": -05:00
      -04:00 from 2027-03-14 07:00 UTC
      -05:00 from 2027-11-07 06:00 UTC
    """
  expect run_source(news_in("Berlin", "2028-03-26 to 2028-10-28"), clocks: berlin_clocks)
    == refused_for("Berlin", "2027-01-01 to 2027-12-31")
  expect run_source(news_in(`"New York"`, "2026-10-25 to 2027-03-27"), clocks: new_york_clocks)
    == refused_for("New York", "2027-01-01 to 2027-12-31")
}

test "a season can't pass the last date that a zone gives" {
  kathmandu = "zone Kathmandu: +05:45\n  known from 2027-01-01 to 2027-10-29\n"
  expect run_source(news_in("Kathmandu", "2027-03-28 to 2027-10-30"), clocks: kathmandu)
    == refused_for("Kathmandu", "2027-01-01 to 2027-10-29")
}

test "a season may fill the known dates, and a zone that isn't named may be stale" {
  istanbul = "zone Istanbul: +02:00\n  +03:00 from 2016-03-27 01:00 UTC\n"
  year = """
    season: 2027-01-01 to 2027-12-31
    program News: daily at 19:00 for 30 minutes in Berlin
    program Hills: daily at 19:00 for 30 minutes in Kathmandu
    """
  half_year = """
    season: 2027-03-28 to 2027-10-30
    program News: daily at 19:00 for 30 minutes in Istanbul
    """
  expect run_source(year, clocks: "{berlin_clocks}{istanbul}zone Kathmandu: +05:45\n")
    == CommandResult {
      stdout: heading
        + "2027-01-01  2027-03-27  MTWTFSS  18:00  18:30  News\n"
        + "2027-03-28  2027-10-30  MTWTFSS  17:00  17:30  News\n"
        + "2027-10-31  2027-12-31  MTWTFSS  18:00  18:30  News\n"
        + "2027-01-01  2027-12-31  MTWTFSS  13:15  13:45  Hills\n",
    }

  expect run_source(half_year, clocks: "{istanbul}  known from 2016-01-01 to 2027-10-30\n")
    == CommandResult { stdout: heading + "2027-03-28  2027-10-30  MTWTFSS  16:00  16:30  News\n" }
}

test "a wrong year after 'only on' gets a warning" {
  season = """
    season: 2027-03-28 to 2027-10-30
    program Special: daily at 20:00 for an hour in Berlin, only on 2026-07-01
    program News: weekdays at 19:00 for 30 minutes in Berlin
    """
  expect run_source(season, clocks: berlin_clocks) == CommandResult {
    stdout: heading + "2027-03-29  2027-10-29  MTWTF..  17:00  17:30  News\n",
    stderr: "warning: season:2: 'Special' has no broadcasts this season\n",
  }
}

test "a broadcast that a treatment cuts to one minute gets a warning" {
  season = """
    season: 2027-03-28 to 2027-03-28
    program Late: daily from 02:30 to 03:31 in Berlin, if skipped use the old clock
    """
  expect run_source(season, clocks: berlin_clocks) == CommandResult {
    stdout: heading + "2027-03-28  2027-03-28  ......S  01:30  01:31  Late\n",
    stderr: "warning: season:2: 'Late' of 2027-03-28 is 60 minutes shorter, "
      + "because the clocks change during it\n",
  }
}

test "rows follow the order of the transmitters, and name them" {
  season = """
    season: 2027-03-28 to 2027-10-30
    transmitter Nauen: 5 minutes between programs
    transmitter "Ascension Two"
    program Late: Mondays at 7:30 pm for 28 minutes in "New York", via "Ascension Two", Nauen
    program Daybreak: Tuesdays at 05:48 for 30 minutes in Kathmandu, via Nauen
    program Hills: Tuesdays at 05:43 for 30 minutes in Kathmandu, via "Ascension Two"
    """
  expect run_source(season) == CommandResult {
    stdout: """
      first       last        days     start  stop   transmitter    program
      2027-03-29  2027-10-25  M......  23:30  23:58  Nauen          Late
      2027-03-30  2027-10-26  .T.....  00:03  00:33  Nauen          Daybreak
      2027-03-29  2027-10-25  M......  23:30  23:58  Ascension Two  Late
      2027-03-29  2027-10-25  M......  23:58  24:00  Ascension Two  Hills
      2027-03-30  2027-10-26  .T.....  00:00  00:28  Ascension Two  Hills

      """,
  }

  expect run_source("season: 2027-03-28\ntransmitter Idle")
    == CommandResult { stdout: "first  last  days  start  stop  transmitter  program\n" }
}

test "once there's a transmitter, every program needs 'via'" {
  season = """
    season: 2027-03-28 to 2027-10-30
    transmitter Nauen
    program News: daily at 19:00 for 30 minutes in Berlin, via Nauen
    program Music: daily at 21:00 for an hour in Berlin
    """
  expect run_source(season) == CommandResult {
    exit_code: 1,
    stderr: "season:4: 'Music' needs 'via' and the transmitters that carry it\n",
  }
}

test "--transmitter prints one's rows in six columns, and every warning" {
  season = """
    season: 2027-07-01
    transmitter Nauen
    transmitter S\u{e3}o
    transmitter Idle
    program News: daily at 19:00 for 30 minutes in Berlin, via Nauen, S\u{e3}o
    program Music: daily at 21:00 for an hour in Berlin, via Nauen
    program Special: daily at 21:00 for an hour in Berlin, via Nauen, only on 2026-07-01
    """
  stderr = "warning: season:7: 'Special' has no broadcasts this season\n"
  expect run_source(season, "--transmitter {each("S\u{e3}o", "Sa\u{303}o")}") == CommandResult {
    stdout: heading + "2027-07-01  2027-07-01  ...T...  17:00  17:30  News\n",
    stderr,
  }

  expect run_source(season, "--transmitter Idle")
    == CommandResult { stdout: "first  last  days  start  stop  program\n", stderr }
  expect run_source(season, "--transmitter nauen") == CommandResult {
    exit_code: 2,
    stderr: stderr + "airtime: there's no transmitter named 'nauen'\n",
  }
}

test "an unknown --transmitter only matters if the source compiles" {
  expect run_source(example_season, "--transmitter Nauen")
    == CommandResult { exit_code: 2, stderr: "airtime: there's no transmitter named 'Nauen'\n" }
  expect run_source("", "--transmitter Nauen") == run_source("")
  expect run_source("").exit_code == 1
}

test "a gap of less than the changeover is a clash, across midnight too" {
  season = """
    season: 2027-03-28 to 2027-10-30
    transmitter Nauen: 5 minutes between programs
    program Late: Mondays at 7:30 pm for 28 minutes in "New York", via Nauen
    program Daybreak: Tuesdays at 05:47 for 30 minutes in Kathmandu, via Nauen
    """
  expect run_source(season) == CommandResult {
    exit_code: 1,
    stderr: "season:4: 'Daybreak' clashes with 'Late' on 'Nauen', "
      + "first at 2027-03-30 00:02 UTC and last on 2027-10-26\n",
  }
}

test "a clash on one transmitter means no rows for another" {
  season = """
    season: 2027-01-01 to 2027-03-27
    transmitter Nauen
    transmitter Issoudun
    program News: weekdays at 19:00 for 30 minutes in Berlin, via Nauen, Issoudun
    program Mailbag: weekdays at 2 pm for 30 minutes in "New York", via Nauen
    """
  expect run_source(season, "--transmitter Issoudun") == CommandResult {
    exit_code: 1,
    stderr: "season:5: 'Mailbag' clashes with 'News' on 'Nauen', "
      + "first at 2027-03-15 18:00 UTC and last on 2027-03-26\n",
  }
}

test "two programs can't give way to each other" {
  season = """
    season: 2027-03-28 to 2027-10-30
    transmitter Nauen
    program News: daily at 19:00 for 30 minutes in Berlin, via Nauen, gives way to Music
    program Music: daily at 21:00 for an hour in Berlin, via Nauen, gives way to News
    """
  expect run_source(season) == CommandResult {
    exit_code: 1,
    stderr: "season:3: 'News' gives way to 'Music', which makes a circle\n"
      + "season:4: 'Music' gives way to 'News', which makes a circle\n",
  }
}

test "a program is split where it gives way, and only on a transmitter that it shares" {
  season = """
    season: 2027-03-28 to 2027-10-30
    transmitter Nauen: 5 minutes between programs
    transmitter Issoudun
    program Music: daily from 18:00 to 22:00 in Berlin, gives way to News, via Nauen, Issoudun
    program News: weekdays at 19:00 for 30 minutes in Berlin, via Nauen
    """
  expect run_source(season) == CommandResult {
    stdout: """
      first       last        days     start  stop   transmitter  program
      2027-03-28  2027-10-30  .....SS  16:00  20:00  Nauen        Music
      2027-03-29  2027-10-29  MTWTF..  16:00  16:55  Nauen        Music
      2027-03-29  2027-10-29  MTWTF..  17:35  20:00  Nauen        Music
      2027-03-29  2027-10-29  MTWTF..  17:00  17:30  Nauen        News
      2027-03-28  2027-10-30  MTWTFSS  16:00  20:00  Issoudun     Music

      """,
  }
}

test "a program starts late in just the weeks when it gives way" {
  season = """
    season: 2027-01-01 to 2027-03-27
    transmitter Nauen: 5 minutes between programs
    transmitter Issoudun
    program News: weekdays at 19:00 for 30 minutes in Berlin, via Nauen, Issoudun
    program Mailbag: weekdays at 2 pm for an hour in "New York", via Nauen, gives way to News
    """
  expect run_source(season, "--transmitter Nauen") == CommandResult {
    stdout: heading
      + "2027-01-01  2027-03-26  MTWTF..  18:00  18:30  News\n"
      + "2027-01-01  2027-03-12  MTWTF..  19:00  20:00  Mailbag\n"
      + "2027-03-15  2027-03-26  MTWTF..  18:35  19:00  Mailbag\n",
  }
}

test "a program only gives way to what's really on the air" {
  season = """
    season: 2027-07-01 to 2027-07-01
    transmitter Nauen: 10 minutes between programs
    transmitter Issoudun
    program Music: daily from 18:00 to 22:00 in Berlin, via Nauen, gives way to News, Final
    program News: daily from 19:00 to 19:30 in Berlin, via Nauen, Issoudun, gives way to Final
    program Final: daily from 18:30 to 19:20 in Berlin, via Nauen
    """
  expect run_source(season) == CommandResult {
    stdout: """
      first       last        days     start  stop   transmitter  program
      2027-07-01  2027-07-01  ...T...  16:00  16:20  Nauen        Music
      2027-07-01  2027-07-01  ...T...  17:30  20:00  Nauen        Music
      2027-07-01  2027-07-01  ...T...  16:30  17:20  Nauen        Final
      2027-07-01  2027-07-01  ...T...  17:00  17:30  Issoudun     News

      """,
    stderr: "warning: season:5: 'News' has no broadcasts on 'Nauen' this season\n",
  }

  // Giving way to News isn't giving way to Final.
  expect run_source(season.replace("to News, Final", "to News")) == CommandResult {
    exit_code: 1,
    stderr: "season:6: 'Final' clashes with 'Music' on 'Nauen', "
      + "first at 2027-07-01 16:30 UTC and last on 2027-07-01\n",
  }
}

test "if the transmitters are left out, the error names the one that's missing" {
  season = """
    season: 2027-03-28 to 2027-10-30
    program News: weekdays at 19:00 for 30 minutes in Berlin, except on 2027-05-06, via Nauen
    """
  expect run_source(season)
    == CommandResult { exit_code: 1, stderr: "season:2: there's no transmitter named 'Nauen'\n" }
}

test "a lead-in moves each start, and no stop" {
  season = """
    season: 2027-03-15 to 2027-04-16
    program News: weekdays at 19:00 for 30 minutes in Berlin, with 3 minutes of lead-in
    program Mailbag: Fridays from 9 pm to 10 pm in "New York"
    """
  expect run_source(season) == CommandResult {
    stdout: """
      first       last        days     start  stop   program
      2027-03-15  2027-03-26  MTWTF..  17:57  18:30  News
      2027-03-29  2027-04-16  MTWTF..  16:57  17:30  News
      2027-03-20  2027-04-17  .....S.  01:00  02:00  Mailbag

      """,
  }
}

test "a lead-in may cross midnight, and fall before the season or on a date that's left out" {
  season = """
    season: 2027-06-07 to 2027-06-27
    program Midnight: Mondays at 00:00 for 20 minutes in Berlin, except on 2027-06-13, 2027-06-21,
      with 10 minutes of lead-in
    program Daybreak: Mondays at 05:47 for 30 minutes in Kathmandu, with 5 minutes of lead-in
    """
  expect run_source(season) == CommandResult {
    stdout: """
      first       last        days     start  stop   program
      2027-06-06  2027-06-13  ......S  21:50  22:20  Midnight
      2027-06-06  2027-06-20  ......S  23:57  24:00  Daybreak
      2027-06-07  2027-06-21  M......  00:00  00:32  Daybreak

      """,
  }
}

test "a lead-in is real minutes, isn't in a broadcast's length, and is canceled with it" {
  season = """
    season: 2027-03-21 to 2027-04-04
    program Early: Sundays at 03:00 for 30 minutes in Berlin, with 10 minutes of lead-in
    program Owl: Sundays at 02:30 for 15 minutes in Berlin, if skipped cancel, with 2 minutes of lead-in
    program Night: Sundays from 01:00 to 04:00 in Berlin, with 5 minutes of lead-in
    """
  expect run_source(season) == CommandResult {
    stdout: """
      first       last        days     start  stop   program
      2027-03-21  2027-03-21  ......S  01:50  02:30  Early
      2027-03-28  2027-04-04  ......S  00:50  01:30  Early
      2027-03-21  2027-03-21  ......S  01:28  01:45  Owl
      2027-04-04  2027-04-04  ......S  00:28  00:45  Owl
      2027-03-20  2027-03-27  .....S.  23:55  24:00  Night
      2027-03-21  2027-03-21  ......S  00:00  03:00  Night
      2027-03-28  2027-04-04  ......S  00:00  02:00  Night
      2027-04-03  2027-04-03  .....S.  22:55  24:00  Night

      """,
    stderr: "warning: season:4: 'Night' of 2027-03-28 is 60 minutes shorter, "
      + "because the clocks change during it\n",
  }
}

test "each of both clocks' broadcasts has a lead-in" {
  season = """
    season: 2027-10-24 to 2027-11-07
    program Owl: Sundays at 02:30 for 15 minutes in Berlin, with 4 minutes of lead-in,
      if repeated use both clocks
    """
  expect run_source(season) == CommandResult {
    stdout: """
      first       last        days     start  stop   program
      2027-10-24  2027-10-31  ......S  00:26  00:45  Owl
      2027-10-31  2027-11-07  ......S  01:26  01:45  Owl

      """,
  }
}

test "a lead-in of over an hour is refused" {
  season = """
    season: 2027-03-28 to 2027-10-30
    program News: weekdays at 19:00 for 30 minutes in Berlin, with 61 minutes of lead-in
    """
  expect run_source(season) == CommandResult {
    exit_code: 1,
    stderr: "season:2: a lead-in has to last from 1 minute to 1 hour\n",
  }
}

test "a second lead-in is refused" {
  season = """
    season: 2027-03-28 to 2027-10-30
    program News: weekdays at 19:00 for 30 minutes in Berlin, with 3 minutes of lead-in, with 2 minutes of lead-in
    """
  expect run_source(season)
    == CommandResult { exit_code: 1, stderr: "season:2: the phrase already says 'with'\n" }
}

test "a program opens early on each of its transmitters" {
  season = """
    season: 2027-03-28 to 2027-10-30
    transmitter Nauen: 5 minutes between programs
    transmitter Issoudun
    program News: weekdays at 19:00 for 30 minutes in Berlin, via Nauen, Issoudun, with an hour of lead-in
    program Hills: Tuesdays at 12:00 for 30 minutes in Kathmandu, with 1 minute of lead-in, via Issoudun
    program Mailbag: Fridays from 9 pm to 10 pm in "New York", via Nauen
    """
  expect run_source(season) == CommandResult {
    stdout: """
      first       last        days     start  stop   transmitter  program
      2027-03-29  2027-10-29  MTWTF..  16:00  17:30  Nauen        News
      2027-04-03  2027-10-30  .....S.  01:00  02:00  Nauen        Mailbag
      2027-03-29  2027-10-29  MTWTF..  16:00  17:30  Issoudun     News
      2027-03-30  2027-10-26  .T.....  06:14  06:45  Issoudun     Hills

      """,
  }
}

// News is on from 17:00 to 17:30 UTC.
fn beside_news(news_clauses: Str, music: Str) -> Text {
  """
    season: 2027-07-01
    transmitter Nauen: 5 minutes between programs
    program News: daily at 19:00 for 30 minutes in Berlin, via Nauen {news_clauses}
    program Music: daily from {music} via Nauen
    """
}

fn lead_in_clash(time: Str) -> CommandResult {
  CommandResult {
    exit_code: 1,
    stderr: "season:4: 'Music' clashes with 'News' on 'Nauen', "
      + "first at 2027-07-01 {time} UTC and last on 2027-07-01; "
      + "a lead-in counts as time on the air, and is added after any giving way\n",
  }
}

test "a lead-in needs the changeover before it, even from a program that gives way" {
  lead_in = "with 3 minutes of lead-in"
  clause = each("", "gives way to News")
  expect run_source(beside_news(lead_in, "18:00 to 18:52 in Berlin {clause}")) == CommandResult {
    stdout: """
      first       last        days     start  stop   transmitter  program
      2027-07-01  2027-07-01  ...T...  16:57  17:30  Nauen        News
      2027-07-01  2027-07-01  ...T...  16:00  16:52  Nauen        Music

      """,
  }

  expect run_source(beside_news(lead_in, "18:00 to 18:53 in Berlin {clause}"))
    == lead_in_clash("16:57")
}

test "a program that starts late or comes back has no room for its lead-in" {
  clauses = "in Berlin, gives way to News, with 3 minutes of lead-in"
  expect run_source(beside_news("", "{each("18:00", "19:15")} to 22:00 {clauses}"))
    == lead_in_clash("17:32")

  // One that only stops early has room, and one with nothing left has no lead-in.
  expect run_source(beside_news("", "18:00 to 19:15 {clauses}")).stdout
    .ends_with("15:57  16:55  Nauen        Music\n")
  silent = run_source(beside_news("", "18:55 to 19:15 {clauses}"))
  expect silent.stderr == "warning: season:4: 'Music' has no broadcasts this season\n"
  expect silent.exit_code == 0 and not silent.stdout.contains("Music")
}

test "a transmitter that's still on the air after the season gets a warning" {
  season = """
    season: 2027-03-28 to 2027-10-30
    transmitter Nauen
    program Music: daily from 18:00 to 22:00 in "New York", via Nauen, gives way to News
    program News: daily at 06:00 for 30 minutes in Kathmandu, via Nauen
    """
  expect run_source(season) == CommandResult {
    stdout: """
      first       last        days     start  stop   transmitter  program
      2027-03-28  2027-10-30  MTWTFSS  22:00  24:00  Nauen        Music
      2027-03-29  2027-10-30  MTWTFSS  00:00  00:15  Nauen        Music
      2027-03-29  2027-10-30  MTWTFSS  00:45  02:00  Nauen        Music
      2027-10-31  2027-10-31  ......S  00:00  02:00  Nauen        Music
      2027-03-28  2027-10-30  MTWTFSS  00:15  00:45  Nauen        News

      """,
    stderr: "warning: season:2: 'Nauen' is on the air until 2027-10-31 02:00 UTC, "
      + "so check it against the next season\n",
  }
}

test "so does one whose lead-in starts before the season" {
  season = """
    season: 2027-10-31 to 2027-12-31
    transmitter Nauen
    program Daybreak: daily at 05:45 for 30 minutes in Kathmandu, via Nauen, with 3 minutes of lead-in
    """
  expect run_source(season) == CommandResult {
    stdout: """
      first       last        days     start  stop   transmitter  program
      2027-10-30  2027-12-30  MTWTFSS  23:57  24:00  Nauen        Daybreak
      2027-10-31  2027-12-31  MTWTFSS  00:00  00:30  Nauen        Daybreak

      """,
    stderr: "warning: season:2: 'Nauen' is on the air from 2027-10-30 23:57 UTC, "
      + "so check it against the previous season\n",
  }
}

test "so does one whose changeover ends after the season" {
  season = """
    season: 2027-03-28 to 2027-10-30
    transmitter Nauen: 5 minutes between programs
    program Letters: daily from 19:00 to 20:00 in "New York", via Nauen
    """
  stdout = heading + "2027-03-28  2027-10-30  MTWTFSS  23:00  24:00  Letters\n"
  expect run_source(season, "--transmitter Nauen") == CommandResult {
    stdout,
    stderr: "warning: season:2: 'Nauen' is on the air until 2027-10-30 24:00 UTC, "
      + "so check it against the next season\n",
  }

  expect run_source(season.replace("5 minutes", "0 minutes"), "--transmitter Nauen")
    == CommandResult { stdout }
}

test "a '#' in a name that isn't in quotes doesn't drop the rest of the line" {
  season = """
    season: 2027-03-28 to 2027-10-30
    dates holidays: 2027-05-06
    transmitter Nauen #2: 5 minutes between programs
    program News: weekdays at 19:00 for 30 minutes in Berlin, via Nauen #2, except on holidays
    """
  expect run_source(season) == CommandResult {
    exit_code: 1,
    stderr: "season:3: this '#' could be part of a name or the start of a comment; "
      + "put the name in quotes, or a space after the '#'\n",
  }
}

fn commented_out_at(place: Str) -> CommandResult {
  CommandResult {
    exit_code: 1,
    stderr: "{place}: this line is indented, but its statement is commented out\n",
  }
}

test "a program that's commented out doesn't give its clauses to the one above" {
  season = """
    season: 2027-03-28 to 2027-10-30
    dates holidays: 2027-05-06, 2027-05-17
    program Mailbag: weekdays at 21:00 for 30 minutes in Berlin
    #program News: weekdays at 19:00 for 30 minutes in Berlin,
      except on holidays
    """
  expect run_source(season) == commented_out_at("season:5")
}

test "a zone that's commented out doesn't give its changes to the one above" {
  zones = "zone Kathmandu: +05:45\n# {berlin_clocks}"
  expect run_source(news_in("Kathmandu", "2027-03-28 to 2027-10-30"), clocks: zones)
    == commented_out_at("clocks:3")
}

test "other comments may stand within a statement" {
  season = """
    #Summer
    season: 2027-03-28 to 2027-10-30
    dates holidays: 2027-05-06 # Ascension, #1 of 1
    transmitter "Nauen #2": 5 minutes between programs ## the new one
    program News: weekdays at 19:00 for 30 minutes in Berlin, #
    #  with 3 minutes of lead-in,
      #program notes are kept elsewhere
      via "Nauen #2", except on holidays
    # program Old: daily at noon for an hour in Berlin,
      # via "Nauen #2"
    """
  expect run_source(season) == CommandResult {
    stdout: """
      first       last        days     start  stop   transmitter  program
      2027-03-29  2027-05-05  MTWTF..  17:00  17:30  Nauen #2     News
      2027-05-07  2027-10-29  MTWTF..  17:00  17:30  Nauen #2     News

      """,
  }
}

test "--transmitter can be given only once" {
  season = """
    season: 2027-03-28 to 2027-10-30
    transmitter Nauen
    transmitter Issoudun
    program News: daily at 19:00 for 30 minutes in Berlin, via Nauen
    program Music: daily at 18:00 for an hour in Berlin, via Issoudun
    """
  first = "--transmitter{each(" ", "=")}Nauen"
  second = "--transmitter{each(" ", "=")}{each("Issoudun", "Nauen")}"
  refusal = CommandResult {
    exit_code: 2,
    stderr: "airtime: --transmitter can be given only once (see --help)\n",
  }

  expect run_source(season, "{first} {second}") == refusal
  with_files(season, () => {
    expect run_command("{first} clocks season {second} {second}") == refusal
  })
}

test "a pasted name may have direction marks" {
  (tehran, news) = ("\u{637}\u{647}\u{631}\u{627}\u{646}", "\u{623}\u{62e}\u{628}\u{627}\u{631}")
  season = """
    season: 2027-03-28 to 2027-10-30
    zone "{tehran}\u{200f}": +03:30
    program \u{200e}"\u{61c}{news}\u{200f}"\u{200e}: daily at 19:00 for 30 minutes in {tehran}
    """
  expect run_source(season)
    == CommandResult { stdout: heading + "2027-03-28  2027-10-30  MTWTFSS  15:30  16:00  {news}\n" }

  expect run_source(season.replace("\u{61c}", "\u{202e}")) == CommandResult {
    exit_code: 1,
    stderr: "season:3: this line has a control character, U+202E\n",
  }
}

test "a treatment of repeated times doesn't cover a skipped one, on a transmitter" {
  season = """
    season: 2027-03-28 to 2027-10-30
    transmitter Nauen
    program News: daily at 19:00 for 30 minutes in Berlin, via Nauen
    program Early: daily at 02:30 for an hour in Berlin, via Nauen, if repeated cancel
    """
  expect run_source(season) == CommandResult {
    exit_code: 1,
    stderr: "season:4: 'Early' of 2027-03-28 starts at a local time that's skipped by a clock "
      + "change; add 'if skipped' with 'use the old clock', 'use the new clock' or 'cancel'\n",
  }
}

test "a phrase may use one clock in spring and the other in autumn" {
  season = """
    season: 2027-01-01 to 2027-12-31
    dates changes: 2027-03-28, 2027-10-31
    program Owl: Sundays at 02:30 for 15 minutes in Berlin, only on changes,
      if skipped use the new clock, if repeated use the old clock
    program Lark: Sundays at 02:30 for 15 minutes in Berlin, only on changes,
      if skipped use the old clock, if repeated use the new clock
    program Night: Sundays from 01:00 to 04:00 in Berlin, only on 2027-10-31
    """
  expect run_source(season) == CommandResult {
    stdout: heading
      + "2027-03-28  2027-03-28  ......S  00:30  00:45  Owl\n"
      + "2027-10-31  2027-10-31  ......S  00:30  00:45  Owl\n"
      + "2027-03-28  2027-03-28  ......S  01:30  01:45  Lark\n"
      + "2027-10-31  2027-10-31  ......S  01:30  01:45  Lark\n"
      + "2027-10-30  2027-10-30  .....S.  23:00  24:00  Night\n"
      + "2027-10-31  2027-10-31  ......S  00:00  03:00  Night\n",
    stderr: "warning: season:7: 'Night' of 2027-10-31 is 60 minutes longer, "
      + "because the clocks change during it\n",
  }
}

test "a lead-in that fills the gap between two broadcasts keeps the program on" {
  season = """
    season: 2027-07-05 to 2027-07-07
    program Relay: daily from 00:00 to 23:58 in Kathmandu, with 3 minutes of lead-in
    program News: daily at 19:00 for 30 minutes in Berlin
    """
  expect run_source(season) == CommandResult {
    stdout: heading
      + "2027-07-04  2027-07-04  ......S  18:12  24:00  Relay\n"
      + "2027-07-05  2027-07-06  MT.....  00:00  24:00  Relay\n"
      + "2027-07-07  2027-07-07  ..W....  00:00  18:13  Relay\n"
      + "2027-07-05  2027-07-07  MTW....  17:00  17:30  News\n",
  }
}

test "a program that's split by giving way makes no room for the other's lead-in" {
  season = beside_news("with 3 minutes of lead-in", "18:00 to 22:00 in Berlin, gives way to News")
  expect run_source(season) == lead_in_clash("16:57")
}

test "'via' and 'with' may be names in a source that has transmitters" {
  season = """
    season: 2027-07-05 to 2027-07-11
    dates via: 2027-07-06
    dates with: 2027-07-07
    transmitter Nauen
    transmitter with
    program News: daily at 19:00 for 30 minutes in Berlin,
      except on 2027-07-05, via, with via Nauen, with with 3 minutes of lead-in
    """
  expect run_source(season) == CommandResult {
    stdout: """
      first       last        days     start  stop   transmitter  program
      2027-07-08  2027-07-11  ...TFSS  16:57  17:30  Nauen        News
      2027-07-08  2027-07-11  ...TFSS  16:57  17:30  with         News

      """,
  }
}

test "'via' may be a name just before a clause, in a source with no transmitters" {
  season = """
    season: 2027-07-01 to 2027-07-31
    dates via: 2027-07-10
    program Late: Fri to Mon from eleven in the evening to midnight in Berlin,
      except on 2027-07-09, via only on 2027-07-05 to 2027-07-19
    """
  expect run_source(season) == CommandResult {
    stdout: heading
      + "2027-07-05  2027-07-12  M.....S  21:00  22:00  Late\n"
      + "2027-07-16  2027-07-19  M...FSS  21:00  22:00  Late\n",
  }
}

test "--transmitter and 'via' find a name by how it looks, but not in another case" {
  season = """
    season: 2027-03-28 to 2027-10-30
    transmitter Nauen
    transmitter "S\u{e3}o Tom\u{e9}"
    program News: weekends at noon for 2 hours 15 minutes in Berlin, via "Sa\u{303}o  Tom\u{e9}"
    program Music: daily at 21:00 for an hour in Berlin, via Nauen
    """
  expect run_source(season, "--transmitter 'Sa\u{303}o Tome\u{301}'")
    == CommandResult { stdout: heading + "2027-03-28  2027-10-30  .....SS  10:00  12:15  News\n" }
  expect run_source(season, "--transmitter nauen")
    == CommandResult { exit_code: 2, stderr: "airtime: there's no transmitter named 'nauen'\n" }
}
