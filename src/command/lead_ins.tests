// Lead-ins, through the command.
import server/scenarios { CommandResult }
import ./runs { heading, run_source }

with scenarios

// News is on from 17:00 to 17:30 UTC.
fn beside_news(news_clauses: Str, music: Str) -> Text {
  """
    season: 2027-07-01
    transmitter Nauen: 5 minutes between programs
    program News: daily at 19:00 for 30 minutes in Berlin, via Nauen {news_clauses}
    program Music: daily from {music} via Nauen
    """
}

fn lead_in_clash(time: Str) -> CommandResult {
  CommandResult {
    exit_code: 1,
    stderr: "season:4: 'Music' clashes with 'News' on 'Nauen', "
      + "first at 2027-07-01 {time} UTC and last on 2027-07-01; "
      + "a lead-in counts as time on the air, and is added after any giving way\n",
  }
}

test "a lead-in moves each start, and no stop" {
  season = """
    season: 2027-03-15 to 2027-04-16
    program News: weekdays at 19:00 for 30 minutes in Berlin, with 3 minutes of lead-in
    program Mailbag: Fridays from 9 pm to 10 pm in "New York"
    """
  expect run_source(season) == CommandResult {
    stdout: """
      first       last        days     start  stop   program
      2027-03-15  2027-03-26  MTWTF..  17:57  18:30  News
      2027-03-29  2027-04-16  MTWTF..  16:57  17:30  News
      2027-03-20  2027-04-17  .....S.  01:00  02:00  Mailbag

      """,
  }
}

test "a lead-in may cross midnight, and fall before the season or on a date that's left out" {
  season = """
    season: 2027-06-07 to 2027-06-27
    program Midnight: Mondays at 00:00 for 20 minutes in Berlin, except on 2027-06-13, 2027-06-21,
      with 10 minutes of lead-in
    program Daybreak: Mondays at 05:47 for 30 minutes in Kathmandu, with 5 minutes of lead-in
    """
  expect run_source(season) == CommandResult {
    stdout: """
      first       last        days     start  stop   program
      2027-06-06  2027-06-13  ......S  21:50  22:20  Midnight
      2027-06-06  2027-06-20  ......S  23:57  24:00  Daybreak
      2027-06-07  2027-06-21  M......  00:00  00:32  Daybreak

      """,
  }
}

test "a lead-in is real minutes, isn't in a broadcast's length, and is canceled with it" {
  season = """
    season: 2027-03-21 to 2027-04-04
    program Early: Sundays at 03:00 for 30 minutes in Berlin, with 10 minutes of lead-in
    program Owl: Sundays at 02:30 for 15 minutes in Berlin, if skipped cancel, with 2 minutes of lead-in
    program Night: Sundays from 01:00 to 04:00 in Berlin, with 5 minutes of lead-in
    """
  expect run_source(season) == CommandResult {
    stdout: """
      first       last        days     start  stop   program
      2027-03-21  2027-03-21  ......S  01:50  02:30  Early
      2027-03-28  2027-04-04  ......S  00:50  01:30  Early
      2027-03-21  2027-03-21  ......S  01:28  01:45  Owl
      2027-04-04  2027-04-04  ......S  00:28  00:45  Owl
      2027-03-20  2027-03-27  .....S.  23:55  24:00  Night
      2027-03-21  2027-03-21  ......S  00:00  03:00  Night
      2027-03-28  2027-04-04  ......S  00:00  02:00  Night
      2027-04-03  2027-04-03  .....S.  22:55  24:00  Night

      """,
    stderr: "warning: season:4: 'Night' of 2027-03-28 is 60 minutes shorter, "
      + "because the clocks change during it\n",
  }
}

test "each of both clocks' broadcasts has a lead-in" {
  season = """
    season: 2027-10-24 to 2027-11-07
    program Owl: Sundays at 02:30 for 15 minutes in Berlin, with 4 minutes of lead-in,
      if repeated use both clocks
    """
  expect run_source(season) == CommandResult {
    stdout: """
      first       last        days     start  stop   program
      2027-10-24  2027-10-31  ......S  00:26  00:45  Owl
      2027-10-31  2027-11-07  ......S  01:26  01:45  Owl

      """,
  }
}

test "a lead-in that fills the gap between two broadcasts keeps the program on" {
  season = """
    season: 2027-07-05 to 2027-07-07
    program Relay: daily from 00:00 to 23:58 in Kathmandu, with 3 minutes of lead-in
    program News: daily at 19:00 for 30 minutes in Berlin
    """
  expect run_source(season) == CommandResult {
    stdout: heading
      + "2027-07-04  2027-07-04  ......S  18:12  24:00  Relay\n"
      + "2027-07-05  2027-07-06  MT.....  00:00  24:00  Relay\n"
      + "2027-07-07  2027-07-07  ..W....  00:00  18:13  Relay\n"
      + "2027-07-05  2027-07-07  MTW....  17:00  17:30  News\n",
  }
}

test "a lead-in of over an hour is refused" {
  season = """
    season: 2027-03-28 to 2027-10-30
    program News: weekdays at 19:00 for 30 minutes in Berlin, with 61 minutes of lead-in
    """
  expect run_source(season) == CommandResult {
    exit_code: 1,
    stderr: "season:2: a lead-in has to last from 1 minute to 1 hour\n",
  }
}

test "a second lead-in is refused" {
  season = """
    season: 2027-03-28 to 2027-10-30
    program News: weekdays at 19:00 for 30 minutes in Berlin, with 3 minutes of lead-in, with 2 minutes of lead-in
    """
  expect run_source(season)
    == CommandResult { exit_code: 1, stderr: "season:2: the phrase already says 'with'\n" }
}

test "a program opens early on each of its transmitters" {
  season = """
    season: 2027-03-28 to 2027-10-30
    transmitter Nauen: 5 minutes between programs
    transmitter Issoudun
    program News: weekdays at 19:00 for 30 minutes in Berlin, via Nauen, Issoudun, with an hour of lead-in
    program Hills: Tuesdays at 12:00 for 30 minutes in Kathmandu, with 1 minute of lead-in, via Issoudun
    program Mailbag: Fridays from 9 pm to 10 pm in "New York", via Nauen
    """
  expect run_source(season) == CommandResult {
    stdout: """
      first       last        days     start  stop   transmitter  program
      2027-03-29  2027-10-29  MTWTF..  16:00  17:30  Nauen        News
      2027-04-03  2027-10-30  .....S.  01:00  02:00  Nauen        Mailbag
      2027-03-29  2027-10-29  MTWTF..  16:00  17:30  Issoudun     News
      2027-03-30  2027-10-26  .T.....  06:14  06:45  Issoudun     Hills

      """,
  }
}

test "a lead-in needs the changeover before it, even from a program that gives way" {
  lead_in = "with 3 minutes of lead-in"
  clause = each("", "gives way to News")
  expect run_source(beside_news(lead_in, "18:00 to 18:52 in Berlin {clause}")) == CommandResult {
    stdout: """
      first       last        days     start  stop   transmitter  program
      2027-07-01  2027-07-01  ...T...  16:57  17:30  Nauen        News
      2027-07-01  2027-07-01  ...T...  16:00  16:52  Nauen        Music

      """,
  }

  expect run_source(beside_news(lead_in, "18:00 to 18:53 in Berlin {clause}"))
    == lead_in_clash("16:57")
}

test "a program that's split by giving way makes no room for the other's lead-in" {
  season = beside_news("with 3 minutes of lead-in", "18:00 to 22:00 in Berlin, gives way to News")
  expect run_source(season) == lead_in_clash("16:57")
}

test "a program that starts late or comes back has no room for its lead-in" {
  clauses = "in Berlin, gives way to News, with 3 minutes of lead-in"
  expect run_source(beside_news("", "{each("18:00", "19:15")} to 22:00 {clauses}"))
    == lead_in_clash("17:32")

  // One that only stops early has room, and one with nothing left has no lead-in.
  expect run_source(beside_news("", "18:00 to 19:15 {clauses}")).stdout
    .ends_with("15:57  16:55  Nauen        Music\n")
  silent = run_source(beside_news("", "18:55 to 19:15 {clauses}"))
  expect silent.stderr == "warning: season:4: 'Music' has no broadcasts this season\n"
  expect silent.exit_code == 0 and not silent.stdout.contains("Music")
}
