// Programs that give way to others, through the command.
import server/scenarios { CommandResult }
import ./runs { heading, run_source }

with scenarios

test "a program is split where it gives way, and only on a transmitter that it shares" {
  season = """
    season: 2027-03-28 to 2027-10-30
    transmitter Nauen: 5 minutes between programs
    transmitter Issoudun
    program Music: daily from 18:00 to 22:00 in Berlin, gives way to News, via Nauen, Issoudun
    program News: weekdays at 19:00 for 30 minutes in Berlin, via Nauen
    """
  expect run_source(season) == CommandResult {
    stdout: """
      first       last        days     start  stop   transmitter  program
      2027-03-28  2027-10-30  .....SS  16:00  20:00  Nauen        Music
      2027-03-29  2027-10-29  MTWTF..  16:00  16:55  Nauen        Music
      2027-03-29  2027-10-29  MTWTF..  17:35  20:00  Nauen        Music
      2027-03-29  2027-10-29  MTWTF..  17:00  17:30  Nauen        News
      2027-03-28  2027-10-30  MTWTFSS  16:00  20:00  Issoudun     Music

      """,
  }
}

test "a program starts late in just the weeks when it gives way" {
  season = """
    season: 2027-01-01 to 2027-03-27
    transmitter Nauen: 5 minutes between programs
    transmitter Issoudun
    program News: weekdays at 19:00 for 30 minutes in Berlin, via Nauen, Issoudun
    program Mailbag: weekdays at 2 pm for an hour in "New York", via Nauen, gives way to News
    """
  expect run_source(season, "--transmitter Nauen") == CommandResult {
    stdout: heading
      + "2027-01-01  2027-03-26  MTWTF..  18:00  18:30  News\n"
      + "2027-01-01  2027-03-12  MTWTF..  19:00  20:00  Mailbag\n"
      + "2027-03-15  2027-03-26  MTWTF..  18:35  19:00  Mailbag\n",
  }
}

test "a program only gives way to what's really on the air" {
  season = """
    season: 2027-07-01 to 2027-07-01
    transmitter Nauen: 10 minutes between programs
    transmitter Issoudun
    program Music: daily from 18:00 to 22:00 in Berlin, via Nauen, gives way to News, Final
    program News: daily from 19:00 to 19:30 in Berlin, via Nauen, Issoudun, gives way to Final
    program Final: daily from 18:30 to 19:20 in Berlin, via Nauen
    """
  expect run_source(season) == CommandResult {
    stdout: """
      first       last        days     start  stop   transmitter  program
      2027-07-01  2027-07-01  ...T...  16:00  16:20  Nauen        Music
      2027-07-01  2027-07-01  ...T...  17:30  20:00  Nauen        Music
      2027-07-01  2027-07-01  ...T...  16:30  17:20  Nauen        Final
      2027-07-01  2027-07-01  ...T...  17:00  17:30  Issoudun     News

      """,
    stderr: "warning: season:5: 'News' has no broadcasts on 'Nauen' this season\n",
  }

  // Giving way to News isn't giving way to Final.
  expect run_source(season.replace("to News, Final", "to News")) == CommandResult {
    exit_code: 1,
    stderr: "season:6: 'Final' clashes with 'Music' on 'Nauen', "
      + "first at 2027-07-01 16:30 UTC and last on 2027-07-01\n",
  }
}

test "two programs can't give way to each other" {
  season = """
    season: 2027-03-28 to 2027-10-30
    transmitter Nauen
    program News: daily at 19:00 for 30 minutes in Berlin, via Nauen, gives way to Music
    program Music: daily at 21:00 for an hour in Berlin, via Nauen, gives way to News
    """
  expect run_source(season) == CommandResult {
    exit_code: 1,
    stderr: "season:3: 'News' gives way to 'Music', which makes a circle\n"
      + "season:4: 'Music' gives way to 'News', which makes a circle\n",
  }
}
