// The warnings about the previous and the next season, through the command.
import server/scenarios { CommandResult }
import ./runs { heading, run_source }

with scenarios

test "a transmitter that's still on the air after the season gets a warning" {
  season = """
    season: 2027-03-28 to 2027-10-30
    transmitter Nauen
    program Music: daily from 18:00 to 22:00 in "New York", via Nauen, gives way to News
    program News: daily at 06:00 for 30 minutes in Kathmandu, via Nauen
    """
  expect run_source(season) == CommandResult {
    stdout: """
      first       last        days     start  stop   transmitter  program
      2027-03-28  2027-10-30  MTWTFSS  22:00  24:00  Nauen        Music
      2027-03-29  2027-10-30  MTWTFSS  00:00  00:15  Nauen        Music
      2027-03-29  2027-10-30  MTWTFSS  00:45  02:00  Nauen        Music
      2027-10-31  2027-10-31  ......S  00:00  02:00  Nauen        Music
      2027-03-28  2027-10-30  MTWTFSS  00:15  00:45  Nauen        News

      """,
    stderr: "warning: season:2: 'Nauen' is on the air until 2027-10-31 02:00 UTC, "
      + "so check it against the next season\n",
  }
}

test "a transmitter whose lead-in starts before the season gets a warning" {
  season = """
    season: 2027-10-31 to 2027-12-31
    transmitter Nauen
    program Daybreak: daily at 05:45 for 30 minutes in Kathmandu, via Nauen, with 3 minutes of lead-in
    """
  expect run_source(season) == CommandResult {
    stdout: """
      first       last        days     start  stop   transmitter  program
      2027-10-30  2027-12-30  MTWTFSS  23:57  24:00  Nauen        Daybreak
      2027-10-31  2027-12-31  MTWTFSS  00:00  00:30  Nauen        Daybreak

      """,
    stderr: "warning: season:2: 'Nauen' is on the air from 2027-10-30 23:57 UTC, "
      + "so check it against the previous season\n",
  }
}

test "a transmitter whose changeover ends after the season gets a warning" {
  season = """
    season: 2027-03-28 to 2027-10-30
    transmitter Nauen: 5 minutes between programs
    program Letters: daily from 19:00 to 20:00 in "New York", via Nauen
    """
  stdout = heading + "2027-03-28  2027-10-30  MTWTFSS  23:00  24:00  Letters\n"
  expect run_source(season, "--transmitter Nauen") == CommandResult {
    stdout,
    stderr: "warning: season:2: 'Nauen' is on the air until 2027-10-30 24:00 UTC, "
      + "so check it against the next season\n",
  }

  expect run_source(season.replace("5 minutes", "0 minutes"), "--transmitter Nauen")
    == CommandResult { stdout }
}
