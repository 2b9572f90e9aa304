// Transmitters and their clashes, through the command.
import server/scenarios { CommandResult }
import ./runs { run_source }

with scenarios

test "rows follow the order of the transmitters, and name them" {
  season = """
    season: 2027-03-28 to 2027-10-30
    transmitter Nauen: 5 minutes between programs
    transmitter "Ascension Two"
    program Late: Mondays at 7:30 pm for 28 minutes in "New York", via "Ascension Two", Nauen
    program Daybreak: Tuesdays at 05:48 for 30 minutes in Kathmandu, via Nauen
    program Hills: Tuesdays at 05:43 for 30 minutes in Kathmandu, via "Ascension Two"
    """
  expect run_source(season) == CommandResult {
    stdout: """
      first       last        days     start  stop   transmitter    program
      2027-03-29  2027-10-25  M......  23:30  23:58  Nauen          Late
      2027-03-30  2027-10-26  .T.....  00:03  00:33  Nauen          Daybreak
      2027-03-29  2027-10-25  M......  23:30  23:58  Ascension Two  Late
      2027-03-29  2027-10-25  M......  23:58  24:00  Ascension Two  Hills
      2027-03-30  2027-10-26  .T.....  00:00  00:28  Ascension Two  Hills

      """,
  }

  expect run_source("season: 2027-03-28\ntransmitter Idle")
    == CommandResult { stdout: "first  last  days  start  stop  transmitter  program\n" }
}

test "once there's a transmitter, every program needs 'via'" {
  season = """
    season: 2027-03-28 to 2027-10-30
    transmitter Nauen
    program News: daily at 19:00 for 30 minutes in Berlin, via Nauen
    program Music: daily at 21:00 for an hour in Berlin
    """
  expect run_source(season) == CommandResult {
    exit_code: 1,
    stderr: "season:4: 'Music' needs 'via' and the transmitters that carry it\n",
  }
}

test "if the transmitters are left out, the error names the one that's missing" {
  season = """
    season: 2027-03-28 to 2027-10-30
    program News: weekdays at 19:00 for 30 minutes in Berlin, except on 2027-05-06, via Nauen
    """
  expect run_source(season)
    == CommandResult { exit_code: 1, stderr: "season:2: there's no transmitter named 'Nauen'\n" }
}

test "a gap of less than the changeover is a clash, across midnight too" {
  season = """
    season: 2027-03-28 to 2027-10-30
    transmitter Nauen: 5 minutes between programs
    program Late: Mondays at 7:30 pm for 28 minutes in "New York", via Nauen
    program Daybreak: Tuesdays at 05:47 for 30 minutes in Kathmandu, via Nauen
    """
  expect run_source(season) == CommandResult {
    exit_code: 1,
    stderr: "season:4: 'Daybreak' clashes with 'Late' on 'Nauen', "
      + "first at 2027-03-30 00:02 UTC and last on 2027-10-26\n",
  }
}
