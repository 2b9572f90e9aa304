// The option --transmitter, which prints one transmitter's rows.
import server/scenarios { CommandResult, run_command }
import ./runs { example_season, heading, run_source, with_files }

with scenarios

test "--transmitter prints one's rows in six columns, and every warning" {
  season = """
    season: 2027-07-01
    transmitter Nauen
    transmitter S\u{e3}o
    transmitter Idle
    program News: daily at 19:00 for 30 minutes in Berlin, via Nauen, S\u{e3}o
    program Music: daily at 21:00 for an hour in Berlin, via Nauen
    program Special: daily at 21:00 for an hour in Berlin, via Nauen, only on 2026-07-01
    """
  stderr = "warning: season:7: 'Special' has no broadcasts this season\n"
  expect run_source(season, "--transmitter {each("S\u{e3}o", "Sa\u{303}o")}") == CommandResult {
    stdout: heading + "2027-07-01  2027-07-01  ...T...  17:00  17:30  News\n",
    stderr,
  }

  expect run_source(season, "--transmitter Idle")
    == CommandResult { stdout: "first  last  days  start  stop  program\n", stderr }
  expect run_source(season, "--transmitter nauen") == CommandResult {
    exit_code: 2,
    stderr: stderr + "airtime: there's no transmitter named 'nauen'\n",
  }
}

test "--transmitter and 'via' find a name by how it looks, but not in another case" {
  season = """
    season: 2027-03-28 to 2027-10-30
    transmitter Nauen
    transmitter "S\u{e3}o Tom\u{e9}"
    program News: weekends at noon for 2 hours 15 minutes in Berlin, via "Sa\u{303}o  Tom\u{e9}"
    program Music: daily at 21:00 for an hour in Berlin, via Nauen
    """
  expect run_source(season, "--transmitter 'Sa\u{303}o Tome\u{301}'")
    == CommandResult { stdout: heading + "2027-03-28  2027-10-30  .....SS  10:00  12:15  News\n" }
  expect run_source(season, "--transmitter nauen")
    == CommandResult { exit_code: 2, stderr: "airtime: there's no transmitter named 'nauen'\n" }
}

test "an unknown --transmitter only matters if the source compiles" {
  expect run_source(example_season, "--transmitter Nauen")
    == CommandResult { exit_code: 2, stderr: "airtime: there's no transmitter named 'Nauen'\n" }
  expect run_source("", "--transmitter Nauen") == run_source("")
  expect run_source("").exit_code == 1
}

test "a clash on one transmitter means no rows for another" {
  season = """
    season: 2027-01-01 to 2027-03-27
    transmitter Nauen
    transmitter Issoudun
    program News: weekdays at 19:00 for 30 minutes in Berlin, via Nauen, Issoudun
    program Mailbag: weekdays at 2 pm for 30 minutes in "New York", via Nauen
    """
  expect run_source(season, "--transmitter Issoudun") == CommandResult {
    exit_code: 1,
    stderr: "season:5: 'Mailbag' clashes with 'News' on 'Nauen', "
      + "first at 2027-03-15 18:00 UTC and last on 2027-03-26\n",
  }
}

test "--transmitter can be given only once" {
  season = """
    season: 2027-03-28 to 2027-10-30
    transmitter Nauen
    transmitter Issoudun
    program News: daily at 19:00 for 30 minutes in Berlin, via Nauen
    program Music: daily at 18:00 for an hour in Berlin, via Issoudun
    """
  first = "--transmitter{each(" ", "=")}Nauen"
  second = "--transmitter{each(" ", "=")}{each("Issoudun", "Nauen")}"
  refusal = CommandResult {
    exit_code: 2,
    stderr: "airtime: --transmitter can be given only once (see --help)\n",
  }

  expect run_source(season, "{first} {second}") == refusal
  with_files(season, () => {
    expect run_command("{first} clocks season {second} {second}") == refusal
  })
}
