// The command's files, output and exit codes. The tests in command/ run it on each other subject.
import server/scenarios { CommandResult, run_command, start_command, write_file }
import ./command/runs {
  berlin_clocks, example_clocks, example_season, heading, run_source, with_files,
}

with scenarios

const readme: Str = embed "../README.md"
const example_transmitters: Str = embed "../examples/transmitters.txt"
const example_lead_in: Str = embed "../examples/lead_in.txt"

// Whether README.md has just these lines in an indented block.
fn is_in_readme(text: Str) -> Bool {
  lines = text.lines().map(line => if line.is_empty() { "\n" } else { "    {line}\n" })
  readme.contains("\n\n{lines.join("")}\n")
}

test "each example in README.md prints the rows that it shows" {
  (season, options) = each(
    (example_season, ""),
    (example_transmitters, ""),
    (example_transmitters, "--transmitter Issoudun"),
    (example_lead_in, ""),
  )
  ended = run_source(season, options)
  expect ended.exit_code == 0 and ended.stderr == ""
  expect is_in_readme(season) and is_in_readme(ended.stdout)
}

test "the summer example gives each of its four programs its rows" {
  expect run_source(example_season) == CommandResult {
    stdout: """
      first       last        days     start  stop   program
      2027-03-29  2027-05-05  MTWTF..  17:00  17:30  Evening News
      2027-05-07  2027-05-14  MTWTF..  17:00  17:30  Evening News
      2027-05-18  2027-10-29  MTWTF..  17:00  17:30  Evening News
      2027-04-03  2027-10-30  .....S.  01:00  02:00  Mailbag
      2027-03-27  2027-10-28  MTWT.SS  23:45  24:00  Daybreak
      2027-03-28  2027-10-29  MTWTF.S  00:00  00:45  Daybreak
      2027-03-27  2027-04-03  .....S.  15:30  15:45  Night Owl
      2027-04-03  2027-09-25  .....S.  16:30  16:45  Night Owl
      2027-10-09  2027-10-23  .....S.  15:30  15:45  Night Owl

      """,
  }
}

test "every file is compiled, and every name is printed in full" {
  names = ["N", "n", "Caf\u{e9}", "Новости, #1", "新闻", "Late  News", "Late ".repeat(40) + "News"]
  with_files("season: 2027-01-08", () => {
    var command = "clocks season", stdout = copy heading
    for at, name in names {
      write_file("file{at}", "program \"{name}\": daily at noon for an hour in Berlin")
      command += " file{at}"
      stdout += "2027-01-08  2027-01-08  ....F..  11:00  12:00  {name}\n"
    }

    expect run_command(command) == CommandResult { stdout }
  })
}

test "files with byte-order marks can be joined by cat" {
  joined = """
    \u{feff}zone Berlin: +01:00
      +02:00 from 2027-03-28 01:00 UTC
      +01:00 from 2027-10-31 01:00 UTC
    \u{feff}# Summer
    season: 2027-03-28 to 2027-10-30
    \u{feff}program News: weekdays at 19:00 for 30 minutes in Berlin

    """
  expect run_source(joined, clocks: "")
    == CommandResult { stdout: heading + "2027-03-29  2027-10-29  MTWTF..  17:00  17:30  News\n" }
}

test "a file that can't be read, or a bad command line, exits with 2" {
  with_files(example_season, () => {
    expect run_command("clocks x")
      == CommandResult { exit_code: 2, stderr: "airtime: \"x\": no such file or folder\n" }
    write_file("latin1", [0xe9])
    expect run_command("latin1").exit_code == 2
    expect run_command("").exit_code == 2
  })
}

test "a reader that goes away ends the tool quietly" {
  with_files(example_season, () => {
    process = start_command("clocks season")
    process.close_output()
    expect process.wait_for_exit(1m) == 141
  })
}

test "one time in doubt means no rows at all" {
  early = "program Early: daily at 02:00 for an hour in Berlin"
  expect run_source("\n{early}", clocks: example_clocks + example_season) == CommandResult {
    exit_code: 1,
    stderr: "season:2: 'Early' of 2027-03-28 starts at a local time that's skipped by a clock "
      + "change; add 'if skipped' with 'use the old clock', 'use the new clock' or 'cancel'\n",
  }
}

test "a warning doesn't hold back the rows" {
  season = "season: 2027-03-28\nprogram Night: daily from 01:00 to 04:00 in Berlin"
  expect run_source(season) == CommandResult {
    stdout: heading + "2027-03-28  2027-03-28  ......S  00:00  02:00  Night\n",
    stderr: "warning: season:2: 'Night' of 2027-03-28 is 60 minutes shorter, "
      + "because the clocks change during it\n",
  }
}

test "a wrong year after 'only on' gets a warning" {
  season = """
    season: 2027-03-28 to 2027-10-30
    program Special: daily at 20:00 for an hour in Berlin, only on 2026-07-01
    program News: weekdays at 19:00 for 30 minutes in Berlin
    """
  expect run_source(season, clocks: berlin_clocks) == CommandResult {
    stdout: heading + "2027-03-29  2027-10-29  MTWTF..  17:00  17:30  News\n",
    stderr: "warning: season:2: 'Special' has no broadcasts this season\n",
  }
}
