// Names that are pasted, or are also keywords, through the command.
import server/scenarios { CommandResult }
import ./runs { heading, run_source }

with scenarios

test "a pasted name may have direction marks" {
  (tehran, news) = ("\u{637}\u{647}\u{631}\u{627}\u{646}", "\u{623}\u{62e}\u{628}\u{627}\u{631}")
  season = """
    season: 2027-03-28 to 2027-10-30
    zone "{tehran}\u{200f}": +03:30
    program \u{200e}"\u{61c}{news}\u{200f}"\u{200e}: daily at 19:00 for 30 minutes in {tehran}
    """
  expect run_source(season)
    == CommandResult { stdout: heading + "2027-03-28  2027-10-30  MTWTFSS  15:30  16:00  {news}\n" }

  expect run_source(season.replace("\u{61c}", "\u{202e}")) == CommandResult {
    exit_code: 1,
    stderr: "season:3: this line has a control character, U+202E\n",
  }
}

test "'via' and 'with' may be names in a source that has transmitters" {
  season = """
    season: 2027-07-05 to 2027-07-11
    dates via: 2027-07-06
    dates with: 2027-07-07
    transmitter Nauen
    transmitter with
    program News: daily at 19:00 for 30 minutes in Berlin,
      except on 2027-07-05, via, with via Nauen, with with 3 minutes of lead-in
    """
  expect run_source(season) == CommandResult {
    stdout: """
      first       last        days     start  stop   transmitter  program
      2027-07-08  2027-07-11  ...TFSS  16:57  17:30  Nauen        News
      2027-07-08  2027-07-11  ...TFSS  16:57  17:30  with         News

      """,
  }
}

test "'via' may be a name just before a clause, in a source with no transmitters" {
  season = """
    season: 2027-07-01 to 2027-07-31
    dates via: 2027-07-10
    program Late: Fri to Mon from eleven in the evening to midnight in Berlin,
      except on 2027-07-09, via only on 2027-07-05 to 2027-07-19
    """
  expect run_source(season) == CommandResult {
    stdout: heading
      + "2027-07-05  2027-07-12  M.....S  21:00  22:00  Late\n"
      + "2027-07-16  2027-07-19  M...FSS  21:00  22:00  Late\n",
  }
}
