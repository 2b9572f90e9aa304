// Comments that could hide or move a part of the source, through the command.
import server/scenarios { CommandResult }
import ./runs { berlin_clocks, example_clocks, example_season, news_in, run_source }

with scenarios

fn commented_out_at(place: Str) -> CommandResult {
  CommandResult {
    exit_code: 1,
    stderr: "{place}: this line is indented, but its statement is commented out\n",
  }
}

test "a comment doesn't swallow a file whose lines end in CR" {
  added = "# Added in May\rprogram Extra: daily at noon for an hour in Berlin\r"
  expect run_source(added, clocks: example_clocks + example_season) == CommandResult {
    exit_code: 1,
    stderr: "season:1: this line has a line break that isn't LF or CR LF\n",
  }
}

test "a line that cat joins to a comment isn't lost, if it has a byte-order mark" {
  added = "# The end\u{feff}program Extra: daily at noon for an hour in Berlin\n"
  expect run_source(added, clocks: example_clocks + example_season) == CommandResult {
    exit_code: 1,
    stderr: "season:1: this comment has a byte-order mark, and may hide a line\n",
  }
}

test "a '#' in a name that isn't in quotes doesn't drop the rest of the line" {
  season = """
    season: 2027-03-28 to 2027-10-30
    dates holidays: 2027-05-06
    transmitter Nauen #2: 5 minutes between programs
    program News: weekdays at 19:00 for 30 minutes in Berlin, via Nauen #2, except on holidays
    """
  expect run_source(season) == CommandResult {
    exit_code: 1,
    stderr: "season:3: this '#' could be part of a name or the start of a comment; "
      + "put the name in quotes, or a space after the '#'\n",
  }
}

test "a program that's commented out doesn't give its clauses to the one above" {
  season = """
    season: 2027-03-28 to 2027-10-30
    dates holidays: 2027-05-06, 2027-05-17
    program Mailbag: weekdays at 21:00 for 30 minutes in Berlin
    #program News: weekdays at 19:00 for 30 minutes in Berlin,
      except on holidays
    """
  expect run_source(season) == commented_out_at("season:5")
}

test "a zone that's commented out doesn't give its changes to the one above" {
  zones = "zone Kathmandu: +05:45\n# {berlin_clocks}"
  expect run_source(news_in("Kathmandu", "2027-03-28 to 2027-10-30"), clocks: zones)
    == commented_out_at("clocks:3")
}

test "a comment that isn't a statement's first line may stand within a statement" {
  season = """
    #Summer
    season: 2027-03-28 to 2027-10-30
    dates holidays: 2027-05-06 # Ascension, #1 of 1
    transmitter "Nauen #2": 5 minutes between programs ## the new one
    program News: weekdays at 19:00 for 30 minutes in Berlin, #
    #  with 3 minutes of lead-in,
      #program notes are kept elsewhere
      via "Nauen #2", except on holidays
    # program Old: daily at noon for an hour in Berlin,
      # via "Nauen #2"
    """
  expect run_source(season) == CommandResult {
    stdout: """
      first       last        days     start  stop   transmitter  program
      2027-03-29  2027-05-05  MTWTF..  17:00  17:30  Nauen #2     News
      2027-05-07  2027-10-29  MTWTF..  17:00  17:30  Nauen #2     News

      """,
  }
}
