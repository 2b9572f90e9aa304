// Clock tables that don't reach as far as the season, through the command.
import server/scenarios { CommandResult }
import ./runs { berlin_clocks, heading, news_in, run_source }

with scenarios

fn refused_for(zone: Str, known: Str) -> CommandResult {
  CommandResult {
    exit_code: 1,
    stderr: "clocks:1: zone '{zone}' is only known from {known}, which doesn't cover the season; "
      + "list more changes, or write 'known from DATE to DATE' after them\n",
  }
}

test "the clock table of another year is refused" {
  new_york_clocks = """
    zone "New York": -05:00
      -04:00 from 2027-03-14 07:00 UTC
      -05:00 from 2027-11-07 06:00 UTC
    """
  expect run_source(news_in("Berlin", "2028-03-26 to 2028-10-28"), clocks: berlin_clocks)
    == refused_for("Berlin", "2027-01-01 to 2027-12-31")
  expect run_source(news_in(`"New York"`, "2026-10-25 to 2027-03-27"), clocks: new_york_clocks)
    == refused_for("New York", "2027-01-01 to 2027-12-31")
}

test "a season can't pass the last date that a zone gives" {
  kathmandu = "zone Kathmandu: +05:45\n  known from 2027-01-01 to 2027-10-29\n"
  expect run_source(news_in("Kathmandu", "2027-03-28 to 2027-10-30"), clocks: kathmandu)
    == refused_for("Kathmandu", "2027-01-01 to 2027-10-29")
}

test "a season may fill the known dates, and a zone that isn't named may be stale" {
  istanbul = "zone Istanbul: +02:00\n  +03:00 from 2016-03-27 01:00 UTC\n"
  year = """
    season: 2027-01-01 to 2027-12-31
    program News: daily at 19:00 for 30 minutes in Berlin
    program Hills: daily at 19:00 for 30 minutes in Kathmandu
    """
  half_year = """
    season: 2027-03-28 to 2027-10-30
    program News: daily at 19:00 for 30 minutes in Istanbul
    """
  expect run_source(year, clocks: "{berlin_clocks}{istanbul}zone Kathmandu: +05:45\n")
    == CommandResult {
      stdout: heading
        + "2027-01-01  2027-03-27  MTWTFSS  18:00  18:30  News\n"
        + "2027-03-28  2027-10-30  MTWTFSS  17:00  17:30  News\n"
        + "2027-10-31  2027-12-31  MTWTFSS  18:00  18:30  News\n"
        + "2027-01-01  2027-12-31  MTWTFSS  13:15  13:45  Hills\n",
    }

  expect run_source(half_year, clocks: "{istanbul}  known from 2016-01-01 to 2027-10-30\n")
    == CommandResult { stdout: heading + "2027-03-28  2027-10-30  MTWTFSS  16:00  16:30  News\n" }
}
