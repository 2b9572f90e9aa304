// Times that a clock change skips or repeats, through the command.
import server/scenarios { CommandResult }
import ./runs { berlin_clocks, heading, run_source }

with scenarios

test "a phrase may use one clock in spring and the other in autumn" {
  season = """
    season: 2027-01-01 to 2027-12-31
    dates changes: 2027-03-28, 2027-10-31
    program Owl: Sundays at 02:30 for 15 minutes in Berlin, only on changes,
      if skipped use the new clock, if repeated use the old clock
    program Lark: Sundays at 02:30 for 15 minutes in Berlin, only on changes,
      if skipped use the old clock, if repeated use the new clock
    program Night: Sundays from 01:00 to 04:00 in Berlin, only on 2027-10-31
    """
  expect run_source(season) == CommandResult {
    stdout: heading
      + "2027-03-28  2027-03-28  ......S  00:30  00:45  Owl\n"
      + "2027-10-31  2027-10-31  ......S  00:30  00:45  Owl\n"
      + "2027-03-28  2027-03-28  ......S  01:30  01:45  Lark\n"
      + "2027-10-31  2027-10-31  ......S  01:30  01:45  Lark\n"
      + "2027-10-30  2027-10-30  .....S.  23:00  24:00  Night\n"
      + "2027-10-31  2027-10-31  ......S  00:00  03:00  Night\n",
    stderr: "warning: season:7: 'Night' of 2027-10-31 is 60 minutes longer, "
      + "because the clocks change during it\n",
  }
}

test "a broadcast that a treatment cuts to one minute gets a warning" {
  season = """
    season: 2027-03-28 to 2027-03-28
    program Late: daily from 02:30 to 03:31 in Berlin, if skipped use the old clock
    """
  expect run_source(season, clocks: berlin_clocks) == CommandResult {
    stdout: heading + "2027-03-28  2027-03-28  ......S  01:30  01:31  Late\n",
    stderr: "warning: season:2: 'Late' of 2027-03-28 is 60 minutes shorter, "
      + "because the clocks change during it\n",
  }
}

test "a treatment of repeated times doesn't cover a skipped one, on a transmitter" {
  season = """
    season: 2027-03-28 to 2027-10-30
    transmitter Nauen
    program News: daily at 19:00 for 30 minutes in Berlin, via Nauen
    program Early: daily at 02:30 for an hour in Berlin, via Nauen, if repeated cancel
    """
  expect run_source(season) == CommandResult {
    exit_code: 1,
    stderr: "season:4: 'Early' of 2027-03-28 starts at a local time that's skipped by a clock "
      + "change; add 'if skipped' with 'use the old clock', 'use the new clock' or 'cancel'\n",
  }
}
