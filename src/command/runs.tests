// Runs the real main on a simulated machine, for main.tests and the tests in this folder.
import server/scenarios { CommandResult, run_command, write_file }
import ../main

pub const example_clocks: Str = embed "../../examples/clocks.txt"
pub const example_season: Str = embed "../../examples/summer.txt"

pub const berlin_clocks = """
  zone Berlin: +01:00
    +02:00 from 2027-03-28 01:00 UTC
    +01:00 from 2027-10-31 01:00 UTC

  """

pub const heading = "first       last        days     start  stop   program\n"

// The machine has the files "clocks" and "season", and the scene may write more.
pub fn with_files(season: Str, clocks: Str = example_clocks, scene: fn()) {
  scenarios.run(main.main, autostart: false, () => {
    write_file("clocks", clocks)
    write_file("season", season)
    scene()
  })
}

pub fn run_source(season: Str, options: Str = "", clocks: Str = example_clocks) -> CommandResult {
  var ended = CommandResult {}
  with_files(season, clocks, () => { ended = run_command("{options} clocks season".trim()) })
  ended
}

pub fn news_in(zone: Str, season: Str) -> Text {
  "season: {season}\nprogram News: weekdays at 19:00 for 30 minutes in {zone}\n"
}
