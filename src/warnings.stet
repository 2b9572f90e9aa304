// Warns of programs that don't go out as they're written.
import ./calendar { DateRange }
import ./definitions { Transmitter }
import ./listings { Listing }
import ./reports { Report }
import ./sources { Program, Source }

pub fn about_programs(source: Source, listing: Listing) -> List<Report> {
  claim every program in source.programs {
    listing.has_row(program.phrase.name) or result.has(no_broadcasts(program))
  }

  with_rows = listing.programs()
  on_each = listing.programs_on_each()
  source.programs.flat_map(program => {
    if not with_rows.has(program.phrase.name) { return [no_broadcasts(program)] }
    lost = program.phrase.via.filter(at => not on_each[at].has(program.phrase.name)).keys().sorted()
    length_warnings(program, source.season)
      + lost.map(at => no_broadcasts_on(program, source.transmitters[at]))
  })
}

pub fn no_broadcasts(program: Program) -> Report {
  Report { place: program.place, message: "'{program.phrase.name}' has no broadcasts this season" }
}

fn no_broadcasts_on(program: Program, transmitter: Transmitter) -> Report {
  Report {
    place: program.place,
    message: "'{program.phrase.name}' has no broadcasts on '{transmitter.name}' this season",
  }
}

fn length_warnings(program: Program, season: DateRange) -> List<Report> {
  var warnings = List<Report>()
  for day in season.first..=season.last {
    if not program.phrase.is_due_on(day) { continue }
    gains = program.phrase.slot.minutes_gained_on(day) catch _ {
      panic("a program that has rows has no troubled day")
    }

    for gained in gains {
      amount = gained.abs().with_noun("minute", "minutes")
      direction = if gained > 0 { "longer" } else { "shorter" }
      warnings.push(
        program.report_on(day, "is {amount} {direction}, because the clocks change during it")
      )
    }
  }

  warnings
}
