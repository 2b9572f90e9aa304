// The stages from the text of the source files to the rows, and what's proved of them together.
part proofs/two_seasons

import ./joins
import ./known_dates
import ./listings { Listing }
import ./lowering
import ./reports { Report }
import ./sources { SourceFile }
import ./transmitters
import ./warnings

pub data Schedule { listing: Listing, warnings: List<Report> }

// Each stage reports all of its errors, and the next doesn't run after any, since it would only
// report their consequences.
pub fn compile(files: [SourceFile]) -> Schedule {
  require not files.is_empty()

  claim if succeeds {
    sources.read(files) returns source
      and (result.listing is :plain(_)) == source.transmitters.is_empty()
  }

  // The rows have just the minutes that the phrases ask for, and never book a transmitter twice.
  claim if succeeds and sources.read(files) returns source and result.listing is :plain(rows) {
    lowering.are_aired_in_full(source.programs, source.season, rows)
  }

  claim if succeeds
      and sources.read(files) returns source
      and result.listing is :by_transmitter(timetables) {
    lowering.is_booked_in(source, timetables) and lowering.is_safe_in(source, timetables)
  }

  // A source that has been read is only refused for one of these causes.
  claim if sources.read(files) returns source {
    if known_dates.has_stale_zone(source) or lowering.has_trouble(source) {
      fails
    } else {
      succeeds or lowering.has_clash(source)
    }
  }

  // There are no rows for a season with a day on which a program's clocks aren't known.
  claim if succeeds and sources.read(files) returns source {
    every program in source.programs {
      every day in source.season.first..=source.season.last {
        program.phrase.slot.zone.known.first <= day <= program.phrase.slot.zone.known.last
      }
    }
  }

  // One untreated time, on a day when its program is due, means no rows for any program.
  claim if succeeds and sources.read(files) returns source {
    every program in source.programs {
      every day in source.season.first..=source.season.last {
        not (program.phrase.asks_for(day) and program.phrase.slot.is_untreated_on(day))
      }
    }
  }

  // No program is off the air all season without a word.
  claim if succeeds and sources.read(files) returns source {
    every program in source.programs {
      result.listing.has_row(program.phrase.name)
        or result.warnings.has(warnings.no_broadcasts(program))
    }
  }

  // No transmitter reaches into another season without a word.
  claim if succeeds
      and sources.read(files) returns source
      and result.listing is :by_transmitter(timetables) {
    joins.has_overruns_covered(source, timetables, result.warnings)
  }

  source = sources.read(files)
  known_dates.refuse_stale_zones(source)
  listing = lowering.lower(source)
  about_programs = warnings.about_programs(source, listing)
  about_seasons = joins.overrun_warnings(source, listing)
  Schedule { listing, warnings: about_programs + about_seasons }
}
