// From the text of the source files to the rows.
part proofs/compiler, proofs/two_seasons

import ./calendar { DateRange }
import ./clashes { is_on }
import ./joins
import ./known_dates
import ./listings { Listing }
import ./phrases { TroubledDays }
import ./programs
import ./reports { Errors, Report, fail_if_any }
import ./rows { Row, are_fewest, rows_airing }
import ./slots { Edge, Trouble }
import ./sources { Program, Source, SourceFile, have_own_names }
import ./spans { MinuteSet }
import ./transmitters { Timetable }
import ./warnings

pub data Schedule { listing: Listing, warnings: List<Report> }

// Each minute of each program, with its lead-in, is in exactly one row that has its name. No other
// minute is in a row with that name, and no row has any other name.
spec fn are_rows_of(rows: [Row], all: [Program], season: DateRange) -> Bool {
  (every program in all {
    every minute: Int {
      rows_airing(rows, program.phrase.name, minute)
        == if program.phrase.airs(season, minute) { 1 } else { 0 }
    }
  })
    and every row in rows {
      any program in all { row.program == program.phrase.name }
    }
}

spec fn has_fewest_each(rows: [Row], all: [Program]) -> Bool {
  every program in all {
    are_fewest(rows.filter(row => row.program == program.phrase.name))
  }
}

// Whether `wanted` has just the minutes that each of these programs' phrases describes.
spec fn are_wanted(wanted: Map<Int, MinuteSet>, programs: [Program], season: DateRange) -> Bool {
  every at, program in programs {
    every minute: Int {
      is_on(wanted, at, minute) == program.phrase.describes(season, minute)
    }
  }
}

spec fn is_booked_in(source: Source, timetables: [Timetable]) -> Bool {
  timetables.size == source.transmitters.size and any wanted: Map<Int, MinuteSet> {
    are_wanted(wanted, source.programs, source.season)
      and every at, timetable in timetables { timetable.is_right(source, at, wanted) }
  }
}

spec fn is_safe_in(source: Source, timetables: [Timetable]) -> Bool {
  timetables.size == source.transmitters.size and every at, timetable in timetables {
    transmitters.are_safe(timetable.rows, source.transmitters[at].changeover)
  }
}

spec fn has_clash(source: Source) -> Bool {
  any wanted: Map<Int, MinuteSet> {
    are_wanted(wanted, source.programs, source.season) and transmitters.has_clash(source, wanted)
  }
}

spec fn has_trouble(source: Source) -> Bool {
  any program in source.programs { program.phrase.has_trouble_in(source.season) }
}

// Each stage reports all of its errors, and the next doesn't run after any, since it would only
// report their consequences.
pub fn compile(files: [SourceFile]) -> Schedule {
  require not files.is_empty()

  claim if succeeds {
    sources.read(files) returns source
      and (result.listing is :plain(_)) == source.transmitters.is_empty()
  }

  claim if succeeds and sources.read(files) returns source and result.listing is :plain(rows) {
    are_rows_of(rows, source.programs, source.season) and has_fewest_each(rows, source.programs)
  }

  claim if succeeds
      and sources.read(files) returns source
      and result.listing is :by_transmitter(timetables) {
    is_booked_in(source, timetables) and is_safe_in(source, timetables)
  }

  claim if sources.read(files) returns source {
    if known_dates.has_stale_zone(source) or has_trouble(source) {
      fails
    } else {
      succeeds or has_clash(source)
    }
  }

  // There are no rows for a season with a day on which a program's clocks aren't known.
  claim if succeeds and sources.read(files) returns source {
    every program in source.programs {
      every day in source.season.first..=source.season.last {
        program.phrase.slot.zone.known.first <= day <= program.phrase.slot.zone.known.last
      }
    }
  }

  // One untreated time, on a day when its program is due, means no rows for any program.
  claim if succeeds and sources.read(files) returns source {
    every program in source.programs {
      every day in source.season.first..=source.season.last {
        not (program.phrase.asks_for(day) and program.phrase.slot.is_untreated_on(day))
      }
    }
  }

  // No program is off the air all season without a word.
  claim if succeeds and sources.read(files) returns source {
    every program in source.programs {
      result.listing.has_row(program.phrase.name)
        or result.warnings.has(warnings.no_broadcasts(program))
    }
  }

  // No transmitter reaches into another season without a word.
  claim if succeeds
      and sources.read(files) returns source
      and result.listing is :by_transmitter(timetables) {
    joins.has_overruns_covered(source, timetables, result.warnings)
  }

  source = sources.read(files)
  known_dates.refuse_stale_zones(source)
  listing: Listing = if source.transmitters.is_empty() {
    :plain(lower_programs(source.programs, source.season))
  } else {
    :by_transmitter(book_programs(source))
  }

  found = warnings.about_programs(source, listing) + joins.overrun_warnings(source, listing)
  Schedule { listing, warnings: found }
}

fn lower_programs(all: [Program], season: DateRange) -> List<Row> {
  proved require have_own_names(all)
  claim if succeeds {
    are_rows_of(result, all, season) and has_fewest_each(result, all)
  }

  claim fails == any program in all { program.phrase.has_trouble_in(season) }

  var rows = List<Row>(), errors = List<Report>()
  for at, program in all {
    invariant (errors.size > 0) == any done in all[..at] { done.phrase.has_trouble_in(season) }
    invariant if errors.is_empty() { are_rows_of(rows, all[..at], season) }
    invariant if errors.is_empty() { has_fewest_each(rows, all[..at]) }

    own_rows = program.phrase.lower(season) catch troubled {
      errors.append(reports_of(program, troubled))
      continue
    }

    proof if errors.is_empty() { one_more_program(rows, own_rows, all, at, season) }

    rows.append(own_rows)
  }

  fail_if_any(errors)
  rows
}

fn book_programs(source: Source) -> List<Timetable> {
  claim if succeeds { is_booked_in(source, result) and is_safe_in(source, result) }
  claim if has_trouble(source) { fails } else { succeeds or has_clash(source) }

  transmitters.book(source, minutes_wanted(source))
}

fn minutes_wanted(source: Source) -> Map<Int, MinuteSet> {
  claim if succeeds { are_wanted(result, source.programs, source.season) }
  claim fails == has_trouble(source)

  var wanted = Map<Int, MinuteSet>(), errors = List<Report>()
  for at, program in source.programs {
    invariant (errors.size > 0)
      == any done in source.programs[..at] { done.phrase.has_trouble_in(source.season) }
    invariant if errors.is_empty() { are_wanted(wanted, source.programs[..at], source.season) }

    wanted[at] = program.phrase.minutes(source.season) catch troubled {
      errors.append(reports_of(program, troubled))
      continue
    }
  }

  fail_if_any(errors)
  wanted
}

fn reports_of(program: Program, troubled: TroubledDays) -> List<Report> {
  troubled.days.map(((day, trouble)) => program.report_on(day, explanation(trouble)))
}

fn explanation(trouble: Trouble) -> Text {
  match trouble {
    :untreated(edge, kind) =>
      "{edge_wording(edge)} at a local time that's {kind.name} by a clock change; "
        + "add 'if {kind.name}' with {programs.treatment_choices(kind)}"
    :no_time_left => "has no time left on the air, by the clock that its phrase says to use"
    :outside_calendar => "falls outside the years 0000 to 9999"
  }
}

table edge_wording(edge: Edge) -> Str {
  :start => "starts"
  :stop  => "has its last minute"
}
