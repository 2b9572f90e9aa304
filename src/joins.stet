// Warns of a transmitter's rows that could clash with the previous season's or the next one's.
// That these warnings are enough is proved by `seasons_join_safely`.
import ./calendar { DateRange, date_text, midnight, minutes_per_day, time_text }
import ./definitions { Transmitter }
import ./listings { Listing }
import ./reports { Report }
import ./rows { Row }
import ./sources { Source }
import ./transmitters { Timetable }

pub spec fn warns_of_previous(warnings: [Report], transmitter: Transmitter) -> Bool {
  any row: Row { warnings.has(starts_early(transmitter, row)) }
}

pub spec fn warns_of_next(warnings: [Report], transmitter: Transmitter) -> Bool {
  any row: Row { warnings.has(stops_late(transmitter, row)) }
}

// Unless there's a warning, the transmitter isn't on before the season, and is free when it ends.
spec fn cover_overruns(
  warnings: [Report],
  transmitter: Transmitter,
  rows: [Row],
  season: DateRange,
) -> Bool {
  every row in rows {
    every minute: Int {
      if row.has(minute) {
        (minute >= season.first * minutes_per_day or warns_of_previous(warnings, transmitter))
          and (minute + transmitter.changeover < (season.last + 1) * minutes_per_day
            or warns_of_next(warnings, transmitter))
      }
    }
  }
}

pub spec fn has_overruns_covered(
  source: Source,
  timetables: [Timetable],
  warnings: [Report],
) -> Bool {
  timetables.size == source.transmitters.size and every at, timetable in timetables {
    cover_overruns(warnings, source.transmitters[at], timetable.rows, source.season)
  }
}

pub fn overrun_warnings(source: Source, listing: Listing) -> List<Report> {
  claim if listing is :by_transmitter(timetables) and timetables.size == source.transmitters.size {
    has_overruns_covered(source, timetables, result)
  }

  :by_transmitter(timetables) = listing else return []
  var warnings = List<Report>()
  for at, timetable in timetables {
    invariant every done in 0..at {
      done < source.transmitters.size
        and cover_overruns(
          warnings,
          source.transmitters[done],
          timetables[done].rows,
          source.season,
        )
    }

    warnings.append(transmitter_warnings(source.transmitters[at], timetable.rows, source.season))
  }

  warnings
}

// The changeover between two seasons is only counted at the end of the earlier one.
fn transmitter_warnings(transmitter: Transmitter, rows: [Row], season: DateRange) -> List<Report> {
  claim cover_overruns(result, transmitter, rows, season)

  var warnings = List<Report>()
  if rows.min_by(start_of) is some(row) and start_of(row) < midnight(season.first) {
    warnings.push(starts_early(transmitter, row))
  }

  if rows.max_by(stop_of) is some(row)
      and stop_of(row) + transmitter.changeover > midnight(season.last) + minutes_per_day {
    warnings.push(stops_late(transmitter, row))
  }

  warnings
}

fn start_of(row: Row) -> Int { midnight(row.first) + row.hours.start }

fn stop_of(row: Row) -> Int { midnight(row.last) + row.hours.stop }

fn starts_early(transmitter: Transmitter, row: Row) -> Report {
  Report {
    place: transmitter.place,
    message: "'{transmitter.name}' is on the air "
      + "from {date_text(row.first)} {time_text(row.hours.start)} UTC, "
      + "so check it against the previous season",
  }
}

fn stops_late(transmitter: Transmitter, row: Row) -> Report {
  Report {
    place: transmitter.place,
    message: "'{transmitter.name}' is on the air "
      + "until {date_text(row.last)} {time_text(row.hours.stop)} UTC, "
      + "so check it against the next season",
  }
}
