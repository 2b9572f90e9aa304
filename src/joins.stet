// Warns of a transmitter's rows that could clash with the previous season's or the next one's.
import ./calendar { DateRange, date_text, midnight, minutes_per_day, time_text }
import ./reports { Report }
import ./rows { Row }
import ./transmitters { Transmitter }

pub spec fn warns_of_previous(warnings: [Report], transmitter: Transmitter) -> Bool {
  any row: Row { warnings.has(starts_early(transmitter, row)) }
}

pub spec fn warns_of_next(warnings: [Report], transmitter: Transmitter) -> Bool {
  any row: Row { warnings.has(stops_late(transmitter, row)) }
}

// Unless there's a warning, the transmitter isn't on before the season, and is free when it ends.
pub spec fn cover_overruns(
  warnings: [Report],
  transmitter: Transmitter,
  rows: [Row],
  season: DateRange,
) -> Bool {
  every row in rows {
    every minute: Int {
      if row.has(minute) {
        (minute >= season.first * minutes_per_day or warns_of_previous(warnings, transmitter))
          and (minute + transmitter.changeover < (season.last + 1) * minutes_per_day
            or warns_of_next(warnings, transmitter))
      }
    }
  }
}

// The changeover between two seasons is only counted at the end of the earlier one.
pub fn warnings_for(transmitter: Transmitter, rows: [Row], season: DateRange) -> List<Report> {
  claim cover_overruns(result, transmitter, rows, season)

  var warnings = List<Report>()
  if rows.min_by(start_of) is some(row) and start_of(row) < midnight(season.first) {
    warnings.push(starts_early(transmitter, row))
  }

  if rows.max_by(stop_of) is some(row)
      and stop_of(row) + transmitter.changeover > midnight(season.last) + minutes_per_day {
    warnings.push(stops_late(transmitter, row))
  }

  warnings
}

fn start_of(row: Row) -> Int { midnight(row.first) + row.hours.start }

fn stop_of(row: Row) -> Int { midnight(row.last) + row.hours.stop }

fn starts_early(transmitter: Transmitter, row: Row) -> Report {
  Report {
    place: transmitter.place,
    message: "'{transmitter.name}' is on the air "
      + "from {date_text(row.first)} {time_text(row.hours.start)} UTC, "
      + "so check it against the previous season",
  }
}

fn stops_late(transmitter: Transmitter, row: Row) -> Report {
  Report {
    place: transmitter.place,
    message: "'{transmitter.name}' is on the air "
      + "until {date_text(row.last)} {time_text(row.hours.stop)} UTC, "
      + "so check it against the next season",
  }
}
