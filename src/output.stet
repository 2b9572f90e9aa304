// Writes rows out.
import unicode
import ./calendar { date_text, time_text }
import ./listings { Listing }
import ./rows { Row }

const headings: List<Text> = ["first", "last", "days", "start", "stop", "program"]

fn cells(row: Row) -> List<Text> {
  [
    date_text(row.first),
    date_text(row.last),
    row.weekdays.letters(),
    time_text(row.hours.start),
    time_text(row.hours.stop),
    row.program,
  ]
}

// A transmitter's column is just before the program's, which is the last.
fn with_transmitter(take line: List<Text>, cell: Str) -> List<Text> {
  line.insert(line.size - 1, cell)
  line
}

pub fn as_table(listing: Listing) -> Text {
  lines = match listing {
    :plain(rows) => [headings] + rows.map(cells)
    :by_transmitter(timetables) => [with_transmitter(headings, "transmitter")]
      + timetables.flat_map(timetable => {
        timetable.rows.map(row => with_transmitter(cells(row), timetable.transmitter))
      })
  }

  unicode.format_table(lines, [])
}
