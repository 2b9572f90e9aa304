// Writes rows out.
import unicode
import ./calendar { date_text, time_text }
import ./rows { Row }

const headings: List<Text> = ["first", "last", "days", "start", "stop", "program"]

fn cells(row: Row) -> List<Text> {
  [
    date_text(row.first),
    date_text(row.last),
    row.weekdays.letters(),
    time_text(row.hours.start),
    time_text(row.hours.stop),
    row.phrase,
  ]
}

pub fn as_table(rows: [Row]) -> Text { unicode.format_table([headings] + rows.map(cells), []) }
