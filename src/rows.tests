import ./calendar { date_text }
import ./helpers { date, fewest_rows }

const evening = Hours { start: 1140, stop: 1170 }

fn fold_days(days: [Int]) -> List<Row> {
  fold("news", days.map(day => Piece { day, hours: evening }))
}

// March 1, 2027 is a Monday.
fn fold_march(days: [Int]) -> List<Text> {
  fold_days(days.map(day => date("2027-02-28") + day))
    .map(row => "{date_text(row.first)} {date_text(row.last)} {row.weekdays.letters()}")
}

test "a weekly pattern is one row, even if it starts and ends in midweek" {
  expect fold_march([4, 5, 8, 9, 10, 11, 12, 15]) == ["2027-03-04 2027-03-15 MTWTF.."]
}

test "a missing day ends a row" {
  expect fold_march([1, 3, 8, 10, 17, 22, 24])
    == ["2027-03-01 2027-03-10 M.W....", "2027-03-17 2027-03-24 M.W...."]
}

test "hours that come back carry on their earlier row" {
  morning = Hours { start: 420, stop: 450 }
  pieces =
    [0, 1, 7, 8].map(day => Piece { day, hours: if day % 7 == 0 { evening } else { morning } })
  expect fold("news", pieces).map(row => (row.first, row.last)) == [(0, 7), (1, 8)]
}

fn expect_fewest_rows(days: [Int]) {
  rows = fold_days(days)
  expect rows.size == fewest_rows(days)
  expect rows.all(row => days.has(row.first) and days.has(row.last))
}

test "every choice of days out of sixteen gets the fewest rows" {
  for choice in 0..1 << 16 {
    expect_fewest_rows(List.filled_by(16, day => day).filter(day => (choice >> day) & 1 == 1))
  }
}

type DayOfEightWeeks = Int where 0 <= it < 56

test "a weekly pattern with exceptions gets the fewest rows" (
  pattern: [Bool; 7],
  exceptions: List<DayOfEightWeeks>,
) {
  expect_fewest_rows(
    List.filled_by(56, day => day).filter(day => pattern[day % 7] != exceptions.has(day))
  )
}

// Two of them share a start, and two a stop.
const mixed_hours: List<Hours> = [
  Hours { start: 0, stop: 30 },
  Hours { start: 0, stop: 90 },
  Hours { start: 60, stop: 90 },
]

type Choice = Int where 0 <= it < 3

test "days with different hours get the fewest rows for each" (choices: [Choice; 28]) {
  pieces = List.filled_by(28, day => Piece { day, hours: mixed_hours[choices[day]] })
  rows = fold("news", pieces)
  for hours in mixed_hours {
    days = pieces.filter(piece => piece.hours == hours).map(piece => Int(piece.day))
    expect rows.count(row => row.hours == hours) == fewest_rows(days)
  }
}
