import ./calendar { date_text }
import ./helpers { date }

const evening = Hours { start: 1140, stop: 1170 }

fn fold_days(days: [Int]) -> List<Row> {
  fold("news", days.map(day => Piece { day, hours: evening }))
}

// March 1, 2027 is a Monday.
fn fold_march(days: [Int]) -> List<Text> {
  fold_days(days.map(day => date("2027-02-28") + day))
    .map(row => "{date_text(row.first)} {date_text(row.last)} {row.weekdays.letters()}")
}

test "a weekly pattern is one row, even if it starts and ends in midweek" {
  expect fold_march([4, 5, 8, 9, 10, 11, 12, 15]) == ["2027-03-04 2027-03-15 MTWTF.."]
}

test "a missing day ends a row" {
  expect fold_march([1, 3, 8, 10, 17, 22, 24])
    == ["2027-03-01 2027-03-10 M.W....", "2027-03-17 2027-03-24 M.W...."]
}

test "hours that come back carry on their earlier row" {
  morning = Hours { start: 420, stop: 450 }
  pieces =
    [0, 1, 7, 8].map(day => Piece { day, hours: if day % 7 == 0 { evening } else { morning } })
  expect fold("news", pieces).map(row => (row.first, row.last)) == [(0, 7), (1, 8)]
}

fn is_one_row(days: [Int]) -> Bool {
  every day in days[0]..=days[days.size - 1] {
    days.has(day) == days.any(other => (other - day) % 7 == 0)
  }
}

// Tries every way to cut the days into stretches that are one row each.
fn fewest_rows(days: [Int]) -> Int {
  var fewest: List<Int> = [0]
  for end in 1..=days.size {
    var best = end
    for cut in 0..end {
      if is_one_row(days[cut..end]) { best = min(best, fewest[cut] + 1) }
    }

    fewest.push(best)
  }

  fewest[days.size]
}

fn expect_fewest_rows(days: [Int]) {
  rows = fold_days(days)
  expect rows.size == fewest_rows(days)
  expect rows.all(row => days.has(row.first) and days.has(row.last))
}

test "every choice of days out of sixteen gets the fewest rows" {
  for choice in 0..1 << 16 {
    expect_fewest_rows(List.filled_by(16, day => day).filter(day => (choice >> day) & 1 == 1))
  }
}

type DayOfEightWeeks = Int where 0 <= it < 56

test "a weekly pattern with exceptions gets the fewest rows" (
  pattern: [Bool; 7],
  exceptions: List<DayOfEightWeeks>,
) {
  expect_fewest_rows(
    List.filled_by(56, day => day).filter(day => pattern[day % 7] != exceptions.has(day))
  )
}
