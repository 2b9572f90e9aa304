// The rows that a transmitter accepts, and how single days are folded into few of them.
part proofs/rows

import ./calendar { Day, Weekdays, minutes_per_day, weekday }
import ./pieces { Hours, Piece, are_in_order }

// `program` is a name. The rest is in universal time, and both `first` and `last` are included.
pub data Row { program: Text, first: Day, last: Day, weekdays: Weekdays, hours: Hours }
  where first <= last

pub spec fn Row.runs_on(self, day: Int) -> Bool {
  @first <= day <= @last and @weekdays.has(weekday(day))
}

// What a row means to a transmitter.
pub spec fn Row.has(self, minute: Int) -> Bool {
  @runs_on(minute.floor_div(minutes_per_day))
    and @hours.start <= minute.floor_mod(minutes_per_day) < @hours.stop
}

pub spec fn rows_named(rows: [Row], name: Str) -> [Row] { rows.filter(row => row.program == name) }

spec fn is_aired(rows: [Row], hours: Hours, day: Int) -> Bool {
  any row in rows { row.hours == hours and row.runs_on(day) }
}

// The dates of rows with the same hours don't overlap.
spec fn have_dates_apart(rows: [Row]) -> Bool {
  every later in 0..rows.size {
    every earlier in 0..later {
      rows[earlier].hours != rows[later].hours
        or rows[earlier].last < rows[later].first
        or rows[later].last < rows[earlier].first
    }
  }
}

spec fn can_replace(others: [Row], rows: [Row]) -> Bool {
  have_dates_apart(others) and every hours: Hours {
    every day: Day { is_aired(others, hours, day) == is_aired(rows, hours, day) }
  }
}

// No shorter list has the same hours on the same days, unless its dates overlap.
pub spec fn are_fewest(rows: [Row]) -> Bool {
  opaque
  have_dates_apart(rows) and every others: List<Row> {
    if can_replace(others, rows) { rows.size <= others.size }
  }
}

// Each row is grown for as long as it can be. That gives the fewest rows, because whatever is left
// of a row after cutting days off its front is still a row.
pub fn fold(program: Str, pieces: [Piece]) -> List<Row> {
  proved require are_in_order(pieces)

  claim are_fewest(result)
  claim every minute: Int {
    result.count(row => row.has(minute)) == pieces.count(piece => piece.has(minute))
  }

  claim every row in result { row.program == program }

  var rows = List<Row>(), latest = Map<Hours, Size>()
  for at, piece in pieces {
    invariant every minute: Int {
      rows.count(row => row.has(minute)) == pieces[..at].count(done => done.has(minute))
    }

    invariant every row in rows { row.is_tight() }
    invariant every hours, index in latest { index < rows.size and rows[index].hours == hours }
    invariant every index, row in rows { latest.get(row.hours) is some(last) and index <= last }
    invariant every row in rows {
      every next in at..pieces.size {
        pieces[next].hours != row.hours or row.last < pieces[next].day
      }
    }

    invariant are_in_date_order(rows)
    invariant are_full_grown(rows)

    if latest.get(piece.hours) is some(index) and rows[index].can_grow_by(piece) {
      rows[index].grow_by(piece)
    } else {
      latest[piece.hours] = rows.size
      rows.push(Row.of(program, piece))
    }
  }

  prove every others: List<Row> {
    if can_replace(others, rows) { rows.size <= others.size }
  } by {
    no_fewer(rows, others)
  }

  rows
}

fn Row.of(program: Str, piece: Piece) -> Row {
  claim result.is_tight()
  claim every minute: Int { result.has(minute) == piece.has(minute) }

  var weekdays = Weekdays {}
  weekdays.add(weekday(piece.day))
  Row { program, first: piece.day, last: piece.day, weekdays, hours: piece.hours }
}

// Whether the row can take in the piece's day without taking in any other.
fn Row.can_grow_by(self, piece: Piece) -> Bool {
  @hours == piece.hours
    and @last < piece.day
    // A new weekday would also add the day a week earlier, if that's in the range.
    and (@weekdays.has(weekday(piece.day)) or piece.day - 7 < @first)
    and every day in @last + 1..piece.day { not @weekdays.has(weekday(day)) }
}

fn Row.grow_by(edit self, piece: Piece) {
  proved require @can_grow_by(piece)
  claim if (old self).is_tight() { @is_tight() }
  claim every minute: Int {
    @has(minute) == ((old self).has(minute) or piece.has(minute))
  }

  @last = piece.day
  @weekdays.add(weekday(piece.day))
}
