// The rows that a transmitter accepts, and how single days are folded into few of them.
import ./calendar { Day, Weekdays, minutes_per_day, weekday }
import ./pieces { Hours, Piece }

// Everything here is in universal time, and both `first` and `last` are included.
pub data Row { phrase: Text, first: Day, last: Day, weekdays: Weekdays, hours: Hours }
  where first <= last

pub spec fn Row.runs_on(self, day: Int) -> Bool {
  @first <= day <= @last and @weekdays.has(weekday(day))
}

// What a row means to a transmitter.
pub spec fn Row.has(self, minute: Int) -> Bool {
  @runs_on(minute.floor_div(minutes_per_day))
    and @hours.start <= minute.floor_mod(minutes_per_day) < @hours.stop
}

// Each row is grown for as long as it can be. If the pieces are in order of time, that gives the
// fewest rows whose dates don't overlap, because whatever is left of a row after cutting days off
// its front is still a row.
pub fn fold(phrase: Str, pieces: [Piece]) -> List<Row> {
  claim every minute: Int {
    result.count(row => row.has(minute)) == pieces.count(piece => piece.has(minute))
  }

  claim every row in result { row.phrase == phrase }

  var rows = List<Row>(), latest = Map<Hours, Size>()
  for at, piece in pieces {
    invariant every minute: Int {
      rows.count(row => row.has(minute)) == pieces[..at].count(done => done.has(minute))
    }

    if latest.get(piece.hours) is some(index) and rows[index].can_grow_by(piece) {
      rows[index].grow_by(piece)
    } else {
      latest[piece.hours] = rows.size
      rows.push(Row.of(phrase, piece))
    }
  }

  rows
}

fn Row.of(phrase: Str, piece: Piece) -> Row {
  claim every minute: Int { result.has(minute) == piece.has(minute) }

  var weekdays = Weekdays {}
  weekdays.add(weekday(piece.day))
  Row { phrase, first: piece.day, last: piece.day, weekdays, hours: piece.hours }
}

// Whether the row can take in the piece's day without taking in any other.
fn Row.can_grow_by(self, piece: Piece) -> Bool {
  @hours == piece.hours
    and @last < piece.day
    // A new weekday would also add the day a week earlier, if that's in the range.
    and (@weekdays.has(weekday(piece.day)) or piece.day - 7 < @first)
    and every day in @last + 1..piece.day { not @weekdays.has(weekday(day)) }
}

fn Row.grow_by(edit self, piece: Piece) {
  proved require @can_grow_by(piece)
  claim every minute: Int {
    @has(minute) == ((old self).has(minute) or piece.has(minute))
  }

  @last = piece.day
  @weekdays.add(weekday(piece.day))
}
