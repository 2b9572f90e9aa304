// Splits time on the air at each midnight, since a transmitter's row can't run past one.
import ./calendar { Day, TimeOfDay, midnight, minutes_per_day }
import ./spans { MinuteSet, Span, is_in }

// A stretch of one day.
pub data Hours { start: TimeOfDay, stop: TimeOfDay } where start < stop

pub data Piece { day: Day, hours: Hours }

pub spec fn Piece.has(self, minute: Int) -> Bool {
  @hours.start <= minute - @day * minutes_per_day < @hours.stop
}

// The pieces are in order of time.
pub fn split_at_midnight(on_air: MinuteSet) -> List<Piece> {
  claim every minute: Int {
    result.count(piece => piece.has(minute)) == if is_in(on_air.spans, minute) { 1 } else { 0 }
  }

  var pieces = List<Piece>()
  for span in on_air.spans { pieces.append(split_span(span)) }

  pieces
}

fn split_span(span: Span) -> List<Piece> {
  claim every minute: Int {
    result.count(piece => piece.has(minute)) == if span.has(minute) { 1 } else { 0 }
  }

  var pieces = List<Piece>(), start = span.start
  while start < span.stop {
    day: Day = start.floor_div(minutes_per_day)
    stop = min(span.stop, midnight(day) + minutes_per_day)
    pieces.push(Piece {
      day,
      hours: Hours { start: start - midnight(day), stop: stop - midnight(day) },
    })

    start = stop
  }

  pieces
}
