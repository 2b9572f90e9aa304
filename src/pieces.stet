// Splits time on the air at each midnight, since a transmitter's row can't run past one.
import ./calendar { Day, TimeOfDay, midnight, minutes_per_day }
import ./spans { MinuteSet, Span, is_in }

// A stretch of one day.
pub data Hours { start: TimeOfDay, stop: TimeOfDay } where start < stop

pub data Piece { day: Day, hours: Hours }

pub spec fn Piece.has(self, minute: Int) -> Bool {
  @hours.start <= minute - @day * minutes_per_day < @hours.stop
}

pub spec fn are_in_order(pieces: [Piece]) -> Bool {
  every later in 0..pieces.size {
    every earlier in 0..later { pieces[earlier].stop() <= pieces[later].start() }
  }
}

spec fn Piece.start(self) -> Int { @day * minutes_per_day + @hours.start }
spec fn Piece.stop(self) -> Int { @day * minutes_per_day + @hours.stop }

pub fn split_at_midnight(on_air: MinuteSet) -> List<Piece> {
  claim are_in_order(result)
  claim every minute: Int {
    result.count(piece => piece.has(minute)) == if is_in(on_air.spans, minute) { 1 } else { 0 }
  }

  var pieces = List<Piece>()
  for at, span in on_air.spans {
    invariant every piece in pieces { at > 0 and piece.stop() <= on_air.spans[at - 1].stop }

    pieces.append(split_span(span))
  }

  pieces
}

fn split_span(span: Span) -> List<Piece> {
  claim are_in_order(result)
  claim every piece in result { span.start <= piece.start() and piece.stop() <= span.stop }
  claim every minute: Int {
    result.count(piece => piece.has(minute)) == if span.has(minute) { 1 } else { 0 }
  }

  var pieces = List<Piece>(), start = span.start
  while start < span.stop {
    day: Day = start.floor_div(minutes_per_day)
    stop = min(span.stop, midnight(day) + minutes_per_day)
    pieces.push(Piece {
      day,
      hours: Hours { start: start - midnight(day), stop: stop - midnight(day) },
    })

    start = stop
  }

  pieces
}
