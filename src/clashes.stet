// Finds the programs that get in each other's way on one transmitter. Programs go by their indexes
// in the source's order, and `aired` has the minutes of each that the transmitter carries.
import ./calendar { Minute, Minutes }
import ./spans { MinuteSet, Span }

// `first` and `last` are the pair's first and last clashing minutes.
pub data Clash { later: Int, earlier: Int, first: Minute, last: Minute }

pub data Clashes { list: List<Clash> } where not list.is_empty()

data Booking { program: Int, span: Span }

pub fn refuse_any(aired: Map<Int, MinuteSet>, changeover: Minutes) {
  bookings = bookings_in_order(aired)
  if not has_clash(bookings, changeover) { return }
  fail Clashes {
    list: soonest_clashes(bookings, changeover).map((later, (earlier, first)) => {
      Clash { later, earlier, first, last: last_clash(aired[later], aired[earlier], changeover) }
    }),
  }
}

fn bookings_in_order(aired: Map<Int, MinuteSet>) -> List<Booking> {
  var bookings = List<Booking>()
  for program, minutes in aired {
    for span in minutes.spans { bookings.push(Booking { program, span }) }
  }

  bookings.sort_by(booking => (booking.span.start, booking.program))
  bookings
}

// This alone decides whether there are rows. The functions below it only work out the reports.
fn has_clash(bookings: [Booking], changeover: Minutes) -> Bool {
  // Of the bookings so far, it's the one that stops last.
  var holder = bookings.first() else return false
  for booking in bookings {
    if booking.program != holder.program and booking.span.start < holder.span.stop + changeover {
      return true
    }

    if booking.span.stop > holder.span.stop { holder = booking }
  }

  false
}

// For each program that clashes with an earlier one, the first that it meets, and when.
//
// A booking holds the transmitter until the changeover after it, and two programs first clash when
// one starts while the other holds it. Each holder but the earliest in the source has then met an
// earlier one already, so a booking only has to be compared with that one.
fn soonest_clashes(bookings: [Booking], changeover: Minutes) -> Map<Int, (Int, Minute)> {
  var soonest = Map<Int, (Int, Minute)>(), holders = Heap<Booking>()
  for booking in bookings {
    now = booking.span.start
    while holders.peek() is some(first) and first.span.stop + changeover <= now {
      holders.pop(is_earlier_in_source)
    }

    if holders.peek() is some(first) and first.program != booking.program {
      later = max(first.program, booking.program)
      if not soonest.has(later) { soonest[later] = (min(first.program, booking.program), now) }
    }

    holders.push(booking, is_earlier_in_source)
  }

  soonest
}

fn is_earlier_in_source(one: Booking, other: Booking) -> Bool { one.program < other.program }

// It only searches `earlier`, since very many programs may clash with the same one.
fn last_clash(later: MinuteSet, earlier: MinuteSet, changeover: Minutes) -> Minute {
  var stops = List<Int>()
  for span in later.spans {
    if earlier.last_starting_before(span.stop) is some(other)
        and span.start < other.stop + changeover {
      stops.push(min(span.stop, other.stop + changeover))
    }

    if earlier.last_starting_before(span.stop + changeover) is some(other)
        and span.start < other.stop {
      stops.push(min(other.stop, span.stop + changeover))
    }
  }

  (stops.max() else panic("the two programs clash")) - 1
}
