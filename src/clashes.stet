// Finds the programs that get in each other's way on one transmitter. Programs go by their indexes
// in the source's order, and `on_air` has the minutes of each that it carries, with their lead-ins.
import ./calendar { Minute, Minutes }
import ./spans { MinuteSet, Span, is_in }

// `first` and `last` are the pair's first and last clashing minutes.
pub data Clash { later: Int, earlier: Int, first: Minute, last: Minute }

pub data Clashes { list: List<Clash> } where not list.is_empty()

data Booking { program: Int, span: Span }

pub spec fn is_on(by_program: Map<Int, MinuteSet>, program: Int, minute: Int) -> Bool {
  by_program.get(program) is some(minutes) and is_in(minutes.spans, minute)
}

// In some minute one program is on, and another is also on or has been off for less than the
// changeover.
pub spec fn are_clashing(on_air: Map<Int, MinuteSet>, changeover: Int) -> Bool {
  any one, _ in on_air {
    any other, _ in on_air {
      one != other and any now: Int {
        is_on(on_air, one, now)
          and any then: Int { 0 <= now - then <= changeover and is_on(on_air, other, then) }
      }
    }
  }
}

spec fn Booking.hits(self, other: Booking, changeover: Int) -> Bool {
  @program != other.program and other.span.start <= @span.start < other.span.stop + changeover
}

spec fn is_booked(bookings: [Booking], program: Int, minute: Int) -> Bool {
  any booking in bookings { booking.program == program and booking.span.has(minute) }
}

spec fn are_in_order(bookings: [Booking]) -> Bool {
  every later in 0..bookings.size {
    every earlier in 0..later { bookings[earlier].span.start <= bookings[later].span.start }
  }
}

pub fn refuse_any(on_air: Map<Int, MinuteSet>, changeover: Minutes) {
  claim fails == are_clashing(on_air, changeover)

  bookings = bookings_in_order(on_air)
  if not has_clash(bookings, changeover) { return }

  prove every one in bookings {
    every other in bookings {
      if one.hits(other, changeover) { are_clashing(on_air, changeover) }
    }
  } by {
    then = min(one.span.start, other.span.stop - 1)
    prove is_booked(bookings, one.program, one.span.start)
      and is_booked(bookings, other.program, then)
  }

  fail Clashes {
    list: soonest_clashes(bookings, changeover).map((later, (earlier, first)) => {
      Clash { later, earlier, first, last: last_clash(on_air[later], on_air[earlier], changeover) }
    }),
  }
}

fn bookings_in_order(on_air: Map<Int, MinuteSet>) -> List<Booking> {
  claim are_in_order(result)
  claim every program: Int {
    every minute: Int {
      is_booked(result, program, minute) == is_on(on_air, program, minute)
    }
  }

  var bookings = List<Booking>()
  for program, minutes in on_air {
    invariant every each: Int {
      every minute: Int {
        is_booked(bookings, each, minute) == (not _rest.has(each) and is_on(on_air, each, minute))
      }
    }

    bookings.append(minutes.spans.map(span => Booking { program, span }))
  }

  bookings.sort_by(booking => (booking.span.start, booking.program))
  bookings
}

// This alone decides whether there are rows. The functions below it only work out the reports.
fn has_clash(bookings: [Booking], changeover: Minutes) -> Bool {
  proved require are_in_order(bookings)
  claim result == any one in bookings {
    any other in bookings { one.hits(other, changeover) }
  }

  // Of the bookings so far, it's the one that stops last.
  var holder = bookings.first() else return false
  for at, booking in bookings {
    invariant any held in 0..max(at, 1) { bookings[held] == holder }
    invariant every done in bookings[..at] { done.span.stop <= holder.span.stop }

    // With no clash so far, every other program's changeover was over before the holder's came on.
    invariant every one in bookings[..at] {
      every other in bookings[..at] { not one.hits(other, changeover) }
    }

    if booking.program != holder.program and booking.span.start < holder.span.stop + changeover {
      return true
    }

    if booking.span.stop > holder.span.stop { holder = booking }
  }

  false
}

// For each program that clashes with an earlier one, the first that it meets, and when.
//
// A booking holds the transmitter until the changeover after it, and two programs first clash when
// one starts while the other holds it. Each holder but the earliest in the source has then met an
// earlier one already, so a booking only has to be compared with that one.
fn soonest_clashes(bookings: [Booking], changeover: Minutes) -> Map<Int, (Int, Minute)> {
  var soonest = Map<Int, (Int, Minute)>(), holders = Heap<Booking>()
  for booking in bookings {
    now = booking.span.start
    while holders.peek() is some(first) and first.span.stop + changeover <= now {
      holders.pop(is_earlier_in_source)
    }

    if holders.peek() is some(first) and first.program != booking.program {
      later = max(first.program, booking.program)
      if not soonest.has(later) { soonest[later] = (min(first.program, booking.program), now) }
    }

    holders.push(booking, is_earlier_in_source)
  }

  soonest
}

fn is_earlier_in_source(one: Booking, other: Booking) -> Bool { one.program < other.program }

// It only searches `earlier`, since very many programs may clash with the same one.
fn last_clash(later: MinuteSet, earlier: MinuteSet, changeover: Minutes) -> Minute {
  var stops = List<Int>()
  for span in later.spans {
    if earlier.last_starting_before(span.stop) is some(other)
        and span.start < other.stop + changeover {
      stops.push(min(span.stop, other.stop + changeover))
    }

    if earlier.last_starting_before(span.stop + changeover) is some(other)
        and span.start < other.stop {
      stops.push(min(other.stop, span.stop + changeover))
    }
  }

  (stops.max() else panic("the two programs clash")) - 1
}
