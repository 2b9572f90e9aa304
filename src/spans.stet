// Stretches of time, and sets of minutes that are made of them.
import ./calendar { Minute, Minutes, end_of_time, start_of_time }

// The minutes from `start` up to, but not including, `stop`.
pub data Span { start: Minute, stop: Minute } where start < stop

pub fn Span.has(self, minute: Int) -> Bool { @start <= minute < @stop }

// It stops at the ends of the calendar, since no other span has minutes beyond them.
fn Span.widened(self, margin: Minutes) -> Span {
  claim every minute in start_of_time..end_of_time {
    result.has(minute) == (@start - margin <= minute < @stop + margin)
  }

  Span { start: max(@start - margin, start_of_time), stop: min(@stop + margin, end_of_time) }
}

pub type MinuteSet { pub readonly spans: List<Span> }
  // The spans are in order, and no two overlap or touch.
  claim are_apart(@spans)

pub spec fn are_apart(spans: [Span]) -> Bool {
  every later in 0..spans.size {
    every earlier in 0..later { spans[earlier].stop < spans[later].start }
  }
}

pub spec fn is_in(spans: [Span], minute: Int) -> Bool {
  any span in spans { span.has(minute) }
}

// The spans may come in any order, and may overlap.
pub fn MinuteSet.of(spans: [Span]) -> MinuteSet {
  claim every minute: Int { is_in(result.spans, minute) == is_in(spans, minute) }

  in_order = spans.sorted_by(span => span.start)
  var merged = List<Span>()
  for at, span in in_order {
    invariant every minute: Int { is_in(merged, minute) == is_in(in_order[..at], minute) }
    invariant every kept in merged { at > 0 and kept.start <= in_order[at - 1].start }

    if merged.last() is some(last) and span.start <= last.stop {
      merged[merged.size - 1] = Span { start: last.start, stop: max(last.stop, span.stop) }
    } else {
      merged.push(span)
    }
  }

  MinuteSet { spans: merged }
}

pub fn MinuteSet.has(self, minute: Int) -> Bool {
  claim result == is_in(@spans, minute)

  next = @spans.partition_point(span => span.stop <= minute)
  next < @spans.size and @spans[next].has(minute)
}

pub fn MinuteSet.last_starting_before(self, minute: Int) -> Span? {
  @spans.get(@spans.partition_point(span => span.start < minute) - 1)
}

// Whether the spans have this minute, or one that's at most `lead_in` later.
pub spec fn is_in_soon(spans: [Span], lead_in: Int, minute: Int) -> Bool {
  any later: Int { minute <= later <= minute + lead_in and is_in(spans, later) }
}

spec fn stops_at(spans: [Span], minute: Minute) -> Bool {
  is_in(spans, minute - 1) and not is_in(spans, minute)
}

// Each stretch starts this much earlier, and joins the one before if it reaches it.
pub fn MinuteSet.open_early(edit self, lead_in: Minutes) {
  claim every minute: Int {
    is_in(@spans, minute) == is_in_soon(old @spans, lead_in, minute)
  }

  // It never goes off the air where it didn't before, and a stop is only lost to the next lead-in.
  claim every minute: Minute {
    stops_at(@spans, minute)
      == (stops_at(old @spans, minute) and not is_in_soon(old @spans, lead_in, minute))
  }

  if lead_in == 0 { return }

  prove every span in @spans {
    every minute in span.start - lead_in..span.stop { is_in_soon(@spans, lead_in, minute) }
  } by {
    prove is_in(@spans, max(minute, span.start))
  }

  self = MinuteSet.of(@spans.map(span => Span { start: span.start - lead_in, stop: span.stop }))
}

pub fn MinuteSet.without(self, other: MinuteSet) -> MinuteSet {
  claim every minute: Int {
    is_in(result.spans, minute) == (is_in(@spans, minute) and not is_in(other.spans, minute))
  }

  MinuteSet.of(@spans.flat_map(span => span.without(other)))
}

fn Span.without(self, other: MinuteSet) -> List<Span> {
  claim every minute: Int {
    is_in(result, minute) == (@has(minute) and not is_in(other.spans, minute))
  }

  var kept = List<Span>(), start = @start
  for at in other.spans.partition_point(cut => cut.stop <= @start)..other.spans.size {
    invariant start >= @start
    invariant every cut in other.spans[..at] { cut.stop <= start }
    invariant every cut in other.spans[at..] { start < cut.stop }
    invariant every minute: Int {
      is_in(kept, minute) == (@has(minute) and minute < start and not is_in(other.spans, minute))
    }

    cut = other.spans[at]
    if cut.start >= @stop { break }
    if start < cut.start { kept.push(Span { start, stop: cut.start }) }
    start = cut.stop
  }

  if start < @stop { kept.push(Span { start, stop: @stop }) }
  kept
}

// The spans may overlap.
pub fn MinuteSet.widened(self, margin: Minutes) -> List<Span> {
  claim every minute in start_of_time..end_of_time {
    is_in(result, minute) == any near in minute - margin..=minute + margin { is_in(@spans, near) }
  }

  prove every span in @spans {
    every minute in span.start - margin..span.stop + margin {
      any near in minute - margin..=minute + margin { is_in(@spans, near) }
    }
  } by {
    prove is_in(@spans, min(max(minute, span.start), span.stop - 1))
  }

  @spans.map(span => span.widened(margin))
}
