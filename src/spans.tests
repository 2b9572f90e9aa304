fn spans_of(ends: [(Int, Int)]) -> List<Span> { ends.map(((start, stop)) => Span { start, stop }) }

test "spans that overlap, nest or touch become one" {
  set = MinuteSet.of(spans_of([(21, 30), (5, 10), (0, 8), (1, 2), (10, 20)]))
  expect set.spans == spans_of([(0, 20), (21, 30)])
}

type Start = Int where -10 <= it <= 10
type Length = Int where 1 <= it <= 5

test "a set has just the minutes of its spans" (drawn: List<(Start, Length)>) {
  set = MinuteSet.of(drawn.map(((start, length)) => Span { start, stop: start + length }))
  for minute in -11..16 {
    expect set.has(minute) == drawn.any(((start, length)) => start <= minute < start + length)
  }
}

fn set_of(drawn: [(Start, Length)]) -> MinuteSet {
  MinuteSet.of(drawn.map(((start, length)) => Span { start, stop: start + length }))
}

test "taking one set from another leaves the rest" (
  all: List<(Start, Length)>,
  taken: List<(Start, Length)>,
) {
  left = set_of(all).without(set_of(taken))
  for minute in -11..16 {
    expect left.has(minute) == (set_of(all).has(minute) and not set_of(taken).has(minute))
  }
}

test "a span is widened on both sides, as far as the calendar goes" {
  span = Span { start: 10, stop: 20 }
  expect span.widened(5) == Span { start: 5, stop: 25 }
  expect span.widened(calendar.total_minutes) == Span { start: start_of_time, stop: end_of_time }
}

test "spans that open early keep their stops, unless the next one reaches them" {
  var set = MinuteSet.of(spans_of([(0, 10), (12, 20), (23, 30), (34, 40)]))
  set.open_early(3)
  expect set.spans == spans_of([(-3, 30), (31, 40)])
}
