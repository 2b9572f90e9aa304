fn spans_of(ends: [(Int, Int)]) -> List<Span> { ends.map(((start, stop)) => Span { start, stop }) }

test "spans that overlap, nest or touch become one" {
  set = MinuteSet.of(spans_of([(21, 30), (5, 10), (0, 8), (1, 2), (10, 20)]))
  expect set.spans == spans_of([(0, 20), (21, 30)])
}

type Start = Int where -10 <= it <= 10
type Length = Int where 1 <= it <= 5

test "a set has just the minutes of its spans" (drawn: List<(Start, Length)>) {
  set = MinuteSet.of(drawn.map(((start, length)) => Span { start, stop: start + length }))
  for minute in -11..16 {
    expect set.has(minute) == drawn.any(((start, length)) => start <= minute < start + length)
  }
}
