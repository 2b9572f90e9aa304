import ./calendar { date_text, time_text }
import ./helpers { minute_at }

fn split(start: Str, stop: Str) -> List<Text> {
  on_air = MinuteSet.of([Span { start: minute_at(start), stop: minute_at(stop) }])
  split_at_midnight(on_air).map(piece => {
    "{date_text(piece.day)} {time_text(piece.hours.start)}-{time_text(piece.hours.stop)}"
  })
}

test "a broadcast that stops at midnight leaves nothing for the next day" {
  expect split("2027-06-01 23:00", "2027-06-02 00:00") == ["2027-06-01 23:00-24:00"]
}

test "a broadcast is split at every midnight that it crosses, before 1970 too" {
  expect split("1969-12-30 23:30", "1970-01-01 00:15")
    == ["1969-12-30 23:30-24:00", "1969-12-31 00:00-24:00", "1970-01-01 00:00-00:15"]
}
