import ./reports { Report }
import ./statements

// What a reader makes of the whole text, or its message.
fn read(text: Str, reader: fn(edit Statement) -> Text fails Report) -> Text {
  {
    var statement = copy statements.split("in", text)[0]
    value = reader(edit statement)
    statement.need_end()
    value
  } catch report {
    report.message
  }
}

fn read_time(text: Str) -> Text {
  read(text, (edit words) => calendar.time_text(time_of_day(edit words).time))
}

fn read_length(text: Str) -> Text { read(text, (edit words) => "{length(edit words)}") }
fn read_offset(text: Str) -> Text { read(text, (edit words) => "{offset(edit words)}") }
fn read_weekdays(text: Str) -> Text { read(text, (edit words) => weekdays(edit words).letters()) }

test "every minute of the day is read, on both kinds of clock" {
  for time in 0..1440 {
    text = calendar.time_text(time)
    expect read_time(text) == text
    half = if time < 720 { "am" } else { "PM" }
    expect read_time("{(time / 60 + 11) % 12 + 1}{text[2..]} {half}") == text
  }
}

test "a time may be written in words" {
  expect read_time("seven in the evening") == "19:00"
  expect read_time("07:15 in the evening") == "19:15"
  expect read_time("seven in the morning") == "07:00"
  expect read_time("12:30 in the afternoon") == "12:30"
  expect read_time("7:05pm") == "19:05"
  expect read_time("noon") == "12:00"
  expect read_time(each("midnight", "24:00")) == "24:00"
}

// The hours of the 24-hour clock that one to twelve stand for, among those that are accepted.
fn hours_in(part: Str) -> List<Int> {
  "one two three four five six seven eight nine ten eleven twelve".words()
    .filter_map(number => read_time("{number} in the {part}").strip_suffix(":00")?.to_int())
}

test "each part of the day accepts just its own hours" {
  expect hours_in("morning") == [1, 2, 3, 4, 5, 6, 7, 8, 9, 10, 11]
  expect hours_in("afternoon") == [13, 14, 15, 16, 17, 18, 12]
  expect hours_in("evening") == [16, 17, 18, 19, 20, 21, 22, 23]
}

test "a time that's wrong or unclear is refused" {
  expect read_time(each("7", "7:30", "seven", "24:01", "12:60", "19:00 pm", "0 am", "+1:00"))
    .starts_with("expected a time")
  expect read_time("twelve in the evening") == "that hour isn't in the evening"
  expect read_time("twelve in the morning") == "that hour isn't in the morning"
}

test "a length is read in hours and minutes, and a bad one is refused" {
  expect read_length("45 minutes") == "45"
  expect read_length("an hour") == "60"
  expect read_length("two hours 1 minute") == "121"
  expect read_length("0 hours") == "a broadcast has to last at least a minute"
  expect read_length("9223372036854775807 hours") == "that's longer than the years 0000 to 9999"
  expect read_length("30 seconds") == "expected 'hours' or 'minutes', but found 'seconds'"
  expect read_length("1 hour 30") == "expected 'minutes', but the statement ends"
}

test "an offset is read with its sign, and a bad one is refused" {
  expect read_offset("+05:45") == "345"
  expect read_offset("-03:30") == "-210"
  expect read_offset("-00:30") == "-30"
  expect read_offset(each("01:00", "+24:00", "+1")).starts_with("expected an offset")
}

test "weekdays are read by name, in ranges and in lists" {
  expect read_weekdays("daily") == "MTWTFSS"
  expect read_weekdays("weekdays") == "MTWTF.."
  expect read_weekdays("Mondays, Wed to Thursday, and weekends") == "M.WT.SS"
  expect read_weekdays("Sunday to Thursday") == "MTWT..S"
  expect read_weekdays("Tue to Tue") == ".T....."
  expect read_weekdays("Monday to Funday") == "expected a day of the week, but found 'Funday'"
}
