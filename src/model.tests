// Compares the whole compiler, from source text to printed rows, with a slow model that watches a
// clock minute by minute. The model shares no code with it, and counts from Monday, March 1, 2027.
import time
import ./compiler { SourceFile }
import ./output

const season_days = 21

type SeasonDay = Int where 0 <= it < season_days
type QuarterHours = Int where 0 <= it < 96
type Nudge = Int where -8 <= it <= 8
type Minutes = Int where 1 <= it < 1440

// The clocks move by `shift` on one day, and back again ten days later. All are in quarter hours.
data Clocks { east: QuarterHours, shift: Nudge, day: SeasonDay, local_time: QuarterHours }

fn Clocks.usual_offset(self) -> Int { (@east - 48) * 15 }
fn Clocks.shifted_offset(self) -> Int { @usual_offset() + @shift * 15 }
fn Clocks.first_change(self) -> Int { @day * 1440 + @local_time * 15 - @usual_offset() }
fn Clocks.second_change(self) -> Int { @first_change() + 10 * 1440 }

fn Clocks.show(self, minute: Int) -> Int {
  is_shifted = @first_change() <= minute < @second_change()
  minute + if is_shifted { @shifted_offset() } else { @usual_offset() }
}

table Choice | words: Str {
  by_old     | "use the old clock"
  by_new     | "use the new clock"
  both       | "use both clocks"
  cancel     | "cancel"
}

// It starts within two hours of the time of the changes, so that it's often in doubt.
data Show {
  weekdays: [Bool; 7],
  nudge: Nudge,
  length: Minutes,
  has_stop: Bool,
  days_off: [SeasonDay; 2],
  if_skipped: Choice?,
  if_repeated: Choice?,
} where weekdays.has(true) and if_skipped != :both

fn Show.start(self, clocks: Clocks) -> Int { ((clocks.local_time + @nudge) * 15).floor_mod(1440) }

fn day_zero() -> time.Date { time.Date { year: 2027, month: 3, day: 1 } }
fn date_of(day: Int) -> time.Date { day_zero().plus_days(day) else panic("it's in 2027") }
fn digits(minutes: Int) -> Text { "{(minutes / 60).zero_pad(2)}:{(minutes % 60).zero_pad(2)}" }

fn signed(offset: Int) -> Text {
  (if offset < 0 { "-" } else { "+" }) + digits(offset.abs())
}

fn change_line(offset: Int, at: Int) -> Text {
  " {signed(offset)} from {date_of(at.floor_div(1440))} {digits(at.floor_mod(1440))} UTC"
}

fn source_text(clocks: Clocks, show: Show) -> Text {
  var days = List<Text>()
  for index, name in ["Mon", "Tue", "Wed", "Thu", "Fri", "Sat", "Sun"] {
    if show.weekdays[index] { days.push(name) }
  }

  start = show.start(clocks)
  hours = if show.has_stop {
    "from {digits(start)} to {digits((start + show.length) % 1440)}"
  } else {
    "at {digits(start)} for {show.length} minutes"
  }

  var text = """
    season: {date_of(0)} to {date_of(season_days - 1)}
    zone There: {signed(clocks.usual_offset())}
    {change_line(clocks.shifted_offset(), clocks.first_change())}
    {change_line(clocks.usual_offset(), clocks.second_change())}
    dates off: {show.days_off.map(day => "{date_of(day)}").join(", ")}
    program Show: {days.join(", ")} {hours} in There, except on off
    """
  if show.if_skipped is some(choice) { text += ", if skipped {choice.words}" }
  if show.if_repeated is some(choice) { text += ", if repeated {choice.words}" }
  text
}

type Refused {}

// When a local time is in a first broadcast and in a second, or none if they're canceled.
fn find_time(clocks: Clocks, show: Show, local: Int) -> [Int; 2]? {
  nearby = List.filled_by(2880, index => local - 1440 + index)
  shown = nearby.filter(minute => clocks.show(minute) == local)
  if shown.size == 1 { return [shown[0], shown[0]] }

  (choice, by_old, by_new) = if shown.size == 2 {
    (show.if_repeated, shown[0], shown[1])
  } else {
    jump = nearby.first_where(minute => clocks.show(minute) > local) else panic("clocks go on")
    (show.if_skipped, jump - 1 + local - clocks.show(jump - 1), jump + local - clocks.show(jump))
  }

  match choice else fail Refused {} {
    :by_old => [by_old, by_old]
    :by_new => [by_new, by_new]
    :both => [by_old, by_new]
    :cancel => none
  }
}

fn described_minutes(clocks: Clocks, show: Show) -> List<Int> {
  var minutes = Set<Int>()
  for day in 0..season_days {
    if not show.weekdays[day % 7] or show.days_off.has(day) { continue }

    local = day * 1440 + show.start(clocks)
    starts = find_time(clocks, show, local)
    lasts = if show.has_stop {
      find_time(clocks, show, local + show.length - 1)
    } else {
      starts.map(both => [both[0] + show.length - 1, both[1] + show.length - 1])
    }

    (some(start), some(last)) = (starts, lasts) else continue
    for which in 0..2 {
      if last[which] < start[which] { fail Refused {} }
      for minute in start[which]..=last[which] { minutes.add(minute) }
    }
  }

  minutes.keys().sorted()
}

fn minutes_in(text: Str) -> Int {
  (some(hour), some(minute)) = (text[..2].to_int(), text[3..].to_int()) else panic("a bad time")
  hour * 60 + minute
}

fn day_in(text: Str) -> Int {
  time.days_between(day_zero(), time.Date.parse(text) else panic("a bad date"))
}

// Does what a transmitter would. A minute that's in two rows is listed twice.
fn transmitted_minutes(table: Str) -> List<Int> {
  var minutes = List<Int>()
  for line in table.lines()[1..] {
    [first, last, days, start, stop, "Show"] = line.words().list() else panic("a bad row")
    expect minutes_in(start) < minutes_in(stop) <= 1440
    for day in day_in(first)..=day_in(last) {
      if days[day.floor_mod(7)] == '.' { continue }
      for minute in minutes_in(start)..minutes_in(stop) { minutes.push(day * 1440 + minute) }
    }
  }

  minutes.sorted()
}

fn expect_agreement(clocks: Clocks, show: Show) {
  file = SourceFile { name: "in", text: source_text(clocks, show) }
  expected = some(described_minutes(clocks, show)) catch _ { none }
  table = some(output.as_table(compiler.compile([file]).rows)) catch _ { none }
  expect table.map(text => transmitted_minutes(text)) == expected
}

test "the printed rows have exactly the minutes that the source describes" (
  clocks: Clocks,
  show: Show,
) {
  expect_agreement(clocks, show)
}

test "every start, stop and treatment around a change at midnight" {
  clocks = Clocks { east: 36, shift: each(-4, 4), day: 6, local_time: 0 }
  choice = each(Choice.all)
  for nudge in -6..=6 {
    for length in [1, 15, 16, 60, 61, 150] {
      expect_agreement(clocks, Show {
        weekdays: [true; 7],
        nudge,
        length,
        has_stop: true,
        days_off: [0, 10],
        if_skipped: if choice is :both { :cancel } else { choice },
        if_repeated: choice,
      })
    }
  }
}
