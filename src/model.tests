// Compares the whole compiler, from source text to printed rows, with a slow model that watches a
// clock minute by minute. The model shares no code with it.
import time
import ./compiler { SourceFile }
import ./drawn { Choice, Clocks, Days, Listed, Show, Stretch, day_zero, season_days, source_text }
import ./output

fn includes(days: Days, weekday: Int) -> Bool {
  match days {
    :daily => true
    :weekdays => weekday < 5
    :weekends => weekday >= 5
    :each(only) => weekday == Int(only)
    :through(first, last) => {
      var at = Int(first)
      while at != weekday and at != Int(last) { at = (at + 1) % 7 }
      at == weekday
    }
  }
}

fn lists(listed: Listed, day: Int) -> Bool {
  (listed.named + listed.direct).any(stretch => 0 <= day - stretch.first <= stretch.more_days)
}

fn is_due(show: Show, day: Int) -> Bool {
  if show.only_on is some(listed) and not lists(listed, day) { return false }
  if show.except_on is some(listed) and lists(listed, day) { return false }
  show.days.any(days => includes(days, day % 7))
}

type Refused {}

// When a local time is in a first broadcast and in a second, or none if they're canceled.
fn find_time(clocks: Clocks, show: Show, local: Int) -> [Int; 2]? {
  nearby = List.filled_by(2880, index => local - 1440 + index)
  shown = nearby.filter(minute => clocks.show(minute) == local)
  if shown.size == 1 { return [shown[0], shown[0]] }

  (choice, by_old, by_new) = if shown.size == 2 {
    (show.if_repeated, shown[0], shown[1])
  } else {
    jump = nearby.first_where(minute => clocks.show(minute) > local) else panic("clocks go on")
    (show.if_skipped, jump - 1 + local - clocks.show(jump - 1), jump + local - clocks.show(jump))
  }

  match choice else fail Refused {} {
    :by_old => [by_old, by_old]
    :by_new => [by_new, by_new]
    :both => [by_old, by_new]
    :cancel => none
  }
}

fn described_minutes(clocks: Clocks, show: Show) -> List<Int> {
  var minutes = Set<Int>()
  for day in 0..season_days {
    if not is_due(show, day) { continue }

    local = day * 1440 + show.start(clocks)
    starts = find_time(clocks, show, local)
    lasts = match show.ending {
      :stops(after) => find_time(clocks, show, local + after - 1)
      :lasts(length) => starts.map(both => [both[0] + length - 1, both[1] + length - 1])
    }

    (some(start), some(last)) = (starts, lasts) else continue
    for which in 0..2 {
      if last[which] < start[which] { fail Refused {} }
      for minute in start[which]..=last[which] { minutes.add(minute) }
    }
  }

  minutes.keys().sorted()
}

fn minutes_in(text: Str) -> Int {
  (some(hour), some(minute)) = (text[..2].to_int(), text[3..].to_int()) else panic("a bad time")
  hour * 60 + minute
}

fn day_in(text: Str) -> Int {
  time.days_between(day_zero(), time.Date.parse(text) else panic("a bad date"))
}

// Does what a transmitter would. A minute that's in two rows is listed twice.
fn transmitted_minutes(table: Str) -> List<Int> {
  var minutes = List<Int>()
  for line in table.lines()[1..] {
    [first, last, days, start, stop, "Show"] = line.words().list() else panic("a bad row")
    expect minutes_in(start) < minutes_in(stop) <= 1440
    for day in day_in(first)..=day_in(last) {
      if days[day.floor_mod(7)] == '.' { continue }
      for minute in minutes_in(start)..minutes_in(stop) { minutes.push(day * 1440 + minute) }
    }
  }

  minutes.sorted()
}

fn expect_agreement(clocks: Clocks, show: Show) {
  file = SourceFile { name: "in", text: source_text(clocks, show) }
  expected = some(described_minutes(clocks, show)) catch _ { none }
  table = some(output.as_table(compiler.compile([file]).rows)) catch _ { none }
  expect table.map(text => transmitted_minutes(text)) == expected
}

test "the printed rows have exactly the minutes that the source describes" (
  clocks: Clocks,
  show: Show,
) {
  expect_agreement(clocks, show)
}

test "every start, stop and treatment around a change at midnight" {
  clocks = Clocks { east: 36, shift: each(-4, 4), day: 6, local_time: 0 }
  choice = each(Choice.all)
  for nudge in -6..=6 {
    for length in [1, 15, 16, 60, 61, 150] {
      expect_agreement(clocks, Show {
        days: [:daily],
        nudge,
        ending: :stops(length),
        except_on: Listed {
          named: [0, 10].map(first => Stretch { first, more_days: 0 }),
          direct: [],
        },
        if_skipped: if choice is :both { :cancel } else { choice },
        if_repeated: choice,
      })
    }
  }
}
