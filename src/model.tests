// Compares the whole compiler, from source text to printed rows and reports, with a slow model that
// watches a clock minute by minute. The model shares no code with it.
import ./drawn { Choice, Clocks, Days, Listed, Program, Service, Show, Stretch }
import ./helpers { compile_text, texts_of }
import ./printed { expect_short_list, read_table, transmitted_minutes }

fn includes(days: Days, weekday: Int) -> Bool {
  match days {
    :daily => true
    :weekdays => weekday < 5
    :weekends => weekday >= 5
    :each(only) => weekday == Int(only)
    :through(first, last) => {
      var at = Int(first)
      while at != weekday and at != Int(last) { at = (at + 1) % 7 }
      at == weekday
    }
  }
}

fn lists(listed: Listed, day: Int) -> Bool {
  (listed.named + listed.direct).any(stretch => 0 <= day - stretch.first <= stretch.more_days)
}

fn is_due(show: Show, day: Int) -> Bool {
  if show.only_on is some(listed) and not lists(listed, day) { return false }
  if show.except_on is some(listed) and lists(listed, day) { return false }
  show.days.any(days => includes(days, day % 7))
}

type Refused { why: Text }

fn minutes_near(local: Int) -> List<Int> { List.filled_by(2880, index => local - 1440 + index) }

fn showings(clocks: Clocks, local: Int) -> List<Int> {
  minutes_near(local).filter(minute => clocks.show(minute) == local)
}

// When a local time is in a first broadcast and in a second, or none if they're canceled.
fn find_time(clocks: Clocks, show: Show, edge: Str, local: Int) -> [Int; 2]? {
  shown = showings(clocks, local)
  if shown.size == 1 { return [shown[0], shown[0]] }

  (choice, by_old, by_new) = if shown.size == 2 {
    (show.if_repeated, shown[0], shown[1])
  } else {
    jump = minutes_near(local).first_where(minute => clocks.show(minute) > local)
      else panic("clocks go on")
    (show.if_skipped, jump - 1 + local - clocks.show(jump - 1), jump + local - clocks.show(jump))
  }

  kind = if shown.size == 2 { "repeated" } else { "skipped" }
  why = "{edge} at a local time that's {kind} by a clock change"
  match choice else fail Refused { why } {
    :by_old => [by_old, by_old]
    :by_new => [by_new, by_new]
    :both => [by_old, by_new]
    :cancel => none
  }
}

// The first and last minutes of a day's two broadcasts, which are usually one and the same.
fn broadcasts(clocks: Clocks, show: Show, local: Int) -> List<(Int, Int)> {
  starts = find_time(clocks, show, "starts", local)
  lasts = match show.ending {
    :stops(after) => find_time(clocks, show, "has its last minute", local + after - 1)
    :lasts(length) => starts.map(both => [both[0] + length - 1, both[1] + length - 1])
  }

  (some(start), some(last)) = (starts, lasts) else return []
  if last[0] < start[0] or last[1] < start[1] {
    fail Refused { why: "has no time left on the air, by the clock that its phrase says to use" }
  }

  [(start[0], last[0]), (start[1], last[1])]
}

fn warning(show: Show, lasted: Int) -> Text? {
  :stops(written) = show.ending else return none
  if lasted == written { return none }
  change = if lasted > written {
    "{lasted - written} minutes longer"
  } else {
    "{written - lasted} minutes shorter"
  }

  "is {change}, because the clocks change during it"
}

// Each time that a program comes on the air, it does so this much earlier. They come back in order.
pub fn with_lead_in(minutes: Set<Int>, lead_in: Int) -> List<Int> {
  var on_air = copy minutes
  for minute in minutes {
    if minutes.has(minute - 1) { continue }
    for early in minute - lead_in..minute { on_air.add(early) }
  }

  on_air.keys().sorted()
}

// What the model makes of one program. Its minutes are in order.
data Verdict { minutes: List<Int>, warnings: List<Text>, errors: List<Text> }

fn verdict(clocks: Clocks, show: Show, line: Int) -> Verdict {
  var minutes = Set<Int>(), warnings = List<Text>(), errors = List<Text>()
  for day in 0..drawn.season_days {
    if not is_due(show, day) { continue }

    subject = "in:{line}: 'p{line}' of {drawn.date_of(day)}"
    local = day * 1440 + show.start(clocks)
    todays = broadcasts(clocks, show, local) catch refused {
      errors.push("{subject} {refused.why}")
      continue
    }

    for (first, last) in todays {
      for minute in first..=last { minutes.add(minute) }
      if warning(show, last - first + 1) is some(text) { warnings.push_unique("{subject} {text}") }
    }
  }

  if minutes.is_empty() {
    warnings.push("in:{line}: 'p{line}' has no broadcasts this season")
  }

  Verdict { minutes: with_lead_in(minutes, show.lead_in else 0), warnings, errors }
}

fn expect_agreement(service: Service) {
  verdicts = List.filled_by(service.programs.size, at => {
    program = service.programs[at]
    verdict(service.clocks_of(program), program.show, at + 1)
  })

  schedule = compile_text(service.programs_text(), service.clocks_text()) catch errors {
    // What follows a semicolon is advice.
    reported = errors.reports.map(report => copy report.text().cut(';').0)
    expect not reported.is_empty() and reported == verdicts.flat_map(each => each.errors)
    return
  }

  expect verdicts.flat_map(each => each.errors) == []
  expect texts_of(schedule.warnings) == verdicts.flat_map(each => each.warnings)

  rows = read_table(schedule.listing)
  own_rows = List.filled_by(verdicts.size, at => rows.filter(row => row.name == "p{at + 1}"))
  expect rows == own_rows.flat_map(each => each)
  for at, own in own_rows {
    expect transmitted_minutes(own) == verdicts[at].minutes
    expect_short_list(own, verdicts[at].minutes)
  }
}

fn one_show(clocks: Clocks, take show: Show) -> Service {
  Service { zones: [clocks; 2], programs: [Program { zone: :here, show }] }
}

test "the printed rows have exactly the minutes that the source describes" (
  clocks: Clocks,
  show: Show,
) {
  expect_agreement(one_show(clocks, show))
}

test "several programs get their own rows, or else all their errors" (service: Service) {
  expect_agreement(service)
}

test "every start, stop and treatment around a change at midnight agrees with the model" {
  clocks = Clocks { east: 36, shift: each(-4, 4), day: 6, local_time: 0 }
  choice = each(Choice.all)
  for nudge in -6..=6 {
    for length in [1, 15, 16, 60, 61, 150] {
      show = Show {
        days: [:daily],
        nudge,
        ending: :stops(length),
        except_on: Listed {
          named: [0, 10].map(first => Stretch { first, more_days: 0 }),
          direct: [],
        },
        if_skipped: if choice is :both { :cancel } else { choice },
        if_repeated: choice,
      }

      expect_agreement(one_show(clocks, show))
    }
  }
}

// It's on from 23:30 to 00:30 UTC by the usual clock. The shifted one moves it to one side of
// midnight, or splits it in another place.
test "a program that's split at midnight, and moves with the clocks, gets the fewest rows" {
  clocks = Clocks { east: 56, shift: each(-4, -1, 2), day: each(2, 6), local_time: 12 }
  days = each(Days.daily, :weekdays, :through(:saturday, :tuesday))
  for first in 0..drawn.season_days {
    show = Show {
      days: [days],
      nudge: -6,
      ending: :lasts(60),
      except_on: Listed { named: [], direct: [Stretch { first, more_days: first % 3 }] },
      if_skipped: none,
      if_repeated: none,
    }

    expect verdict(clocks, show, 1).errors == []
    expect_agreement(one_show(clocks, show))
  }
}
