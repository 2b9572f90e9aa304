// A recurring program, and how a season of it is lowered into rows.
import ./calendar { Day, Weekdays, midnight, weekday }
import ./pieces
import ./rows { Row }
import ./slots { Slot, Trouble }
import ./spans { MinuteSet, Span, is_in }

// Both ends are included.
pub data DateRange { first: Day, last: Day } where first <= last

pub fn DateRange.span(self) -> Span {
  claim every day: Day { result.has(midnight(day)) == (@first <= day <= @last) }

  Span { start: midnight(@first), stop: midnight(@last) + calendar.minutes_per_day }
}

// Its weekdays and dates are the listeners', and go by the day on which a broadcast starts.
pub data Phrase {
  name: Text,
  weekdays: Weekdays,
  slot: Slot,
  only_on: MinuteSet? = none,
  except_on: MinuteSet,
}

pub fn Phrase.is_due_on(self, day: Day) -> Bool {
  @weekdays.has(weekday(day))
    and not @except_on.has(midnight(day))
    and if @only_on is some(dates) { dates.has(midnight(day)) } else { true }
}

// Whether the phrase asks for this minute of universal time in its broadcast of this local day.
spec fn Phrase.describes(self, day: Day, minute: Int) -> Bool {
  @is_due_on(day) and @slot.broadcasts_on(day) returns broadcasts and is_in(broadcasts, minute)
}

pub data TroubledDays { days: List<(Day, Trouble)> }

pub fn Phrase.lower(self, season: DateRange) -> List<Row> {
  // Each minute that the phrase describes is in exactly one row, and no other minute is in any.
  claim if succeeds {
    every minute: Int {
      result.count(row => row.has(minute))
        == if any day in season.first..=season.last { @describes(day, minute) } { 1 } else { 0 }
    }
  }

  claim if succeeds {
    every row in result { row.phrase == @name }
  }

  claim fails == any day in season.first..=season.last { @has_trouble_on(day) }

  rows.fold(@name, pieces.split_at_midnight(MinuteSet.of(@expand(season))))
}

spec fn Phrase.has_trouble_on(self, day: Day) -> Bool {
  @is_due_on(day) and not (@slot.broadcasts_on(day) returns _)
}

fn Phrase.expand(self, season: DateRange) -> List<Span> {
  claim if succeeds {
    every minute: Int {
      is_in(result, minute) == any day in season.first..=season.last { @describes(day, minute) }
    }
  }

  claim fails == any day in season.first..=season.last { @has_trouble_on(day) }

  var broadcasts = List<Span>(), troubles = List<(Day, Trouble)>()
  for day in season.first..season.last + 1 {
    // The broadcasts so far have just the minutes that the earlier days describe.
    invariant every minute: Int {
      is_in(broadcasts, minute) == any done in season.first..day { @describes(done, minute) }
    }

    invariant (troubles.size > 0) == any done in season.first..day { @has_trouble_on(done) }

    if not @is_due_on(day) { continue }
    todays = @slot.broadcasts_on(day) catch trouble {
      troubles.push((day, trouble))
      continue
    }

    broadcasts.append(todays)
  }

  if not troubles.is_empty() { fail TroubledDays { days: troubles } }
  broadcasts
}
