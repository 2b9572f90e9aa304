// A recurring program, and the minutes that it describes in a season.
import time
import ./calendar { DateRange, Day, Weekdays, midnight, weekday }
import ./slots { Slot, Trouble }
import ./spans { MinuteSet, Span, is_in }
import ./statements { Mention }

fn span_of(range: DateRange) -> Span {
  claim every day: Day {
    result.has(midnight(day)) == (range.first <= day <= range.last)
  }

  Span { start: midnight(range.first), stop: midnight(range.last) + calendar.minutes_per_day }
}

// A list of dates. The ranges may come in any order, and may overlap.
pub type Dates { listed: ProofOnly<List<DateRange>>, minutes: MinuteSet }
  claim every day: Day {
    is_in(@minutes.spans, midnight(day)) == is_listed(@listed, day)
  }

spec fn is_listed(ranges: [DateRange], day: Int) -> Bool {
  any range in ranges { range.first <= day <= range.last }
}

pub fn Dates.of(ranges: [DateRange]) -> Dates {
  claim result.listed == ranges

  Dates { listed: proof_only(ranges), minutes: MinuteSet.of(ranges.map(span_of)) }
}

pub fn Dates.has(self, day: Day) -> Bool {
  claim result == is_listed(@listed, day)

  @minutes.has(midnight(day))
}

// The lists after `except on` or `only on`. A named one is shared by all the phrases that name it.
pub data DateLists { lists: List<Frozen<Dates>> = [] }

spec fn DateLists.includes(self, day: Int) -> Bool {
  any dates in @lists { is_listed(dates.listed, day) }
}

pub fn DateLists.has(self, day: Day) -> Bool {
  claim result == @includes(day)

  @lists.any(dates => dates.has(day))
}

// In minutes. It's 0 for a program that has none.
pub type LeadIn = Int where 0 <= it <= 60

// Its weekdays and dates are the listeners', and go by the day on which a broadcast starts.
pub data Phrase {
  name: Text,
  weekdays: Weekdays,
  slot: Slot,
  only_on: DateLists? = none,
  except_on: DateLists = DateLists {},
  via: Set<Int> = Set(),  // These are indexes of the source's transmitters.
  gives_way_to: List<Mention> = [],
  lead_in: LeadIn = 0,
}

// What the weekdays, `except on` and `only on` mean. Each of them can only take days away.
pub spec fn Phrase.asks_for(self, day: Day) -> Bool {
  if @except_on.includes(day) { return false }
  if @only_on is some(dates) and not dates.includes(day) { return false }
  @weekdays.included[time.Date.from_day_number(day).weekday() - 1]
}

pub fn Phrase.is_due_on(self, day: Day) -> Bool {
  claim result == @asks_for(day)

  @weekdays.has(weekday(day))
    and not @except_on.has(day)
    and if @only_on is some(dates) { dates.has(day) } else { true }
}

// Whether the phrase asks for this minute of universal time in its broadcast of this local day.
spec fn Phrase.describes_on(self, day: Day, minute: Int) -> Bool {
  @asks_for(day) and @slot.is_on_air(day, minute)
}

pub spec fn Phrase.describes(self, season: DateRange, minute: Int) -> Bool {
  any day in season.first..=season.last { @describes_on(day, minute) }
}

spec fn Phrase.opens_before_calendar_on(self, day: Day) -> Bool {
  any minute: Int {
    @slot.is_on_air(day, minute) and minute - @lead_in < calendar.start_of_time
  }
}

spec fn Phrase.has_trouble_on(self, day: Day) -> Bool {
  @asks_for(day) and (@slot.is_refused_on(day) or @opens_before_calendar_on(day))
}

pub spec fn Phrase.has_trouble_in(self, season: DateRange) -> Bool {
  any day in season.first..=season.last { @has_trouble_on(day) }
}

// It's never empty, since a failure with nothing to report could pass for a success.
pub data TroubledDays { days: List<(Day, Trouble)> } where not days.is_empty()

// These leave out the lead-in, but the calendar has room for it.
pub fn Phrase.minutes(self, season: DateRange) -> MinuteSet {
  claim if succeeds {
    every minute: Int { is_in(result.spans, minute) == @describes(season, minute) }
  }

  claim fails == @has_trouble_in(season)

  MinuteSet.of(@expand(season))
}

fn Phrase.expand(self, season: DateRange) -> List<Span> {
  claim if succeeds {
    every minute: Int { is_in(result, minute) == @describes(season, minute) }
  }

  claim fails == @has_trouble_in(season)

  var broadcasts = List<Span>(), troubles = List<(Day, Trouble)>()
  for day in season.first..season.last + 1 {
    // The broadcasts so far have just the minutes that the earlier days describe.
    invariant if troubles.is_empty() {
      every minute: Int {
        is_in(broadcasts, minute) == any done in season.first..day { @describes_on(done, minute) }
      }
    }

    invariant (troubles.size > 0) == any done in season.first..day { @has_trouble_on(done) }

    if not @is_due_on(day) { continue }
    todays = @slot.broadcasts_on(day) catch trouble {
      troubles.push((day, trouble))
      continue
    }

    prove every span in todays { @slot.is_on_air(day, span.start) }
    if todays.any(span => span.start - @lead_in < calendar.start_of_time) {
      troubles.push((day, :outside_calendar))
      continue
    }

    broadcasts.append(todays)
  }

  if not troubles.is_empty() { fail TroubledDays { days: troubles } }
  broadcasts
}
