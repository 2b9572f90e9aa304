// A program's hours in its listeners' time, and where they fall in universal time on one date.
import ./calendar { Day, Minute, TimeOfDay, midnight, minutes_per_day }
import ./clocks { DoubtKind, Zone }
import ./spans { Span, is_in }

pub type StartTime = Int where 0 <= it < minutes_per_day

// In minutes.
pub type Length = Int where 1 <= it <= calendar.total_minutes

// A length is time that really passes, whatever the clocks do meanwhile.
pub type Ending = after(Length) | at(TimeOfDay)

// What to do about a start or a stop that a clock change skips or repeats.
pub type Treatment = old_clock | new_clock | both_clocks | cancel

pub data Slot {
  zone: Frozen<Zone>,
  start: StartTime,
  ending: Ending,
  if_skipped: Treatment? = none,
  if_repeated: Treatment? = none,
}

pub type Edge = start | stop

pub type Trouble = untreated(Edge, DoubtKind) | no_time_left | outside_calendar

// The spec functions from here to `broadcasts_on` say what a slot means, for its claims.

// The treatment that applies to a local time, if it's in doubt and the phrase has one.
spec fn Slot.treatment_at(self, local: Int) -> Treatment? {
  :doubtful(doubt) = @zone.to_universal(local) else return none
  if doubt.kind is :skipped { @if_skipped } else { @if_repeated }
}

spec fn Slot.lacks_treatment(self, local: Int, kind: DoubtKind) -> Bool {
  @zone.to_universal(local) is :doubtful(doubt)
    and doubt.kind == kind
    and @treatment_at(local) is none
}

// Either the clocks show this time exactly once, or the source says how to treat it.
spec fn Slot.is_settled(self, local: Int) -> Bool {
  @zone.to_universal(local) is :certain(_) or @treatment_at(local) is not none
}

// The two airings of a day are one and the same, unless the phrase uses both clocks.
type Airing = first | second

spec fn Slot.universal_time(self, local: Int, airing: Airing) -> Int {
  match @zone.to_universal(local) {
    :certain(minute) => minute
    :doubtful(doubt) => match (@treatment_at(local), airing) {
      (some(:old_clock), _) | (some(:both_clocks), :first) => doubt.by_old_clock
      else => doubt.by_new_clock
    }
  }
}

spec fn Slot.start_on(self, day: Day, airing: Airing) -> Int {
  @universal_time(@local_start(day), airing)
}

spec fn Slot.stop_on(self, day: Day, airing: Airing) -> Int {
  match @ending {
    :after(length) => @start_on(day, airing) + length
    :at(time) => @universal_time(@local_stop(day, time) - 1, airing) + 1
  }
}

spec fn Slot.is_canceled_on(self, day: Day) -> Bool {
  @treatment_at(@local_start(day)) == :cancel
    or (@ending is :at(time) and @treatment_at(@local_stop(day, time) - 1) == :cancel)
}

// Whether the broadcast of this local day has this minute of universal time.
pub spec fn Slot.is_on_air(self, day: Day, minute: Int) -> Bool {
  not @is_canceled_on(day)
    and (@start_on(day, :first) <= minute < @stop_on(day, :first)
      or @start_on(day, :second) <= minute < @stop_on(day, :second))
}

pub spec fn Slot.is_untreated_on(self, day: Day) -> Bool {
  not @is_settled(@local_start(day))
    or (@ending is :at(time) and not @is_settled(@local_stop(day, time) - 1))
}

spec fn Slot.can_air(self, day: Day, airing: Airing) -> Bool {
  calendar.first_day * minutes_per_day
    <= @start_on(day, airing)
    < @stop_on(day, airing)
    <= (calendar.last_day + 1) * minutes_per_day
}

pub spec fn Slot.is_refused_on(self, day: Day) -> Bool {
  @is_untreated_on(day)
    or not (@is_canceled_on(day) or (@can_air(day, :first) and @can_air(day, :second)))
}

// There's one broadcast, unless a treatment cancels it or doubles it.
pub fn Slot.broadcasts_on(self, day: Day) -> List<Span> {
  spec start_time = day * minutes_per_day + @start
  spec is_start_certain = @zone.to_universal(start_time) is :certain(_)
  spec is_stop_certain = match @ending {
    :after(_) => true
    :at(time) => @zone.to_universal(@local_stop(day, time) - 1) is :certain(_)
  }

  claim fails == @is_refused_on(day)
  claim if succeeds {
    every minute: Int { is_in(result, minute) == @is_on_air(day, minute) }
  }

  // A report names an end that's really in doubt, and the treatment that's really missing.
  claim if fails :untreated(:start, kind) { @lacks_treatment(start_time, kind) }
  claim if fails :untreated(:stop, kind) {
    @ending is :at(time) and @lacks_treatment(@local_stop(day, time) - 1, kind)
  }

  // A broadcast is only dropped or doubled if the phrase says so.
  claim if succeeds and result.is_empty() { @if_skipped == :cancel or @if_repeated == :cancel }
  claim if succeeds and result.size > 1 {
    result.size == 2 and (@if_skipped == :both_clocks or @if_repeated == :both_clocks)
  }

  // Nothing is refused without cause.
  claim if is_start_certain and is_stop_certain and @is_well_inside_calendar(day) { succeeds }

  // Nothing is guessed.
  claim if succeeds { @is_settled(start_time) }
  claim if succeeds and @ending is :at(time) { @is_settled(@local_stop(day, time) - 1) }

  // Listeners hear it start when their clocks show its time, unless they never show it.
  claim if succeeds {
    every span in result {
      @zone.clock_at(span.start) == start_time
        or every minute: Int { @zone.clock_at(minute) != start_time }
    }
  }

  // A length is always kept, and a broadcast that isn't in doubt goes out once.
  claim if succeeds and @ending is :after(length) {
    (every span in result { span.stop - span.start == length })
      and (not is_start_certain or result.size == 1)
  }

  // With a stop, it's on the air exactly while the listeners' clocks are within its hours.
  claim if succeeds and @ending is :at(time) and is_start_certain and is_stop_certain {
    result.size == 1 and every minute: Int {
      result[0].has(minute) == (start_time <= @zone.clock_at(minute) < @local_stop(day, time))
    }
  }

  starts = @readings(:start, @local_start(day))
  stops = match @ending {
    :after(length) => starts.map(start => start + length)
    // The stop itself isn't on the air, so it's the minute before it that is looked up. A program
    // that stops just as the clocks change isn't in doubt.
    :at(time) => @readings(:stop, @local_stop(day, time) - 1).map(last => last + 1)
  }

  if starts.is_empty() or stops.is_empty() { return [] }
  first = broadcast(starts[0], stops[0])
  last = broadcast(starts[starts.size - 1], stops[stops.size - 1])
  if first == last { [first] } else { [first, last] }
}

// Whether a broadcast of this day lasts this many minutes more than it's written to.
spec fn Slot.gains_on(self, day: Day, minutes: Int) -> Bool {
  :at(time) = @ending else return false
  length = @local_stop(day, time) - @local_start(day) + minutes
  not @is_canceled_on(day)
    and (@stop_on(day, :first) - @start_on(day, :first) == length
      or @stop_on(day, :second) - @start_on(day, :second) == length)
}

// How many minutes longer than written the day's broadcasts are, or shorter if it's negative. Each
// amount is listed once, and a broadcast that keeps its length isn't listed.
pub fn Slot.minutes_gained_on(self, day: Day) -> List<Int> {
  claim if fails { @is_refused_on(day) }
  claim if succeeds {
    every minutes: Int {
      result.count(gained => gained == minutes)
        == if minutes != 0 and @gains_on(day, minutes) { 1 } else { 0 }
    }
  }

  :at(time) = @ending else return []
  written = @local_stop(day, time) - @local_start(day)

  // Nearly every day ends here, which saves building its broadcasts.
  if @zone.to_universal(@local_start(day)) is :certain(first)
      and @zone.to_universal(@local_stop(day, time) - 1) == :certain(first + written - 1) {
    return []
  }

  var gains = @broadcasts_on(day).map(span => span.stop - span.start - written)
  gains.dedup()
  gains.filter(gained => gained != 0)
}

// It leaves a day on each side for the zone's offset.
spec fn Slot.is_well_inside_calendar(self, day: Day) -> Bool {
  longest = if @ending is :after(length) { length } else { minutes_per_day }
  calendar.first_day < day and @local_start(day) + longest <= midnight(calendar.last_day)
}

fn Slot.local_start(self, day: Day) -> Int {
  claim result == day * minutes_per_day + @start

  midnight(day) + @start
}

// A stop that isn't later than the start is on the next day.
fn Slot.local_stop(self, day: Day, time: TimeOfDay) -> Int {
  claim 0 < result - @local_start(day) <= minutes_per_day
  claim (result - time).floor_mod(minutes_per_day) == 0

  midnight(day) + time + if time > @start { 0 } else { minutes_per_day }
}

// The minutes of universal time that a local time is taken to mean.
fn Slot.readings(self, edge: Edge, local: Int) -> List<Int> {
  match @zone.to_universal(local) {
    :certain(minute) => [minute]
    :doubtful(doubt) => {
      treatment = @treatment(doubt.kind) else fail Trouble.untreated(edge, doubt.kind)
      match treatment {
        :old_clock => [doubt.by_old_clock]
        :new_clock => [doubt.by_new_clock]
        :both_clocks => [doubt.by_old_clock, doubt.by_new_clock]
        :cancel => []
      }
    }
  }
}

fn Slot.treatment(self, kind: DoubtKind) -> Treatment? {
  match kind {
    :skipped => @if_skipped
    :repeated => @if_repeated
  }
}

fn broadcast(start: Int, stop: Int) -> Span {
  if stop <= start { fail Trouble.no_time_left }
  Span {
    start: Minute.of(start) else fail Trouble.outside_calendar,
    stop: Minute.of(stop) else fail Trouble.outside_calendar,
  }
}
