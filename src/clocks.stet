// A zone's table of clock changes, and when its clocks show a given local time.
import ./calendar { DateRange, Minute, minutes_per_day }

// How many minutes a clock is ahead of universal time.
pub type Offset = Int where -minutes_per_day < it < minutes_per_day

// `at` is in universal time.
data Change { at: Minute, before: Offset, after: Offset }

// A change skips or repeats the local times from its `doubt_start` up to its `doubt_stop`.
fn Change.doubt_start(self) -> Int { @at + min(@before, @after) }
fn Change.doubt_stop(self) -> Int { @at + max(@before, @after) }

// Outside its `known` dates, the clocks may change in ways that the table leaves out.
pub type Zone {
  pub readonly name: Text,
  first_offset: Offset,
  changes: List<Change>,
  pub known: DateRange,
}
  claim every index, change in @changes {
    change.before == if index == 0 { @first_offset } else { @changes[index - 1].after }
  }
  // The changes are in order, and no local time is put in doubt by two of them.
  claim every later in 0..@changes.size {
    every earlier in 0..later {
      @changes[earlier].at < @changes[later].at
        and @changes[earlier].doubt_stop() <= @changes[later].doubt_start()
    }
  }

pub fn Zone.new(name: Str, first_offset: Offset) -> Zone {
  Zone { name, first_offset, changes: [], known: calendar.all_dates }
}

pub fn Zone.is_known_for(self, season: DateRange) -> Bool {
  @known.first <= season.first and season.last <= @known.last
}

// What the listeners' clocks show at a minute of universal time.
pub spec fn Zone.clock_at(self, minute: Int) -> Int {
  latest = @changes.find_last_where(change => change.at <= minute)
  minute + if latest is some(index) { @changes[index].after } else { @first_offset }
}

// Whether the clocks go forward past a local time at this minute.
spec fn Zone.jumps_over(self, local: Int, minute: Int) -> Bool {
  @clock_at(minute - 1) < local < @clock_at(minute)
}

pub type BadChange = out_of_order | too_close

pub fn Zone.add_change(edit self, at: Minute, offset: Offset) {
  claim if fails { self == old self }
  claim if succeeds {
    every minute: Int {
      @clock_at(minute) == if minute >= at { minute + offset } else { (old self).clock_at(minute) }
    }
  }

  change = Change { at, before: @offset_after(@changes.size), after: offset }
  if @changes.last() is some(previous) {
    if at <= previous.at { fail BadChange.out_of_order }
    if change.doubt_start() < previous.doubt_stop() { fail BadChange.too_close }
  }

  @changes.push(change)
}

fn Zone.offset_after(self, change_count: Int) -> Offset {
  if change_count == 0 { @first_offset } else { @changes[change_count - 1].after }
}

pub type DoubtKind = skipped | repeated

// A local time that a change skips or repeats has two readings in universal time: one by the clock
// as it was before that change, and one by the clock as it is afterward.
pub data Doubt { kind: DoubtKind, by_old_clock: Int, by_new_clock: Int }

pub type Reading = certain(Int) | doubtful(Doubt)

pub fn Zone.to_universal(self, local: Int) -> Reading {
  // It finds all the minutes at which the clocks show this time, and no others.
  claim every minute: Int {
    (@clock_at(minute) == local) == match result {
      :certain(only) => minute == only
      :doubtful(doubt) =>
        doubt.kind is :repeated and (minute == doubt.by_old_clock or minute == doubt.by_new_clock)
    }
  }

  // The old clock is the first to show a repeated time.
  claim if result is :doubtful(doubt) and doubt.kind is :repeated {
    doubt.by_old_clock < doubt.by_new_clock
  }

  claim (result is :doubtful(doubt) and doubt.kind is :skipped)
    == any jump: Minute { @jumps_over(local, jump) }

  // The old clock would have shown a skipped time if it had run on after the jump, and the new one
  // if it had been running before.
  claim every jump: Minute {
    if @jumps_over(local, jump) and result is :doubtful(doubt) {
      doubt.by_old_clock == jump - 1 + (local - @clock_at(jump - 1))
        and doubt.by_new_clock == jump - (@clock_at(jump) - local)
    }
  }

  // The clocks never go back past a time that's certain.
  claim if result is :certain(only) {
    every minute: Int { (@clock_at(minute) < local) == (minute < only) }
  }

  passed = @changes.partition_point(change => change.doubt_stop() <= local)
  if @changes.get(passed) is some(change) and change.doubt_start() <= local {
    prove if change.after > change.before { @jumps_over(local, change.at) }
    return :doubtful(Doubt {
      kind: if change.after > change.before { :skipped } else { :repeated },
      by_old_clock: local - change.before,
      by_new_clock: local - change.after,
    })
  }

  :certain(local - @offset_after(passed))
}
