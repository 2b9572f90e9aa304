// Why growing each row for as long as it can be gives the fewest rows.
part of rows

// It runs on its first and last dates, and has no weekday that isn't between them.
spec fn Row.is_tight(self) -> Bool {
  @runs_on(@first) and @runs_on(@last) and every day: Day {
    if @last < day < @first + 7 { not @weekdays.has(weekday(day)) }
  }
}

spec fn are_in_date_order(rows: [Row]) -> Bool {
  every later in 0..rows.size {
    every earlier in 0..later {
      rows[earlier].hours != rows[later].hours or rows[earlier].last < rows[later].first
    }
  }
}

// Whether `later` is the next row after `earlier` to have its hours.
spec fn is_next(rows: [Row], earlier: Int, later: Int) -> Bool {
  0 <= earlier < later < rows.size
    and rows[earlier].hours == rows[later].hours
    and every between in earlier + 1..later { rows[between].hours != rows[later].hours }
}

spec fn Row.could_reach(self, next: Row) -> Bool {
  @can_grow_by(Piece { day: next.first, hours: next.hours })
}

// No row could have taken in the first day of the next one with its hours.
spec fn are_full_grown(rows: [Row]) -> Bool {
  every later in 0..rows.size {
    every earlier in 0..later {
      if is_next(rows, earlier, later) { not rows[earlier].could_reach(rows[later]) }
    }
  }
}

spec fn Row.has_start_of(self, row: Row) -> Bool { @hours == row.hours and @runs_on(row.first) }

// Each row's first day is in one of the others, and no two are in the same one.
proof fn no_fewer(rows: [Row], others: [Row]) {
  require are_in_date_order(rows), are_full_grown(rows), can_replace(others, rows)
  require every row in rows { row.is_tight() }
  claim rows.size <= others.size

  prove every row in rows { is_aired(rows, row.hours, row.first) }

  prove every later in 0..rows.size {
    every earlier in 0..later {
      every at in 0..others.size {
        not (others[at].has_start_of(rows[earlier]) and others[at].has_start_of(rows[later]))
      }
    }
  } by {
    starts_are_apart(rows, others, earlier, later, at)
  }

  pigeonhole_in_range(
    rows,
    row => others.find_where(other => other.has_start_of(row)) else 0,
    0,
    others.size,
  )
}

proof fn starts_are_apart(rows: [Row], others: [Row], earlier: Int, later: Int, at: Int) {
  require are_in_date_order(rows), are_full_grown(rows), can_replace(others, rows)
  require every row in rows { row.is_tight() }
  require 0 <= earlier < later < rows.size, 0 <= at < others.size
  claim not (others[at].has_start_of(rows[earlier]) and others[at].has_start_of(rows[later]))

  row = rows[earlier]
  other = others[at]
  if other.has_start_of(row) and other.has_start_of(rows[later]) {
    next = earlier + 1 + (rows[earlier + 1..].find_where(each => each.hours == row.hours) else 0)
    prove next <= later and is_next(rows, earlier, next)
    prove every day: Day {
      if row.first <= day <= rows[next].first {
        other.runs_on(day) == is_aired(others, row.hours, day)
      }
    }

    // Until the next row starts, both stand for their whole lists, and so they agree.
    prove every day: Day {
      if row.first <= day < rows[next].first { row.runs_on(day) == is_aired(rows, row.hours, day) }
    }

    prove is_aired(rows, row.hours, rows[next].first)
    could_have_grown(row, rows[next], other)
  }
}

// If another row agrees with this one up to the next one's first day, and has that day too, then
// this one could have taken it in.
proof fn could_have_grown(row: Row, next: Row, other: Row) {
  require row.is_tight(), row.hours == next.hours, row.last < next.first
  require other.runs_on(row.first), other.runs_on(next.first)
  require every day: Day {
    if row.first <= day < next.first { row.runs_on(day) == other.runs_on(day) }
  }

  claim row.could_reach(next)

  if next.first - 7 >= row.first {
    prove other.runs_on(next.first - 7) and row.runs_on(next.first - 7)
  }

  prove every day in row.last + 1..next.first { not row.weekdays.has(weekday(day)) } by {
    in_first_week = row.first + (day - row.first) % 7
    prove weekday(in_first_week) == weekday(day)
  }
}
