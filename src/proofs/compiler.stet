// Why gathering the programs' rows keeps what's proved of each.
part of compiler

// A program's rows add nothing under an earlier name, and the earlier rows have nothing under its.
proof fn one_more_program(rows: [Row], more: [Row], all: [Program], at: Int, season: DateRange) {
  require 0 <= at < all.size, have_own_names(all), are_rows_of(rows, all[..at], season)
  require has_fewest_each(rows, all[..at]), are_fewest(more)
  require every row in more { row.program == all[at].phrase.name }
  require every minute: Int {
    more.count(row => row.has(minute)) == if all[at].phrase.airs(season, minute) { 1 } else { 0 }
  }

  claim are_rows_of(rows + more, all[..at + 1], season)
  claim has_fewest_each(rows + more, all[..at + 1])

  name = all[at].phrase.name
  prove every row in rows { row.program != name }
  prove every done in all[..at] {
    (rows + more).filter(row => row.program == done.phrase.name)
      == rows.filter(row => row.program == done.phrase.name)
  }

  prove every minute: Int {
    rows_airing(more, name, minute) == more.count(row => row.has(minute))
  }
}
