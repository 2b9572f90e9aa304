// Why giving way in order, and then gathering the rows, keeps what's proved of each program.
part of transmitters

// Those that it gives way to are already there, so no later program changes what it should have.
spec fn is_settled(
  left: Map<Int, MinuteSet>,
  source: Source,
  wanted: Map<Int, MinuteSet>,
  carried: Set<Int>,
  program: Int,
  changeover: Int,
) -> Bool {
  has_given_way(left, source, wanted, program, changeover) and every favored in carried {
    if source.gives_way(program, favored) { left.has(favored) }
  }
}

proof fn one_more_settled(
  before: Map<Int, MinuteSet>,
  after: Map<Int, MinuteSet>,
  source: Source,
  wanted: Map<Int, MinuteSet>,
  carried: Set<Int>,
  program: Int,
  favored: [Int],
  changeover: Minutes,
) {
  require carried.has(program), not before.has(program)
  require every other: Int { other == program or after.get(other) == before.get(other) }
  require every done, _ in before {
    carried.has(done) and is_settled(before, source, wanted, carried, done, changeover)
  }

  require every other: Int {
    favored.has(other) == (source.gives_way(program, other) and carried.has(other))
  }

  require every other in favored { before.has(other) }
  require every minute: Int {
    is_on(after, program, minute)
      == (is_on(wanted, program, minute)
        and not any other in favored { is_near(before, other, changeover, minute) })
  }

  claim every done, _ in after { is_settled(after, source, wanted, carried, done, changeover) }

  prove every other: Int {
    every minute: Int {
      other == program
        or is_near(after, other, changeover, minute) == is_near(before, other, changeover, minute)
    }
  }

  prove is_settled(after, source, wanted, carried, program, changeover)
  prove every done, _ in before { is_settled(after, source, wanted, carried, done, changeover) }
}

// The rows have what's on the air of the programs before `count`, and nothing else.
spec fn are_rows_of(
  rows: [Row],
  programs: [Program],
  on_air: Map<Int, MinuteSet>,
  count: Int,
) -> Bool {
  (every program in 0..programs.size {
    every minute: Int {
      rows_airing(rows, programs[program].phrase.name, minute)
        == if program < count and is_on(on_air, program, minute) { 1 } else { 0 }
    }
  })
    and (every each in programs {
      are_fewest(rows.filter(row => row.program == each.phrase.name))
    })
    and every row in rows {
      any program in 0..min(count, programs.size) { row.program == programs[program].phrase.name }
    }
}

proof fn one_more_program(
  rows: [Row],
  more: [Row],
  programs: [Program],
  on_air: Map<Int, MinuteSet>,
  count: Int,
  program: Int,
) {
  require 0 <= count <= program < programs.size, have_own_names(programs)
  require are_rows_of(rows, programs, on_air, count), are_fewest(more)
  require every skipped in count..program { not on_air.has(skipped) }
  require every row in more { row.program == programs[program].phrase.name }
  require every minute: Int {
    more.count(row => row.has(minute)) == if is_on(on_air, program, minute) { 1 } else { 0 }
  }

  claim are_rows_of(rows + more, programs, on_air, program + 1)

  name = programs[program].phrase.name
  prove every row in rows { row.program != name }
  prove (rows + more).filter(row => row.program == name) == more
  prove every other in programs {
    other.phrase.name == name
      or (rows + more).filter(row => row.program == other.phrase.name)
        == rows.filter(row => row.program == other.phrase.name)
  }
}

proof fn rows_are_safe(
  rows: [Row],
  programs: [Program],
  on_air: Map<Int, MinuteSet>,
  changeover: Minutes,
) {
  require are_rows_of(rows, programs, on_air, programs.size), not are_clashing(on_air, changeover)
  claim are_safe(rows, changeover)

  prove every row in rows {
    every program in 0..programs.size {
      every minute: Int {
        if row.program == programs[program].phrase.name and row.has(minute) {
          is_on(on_air, program, minute)
        }
      }
    }
  } by {
    prove rows_airing(rows, programs[program].phrase.name, minute) > 0
  }
}
