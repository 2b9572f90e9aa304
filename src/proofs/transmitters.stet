// Why giving way in order leaves each program the right minutes, and why its rows are then safe.
part of transmitters

// Those that it gives way to are already there, so no later program changes what it should have.
spec fn is_settled(
  left: Map<Int, MinuteSet>,
  source: Source,
  wanted: Map<Int, MinuteSet>,
  carried: Set<Int>,
  program: Int,
  changeover: Int,
) -> Bool {
  has_given_way(left, source, wanted, program, changeover) and every favored in carried {
    if source.gives_way(program, favored) { left.has(favored) }
  }
}

proof fn one_more_settled(
  before: Map<Int, MinuteSet>,
  after: Map<Int, MinuteSet>,
  source: Source,
  wanted: Map<Int, MinuteSet>,
  carried: Set<Int>,
  program: Int,
  favored: [Int],
  changeover: Minutes,
) {
  require carried.has(program), not before.has(program)
  require every other: Int { other == program or after.get(other) == before.get(other) }
  require every done, _ in before {
    carried.has(done) and is_settled(before, source, wanted, carried, done, changeover)
  }

  require every other: Int {
    favored.has(other) == (source.gives_way(program, other) and carried.has(other))
  }

  require every other in favored { before.has(other) }
  require every minute: Int {
    is_on(after, program, minute)
      == (is_on(wanted, program, minute)
        and not any other in favored { is_near(before, other, changeover, minute) })
  }

  claim every done, _ in after { is_settled(after, source, wanted, carried, done, changeover) }

  prove every other: Int {
    every minute: Int {
      other == program
        or is_near(after, other, changeover, minute) == is_near(before, other, changeover, minute)
    }
  }

  prove is_settled(after, source, wanted, carried, program, changeover)
  prove every done, _ in before { is_settled(after, source, wanted, carried, done, changeover) }
}

proof fn rows_are_safe(
  rows: [Row],
  programs: [Program],
  on_air: Map<Int, MinuteSet>,
  changeover: Minutes,
) {
  require each_has_rows(rows, programs, on_air), have_own_names(programs)
  require not are_clashing(on_air, changeover)
  claim are_safe(rows, changeover)

  prove every row in rows {
    every program in 0..programs.size {
      every minute: Int {
        if row.program == programs[program].phrase.name and row.has(minute) {
          is_on(on_air, program, minute)
        }
      }
    }
  }
}
