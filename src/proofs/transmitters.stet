// Why giving way in order, and then gathering the rows, keeps what's proved of each program.
part of transmitters

// Those that it gives way to are already there, so no later program changes what it should have.
spec fn is_settled(
  aired: Map<Int, MinuteSet>,
  requests: [Request],
  carried: Set<Int>,
  program: Int,
  changeover: Int,
) -> Bool {
  has_given_way(aired, requests, program, changeover)
    and every favored in requests[program].gives_way_to {
      if carried.has(favored) { aired.has(favored) }
    }
}

proof fn one_more_settled(
  before: Map<Int, MinuteSet>,
  after: Map<Int, MinuteSet>,
  requests: [Request],
  carried: Set<Int>,
  program: Int,
  favored: [Int],
  left: MinuteSet,
  changeover: Minutes,
) {
  require 0 <= program < requests.size, carried.has(program), not before.has(program)
  require after.get(program) == left
  require every other: Int { other == program or after.get(other) == before.get(other) }
  require every done, _ in before {
    carried.has(done) and is_settled(before, requests, carried, done, changeover)
  }

  require every other: Int {
    favored.has(other) == (requests[program].gives_way_to.has(other) and carried.has(other))
  }

  require every other in favored { before.has(other) }
  require every minute: Int {
    is_in(left.spans, minute)
      == (is_in(requests[program].minutes.spans, minute)
        and not any other in favored { is_near(before, other, changeover, minute) })
  }

  claim every done, _ in after { is_settled(after, requests, carried, done, changeover) }

  prove every other: Int {
    every minute: Int {
      other == program
        or is_near(after, other, changeover, minute) == is_near(before, other, changeover, minute)
    }
  }

  prove is_settled(after, requests, carried, program, changeover)
  prove every done, _ in before { is_settled(after, requests, carried, done, changeover) }
}

// The rows have what's aired of the programs before `count`, and nothing else.
spec fn are_rows_of(
  rows: [Row],
  requests: [Request],
  aired: Map<Int, MinuteSet>,
  count: Int,
) -> Bool {
  (every program in 0..requests.size {
    every minute: Int {
      rows_airing(rows, requests[program].name, minute)
        == if program < count and is_on(aired, program, minute) { 1 } else { 0 }
    }
  })
    and has_fewest_each(rows, requests)
    and every row in rows {
      any program in 0..min(count, requests.size) { row.program == requests[program].name }
    }
}

proof fn one_more_program(
  rows: [Row],
  more: [Row],
  requests: [Request],
  aired: Map<Int, MinuteSet>,
  count: Int,
  program: Int,
) {
  require 0 <= count <= program < requests.size, have_own_names(requests)
  require are_rows_of(rows, requests, aired, count), are_fewest(more)
  require every skipped in count..program { not aired.has(skipped) }
  require every row in more { row.program == requests[program].name }
  require every minute: Int {
    more.count(row => row.has(minute)) == if is_on(aired, program, minute) { 1 } else { 0 }
  }

  claim are_rows_of(rows + more, requests, aired, program + 1)

  name = requests[program].name
  prove every row in rows { row.program != name }
  prove (rows + more).filter(row => row.program == name) == more
  prove every other in requests {
    other.name == name
      or (rows + more).filter(row => row.program == other.name)
        == rows.filter(row => row.program == other.name)
  }
}

proof fn rows_are_safe(
  rows: [Row],
  requests: [Request],
  aired: Map<Int, MinuteSet>,
  changeover: Minutes,
) {
  require are_rows_of(rows, requests, aired, requests.size), not are_clashing(aired, changeover)
  claim are_safe(rows, changeover)

  prove every row in rows {
    every program in 0..requests.size {
      every minute: Int {
        if row.program == requests[program].name and row.has(minute) {
          is_on(aired, program, minute)
        }
      }
    }
  } by {
    prove rows_airing(rows, requests[program].name, minute) > 0
  }
}
