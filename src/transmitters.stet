// Puts programs on the transmitters that carry them.
part proofs/transmitters

import ./calendar { Minutes }
import ./clashes { Clash, are_clashing, is_on }
import ./pieces
import ./reports { Place }
import ./rows { Row, are_fewest, rows_airing }
import ./spans { MinuteSet, Span, is_in, is_in_soon }

// Its `changeover` is how long it has to be off the air between two different programs.
pub data Transmitter { place: Place, name: Text, changeover: Minutes }

// What a program asks for. Programs and transmitters go by their indexes in the source's order.
pub data Request {
  name: Text,
  minutes: MinuteSet,  // These leave out the lead-in.
  lead_in: Minutes,
  via: Set<Int>,
  gives_way_to: Set<Int>,
  rank: Int,  // It's higher than those of the programs that it gives way to.
}

pub data Timetable { transmitter: Text, rows: List<Row> }

// Each has its transmitter. They follow the order of the later programs, and then of the
// transmitters.
pub data Clashing { clashes: List<(Int, Clash)> }

pub spec fn have_own_names(requests: [Request]) -> Bool {
  every later in 0..requests.size {
    every earlier in 0..later { requests[earlier].name != requests[later].name }
  }
}

// Whether the program is on in this minute, or at most its lead-in later.
spec fn is_on_soon(left: Map<Int, MinuteSet>, program: Int, lead_in: Int, minute: Int) -> Bool {
  left.get(program) is some(minutes) and is_in_soon(minutes.spans, lead_in, minute)
}

// Each minute that's left of a program, or is in its lead-in, is in exactly one row that has its
// name. No other minute is in a row with that name, and no row has any other name.
spec fn are_rows_for(rows: [Row], requests: [Request], left: Map<Int, MinuteSet>) -> Bool {
  (every program, request in requests {
    every minute: Int {
      rows_airing(rows, request.name, minute)
        == if is_on_soon(left, program, request.lead_in, minute) { 1 } else { 0 }
    }
  }) and are_named_after(rows, requests)
}

spec fn are_named_after(rows: [Row], requests: [Request]) -> Bool {
  every row in rows {
    any request in requests { row.program == request.name }
  }
}

pub spec fn has_fewest_each(rows: [Row], requests: [Request]) -> Bool {
  every request in requests { are_fewest(rows.filter(row => row.program == request.name)) }
}

// A transmitter that follows these rows is never given two programs in one minute, or less than its
// changeover between two.
pub spec fn are_safe(rows: [Row], changeover: Int) -> Bool {
  every one in rows {
    every other in rows {
      every now: Int {
        every then in now - changeover..=now {
          if one.has(now) and other.has(then) { one.program == other.program }
        }
      }
    }
  }
}

pub spec fn Timetable.is_right(self, all: [Transmitter], at: Int, requests: [Request]) -> Bool {
  0 <= at < all.size
    and @transmitter == all[at].name
    and has_fewest_each(@rows, requests)
    and any left: Map<Int, MinuteSet> {
      is_left_on(left, requests, at, all[at].changeover) and are_rows_for(@rows, requests, left)
    }
}

// Whether `aired` has just the transmitter's programs, each with what's left of it. No lead-in has
// any part in that.
spec fn is_left_on(
  aired: Map<Int, MinuteSet>,
  requests: [Request],
  transmitter: Int,
  changeover: Int,
) -> Bool {
  (every program: Int {
    aired.has(program) == (0 <= program < requests.size and requests[program].via.has(transmitter))
  }) and every program, _ in aired { has_given_way(aired, requests, program, changeover) }
}

// Whether `aired` has just what's `left` of each program, and its lead-ins.
spec fn has_lead_ins(
  aired: Map<Int, MinuteSet>,
  left: Map<Int, MinuteSet>,
  requests: [Request],
) -> Bool {
  (every program: Int { aired.has(program) == left.has(program) })
    and every program, request in requests {
      every minute: Int {
        is_on(aired, program, minute) == is_on_soon(left, program, request.lead_in, minute)
      }
    }
}

pub spec fn has_clash(all: [Transmitter], requests: [Request]) -> Bool {
  any at, transmitter in all {
    any left: Map<Int, MinuteSet> {
      is_left_on(left, requests, at, transmitter.changeover) and any aired: Map<Int, MinuteSet> {
        has_lead_ins(aired, left, requests) and are_clashing(aired, transmitter.changeover)
      }
    }
  }
}

pub fn book(all: [Transmitter], requests: [Request]) -> List<Timetable> {
  proved require have_own_names(requests)
  claim if fails { has_clash(all, requests) }
  claim if succeeds {
    result.size == all.size and every at, timetable in result {
      timetable.is_right(all, at, requests) and are_safe(timetable.rows, all[at].changeover)
    }
  }

  carried = programs_by_transmitter(all.size, requests)
  var timetables = List<Timetable>(), found = List<(Int, Clash)>()
  for at, transmitter in all {
    invariant found.is_empty() or has_clash(all, requests)
    invariant if found.is_empty() {
      timetables.size == at and every done, timetable in timetables {
        timetable.is_right(all, done, requests) and are_safe(timetable.rows, all[done].changeover)
      }
    }

    // Lead-ins come after giving way, so that they move no other program, and before the search for
    // clashes, so that they can't book the transmitter twice.
    var aired = give_way(requests, carried[at], transmitter.changeover)
    spec left = aired
    prove is_left_on(left, requests, at, transmitter.changeover)
    add_lead_ins(edit aired, requests)
    clashes.refuse_any(aired, transmitter.changeover) catch own {
      found.append(own.list.map(clash => (at, clash)))
      continue
    }

    own_rows = rows_of(requests, aired)
    prove are_rows_for(own_rows, requests, left)
    proof rows_are_safe(own_rows, requests, aired, transmitter.changeover)
    timetables.push(Timetable { transmitter: transmitter.name, rows: own_rows })
  }

  if not found.is_empty() {
    fail Clashing { clashes: found.sorted_by(((at, clash)) => (clash.later, at)) }
  }

  timetables
}

spec fn are_carried_by(carried: Set<Int>, requests: [Request], transmitter: Int) -> Bool {
  every program: Int {
    carried.has(program)
      == (0 <= program < requests.size and requests[program].via.has(transmitter))
  }
}

fn programs_by_transmitter(count: Size, requests: [Request]) -> List<Set<Int>> {
  claim result.size == count
  claim every at, carried in result { are_carried_by(carried, requests, at) }

  var carried = List.filled(count, Set<Int>())
  for program, request in requests {
    invariant carried.size == count
    invariant every at in 0..count { are_carried_by(carried[at], requests[..program], at) }

    for transmitter in request.via {
      invariant carried.size == count
      invariant every at in 0..count {
        every each: Int {
          carried[at].has(each)
            == (0 <= each <= program
              and requests[each].via.has(at)
              and (each < program or not _rest.has(at)))
        }
      }

      carried[transmitter].add(program)
    }
  }

  carried
}

spec fn is_near(aired: Map<Int, MinuteSet>, program: Int, changeover: Int, minute: Int) -> Bool {
  any near: Int {
    minute - changeover <= near <= minute + changeover and is_on(aired, program, near)
  }
}

// The program has the minutes that it asks for, but for those near one that it gives way to.
spec fn has_given_way(
  aired: Map<Int, MinuteSet>,
  requests: [Request],
  program: Int,
  changeover: Int,
) -> Bool {
  0 <= program < requests.size and every minute: Int {
    is_on(aired, program, minute)
      == (is_in(requests[program].minutes.spans, minute)
        and not any favored in requests[program].gives_way_to {
          is_near(aired, favored, changeover, minute)
        })
  }
}

// What's left of each program that the transmitter carries.
fn give_way(requests: [Request], carried: Set<Int>, changeover: Minutes) -> Map<Int, MinuteSet> {
  claim every program: Int { result.has(program) == carried.has(program) }
  claim every program in carried { has_given_way(result, requests, program, changeover) }

  in_order = carried.keys().sorted_by(program => requests[program].rank)
  var aired = Map<Int, MinuteSet>()
  for at, program in in_order {
    invariant every each: Int { aired.has(each) == in_order[..at].has(each) }
    invariant every done, _ in aired { is_settled(aired, requests, carried, done, changeover) }

    // An intersection only visits the smaller set, and either may be very large.
    favored = requests[program].gives_way_to.intersection(carried).keys()
    left = what_is_left(requests[program].minutes, favored, aired, changeover)
    spec before = aired
    prove not aired.has(program)
    aired[program] = left
    proof one_more_settled(
      before,
      aired,
      requests,
      carried,
      program,
      favored,
      aired[program],
      changeover,
    )
  }

  aired
}

fn what_is_left(
  wanted: MinuteSet,
  favored: [Int],
  aired: Map<Int, MinuteSet>,
  changeover: Minutes,
) -> MinuteSet {
  claim every program in favored { aired.has(program) }
  claim every minute: Int {
    is_in(result.spans, minute)
      == (is_in(wanted.spans, minute)
        and not any program in favored { is_near(aired, program, changeover, minute) })
  }

  if favored.is_empty() { return wanted }

  var taken = List<Span>()
  for at, program in favored {
    invariant every minute in calendar.start_of_time..calendar.end_of_time {
      is_in(taken, minute) == any done in favored[..at] { is_near(aired, done, changeover, minute) }
    }

    minutes = aired.get(program) else panic("a program comes after those that it gives way to")
    taken.append(minutes.widened(changeover))
  }

  wanted.without(MinuteSet.of(taken))
}

fn add_lead_ins(edit aired: Map<Int, MinuteSet>, requests: [Request]) {
  claim has_lead_ins(aired, old aired, requests)

  for program, edit minutes in aired { minutes.open_early(requests[program].lead_in) }
}

fn rows_of(requests: [Request], aired: Map<Int, MinuteSet>) -> List<Row> {
  proved require have_own_names(requests)
  claim are_rows_of(result, requests, aired, requests.size)

  in_order = aired.keys().sorted()
  var found = List<Row>()
  for at, program in in_order {
    invariant are_rows_of(found, requests, aired, if at == 0 { 0 } else { in_order[at - 1] + 1 })

    own_rows = rows.fold(requests[program].name, pieces.split_at_midnight(aired[program]))
    proof one_more_program(
      found,
      own_rows,
      requests,
      aired,
      if at == 0 { 0 } else { in_order[at - 1] + 1 },
      program,
    )
    found.append(own_rows)
  }

  found
}
