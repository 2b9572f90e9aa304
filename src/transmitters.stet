// Puts programs on the transmitters that carry them. Both go by their indexes in the source.
part proofs/transmitters

import ./airings { are_rows_of, has_lead_ins, is_aired_by }
import ./calendar { Minutes, date_text, day_of, minute_text }
import ./clashes { Clash, are_clashing, is_on }
import ./reports { Errors, Report }
import ./rows { Row, rows_named }
import ./sources { Program, Source, have_own_names }
import ./spans { MinuteSet, Span, is_in }

pub data Timetable { transmitter: Text, rows: List<Row> }

// A transmitter that follows these rows is never given two programs in one minute, or less than its
// changeover between two.
pub spec fn are_safe(rows: [Row], changeover: Int) -> Bool {
  every one in rows {
    every other in rows {
      every now: Int {
        every then in now - changeover..=now {
          if one.has(now) and other.has(then) { one.program == other.program }
        }
      }
    }
  }
}

pub spec fn Timetable.is_right(self, source: Source, at: Int, wanted: Map<Int, MinuteSet>) -> Bool {
  0 <= at < source.transmitters.size
    and @transmitter == source.transmitters[at].name
    and any left: Map<Int, MinuteSet> {
      is_left_on(left, source, at, wanted)
        and are_named_after(@rows, source.programs, left)
        and every program, own in left { is_aired_by(@rows, source.programs[program].phrase, own) }
    }
}

// Each row has the name of a program that's in the map.
spec fn are_named_after(rows: [Row], programs: [Program], by_program: Map<Int, MinuteSet>) -> Bool {
  every row in rows {
    any at, program in programs { by_program.has(at) and row.program == program.phrase.name }
  }
}

// Whether `left` has just the transmitter's programs, each with what's left of it.
spec fn is_left_on(
  left: Map<Int, MinuteSet>,
  source: Source,
  transmitter: Int,
  wanted: Map<Int, MinuteSet>,
) -> Bool {
  0 <= transmitter < source.transmitters.size
    and (every program: Int { left.has(program) == source.carries(transmitter, program) })
    and every program, _ in left {
      has_given_way(left, source, wanted, program, source.transmitters[transmitter].changeover)
    }
}

pub spec fn has_clash(source: Source, wanted: Map<Int, MinuteSet>) -> Bool {
  any at, transmitter in source.transmitters {
    any left: Map<Int, MinuteSet> {
      is_left_on(left, source, at, wanted) and any on_air: Map<Int, MinuteSet> {
        each_has_lead_ins(on_air, left, source.programs)
          and are_clashing(on_air, transmitter.changeover)
      }
    }
  }
}

pub fn book(source: Source, wanted: Map<Int, MinuteSet>) -> List<Timetable> {
  claim if fails { has_clash(source, wanted) }
  claim if succeeds {
    result.size == source.transmitters.size and every at, timetable in result {
      timetable.is_right(source, at, wanted)
        and are_safe(timetable.rows, source.transmitters[at].changeover)
    }
  }

  carried = programs_carried(source)
  var timetables = List<Timetable>(), found = List<(Int, Clash)>()
  for at, transmitter in source.transmitters {
    invariant found.is_empty() or has_clash(source, wanted)
    invariant if found.is_empty() {
      timetables.size == at and every done, timetable in timetables {
        timetable.is_right(source, done, wanted)
          and are_safe(timetable.rows, source.transmitters[done].changeover)
      }
    }

    // Lead-ins come after giving way, so that they move no other program, and before the search for
    // clashes, so that they can't book the transmitter twice.
    left = give_way(source, wanted, carried[at], transmitter.changeover)
    prove is_left_on(left, source, at, wanted)
    on_air = each_with_lead_ins(source.programs, left)
    clashes.refuse_any(on_air, transmitter.changeover) catch own {
      found.append(own.list.map(clash => (at, clash)))
      continue
    }

    own_rows = rows_in_order(source.programs, on_air)
    proof rows_are_safe(own_rows, source.programs, on_air, transmitter.changeover)
    timetables.push(Timetable { transmitter: transmitter.name, rows: own_rows })
  }

  if found.is_empty() { return timetables }
  found.sort_by(((at, clash)) => (clash.later, at))
  fail Errors { reports: found.map(((at, clash)) => clash_report(source, at, clash)) }
}

// The programs that each transmitter carries.
fn programs_carried(source: Source) -> List<Set<Int>> {
  claim result.size == source.transmitters.size
  claim every at, carried in result {
    every program: Int { carried.has(program) == source.carries(at, program) }
  }

  count = source.transmitters.size
  var carried = List.filled(count, Set<Int>())
  for program, Program { phrase, .. } in source.programs {
    invariant carried.size == count
    invariant every at in 0..count {
      every each: Int {
        carried[at].has(each) == (each < program and source.carries(at, each))
      }
    }

    for transmitter in phrase.via {
      invariant carried.size == count
      invariant every at in 0..count {
        every each: Int {
          carried[at].has(each)
            == (each <= program
              and source.carries(at, each)
              and (each < program or not _rest.has(at)))
        }
      }

      carried[transmitter].add(program)
    }
  }

  carried
}

spec fn is_near(left: Map<Int, MinuteSet>, program: Int, changeover: Int, minute: Int) -> Bool {
  any near: Int {
    minute - changeover <= near <= minute + changeover and is_on(left, program, near)
  }
}

// The program has the minutes that it wants, but for those near one that it gives way to.
spec fn has_given_way(
  left: Map<Int, MinuteSet>,
  source: Source,
  wanted: Map<Int, MinuteSet>,
  program: Int,
  changeover: Int,
) -> Bool {
  every minute: Int {
    is_on(left, program, minute)
      == (is_on(wanted, program, minute) and not any favored: Int {
        source.gives_way(program, favored) and is_near(left, favored, changeover, minute)
      })
  }
}

// What's left of each program that the transmitter carries.
fn give_way(
  source: Source,
  wanted: Map<Int, MinuteSet>,
  carried: Set<Int>,
  changeover: Minutes,
) -> Map<Int, MinuteSet> {
  claim every program: Int { result.has(program) == carried.has(program) }
  claim every program in carried { has_given_way(result, source, wanted, program, changeover) }

  in_order = carried.keys().sorted_by(program => source.precedence.ranks[program])
  var left = Map<Int, MinuteSet>()
  for at, program in in_order {
    invariant every each: Int { left.has(each) == in_order[..at].has(each) }
    invariant every done, _ in left { is_settled(left, source, wanted, carried, done, changeover) }

    // An intersection only visits the smaller set, and either may be very large.
    favored = source.precedence.gives_way_to[program].intersection(carried).keys()
    kept = what_is_left(wanted[program], favored, left, changeover)
    spec before = left
    prove not left.has(program)
    left[program] = kept
    proof one_more_settled(before, left, source, wanted, carried, program, favored, changeover)
  }

  left
}

fn what_is_left(
  wanted: MinuteSet,
  favored: [Int],
  left: Map<Int, MinuteSet>,
  changeover: Minutes,
) -> MinuteSet {
  claim every program in favored { left.has(program) }
  claim every minute: Int {
    is_in(result.spans, minute)
      == (is_in(wanted.spans, minute)
        and not any program in favored { is_near(left, program, changeover, minute) })
  }

  if favored.is_empty() { return wanted }

  var taken = List<Span>()
  for at, program in favored {
    invariant every minute in calendar.start_of_time..calendar.end_of_time {
      is_in(taken, minute) == any done in favored[..at] { is_near(left, done, changeover, minute) }
    }

    minutes = left.get(program) else panic("a program comes after those that it gives way to")
    taken.append(minutes.widened(changeover))
  }

  wanted.without(MinuteSet.of(taken))
}

spec fn each_has_lead_ins(
  on_air: Map<Int, MinuteSet>,
  left: Map<Int, MinuteSet>,
  programs: [Program],
) -> Bool {
  (every at: Int { on_air.has(at) == left.has(at) }) and every at, own in left {
    0 <= at < programs.size and has_lead_ins(on_air[at], own, programs[at].phrase)
  }
}

fn each_with_lead_ins(programs: [Program], take left: Map<Int, MinuteSet>) -> Map<Int, MinuteSet> {
  claim each_has_lead_ins(result, old left, programs)

  var on_air = Map<Int, MinuteSet>()
  for at, own in take left { on_air[at] = airings.with_lead_ins(programs[at].phrase, own) }
  on_air
}

spec fn each_has_rows(rows: [Row], programs: [Program], on_air: Map<Int, MinuteSet>) -> Bool {
  are_named_after(rows, programs, on_air) and every at, own in on_air {
    0 <= at < programs.size and are_rows_of(rows_named(rows, programs[at].phrase.name), own)
  }
}

fn rows_in_order(programs: [Program], on_air: Map<Int, MinuteSet>) -> List<Row> {
  proved require have_own_names(programs)
  claim each_has_rows(result, programs, on_air)

  in_order = on_air.keys().sorted()
  var found = List<Row>()
  for at, program in in_order {
    invariant every done in in_order[..at] {
      0 <= done < programs.size
        and are_rows_of(rows_named(found, programs[done].phrase.name), on_air[done])
    }

    invariant every row in found {
      any done in in_order[..at] { row.program == programs[done].phrase.name }
    }

    airings.add_rows(edit found, programs[program].phrase.name, on_air[program])
  }

  found
}

fn clash_report(source: Source, transmitter: Int, clash: Clash) -> Report {
  (later, earlier) = (source.programs[clash.later], source.programs[clash.earlier])
  advice = if later.phrase.lead_in > 0 or earlier.phrase.lead_in > 0 {
    "; a lead-in counts as time on the air, and is added after any giving way"
  } else {
    ""
  }

  Report {
    place: later.place,
    message: "'{later.phrase.name}' clashes with '{earlier.phrase.name}' "
      + "on '{source.transmitters[transmitter].name}', "
      + "first at {minute_text(clash.first)} UTC and last on {date_text(day_of(clash.last))}"
      + advice,
  }
}
