// Puts programs on the transmitters that carry them.
import ./calendar { Minutes }
import ./clashes { Clash }
import ./pieces
import ./rows { Row }
import ./spans { MinuteSet, Span }

// Its `changeover` is how long it has to be off the air between two different programs.
pub data Transmitter { name: Text, changeover: Minutes }

// What a program asks for. Programs and transmitters go by their indexes in the source's order.
pub data Request {
  name: Text,
  minutes: MinuteSet,
  via: Set<Int>,
  gives_way_to: Set<Int>,
  rank: Int,  // It's higher than those of the programs that it gives way to.
}

pub data Timetable { transmitter: Text, rows: List<Row> }

// Each has its transmitter. They follow the order of the later programs, and then of the
// transmitters.
pub data Clashing { clashes: List<(Int, Clash)> }

pub fn book(all: [Transmitter], requests: [Request]) -> List<Timetable> {
  carried = programs_by_transmitter(all.size, requests)
  var timetables = List<Timetable>(), found = List<(Int, Clash)>()
  for at, transmitter in all {
    aired = give_way(requests, carried[at], transmitter.changeover)
    clashes.refuse_any(aired, transmitter.changeover) catch own {
      found.append(own.list.map(clash => (at, clash)))
      continue
    }

    timetables.push(Timetable { transmitter: transmitter.name, rows: rows_of(requests, aired) })
  }

  if not found.is_empty() {
    fail Clashing { clashes: found.sorted_by(((at, clash)) => (clash.later, at)) }
  }

  timetables
}

fn programs_by_transmitter(count: Size, requests: [Request]) -> List<Set<Int>> {
  var carried = List.filled(count, Set<Int>())
  for program, request in requests {
    for transmitter in request.via { carried[transmitter].add(program) }
  }

  carried
}

// What's left of each program that the transmitter carries.
fn give_way(requests: [Request], carried: Set<Int>, changeover: Minutes) -> Map<Int, MinuteSet> {
  var aired = Map<Int, MinuteSet>()
  for program in carried.keys().sorted_by(program => requests[program].rank) {
    // An intersection only visits the smaller set, and either may be very large.
    favored = requests[program].gives_way_to.intersection(carried).keys()
    aired[program] = what_is_left(requests[program].minutes, favored, aired, changeover)
  }

  aired
}

fn what_is_left(
  wanted: MinuteSet,
  favored: [Int],
  aired: Map<Int, MinuteSet>,
  changeover: Minutes,
) -> MinuteSet {
  if favored.is_empty() { return wanted }

  var taken = List<Span>()
  for program in favored {
    minutes = aired.get(program) else panic("a program comes after those that it gives way to")
    taken.append(minutes.spans.map(span => span.widened(changeover)))
  }

  wanted.without(MinuteSet.of(taken))
}

fn rows_of(requests: [Request], aired: Map<Int, MinuteSet>) -> List<Row> {
  var found = List<Row>()
  for program in aired.keys().sorted() {
    found.append(rows.fold(requests[program].name, pieces.split_at_midnight(aired[program])))
  }

  found
}
