// Puts programs on the transmitters that carry them.
import ./calendar { Minutes }
import ./clashes { Clash }
import ./pieces
import ./rows { Row }
import ./spans { MinuteSet, Span }

// Its `changeover` is how long it has to be off the air between two different programs.
pub data Transmitter { name: Text, changeover: Minutes }

// What a program asks for. Programs and transmitters go by their indexes in the source's order.
pub data Request {
  name: Text,
  minutes: MinuteSet,
  via: Set<Int>,
  gives_way_to: List<Int>,
  rank: Int,  // It's higher than those of the programs that it gives way to.
}

pub data Timetable { transmitter: Text, rows: List<Row> }

// Each has its transmitter. They follow the order of the later programs, and then of the
// transmitters.
pub data Clashing { clashes: List<(Int, Clash)> }

pub fn book(all: [Transmitter], requests: [Request]) -> List<Timetable> {
  carried = programs_by_transmitter(all.size, requests)
  var timetables = List<Timetable>(), found = List<(Int, Clash)>()
  for at, transmitter in all {
    aired = give_way(requests, carried[at], at, transmitter.changeover)
    clashes.refuse_any(aired, transmitter.changeover) catch own {
      found.append(own.list.map(clash => (at, clash)))
      continue
    }

    timetables.push(Timetable {
      transmitter: transmitter.name,
      rows: rows_of(requests, carried[at], aired),
    })
  }

  if not found.is_empty() {
    fail Clashing { clashes: found.sorted_by(((at, clash)) => (clash.later, at)) }
  }

  timetables
}

fn programs_by_transmitter(count: Size, requests: [Request]) -> List<List<Int>> {
  var carried = List.filled(count, List<Int>())
  for program, request in requests {
    for transmitter in request.via { carried[transmitter].push(program) }
  }

  carried
}

// What's left of each program that the transmitter carries.
fn give_way(
  requests: [Request],
  carried: [Int],
  transmitter: Int,
  changeover: Minutes,
) -> Map<Int, MinuteSet> {
  var aired = Map<Int, MinuteSet>()
  for program in carried.sorted_by(program => requests[program].rank) {
    aired[program] = what_is_left(requests, program, aired, transmitter, changeover)
  }

  aired
}

fn what_is_left(
  requests: [Request],
  program: Int,
  aired: Map<Int, MinuteSet>,
  transmitter: Int,
  changeover: Minutes,
) -> MinuteSet {
  request = requests[program]
  var taken = List<Span>()
  for favored in request.gives_way_to {
    if not requests[favored].via.has(transmitter) { continue }
    minutes = aired.get(favored) else panic("a program comes after those that it gives way to")
    taken.append(minutes.spans.map(span => span.widened(changeover)))
  }

  if taken.is_empty() { request.minutes } else { request.minutes.without(MinuteSet.of(taken)) }
}

fn rows_of(requests: [Request], carried: [Int], aired: Map<Int, MinuteSet>) -> List<Row> {
  var found = List<Row>()
  for program in carried {
    found.append(rows.fold(requests[program].name, pieces.split_at_midnight(aired[program])))
  }

  found
}
