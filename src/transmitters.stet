// Puts programs on the transmitters that carry them.
import ./calendar { Minutes }
import ./clashes { Clash }
import ./pieces
import ./rows { Row }
import ./spans { MinuteSet }

// Its `changeover` is how long it has to be off the air between two different programs.
pub data Transmitter { name: Text, changeover: Minutes }

// What a program asks for. Programs and transmitters go by their indexes in the source's order.
pub data Request { name: Text, minutes: MinuteSet, via: Set<Int> }

pub data Timetable { transmitter: Text, rows: List<Row> }

// Each has its transmitter. They follow the order of the later programs, and then of the
// transmitters.
pub data Clashing { clashes: List<(Int, Clash)> }

pub fn book(all: [Transmitter], requests: [Request]) -> List<Timetable> {
  carried = programs_by_transmitter(all.size, requests)
  var timetables = List<Timetable>(), found = List<(Int, Clash)>()
  for at, transmitter in all {
    aired = Map.of(carried[at], program => (program, requests[program].minutes))
    clashes.refuse_any(aired, transmitter.changeover) catch own {
      found.append(own.list.map(clash => (at, clash)))
      continue
    }

    timetables.push(Timetable {
      transmitter: transmitter.name,
      rows: rows_of(requests, carried[at], aired),
    })
  }

  if not found.is_empty() {
    fail Clashing { clashes: found.sorted_by(((at, clash)) => (clash.later, at)) }
  }

  timetables
}

fn programs_by_transmitter(count: Size, requests: [Request]) -> List<List<Int>> {
  var carried = List.filled(count, List<Int>())
  for program, request in requests {
    for transmitter in request.via { carried[transmitter].push(program) }
  }

  carried
}

fn rows_of(requests: [Request], carried: [Int], aired: Map<Int, MinuteSet>) -> List<Row> {
  var found = List<Row>()
  for program in carried {
    found.append(rows.fold(requests[program].name, pieces.split_at_midnight(aired[program])))
  }

  found
}
