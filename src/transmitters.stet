// Puts programs on the transmitters that carry them.
import ./calendar { Minutes }
import ./pieces
import ./rows { Row }
import ./spans { MinuteSet }

// Its `changeover` is how long it has to be off the air between two different programs.
pub data Transmitter { name: Text, changeover: Minutes }

// What a program asks for. Programs and transmitters go by their indexes in the source's order.
pub data Request { name: Text, minutes: MinuteSet, via: Set<Int> }

pub data Timetable { transmitter: Text, rows: List<Row> }

pub fn book(all: [Transmitter], requests: [Request]) -> List<Timetable> {
  carried = programs_by_transmitter(all.size, requests)
  var timetables = List<Timetable>()
  for at, transmitter in all {
    timetables.push(Timetable {
      transmitter: transmitter.name,
      rows: rows_of(requests, carried[at]),
    })
  }

  timetables
}

fn programs_by_transmitter(count: Size, requests: [Request]) -> List<List<Int>> {
  var carried = List.filled(count, List<Int>())
  for program, request in requests {
    for transmitter in request.via { carried[transmitter].push(program) }
  }

  carried
}

fn rows_of(requests: [Request], carried: [Int]) -> List<Row> {
  var found = List<Row>()
  for program in carried {
    found.append(
      rows.fold(requests[program].name, pieces.split_at_midnight(requests[program].minutes))
    )
  }

  found
}
