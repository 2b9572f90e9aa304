// All the rows of a table.
import ./names { appearance }
import ./rows { Row }
import ./transmitters { Timetable }

// Plain rows don't say which transmitter carries them.
pub type Listing = plain(List<Row>) | by_transmitter(List<Timetable>)

// The rows of the transmitter whose name looks like this one, if there is one.
pub fn Listing.only(self, transmitter: Str) -> Listing? {
  claim (result is none) == match self {
    :plain(_) => true
    :by_transmitter(timetables) => every timetable in timetables {
      appearance(timetable.transmitter) != appearance(transmitter)
    }
  }

  claim if result is some(chosen) {
    chosen is :plain(rows) and self is :by_transmitter(timetables) and any timetable in timetables {
      appearance(timetable.transmitter) == appearance(transmitter) and timetable.rows == rows
    }
  }

  :by_transmitter(timetables) = self else return none
  looks = appearance(transmitter)
  found = try timetables.first_where(timetable => appearance(timetable.transmitter) == looks)
  Listing.plain(found.rows)
}

pub spec fn Listing.has_row(self, name: Str) -> Bool {
  match self {
    :plain(rows) => any row in rows { row.program == name }
    :by_transmitter(timetables) => any timetable in timetables {
      any row in timetable.rows { row.program == name }
    }
  }
}

pub fn Listing.programs(self) -> Set<Text> {
  claim every name: Text { result.has(name) == @has_row(name) }

  match self {
    :plain(rows) => programs_in(rows)
    :by_transmitter(timetables) => {
      var names = Set<Text>()
      for at, timetable in timetables {
        invariant every name: Text {
          names.has(name) == any done in timetables[..at] {
            any row in done.rows { row.program == name }
          }
        }

        names.add_all(programs_in(timetable.rows))
      }

      names
    }
  }
}

// The programs that have rows on each transmitter.
pub fn Listing.programs_on_each(self) -> List<Set<Text>> {
  :by_transmitter(timetables) = self else return []
  timetables.map(timetable => programs_in(timetable.rows))
}

fn programs_in(rows: [Row]) -> Set<Text> {
  claim every name: Text {
    result.has(name) == any row in rows { row.program == name }
  }

  var names = Set<Text>()
  for row in rows { names.add(row.program) }
  names
}
