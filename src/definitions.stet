// Reads the statements that programs refer to: the season, the zones, the lists of dates and the
// transmitters.
import ./calendar { DateRange, Day, Minutes, midnight }
import ./clocks { Zone }
import ./names { appearance }
import ./phrases { Dates }
import ./reports { Place }
import ./statements { Statement }
import ./values

pub data DefinedZone { place: Place, zone: Frozen<Zone> }

// Its `changeover` is how long it has to be off the air between two different programs.
pub data Transmitter { place: Place, name: Text, changeover: Minutes }

// The maps go by the appearance of a name, and are private so that none is looked up by its bytes.
pub type Definitions {
  pub readonly season: DateRange? = none,
  zones: Map<Text, DefinedZone> = Map(),
  date_lists: Map<Text, Frozen<Dates>> = Map(),
  pub readonly transmitters: List<Transmitter> = [],
  transmitter_indexes: Map<Text, Int> = Map(),
}

pub fn Definitions.new() -> Definitions { Definitions {} }

pub fn Definitions.zone(self, name: Str) -> Frozen<Zone>? { @zones.get(appearance(name))?.zone }

// They're in the order of the source.
pub fn Definitions.all_zones(self) -> List<DefinedZone> { @zones.values() }

pub fn Definitions.dates(self, name: Str) -> Frozen<Dates>? { @date_lists.get(appearance(name)) }

// Its index in `transmitters`, which are in the order of the source.
pub fn Definitions.transmitter(self, name: Str) -> Int? {
  @transmitter_indexes.get(appearance(name))
}

pub fn Definitions.add(edit self, edit statement: Statement) {
  match statement.need_kind() {
    :season => @add_season(edit statement)
    :zone => @add_zone(edit statement)
    :dates => @add_dates(edit statement)
    :transmitter => @add_transmitter(edit statement)
    :program => panic("programs are read after all the definitions")
  }
}

// season: 2027-03-28 to 2027-10-30
fn Definitions.add_season(edit self, edit statement: Statement) {
  if @season is not none { fail statement.refusal("there's already a season") }
  statement.need(":")
  first = values.date(edit statement)
  @season = values.range_from(edit statement, first)
  statement.need_end()
}

// zone Berlin: +01:00
//   +02:00 from 2027-03-28 01:00 UTC
//   known from 2027-01-01 to 2027-10-30
fn Definitions.add_zone(edit self, edit statement: Statement) {
  name = statement.name("a name for the zone")
  if @zone(name) is not none {
    fail statement.refusal("there's already a zone named '{name}'")
  }

  statement.need(":")

  var zone = Zone(name, values.offset(edit statement))
  var change_dates = List<Day>(), stated: DateRange? = none
  while not statement.is_at_end() {
    _ = values.eat_separator(edit statement)
    if stated is not none { fail statement.expected("nothing more after 'known from'") }
    if statement.eat("known") {
      stated = read_known_dates(edit statement)
    } else {
      change_dates.push(add_change(edit zone, edit statement))
    }
  }

  zone.known = stated else years_of(change_dates)
  @zones[appearance(name)] = DefinedZone { place: statement.place(), zone: Frozen.of(zone) }
}

fn read_known_dates(edit statement: Statement) -> DateRange {
  statement.need("from")
  first = values.date(edit statement)
  if not statement.is_next("to") { fail statement.expected("'to'") }
  values.range_from(edit statement, first)
}

// What a zone is known for if it doesn't say.
fn years_of(change_dates: [Day]) -> DateRange {
  (some(first), some(last)) =
    (change_dates.first(), change_dates.last()) else return calendar.all_dates
  DateRange { first, last }.whole_years()
}

// Returns the change's date as it's written, which for 24:00 is the day that ends then.
fn add_change(edit zone: Zone, edit statement: Statement) -> Day {
  offset = values.offset(edit statement)
  statement.need("from")
  day = values.date(edit statement)
  at = midnight(day) + values.universal_time(edit statement)

  zone.add_change(at, offset) catch fault {
    fail statement.refusal(match fault {
      :out_of_order => "this change isn't later than the one before it"
      :too_close => "this change is so soon after the one before it that their local times overlap"
    })
  }

  day
}

// dates holidays: 2027-05-01, 2027-12-24 to 2027-12-26
fn Definitions.add_dates(edit self, edit statement: Statement) {
  name = statement.name("a name for the dates")
  if @dates(name) is not none {
    fail statement.refusal("there are already dates named '{name}'")
  }

  statement.need(":")

  var ranges = List<DateRange>()
  while not statement.is_at_end() {
    first = values.date(edit statement)
    ranges.push(values.range_from(edit statement, first))
    _ = values.eat_separator(edit statement)
  }

  @date_lists[appearance(name)] = Frozen.of(Dates.of(ranges))
}

// transmitter Nauen: 5 minutes between programs
fn Definitions.add_transmitter(edit self, edit statement: Statement) {
  name = statement.name("a name for the transmitter")
  if @transmitter(name) is not none {
    fail statement.refusal("there's already a transmitter named '{name}'")
  }

  var transmitter = Transmitter { place: statement.place(), name, changeover: 0 }
  if not statement.is_at_end() {
    statement.need(":")
    transmitter.changeover = values.amount_of_time(edit statement)
    statement.need("between programs")
    statement.need_end()
  }

  @transmitter_indexes[appearance(name)] = @transmitters.size
  @transmitters.push(transmitter)
}
