// Compares the whole compiler, on sources with transmitters, with a slow model that asks of every
// minute what's on. The model shares no code with it. Minutes count from Monday, March 1, 2027.
import ./compiler { Schedule }
import ./drawn { date_of, time_at }
import ./helpers { compile_text, texts_of }
import ./model { with_lead_in }
import ./output
import ./printed { PrintedRow, expect_short_list, listing_of, read_table, transmitted_minutes }

const days = 3

// The programs are short and start near midnight, so that they often meet, tie or just miss.
type Start = Int where -12 <= it <= 12
type Length = Int where 1 <= it <= 15
type Changeover = Int where 0 <= it <= 6
type LeadIn = Int where 1 <= it <= 20

// It may only give way to those with a higher priority, so that there's no circle.
data Show {
  start: Start,
  length: Length,
  lead_in: LeadIn?,
  is_off: [Bool; days],
  is_on_first: Bool,
  is_on_both: Bool,
  priority: u8,
  ignores: [Bool; 5],
}

type Shows = List<Show> where 2 <= it.size <= 5

// If it `is_polite`, no program ignores one with a higher priority, and so only a lead-in can
// cause a clash.
data Station { changeovers: [Changeover; 2], shows: Shows, is_polite: Bool }

fn Station.without_lead_ins(self) -> Station {
  Station { ..self, shows: @shows.map(show => Show { ..show, lead_in: none }) }
}

fn Show.uses(self, transmitter: Int) -> Bool { @is_on_both or @is_on_first == (transmitter == 0) }

fn Station.gives_way(self, program: Int, other: Int) -> Bool {
  (show, favored) = (@shows[program], @shows[other])
  (show.priority, program) < (favored.priority, other)
    and (@is_polite or not show.ignores[other])
    and any transmitter in 0..2 { show.uses(transmitter) and favored.uses(transmitter) }
}

fn up_to(count: Int) -> List<Int> { List.filled_by(count, at => at) }

// Program p0 is on line 1, and so on.
fn Station.text(self) -> Text {
  var text = ""
  for at, show in @shows {
    text += "program p{at}: daily at {time_at(show.start)} for {show.length} minutes in Here, via "
    text += [1, 0].filter(each => show.uses(each)).map(each => "t{each}").join(", ")
    favored = up_to(@shows.size).filter(other => @gives_way(at, other)).map(other => "p{other}")
    if not favored.is_empty() { text += ", gives way to {favored.join(", ")}" }
    if show.lead_in is some(length) { text += ", with {length} minutes of lead-in" }
    off = up_to(days).filter(day => show.is_off[day]).map(day => "{date_of(day)}")
    if not off.is_empty() { text += ", except on {off.join(", ")}" }
    text += "\n"
  }

  for at, changeover in @changeovers {
    text += "transmitter t{at}: {changeover} minutes between programs\n"
  }

  text + "season: {date_of(0)} to {date_of(days - 1)}\nzone Here: +00:00"
}

// The minutes in which a program would be on a transmitter if there were no lead-ins.
fn Station.minutes_left(self, program: Int, transmitter: Int) -> List<Int> {
  show = @shows[program]
  if not show.uses(transmitter) { return [] }
  taken = up_to(@shows.size)
    .filter(other => @gives_way(program, other))
    .flat_map(other => @minutes_left(other, transmitter))
  up_to(days)
    .filter(day => not show.is_off[day])
    .flat_map(day => up_to(show.length).map(at => day * 1440 + show.start.floor_mod(1440) + at))
    .filter(minute => taken.all(other => (minute - other).abs() > @changeovers[transmitter]))
}

// The minutes in which a program is really on a transmitter, in order.
fn Station.minutes(self, program: Int, transmitter: Int) -> List<Int> {
  with_lead_in(Set.of(@minutes_left(program, transmitter)), @shows[program].lead_in else 0)
}

fn Station.clashing_minutes(self, program: Int, other: Int, transmitter: Int) -> List<Int> {
  (own, others) = (@minutes(program, transmitter), @minutes(other, transmitter))
  changeover = @changeovers[transmitter]
  (
    own.filter(minute => others.any(earlier => 0 <= minute - earlier <= changeover))
      + others.filter(minute => own.any(earlier => 0 <= minute - earlier <= changeover))
  ).sorted()
}

const advice = "; a lead-in counts as time on the air, and is added after any giving way"

fn Station.error(self, program: Int, transmitter: Int) -> Text? {
  (other, minutes) = try up_to(program)
    .map(other => (other, @clashing_minutes(program, other, transmitter)))
    .filter(((_, minutes)) => not minutes.is_empty())
    .min_by(((other, minutes)) => (minutes[0], other))
  has_lead_in = [program, other].any(each => @shows[each].lead_in is not none)
  "in:{program + 1}: 'p{program}' clashes with 'p{other}' on 't{transmitter}', "
    + "first at {date_of(minutes[0].floor_div(1440))} {time_at(minutes[0])} UTC "
    + "and last on {date_of(minutes[minutes.size - 1].floor_div(1440))}"
    + if has_lead_in { advice } else { "" }
}

fn Station.warnings(self, program: Int) -> List<Text> {
  start = "in:{program + 1}: 'p{program}' has no broadcasts"
  silent = up_to(2).filter(transmitter => @minutes(program, transmitter).is_empty())
  if silent.size == 2 { return ["{start} this season"] }
  silent.filter(each => @shows[program].uses(each)).map(each => "{start} on 't{each}' this season")
}

// The transmitters are declared after the programs.
fn Station.join_warnings(self, transmitter: Int) -> List<Text> {
  minutes = up_to(@shows.size).flat_map(program => @minutes(program, transmitter))
  start = "in:{@shows.size + transmitter + 1}: 't{transmitter}' is on the air"
  var warnings = List<Text>()
  if minutes.min() is some(first) and first < 0 {
    time = "{date_of(first.floor_div(1440))} {time_at(first)}"
    warnings.push("{start} from {time} UTC, so check it against the previous season")
  }

  if minutes.max() is some(last) and last + @changeovers[transmitter] >= days * 1440 {
    time = "{date_of(last.floor_div(1440))} {time_at(last + 1).replace("00:00", "24:00")}"
    warnings.push("{start} until {time} UTC, so check it against the next season")
  }

  warnings
}

fn without_padding(line: Str) -> Text { line.words().list().join(" ") }

fn expect_agreement(station: Station) {
  programs = up_to(station.shows.size)
  errors = programs.flat_map(program => up_to(2).filter_map(each => station.error(program, each)))
  expect errors.is_empty() or not station.is_polite or station != station.without_lead_ins()

  schedule = compile_text(station.text()) catch found {
    expect not errors.is_empty() and texts_of(found.reports) == errors
    return
  }

  expect errors == []
  expect texts_of(schedule.warnings)
    == programs.flat_map(program => station.warnings(program))
      + up_to(2).flat_map(transmitter => station.join_warnings(transmitter))

  var whole: List<Text> = ["first last days start stop transmitter program"]
  for transmitter in 0..2 {
    listing = listing_of(schedule, "t{transmitter}")
    text = output.as_table(listing)
    lines = text.lines()
    whole.append(lines[1..].map(line => without_padding(line).replace(" p", " t{transmitter} p")))

    rows = read_table(listing)
    own_rows = programs.map(program => rows.filter(row => row.name == "p{program}"))
    expect rows == own_rows.flat_map(each => each)
    for program, own in own_rows {
      expect transmitted_minutes(own) == station.minutes(program, transmitter)
      expect_short_list(own, station.minutes(program, transmitter))
    }
  }

  expect output.as_table(schedule.listing).lines().map(without_padding) == whole
}

test "each transmitter gets the model's minutes, or else its clashes are reported" (
  station: Station,
) {
  expect_agreement(station.without_lead_ins())
}

test "with lead-ins, each transmitter gets the model's minutes, or its clashes are reported" (
  station: Station,
) {
  expect_agreement(station)
}

fn printed_rows(schedule: Schedule, program: Int, transmitter: Int) -> List<PrintedRow> {
  read_table(listing_of(schedule, "t{transmitter}")).filter(row => row.name == "p{program}")
}

fn last_minutes(rows: [PrintedRow]) -> List<Int> {
  minutes = transmitted_minutes(rows)
  minutes.filter(minute => not minutes.has(minute + 1))
}

// A lead-in may put a transmitter on the air before the season, which has a warning of its own.
fn other_warnings(schedule: Schedule) -> List<Text> {
  texts_of(schedule.warnings).filter(text => not text.ends_with("previous season"))
}

// This compares the compiler with itself, and so doesn't rest on the model's idea of a lead-in.
test "a lead-in moves no stop, and changes no other warning and no other program's rows" (
  drawn: Station,
  lead_in: LeadIn,
) {
  plain = Station { ..drawn.without_lead_ins(), is_polite: true }
  before = compile_text(plain.text())
  for early in 0..plain.shows.size {
    var station = copy plain
    station.shows[early].lead_in = lead_in
    after = compile_text(station.text()) catch found {
      expect found.reports.all(report => report.message.contains("'p{early}'"))
      expect found.reports.all(report => report.message.ends_with(advice))
      continue
    }

    expect other_warnings(after) == other_warnings(before)
    for transmitter in 0..2 {
      for program in 0..plain.shows.size {
        had = printed_rows(before, program, transmitter)
        has = printed_rows(after, program, transmitter)
        expect program == early or has == had
        expect last_minutes(has) == last_minutes(had)
      }
    }
  }
}
