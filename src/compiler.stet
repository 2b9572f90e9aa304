// From the text of the source files to the rows.
part precedence, proofs/compiler

import graph
import ./calendar { DateRange, Day, date_text, day_of, minute_text }
import ./clashes { Clash }
import ./definitions { DefinedZone, Definitions }
import ./joins
import ./listings { Listing }
import ./names { appearance }
import ./phrases { Phrase, TroubledDays }
import ./programs
import ./rows { Row, are_fewest, rows_airing }
import ./slots { Edge, Trouble }
import ./spans { is_in }
import ./statements { Place, Report, Statement }
import ./transmitters { Request, Timetable, Transmitter }

pub data SourceFile { name: Text, text: Text }

pub data Schedule { listing: Listing, warnings: List<Report> }

pub data Errors { reports: List<Report> }

data Program { place: Place, phrase: Phrase }

type Source {
  season: DateRange,
  zones: List<DefinedZone>,
  transmitters: List<Transmitter>,
  programs: List<Program>,
  precedence: Precedence,
}
  claim have_own_names(@programs)

spec fn have_own_names(all: [Program]) -> Bool {
  every later in 0..all.size {
    every earlier in 0..later { all[earlier].phrase.name != all[later].phrase.name }
  }
}

// Each minute of each program, with its lead-in, is in exactly one row that has its name. No other
// minute is in a row with that name, and no row has any other name.
spec fn are_rows_of(rows: [Row], all: [Program], season: DateRange) -> Bool {
  (every program in all {
    every minute: Int {
      rows_airing(rows, program.phrase.name, minute)
        == if program.phrase.airs(season, minute) { 1 } else { 0 }
    }
  })
    and every row in rows {
      any program in all { row.program == program.phrase.name }
    }
}

spec fn has_fewest_each(rows: [Row], all: [Program]) -> Bool {
  every program in all {
    are_fewest(rows.filter(row => row.program == program.phrase.name))
  }
}

// Each request is for just what its program's phrase describes.
spec fn Source.makes(self, requests: [Request]) -> Bool {
  requests.size == @programs.size and every at, request in requests { @is_request_of(at, request) }
}

spec fn Source.is_request_of(self, at: Int, request: Request) -> Bool {
  some(program) = @programs.get(at) else return false
  some(favored) = @precedence.gives_way_to.get(at) else return false
  request.name == program.phrase.name
    and request.lead_in == program.phrase.lead_in
    and request.via == program.phrase.via
    and (every other: Int { request.gives_way_to.has(other) == favored.has(other) })
    and every minute: Int {
      is_in(request.minutes.spans, minute) == program.phrase.describes(@season, minute)
    }
}

spec fn Source.is_booked_in(self, timetables: [Timetable]) -> Bool {
  timetables.size == @transmitters.size and any requests: List<Request> {
    @makes(requests)
      and every at, timetable in timetables { timetable.is_right(@transmitters, at, requests) }
  }
}

spec fn Source.is_safe_in(self, timetables: [Timetable]) -> Bool {
  timetables.size == @transmitters.size and every at, timetable in timetables {
    transmitters.are_safe(timetable.rows, @transmitters[at].changeover)
  }
}

spec fn Source.has_overruns_covered(self, timetables: [Timetable], warnings: [Report]) -> Bool {
  timetables.size == @transmitters.size and every at, timetable in timetables {
    joins.cover_overruns(warnings, @transmitters[at], timetable.rows, @season)
  }
}

spec fn Source.has_clash(self) -> Bool {
  any requests: List<Request> {
    @makes(requests) and transmitters.has_clash(@transmitters, requests)
  }
}

spec fn Source.has_trouble(self) -> Bool {
  any program in @programs { program.phrase.has_trouble_in(@season) }
}

spec fn Source.has_stale_zone(self) -> Bool {
  any program in @programs { not program.phrase.slot.zone.is_known_for(@season) }
}

// The files count as one source, whose statements may come in any order. Each stage reports all of
// its errors, and the next doesn't run after any, since it would only report their consequences.
pub fn compile(files: [SourceFile]) -> Schedule {
  require not files.is_empty()

  claim if succeeds {
    read_source(files) returns source
      and (result.listing is :plain(_)) == source.transmitters.is_empty()
  }

  claim if succeeds and read_source(files) returns source and result.listing is :plain(rows) {
    are_rows_of(rows, source.programs, source.season) and has_fewest_each(rows, source.programs)
  }

  claim if succeeds
      and read_source(files) returns source
      and result.listing is :by_transmitter(timetables) {
    source.is_booked_in(timetables) and source.is_safe_in(timetables)
  }

  claim if read_source(files) returns source {
    if source.has_stale_zone() or source.has_trouble() {
      fails
    } else {
      succeeds or source.has_clash()
    }
  }

  // There are no rows for a season with a day on which a program's clocks aren't known.
  claim if succeeds and read_source(files) returns source {
    every program in source.programs {
      every day in source.season.first..=source.season.last {
        program.phrase.slot.zone.known.first <= day <= program.phrase.slot.zone.known.last
      }
    }
  }

  // One untreated time, on a day when its program is due, means no rows for any program.
  claim if succeeds and read_source(files) returns source {
    every program in source.programs {
      every day in source.season.first..=source.season.last {
        not (program.phrase.asks_for(day) and program.phrase.slot.is_untreated_on(day))
      }
    }
  }

  // No program is off the air all season without a word.
  claim if succeeds and read_source(files) returns source {
    every program in source.programs {
      result.listing.has_row(program.phrase.name) or result.warnings.has(program.no_broadcasts())
    }
  }

  // No transmitter reaches into another season without a word.
  claim if succeeds
      and read_source(files) returns source
      and result.listing is :by_transmitter(timetables) {
    source.has_overruns_covered(timetables, result.warnings)
  }

  source = read_source(files)
  refuse_stale_zones(source)
  listing: Listing = if source.transmitters.is_empty() {
    :plain(lower_programs(source.programs, source.season))
  } else {
    :by_transmitter(book_programs(source))
  }

  warnings = warnings_for(source, listing) + join_warnings(source, listing)
  Schedule { listing, warnings }
}

// If two seasons in a row give a transmitter the same changeover, and neither warns about the
// other, their rows together never clash on it. Each source has it at an index of its own.
pub proof fn seasons_join_safely(
  earlier: [SourceFile],
  later: [SourceFile],
  one: Size,
  other: Size,
) {
  require not earlier.is_empty(), not later.is_empty()

  claim if read_source(earlier) returns before
      and read_source(later) returns after
      and after.season.first == before.season.last + 1
      and before.transmitters.get(one) is some(ending)
      and after.transmitters.get(other) is some(starting)
      and ending.changeover == starting.changeover
      and compile(earlier) returns first
      and compile(later) returns second
      and not joins.warns_of_next(first.warnings, ending)
      and not joins.warns_of_previous(second.warnings, starting) {
    first.listing is :by_transmitter(old_tables)
      and second.listing is :by_transmitter(new_tables)
      and transmitters.are_safe(old_tables[one].rows + new_tables[other].rows, ending.changeover)
  }
}

spec fn are_read_from(found: [Program], written: [Statement]) -> Bool {
  found.size == written.size and every at, program in found { program.place == written[at].place() }
}

fn read_source(files: [SourceFile]) -> Source {
  // Each program statement becomes one program, in the order of the source.
  claim if succeeds {
    split_files(files) returns written
      and are_read_from(result.programs, written.filter(statement => statement.is_next("program")))
  }

  all = split_files(files)
  definitions = read_definitions(all.filter(statement => not statement.is_next("program")))
  season = definitions.season else fail Errors { reports: [missing_season(files[0])] }
  found = read_programs(all.filter(statement => statement.is_next("program")), definitions)
  precedence = read_precedence(found)
  Source {
    season,
    zones: definitions.all_zones(),
    transmitters: definitions.transmitters,
    programs: found,
    precedence,
  }
}

fn fail_if_any(take reports: List<Report>) {
  if not reports.is_empty() { fail Errors { reports } }
}

spec fn statements_of(file: SourceFile) -> [Statement] {
  if statements.split(file.name, file.text) returns all { all } else { [] }
}

fn split_files(files: [SourceFile]) -> List<Statement> {
  claim if succeeds {
    every file in files { statements.split(file.name, file.text) returns _ }
  }

  claim if succeeds { result == files.flat_map(file => statements_of(file)) }

  var all = List<Statement>(), errors = List<Report>()
  for file in files {
    all.append(statements.split(file.name, file.text)) catch report { errors.push(report) }
  }

  fail_if_any(errors)
  all
}

fn read_definitions(take all: List<Statement>) -> Definitions {
  var definitions = Definitions(), errors = List<Report>()
  for edit statement in all {
    definitions.add(edit statement) catch report { errors.push(report) }
  }

  fail_if_any(errors)
  definitions
}

fn missing_season(file: SourceFile) -> Report {
  Report {
    place: Place { file: file.name, line: 1 },
    message: "there's no season; add a line such as 'season: 2027-03-28 to 2027-10-30'",
  }
}

fn read_programs(take all: List<Statement>, definitions: Definitions) -> List<Program> {
  claim if succeeds { have_own_names(result) and are_read_from(result, old all) }

  var found = List<Program>(), names = Map<Text, Text>(), errors = List<Report>()
  for at, edit statement in all {
    invariant if errors.is_empty() { are_read_from(found, (old all)[..at]) }
    invariant every program in found { names.has(appearance(program.phrase.name)) }

    found.push(read_program(edit statement, edit names, definitions)) catch report {
      errors.push(report)
    }
  }

  fail_if_any(errors)
  found
}

// A row only has a name to say which phrase it came from, so no two names may look the same.
// `names` has the earlier ones, by their appearance.
fn read_program(
  edit statement: Statement,
  edit names: Map<Text, Text>,
  definitions: Definitions,
) -> Program {
  claim if succeeds { result.place == (old statement).place() }
  claim every key: Text {
    if (old names).has(key) { names.has(key) }
  }

  claim if succeeds {
    names.has(appearance(result.phrase.name))
      and not (old names).has(appearance(result.phrase.name))
  }

  statement.need("program")
  name = statement.name("a name for the program")
  looks = appearance(name)
  if names.get(looks) is some(earlier) {
    likeness = if earlier == name { "" } else { ", which looks the same in a row" }
    fail statement.refusal("there's already a program named '{earlier}'{likeness}")
  }

  names[looks] = name
  statement.need(":")
  Program {
    place: statement.place(),
    phrase: programs.read_phrase(edit statement, name, definitions),
  }
}

// Only the zones that programs name are held to the season.
fn refuse_stale_zones(source: Source) {
  claim fails
    == any program in source.programs { not program.phrase.slot.zone.is_known_for(source.season) }

  var stale = Set<Text>()
  for program in source.programs {
    zone = program.phrase.slot.zone
    if not zone.is_known_for(source.season) { stale.add(zone.name) }
  }

  if stale.is_empty() { return }
  fail Errors {
    reports: source.zones.filter(defined => stale.has(defined.zone.name)).map(stale_zone),
  }
}

fn stale_zone(defined: DefinedZone) -> Report {
  known = "{date_text(defined.zone.known.first)} to {date_text(defined.zone.known.last)}"
  Report {
    place: defined.place,
    message: "zone '{defined.zone.name}' is only known from {known}, which doesn't cover the season; "
      + "list more changes, or write 'known from DATE to DATE' after them",
  }
}

fn lower_programs(all: [Program], season: DateRange) -> List<Row> {
  proved require have_own_names(all)
  claim if succeeds {
    are_rows_of(result, all, season) and has_fewest_each(result, all)
  }

  claim fails == any program in all { program.phrase.has_trouble_in(season) }

  var rows = List<Row>(), errors = List<Report>()
  for at, program in all {
    invariant (errors.size > 0) == any done in all[..at] { done.phrase.has_trouble_in(season) }
    invariant if errors.is_empty() { are_rows_of(rows, all[..at], season) }
    invariant if errors.is_empty() { has_fewest_each(rows, all[..at]) }

    own_rows = program.phrase.lower(season) catch troubled {
      errors.append(program.reports_of(troubled))
      continue
    }

    proof if errors.is_empty() { one_more_program(rows, own_rows, all, at, season) }

    rows.append(own_rows)
  }

  fail_if_any(errors)
  rows
}

fn book_programs(source: Source) -> List<Timetable> {
  claim if succeeds { source.is_booked_in(result) and source.is_safe_in(result) }
  claim if source.has_trouble() { fails } else { succeeds or source.has_clash() }

  requests = requests_of(source)
  transmitters.book(source.transmitters, requests) catch found {
    fail Errors { reports: found.clashes.map(((at, clash)) => clash_report(source, at, clash)) }
  }
}

fn clash_report(source: Source, transmitter: Int, clash: Clash) -> Report {
  (later, earlier) = (source.programs[clash.later], source.programs[clash.earlier])
  advice = if later.phrase.lead_in > 0 or earlier.phrase.lead_in > 0 {
    "; a lead-in counts as time on the air, and is added after any giving way"
  } else {
    ""
  }

  Report {
    place: later.place,
    message: "'{later.phrase.name}' clashes with '{earlier.phrase.name}' "
      + "on '{source.transmitters[transmitter].name}', "
      + "first at {minute_text(clash.first)} UTC and last on {date_text(day_of(clash.last))}"
      + advice,
  }
}

fn requests_of(source: Source) -> List<Request> {
  claim if succeeds { source.makes(result) }
  claim fails == source.has_trouble()

  var requests = List<Request>(), errors = List<Report>()
  for at, program in source.programs {
    invariant (errors.size > 0)
      == any done in source.programs[..at] { done.phrase.has_trouble_in(source.season) }
    invariant if errors.is_empty() {
      requests.size == at
        and every done, request in requests { source.is_request_of(done, request) }
    }

    minutes = program.phrase.minutes(source.season) catch troubled {
      errors.append(program.reports_of(troubled))
      continue
    }

    requests.push(Request {
      name: program.phrase.name,
      minutes,
      lead_in: program.phrase.lead_in,
      via: program.phrase.via,
      gives_way_to: Set.of(source.precedence.gives_way_to[at]),
      rank: source.precedence.ranks[at],
    })
  }

  fail_if_any(errors)
  requests
}

fn Program.reports_of(self, troubled: TroubledDays) -> List<Report> {
  troubled.days.map(((day, trouble)) => @report_on(day, explanation(trouble)))
}

fn warnings_for(source: Source, listing: Listing) -> List<Report> {
  claim every program in source.programs {
    listing.has_row(program.phrase.name) or result.has(program.no_broadcasts())
  }

  on_air = listing.programs()
  on_each = listing.programs_by_transmitter()
  source.programs.flat_map(program => {
    if not on_air.has(program.phrase.name) { return [program.no_broadcasts()] }
    lost = program.phrase.via.filter(at => not on_each[at].has(program.phrase.name)).keys().sorted()
    program.length_warnings(source.season)
      + lost.map(at => program.no_broadcasts_on(source.transmitters[at]))
  })
}

fn join_warnings(source: Source, listing: Listing) -> List<Report> {
  claim if listing is :by_transmitter(timetables) and timetables.size == source.transmitters.size {
    source.has_overruns_covered(timetables, result)
  }

  :by_transmitter(timetables) = listing else return []
  var warnings = List<Report>()
  for at, timetable in timetables {
    invariant every done in 0..at {
      done < source.transmitters.size
        and joins.cover_overruns(
          warnings,
          source.transmitters[done],
          timetables[done].rows,
          source.season,
        )
    }

    warnings.append(joins.warnings_for(source.transmitters[at], timetable.rows, source.season))
  }

  warnings
}

fn Program.no_broadcasts(self) -> Report {
  Report { place: @place, message: "'{@phrase.name}' has no broadcasts this season" }
}

fn Program.no_broadcasts_on(self, transmitter: Transmitter) -> Report {
  Report {
    place: @place,
    message: "'{@phrase.name}' has no broadcasts on '{transmitter.name}' this season",
  }
}

fn Program.length_warnings(self, season: DateRange) -> List<Report> {
  var warnings = List<Report>()
  for day in season.first..=season.last {
    if not @phrase.is_due_on(day) { continue }
    gains = @phrase.slot.minutes_gained_on(day) catch _ {
      panic("a program that has rows has no troubled day")
    }

    for gained in gains {
      amount = gained.abs().with_noun("minute", "minutes")
      direction = if gained > 0 { "longer" } else { "shorter" }
      warnings.push(@report_on(day, "is {amount} {direction}, because the clocks change during it"))
    }
  }

  warnings
}

fn Program.report_on(self, day: Day, what: Str) -> Report {
  Report { place: @place, message: "'{@phrase.name}' of {date_text(day)} {what}" }
}

fn explanation(trouble: Trouble) -> Text {
  match trouble {
    :untreated(edge, kind) =>
      "{edge_wording(edge)} at a local time that's {kind.name} by a clock change; "
        + "add 'if {kind.name}' with {programs.treatment_choices(kind)}"
    :no_time_left => "has no time left on the air, by the clock that its phrase says to use"
    :outside_calendar => "falls outside the years 0000 to 9999"
  }
}

table edge_wording(edge: Edge) -> Str {
  :start => "starts"
  :stop  => "has its last minute"
}
