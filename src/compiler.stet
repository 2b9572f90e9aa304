// From the text of the source files to the rows.
import ./calendar { Day, date_text }
import ./definitions { Definitions }
import ./names { appearance }
import ./phrases { DateRange, Phrase }
import ./programs
import ./rows { Row }
import ./slots { Edge, Trouble }
import ./statements { Place, Report, Statement }

pub data SourceFile { name: Text, text: Text }

pub data Schedule { rows: List<Row>, warnings: List<Report> }

pub data Errors { reports: List<Report> }

data Program { place: Place, phrase: Phrase }

// The files count as one source, whose statements may come in any order. Each stage reports all of
// its errors, and the next doesn't run after any, since it would only report their consequences.
pub fn compile(files: [SourceFile]) -> Schedule {
  require not files.is_empty()

  all = split_files(files)
  definitions = read_definitions(all.filter(statement => not statement.is_next("program")))
  season = definitions.season else fail Errors { reports: [missing_season(files[0])] }
  programs_read = read_programs(all.filter(statement => statement.is_next("program")), definitions)
  Schedule {
    rows: lower_programs(programs_read, season),
    warnings: programs_read.flat_map(program => program.warnings(season)),
  }
}

fn fail_if_any(take reports: List<Report>) {
  if not reports.is_empty() { fail Errors { reports } }
}

fn split_files(files: [SourceFile]) -> List<Statement> {
  var all = List<Statement>(), errors = List<Report>()
  for file in files {
    all.append(statements.split(file.name, file.text)) catch report { errors.push(report) }
  }

  fail_if_any(errors)
  all
}

fn read_definitions(take all: List<Statement>) -> Definitions {
  var definitions = Definitions(), errors = List<Report>()
  for edit statement in all {
    definitions.add(edit statement) catch report { errors.push(report) }
  }

  fail_if_any(errors)
  definitions
}

fn missing_season(file: SourceFile) -> Report {
  Report {
    place: Place { file: file.name, line: 1 },
    message: "there's no season; add a line such as 'season: 2027-03-28 to 2027-10-30'",
  }
}

fn read_programs(take all: List<Statement>, definitions: Definitions) -> List<Program> {
  var found = List<Program>(), names = Map<Text, Text>(), errors = List<Report>()
  for edit statement in all {
    found.push(read_program(edit statement, edit names, definitions)) catch report {
      errors.push(report)
    }
  }

  fail_if_any(errors)
  found
}

// A row only has a name to say which phrase it came from, so no two names may look the same.
// `names` has the earlier ones, by their appearance.
fn read_program(
  edit statement: Statement,
  edit names: Map<Text, Text>,
  definitions: Definitions,
) -> Program {
  statement.need("program")
  name = statement.name("a name for the program")
  looks = appearance(name)
  if names.get(looks) is some(earlier) {
    likeness = if earlier == name { "" } else { ", which looks the same in a row" }
    fail statement.refusal("there's already a program named '{earlier}'{likeness}")
  }

  names[looks] = name
  statement.need(":")
  Program {
    place: statement.place(),
    phrase: programs.read_phrase(edit statement, name, definitions),
  }
}

fn lower_programs(all: [Program], season: DateRange) -> List<Row> {
  var rows = List<Row>(), errors = List<Report>()
  for program in all {
    rows.append(program.phrase.lower(season)) catch troubled {
      for (day, trouble) in troubled.days {
        errors.push(program.report_on(day, explanation(trouble)))
      }
    }
  }

  fail_if_any(errors)
  rows
}

fn Program.warnings(self, season: DateRange) -> List<Report> {
  var warnings = List<Report>()
  for day in season.first..=season.last {
    if not @phrase.is_due_on(day) { continue }
    gained = @phrase.slot.minutes_gained_on(day)
    if gained == 0 { continue }

    amount = gained.abs().with_noun("minute", "minutes")
    direction = if gained > 0 { "longer" } else { "shorter" }
    warnings.push(@report_on(day, "is {amount} {direction}, because the clocks change during it"))
  }

  warnings
}

fn Program.report_on(self, day: Day, what: Str) -> Report {
  Report { place: @place, message: "'{@phrase.name}' of {date_text(day)} {what}" }
}

fn explanation(trouble: Trouble) -> Text {
  match trouble {
    :untreated(edge, kind) =>
      "{edge_wording(edge)} at a local time that's {kind.name} by a clock change; "
        + "add 'if {kind.name}' with {programs.treatment_choices(kind)}"
    :no_time_left => "has no time left on the air, by the clock that its phrase says to use"
    :outside_calendar => "falls outside the years 0000 to 9999"
  }
}

table edge_wording(edge: Edge) -> Str {
  :start => "starts"
  :stop  => "has its last minute"
}
