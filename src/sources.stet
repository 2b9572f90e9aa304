// Reads the source files into a season, zones, transmitters and programs.
part precedence

import graph
import ./calendar { DateRange, Day, date_text }
import ./definitions { DefinedZone, Definitions, Transmitter }
import ./names { appearance }
import ./phrases { Phrase }
import ./programs
import ./reports { Errors, Place, Report, fail_if_any }
import ./statements { Kind, Statement }

pub data SourceFile { name: Text, text: Text }

pub data Program { place: Place, phrase: Phrase }

// A report about its broadcast of one day.
pub fn Program.report_on(self, day: Day, what: Str) -> Report {
  Report { place: @place, message: "'{@phrase.name}' of {date_text(day)} {what}" }
}

// Its lists are in the order of the source.
pub type Source {
  pub readonly season: DateRange,
  pub readonly zones: List<DefinedZone>,
  pub readonly transmitters: List<Transmitter>,
  pub readonly programs: List<Program>,
  pub readonly precedence: Precedence,
}
  claim have_own_names(@programs)

pub spec fn have_own_names(all: [Program]) -> Bool {
  every later in 0..all.size {
    every earlier in 0..later { all[earlier].phrase.name != all[later].phrase.name }
  }
}

spec fn are_read_from(found: [Program], written: [Statement]) -> Bool {
  found.size == written.size and every at, program in found { program.place == written[at].place() }
}

pub spec fn Source.gives_way(self, program: Int, other: Int) -> Bool {
  @precedence.gives_way_to.get(program) is some(favored) and favored.has(other)
}

pub spec fn Source.carries(self, transmitter: Int, program: Int) -> Bool {
  0 <= program < @programs.size and @programs[program].phrase.via.has(transmitter)
}

// The files count as one source, whose statements may come in any order. So it's read in stages:
// the words, the definitions, the programs, and then whom those give way to.
pub fn read(files: [SourceFile]) -> Source {
  // Each program statement becomes one program, in the order of the source.
  claim if succeeds {
    split_files(files) returns written
      and are_read_from(result.programs, written.filter(statement => statement.is_next("program")))
  }

  all = split_files(files)
  definitions = read_definitions(all.filter(statement => not statement.is_a(:program)))
  season = definitions.season else fail Errors { reports: [missing_season(files[0])] }
  found = read_programs(all.filter(statement => statement.is_a(:program)), definitions)
  precedence = read_precedence(found)
  Source {
    season,
    zones: definitions.all_zones(),
    transmitters: definitions.transmitters,
    programs: found,
    precedence,
  }
}

spec fn statements_of(file: SourceFile) -> [Statement] {
  if statements.split(file.name, file.text) returns all { all } else { [] }
}

fn split_files(files: [SourceFile]) -> List<Statement> {
  claim if succeeds {
    every file in files { statements.split(file.name, file.text) returns _ }
  }

  claim if succeeds { result == files.flat_map(file => statements_of(file)) }

  var all = List<Statement>(), errors = List<Report>()
  for file in files {
    all.append(statements.split(file.name, file.text)) catch report { errors.push(report) }
  }

  fail_if_any(errors)
  all
}

fn read_definitions(take all: List<Statement>) -> Definitions {
  var definitions = Definitions(), errors = List<Report>()
  for edit statement in all {
    definitions.add(edit statement) catch report { errors.push(report) }
  }

  fail_if_any(errors)
  definitions
}

fn missing_season(file: SourceFile) -> Report {
  Report {
    place: Place { file: file.name, line: 1 },
    message: "there's no season; add a line such as 'season: 2027-03-28 to 2027-10-30'",
  }
}

fn read_programs(take all: List<Statement>, definitions: Definitions) -> List<Program> {
  claim if succeeds { have_own_names(result) and are_read_from(result, old all) }

  var found = List<Program>(), names = Map<Text, Text>(), errors = List<Report>()
  for at, edit statement in all {
    invariant if errors.is_empty() { are_read_from(found, (old all)[..at]) }
    invariant every program in found { names.has(appearance(program.phrase.name)) }

    found.push(read_program(edit statement, edit names, definitions)) catch report {
      errors.push(report)
    }
  }

  fail_if_any(errors)
  found
}

// A row only has a name to say which phrase it came from, so no two names may look the same.
// `names` has the earlier ones, by their appearance.
fn read_program(
  edit statement: Statement,
  edit names: Map<Text, Text>,
  definitions: Definitions,
) -> Program {
  claim if succeeds { result.place == (old statement).place() }
  claim every key: Text {
    if (old names).has(key) { names.has(key) }
  }

  claim if succeeds {
    names.has(appearance(result.phrase.name))
      and not (old names).has(appearance(result.phrase.name))
  }

  statement.need(Kind.program.name)
  name = statement.name("a name for the program")
  looks = appearance(name)
  if names.get(looks) is some(earlier) {
    likeness = if earlier == name { "" } else { ", which looks the same in a row" }
    fail statement.refusal("there's already a program named '{earlier}'{likeness}")
  }

  names[looks] = name
  statement.need(":")
  Program {
    place: statement.place(),
    phrase: programs.read_phrase(edit statement, name, definitions),
  }
}
