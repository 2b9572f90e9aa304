// Whatever a name is for, the compiler goes by how it looks.
import ./compiler { Schedule }
import ./helpers { compile_text }

table Gap   | text: Str {
  one       | " "
  two       | "  "
  no_break  | "\u{a0}"
  invisible | " \u{200b}"
}

// Only the `word` makes a difference that a scheduler can see.
data Spelling { word: Word, is_composed: Bool, gap: Gap, before: Gap?, after: Gap? }
type Word = accented | plain | lower_case

fn Spelling.quoted(self) -> Text {
  accented = if @is_composed { "\u{e3}" } else { "a\u{303}" }
  word = match @word {
    :accented => "S{accented}o"
    :plain => "Sao"
    :lower_case => "s{accented}o"
  }

  "\"{@before?.text else ""}{word}{@gap.text}Paulo{@after?.text else ""}\""
}

const hours = "daily at noon for an hour"

fn schedule_of(lines: [Text]) -> Schedule? {
  text = "season: 2027-01-08 to 2027-01-10\nzone Here: +00:00\n{lines.join("\n")}"
  compile_text(text) catch _ { none }
}

test "a name is taken just if an earlier one looks the same" (first: Spelling, second: Spelling) {
  statement = each(
    "zone NAME: +01:00",
    "dates NAME: 2027-01-09",
    "transmitter NAME",
    "program NAME: {hours} in Here",
  )
  lines = [first, second].map(name => statement.replace("NAME", name.quoted()))
  expect (schedule_of(lines) is none) == (first.word == second.word)
}

test "a phrase finds just the name that looks the same" (defined: Spelling, used: Spelling) {
  (definition, clause) = each(
    ("zone NAME: +01:00", "in NAME"),
    ("dates NAME: 2027-01-09", "in Here except on NAME"),
    ("dates NAME: 2027-01-09", "in Here only on NAME"),
  )
  line = definition.replace("NAME", defined.quoted())
  program = "program a: {hours} {clause}"
  expected = schedule_of([line, program.replace("NAME", defined.quoted())])
  expect expected is not none
  expect schedule_of([line, program.replace("NAME", used.quoted())])
    == if used.word == defined.word { expected } else { none }
}
