fn shown(text: Str) -> List<Text> {
  statements = split("in", text) catch report { return [report.text()] }
  statements.map(statement => statement.words.map(word => word.text).join("|"))
}

test "commas and colons are words, except inside a time" {
  expect shown("zone Radio1:+01:00,x: 7") == ["zone|Radio1|:|+01:00|,|x|:|7"]
}

test "quotes keep spaces and punctuation" {
  expect shown(`program "Новости, #1": daily # why`) == ["program|Новости, #1|:|daily"]
}

test "indented lines continue a statement, past blank lines and comments" {
  expect shown("\u{feff}a\r\n\r\n# note\r\n\tb\r\n  c\r\nd") == ["a|b|c", "d"]
}

test "an unusual line break does no harm if nothing follows it on its line" {
  expect shown("a # note\r\r\n\u{c}\nb\u{2028} \nc\r") == ["a", "b", "c"]
}

test "an open quote, a control character or a first line that's indented is refused" {
  expect shown("a\nb \"c") == ["in:2: a quote isn't closed"]
  expect shown("a\u{1b}[2J") == ["in:1: this line has a control character, U+001B"]
  expect shown(" a")
    == ["in:1: this line is indented, but there's no line above for it to continue"]
}

test "keywords ignore case and are never in quotes, and a report has its word's line" {
  var statement = copy split("in", "Old Clock\n  \"daily\"")[0]
  expect not statement.eat("old time")
  expect statement.eat("old clock")
  expect not statement.eat("daily")
  expect statement.expected("days").text() == "in:2: expected days, but found \"daily\""
  expect statement.name("a name") == "daily"
  expect statement.expected("days").text() == "in:2: expected days, but the statement ends"
}

// All that Unicode counts as the end of a line, and so all that an editor may show as one.
table LineEnd         | text: Str {
  lf                  | "\n"
  cr_lf               | "\r\n"
  cr                  | "\r"
  vertical_tab        | "\u{b}"
  form_feed           | "\u{c}"
  next_line           | "\u{85}"
  line_separator      | "\u{2028}"
  paragraph_separator | "\u{2029}"
}

type Content = blank | margin_word | indented_word
data Line { content: Content, has_comment: Bool, end: LineEnd }
type FewLines = List<Line> where it.size <= 6

test "the statements are those that an editor shows, or else the file is refused" (
  lines: FewLines,
) {
  var text = "first\n", expected: List<Text> = ["first"]
  for at, line in lines {
    match line.content {
      :blank => {}
      :margin_word => {
        text += "w{at}"
        expected.push("w{at}")
      }
      :indented_word => {
        text += "  w{at}"
        expected[expected.size - 1] += "|w{at}"
      }
    }

    if line.has_comment { text += "# note" }
    text += line.end.text
  }

  _ = split("in", text) catch _ {
    expect lines.any(line => line.end is not :lf | :cr_lf)
    return
  }

  expect shown(text) == expected
}

// A line can have several marks, since a file with nothing else in it may be joined to the next.
data MarkedLine { marks: FewMarks, content: Content, has_comment: Bool, ends_in_cr_lf: Bool }
type FewMarks = Int where 0 <= it <= 3
type MarkedLines = List<MarkedLine> where it.size <= 6

fn text_of(lines: [MarkedLine], mark: Str) -> Text {
  var text = ""
  for at, line in lines {
    text += mark.repeat(line.marks)
    match line.content {
      :blank => {}
      :margin_word => text += "w{at}"
      :indented_word => text += "  w{at}"
    }

    if line.has_comment { text += "# note" }
    text += if line.ends_in_cr_lf { "\r\n" } else { "\n" }
  }

  text
}

test "byte-order marks at the start of any line change nothing" (lines: MarkedLines) {
  (marked, plain) = (text_of(lines, "\u{feff}"), text_of(lines, ""))
  expect shown(marked) == shown(plain)
  expect split("in", "first\n{marked}") == split("in", "first\n{plain}")
}

test "a byte-order mark inside a comment is an error" {
  line = each("#\u{feff}", "# end\u{feff}program b", "b # \"\u{feff}\"", "\u{feff}  b#c\u{feff} d")
  expect shown("a\n{line}\nc") == ["in:2: this comment has a byte-order mark, and may hide a line"]
}

test "a byte-order mark in a name isn't in a comment" {
  expect shown("\"#\u{feff}1\" a\u{feff}b # note") == ["#\u{feff}1|a\u{feff}b"]
}

const doubtful_comment = "this '#' could be part of a name or the start of a comment; "
  + "put the name in quotes, or a space after the '#'"

test "text after a '#' is only dropped if it's plainly a comment" {
  lead = each("b", "b ", "  b\t", "b,", "b:", "\"b\"", "\"#b\" ", "  \"\"")
  plain = each("", " ", " 2", "\t2", "#", "#2", " c #2", " \"", "\r", "\r\r")
  expect shown("a\n{lead}#{plain}\nd") == shown("a\n{lead}\nd")
}

test "a '#' after text that isn't plainly a comment is an error at its line" (next: Char) {
  if next is ' ' | '\t' | '#' | '\u{feff}' or LineEnd.all.any(end => end.text == "{next}") {
    return
  }

  if Mark.all.any(mark => mark.text == "{next}") { return }
  for lead in ["b", "b ", "  b\t", "b,", "b:", "\"b\"", "\"#b\" ", "  \"\""] {
    for after in ["{next}", "{next} # note", "2{next}", "\u{a0}{next}"] {
      expect shown("a\n{lead}#{after}\nd") == ["in:2: {doubtful_comment}"]
    }
  }
}

test "a comment with a line to itself needs no space" {
  expect shown("#1\na\n{each("", "  ", "\t", "\u{feff}")}#2, c\n  b") == ["a|b"]
}

// These are spelled out again, so that the tests don't rest on `Kind`.
type Keyword = season | zone | dates | transmitter | program
type Casing = lower | upper | title

expect Keyword.all.map(keyword => keyword.name) == Kind.all.map(kind => kind.name)

// What a scheduler or an editor puts before a line to comment it out.
table Hashes | text: Str {
  bare       | "#"
  spaced     | "# "
  doubled    | "##"
  twice      | "# #  "
  tabbed     | "#\t"
  marked     | "\u{feff}#"
}

table Tail | text: Str {
  nothing  | ""
  name     | " x: y"
  colon    | ": x"
  quote    | "\"x\""
  comment  | " # note"
}

// Lines that belong to no statement, though some look as if they might start one.
table Aside | text: Str {
  blank     | ""
  note      | "# the program below"
  clause    | "#  except on x"
  longer    | "# programs"
  hyphened  | "#zone-wide"
  quoted    | "# \"season\""
  indented  | "  #program x"
}

type BodyLine = clause | aside(Aside)
type Body = List<BodyLine> where it.size <= 3

// Only its first line gets the `hashes`.
data Written { hashes: Hashes?, keyword: Keyword, casing: Casing, tail: Tail, body: Body }
type FewWritten = List<Written> where it.size <= 4

fn Written.lines(self) -> List<Text> {
  name = @keyword.name
  keyword = match @casing {
    :lower => name.lower_ascii()
    :upper => name.upper_ascii()
    :title => name[..1].upper_ascii() + name[1..]
  }

  var lines: List<Text> = ["{@hashes?.text else ""}{keyword}{@tail.text}"]
  for line in @body {
    lines.push(if line is :aside(aside) { aside.text } else { "  via x # note" })
  }

  lines
}

test "commenting out a statement's first line changes no other statement" (all: FewWritten) {
  var lines: List<Text> = ["first"], kept: List<Text> = ["first"], orphans = List<Int>()
  for written in all {
    if written.hashes is none {
      kept.append(shown(written.lines().join("\n")))
    } else if written.body.find(:clause) is some(at) {
      orphans.push(lines.size + at + 2)
    }

    lines.append(written.lines())
  }

  if orphans.first() is some(line) {
    expect shown(lines.join("\n"))
      == ["in:{line}: this line is indented, but its statement is commented out"]
  } else {
    expect shown(lines.join("\n")) == kept
  }
}

test "a file's first statement may be the one that's commented out" {
  expect shown("# zone A: +01:00\n  b")
    == ["in:2: this line is indented, but its statement is commented out"]
}

test "a comment that isn't a statement's first line doesn't end a statement" {
  expect shown("a\n{each(Aside.all).text}\n  b # program\n  c") == ["a|b|c"]
}

table Mark      | text: Str {
  left_to_right | "\u{200e}"
  right_to_left | "\u{200f}"
  arabic_letter | "\u{61c}"
}

// Between them, these have every way that a line is read or refused.
const samples: List<Text> = [
  "\u{feff}zone \"A b\":+01:00,x #\r\n\t19:30 ## c\r\n\r\n  #d\n#program e\nf\r",
  "a\n# zone b\n  c",
  "a #2",
  "a # \u{feff}",
  "a \"b",
  "a\rb",
  " a",
  "a\u{202e}b",
]

fn expect_same_reading(marked: Str, plain: Str) {
  expect shown(marked) == shown(plain)
  expect (split("in", marked) catch _ { [] }) == (split("in", plain) catch _ { [] })
}

test "a direction mark changes nothing, wherever it stands" {
  (sample, mark) = (samples[each(0..samples.size)], each(Mark.all).text)
  chars = sample.char_list()
  for at in 0..=chars.size {
    expect_same_reading(Text.from_chars(chars[..at]) + mark + Text.from_chars(chars[at..]), sample)
  }
}

test "many direction marks in a row change nothing" (marks: List<Mark>) {
  run = marks.map(mark => "{mark.text}").join("")
  for sample in samples {
    expect_same_reading(run + sample.char_list().map(char => "{char}{run}").join(""), sample)
  }
}

test "a control character is refused, by the code of the first on its line" {
  (control, code) = each(
    ("\u{0}", "U+0000"),
    ("\u{1b}", "U+001B"),
    ("\u{7f}", "U+007F"),
    ("\u{9b}", "U+009B"),
    ("\u{202a}", "U+202A"),
    ("\u{202e}", "U+202E"),
    ("\u{2066}", "U+2066"),
    ("\u{2069}", "U+2069"),
  )
  word = each("b{control}\u{7}", "\"\u{200f}{control}\t\"")
  expect shown("a\n\t{word} \u{8}") == ["in:2: this line has a control character, {code}"]
}
