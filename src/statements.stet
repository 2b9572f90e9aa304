// Cuts a source file into statements, and lets a parser step through each one's words.
import scan
import unicode
import ./names
import ./reports { Place, Report, one_of }

// A word in quotes is always a name, and never a keyword or a value.
data Word { text: Text, line: Int, is_quoted: Bool = false }

pub type Statement { file: Text, words: List<Word>, next: Size = 0 }
  where not words.is_empty() and next <= words.size

// A statement's first word is the name of its kind.
pub type Kind = season | zone | dates | transmitter | program

// A statement starts at the left margin, and takes in the indented lines that follow it, up to
// the next statement. That one ends it even if it's commented out.
pub fn split(file: Str, text: Str) -> List<Statement> {
  var statements = List<Statement>(), is_commented_out = false
  unmarked = without_direction_marks(text)
  for index, written in unmarked.lines() {
    line = without_byte_order_marks(written)
    place = Place { file, line: index + 1 }
    if hides_a_line(line) {
      fail Report { place, message: "this line has a line break that isn't LF or CR LF" }
    }

    words = words_of(line, place)
    if comments_out_a_statement(line) { is_commented_out = true }
    if words.is_empty() { continue }

    if not is_indented(line) {
      statements.push(Statement { file, words })
      is_commented_out = false
    } else if is_commented_out {
      fail Report { place, message: "this line is indented, but its statement is commented out" }
    } else if statements.is_empty() {
      fail Report {
        place,
        message: "this line is indented, but there's no line above for it to continue",
      }
    } else {
      statements[statements.size - 1].words.append(words)
    }
  }

  statements
}

// These come unseen with pasted Arabic, Persian and Hebrew.
fn without_direction_marks(text: Str) -> Text {
  text.replace("\u{200e}", "").replace("\u{200f}", "").replace("\u{61c}", "")
}

// Files that were joined have their marks in mid-file, and two in a row after an empty file.
fn without_byte_order_marks(line: Str) -> Str {
  (_, rest) = unicode.split_prefix_where(line, char => char == '\u{feff}')
  rest
}

// Editors disagree on whether anything but LF and CR LF ends a line. So it would be a guess whether
// the text after another kind of break is indented, or is still in a comment.
fn hides_a_line(line: Str) -> Bool {
  (_, rest) = unicode.split_prefix_where(line, char => not is_line_break(char))
  not unicode.trim(rest).is_empty()
}

fn is_line_break(char: Char) -> Bool {
  char is '\r' | '\u{b}' | '\u{c}' | '\u{85}' | '\u{2028}' | '\u{2029}'
}

fn is_indented(line: Str) -> Bool { scan.new(line).peek() is some(first) and first.is_space() }

fn comments_out_a_statement(line: Str) -> Bool {
  var scanner = scan.new(line)
  if not scanner.eat("#") { return false }
  _ = scanner.eat_chars_while(char => char == '#' or char.is_space())
  Kind.from_name(eat_bare_word(edit scanner).lower_ascii()) is not none
}

fn words_of(line: Str, place: Place) -> List<Word> {
  var scanner = scan.new(line), words = List<Word>()
  loop {
    _ = scanner.eat_chars_while(char => char.is_space())
    if scanner.is_at_end() { return words }
    if scanner.eat("#") {
      check_comment(scanner.rest, follows_text: not words.is_empty(), place: place)
      return words
    }

    is_quoted = scanner.eat("\"")
    text = if is_quoted { scanner.eat_until('"') } else { eat_bare_word(edit scanner) }
    if is_quoted and not scanner.eat("\"") {
      fail Report { place, message: "a quote isn't closed" }
    }

    if text.chars.first_where(char => char.is_unsafe_to_print()) is some(control) {
      code = Int(control).hex(4).upper_ascii()
      fail Report { place, message: "this line has a control character, U+{code}" }
    }

    words.push(Word { text, line: place.line, is_quoted })
  }
}

// Refuses a comment that may not be meant as one. `comment` is what follows its first `#`.
fn check_comment(comment: Str, follows_text: Bool, place: Place) {
  // If a file ends in a comment with no line end, `cat` puts the next one's first line in it.
  if comment.contains("\u{feff}") {
    fail Report { place, message: "this comment has a byte-order mark, and may hide a line" }
  }

  if follows_text
      and scan.new(comment).peek() is some(first)
      and not (first is ' ' | '\t' | '#' or is_line_break(first)) {
    fail Report {
      place,
      message: "this '#' could be part of a name or the start of a comment; "
        + "put the name in quotes, or a space after the '#'",
    }
  }
}

// A comma is a word of its own, and so is a colon unless it's between digits, as in 19:30.
fn eat_bare_word(edit scanner: scan.Scanner) -> Str {
  start = scanner.offset()
  if scanner.eat(",") or scanner.eat(":") { return scanner.text_since(start) }

  loop {
    part =
      scanner.eat_chars_while(char => not char.is_space() and char is not ',' | ':' | '"' | '#')
    is_between_digits =
      part.bytes.last() is some('0'..='9') and scanner.rest.get(1) is some('0'..='9')
    if not (is_between_digits and scanner.eat(":")) { return scanner.text_since(start) }
  }
}

pub fn Statement.place(self) -> Place { Place { file: @file, line: @words[0].line } }

pub fn Statement.is_at_end(self) -> Bool { @next == @words.size }

// The next word in lower case, unless it's in quotes.
pub fn Statement.peek(self) -> Text? {
  word = try @words.get(@next)
  if word.is_quoted { none } else { word.text.lower_ascii() }
}

// Steps over the next word if `parse` makes something of it.
pub fn Statement.eat_parsed<T: Owned>(edit self, parse: fn(Str) -> T?) -> T? {
  word = try @peek()
  value = try parse(word)
  @next += 1
  value
}

pub fn Statement.is_next(self, keywords: Str) -> Bool {
  var at = @next
  for keyword in keywords.words() {
    word = @words.get(at) else return false
    if word.is_quoted or not word.text.equals_no_case_ascii(keyword) { return false }
    at += 1
  }

  true
}

// It's only for a statement that hasn't been stepped through.
pub fn Statement.is_a(self, kind: Kind) -> Bool { @is_next(kind.name) }

pub fn Statement.is_last(self, keyword: Str) -> Bool {
  @next == @words.size - 1 and @is_next(keyword)
}

// Steps over all of these keywords, or else none of them.
pub fn Statement.eat(edit self, keywords: Str) -> Bool {
  if not @is_next(keywords) { return false }
  @next += keywords.words().count()
  true
}

pub fn Statement.need(edit self, keywords: Str) {
  if not @eat(keywords) { fail @expected("'{keywords}'") }
}

// Steps over a statement's first word.
pub fn Statement.need_kind(edit self) -> Kind {
  if @eat_parsed(Kind.from_name) is some(kind) { return kind }
  fail @expected(one_of(Kind.all.map(kind => "'{kind.name}'") + ["an indented line"]))
}

pub fn Statement.need_end(self) {
  if not @is_at_end() { fail @expected("nothing more") }
}

pub fn Statement.name(edit self, what: Str) -> Text {
  word = @words.get(@next) else fail @expected(what)
  if @peek() is some("," | ":") or names.appearance(word.text).is_empty() { fail @expected(what) }
  @next += 1
  word.text
}

// A name that can't be looked up until later.
pub data Mention { name: Text, place: Place }

pub fn Mention.refusal(self, message: Str) -> Report { Report { place: @place, message } }

pub fn Statement.mention(edit self, what: Str) -> Mention {
  name = @name(what)
  Mention { name, place: Place { file: @file, line: @words[@next - 1].line } }
}

// Reports that the next word isn't what it should be.
pub fn Statement.expected(self, what: Str) -> Report {
  word = @words.get(@next) else return @refusal("expected {what}, but the statement ends")
  found = if word.is_quoted { "\"{word.text}\"" } else { "'{word.text}'" }
  Report {
    place: Place { file: @file, line: word.line },
    message: "expected {what}, but found {found}",
  }
}

// Reports a fault in what has just been read.
pub fn Statement.refusal(self, message: Str) -> Report {
  require @next > 0

  Report { place: Place { file: @file, line: @words[@next - 1].line }, message }
}
