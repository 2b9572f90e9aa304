// What a source defines once is held once, however often it's named, and a program's minutes are
// held no longer than they're needed.
import tasks
import ./calendar { date_text }
import ./helpers { compile_text, plain_rows }

const count = 1000

// Every other day from the start of 1970, so that no two can be joined.
fn many_dates() -> List<Text> { List.filled_by(count, at => date_text(at * 2)) }

fn many_programs(rest: Str) -> Text {
  List.filled_by(count, at => "program p{at}: daily at noon for an hour {rest}").join("\n")
}

// The test fails if compiling takes more memory than is in proportion to the source.
fn count_rows(text: Str) -> Int {
  tasks.isolated(limits: tasks.Limits { memory: text.size * 100 }, () => {
    plain_rows(compile_text(text)).size
  })
}

fn with_many_dates(programs: Str) -> Text {
  """
    season: 1970-01-01 to 1970-01-02
    zone Here: +00:00
    dates many: {many_dates().join(", ")}
    {programs}
    """
}

test "many programs can share a long list of holidays" {
  expect count_rows(with_many_dates(many_programs("in Here except on many"))) == count
}

test "any long definition can be named by many programs, or many times by one" {
  changes = many_dates().map(date => "+00:00 from {date} 00:00 UTC")
  (start, mention) = each(
    ("in Changing", ""),
    ("in Here except on many", ", many"),
    ("in Here only on many", ", many"),
    ("in Here except on 1970-01-09 and many", ", 1970-01-09 and many"),
  )
  (programs, program_count) = each(
    (many_programs(start), count),
    ("program p: daily at noon for an hour {start}{mention.repeat(count)}", 1),
  )
  text = with_many_dates("zone Changing: +00:00, {changes.join(", ")}\n{programs}")
  expect count_rows(text) == program_count
}

test "with no transmitters, the programs' minutes aren't all held at once" {
  text = "season: 2027-01-01 to 2027-12-31\nzone Here: +00:00\n{many_programs("in Here")}"
  expect count_rows(text) == count
}
