// Reads the phrase of a `program` statement.
import ./calendar { DateRange }
import ./clocks { DoubtKind }
import ./definitions { Definitions }
import ./phrases { DateLists, Dates, Phrase }
import ./slots { Ending, Slot, StartTime, Treatment }
import ./statements { Statement }
import ./values

table Clause  | words: Str {
  except_on   | "except on"
  only_on     | "only on"
  if_skipped  | "if skipped"
  if_repeated | "if repeated"
}

// weekdays at seven in the evening for 30 minutes in Berlin, except on holidays
pub fn read_phrase(edit statement: Statement, name: Str, definitions: Definitions) -> Phrase {
  claim if succeeds { result.name == name }

  weekdays = values.weekdays(edit statement)
  slot = read_slot(edit statement, definitions)
  var phrase = Phrase { name, weekdays, slot }, seen = List<Clause>()

  while not statement.is_at_end() {
    _ = values.eat_separator(edit statement)
    clause = next_clause(statement)
      else fail statement.expected("'except on', 'only on', 'if skipped' or 'if repeated'")
    statement.need(clause.words)
    if seen.has(clause) {
      fail statement.refusal("the phrase already says '{clause.words}'")
    }

    seen.push(clause)

    match clause {
      :except_on => phrase.except_on = read_dates(edit statement, definitions)
      :only_on => phrase.only_on = read_dates(edit statement, definitions)
      :if_skipped => phrase.slot.if_skipped = read_treatment(edit statement, :skipped)
      :if_repeated => phrase.slot.if_repeated = read_treatment(edit statement, :repeated)
    }
  }

  phrase
}

fn next_clause(statement: Statement) -> Clause? {
  Clause.all.first_where(clause => statement.is_next(clause.words))
}

fn read_slot(edit statement: Statement, definitions: Definitions) -> Slot {
  (start, ending) = read_hours(edit statement)
  if not statement.eat("in") { fail statement.expected("'in' and the listeners' zone") }
  name = statement.name("the name of a zone")
  zone = definitions.zone(name) else fail statement.refusal("there's no zone named '{name}'")
  Slot { zone, start, ending }
}

fn read_hours(edit statement: Statement) -> (StartTime, Ending) {
  if statement.eat("at") {
    start = read_start(edit statement)
    statement.need("for")
    return (start.time, :after(values.length(edit statement)))
  }

  if not statement.eat("from") { fail statement.expected("'at' or 'from'") }
  start = read_start(edit statement)
  statement.need("to")
  stop = values.time_of_day(edit statement)
  if values.is_unclear_pair(start, stop) {
    fail statement.refusal("say am or pm for both times, or write both on the 24-hour clock")
  }

  if stop.time == start.time {
    fail statement.refusal("it stops when it starts; for a whole day, write 'from 00:00 to 24:00'")
  }

  (start.time, :at(stop.time))
}

fn read_start(edit statement: Statement) -> values.WrittenTime {
  start = values.time_of_day(edit statement)
  if start.time == calendar.minutes_per_day {
    fail statement.refusal(
      "a start at midnight could be on either day; write 00:00, with the day that it begins"
    )
  }

  start
}

// Reads dates, ranges and the names of lists, as far as the next clause.
fn read_dates(edit statement: Statement, definitions: Definitions) -> DateLists {
  var ranges = List<DateRange>(), lists = List<Frozen<Dates>>()
  loop {
    if statement.eat_parsed(calendar.parse_date) is some(first) {
      ranges.push(values.range_from(edit statement, first))
    } else {
      name = statement.name("a date or the name of some dates")
      named = definitions.dates(name)
        else fail statement.refusal("'{name}' is neither a date nor the name of some dates")
      lists.push(named)
    }

    if not values.eat_separator(edit statement) or next_clause(statement) is not none {
      lists.push(Frozen.of(Dates.of(ranges)))
      return DateLists { lists }
    }
  }
}

table wording(treatment: Treatment) -> Str {
  :old_clock   => "use the old clock"
  :new_clock   => "use the new clock"
  :both_clocks => "use both clocks"
  :cancel      => "cancel"
}

// Only a time that happens twice can be broadcast twice.
fn treatments_for(kind: DoubtKind) -> List<Treatment> {
  Treatment.all.filter(treatment => kind is :repeated or treatment is not :both_clocks)
}

// What a phrase may say after "if skipped" or "if repeated", for a message.
pub fn treatment_choices(kind: DoubtKind) -> Text {
  choices = treatments_for(kind).map(treatment => "'{wording(treatment)}'")
  "{choices[..choices.size - 1].join(", ")} or {choices[choices.size - 1]}"
}

fn read_treatment(edit statement: Statement, kind: DoubtKind) -> Treatment {
  _ = statement.eat(",")
  for treatment in treatments_for(kind) {
    if statement.eat(wording(treatment)) { return treatment }
  }

  fail statement.expected(treatment_choices(kind))
}
