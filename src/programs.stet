// Reads the phrase of a `program` statement.
import ./calendar { DateRange }
import ./clocks { DoubtKind }
import ./definitions { Definitions }
import ./names { appearance }
import ./phrases { DateLists, Dates, LeadIn, Phrase }
import ./reports { Report, one_of }
import ./slots { Ending, Slot, StartTime, Treatment }
import ./statements { Mention, Statement }
import ./values

table Clause   | words: Str {
  except_on    | "except on"
  only_on      | "only on"
  if_skipped   | "if skipped"
  if_repeated  | "if repeated"
  via          | "via"
  gives_way_to | "gives way to"
  lead_in      | "with"
}

// weekdays at seven in the evening for 30 minutes in Berlin, except on holidays
pub fn read_phrase(edit statement: Statement, name: Str, definitions: Definitions) -> Phrase {
  claim if succeeds { result.name == name }

  weekdays = values.weekdays(edit statement)
  slot = read_slot(edit statement, definitions)
  var phrase = Phrase { name, weekdays, slot }, seen = List<Clause>()

  while not statement.is_at_end() {
    _ = values.eat_separator(edit statement)
    clause = next_clause(statement) else fail statement.expected(clause_choices())
    statement.need(clause.words)
    if seen.has(clause) {
      fail statement.refusal("the phrase already says '{clause.words}'")
    }

    seen.push(clause)

    match clause {
      :except_on => phrase.except_on = read_dates(edit statement, definitions)
      :only_on => phrase.only_on = read_dates(edit statement, definitions)
      :if_skipped => phrase.slot.if_skipped = read_treatment(edit statement, :skipped)
      :if_repeated => phrase.slot.if_repeated = read_treatment(edit statement, :repeated)
      :via => phrase.via = read_via(edit statement, definitions)
      :gives_way_to => phrase.gives_way_to = read_favored(edit statement, definitions)
      :lead_in => phrase.lead_in = read_lead_in(edit statement)
    }
  }

  if phrase.via.is_empty() and not definitions.transmitters.is_empty() {
    fail Report {
      place: statement.place(),
      message: "'{name}' needs 'via' and the transmitters that carry it",
    }
  }

  phrase
}

fn next_clause(statement: Statement) -> Clause? {
  Clause.all.first_where(clause => statement.is_next(clause.words))
}

fn clause_choices() -> Text { one_of(Clause.all.map(clause => "'{clause.words}'")) }

// Steps over the separator after an item of a list, and says whether another item follows.
fn has_next_item(edit statement: Statement, definitions: Definitions) -> Bool {
  if not values.eat_separator(edit statement) { return false }
  clause = next_clause(statement) else return true
  is_only_a_name(statement, clause, definitions)
}

// A clause that starts with a single word looks like a name, and a list may have that name. The
// word is taken for one if what follows couldn't be the rest of the clause.
fn is_only_a_name(statement: Statement, clause: Clause, definitions: Definitions) -> Bool {
  if clause.words.has(' ') { return false }
  if is_before_separator_or_end(statement, clause.words) { return true }
  is_before_clause(statement, clause.words) and not may_go_on_with_name(clause, definitions)
}

// Where a name may follow, it may be spelled like the start of another clause, as in `via with` for
// a transmitter named "with". But if a source has no transmitters, `via` has nothing to name.
fn may_go_on_with_name(clause: Clause, definitions: Definitions) -> Bool {
  match clause {
    :except_on | :only_on | :gives_way_to => true
    :if_skipped | :if_repeated | :lead_in => false
    :via => not definitions.transmitters.is_empty()
  }
}

fn is_before_separator_or_end(statement: Statement, word: Str) -> Bool {
  statement.is_last(word) or statement.is_next("{word} ,") or statement.is_next("{word} and")
}

fn is_before_clause(statement: Statement, word: Str) -> Bool {
  Clause.all.any(clause => statement.is_next("{word} {clause.words}"))
}

fn read_slot(edit statement: Statement, definitions: Definitions) -> Slot {
  (start, ending) = read_hours(edit statement)
  if not statement.eat("in") { fail statement.expected("'in' and the listeners' zone") }
  name = statement.name("the name of a zone")
  zone = definitions.zone(name) else fail statement.refusal("there's no zone named '{name}'")
  Slot { zone, start, ending }
}

fn read_hours(edit statement: Statement) -> (StartTime, Ending) {
  if statement.eat("at") {
    start = read_start(edit statement)
    statement.need("for")
    return (start.time, :after(values.length(edit statement)))
  }

  if not statement.eat("from") { fail statement.expected("'at' or 'from'") }
  start = read_start(edit statement)
  statement.need("to")
  stop = values.time_of_day(edit statement)
  if values.is_unclear_pair(start, stop) {
    fail statement.refusal("say am or pm for both times, or write both on the 24-hour clock")
  }

  if stop.time == start.time {
    fail statement.refusal("it stops when it starts; for a whole day, write 'from 00:00 to 24:00'")
  }

  (start.time, :at(stop.time))
}

fn read_start(edit statement: Statement) -> values.WrittenTime {
  start = values.time_of_day(edit statement)
  if start.time == calendar.minutes_per_day {
    fail statement.refusal(
      "a start at midnight could be on either day; write 00:00, with the day that it begins"
    )
  }

  start
}

// Reads dates, ranges and the names of lists, as far as the next clause.
fn read_dates(edit statement: Statement, definitions: Definitions) -> DateLists {
  var ranges = List<DateRange>(), lists = List<Frozen<Dates>>()
  loop {
    if statement.eat_parsed(calendar.parse_date) is some(first) {
      ranges.push(values.range_from(edit statement, first))
    } else {
      name = statement.name("a date or the name of some dates")
      named = definitions.dates(name)
        else fail statement.refusal("'{name}' is neither a date nor the name of some dates")
      lists.push(named)
    }

    if not has_next_item(edit statement, definitions) {
      lists.push(Frozen.of(Dates.of(ranges)))
      return DateLists { lists }
    }
  }
}

fn read_via(edit statement: Statement, definitions: Definitions) -> Set<Int> {
  var via = Set<Int>()
  loop {
    name = statement.name("the name of a transmitter")
    index = definitions.transmitter(name)
      else fail statement.refusal("there's no transmitter named '{name}'")
    if via.has(index) {
      fail statement.refusal("'{name}' is already listed after 'via'")
    }

    via.add(index)
    if not has_next_item(edit statement, definitions) { return via }
  }
}

fn read_favored(edit statement: Statement, definitions: Definitions) -> List<Mention> {
  var mentions = List<Mention>(), seen = Set<Text>()
  loop {
    mention = statement.mention("the name of a program")
    looks = appearance(mention.name)
    if seen.has(looks) {
      fail mention.refusal("'{mention.name}' is already listed after 'gives way to'")
    }

    seen.add(looks)
    mentions.push(mention)
    if not has_next_item(edit statement, definitions) { return mentions }
  }
}

// Reads "3 minutes of lead-in". A bad length is reported at the program's own line.
fn read_lead_in(edit statement: Statement) -> LeadIn {
  place = statement.place()
  minutes = values.amount_of_time(edit statement) catch report { fail Report { ..report, place } }
  statement.need("of lead-in")
  if LeadIn.of(minutes) is some(lead_in) and lead_in > 0 { return lead_in }
  fail Report { place, message: "a lead-in has to last from 1 minute to 1 hour" }
}

table wording(treatment: Treatment) -> Str {
  :old_clock   => "use the old clock"
  :new_clock   => "use the new clock"
  :both_clocks => "use both clocks"
  :cancel      => "cancel"
}

// Only a time that happens twice can be broadcast twice.
fn treatments_for(kind: DoubtKind) -> List<Treatment> {
  Treatment.all.filter(treatment => kind is :repeated or treatment is not :both_clocks)
}

// What a phrase may say after "if skipped" or "if repeated", for a message.
pub fn treatment_choices(kind: DoubtKind) -> Text {
  one_of(treatments_for(kind).map(treatment => "'{wording(treatment)}'"))
}

fn read_treatment(edit statement: Statement, kind: DoubtKind) -> Treatment {
  _ = statement.eat(",")
  for treatment in treatments_for(kind) {
    if statement.eat(wording(treatment)) { return treatment }
  }

  fail statement.expected(treatment_choices(kind))
}
