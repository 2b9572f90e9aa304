import ./helpers { date }
import ./statements

fn phrase_of(text: Str, more_definitions: Str = "") -> Phrase {
  var definitions = Definitions()
  var all = statements.split(
    "in",
    """
      zone Here: +01:00
      dates off: 2027-05-01, 2027-05-03
      dates repairs: 2027-05-03 to 2027-05-05
      {more_definitions}
      x {text}
      """,
  )
  last = all.size - 1
  for edit statement in all[..last] { definitions.add(edit statement) }
  name = all[last].name("a name")
  read_phrase(edit all[last], name, definitions)
}

fn message_of(text: Str, more_definitions: Str = "") -> Text {
  _ = phrase_of(text, more_definitions) catch report { return report.message }
  "accepted"
}

fn days_of_may(dates: DateLists) -> List<Int> {
  List.filled_by(31, index => index + 1).filter(day => dates.has(date("2027-04-30") + day))
}

const daily = "daily at noon for an hour in Here"

test "a phrase's hours are read with a length or with a stop" {
  news = phrase_of("weekdays at seven in the evening for 30 minutes in Here")
  expect (news.weekdays.letters(), news.slot.start, news.slot.ending)
    == ("MTWTF..", 1140, :after(30))

  late = phrase_of("Sundays from 11 pm to midnight in Here").slot
  expect (late.start, late.ending) == (1380, :at(1440))
  expect late.if_skipped is none and late.if_repeated is none
}

test "clauses may come in any order" {
  phrase = phrase_of("""
    {daily}, if repeated use both clocks,
      except on off, 2027-05-10 to 2027-05-11 and 2027-05-20, and if skipped, cancel
      only on off
    """)
  expect days_of_may(phrase.except_on) == [1, 3, 10, 11, 20]
  expect phrase.only_on is some(dates) and days_of_may(dates) == [1, 3]
  expect phrase.slot.if_skipped == :cancel and phrase.slot.if_repeated == :both_clocks
}

test "a clause has the dates of all its lists" {
  items = each("off, repairs, 2027-05-20", "2027-05-20, repairs, off and repairs")
  expect days_of_may(phrase_of("{daily} except on {items}").except_on) == [1, 3, 4, 5, 20]
}

test "names have to be defined" {
  expect message_of("daily at noon for an hour in here") == "there's no zone named 'here'"
  expect message_of("{daily} except on 2027-02-30")
    == "'2027-02-30' is neither a date nor the name of some dates"
}

test "hours that could mean two things are refused" {
  expect message_of("Mondays at midnight for an hour in Here").starts_with("a start at midnight")
  expect message_of("daily from noon to 12:00 in Here").starts_with("it stops when it starts")
}

test "a time with am or pm can't be paired with one that might lack it" {
  unclear = each("10:00 to 11:00 pm", "ten in the evening to 11:30")
  expect message_of("daily from {unclear} in Here").starts_with("say am or pm for both")
  clear = each("10:00 to 11:00", "10 pm to 23:00", "10:00 to noon", "10am to 11pm")
  expect message_of("daily from {clear} in Here") == "accepted"
}

test "a clause that's repeated, unfinished or unknown is refused" {
  expect message_of("{daily} if skipped cancel if skipped cancel")
    == "the phrase already says 'if skipped'"
  expect message_of("{daily} if skipped use both clocks")
    == "expected 'use the old clock', 'use the new clock' or 'cancel', but found 'use'"
  expect message_of("{daily} except on off,")
    == "expected a date or the name of some dates, but the statement ends"
  expect message_of("{daily} unless")
    == "expected 'except on', 'only on', 'if skipped', 'if repeated', 'via', 'gives way to' or "
      + "'with', but found 'unless'"
}

const three = "transmitter A\ntransmitter \"B 2\"\ntransmitter via"

test "a list of transmitters ends at the next clause" {
  phrase = phrase_of(
    "{daily} except on off{each(",", " and", "")} VIA \"B 2\" and A{each(",", "")} only on repairs",
    three,
  )
  expect phrase.via == Set.of([0, 1])
  expect days_of_may(phrase.except_on) == [1, 3]
  expect phrase.only_on is some(dates) and days_of_may(dates) == [3, 4, 5]
}

test "a missing or bad list of transmitters is refused" {
  expect message_of(daily, three) == "'x' needs 'via' and the transmitters that carry it"
  expect message_of("{daily} via A, a", three) == "there's no transmitter named 'a'"
  expect message_of("{daily} via \"B 2\", A, \"B  2\"", three)
    == "'B  2' is already listed after 'via'"
  expect message_of("{daily} via A, via \"B 2\"", three) == "the phrase already says 'via'"
  expect message_of("{daily} via{each("", " A,")}", three)
    == "expected the name of a transmitter, but the statement ends"
  expect message_of("{daily} via A unless", three)
    == "expected 'except on', 'only on', 'if skipped', 'if repeated', 'via', 'gives way to' or "
      + "'with', but found 'unless'"
}

test "with no transmitters, 'via' is still a name where it can't be a clause" {
  rest = each("", ", off", " and off", " if skipped cancel", " if repeated cancel", " only on off")
  phrase = phrase_of("{daily} except on off, via{rest}", "dates via: 2027-05-09")
  expect days_of_may(phrase.except_on) == [1, 3, 9]
}

test "with no transmitters, 'via' names one that's unknown" {
  before = each("", ",", ", except on off,", " only on off and", ", gives way to News,")
  expect message_of("{daily}{before} via Nauen", each("", "dates via: 2027-05-09"))
    == "there's no transmitter named 'Nauen'"
}

test "with transmitters, 'via' is still a name where it can't be a clause" {
  phrase = phrase_of(
    daily + each(
      " except on off, via, via A, via",
      " via via, A, except on off and via",
      " via A, via and except on via, off",
      " except on off, \"via\" via A, \"via\" if skipped cancel",
    ),
    "{three}\ndates via: 2027-05-09",
  )
  expect days_of_may(phrase.except_on) == [1, 3, 9] and phrase.via == Set.of([0, 2])
}

test "with transmitters, the word after 'via' is a transmitter, even if it could start a clause" {
  named = "dates via: 2027-05-09\ntransmitter with"
  phrase = phrase_of("{daily} except on off, via with", named)
  expect days_of_may(phrase.except_on) == [1, 3] and phrase.via == Set.of([0])
  expect message_of("{daily} except on off, via only on off", named)
    == "there's no transmitter named 'only'"
}

test "a lead-in is from a minute to an hour, and is given once at most" {
  (length, minutes) =
    each(("a minute", 1), ("Three Minutes", 3), ("60 minutes", 60), ("1 hour", 60))
  expect phrase_of("{daily} with {length} of lead-in").lead_in == minutes
  expect phrase_of(daily).lead_in == 0
  for bad in ["0 minutes", "61 minutes", "1 hour 1 minute"] {
    expect message_of("{daily} with {bad} of lead-in")
      == "a lead-in has to last from 1 minute to 1 hour"
  }

  expect message_of("{daily} with {length}") == "expected 'of lead-in', but the statement ends"
  expect message_of("{daily} with {length} of lead-in, with {length} of lead-in")
    == "the phrase already says 'with'"
}

test "a lead-in ends any list" {
  list = each("except on off", "only on 2027-05-01", "via A", "gives way to y")
  via = if list == "via A" { "" } else { "via A" }
  text = "{daily} {list}{each(",", " and", ", and", "")} WITH an hour of lead-in {via}"
  expect phrase_of(text, three).lead_in == 60
}

test "'with' is still a name where no length follows it" {
  named = "dates with: 2027-05-09"
  rest = each("", ", off", " and off", " if skipped cancel", " only on off")
  phrase = phrase_of("{daily} except on off, with{rest}", named)
  expect days_of_may(phrase.except_on) == [1, 3, 9] and phrase.lead_in == 0

  both = phrase_of(
    "{daily} except on off, with via A, with gives way to y, with with a minute of lead-in",
    "{named}\ntransmitter A\ntransmitter with",
  )
  expect days_of_may(both.except_on) == [1, 3, 9] and both.via == Set.of([0, 1])
  expect both.gives_way_to.map(mention => mention.name) == ["y", "with"] and both.lead_in == 1
}
