# Notes

## Open questions
None.

## Rules that must always hold
Where there are transmitters, rules 1, 2, 4 and 7 hold for each program on each of its transmitters.

1. The rows put a program on the air in exactly the minutes that its phrase describes, less those
   that it gives way, and in its lead-in before each time that it comes on the air.
2. No minute of a program is in two rows.
3. No row runs past midnight, and a broadcast that lands on another day in universal time is listed
   under that day's date and weekday.
4. Listeners hear a program start when their own clocks show its time, all season, unless it gives
   way then. A lead-in comes before that time.
5. A start, or the last minute before a written stop, that a clock change skips or repeats is never
   guessed at. Either the phrase says how to treat it, or it's reported and there are no rows.
6. Each row names the phrase that it came from.
7. The list is short: a program's rows with the same hours are as few as they can be without their
   date ranges overlapping.
8. When there's a table, every program has either a row or the warning that it has none.
9. A source that compiled before a change to the program, and still does, has the same rows.
10. No rows are printed for a season that passes the known dates of a zone that it uses.
11. No season gives a transmitter two programs in one minute, or less than its changeover between
    two. A lead-in counts as part of its program.
12. A source with no transmitters or lead-ins gives the same rows, warnings and exit code as before
    there were any, unless a rule about comments refuses it, or it was refused for a direction mark.
    Errors may be reworded.
13. A lead-in makes no program stop earlier or later, and changes no other program's rows.
14. A source that compiled before there were lead-ins gives the same rows and warnings, apart from
    the warnings about the previous and the next season, unless a rule about comments refuses it.
15. If two seasons in a row give a transmitter the same changeover, and neither warns about the other,
    their rows together never clash on it.

## Other rules
- A season is in the listeners' dates. A broadcast belongs to the date on which it starts for them,
  and is never cut at a season's edge, so a row's dates can lie outside the season.
- A clock change in the middle of a broadcast doesn't stop the compilation.
- It's the minute before a written stop that can be in doubt. Where the clocks move between 02:00
  and 03:00, `from 01:00 to 02:00` is never in doubt, and `from 01:00 to 03:00` is.
- `use both clocks` with only one end repeated gives one unbroken broadcast.
- Every `from … to` broadcast whose real length isn't its written one gets a warning, whether or not
  a treatment decided an end. With `use both clocks`, each of the two is judged before they're
  joined, and the same warning isn't given twice. A canceled broadcast gets none.
- A program with no rows on any transmitter gets one warning at its line, whatever the cause.
- Warnings follow the order of the programs. A program's go by their dates, and then come those for
  the transmitters on which it has nothing left, in declared order.
- The warnings about other seasons come last, at each transmitter's first line, in declared order and
  with "from" before "until". They write a time as its row does, so a stop may be 24:00. A transmitter
  with no rows gets neither.
- Warnings change neither the rows nor the exit code, even if they can't be written.
- Two programs may be on the air at once, unless they're on the same transmitter.
- A changeover may be written as `0 minutes`. A program needs none between its own broadcasts.
- A circle of programs that give way is an error even if no one transmitter carries them all. Each
  program on it gets one error.
- With `--transmitter` and an unknown name, the warnings are still printed.
- A row that runs to midnight stops at 24:00.
- Broadcasts of one program that touch or overlap become one stretch on the air. So do two whose gap
  is filled by a lead-in.
- A lead-in with no room on its transmitter is a clash, even where one of the two programs gives way.
  It's never cut short.
- A lead-in that would begin before the year 0000 is an error, as a broadcast there is. That's judged
  before giving way.
- An error in a lead-in's length is at the program's first line, even if the clause is on a later one.
- Rows follow the order of the transmitters, then of the programs in the source, and then of their
  first minutes.
- A row's first and last dates are days on which it's on the air.
- No two programs may have the same name, and nor may two zones, transmitters or lists of dates.
- Names are the same if they differ only in spacing, in invisible characters or in how an accent was
  typed, so a phrase or `--transmitter` finds a name by any of those spellings. Rows and messages
  about the schedule spell it as it was declared, without any direction marks. Invisible control
  characters, such as U+202E, are an exception: a source can't have one in a name.
- Names in different scripts differ, even where they look alike, as a Latin and a Cyrillic A do.
- A name has to have a visible character. A blank Braille cell counts as one.
- After `except on` or `only on`, a date is a date even if a list has it as its name. In quotes, it's
  the list.
- In a source that declares no transmitter, `via` gets the error that there's no transmitter with
  that name, and `gives way to` the error that the programs share none.
- In the middle of a list, `via` and `with` are still names if they're in quotes, or a comma, `and` or
  the statement's end follows. So is `with` if a clause follows, and so is `via` then, if the source
  declares no transmitter.
- `except on` wins over `only on`, and `only on` never adds a day that the weekdays or the season
  leave out.
- `weekdays` is Monday to Friday in every zone.
- With `from … to`, a treatment moves only an end that's in doubt. It's an error if that leaves no
  time on the air.
- Times that could mean two things are errors: a bare `7:30`, a start at `midnight`, a stop that
  equals its start, and `from 10:00 to 11:00 pm`.
- The morning's hours are one to eleven, the afternoon's twelve to six, and the evening's four to
  eleven.
- An offset is less than 24 hours, and two clock changes can't be so close that the local times they
  skip or repeat overlap.
- Lines end in LF or CR LF. Any other line break, such as a lone CR, is an error if text follows it
  on the same line, even in a comment.
- After a comment's `#`, a line break of any kind counts as the line's end, but a no-break space
  doesn't count as a space.
- A comment's first word ends where a statement's would, so `#season:` is a statement that's
  commented out, and `# programs`, `# zone-wide` and `# "zone"` aren't. Tabs may come before it.
- Byte-order marks at the start of any line are ignored, so files can be joined by `cat`. One inside
  a comment is an error, since `cat` may have put a file's first line there.
- A zone is held to the season if any program names it, even one that's never due. Each zone that
  falls short gets one error, at its first line, and these follow the order of the zones.
- Errors come in stages: words, then the season, zones, dates and transmitters, then phrases, then
  the programs that they give way to, then circles, then zones that aren't known all season, then
  times in doubt, and then clashes. A stage's errors hide those of the later ones. The stage of
  words, which includes comments, gives just the first error in each file.
