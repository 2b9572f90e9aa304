# Notes

## Open questions
None.

## Rules that must always hold
Where there are transmitters, rules 1, 3 and 6 hold for each program on each of its transmitters.

1. The rows put a program on the air in exactly the minutes that its phrase describes, less those
   that it gives way, and in its lead-in before each time that it comes on the air. Each of those
   minutes is in just one row, which names the program.
2. No row runs past midnight, and a broadcast that lands on another day in universal time is listed
   under that day's date and weekday.
3. Listeners hear a program start when their own clocks show its time, all season, unless it gives
   way then.
4. A lead-in makes no program stop earlier or later, and changes no other program's rows. If it
   fills the gap since its program was last on, the two stretches become one.
5. A local time is never guessed at. There are no rows if a clock change skips or repeats a start, or
   the last minute before a written stop, and the phrase doesn't say how to treat it. Nor are there
   any for a season that passes the known dates of a zone that it uses. Both are reported.
6. The list is short: a program's rows with the same hours are as few as they can be without their
   date ranges overlapping.
7. When there's a table, every program has either a row or the warning that it has none.
8. No season gives a transmitter two programs in one minute, or less than its changeover between
   two, and a lead-in counts as part of its program. Nor do two seasons in a row, if they give it the
   same changeover and neither warns about the other.
9. A source that compiled before a change to the program, and still does, has the same rows.

## Other rules
These are the ones that neither SPEC.md nor README.md gives.

### Times and dates
- Times that could mean two things are errors: a bare `7:30`, a start at `midnight`, a stop that
  equals its start, and `from 10:00 to 11:00 pm`.
- The morning's hours are one to eleven, the afternoon's twelve to six, and the evening's four to
  eleven.
- `weekdays` is Monday to Friday in every zone.
- An offset is less than 24 hours, and two clock changes can't be so close that the local times they
  skip or repeat overlap.
- `use both clocks` with only one end repeated gives one unbroken broadcast.
- Whether a lead-in would begin before the year 0000, which is an error, is judged before giving way.
- A changeover may be written as `0 minutes`.

### Names
- No two programs may have the same name, and nor may two zones, transmitters or lists of dates.
- Names are the same if they differ only in spacing, in invisible characters or in how an accent was
  typed, so a phrase or `--transmitter` finds a name by any of those spellings. Names in different
  scripts differ, even where they look alike, as a Latin and a Cyrillic A do.
- Rows and messages about the schedule spell a name as it was declared, without any direction marks.
- A name has to have a visible character. A blank Braille cell counts as one.
- After `except on` or `only on`, a date is a date even if a list has it as its name. In quotes, it's
  the list.
- In the middle of a list, `via` and `with` are names if they're in quotes, or a comma, `and` or the
  statement's end follows. So is `with` if a clause follows, and so is `via` then, if the source
  declares no transmitter.

### Lines and comments
- Lines end in LF or CR LF. Any other line break, such as a lone CR, is an error if text follows it
  on the same line, even in a comment.
- After a comment's `#`, a line break of any kind counts as the line's end, but a no-break space
  doesn't count as a space.
- A comment's first word ends where a statement's would, so `#season:` is a statement that's
  commented out, and `# programs`, `# zone-wide` and `# "zone"` aren't. Tabs may come before it.
- Byte-order marks at the start of any line are ignored, so files can be joined by `cat`.

### Errors
- Errors come in stages: words, then the season, zones, dates and transmitters, then phrases, then
  the programs that they give way to, then circles, then zones that aren't known all season, then
  times in doubt, and then clashes. A stage's errors hide those of the later ones. The stage of
  words, which includes comments, gives just the first error in each file.
- An error in a lead-in's length is at the program's first line, even if the clause is on a later one.
- In a source that declares no transmitter, `via` gets the error that there's no transmitter with
  that name, and `gives way to` the error that the programs share none.
- A circle of programs that give way is an error even if no one transmitter carries them all. Each
  program on it gets one error.
- A zone is held to the season even if the programs that name it are never due. Each zone that falls
  short gets one error, at its first line, and these follow the order of the zones.

### Rows and warnings
- Within each transmitter, or where there are none, rows follow the order of the programs in the
  source, and then of their first minutes.
- Warnings follow the order of the programs, and are at their lines. A program with no rows at all
  gets just one. Any other's go by their dates, and then come those for the transmitters on which it
  has nothing left, in declared order.
- The two broadcasts of `use both clocks` don't get the same warning twice, and a canceled broadcast
  gets none.
- The warnings about other seasons come last, at each transmitter's first line, in declared order and
  with "from" before "until". They write a time as its row does, so a stop may be 24:00.
- Warnings are printed even if `--transmitter` has an unknown name. If they can't be written, that
  changes neither the rows nor the exit code.
