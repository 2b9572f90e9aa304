# Notes

## Open questions
SPEC.md leaves these open. Each has the answer that the program gives today.

- **Is a season in the listeners' dates or in universal ones?** The listeners'. A broadcast belongs
  to the date on which it starts for them, and is never cut at a season's edge, so a row's dates can
  lie outside the season.
- **Should a clock change in the middle of a broadcast stop the compilation?** It doesn't, since
  neither the start nor the stop is in doubt. `from 01:00 to 04:00` follows the clock, with a warning
  that it's shorter or longer that night. `at 01:00 for 3 hours` keeps its length, with no warning.
- **Should there be a warning whenever a broadcast's length changes?** There's none on a day when a
  treatment decides one of its ends, so `from 02:30 to 03:31` by the old clock can quietly last one
  minute. A second change during that broadcast isn't reported either, and nor are two that cancel
  out. The alternative is a warning for every change that a broadcast touches.
- **Is it the written stop that can be in doubt, or the minute before it?** The minute before. Where
  the clocks move between 02:00 and 03:00, `from 01:00 to 02:00` is never reported. `from 01:00 to
  03:00` is, and by the old clock it runs to 04:00 in spring, over a program that starts at 03:00.
  The alternative is to look up the stop itself, which would report the first and not the second.
- **What should `use both clocks` do if only one end is repeated?** It gives one unbroken broadcast,
  so `from 01:00 to 02:30` is also on the air from the first 02:30 until the clocks go back. The
  alternative is to go off the air whenever the clocks are outside its hours.
- **Should a table of clock changes say how long it's good for?** It doesn't, and its last offset
  holds forever. So the summer of 2028 with the table for 2027 is an hour out, with no message. The
  alternative is a last date for each zone, and an error for a season that passes it.
- **Should a program with no rows get a warning?** It gets none, and isn't an error, so a wrong year
  after `only on` quietly takes it off the air.
- **Should names that only look alike in some fonts be refused?** They aren't. A Latin and a Cyrillic
  A count as different, and a blank Braille cell counts as visible. Refusing them takes Unicode's
  table of confusable characters, and would refuse some honest names in two scripts.
- **May two programs be on the air at once?** Yes. A service has several transmitters, and the source
  doesn't say which one carries what.
- **Do the transmitters take 24:00 as a stop?** It's assumed that they do. 23:59 would lose a minute.

## Rules that must always hold
1. The rows put a program on the air in exactly the minutes that its phrase describes.
2. No minute of a program is in two rows.
3. No row runs past midnight, and a broadcast that lands on another day in universal time is listed
   under that day's date and weekday.
4. Listeners hear a program start when their own clocks show its time, all season.
5. A start, or the last minute before a written stop, that a clock change skips or repeats is never
   guessed at. Either the phrase says how to treat it, or it's reported and there are no rows.
6. Each row names the phrase that it came from.
7. The list is short: a program's rows with the same hours are as few as they can be without their
   date ranges overlapping.

## Other rules
- Broadcasts of one program that touch or overlap become one stretch on the air.
- Rows follow the order of the programs in the source, and then of their first minutes.
- A row's first and last dates are days on which it's on the air.
- No two programs may have the same name, and nor may two zones or two lists of dates.
- Names are the same if they differ only in spacing, in invisible characters or in how an accent was
  typed, so a phrase finds a zone or a list by any of those spellings.
- A name has to have a visible character.
- After `except on` or `only on`, a date is a date even if a list has it as its name. In quotes, it's
  the list.
- `except on` wins over `only on`, and `only on` never adds a day that the weekdays or the season
  leave out.
- `weekdays` is Monday to Friday in every zone.
- With `from … to`, a treatment moves only an end that's in doubt. It's an error if that leaves no
  time on the air.
- Times that could mean two things are errors: a bare `7:30`, a start at `midnight`, a stop that
  equals its start, and `from 10:00 to 11:00 pm`.
- The morning's hours are one to eleven, the afternoon's twelve to six, and the evening's four to
  eleven.
- An offset is less than 24 hours, and two clock changes can't be so close that the local times they
  skip or repeat overlap.
- Lines end in LF or CR LF. Any other line break, such as a lone CR, is an error if text follows it
  on the same line, even in a comment.
- Errors come in stages: words, then the season, zones and dates, then phrases, and then times in
  doubt. A stage's errors hide those of the later ones.
