# Notes

## Open questions
- **Should a byte-order mark inside a comment be an error?** It isn't. If a file ends in a comment
  with no line end, `cat` puts the next file's first line inside that comment, and it's lost with no
  message. Refusing the mark would catch that, but only where the next file has one.

## Rules that must always hold
1. The rows put a program on the air in exactly the minutes that its phrase describes.
2. No minute of a program is in two rows.
3. No row runs past midnight, and a broadcast that lands on another day in universal time is listed
   under that day's date and weekday.
4. Listeners hear a program start when their own clocks show its time, all season.
5. A start, or the last minute before a written stop, that a clock change skips or repeats is never
   guessed at. Either the phrase says how to treat it, or it's reported and there are no rows.
6. Each row names the phrase that it came from.
7. The list is short: a program's rows with the same hours are as few as they can be without their
   date ranges overlapping.
8. When there's a table, every program has either a row or the warning that it has none.
9. A source that compiled before a change to the program, and still does, has the same rows.
10. No rows are printed for a season that passes the known dates of a zone that it uses.

## Other rules
- A season is in the listeners' dates. A broadcast belongs to the date on which it starts for them,
  and is never cut at a season's edge, so a row's dates can lie outside the season.
- A clock change in the middle of a broadcast doesn't stop the compilation.
- It's the minute before a written stop that can be in doubt. Where the clocks move between 02:00
  and 03:00, `from 01:00 to 02:00` is never in doubt, and `from 01:00 to 03:00` is.
- `use both clocks` with only one end repeated gives one unbroken broadcast.
- Every `from … to` broadcast whose real length isn't its written one gets a warning, whether or not
  a treatment decided an end. With `use both clocks`, each of the two is judged before they're
  joined, and the same warning isn't given twice. A canceled broadcast gets none.
- A program with no rows gets one warning at its line, whatever the cause.
- Warnings follow the order of the programs, and then of their dates.
- Warnings change neither the rows nor the exit code, even if they can't be written.
- Two programs may be on the air at once.
- A row that runs to midnight stops at 24:00.
- Broadcasts of one program that touch or overlap become one stretch on the air.
- Rows follow the order of the programs in the source, and then of their first minutes.
- A row's first and last dates are days on which it's on the air.
- No two programs may have the same name, and nor may two zones or two lists of dates.
- Names are the same if they differ only in spacing, in invisible characters or in how an accent was
  typed, so a phrase finds a zone or a list by any of those spellings.
- Names in different scripts differ, even where they look alike, as a Latin and a Cyrillic A do.
- A name has to have a visible character. A blank Braille cell counts as one.
- After `except on` or `only on`, a date is a date even if a list has it as its name. In quotes, it's
  the list.
- `except on` wins over `only on`, and `only on` never adds a day that the weekdays or the season
  leave out.
- `weekdays` is Monday to Friday in every zone.
- With `from … to`, a treatment moves only an end that's in doubt. It's an error if that leaves no
  time on the air.
- Times that could mean two things are errors: a bare `7:30`, a start at `midnight`, a stop that
  equals its start, and `from 10:00 to 11:00 pm`.
- The morning's hours are one to eleven, the afternoon's twelve to six, and the evening's four to
  eleven.
- An offset is less than 24 hours, and two clock changes can't be so close that the local times they
  skip or repeat overlap.
- Lines end in LF or CR LF. Any other line break, such as a lone CR, is an error if text follows it
  on the same line, even in a comment.
- Byte-order marks at the start of any line are ignored, so files can be joined by `cat`.
- A zone is held to the season if any program names it, even one that's never due. Each zone that
  falls short gets one error, at its first line, and these follow the order of the zones.
- Errors come in stages: words, then the season, zones and dates, then phrases, then zones that
  aren't known all season, and then times in doubt. A stage's errors hide those of the later ones.
