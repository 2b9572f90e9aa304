# airtime

airtime is a command for the schedulers of a shortwave radio service. They plan programs in their
listeners' local time, such as "weekdays at seven in the evening, except on holidays". Their
transmitters only accept rows with a range of dates, weekdays, and a start and a stop in universal
time (UTC). airtime turns a season of those phrases into a short list of such rows, and allows for
the days on which the listeners' clocks change.

The last section says which of its rules are proved, and which are only tested.

## Compiling a season

You need a table of clock changes, and a season's programs. Both are plain text. The table in
examples/clocks.txt gives each zone's offset from universal time, and then its changes, like this:

    zone Berlin: +01:00
      +02:00 from 2027-03-28 01:00 UTC
      +01:00 from 2027-10-31 01:00 UTC

The season and its programs are in examples/summer.txt:

    season: 2027-03-28 to 2027-10-30
    dates holidays: 2027-05-06, 2027-05-17

    program "Evening News": weekdays at seven in the evening for 30 minutes in Berlin,
      except on holidays
    program Mailbag: Fridays from 9 pm to 10 pm in "New York"
    program Daybreak: Sunday to Friday at 05:30 for an hour in Kathmandu
    program "Night Owl": Sundays at 02:30 for 15 minutes in Sydney,
      if repeated use both clocks, if skipped cancel

From this folder, build the command with the Stet toolchain, and give it both files:

    stet build -o tmp/airtime
    tmp/airtime examples/clocks.txt examples/summer.txt

It prints these rows:

    first       last        days     start  stop   program
    2027-03-29  2027-05-05  MTWTF..  17:00  17:30  Evening News
    2027-05-07  2027-05-14  MTWTF..  17:00  17:30  Evening News
    2027-05-18  2027-10-29  MTWTF..  17:00  17:30  Evening News
    2027-04-03  2027-10-30  .....S.  01:00  02:00  Mailbag
    2027-03-27  2027-10-28  MTWT.SS  23:45  24:00  Daybreak
    2027-03-28  2027-10-29  MTWTF.S  00:00  00:45  Daybreak
    2027-03-27  2027-04-03  .....S.  15:30  15:45  Night Owl
    2027-04-03  2027-09-25  .....S.  16:30  16:45  Night Owl
    2027-10-09  2027-10-23  .....S.  15:30  15:45  Night Owl

A row runs from its first date to its last, and is on the air on both. Its days are marked from
Monday to Sunday, and on each of them it's on from its start up to its stop. Here Friday evening in
New York has become Saturday. No row runs past 24:00, so Daybreak is split in two. A broadcast isn't
cut at the season's edge, so a row's dates can lie outside the season, as Daybreak's first one does.

Errors and warnings go to standard error, each with its file and line. If there's any error, no rows
are printed. A warning changes neither the rows nor the exit code. For example, a program with no
rows, whatever the cause, gets a warning that it has no broadcasts this season.

| Exit code | What it means |
|-|-|
| 0 | The rows were printed. |
| 1 | The source has errors. |
| 2 | The command line is wrong, a file can't be read, or `--transmitter` names none in the source. |
| 3 | The rows couldn't be written. |
| 141 | The rows went to a pipe whose reader has gone. There's no message. |

## Writing a source

All the files that you name count as one source, and its statements may come in any order. A first
source needs only a season, a zone and a program.

| Statement | What it says |
|-|-|
| `season: DATE to DATE` | These are the dates to compile. A source has exactly one season, and it may be a single date, as `season: DATE`. |
| `zone NAME: OFFSET` | Each change follows in order, as `OFFSET from DATE HH:MM UTC`. It may end with `known from DATE to DATE`. |
| `dates NAME: DATE, DATE to DATE, …` | Programs can use this list by its name. |
| `transmitter NAME` | It may go on with `: LENGTH between programs`, its changeover, which is otherwise zero. |
| `program NAME: DAYS HOURS in ZONE` | Any of the clauses below may follow, once each. |

A statement starts at the left margin, and indented lines continue it. Case matters only in names,
and a name with a space, a comma, a colon or a `#` goes in double quotes. A `#` and a space start a
comment, which runs to the end of the line.

- DAYS is `daily`, `weekdays`, `weekends`, or a list such as `Mondays, Wed and Fri to Sun`.
- HOURS is `at TIME for LENGTH`, or `from TIME to TIME`. A stop before its start is on the next day.
- TIME is like `19:30`, `7:30 pm`, `7pm`, `seven in the evening` or `noon`. A stop may also be
  `midnight` or `24:00`.
- LENGTH is like `30 minutes`, `an hour` or `2 hours 15 minutes`.

Days and dates, including the season's, are the listeners'. They go by the day on which a broadcast
starts. Broadcasts of one program that touch or overlap become one stretch on the air.

| Clause | What it does |
|-|-|
| `except on holidays, 2027-06-01` | It leaves out these dates, ranges and lists. |
| `only on 2027-07-01 to 2027-08-31` | It leaves out all other dates. |
| `if skipped TREATMENT` | It settles a start or a last minute that the clocks jump over. |
| `if repeated TREATMENT` | It settles a start or a last minute that the clocks show twice. |
| `with 3 minutes of lead-in` | The program comes on the air that much earlier, from 1 minute to 1 hour. |
| `via Nauen, Issoudun` | These transmitters carry the program. Once a source declares any, every program needs this. |
| `gives way to News, Final` | The program makes room for these programs on a transmitter. |

## When the clocks change

A clock change skips some local times, or repeats them. If a program starts at such a time, or has
its last minute before a written stop at one, that's an error unless its phrase gives a treatment.
Where the clocks move between 02:00 and 03:00, here's what becomes of 02:30:

| Treatment | If it's skipped | If it's repeated |
|-|-|-|
| `use the old clock` | 03:30 | the first 02:30 |
| `use the new clock` | 01:30 | the second 02:30 |
| `use both clocks` | not allowed | a broadcast by each |
| `cancel` | no broadcast that day | no broadcast that day |

If the clocks change in the middle of a broadcast, `for` keeps its length. `from … to` keeps its
times, and you get a warning whenever it's shorter or longer than written, even if a treatment has
decided its start or its stop. With `use both clocks`, each of the two broadcasts is judged alone.

## Transmitters

A source may say which transmitters carry each program, as examples/transmitters.txt does:

    season: 2027-03-28 to 2027-10-30
    transmitter Nauen: 5 minutes between programs
    transmitter Issoudun
    program Music: daily from 18:00 to 22:00 in Berlin, via Nauen, Issoudun, gives way to News
    program News: weekdays at 19:00 for 30 minutes in Berlin, via Nauen

Compile it with the same clock table:

    tmp/airtime examples/clocks.txt examples/transmitters.txt

The table then has one more column, and lists the transmitters in the order that they're declared:

    first       last        days     start  stop   transmitter  program
    2027-03-28  2027-10-30  .....SS  16:00  20:00  Nauen        Music
    2027-03-29  2027-10-29  MTWTF..  16:00  16:55  Nauen        Music
    2027-03-29  2027-10-29  MTWTF..  17:35  20:00  Nauen        Music
    2027-03-29  2027-10-29  MTWTF..  17:00  17:30  Nauen        News
    2027-03-28  2027-10-30  MTWTFSS  16:00  20:00  Issoudun     Music

To print one transmitter's rows without that column, name it:

    tmp/airtime --transmitter Issoudun examples/clocks.txt examples/transmitters.txt

That prints only Issoudun's row:

    first       last        days     start  stop   program
    2027-03-28  2027-10-30  MTWTFSS  16:00  20:00  Music

The whole source is still checked, with the same errors and warnings. The option can be given only
once.

Two programs may be on the air at once, unless they share a transmitter. A transmitter's changeover
is how long it has to be off the air between two different programs. It has a clash in any minute
when one program is on, and a different one is also on or has been off for less than the changeover.
That's an error, which any other error hides. A program gets one for each transmitter on which it
clashes with programs earlier in the source, and it names the one that it clashes with soonest, or on
a tie the earliest in the source. Without `gives way to News`, the example would get this message:

    'News' clashes with 'Music' on 'Nauen', first at 2027-03-29 17:00 UTC and last on 2027-10-29

A program that gives way to another loses, on each transmitter that they share, the minutes in which
the other is really on there, and the changeover before and after. So it may start late, stop early
or be split, and clashes are judged on what's left. It doesn't give way to those that the other
gives way to. It's an error to list an unknown program, one twice or one that shares no transmitter,
or to make a circle.

A program that has rows gets a warning for each of its transmitters where nothing is left. Whether a
broadcast is shorter or longer than written is judged once, before giving way.

## Lead-ins

A lead-in puts a program on the air a little before its start. examples/lead_in.txt has one:

    season: 2027-03-28 to 2027-10-30
    program News: weekdays at 19:00 for 30 minutes in Berlin, with 3 minutes of lead-in

Compile it in the same way:

    tmp/airtime examples/clocks.txt examples/lead_in.txt

News starts at 17:00 UTC in summer, and its row now starts three minutes earlier:

    first       last        days     start  stop   program
    2027-03-29  2027-10-29  MTWTF..  16:57  17:30  News

A program gets its lead-in each time that it comes on the air, on each of its transmitters. Those are
real minutes, counted back from the start. A clock change within them needs no treatment, and they go
out even before the season or on a date that the phrase leaves out. A canceled broadcast has none,
and "shorter" and "longer" are judged without them.

A lead-in moves no stop, and changes no other program's rows. So giving way is worked out first, as
if there were no lead-ins. They're then added, and count as time on the air when clashes are judged.
A lead-in therefore needs free time on its transmitter, with the changeover before it. It's never cut
short, and `gives way to` doesn't make room for it. If the example under Transmitters gave a lead-in
to News, it would clash with the end of Music. If it gave one to Music, it would clash where Music
comes back.

## Where two seasons meet

Clashes and giving way are judged within one season, and a broadcast isn't cut at a season's edge.
So two seasons in a row can each compile, and still book a transmitter twice where they meet. One
season can't know the other, so the rows stay as they are, and the transmitter gets a warning
like one of these:

    'Nauen' is on the air from 2027-10-30 23:57 UTC, so check it against the previous season
    'Nauen' is on the air until 2027-10-31 02:00 UTC, so check it against the next season

The first is given if its earliest row starts before 00:00 UTC on the season's first date. The second
is given if its latest stop, plus its changeover, is after 24:00 UTC on the season's last date. If
both seasons give it the same changeover, and neither warns about the other, they don't clash on it.
A source with no transmitters gets neither warning.

If either one warns, check the join. Print both seasons with `--transmitter`, and compare their rows
on the dates around it. No two programs may be on at once, or have less than the changeover between.

Or have the command do it. Compile one season that covers both, with both seasons' programs under
different names, each kept to its own dates by `only on`. A clash at the join is then an error. If
a program of one season gives way to one of the other there, the separate tables still clash, so send
the transmitter the rows of the joint season.

## How long a clock table is good for

The whole season has to lie within the known dates of each zone that a program names, or else it's
an error. A zone can give those dates after its changes. Both ends are included, and they may be
wider or narrower than the changes:

    zone Istanbul: +02:00
      +03:00 from 2016-03-27 01:00 UTC
      known from 2016-01-01 to 2027-10-30

Otherwise it's known from 1 January of its first change's year to 31 December of its last change's
year, by the dates as they're written. A zone with no changes is then known for all dates.

## Mistakes that the command can't catch

The command gives no error or warning for any of these, so check them yourself.

- **A clock table may lack a change within its known dates.** The rows are then wrong. That's so for
  a table that has the spring's change but not the autumn's, one that skips a year, or a zone with no
  changes whose clocks do change.
- **A broadcast may run on past a zone's last known date.** Only the season's dates are checked, so
  it's timed as if the table were complete.
- **A list of holidays may be empty or out of date.** If `except on holidays` names last year's
  dates, the program goes out on all of this year's holidays.
- **A broadcast may have an unlikely length.** `from 10 pm to 12 pm` runs until noon on the next
  day, and so lasts 14 hours.

## Comments and invisible characters

After other text on its line, a `#` needs a space, a tab, another `#` or the line's end straight
after it, so `via Nauen #2` is an error. But `Nauen # 2` still starts a comment, and the name is then
`Nauen`. A byte-order mark inside a comment is an error.

A comment at the left margin ends the statement above if its first word, after any `#`s and spaces,
is `season`, `zone`, `dates`, `transmitter` or `program`. An indented line after it is an error,
unless that's a comment too. So to comment out a statement, put a `#` on each of its lines. Other
comments may stand within a statement.

A source is read as if it had none of the direction marks U+200E, U+200F and U+061C, which often come
with pasted Arabic, Persian and Hebrew. Outside comments, any other control character is an error that
gives its code, unless it's a tab or the like between words.

## What's proved, and what's tested

The proofs cover the middle of the job: from the source as it has been read to the list of rows.
Reading the source, and writing those rows out as a table, are only tested. The proofs hold for every
run that doesn't stop with an internal error (a panic). A few things are checked on each run, and
would stop it that way: some sums and indexes, and that a program is worked out after those that it
gives way to.

### Proved

These rules say when a program goes out, before any giving way or lead-in:

- It's due on just those days of the season that have one of its weekdays, aren't listed after
  `except on`, and are listed after `only on` if it has that clause.
- A broadcast starts when the listeners' clocks show its time, unless they skip that time.
- A broadcast whose times aren't skipped or repeated goes out once. It lasts its length, or exactly
  as long as the clocks are between its start and its stop.
- Each treatment does what the table of treatments says, and moves only a start or a stop that's in doubt.
  Only `cancel` drops a broadcast, and only `use both clocks` doubles one.

These hold of the rows, read as a transmitter would read them, by universal dates and weekdays:

- Each `program` statement that's read becomes one program, and no two have the same name. Every row
  has a program's name.
- Each minute of a program's broadcasts and lead-ins is in exactly one of its rows, and no other
  minute is in any. That covers the split at midnight and the shift of weekday.
- With transmitters, that's so on each one that carries the program, after giving way. It has no rows
  on the others.
- A program that gives way loses just the minutes in which the other is really on that transmitter,
  and the changeover before and after. Lead-ins play no part in that. They're added afterward, before
  each stretch that's left.
- A lead-in never moves the time that a program goes off the air. If it fills the gap since the
  program was last on, the program stays on through that gap.
- Within a season, no transmitter has two programs in one minute, or less than its changeover between
  two. That includes lead-ins.
- A program's rows with the same hours don't overlap in their dates, and are as few as such rows can
  be. With transmitters, that's so on each one.

These are about errors and warnings:

- No program gets any rows if a broadcast that's due has a skipped or repeated time with no
  treatment. The times that count are its start, and the last minute before a written stop.
- No program gets any rows if a day of the season is outside the known dates of a program's zone.
- A source that has been read, and passes the check of known dates, is only refused for a time with
  no treatment, a treatment that leaves a broadcast no time, a broadcast or lead-in outside the years
  0000 to 9999, or a clash.
- Every program has a row, or the warning that it has none.
- A transmitter that's on the air before the season gets the warning about the previous one. One
  that's on the air after it, or still in its changeover, gets the warning about the next.
- If two seasons in a row give a transmitter the same changeover, and neither warns about the other,
  their rows together never clash on it.
- Each amount by which a day's `from … to` broadcast is shorter or longer than written is worked out
  correctly. Turning those amounts into warnings is only tested.

These are about the command itself:

- It compiles as many files as were named, unless its command line is refused, it's asked for help or
  a file can't be read.
- It prints a table just when the source compiles, unless `--transmitter` names none in the source,
  and then it exits with 2.
- The code that writes the table is given all the rows, or all of the named transmitter's, and no
  others. The warnings go to standard error first, in order.
- Apart from help, it exits with 0 just when the table has been printed.

### Only tested

Tests check the following, and no proof covers it:

- Reading the files, cutting them into statements, and turning words into times, lengths, weekdays,
  dates, zones, transmitters, lead-ins and treatments. That includes refusing `if skipped use both
  clocks` or a lead-in's length, ignoring or refusing byte-order marks, ignoring direction marks, and
  the errors about comments and control characters.
- That `--transmitter` is refused if it's given twice.
- Working out a zone's known dates, and that a season within them passes the check.
- Finding the names after `via` and `gives way to`, and refusing bad lists and circles.
- That names which look the same count as one.
- That the printed table has one line for each row, in the right order, with the right dates, days,
  times, transmitter and program.
- That broadcasts which touch are joined, and that a row's first and last dates are on the air.
- That a lead-in leaves the other programs' rows written just as they were. Their minutes are proved
  to stay the same.
- That `via` and `with` can also be names.
- Which errors and other warnings are listed, with their lines, dates, words and order, and that a
  program with rows isn't said to have none. That includes the program and the minutes that a clash
  names, and the warning for a transmitter where nothing is left.
- That a warning about another season has the right line and time, and is never given without cause.
- That naming a zone or a list of dates many times doesn't multiply its memory, and that a source
  with no transmitters holds only one program's minutes at a time.

The tests draw sources of up to three programs in two zones, and compare the printed rows, the
warnings and the reports of times in doubt with a minute-by-minute model. The number of rows is
compared with an exhaustive search. Other tests draw clock tables and seasons around the ends of
years, and compare the errors with the rule for known dates. A second model does the rows, the
clashes and the warnings of up to five programs on two transmitters. Both models have lead-ins, and
the second one's sources are also compiled with and without one, and compared. Two seasons in a row
are drawn too, and their printed rows searched for a clash with no warning. The built program is
compared with Python's zoneinfo for a year of every real zone, and is run on a season of 10,000
years, and on 50,000 programs, zones or transmitters.
