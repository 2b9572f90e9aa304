# Reviews

## 2027-01-08, after lead-ins (at 0dacc81)

I found no bug.

### What I tried
- 12,000 random sources, against a minute-by-minute model of my own, written from README.md. They had
  clock changes close together, every treatment, lead-ins, up to three transmitters, giving way, and
  clauses in any order. The rows' minutes, the warnings, the clash reports and the exit codes agreed.
- The edges of lead-in lengths, times, dates and the years 0000 and 9999. `via` and `with` as names,
  and names in other scripts. 6,000 garbled sources, and one cut short at every byte, gave no panic.
- A file given twice, through a link or through a pipe, a folder, UTF-16, Latin-1, the program's own
  output as input, and a full or closed standard output or standard error.
- Large sources. 24,000 programs with lead-ins on 500 transmitters took 2 s for a year. The slowest
  was 1,000 daily programs that each give way to all the earlier ones, at 12 s.

### For the owner to decide
I saw each of these. They're within the rules as written, but could hurt a scheduler.

1. **A clock table that lacks a change gives wrong rows, with no message.** README.md names this gap.
   With `zone X: +01:00, +02:00 from 2027-03-28 01:00 UTC`, a program at 19:00 stays at 17:00 UTC in
   November, an hour early. A table that's cut short after its spring line does just this.
2. **So does a broadcast that runs past the last known date.** README.md names this too. With
   `zone Y: +02:00, known from 2027-04-01 to 2027-10-30` for Berlin, `Sat from 22:00 to 06:00 in Y`
   stops at 04:00 UTC on 31 October. With that night's change in the table, it's 05:00.
3. **Commenting out a program's first line gives its other lines to the program above.** Here News
   gets an hour of lead-in and goes out on one day only, with exit code 0 and no warning:

       program News: weekdays at 19:00 for 30 minutes in Berlin
       # program Old: daily at noon for an hour in Berlin,
         with an hour of lead-in, only on 2027-03-23

4. **A lead-in and `gives way to` can't be used where the two programs meet.** This is the open
   question in NOTES.md. If Music, from 18:00 to 22:00, gives way to News at 19:00, a lead-in on
   either one is a clash, and there are no rows. That's the ticket's News with README.md's Music.
5. **Last year's holidays are accepted without a word.** If `except on holidays` names an empty list,
   or one with only 2026 dates in a 2027 season, the program goes out on every holiday.
6. **A lead-in can remove a stop.** `daily from 00:00 to 23:58`, with 3 minutes of lead-in, stays on
   all season. NOTES.md says so, but the ticket says that a lead-in makes no program stop later.
7. **`--transmitter=A --transmitter=B` prints only B's rows,** with exit code 0. That table has no
   transmitter column, so nothing shows that A's are missing.

Two errors could be clearer, though both sources are rightly refused. A misspelled `lead-in` gets
"expected 'of lead-in', but found 'of'". And `with an hour and 5 minutes of lead-in` on a later line
gets "expected 'of lead-in'" at that line, where other bad lengths get the program's first line.

### What's called proved
In a copy, I planted three slips together, and `stet prove` still passed:
- The table left out every row after the third.
- The table put the first transmitter's name on every row.
- A season that ends on a zone's last known date was refused.

README.md could be read as ruling these out by proof, and now says that they're only tested.

## 2027-01-08, a second look (at 0c6dff2)

I found no bug. The code is the same as in the review above, so I tried what that one left out.

### What I tried
- 20,000 random sources, against builds from before lead-ins, before transmitters and before known
  dates, with names such as `via`, `with`, `and` and `to`. The rows and exit codes were the same, and
  so were the warnings in the two later builds.
- 1990 to 2037 in all 599 real zones, against Python's zoneinfo, with `from … to`, lead-ins, either
  clock and `cancel`. The minutes and the warnings agreed. Four zones were refused, rightly, since a
  treatment left a broadcast no time.
- 2,000 sources with transmitters, shuffled and split between two files, one with CR LF. The exit
  codes, rows and warnings stayed the same but for order and line numbers, and `--transmitter`
  printed just its part of the table.
- 3,000 random webs of `gives way to`, for the lines and words of the errors about circles.
- Every minute of the day in each way of writing it, malformed dates and lengths, wide and invisible
  characters in names, and file names that aren't UTF-8.
- Warnings to a pipe with no reader, slow pipes that don't block, and a limit on the output's size.
- 20,000 files, 200,000 dates in a list, 20,000 lists in a clause, and ten years of a program on 20
  transmitters that gives way to 36,000 others. Each took under 2 s.

### For the owner to decide
These go on from the seven above. I saw each of them, with the zones in examples/clocks.txt.

8. **Two seasons in a row can book a transmitter twice where they meet.** A broadcast isn't cut at
   a season's edge, and clashes and giving way are only judged within one season.

       transmitter Nauen
       program Music: daily from 18:00 to 22:00 in "New York", via Nauen, gives way to News
       program News: daily at 06:00 for 30 minutes in Kathmandu, via Nauen

   The season 2027-03-28 to 2027-10-30 puts Music on Nauen from 00:00 to 02:00 on 31 October. The
   season 2027-10-31 to 2027-12-31 puts News there from 00:15 to 00:45 that day. Both exit with 0
   and no warning. Compiled as one season, Music makes room.
9. **A `#` in a transmitter's name, without quotes, drops the rest of the line with no message.**
   README.md asks for the quotes, but here what's left of each line is still valid:

       dates holidays: 2027-05-06
       transmitter Nauen #2: 5 minutes between programs
       program News: weekdays at 19:00 for 30 minutes in Berlin, via Nauen #2, except on holidays
       program Music: weekdays at 19:30 for 30 minutes in Berlin, via Nauen #2

   In the summer season, the rows are for `Nauen`, News goes out on the holiday, and Music follows it
   with no changeover. With the quotes, it's a clash.
10. **A season with no end lasts one day.** `season: 2027-03-28` compiles, and a daily program gets
    one day's rows with no message. The tests rely on that, but README.md gives only `DATE to DATE`.
11. **Some likely slips give very long broadcasts, with no message.** `from 10 pm to 12 pm` and
    `from 10:00 to midnight` each last 14 hours. `weekdays at 19:00 for 30 hours` overlaps itself,
    and stays on from Monday to Saturday.
12. **A name with a mark of text direction is refused.** U+200E, U+200F and U+061C are common in
    pasted Arabic, Persian and Hebrew. They get "this line has a control character", which doesn't
    say which or where, and they can't be seen. NOTES.md says that a phrase finds a name whatever its
    invisible characters, and gives no exception. `--transmitter` does ignore these marks.

One warning gives the wrong reason. `from 02:30 to 03:31 in Berlin, if skipped use the old clock` is
rightly 60 minutes shorter on 2027-03-28, but not "because the clocks change during it". They change
half an hour before it starts.
