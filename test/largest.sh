#!/bin/sh
# Runs the longest season that can be written, and a source with very many programs.
set -eu
. "$(dirname "$0")/helpers.sh"

awk 'BEGIN {
  print "season: 0000-01-01 to 9999-12-31"
  print "zone Here: +00:00"
  for (year = 0; year < 10000; year++)
    printf "  +01:00 from %04d-03-28 01:00 UTC, +00:00 from %04d-10-28 01:00 UTC\n", year, year
  print "dates holidays:"
  for (year = 0; year < 10000; year++) printf "  %04d-07-01\n", year
  print "program News: daily at noon for an hour in Here, except on holidays"
  print "program Relay: daily from 00:00 to 24:00 in Here"
}' > long
expect_exit 0 "$PROGRAM" long

# News has 10,001 winters and two halves of each summer. Relay never goes off the air.
expect_rows 30002
expect_lines 1 '^0000-01-01  9999-12-31  MTWTFSS  00:00  24:00  Relay$' out

awk 'BEGIN {
  print "season: 2027-01-01 to 2027-12-31"
  print "zone Here: +01:00, +02:00 from 2027-03-28 01:00 UTC, +01:00 from 2027-10-31 01:00 UTC"
  for (n = 0; n < 50000; n++) printf "program p%d: weekdays at 7 pm for an hour in Here\n", n
}' > wide
expect_exit 0 "$PROGRAM" wide
expect_rows 150000

# Each program has a zone of its own, and a wrong year.
awk 'BEGIN {
  for (n = 0; n < 50000; n++) {
    printf "zone z%d: +01:00, +02:00 from 2027-03-28 01:00 UTC\n", n
    printf "program p%d: daily at 7 pm for an hour in z%d, only on 2026-07-01\n", n, n
  }
}' > silent
echo 'season: 2027-03-28 to 2027-10-30' > season
expect_exit 0 "$PROGRAM" season silent
expect_rows 0
expect_lines 50000 'has no broadcasts this season' err

echo 'season: 2028-03-26 to 2028-10-28' > season
expect_refusal "$PROGRAM" season silent
expect_lines 50000 'is only known from 2027-01-01 to 2027-12-31' err

# Each of the 50,000 programs has the longest lead-in.
sed '/^program/s/$/, with an hour of lead-in/' wide > early
expect_exit 0 "$PROGRAM" early
expect_rows 150000
expect_lines 100000 '17:00  19:00' out
expect_lines 50000 '16:00  18:00' out
