#!/bin/sh
# Runs the longest season that can be written, and a source with very many programs.
set -eu

expect_rows() {
  rows=$(($(wc -l < out) - 1))
  [ "$rows" = "$1" ] || { echo "expected $1 rows, but got $rows"; exit 1; }
}

awk 'BEGIN {
  print "season: 0000-01-01 to 9999-12-31"
  print "zone Here: +00:00"
  for (year = 0; year < 10000; year++)
    printf "  +01:00 from %04d-03-28 01:00 UTC, +00:00 from %04d-10-28 01:00 UTC\n", year, year
  print "dates holidays:"
  for (year = 0; year < 10000; year++) printf "  %04d-07-01\n", year
  print "program News: daily at noon for an hour in Here, except on holidays"
  print "program Relay: daily from 00:00 to 24:00 in Here"
}' > long
"$PROGRAM" long > out 2> warnings

# News has 10,001 winters and two halves of each summer. Relay never goes off the air.
expect_rows 30002
grep -qx '0000-01-01  9999-12-31  MTWTFSS  00:00  24:00  Relay' out

awk 'BEGIN {
  print "season: 2027-01-01 to 2027-12-31"
  print "zone Here: +01:00, +02:00 from 2027-03-28 01:00 UTC, +01:00 from 2027-10-31 01:00 UTC"
  for (n = 0; n < 50000; n++) printf "program p%d: weekdays at 7 pm for an hour in Here\n", n
}' > wide
"$PROGRAM" wide > out
expect_rows 150000

expect_messages() {
  count=$(grep -c "$2" messages)
  [ "$count" = "$1" ] || { echo "expected $1 of '$2', but got $count"; exit 1; }
}

# Each program has a zone of its own, and a wrong year.
awk 'BEGIN {
  for (n = 0; n < 50000; n++) {
    printf "zone z%d: +01:00, +02:00 from 2027-03-28 01:00 UTC\n", n
    printf "program p%d: daily at 7 pm for an hour in z%d, only on 2026-07-01\n", n, n
  }
}' > silent
echo 'season: 2027-03-28 to 2027-10-30' > season
"$PROGRAM" season silent > out 2> messages
expect_rows 0
expect_messages 50000 'has no broadcasts this season'

echo 'season: 2028-03-26 to 2028-10-28' > season
code=0
"$PROGRAM" season silent > out 2> messages || code=$?
test "$code" = 1
test ! -s out
expect_messages 50000 'is only known from 2027-01-01 to 2027-12-31'

# Each of the 50,000 programs has the longest lead-in.
sed '/^program/s/$/, with an hour of lead-in/' wide > early
"$PROGRAM" early > out
expect_rows 150000
test "$(grep -c -e '17:00  19:00' -e '16:00  18:00' out)" = 150000
