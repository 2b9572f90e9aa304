#!/bin/sh
# Runs sources with transmitters: the longest season, and very many programs or transmitters.
set -eu
. "$(dirname "$0")/helpers.sh"

cat > long <<'END'
season: 0000-01-01 to 9999-12-31
zone Here: +00:00
transmitter A: 5 minutes between programs
program Relay: daily from 00:00 to 24:00 in Here, via A, gives way to News
program News: daily at noon for an hour in Here, via A
END
cat > expected <<'END'
first       last        days     start  stop   transmitter  program
0000-01-01  9999-12-31  MTWTFSS  00:00  11:55  A            Relay
0000-01-01  9999-12-31  MTWTFSS  13:05  24:00  A            Relay
0000-01-01  9999-12-31  MTWTFSS  12:00  13:00  A            News
END
expect_exit 0 "$PROGRAM" long
diff expected out
expect_lines 1 "'A' is on the air until 9999-12-31 24:00 UTC" err

# The longest lead-in, every day, with just the changeover before it.
cat > early <<'END'
season: 0000-01-01 to 9999-12-31
zone Here: +00:00
transmitter A: 5 minutes between programs
program Relay: daily from 00:00 to 10:55 in Here, via A, gives way to News
program News: daily at noon for an hour in Here, via A, with an hour of lead-in
END
cat > expected <<'END'
first       last        days     start  stop   transmitter  program
0000-01-01  9999-12-31  MTWTFSS  00:00  10:55  A            Relay
0000-01-01  9999-12-31  MTWTFSS  11:00  13:00  A            News
END
expect_exit 0 "$PROGRAM" early
diff expected out

cat > month <<'END'
season: 2027-01-01 to 2027-01-31
zone Here: +00:00
transmitter A: 5 minutes between programs
END

# Every program clashes with every other.
awk 'BEGIN {
  for (n = 0; n < 50000; n++) printf "program p%d: daily at noon for an hour in Here, via A\n", n
}' > crowd
expect_refusal "$PROGRAM" month crowd
expect_lines 49999 "with 'p0' on 'A', first at 2027-01-01 12:00 UTC and last on 2027-01-31" err

# Each gives way to the next, at the other of two times, and one gives way to them all.
awk 'BEGIN {
  for (n = 0; n < 50000; n++) {
    printf "transmitter t%d\n", n
    printf "program p%d: daily at 1%d:00 for an hour in Here, via t%d", n, n % 2, n
    if (n < 49999) printf ", t%d, gives way to p%d", n + 1, n + 1
    print ""
  }
}' > chain
expect_exit 0 "$PROGRAM" month chain
expect_lines 99999 MTWTFSS out

sed '$s/$/, t0, gives way to p0/' chain > circle
expect_refusal "$PROGRAM" month circle
expect_lines 50000 'which makes a circle' err

# One program is on every transmitter, and gives way to a different one on each.
awk 'BEGIN {
  printf "program Filler: daily from 00:00 to 24:00 in Here, via t0"
  for (n = 1; n < 50000; n++) printf ", t%d", n
  printf ", gives way to p0"
  for (n = 1; n < 50000; n++) printf ", p%d", n
  print ""
}' > filler
expect_exit 0 "$PROGRAM" month chain filler
expect_lines 100000 Filler out

# Every transmitter reaches into both of the other seasons, and has a direction mark and a comment.
awk 'BEGIN {
  for (n = 0; n < 50000; n++) {
    printf "transmitter t%d\342\200\217 # one of many\n", n
    printf "# program old%d: daily at noon for an hour in Here\n", n
    printf "program p%d: daily at 00:00 for 25 hours in Here, via t%d, with a minute of lead-in\n", n, n
  }
}' > overrun
expect_exit 0 "$PROGRAM" month overrun
expect_lines 50000 "'t[0-9]*' is on the air from 2026-12-31 23:59 UTC" err
expect_lines 50000 "'t[0-9]*' is on the air until 2027-02-01 01:00 UTC" err
