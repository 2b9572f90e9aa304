#!/bin/sh
# Tests the output and exit codes of the built program, $PROGRAM. It runs in an empty folder.
set -eu
. "$(dirname "$0")/helpers.sh"

cat > in <<'END'
season: 2027-03-01 to 2027-03-31
zone Boston: -05:00, -04:00 from 2027-03-14 07:00 UTC
program News: weekdays at seven in the evening for an hour in Boston
END
cat > expected <<'END'
first       last        days     start  stop   program
2027-03-02  2027-03-13  .TWTFS.  00:00  01:00  News
2027-03-15  2027-03-31  MTWTF..  23:00  24:00  News
END
expect_exit 0 "$PROGRAM" in
diff expected out

echo 'program Early: daily at 02:30 for an hour in Boston' > early
expect_refusal "$PROGRAM" in early
expect_lines 1 "early:1: 'Early' of 2027-03-14 starts at a local time that's skipped" err

echo 'program Special: daily at noon for an hour in Boston, only on 2026-03-01' > special
expect_exit 0 "$PROGRAM" in special
expect_lines 1 "warning: special:1: 'Special' has no broadcasts this season" err
diff expected out

if [ -e /dev/full ]; then
  expect_exit 0 sh -c '"$PROGRAM" in special 2> /dev/full'
  diff expected out

  expect_exit 3 sh -c '"$PROGRAM" in > /dev/full'
  expect_lines 1 'the output is incomplete' err
fi

expect_exit 2 "$PROGRAM" missing
expect_lines 1 'no such file or folder' err

expect_exit 0 "$PROGRAM" --help
expect_lines 1 usage out
