#!/usr/bin/env python3
"""Compiles a year in every real time zone, and compares the rows with Python's zoneinfo.

The year is 2011, when Samoa skipped a whole day and Russia never put its clocks back.
"""
import os
import subprocess
import sys
from collections import defaultdict
from datetime import datetime, timedelta, timezone
from pathlib import Path
from zoneinfo import ZoneInfo, available_timezones

FIRST, LAST = datetime(2011, 1, 1), datetime(2011, 12, 31)
DAY = 1440
LENGTH = 20
WEEKDAYS = {4: "Fridays", 5: "Saturdays", 6: "Sundays"}
STARTS = [0, 90, 135, 1430]
CLOCKS = ["old", "new"]  # A clock's index is the `fold` that Python reads it with.


def days(first, last):
    return [first + timedelta(days=n) for n in range((last - first).days + 1)]


def universal(local, zone=timezone.utc, fold=0):
    return int(local.replace(tzinfo=zone, fold=fold).timestamp()) // 60


def digits(minutes):
    return f"{minutes // 60:02}:{minutes % 60:02}"


def minutes_in(text):
    return int(text[:2]) * 60 + int(text[3:])


def offset_at(zone, minute):
    return datetime.fromtimestamp(minute * 60, zone).isoformat()[-6:]


def zone_lines(zone):
    start, stop = universal(FIRST) - 2 * DAY, universal(LAST) + 3 * DAY
    yield f"zone {zone.key}: {offset_at(zone, start)}"
    for day in range(start, stop, DAY):
        offset = offset_at(zone, day + DAY)
        if offset != offset_at(zone, day):
            at = next(m for m in range(day, day + DAY + 1) if offset_at(zone, m) == offset)
            moment = datetime.fromtimestamp(at * 60, timezone.utc)
            yield f"  {offset} from {moment:%Y-%m-%d %H:%M} UTC"


def described_minutes(zone, start, fold):
    minutes = set()
    for day in days(FIRST, LAST):
        if day.weekday() in WEEKDAYS:
            first = universal(day + timedelta(minutes=start), zone, fold)
            minutes.update(range(first, first + LENGTH))
    return sorted(minutes)


def transmitted_minutes(table):
    by_program = defaultdict(list)
    for row in table.splitlines()[1:]:
        first, last, weekdays, start, stop, name = row.split()
        for day in days(datetime.fromisoformat(first), datetime.fromisoformat(last)):
            if weekdays[day.weekday()] != ".":
                midnight = universal(day)
                by_program[name] += range(midnight + minutes_in(start), midnight + minutes_in(stop))
    return {name: sorted(minutes) for name, minutes in by_program.items()}


def check(zone):
    lines = [f"season: {FIRST.date()} to {LAST.date()}", *zone_lines(zone)]
    expected = {}
    for start in STARTS:
        for fold, clock in enumerate(CLOCKS):
            name = f"{clock}-{start}"
            expected[name] = described_minutes(zone, start, fold)
            lines += [
                f"program {name}: {', '.join(WEEKDAYS.values())}",
                f"  at {digits(start)} for {LENGTH} minutes in {zone.key},",
                f"  if skipped use the {clock} clock, if repeated use the {clock} clock",
            ]

    Path("source").write_text("\n".join(lines))
    table = subprocess.check_output([os.environ["PROGRAM"], "source"], text=True)
    if transmitted_minutes(table) != expected:
        sys.exit(f"the rows for {zone.key} are wrong:\n{table}")


names = sorted(available_timezones())
if not names:
    Path(os.environ["SKIP_FILE"]).write_text("this machine has no time zone database")
for name in names:
    check(ZoneInfo(name))
