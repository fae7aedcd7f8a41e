#!/usr/bin/env python3
"""Runs the built program, $PROGRAM, on a year of records with holes, against a plain model."""
import itertools
import random
from datetime import datetime, timedelta
from pathlib import Path

from harness import MINUTES_IN_YEAR, make_fleet, program, read_csv, save, save_simulator
from plain_model import agrees, plain_hours

UNITS = 60
START = datetime(2026, 1, 1)


def make_holes(path, rows_per_hour, rng):
    """Spoils five runs of a few hours, two of them where pieces meet. Returns the real readings."""
    header, *lines = path.read_text().splitlines()
    rows = [line.split(",") for line in lines]
    for hour in [45 * 24, 90 * 24, *rng.sample(range(100 * 24, 360 * 24, 24), 3)]:
        first, last = (hour - rng.randint(1, 3)) * rows_per_hour, (hour + rng.randint(1, 3)) * rows_per_hour
        for row in rows[first:last]:
            row[1] = rng.choice([None, "", "-99", "-9999"])
        rows[last][0] = rows[last][0].replace(":00Z", rng.choice([":00Z", ":30Z"]))
        rows[last][1] = str(float(rows[last][1]) * rng.choice([1, -1]))
    save(path, header, (",".join(row) for row in rows if row[1] is not None))
    return [((datetime.fromisoformat(time[:-1]) - START) / timedelta(minutes=1), float(value))
            for time, value in rows if value not in [None, "", "-99", "-9999"]]


def plain_minutes(readings, size):
    """Each minute's value, and whether no reading covers it. A reading lasts an hour."""
    minutes, taken = [], 0
    for minute in range(MINUTES_IN_YEAR):
        while taken < len(readings) and readings[taken][0] <= minute:
            taken += 1
        time, value = readings[taken - 1]
        if minute - time < 60:
            minutes.append((value, False))
        else:
            next_time, next_value = readings[taken]
            share = (minute - time) / (next_time - time)
            minutes.append((size(value) * (1 - share) + size(next_value) * share, True))
    return minutes


def plain_rows(name, minutes):
    rows, start = [], 0
    for is_gap, run in itertools.groupby(is_gap for _, is_gap in minutes):
        end = start + len(list(run))
        if is_gap:
            times = [(START + timedelta(minutes=at)).isoformat() + "Z" for at in (start, end)]
            rows.append([name, str(end - start), "/".join(times)])
        start = end
    return rows


make_fleet(Path("grid"), UNITS)
rng = random.Random(1)
readings = {}
for kind, rows_per_hour in [("load", 4), ("weather", 1)]:
    for path in sorted(Path("grid", kind).iterdir()):
        readings[f"{kind}/{path.name}"] = make_holes(path, rows_per_hour, rng)

# Every gap is listed, and the longest one's length is just enough to give every unit a total.
gaps = program("gaps", "grid")
assert gaps.code == 1 and [row[0] for row in gaps.rows] == sorted(list(readings) * 5), gaps
longest = max(int(row[1]) for row in gaps.rows)
report = program("run", "grid", "--fill-gaps", longest)
assert report.code == 0 and len(report.rows) == UNITS, report

fleet = read_csv("grid/fleet.csv")
files = [(f"load/{unit['id']}.csv", f"weather/{unit['station']}.csv") for unit in fleet]

# With a minute less, just the units that have such a gap lose their totals.
unfilled = {row[0] for row in gaps.rows if int(row[1]) == longest}
expected = [[row[0], "incomplete"] if unfilled & set(names) else row for row, names in zip(report.rows, files)]
short = program("run", "grid", "--fill-gaps", longest - 1)
assert short.code == 1 and short.rows == expected, short

# The first few units have the plain model's gaps, filled minutes and totals.
for unit, (load, weather), row in zip(fleet[:4], files, report.rows):
    loads, airs = plain_minutes(readings[load], abs), plain_minutes(readings[weather], float)
    assert [gap for gap in gaps.rows if gap[0] in (load, weather)] == plain_rows(load, loads) + plain_rows(weather, airs)
    assert int(row[3]) == sum(a or b for (_, a), (_, b) in zip(loads, airs)), row
    hours = plain_hours(unit, [value for value, _ in loads], [value for value, _ in airs], minutes_each=1)
    assert agrees(float(row[1]), hours), (row, hours)

# Splitting T1's first quarter in the middle of a gap changes neither its total nor its count.
save(Path("grid/fleet.csv"), ",".join(fleet[0]), [",".join(fleet[0].values())])
save_simulator("""
if [ "$3" = --span=2026-01-01T00:00:00Z/2026-04-01T00:00:00Z ]; then sleep 100; fi
exec "$PROGRAM" "$@"
""")
split = program("run", "grid", "--fill-gaps", longest, "--simulator", "./simulator", "--time-limit", "5s")
assert split.code == 0 and split.rows == report.rows[:1] and split.pieces[0][2] == "split:", split
