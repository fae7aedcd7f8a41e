#!/usr/bin/env python3
"""Runs the built program, $PROGRAM, on the same year of records in single files and in folders."""
import itertools
import os
import random
import resource
import shutil
from pathlib import Path

from harness import make_fleet, program, save

UNITS = 12
rng = random.Random(1)


def spoil(rows):
    """Makes a gap of three hours where each month meets the next, with codes and blanks in it."""
    for row in rows:
        time = row.split(",")[0]
        if time[8:13] in ["01T00", "01T01", "01T02"] and time[5:7] != "01":
            row = rng.choice([None, f"{time},", f"{time},-99"])
        if row:
            yield row


def by_prefix(size):
    return lambda rows: [(key, list(part)) for key, part in itertools.groupby(rows, lambda row: row[:size])]


def at_random(rows):
    """Each cut is made twice, which leaves a file with only a header."""
    cuts = [0, *sorted(rng.sample(range(len(rows)), 20) * 2), len(rows)]
    return [(f"{at:02}", rows[start:end]) for at, (start, end) in enumerate(zip(cuts, cuts[1:]))]


def few_open_files():
    resource.setrlimit(resource.RLIMIT_NOFILE, (20, 20))


make_fleet(Path("single"), UNITS)
divisions = {"monthly": by_prefix(7), "daily": by_prefix(10), "uneven": at_random}
for path in sorted(Path("single").glob("*/*.csv")):
    header, *rows = path.read_text().splitlines()
    rows = list(spoil(rows))
    save(path, header, rows)
    for folder, divide in divisions.items():
        for name, part in divide(rows):
            save(Path(folder, path.parent.name, path.stem, f"{name}.csv"), header, part)

gaps = program("gaps", "single")
assert gaps.code == 1 and len(gaps.rows) == 11 * (UNITS + 2), gaps
report = program("run", "single", "--fill-gaps", "180")
assert report.code == 0, report

folder_gaps = gaps._replace(rows=[[row[0].removesuffix(".csv"), *row[1:]] for row in gaps.rows])
for folder in divisions:
    shutil.copy("single/fleet.csv", folder)
    os.mkfifo(f"{folder}/load/T1/pipe.csv")
    assert program("gaps", folder) == folder_gaps, folder
    assert program("run", folder, "--fill-gaps", "180") == report, folder

# With too few open files for --jobs, no folder is taken to have changed.
assert program("run", "daily", "--fill-gaps", "180", "--jobs", "12", preexec_fn=few_open_files) == report

# A link that leads out of the fleet's folder is a mistake, for one month or for them all.
for name in ["load/T1/2026-05.csv", "load/T2"]:
    inside, outside = Path("monthly", name), Path(Path(name).name).resolve()
    inside.rename(outside)
    inside.symlink_to(outside)
    assert [name, "never", "access", "is", "denied"] in program("gaps", "monthly").rows, name
