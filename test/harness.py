"""How the Python scripts start the built program, $PROGRAM, and read what it prints."""
import csv
import os
import subprocess
import sys
from pathlib import Path
from typing import NamedTuple

sys.path.insert(0, str(Path(__file__).resolve().parent.parent / "sample"))
from make_fleet import FLEET_HEADER, MINUTES_IN_YEAR, make_fleet, save  # The scripts use these too.


class Result(NamedTuple):
    """An exit code and an output, in which each line of a table is a list of its words."""
    code: int
    heading: list
    rows: list  # A report's units, or what `gaps` found.
    pieces: list  # A report's split and failed pieces, or None if the output doesn't mention them.


def program(command, folder, *options, **settings):
    """Runs `run` or `gaps` over 2026. Any settings are for subprocess.run."""
    arguments = [os.environ["PROGRAM"], command, folder, "--year", "2026", *map(str, options)]
    done = subprocess.run(arguments, stdout=subprocess.PIPE, text=True, **settings)
    assert done.stdout, f"it printed nothing, and exited with {done.returncode}"
    table, _, rest = done.stdout.partition("\n\n")
    heading, *rows = words_of(table)
    pieces = [] if rest == "No piece was split or failed.\n" else words_of(rest)[1:] or None
    return Result(done.returncode, heading, rows, pieces)


def words_of(table):
    return [line.split() for line in table.splitlines()]


def read_csv(path):
    with open(path, newline="") as file:
        return list(csv.DictReader(file))


def save_simulator(script):
    """Saves a shell script as ./simulator."""
    Path("simulator").write_text("#!/bin/sh\n" + script)
    Path("simulator").chmod(0o755)
