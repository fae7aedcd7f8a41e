#!/usr/bin/env python3
"""Runs the built program, $PROGRAM, on 300 units, and checks some against a plain unbroken year."""
from pathlib import Path

from harness import make_fleet, program, read_csv
from plain_model import agrees, plain_hours

UNITS = 300

make_fleet(Path("grid"), UNITS, load_step=60)
report = program("run", "grid")
assert report.code == 0 and report.pieces == [], report

fleet = read_csv("grid/fleet.csv")
assert [row[0] for row in report.rows] == [unit["id"] for unit in fleet]

reported = {row[0]: float(row[1]) for row in report.rows}
for unit in fleet[:4] + fleet[-2:]:
    loads = [float(row["load_mva"]) for row in read_csv(f"grid/load/{unit['id']}.csv")]
    airs = [float(row["ambient_c"]) for row in read_csv(f"grid/weather/{unit['station']}.csv")]
    hours = plain_hours(unit, loads, airs, minutes_each=60)
    assert agrees(reported[unit["id"]], hours), (unit, reported[unit["id"]], hours)
