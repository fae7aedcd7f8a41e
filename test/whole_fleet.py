#!/usr/bin/env python3
"""Runs the built program, $PROGRAM, on 300 units, and checks some against a plain unbroken year."""
import csv
import math
import os
import subprocess
import sys
from pathlib import Path

sys.path.insert(0, str(Path(__file__).resolve().parent.parent / "sample"))
from make_fleet import make_fleet

UNITS = 300
EXPONENTS = {"onan": (0.8, 0.8), "onaf": (0.9, 0.8), "ofaf": (0.9, 0.8), "odaf": (1, 1)}


def rows_of(name):
    with open(f"grid/{name}.csv", newline="") as file:
        return list(csv.DictReader(file))


def plain_hours(unit):
    """The standard's equations in floats, with no pieces and no rounding. Readings are hourly."""
    n, m = EXPONENTS[unit["cooling"]]
    ratio = float(unit["loss_ratio"])
    oil_pace = 1 - math.exp(-1 / float(unit["oil_minutes"]))
    winding_pace = 1 - math.exp(-1 / float(unit["winding_minutes"]))
    oil = rise = None
    minutes_lost = 0
    for load, weather in zip(rows_of(f"load/{unit['id']}"), rows_of(f"weather/{unit['station']}")):
        k = float(load["load_mva"]) / float(unit["rated_mva"])
        oil_rise = float(unit["oil_rise_c"]) * ((k * k * ratio + 1) / (ratio + 1)) ** n
        steady_oil = float(weather["ambient_c"]) + oil_rise
        steady_rise = float(unit["winding_rise_c"]) * k ** (2 * m)
        if oil is None:
            oil, rise = steady_oil, steady_rise
        for _ in range(60):
            oil += (steady_oil - oil) * oil_pace
            rise += (steady_rise - rise) * winding_pace
            minutes_lost += math.exp(15000 / 383 - 15000 / (oil + rise + 273))
    return minutes_lost / 60


make_fleet(Path("grid"), UNITS, load_step=60)
command = [os.environ["PROGRAM"], "run", "grid", "--year", "2026"]
lines = subprocess.run(command, check=True, stdout=subprocess.PIPE, text=True).stdout.splitlines()
assert lines[UNITS + 1:] == ["", "No piece was split or failed."], lines[UNITS + 1:]

hours = {line.split()[0]: float(line.split()[1]) for line in lines[1:UNITS + 1]}
fleet = rows_of("fleet")
assert list(hours) == [unit["id"] for unit in fleet]

# The report rounds to 0.001 hours, and the model's own rounding stays under a part in a million.
for unit in fleet[:4] + fleet[-2:]:
    expected = plain_hours(unit)
    assert abs(hours[unit["id"]] - expected) <= 0.0005 + expected * 1e-6, (unit, hours[unit["id"]], expected)
