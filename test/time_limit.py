#!/usr/bin/env python3
"""Runs the built program, $PROGRAM, to see that it keeps a piece's limit while it's busy with others."""
import os
from pathlib import Path

from harness import FLEET_HEADER, program, save, save_simulator

UNITS = 500
FIRST_QUARTER = "2026-01-01T00:00:00Z/2026-04-01T00:00:00Z"

# T1's first quarter would end just over a second past its limit. Every other unit fails at once,
# which keeps the run short.
save_simulator(f"""
unit=${{2#*=}} span=${{3#*=}}
case "$unit $span" in
  "T1 {FIRST_QUARTER}") sleep 3.1; touch overran ;;
  T1\\ *) ;;
  *) exit 1 ;;
esac
printf '{{"unit":"%s","span":"%s","oil_c":50,"winding_c":60,"loss_minutes":60}}' "$unit" "$span"
""")

# T1 has no files, and starts first. The others have the weather of the station `busy`.
stations = ["none"] + ["busy"] * (UNITS - 1)
rows = [f"T{at + 1},{station},onan,50,55,25,4,180,5" for at, station in enumerate(stations)]
save(Path("grid/fleet.csv"), FLEET_HEADER, rows)

# That's as many files to look at as a unit has, with its load and weather in daily files.
save(Path("grid/weather/busy/0.csv"), "time", [])
for number in range(1, 730):
    os.link("grid/weather/busy/0.csv", f"grid/weather/busy/{number}.csv")

report = program("run", "grid", "--time-limit", "2s", "--jobs", UNITS, "--simulator", "./simulator")
own = [" ".join(row) for row in report.rows + report.pieces if row[0] == "T1"]
assert own == ["T1 5.000 0.0028", f"T1 {FIRST_QUARTER} split: ran too long"], own
assert not Path("overran").exists()
assert sum(" ".join(row[2:]) == "failed: exit code 1" for row in report.pieces) == UNITS - 1
