#!/usr/bin/env python3
"""Runs the built program, $PROGRAM, to see that it keeps a piece's limit while it's busy with others."""
import os
import subprocess
import sys
from pathlib import Path

sys.path.insert(0, str(Path(__file__).resolve().parent.parent / "sample"))
from make_fleet import save

COLUMNS = "id,station,cooling,rated_mva,oil_rise_c,winding_rise_c,loss_ratio,oil_minutes,winding_minutes"
FIRST_QUARTER = "2026-01-01T00:00:00Z/2026-04-01T00:00:00Z"

# T1's first quarter would end just over a second past its limit. Every other unit fails at once,
# which keeps the run short.
Path("simulator").write_text(f"""#!/bin/sh
unit=${{2#*=}} span=${{3#*=}}
case "$unit $span" in
  "T1 {FIRST_QUARTER}") sleep 3.1; touch overran ;;
  T1\\ *) ;;
  *) exit 1 ;;
esac
printf '{{"unit":"%s","span":"%s","oil_c":50,"winding_c":60,"loss_minutes":60}}' "$unit" "$span"
""")
Path("simulator").chmod(0o755)


def make_folder(path, files):
    """Hard links are quick to make, and no file has more of them than a disk allows."""
    for number in range(files):
        if number % 10_000 == 0:
            original = path / f"{number}.csv"
            save(original, "time", [])
        else:
            os.link(original, path / f"{number}.csv")


def check(folder, units):
    """T1 has no files, and starts first. The others have the weather of the station `busy`."""
    stations = ["none"] + ["busy"] * (units - 1)
    rows = [f"T{at + 1},{station},onan,50,55,25,4,180,5" for at, station in enumerate(stations)]
    save(Path(folder, "fleet.csv"), COLUMNS, rows)
    options = ["--year", "2026", "--time-limit", "2s", "--jobs", str(units), "--simulator", "./simulator"]
    done = subprocess.run([os.environ["PROGRAM"], "run", folder, *options], stdout=subprocess.PIPE, text=True)
    lines = [" ".join(line.split()) for line in done.stdout.splitlines()]
    own = [line for line in lines if line.startswith("T1 ")]
    assert own == ["T1 5.000 0.0028", f"T1 {FIRST_QUARTER} split: ran too long"], (folder, own)
    assert not Path("overran").exists(), folder
    assert sum(line.endswith("failed: exit code 1") for line in lines) == units - 1, folder


# As many files to look at as 500 units have, with their load and weather in daily files.
make_folder(Path("many_units/weather/busy"), 730)
check("many_units", 500)
