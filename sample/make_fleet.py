"""Writes a made-up fleet, with its load and weather for 2026.

usage: python3 make_fleet.py FOLDER UNITS [MINUTES_BETWEEN_LOAD_READINGS]
"""
import math
import sys
from datetime import datetime, timedelta
from pathlib import Path

FLEET_HEADER = "id,station,cooling,rated_mva,oil_rise_c,winding_rise_c,loss_ratio,oil_minutes,winding_minutes"
MINUTES_IN_YEAR = 365 * 24 * 60
STATIONS = {"coast": 14, "valley": 19}  # Each one's mean temperature.
COOLING = ["onan", "onaf", "ofaf", "odaf"]


def season(minute):
    """1 in late July, and -1 in late January."""
    return math.cos(2 * math.pi * (minute / 1440 - 205) / 365)


def daytime(minute):
    """1 at four in the afternoon, and -1 at four in the morning."""
    return math.cos(2 * math.pi * (minute / 60 - 16) / 24)


def timestamps(step):
    start = datetime(2026, 1, 1)
    minutes = range(0, MINUTES_IN_YEAR, step)
    return [(minute, (start + timedelta(minutes=minute)).isoformat() + "Z") for minute in minutes]


def save(path, header, rows):
    path.parent.mkdir(parents=True, exist_ok=True)
    path.write_text("\n".join([header, *rows]) + "\n")


def make_fleet(folder, units, load_step=15):
    for station, mean in STATIONS.items():
        rows = (f"{time},{mean + 11 * season(at) + 5 * daytime(at):.1f}" for at, time in timestamps(60))
        save(folder / "weather" / f"{station}.csv", "time,ambient_c", rows)

    demand = [(time, 0.7 + 0.1 * season(at) + 0.2 * daytime(at)) for at, time in timestamps(load_step)]
    fleet = []
    for number in range(1, units + 1):
        rated_mva = 20 + 10 * (number % 5)
        peak_mva = rated_mva * (0.9 + 0.07 * (number % 6))
        station = list(STATIONS)[number % 2]
        fleet.append(f"T{number},{station},{COOLING[number % 4]},{rated_mva},52,28,4.5,180,5")
        rows = (f"{time},{peak_mva * share:.2f}" for time, share in demand)
        save(folder / "load" / f"T{number}.csv", "time,load_mva", rows)

    save(folder / "fleet.csv", FLEET_HEADER, fleet)


if __name__ == "__main__":
    make_fleet(Path(sys.argv[1]), *map(int, sys.argv[2:]))
