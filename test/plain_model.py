"""The standard's equations in floats, with no pieces and no rounding, to check the program against."""
import math

EXPONENTS = {"onan": (0.8, 0.8), "onaf": (0.9, 0.8), "ofaf": (0.9, 0.8), "odaf": (1, 1)}


def plain_hours(unit, loads, airs, minutes_each):
    """The hours that a row of fleet.csv loses, if each load and air lasts for `minutes_each`."""
    n, m = EXPONENTS[unit["cooling"]]
    ratio = float(unit["loss_ratio"])
    oil_pace = 1 - math.exp(-1 / float(unit["oil_minutes"]))
    winding_pace = 1 - math.exp(-1 / float(unit["winding_minutes"]))
    oil = rise = None
    minutes_lost = 0
    for load, air in zip(loads, airs):
        k = abs(load) / float(unit["rated_mva"])
        steady_oil = air + float(unit["oil_rise_c"]) * ((k * k * ratio + 1) / (ratio + 1)) ** n
        steady_rise = float(unit["winding_rise_c"]) * k ** (2 * m)
        if oil is None:
            oil, rise = steady_oil, steady_rise
        for _ in range(minutes_each):
            oil += (steady_oil - oil) * oil_pace
            rise += (steady_rise - rise) * winding_pace
            minutes_lost += math.exp(15000 / 383 - 15000 / (oil + rise + 273))
    return minutes_lost / 60


def agrees(reported, hours):
    """The report rounds to 0.001 hours, and the model's own rounding stays under a part in a million."""
    return abs(reported - hours) <= 0.0005 + hours * 1e-6
