#!/usr/bin/env python3
"""Checks that the first line that's over 10% above its upstream is named, in drawn plants."""
import collections

from checks import reading
from draw import draw_plant, in_flow_order, rng
from model import exact, is_last, most_kpa

CASE_COUNT = 200


def check_wrong_gauges(plant):
    """Raises some pressures a little or far over their limits. Returns how many count as too high."""
    kpa = plant.kpa
    for line in in_flow_order(plant.lines):
        if rng.random() < 0.5:
            kpa[line["name"]] = float(most_kpa(kpa[line["upstream"]]) + exact(rng.choice([1e-8, 0.1, 5000])))

    gauged = [(line["name"], line["upstream"]) for line in plant.lines if not is_last(plant, line["name"])]
    high = [(name, upstream) for name, upstream in gauged if exact(kpa[name]) > most_kpa(kpa[upstream])]
    if high:
        name, upstream = high[0]
        own_kpa, upstream_kpa = (str(kpa[place]).removesuffix(".0") for place in (name, upstream))
        reason = f"{name} is at {own_kpa} kPa, over 10% above the {upstream_kpa} kPa of {upstream}, which feeds it"
        with reading(plant) as result:
            assert (result.returncode, result.stdout) == (2, f"No advice: pressures.csv: {reason}\n"), reason
    return len(high)


seen = collections.Counter(check_wrong_gauges(draw_plant(2, 20)) for _ in range(CASE_COUNT))
assert seen[1] and seen[2], seen
