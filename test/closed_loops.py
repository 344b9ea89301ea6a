#!/usr/bin/env python3
"""Draws loops that are nearly closed, finds each one's level in exact fractions, and runs the built program
with the ceiling just under that level and a millionth over it. Pass a seed to draw other loops."""
import math
import random
import sys
from fractions import Fraction

from advisor import Plant, advise

CASE_COUNT = 150
OVER = "No advice: with what returns, the pumps' lowest settings are already over the dosage ceiling\n"
rng = random.Random(int(sys.argv[1]) if len(sys.argv) > 1 else 1)


def exact(number):
    return Fraction(str(number))


def draw_chain(line_count):
    """Each line feeds the next. All that they condense returns, except perhaps a little of the last one's."""
    lines = [
        {
            "name": f"line{at}",
            "upstream": f"line{at - 1}" if at else "boiler",
            "condensate_kg_per_h": round(rng.uniform(1e6, 1e7), 3),
            "co2_mg_per_kg": 0,
            "target_ph": 7,
            "returned_percent": {"min": rng.choice([0, 100]), "max": 100},
        }
        for at in range(line_count)
    ]
    blowdown = rng.choice([0, 0.001, 0.017])
    if blowdown == 0:
        lines[-1]["returned_percent"] = {"min": 0, "max": 99.99}
    return blowdown, lines


def level_per_mg(blowdown, lines, ratio):
    """The mg that enter the boiler for each kg of steam, if 1 mg/h is fed."""
    steam = onward = sum(exact(line["condensate_kg_per_h"]) for line in lines)
    in_steam, back = ratio * steam / (ratio * steam + exact(blowdown)), 0
    for line in lines:
        water = exact(line["condensate_kg_per_h"])
        onward -= water
        condensed = in_steam * water / (water + ratio * onward)
        back += condensed * exact(line["returned_percent"]["max"]) / 100
        in_steam -= condensed
    return 1 / (1 - back) / steam


def advise_loop(blowdown, lines, ratio, feed_mg, ceiling_thousandths):
    pump = {"step_g_per_h": feed_mg / 1000, "min_steps": 1, "max_steps": 100_000}
    result = advise(Plant(
        amines=[{"name": "amine", "g_per_mol": 90, "pka": 9, "price_per_kg": 1, "pump": pump}],
        lines=lines,
        kpa={"boiler": 900, **{line["name"]: 500 for line in lines}},
        tables={"amine": [(100, ratio), (2000, ratio)]},
        blowdown=blowdown,
        ceiling=ceiling_thousandths / 1000,
    ))
    assert result.stderr == "", result.stderr
    return result.returncode, result.stdout


tried = 0
while tried < CASE_COUNT:
    blowdown, lines = draw_chain(rng.choice([1, 2, 5, 40]))
    ratio = round(10 ** rng.uniform(-2, 1), 3)
    per_mg = level_per_mg(blowdown, lines, exact(ratio))
    feed_mg = min(math.floor(999 / per_mg), 10_000_000)
    thousandths = feed_mg * per_mg * 1000
    if thousandths < 1000:
        continue

    tried += 1
    assert advise_loop(blowdown, lines, ratio, feed_mg, math.ceil(thousandths) - 1) == (2, OVER)
    code, text = advise_loop(blowdown, lines, ratio, feed_mg, math.ceil(thousandths / exact(0.999999)))
    assert code == 0, text
    level = text.split("With what returns: ")[1].split()[0].split("-")[-1]
    assert exact(level) * 1000 == round(thousandths), text

# Here the share that reaches the only way out is too small for a float.
_, lines = draw_chain(100)
lines[-1]["returned_percent"] = {"min": 0, "max": 0}
assert advise_loop(0, lines, "0.000001", 1, 1_000_000) == (2, OVER)
