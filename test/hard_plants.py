#!/usr/bin/env python3
"""Draws plants of the kinds that are hardest to search, and narrows each one's ceiling to where its dose is
lost. Every reading has to end within seconds. Pass a seed to draw other plants."""
import random
import re
import sys

from advisor import Plant, advise

PLANT_COUNT = 200
MAX_SECONDS = 5
rng = random.Random(int(sys.argv[1]) if len(sys.argv) > 1 else 1)

# Grams a mole, pKa, and the ratios at 100 and 1500 kPa.
CHEMICALS = [
    (87.12, 8.49, 0.7, 1.2), (117.19, 9.87, 3.2, 4.5), (99.17, 10.63, 9, 16), (89.14, 9.69, 0.3, 0.5),
    (89.14, 10.1, 1.5, 2), (61.08, 9.5, 0.12, 0.2), (17.03, 9.25, 7.1, 5), (89.14, 9.23, 1.5, 2.5),
]


def alike_amines():
    """Several pumps feed each amine, at much the same price."""
    offers = [(chemical, rng.uniform(2, 7)) for chemical in rng.sample(CHEMICALS, rng.randint(1, 4))]
    chosen = rng.choices(offers, k=rng.randint(4, 8))
    return [(chemical, price + rng.choice([0, 0, 0.01, 0.1])) for chemical, price in chosen]


def nearly_alike_amines():
    chemical, price, spread = rng.choice(CHEMICALS), rng.uniform(2, 7), 10 ** rng.uniform(-5, -1)
    return [
        ([figure * (1 + spread * rng.uniform(-1, 1)) for figure in chemical], price + rng.choice([0, 0, 0.01]))
        for _ in range(rng.randint(4, 8))
    ]


def different_amines():
    return [(chemical, rng.choice([4, 4, 5, 0.81])) for chemical in rng.sample(CHEMICALS, rng.randint(5, 8))]


def draw_lines():
    """Returns the lines and their pressures."""
    lines, kpa, target_ph = [], {"boiler": 1480}, rng.choice([8.5, 8.8, 9])
    returned = rng.choice([{"min": 0, "max": 0}, {"min": 0, "max": 0}, {"min": 50, "max": 60}])
    for number in range(rng.choice([1, 3, 5, 12])):
        upstream = rng.choice(list(kpa))
        kpa[f"line {number}"] = round(rng.uniform(100, kpa[upstream]), 1)
        lines.append({
            "name": f"line {number}",
            "upstream": upstream,
            "condensate_kg_per_h": rng.randint(1000, 10_000),
            "co2_mg_per_kg": round(rng.uniform(0, 4), 2),
            "target_ph": target_ph,
            "returned_percent": returned,
        })
    return lines, kpa


def draw_plant(offers):
    lines, kpa = draw_lines()
    amines, tables = [], {}
    steam = sum(line["condensate_kg_per_h"] for line in lines)
    for number, ((g_per_mol, pka, low_ratio, high_ratio), price) in enumerate(offers):
        steps = rng.choice([10, 1000, 5000, 10_000, 100_000, 100_000])
        step = max(round(steam / 100 * rng.uniform(0.1, 2) / steps, 3), 0.001)
        amines.append({
            "name": f"amine {number}",
            "g_per_mol": g_per_mol,
            "pka": pka,
            "price_per_kg": round(price, 2),
            "pump": {"step_g_per_h": step, "max_steps": steps},
        })
        tables[f"amine {number}"] = [(100, low_ratio), (1500, high_ratio)]
    return Plant(amines, lines, kpa, tables, blowdown=rng.choice([0, 800]))


def daily_cost(plant, ceiling_thousandths):
    """Returns None for a refusal."""
    plant.ceiling = ceiling_thousandths / 1000
    result = advise(plant, max_seconds=MAX_SECONDS)
    assert result.returncode in (0, 1) and result.stderr == "", result
    return float(re.search(r"Cost: (\S+)", result.stdout)[1]) if result.returncode == 0 else None


dosed = 0
for number in range(PLANT_COUNT):
    plant = draw_plant([alike_amines, nearly_alike_amines, different_amines][number % 3]())
    too_low, enough = 0, 40_000
    cost = daily_cost(plant, enough)
    dosed += cost is not None
    while cost is not None and enough - too_low > 1:
        middle = (too_low + enough) // 2
        tighter_cost = daily_cost(plant, middle)
        if tighter_cost is None:
            too_low = middle
        else:
            assert tighter_cost >= cost, plant
            enough, cost = middle, tighter_cost
assert dosed > PLANT_COUNT / 2, dosed
