#!/usr/bin/env python3
"""Runs the built program on 10,000 lines and eight amines, under a loose and a tight ceiling, with and
without returns, and with the pumps set near the dose."""
import random
import re

from advisor import Plant, advise

LINE_COUNT = 10_000
rng = random.Random(1)

lines = [
    {
        "name": f"line{i}",
        "upstream": f"line{rng.randrange(i)}" if i else "boiler",
        "condensate_kg_per_h": round(rng.uniform(2, 8), 3),
        "co2_mg_per_kg": round(rng.uniform(0.5, 2), 3),
        "target_ph": 8.5,
    }
    for i in range(LINE_COUNT)
]
amines = [
    {
        "name": f"amine{i}",
        "g_per_mol": rng.uniform(60, 120),
        "pka": rng.uniform(8.5, 10.6),
        "price_per_kg": round(rng.uniform(3, 6), 2),
        "pump": {"step_g_per_h": round(rng.uniform(0.005, 0.02), 3), "max_steps": 100_000},
    }
    for i in range(8)
]

tables = {}
for amine in amines:
    ratio = 10 ** rng.uniform(-0.5, 1)
    tables[amine["name"]] = [(100, ratio * 0.6), (2000, ratio * 1.4)]
kpa = {"boiler": 1900}
for line in lines:
    kpa[line["name"]] = 150 + (kpa[line["upstream"]] - 150) * rng.uniform(0.7, 1)
kpa = {name: round(value, 1) for name, value in kpa.items()}


def advise_at(ceiling, min_saving=None):
    return advise(Plant(amines, lines, kpa, tables, blowdown=1000, ceiling=ceiling, min_saving=min_saving))


def check_both_ceilings():
    loose = advise_at(100)
    assert loose.returncode == 0, loose.stdout[:500] + loose.stderr
    predicted = [float(row.split()[2].split("-")[0]) for row in loose.stdout.splitlines() if row.startswith("line")]
    assert len(predicted) == LINE_COUNT and min(predicted) == 8.5, min(predicted)

    tight = advise_at(3)
    assert tight.returncode == 1, tight.stdout[:500] + tight.stderr
    assert tight.stdout.startswith("No dose is recommended.") and "  line" in tight.stdout
    assert "amine" not in tight.stdout


check_both_ceilings()

for line in lines:
    least = round(rng.uniform(40, 80), 2)
    line["returned_percent"] = {"min": least, "max": round(least + rng.uniform(0, 20), 2)}
for amine in amines:
    amine["deaerator_loss_percent"] = round(rng.uniform(0, 20), 2)
check_both_ceilings()

plain = advise_at(100).stdout
dose = [int(row.split()[1]) for row in plain.splitlines()[1:9]]
for amine, steps in zip(amines, dose):
    amine["pump"]["now_steps"] = steps
used = next(at for at, steps in enumerate(dose) if 0 < steps < 100_000)
for offset, ending in [
    (0, "The pumps are already set this way."),
    (1, "Leave the pumps as they are: moving them would save only 0.00 a day."),
]:
    amines[used]["pump"]["now_steps"] = dose[used] + offset
    said = advise_at(100, min_saving=10_000).stdout
    assert said == f"{plain}\n{ending}\n", said[-500:]

# A step less leaves some line short, by too little to show.
amines[used]["pump"]["now_steps"] = dose[used] - 1
said = advise_at(100, min_saving=10_000).stdout
short = r"(As set now, line\d+ is at pH 8\.50, under its target\.\n)+"
move = f"Move amine{used} from {dose[used] - 1} to {dose[used]}.\n"
assert re.fullmatch(short + re.escape(move), said.removeprefix(f"{plain}\n")), said[-500:]

for amine in amines:
    amine["pump"]["now_steps"] = 0
short = re.findall(r"As set now, (\w+) is at pH", advise_at(100).stdout)
assert short == [line["name"] for line in lines], len(short)
