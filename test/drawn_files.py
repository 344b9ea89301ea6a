#!/usr/bin/env python3
"""Draws layouts, pressures and tables, runs the built program on them, and checks all that it prints
against a model that's written from README.md and NOTES.md. Pass a seed to draw other files."""
import collections
import re

from checks import check_advice, checked_dose, reading
from draw import (
    draw_plant, in_flow_order, plant_of_either_kind, plant_with_alike_amines, plant_with_different_amines, rng,
    with_returns,
)
from model import Model, exact, is_last, most_kpa

CASE_COUNT = 800
ALIKE_CASE_COUNT = 200
RETURNS_CASE_COUNT = 600
TRIP_CASE_COUNT = 200
GAUGE_CASE_COUNT = 200


def checked_ending(model, text, now, dose):
    """Returns the kind of ending, once it's the right one."""
    if now == dose:
        assert text == "The pumps are already set this way.\n"
        return "already set"

    reasons = model.reasons_against(now)
    saving = model.daily_cost(now) - model.daily_cost(dose)
    is_worth_it = saving >= exact(model.plant.min_saving or 0)
    if not reasons and not is_worth_it:
        said = re.fullmatch(r"Leave the pumps as they are: moving them would save only (\d+\.\d\d) a day\.\n", text)
        assert abs(exact(said[1]) - saving) <= exact(0.005)
        return "left"

    moves = [(amine["name"], old, new) for amine, old, new in zip(model.amines, now, dose) if old != new]
    expected = "".join(f"As set now, {words}.\n" for _, words in reasons)
    expected += "".join("Move {} from {} to {}.\n".format(*move) for move in moves)
    assert text == expected, expected
    return "worth it" if is_worth_it else reasons[0][0]


def check_trips(plant):
    """Sets the pumps near the dose a few times, and then far from it. That may add an ending, and nothing else."""
    model = Model(plant)
    with reading(plant) as plain:
        dose = checked_dose(model, plain.stdout) if plain.returncode == 0 else model.lowest

    kinds = []
    for offsets in [[-1, 0, 0, 0, 1, 3]] * 3 + [[-100_000, -100_000, 0, 100_000]]:
        now = [min(max(steps + rng.choice(offsets), 0), 100_000) for steps in dose]
        for pump, steps in zip(model.pumps, now):
            pump["now_steps"] = steps
        cents = min(max(int((model.daily_cost(now) - model.daily_cost(dose)) * 100), 0), 999_999)
        plant.min_saving = rng.choice([None, cents / 100, (cents + 1) / 100, 10_000])
        with reading(plant) as result:
            assert result.returncode == plain.returncode
            if plain.returncode != 0:
                assert result.stdout == plain.stdout
                continue
            advice, ending = result.stdout.rsplit("\n\n", 1)
            assert advice + "\n" == plain.stdout
            kinds.append(checked_ending(model, ending, now, dose))
    return kinds


def check_wrong_gauges(plant):
    """Raises some pressures a little or far over their limits. Returns how many count as too high."""
    kpa = plant.kpa
    for line in in_flow_order(plant.lines):
        if rng.random() < 0.5:
            kpa[line["name"]] = float(most_kpa(kpa[line["upstream"]]) + exact(rng.choice([1e-8, 0.1, 5000])))

    gauged = [(line["name"], line["upstream"]) for line in plant.lines if not is_last(plant, line["name"])]
    high = [(name, upstream) for name, upstream in gauged if exact(kpa[name]) > most_kpa(kpa[upstream])]
    if high:
        name, upstream = high[0]
        own_kpa, upstream_kpa = (str(kpa[place]).removesuffix(".0") for place in (name, upstream))
        reason = f"{name} is at {own_kpa} kPa, over 10% above the {upstream_kpa} kPa of {upstream}, which feeds it"
        with reading(plant) as result:
            assert (result.returncode, result.stdout) == (2, f"No advice: pressures.csv: {reason}\n"), reason
    return len(high)


seen = collections.Counter()
for case in range(CASE_COUNT):
    plant = plant_with_different_amines(case)
    seen[check_advice(plant), len(plant.amines)] += 1

for amine_count in range(1, 9):
    assert all(seen[kind, amine_count] for kind in ["dose", "out of reach", "fine dose"]), seen
assert any(seen["in conflict", amine_count] for amine_count in range(4, 9)), seen

alike = collections.Counter(check_advice(plant_with_alike_amines(case)) for case in range(ALIKE_CASE_COUNT))
assert alike["fine dose"] > ALIKE_CASE_COUNT / 4, alike

returning = collections.Counter(
    check_advice(with_returns(plant_of_either_kind(case))) for case in range(RETURNS_CASE_COUNT)
)
assert all(returning[kind] for kind in ["dose", "fine dose", "out of reach", "in conflict", "lowest over"]), returning

trips = collections.Counter()
for case in range(TRIP_CASE_COUNT):
    plant = plant_of_either_kind(case)
    trips.update(check_trips(with_returns(plant) if rng.random() < 0.5 else plant))
assert all(trips[kind] for kind in ["already set", "worth it", "left", "out of range", "overdosed", "acidic"]), trips

too_high = collections.Counter(check_wrong_gauges(draw_plant(2, 20)) for _ in range(GAUGE_CASE_COUNT))
assert too_high[1] and too_high[2], too_high
