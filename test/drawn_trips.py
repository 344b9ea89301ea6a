#!/usr/bin/env python3
"""Checks what the advisor says about moving the pumps, for drawn plants that have now_steps."""
import collections
import re

from checks import checked_dose, reading
from draw import plant_of_either_kind, rng, with_returns
from model import Model, exact

CASE_COUNT = 200


def checked_ending(model, text, now, dose):
    """Returns the kind of ending, once it's the right one."""
    if now == dose:
        assert text == "The pumps are already set this way.\n"
        return "already set"

    reasons = model.reasons_against(now)
    saving = model.daily_cost(now) - model.daily_cost(dose)
    is_worth_it = saving >= exact(model.plant.min_saving or 0)
    if not reasons and not is_worth_it:
        said = re.fullmatch(r"Leave the pumps as they are: moving them would save only (\d+\.\d\d) a day\.\n", text)
        assert abs(exact(said[1]) - saving) <= exact(0.005)
        return "left"

    moves = [(amine["name"], old, new) for amine, old, new in zip(model.amines, now, dose) if old != new]
    expected = "".join(f"As set now, {words}.\n" for _, words in reasons)
    expected += "".join("Move {} from {} to {}.\n".format(*move) for move in moves)
    assert text == expected, expected
    return "worth it" if is_worth_it else reasons[0][0]


def check_trips(plant):
    """Sets the pumps near the dose a few times, and then far from it. That may add an ending, and nothing else."""
    model = Model(plant)
    with reading(plant) as plain:
        dose = checked_dose(model, plain.stdout) if plain.returncode == 0 else model.lowest

    kinds = []
    for offsets in [[-1, 0, 0, 0, 1, 3]] * 3 + [[-100_000, -100_000, 0, 100_000]]:
        now = [min(max(steps + rng.choice(offsets), 0), 100_000) for steps in dose]
        for pump, steps in zip(model.pumps, now):
            pump["now_steps"] = steps
        cents = min(max(int((model.daily_cost(now) - model.daily_cost(dose)) * 100), 0), 999_999)
        plant.min_saving = rng.choice([None, cents / 100, (cents + 1) / 100, 10_000])
        with reading(plant) as result:
            assert result.returncode == plain.returncode
            if plain.returncode != 0:
                assert result.stdout == plain.stdout
                continue
            advice, ending = result.stdout.rsplit("\n\n", 1)
            assert advice + "\n" == plain.stdout
            kinds.append(checked_ending(model, ending, now, dose))
    return kinds


seen = collections.Counter()
for case in range(CASE_COUNT):
    plant = plant_of_either_kind(case)
    seen.update(check_trips(with_returns(plant) if rng.random() < 0.5 else plant))
assert all(seen[kind] for kind in ["already set", "worth it", "left", "out of range", "overdosed", "acidic"]), seen
