#!/usr/bin/env python3
"""Checks the dose or the refusal for drawn plants with one to eight different amines."""
import collections

from checks import check_advice
from draw import plant_with_different_amines

CASE_COUNT = 800

seen = collections.Counter()
for case in range(CASE_COUNT):
    plant = plant_with_different_amines(case)
    seen[check_advice(plant), len(plant.amines)] += 1

for amine_count in range(1, 9):
    assert all(seen[kind, amine_count] for kind in ["dose", "out of reach", "fine dose"]), seen
assert any(seen["in conflict", amine_count] for amine_count in range(4, 9)), seen
