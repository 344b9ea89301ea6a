#!/usr/bin/env python3
"""Checks the dose for drawn plants in which several fine pumps feed the same amine."""
import collections

from checks import check_advice
from draw import plant_with_alike_amines

CASE_COUNT = 200

seen = collections.Counter(check_advice(plant_with_alike_amines(case)) for case in range(CASE_COUNT))
assert seen["fine dose"] > CASE_COUNT / 4, seen
