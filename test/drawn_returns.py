#!/usr/bin/env python3
"""Checks the dose or the refusal for drawn plants that reuse their condensate."""
import collections

from checks import check_advice
from draw import plant_of_either_kind, with_returns

CASE_COUNT = 600

seen = collections.Counter(check_advice(with_returns(plant_of_either_kind(case))) for case in range(CASE_COUNT))
assert all(seen[kind] for kind in ["dose", "fine dose", "out of reach", "in conflict", "lowest over"]), seen
