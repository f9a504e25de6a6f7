"""Checks README.md's recipe for distances that were worked out in floating point."""

import math
import random
from fractions import Fraction
from pathlib import Path

from heater import heater
from stet_cautious import BadProblem, Distances, Explorer

readme = (Path(__file__).parents[2] / "README.md").read_text()
recipe = {}
exec(readme.split("```python")[1].split("```")[0], recipe)
whole_distances = recipe["whole_distances"]


def start(rows):
    return Explorer(heater(Distances.matrix(rows)))


def between_tenths(a, b):
    return 10 * abs(a / 10 - b / 10)


# Rounding up alone leaves a shortcut.
rounded_up = [[math.ceil(between_tenths(a, b)) for b in range(5)] for a in range(5)]
assert (rounded_up[1][2], rounded_up[2][4], rounded_up[1][4]) == (1, 2, 4)
try:
    start(rounded_up)
except BadProblem as refusal:
    assert str(refusal) == "settings 1 and 4 are closer via 2 than directly"
else:
    raise AssertionError("a shortcut was accepted")

# Positions 0 to 0.4, and 0 to 5.
for count in [5, 51]:
    start(whole_distances(count, between_tenths))


def check(exact, distance):
    """The matrix has to be accepted, and understate no distance between these exact positions."""
    rows = whole_distances(len(exact), distance)
    start(rows)
    for row, here in zip(rows, exact):
        assert all(given >= abs(here - there) for given, there in zip(row, exact))


rng = random.Random(0)
for _ in range(500):
    # Rounding goes wrong near whole numbers, so many of these gaps are whole.
    offset, spread = rng.choice([0, 10**13]), rng.choice([20, 1000, 10**14])
    exact = [offset + Fraction(rng.randrange(spread), 3) for _ in range(12)]
    floats = [float(position / 10) for position in exact]
    check(exact, lambda a, b: 10 * abs(floats[a] - floats[b]))

    # The largest errors that the recipe allows, which may differ on the way back.
    check(exact, lambda a, b: abs(exact[a] - exact[b]) + Fraction(rng.choice([-1, 0, 1]), 3))
