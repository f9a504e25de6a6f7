"""Checks README.md's recipe for distances that were worked out in floating point."""

import math

from stet_cautious import Distances, Explorer, Goal, Limit, Metric, Problem


def whole_distances(count, distance):
    return [[math.ceil(distance(a, b)) for b in range(count)] for a in range(count)]


def start(rows):
    return Explorer(
        Problem(
            distances=Distances.matrix(rows),
            known_safe=[0],
            metrics=[Metric(name="heat", noise=1, slope=3, limit=Limit.at_most(100))],
            goal=Goal.maximize("heat"),
        )
    )


def between_tenths(a, b):
    return 10 * abs(a / 10 - b / 10)


# Positions 0 to 0.4, and 0 to 5.
for count in [5, 51]:
    start(whole_distances(count, between_tenths))
