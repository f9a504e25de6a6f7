"""README.md's heater, which these checks share."""

from stet_cautious import Distances, Goal, Limit, Metric, Problem

powers = [0, 10, 20, 30, 40, 50]


def heater(distances=Distances.points([[power] for power in powers])):
    return Problem(
        distances=distances,
        known_safe=[0],
        metrics=[Metric(name="heat", noise=1, slope=3, limit=Limit.at_most(100))],
        goal=Goal.maximize("heat"),
    )


def heat_at(setting):
    return [20 + 2 * powers[setting]]
