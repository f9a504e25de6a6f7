"""Checks margins, budgets and outlooks as Python sees them."""

from heater import heat_at, heater
from stet_cautious import (
    BadCutoffs, Cutoffs, Distances, Explorer, Gain, Goal, Limit, Metric, Problem, State, Step,
)


def final_outlook(cutoffs):
    with Explorer.with_cutoffs(heater(), cutoffs) as explorer:
        assert explorer.outlook() is None
        while True:
            match explorer.next():
                case Step.trial(proposal):
                    explorer.observe(proposal.setting, heat_at(proposal.setting))
                case _:
                    return explorer.outlook()


def refusal(cutoffs):
    try:
        Explorer.with_cutoffs(heater(), cutoffs).close()
    except BadCutoffs as reason:
        return str(reason)


outlook = final_outlook(Cutoffs(margin=41))
assert (outlook.in_region, outlook.anywhere) == (Gain(30, 3), Gain(41, 4))
assert isinstance(outlook.state, State.good_enough) and outlook.trials_left is None

outlook = final_outlook(Cutoffs(budget=2))
assert isinstance(outlook.state, State.out_of_budget)
assert (outlook.observations, outlook.trials_left) == (2, 0)

outlook = final_outlook(Cutoffs())
assert outlook.in_region == Gain(0, None) and outlook.state == State.nothing_left

assert refusal(Cutoffs(margin=-1)) == "the margin can't be negative, but is -1"
assert refusal(Cutoffs(budget=0)) == "the budget has to be at least 1 trial, but is 0"

# Gains and margins are exact past 64 bits.
steep = Problem(
    distances=Distances.points([[0], [2**62]]),
    known_safe=[0],
    metrics=[Metric(name="speed", noise=0, slope=2**62, limit=Limit.unlimited)],
    goal=Goal.maximize("speed"),
)

for margin, state in [(2**124 - 1, State.exploring), (2**124, State.good_enough)]:
    with Explorer.with_cutoffs(steep, Cutoffs(margin=margin)) as explorer:
        explorer.observe(0, [0])
        outlook = explorer.outlook()
        assert outlook.in_region == outlook.anywhere == Gain(2**124, 1)
        assert isinstance(outlook.state, state)
