"""Uses the package from Python, to turn up a heater as far as is safe."""

from stet_cautious import Distances, Explorer, Goal, Limit, Metric, Problem, Step

powers = [0, 10, 20, 30, 40, 50]
problem = Problem(
    distances=Distances.points([[power] for power in powers]),
    known_safe=[0],
    metrics=[Metric(name="heat", noise=1, slope=3, limit=Limit.at_most(100))],
    goal=Goal.maximize("heat"),
)

with Explorer(problem) as explorer:
    while True:
        match explorer.next():
            case Step.trial(proposal):
                explorer.observe(proposal.setting, [20 + 2 * powers[proposal.setting]])
            case Step.finished(best):
                print(f"use {powers[best.setting]}, for {best.outcome.low} to {best.outcome.high}")
                break
            case Step.stopped(contradiction):
                print(f"stopped: {contradiction}")
                break
