"""Checks strides, stepping stones and jumps as Python sees them."""

from heater import heat_at, heater, powers
from stet_cautious import BadStride, Explorer, Move, Step


def answers(stride):
    given = []
    with Explorer(heater()) as explorer:
        while True:
            match explorer.next_within(stride):
                case Move.trial(trial):
                    given.append(f"try {powers[trial.setting]}")
                case Move.stepping_stone(trial):
                    wanted = trial.heading_for
                    assert explorer.next() == Step.trial(wanted)
                    given.append(f"{powers[trial.setting]} toward {powers[wanted.setting]}")
                case Move.jump(trial):
                    given.append(f"jump to {powers[trial.setting]}")
                case Move.finished(best):
                    return given + [f"use {powers[best.setting]}"]
                case Move.stopped(_):
                    return given + ["stopped"]
            explorer.observe(trial.setting, heat_at(trial.setting))


def refusal(explorer, stride):
    try:
        explorer.next_within(stride)
    except BadStride as reason:
        return str(reason)


assert answers(10) == answers(19) == ["try 0", "10 toward 20", "try 20", "try 30", "use 30"]
assert answers(20) == answers(2**63 - 1) == ["try 0", "try 20", "try 30", "use 30"]
assert answers(9) == ["try 0", "jump to 20", "jump to 30", "use 30"]

with Explorer(heater()) as explorer:
    assert refusal(explorer, 0) == "the stride has to be at least 1, but is 0"
    explorer.observe(0, [20])
    explorer.observe(1, [60])
    assert explorer.next_within(10) == Move.stopped(explorer.contradiction())
    assert refusal(explorer, -1) == "the stride has to be at least 1, but is -1"
