"""Prepares qubits and runs through the notebook client, and checks what comes back."""
import re
from math import sqrt

from helpers import PROJECT
from workbench import Refused, step

ENDLESS = 10**15


def entangled(bench, count):
    """Makes a group whose qubits are either all 0 or all 1."""
    first, *rest = bench.qubits(count)
    return [first.h()] + [qubit.x(first) for qubit in rest]


def superposed(bench, count):
    """Makes separate qubits, each as likely to be 0 as 1."""
    return [qubit.h() for qubit in bench.qubits(count)]


def measurements(qubits):
    return [step("measure", qubit) for qubit in qubits]


def streaming(bench, *steps):
    """Starts a long run, and returns it after its first tally."""
    run = bench.trials(ENDLESS, *steps)
    assert next(iter(run))["status"] == "running"
    return run


def refusal(action):
    """Returns the code that the action is refused with, or None if it isn't."""
    try:
        action()
    except Refused as refused:
        return refused.code


def readme_examples():
    return re.findall(r"```python\n(.*?)```", (PROJECT / "README.md").read_text("utf-8"), re.DOTALL)


def readme_example(containing):
    return next(example for example in readme_examples() if containing in example)


def assert_close(found, expected, within=1e-9):
    assert len(found) == len(expected), (found, expected)
    assert all(abs(one - other) <= within for one, other in zip(found, expected)), (found, expected)


def assert_is_even(chances):
    assert {key: round(it, 9) for key, it in chances.items()} == {"0": 0.5, "1": 0.5}


def assert_streams(run):
    tallies = iter(run)
    first, second = next(tallies), next(tallies)
    assert second["status"] == "running" and first["completed"] < second["completed"]


def assert_streams_until_stopped(qubit, run):
    assert [reply["status"] for _, reply in zip(range(3), run)] == ["running"] * 3
    assert qubit.stop_trials() == 1 and run.result()["status"] == "stopped"


def assert_stopped_with(run, chances):
    """A count may be off by six standard deviations."""
    last = run.result()
    assert last["status"] == "stopped" and set(last["tally"]) == set(chances), last
    assert sum(last["tally"].values()) == last["completed"]
    for outcome, chance in chances.items():
        mean = chance * last["completed"]
        assert abs(last["tally"][outcome] - mean) <= 6 * sqrt(mean * (1 - chance)), last
