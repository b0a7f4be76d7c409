#!/usr/bin/env python3
"""Looks at qubits on the built server while runs on them stream."""
import time
from concurrent.futures import ThreadPoolExecutor
from math import pi

from helpers.experiments import (
    ENDLESS, assert_close, assert_stopped_with, assert_streams, entangled, readme_example, refusal, streaming,
)
from helpers.server import notebook, run_checks, server
from workbench import Qubit, step


def state_reply(bench, qubit):
    return {**bench.submit("state", qubit=qubit).result(), "id": None}


TILTED_PAIR = {"00": 0.375, "01": 0.125, "10": 0.125, "11": 0.375}


def tilted_run(bench, a, b):
    return streaming(bench, step("ry", b, angle=pi / 3), step("measure", a), step("measure", b))


def a_tally_closes_in_on_the_chances_that_a_look_gives(bench):
    a, b = entangled(bench, 2)
    run = tilted_run(bench, a, b)
    chances = bench.chances([a, b], step("ry", b, angle=pi / 3))
    assert list(chances) == list(TILTED_PAIR)
    assert_close(chances.values(), TILTED_PAIR.values())
    assert_streams(run)
    assert a.stop_trials() == 1
    assert_stopped_with(run, TILTED_PAIR)


def other_connections_look_at_once_and_the_run_keeps_its_chances(bench):
    a, b = entangled(bench, 2)
    before = state_reply(bench, a)
    run = tilted_run(bench, a, b)

    def look(_):
        with notebook() as other:
            for _ in range(100):
                assert state_reply(other, a) == before
                assert_close(other.expect([a, b], ["zz", "xx", "yy"])["values"], [1, 1, -1])
                reply = other.density([a])
                assert_close([reply["purity"], *reply["bloch"]], [0.5, 0, 0, 0])
                assert_close(Qubit(other, b.handle).bloch(step("x", b, controls=[a])), [0, 0, 1])

    with ThreadPoolExecutor(4) as pool:
        list(pool.map(look, range(4)))
    assert_streams(run)
    assert a.stop_trials() == 1
    assert_stopped_with(run, TILTED_PAIR)


def a_loop_over_tallies_can_ask_for_a_bloch_vector(bench):
    a = bench.qubits(1)[0].x()
    runs = [bench.trials(ENDLESS, step("measure", a)) for _ in range(3)]
    for _, reply in zip(range(3), runs[0]):
        assert reply["status"] == "running" and a.bloch() == [0, 0, -1]
    assert a.stop_trials() == 3


def the_readme_watches_a_tally(bench):
    printed = []
    names = {"bench": bench, "step": step, "print": lambda *line: printed.append(line)}
    exec(readme_example("a.bloch()"), names)
    tally, _, chances = printed[-1]
    assert len(printed) > 2 and abs(tally["1"] / 10**9 - chances["1"]) < 1e-3


def a_gate_still_waits_for_the_run_and_so_does_a_look_behind_it(bench):
    [a] = bench.qubits(1)
    run = bench.trials(ENDLESS, step("measure", a))
    assert state_reply(bench, a)["amplitudes"] == {"0": [1, 0]}
    flip, look = bench.submit("x", qubit=a), bench.submit("state", qubit=a)
    with ThreadPoolExecutor(2) as pool:
        flipped, looked = pool.submit(flip.result), pool.submit(look.result)
        assert_streams(run)
        assert not flipped.done() and not looked.done()
        assert a.stop_trials() == 1
        assert flipped.result()["ok"] and looked.result()["amplitudes"] == {"1": [1, 0]}
    assert_stopped_with(run, {"0": 1})
    assert a.measure() == 1


def a_look_is_refused_while_the_run_goes_on(bench):
    a, b, [freed] = entangled(bench, 11)[0], entangled(bench, 11)[0], bench.qubits(1)
    freed.free()
    run = streaming(bench, step("measure", a))
    assert refusal(lambda: bench.chances([a], step("x", b, controls=[a]))) == "too_large"
    assert refusal(lambda: bench.chances([a], step("x", freed))) == "unknown_qubit"
    assert_streams(run)
    assert a.stop_trials() == 1


def looks_pass_thousands_of_runs_however_long_those_have_waited(bench):
    [a] = bench.qubits(1)
    runs = [bench.trials(ENDLESS, *[step("measure", a)] * 16) for _ in range(16_000)]
    assert state_reply(bench, a)["amplitudes"] == {"0": [1, 0]}
    assert all(a.bloch() == [0, 0, 1] for _ in range(1000))
    time.sleep(1.1)  # A call that's behind a run may be refused after a second.
    looks = [bench.submit("chances", qubits=[a]) for _ in range(100)]
    assert all(look.result()["chances"] == {"0": 1} for look in looks)
    assert a.stop_trials() == 16_000
    assert all(run.result()["status"] == "stopped" for run in runs)


def looks_at_the_largest_group_pass_more_runs_than_there_are_workers(bench):
    qubits = entangled(bench, 20)
    others = [entangled(bench, 2)[0] for _ in range(12)]
    run, *_ = [streaming(bench, step("measure", qubit)) for qubit in [qubits[0], *others]]
    assert list(qubits[0].state()[1]) == ["0" * 20, "1" * 20]
    assert_close(bench.expect(qubits, ["x" * 20], *[step("z", qubits[0])] * 41)["values"], [-1])
    assert len(bench.chances(qubits[:16], *[step("h", qubit) for qubit in qubits[:16]])) == 65_536
    assert_streams(run)
    assert [qubit.stop_trials() for qubit in [qubits[0], *others]] == [1] * 13
    assert run.result()["status"] == "stopped"


with server():
    run_checks(
        a_tally_closes_in_on_the_chances_that_a_look_gives,
        other_connections_look_at_once_and_the_run_keeps_its_chances,
        a_loop_over_tallies_can_ask_for_a_bloch_vector,
        the_readme_watches_a_tally,
        a_gate_still_waits_for_the_run_and_so_does_a_look_behind_it,
        a_look_is_refused_while_the_run_goes_on,
        looks_pass_thousands_of_runs_however_long_those_have_waited,
        looks_at_the_largest_group_pass_more_runs_than_there_are_workers,
        given=notebook,
    )
