#!/usr/bin/env python3
"""On the built server, runs that are waiting hold up no look, no `stop` and no other group."""
import time
from math import cos, sin

from helpers.experiments import ENDLESS, assert_close, assert_is_even, measurements, superposed
from helpers.server import notebook, run_checks, server_with_bystander
from workbench import Refused, step


def assert_stop_has_counted(stop, replies):
    assert all(sum(reply["tally"].values()) == reply["completed"] for reply in replies)
    statuses = [reply["status"] for reply in replies]
    assert statuses.count("stopped") == stop.result()["stopped"] == len(replies) - statuses.count("finished")


def a_sweep_of_runs_holds_nothing_up():
    with server_with_bystander("4G"), notebook() as bench:
        qubits, [other] = superposed(bench, 16), bench.qubits(1)
        start = time.monotonic()
        runs = [bench.trials(10**7, *measurements(qubits)) for _ in range(300)]
        look, gate = bench.submit("chances", qubits=qubits[:1]), bench.submit("h", qubit=other)
        stop = bench.submit("stop", qubit=qubits[0])
        assert_is_even(look.result()["chances"])
        assert gate.result()["ok"] and stop.result()["stopped"] > 0
        assert time.monotonic() - start < 3
        assert_stop_has_counted(stop, [run.result() for run in runs])


def a_sweep_of_short_runs_finishes():
    with server_with_bystander("4G"), notebook() as bench:
        qubits = superposed(bench, 16)
        for run in [bench.trials(1000, *measurements(qubits)) for _ in range(300)]:
            assert run.result()["status"] == "finished" and sum(run.result()["tally"].values()) == 1000


def a_sweep_that_waits_for_each_gate_loses_nothing():
    with server_with_bystander("4G"), notebook() as bench:
        qubits, unread = bench.qubits(1) + superposed(bench, 15), []

        def read_round():
            run, look = unread.pop()
            assert run.result()["status"] == "finished" and run.result()["completed"] == 100_000
            assert len(look.result()["chances"]) == 65_536

        for _ in range(100):
            qubits[0].ry(0.01)
            if unread:
                read_round()  # The gate has waited for it. Keeping every reply would take a gigabyte.
            unread.append((bench.trials(100_000, *measurements(qubits)), bench.submit("chances", qubits=qubits)))
        read_round()
        assert_close(qubits[0].bloch(), [sin(1), 0, cos(1)])


def reply_or_none(call):
    try:
        return call.result()
    except Refused as refused:
        assert refused.code == "too_many_calls", refused


def assert_others_get_past(bench, qubit, other, runs):
    """Stops the runs, and returns the last replies of those that were let in."""
    start = time.monotonic()
    assert_is_even(bench.chances([other.h()]))
    stop = bench.submit("stop", qubit=qubit)
    stop.result()
    assert time.monotonic() - start < 10  # The runs would take minutes.
    replies = [reply for reply in map(reply_or_none, runs) if reply]
    assert_stop_has_counted(stop, replies)
    return replies


def a_sweep_of_the_longest_runs_waits_its_turn():
    with server_with_bystander("4G"), notebook() as bench:
        qubits, [other] = superposed(bench, 20), bench.qubits(1)
        steps = [step("z", qubit) for qubit in qubits] * 51 + measurements(qubits[:16])
        runs = [bench.trials(ENDLESS, *steps) for _ in range(300)]
        assert_is_even(bench.chances(qubits[:1]))
        assert len(assert_others_get_past(bench, qubits[0], other, runs)) == 300


def a_sweep_with_large_looks_behind_its_gates_holds_nothing_up():
    with server_with_bystander("4G"), notebook() as bench:
        qubits, [other], runs = bench.qubits(16), bench.qubits(1), []
        for _ in range(1000):
            bench.submit("x", qubit=qubits[0])
            runs.append(bench.trials(2 * 10**7, step("measure", qubits[0])))
            bench.submit("chances", qubits=qubits)
        assert len(assert_others_get_past(bench, qubits[0], other, runs)) == 1000


def runs_past_the_limit_are_refused_and_hold_nothing_up():
    with server_with_bystander("4G"), notebook() as bench:
        qubit, other = bench.qubits(2)
        runs = [bench.trials(ENDLESS, *measurements([qubit] * 16)) for _ in range(25_000)]
        assert qubit.bloch() == [0, 0, 1]
        assert len(assert_others_get_past(bench, qubit, other, runs)) == 20_165


run_checks(
    a_sweep_of_runs_holds_nothing_up,
    a_sweep_of_short_runs_finishes,
    a_sweep_that_waits_for_each_gate_loses_nothing,
    a_sweep_of_the_longest_runs_waits_its_turn,
    a_sweep_with_large_looks_behind_its_gates_holds_nothing_up,
    runs_past_the_limit_are_refused_and_hold_nothing_up,
)
