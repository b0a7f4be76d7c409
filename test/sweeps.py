#!/usr/bin/env python3
"""On the built server, runs that are waiting hold up no look, no `stop` and no other group."""
import time

from memory import PORT, Workbench, run_checks, server_with_bystander, step


def spread(bench, count):
    return [qubit.h() for qubit in bench.qubits(count)]


def measurements(qubits):
    return [step("measure", qubit) for qubit in qubits]


def assert_is_even(chances):
    assert {key: round(it, 9) for key, it in chances.items()} == {"0": 0.5, "1": 0.5}


def assert_stop_has_counted(stop, replies):
    assert all(sum(reply["tally"].values()) == reply["completed"] for reply in replies)
    statuses = [reply["status"] for reply in replies]
    assert statuses.count("stopped") == stop.result()["stopped"] == len(replies) - statuses.count("finished")


def a_sweep_of_runs_holds_nothing_up():
    with server_with_bystander("4G"), Workbench(port=PORT) as bench:
        qubits, [other] = spread(bench, 16), bench.qubits(1)
        start = time.monotonic()
        runs = [bench.trials(10**7, *measurements(qubits)) for _ in range(300)]
        look, gate = bench.submit("chances", qubits=qubits[:1]), bench.submit("h", qubit=other)
        stop = bench.submit("stop", qubit=qubits[0])
        assert_is_even(look.result()["chances"])
        assert gate.result()["ok"] and stop.result()["stopped"] > 0
        assert time.monotonic() - start < 3
        assert_stop_has_counted(stop, [run.result() for run in runs])


def a_sweep_of_short_runs_finishes():
    with server_with_bystander("4G"), Workbench(port=PORT) as bench:
        qubits = spread(bench, 16)
        for run in [bench.trials(1000, *measurements(qubits)) for _ in range(300)]:
            assert run.result()["status"] == "finished" and sum(run.result()["tally"].values()) == 1000


run_checks(
    a_sweep_of_runs_holds_nothing_up,
    a_sweep_of_short_runs_finishes,
)
