#!/usr/bin/env python3
"""A `stop` on the built server ends every run with its last tally, and cuts nobody off."""
from memory import ENDLESS, PORT, Workbench, fill, run_checks, server_with_bystander, step


def wide_runs(bench, qubit, count):
    return [bench.trials(ENDLESS, *[step("measure", qubit)] * 16) for _ in range(count)]


def assert_stopped(replies):
    for reply in replies:
        assert reply["status"] == "stopped" and sum(reply["tally"].values()) == reply["completed"]


def a_stop_ends_the_wide_runs_of_five_other_connections():
    with server_with_bystander("4G"), Workbench(port=PORT) as bench:
        (a, b), runs = bench.qubits(2), []
        b.x()
        for other in [Workbench(port=PORT) for _ in range(5)]:
            runs += wide_runs(other, a, 31)
            other.submit("state", qubit=a).result()
        assert a.stop_trials() == 155
        assert_stopped(run.result() for run in runs)
        assert b.measure() == 1


def a_stop_ends_wide_runs_on_a_full_server():
    with server_with_bystander("256M"), Workbench(port=PORT) as bench:
        a, b = bench.qubits(2)
        b.x()
        runs = wide_runs(bench, a, 32)
        for size in (20, 18):
            fill(bench, size)
        assert a.stop_trials() == 32
        assert_stopped(run.result() for run in runs)
        assert b.measure() == 1


run_checks(
    a_stop_ends_the_wide_runs_of_five_other_connections,
    a_stop_ends_wide_runs_on_a_full_server,
)
