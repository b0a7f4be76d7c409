#!/usr/bin/env python3
"""A `stop` on the built server ends every run with its last tally, and cuts nobody off."""
import time

from helpers.experiments import ENDLESS
from helpers.memory import fill
from helpers.raw import Connection
from helpers.server import notebook, run_checks, server_with_bystander
from workbench import step


def wide_runs(bench, qubit, count):
    return [bench.trials(ENDLESS, *[step("measure", qubit)] * 16) for _ in range(count)]


def assert_stopped(replies):
    for reply in replies:
        assert reply["status"] == "stopped" and sum(reply["tally"].values()) == reply["completed"]


def a_stop_ends_the_wide_runs_of_five_other_connections():
    with server_with_bystander("4G"), notebook() as bench:
        (a, b), runs = bench.qubits(2), []
        b.x()
        for other in [notebook() for _ in range(5)]:
            runs += wide_runs(other, a, 31)
            other.submit("state", qubit=a).result()
        assert a.stop_trials() == 155
        assert_stopped(run.result() for run in runs)
        assert b.measure() == 1


def a_stop_ends_wide_runs_on_a_full_server():
    with server_with_bystander("256M"), notebook() as bench:
        a, b = bench.qubits(2)
        b.x()
        runs = wide_runs(bench, a, 32)
        for size in (20, 18):
            fill(bench, size)
        assert a.stop_trials() == 32
        assert_stopped(run.result() for run in runs)
        assert b.measure() == 1


def send_runs(sender, qubits, measurements, count):
    steps = [step("h", qubit) for qubit in qubits]
    steps += [step("measure", qubits[at % len(qubits)]) for at in range(measurements)]
    sender.send(*[{"id": 0, "op": "trials", "count": ENDLESS, "steps": steps}] * count)


def stop_runs(memory, senders, groups, runs, qubits, measurements):
    """Each sender has `runs` runs on each of some groups, and one notebook stops them all."""
    with server_with_bystander(memory), notebook() as bench:
        b = bench.qubits(1)[0].x()
        groups, senders = [bench.qubits(qubits) for _ in range(groups)], [Connection() for _ in range(senders)]
        for sender in senders:
            for group in groups:
                send_runs(sender, group, measurements, runs)
            sender.wait_until_read()
        time.sleep(2)  # The tallies fill up.
        for size in (20, 18) if memory == "256M" else ():
            fill(bench, size)
        for stop in [bench.submit("stop", qubit=group[0]) for group in groups]:
            assert stop.result()["stopped"] == len(senders) * runs
        for size in (18, 16, 14) if memory == "256M" else ():
            fill(bench, size)
        for sender in senders:
            assert_stopped(sender.last_reply() for _ in range(len(groups) * runs))
            sender.wait_until_read()
        assert b.measure() == 1


def a_stop_ends_very_many_runs():
    stop_runs("4G", senders=20, groups=1, runs=10_000, qubits=1, measurements=1)


def a_stop_ends_many_runs_on_a_full_server():
    stop_runs("256M", senders=2, groups=1, runs=10_000, qubits=1, measurements=1)


def the_largest_last_tallies_reach_a_slow_reader_on_a_full_server():
    stop_runs("256M", senders=1, groups=30, runs=1, qubits=16, measurements=16)


run_checks(
    a_stop_ends_the_wide_runs_of_five_other_connections,
    a_stop_ends_wide_runs_on_a_full_server,
    a_stop_ends_very_many_runs,
    a_stop_ends_many_runs_on_a_full_server,
    the_largest_last_tallies_reach_a_slow_reader_on_a_full_server,
)
