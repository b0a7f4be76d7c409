#!/usr/bin/env python3
"""Starts a run behind more heavy looks than a backlog holds.

    stet build && PROGRAM=tmp/main PORT=7001 slow/heavy_looks.py
"""
import sys
from pathlib import Path

sys.path.insert(0, str(Path(__file__).resolve().parent.parent / "test"))
from helpers.experiments import assert_close, assert_stopped_with, assert_streams, streaming
from helpers.server import notebook, run_checks, server
from workbench import step


def looks_that_fill_the_backlog_do_not_end_a_run_on_another_group(bench):
    a, *group = bench.qubits(21)
    group[0].z(*group[1:])
    steps = [step("h", qubit) for qubit in group] * 35
    looks = [bench.submit("chances", qubits=group[:16], steps=steps) for _ in range(30)]
    run = streaming(bench, step("measure", a))
    for look in looks:
        assert_close(look.result()["chances"].values(), [1 / 65_536] * 65_536)
    assert_streams(run)
    assert a.stop_trials() == 1
    assert_stopped_with(run, {"0": 1})


with server(time_limit=600):
    run_checks(looks_that_fill_the_backlog_do_not_end_a_run_on_another_group, given=notebook)
