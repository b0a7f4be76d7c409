#!/usr/bin/env python3
"""On the built server, calls that were let in before memory filled end no run and cut nobody off."""
import time

from memory import (
    ENDLESS, PORT, Refused, Workbench, assert_streams_until_stopped, fill, run_checks,
    server_with_bystander, step,
)


def assert_answered_or_refused(looks, fields):
    for look in looks:
        try:
            assert fields.items() <= look.result().items()
        except Refused as refused:
            assert refused.code in ("out_of_memory", "too_many_calls"), refused


def looks_that_wait_behind_a_gate_do_not_end_the_run():
    with server_with_bystander("256M"), Workbench(port=PORT) as bench:
        [a] = bench.qubits(1)
        run = bench.trials(ENDLESS, *[step("measure", a)] * 16)
        next(iter(run))
        for size in (20, 18):
            fill(bench, size)
        bench.submit("z", qubit=a)
        looks = [bench.submit("chances", qubits=[a], steps=[step("h", a)] * 500) for _ in range(200)]
        time.sleep(2)
        assert_streams_until_stopped(a, run)
        assert_answered_or_refused(looks, {"chances": {"0": 1}})


run_checks(
    looks_that_wait_behind_a_gate_do_not_end_the_run,
)
