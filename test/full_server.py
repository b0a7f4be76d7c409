#!/usr/bin/env python3
"""On the built server, calls that were let in before memory filled end no run and cut nobody off."""
import random
import time

from memory import (
    ENDLESS, PORT, Refused, Workbench, assert_streams_until_stopped, fill, has_fitted, run_checks,
    server_with_bystander, step, tightest_run,
)


def assert_answered_or_refused(looks, fields):
    for look in looks:
        try:
            assert fields.items() <= look.result().items()
        except Refused as refused:
            assert refused.code in ("out_of_memory", "too_many_calls"), refused


def looks_that_wait_behind_a_gate_do_not_end_the_run():
    with server_with_bystander("256M"), Workbench(port=PORT) as bench:
        [a] = bench.qubits(1)
        run = bench.trials(ENDLESS, *[step("measure", a)] * 16)
        next(iter(run))
        for size in (20, 18):
            fill(bench, size)
        bench.submit("z", qubit=a)
        looks = [bench.submit("chances", qubits=[a], steps=[step("h", a)] * 500) for _ in range(200)]
        time.sleep(2)
        assert_streams_until_stopped(a, run)
        assert_answered_or_refused(looks, {"chances": {"0": 1}})


def no_flood_of_waiting_looks_ends_a_run_that_only_just_fits():
    """The looks wait for the run itself, or for another. Each flood could fill 16 MiB."""
    rng = random.Random(0)
    with server_with_bystander("256M"), Workbench(port=PORT) as bench:
        (other, lone), flooders = bench.qubits(2), [Workbench(port=PORT) for _ in range(2)]
        qubit, run = tightest_run(bench)
        for step_count in (1, 3, 66, 514, 1000):
            watched, other_run = rng.choice((qubit, other)), bench.trials(ENDLESS, step("measure", other))
            bench.submit("z", qubit=watched)
            bench.qubits(1)  # The gate has been read.
            steps, count = [step("x", watched)] * step_count, (16 << 20) // (1200 + 128 * step_count)
            looks = [it.submit("chances", qubits=[lone], steps=steps) for it in flooders for _ in range(count)]
            time.sleep(1)
            assert_streams_until_stopped(other, other_run)
            assert_streams_until_stopped(qubit, run)
            assert_answered_or_refused(looks, {"chances": {"0": 1}})
            run = bench.trials(ENDLESS, step("measure", qubit))
            next(iter(run))


def begin_runs_as_memory_fills(memory, notebooks, runs_each, measurements, seconds):
    with server_with_bystander(memory), Workbench(port=PORT) as bench:
        groups = [Workbench(port=PORT).qubits(runs_each) for _ in range(notebooks)]
        qubits = [qubit for group in groups for qubit in group]
        runs = [qubit.bench.trials(ENDLESS, *[step("measure", qubit)] * measurements) for qubit in qubits]
        for size in (20, 18, 16):
            fill(bench, size)
        time.sleep(seconds)
        assert all(qubit.stop_trials() <= 1 for qubit in qubits)
        assert all(run.result()["status"] == "stopped" for run in runs if has_fitted(run))


def small_runs_that_begin_as_memory_fills_cut_nobody_off():
    begin_runs_as_memory_fills("256M", notebooks=2, runs_each=200, measurements=12, seconds=15)


run_checks(
    looks_that_wait_behind_a_gate_do_not_end_the_run,
    no_flood_of_waiting_looks_ends_a_run_that_only_just_fits,
    small_runs_that_begin_as_memory_fills_cut_nobody_off,
)
