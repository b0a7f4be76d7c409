#!/usr/bin/env python3
"""On the built server, calls that were let in before memory filled end no run and cut nobody off."""
import random
import time

from helpers.experiments import ENDLESS, assert_streams_until_stopped
from helpers.memory import fill, has_fitted, hold_up_looks, tightest_run
from helpers.server import notebook, run_checks, server_with_bystander
from workbench import Refused, step


def assert_answered_or_refused(looks, fields):
    for look in looks:
        try:
            assert fields.items() <= look.result().items()
        except Refused as refused:
            assert refused.code in ("out_of_memory", "too_many_calls"), refused


def looks_that_wait_behind_a_gate_do_not_end_the_run():
    with server_with_bystander("256M"), notebook() as bench:
        [a] = bench.qubits(1)
        run = bench.trials(ENDLESS, *[step("measure", a)] * 16)
        next(iter(run))
        for size in (20, 18):
            fill(bench, size)
        bench.submit("z", qubit=a)
        looks = [bench.submit("chances", qubits=[a], steps=[step("h", a)] * 500) for _ in range(200)]
        time.sleep(2)
        assert_streams_until_stopped(a, run)
        assert_answered_or_refused(looks, {"chances": {"0": 1}})


def no_flood_of_waiting_looks_ends_a_run_that_only_just_fits():
    """The looks wait for the run itself, or for another. Each flood could fill 16 MiB."""
    rng = random.Random(0)
    with server_with_bystander("256M"), notebook() as bench:
        (other, lone), flooders = bench.qubits(2), [notebook() for _ in range(2)]
        qubit, run = tightest_run(bench)
        for step_count in (1, 3, 66, 514, 1000):
            watched, other_run = rng.choice((qubit, other)), bench.trials(ENDLESS, step("measure", other))
            bench.submit("z", qubit=watched)
            bench.qubits(1)  # The gate has been read.
            steps, count = [step("x", watched)] * step_count, (16 << 20) // (1200 + 128 * step_count)
            looks = [it.submit("chances", qubits=[lone], steps=steps) for it in flooders for _ in range(count)]
            time.sleep(1)
            assert_streams_until_stopped(other, other_run)
            assert_streams_until_stopped(qubit, run)
            assert_answered_or_refused(looks, {"chances": {"0": 1}})
            run = bench.trials(ENDLESS, step("measure", qubit))
            next(iter(run))


def begin_runs_as_memory_fills(memory, notebooks, runs_each, measurements, seconds):
    with server_with_bystander(memory), notebook() as bench:
        groups = [notebook().qubits(runs_each) for _ in range(notebooks)]
        qubits = [qubit for group in groups for qubit in group]
        runs = [qubit.bench.trials(ENDLESS, *[step("measure", qubit)] * measurements) for qubit in qubits]
        for size in (20, 18, 16):
            fill(bench, size)
        time.sleep(seconds)
        assert all(qubit.stop_trials() <= 1 for qubit in qubits)
        assert all(run.result()["status"] == "stopped" for run in runs if has_fitted(run))


def small_runs_that_begin_as_memory_fills_cut_nobody_off():
    begin_runs_as_memory_fills("256M", notebooks=2, runs_each=200, measurements=12, seconds=15)


def small_replies_that_pile_up_on_a_full_server_cut_nobody_off():
    """Looks of each kind are let in behind a run, and are answered, unread, once memory is full."""
    for op, size, fields, count in (
        ("state", 8, {}, 2200),
        ("chances", 11, {}, 650),
        ("density", 4, {}, 2200),
        ("expect", 1, {"terms": [{"pauli": "x"}] * 256}, 800),
    ):
        with server_with_bystander("256M"), notebook() as bench:
            first, *others = qubits = [qubit.ry(1.0) for qubit in bench.qubits(size)]
            run = bench.trials(ENDLESS, step("measure", first.z(*others)))
            named = {"qubit": first} if op == "state" else {"qubits": qubits}
            readers = hold_up_looks(first, {"op": op, **named, **fields}, count)
            for filler in (20, 18, 16):
                fill(bench, filler)
            assert_streams_until_stopped(first, run)
            first.z()  # This waits for all the looks.
            for reader in readers * count:
                assert reader.receive().get("error") in (None, "out_of_memory")


def small_calls_work_when_merges_have_taken_all_that_they_can():
    with server_with_bystander("256M"), notebook() as bench:
        qubits = bench.qubits(10)
        run = bench.trials(ENDLESS, *[step("measure", qubit) for qubit in qubits])
        (largest, *_), *_ = [group for size in (20, 18, 16, 14, 12, 10) for group in fill(bench, size)]
        for call in [bench.submit(op, qubit=largest) for op in ("z", "measure") * 5]:
            assert qubits[0].state()[1] == {"0": 1} and bench.chances(qubits) == {"0" * 10: 1}
            has_fitted(call)
        assert_streams_until_stopped(qubits[0], run)
        assert bench.trials(5, *[step("measure", qubits[0])] * 10).result()["tally"] == {"0" * 10: 5}


run_checks(
    looks_that_wait_behind_a_gate_do_not_end_the_run,
    no_flood_of_waiting_looks_ends_a_run_that_only_just_fits,
    small_runs_that_begin_as_memory_fills_cut_nobody_off,
    small_replies_that_pile_up_on_a_full_server_cut_nobody_off,
    small_calls_work_when_merges_have_taken_all_that_they_can,
)
