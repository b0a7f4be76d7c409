#!/usr/bin/env python3
"""Near the built server's memory limit, looks may be refused, but they end no run and cut nobody off."""
import random
import time

from helpers.experiments import ENDLESS, assert_streams_until_stopped, streaming
from helpers.memory import fill, has_fitted, hold_up_looks, tightest_run
from helpers.server import notebook, run_checks, server_with_bystander
from workbench import Refused, step


def predictions_that_copy_many_tables_cut_nobody_off():
    with server_with_bystander("256M"), notebook() as bench:
        groups = fill(bench, 20)
        before = [group[0].state()[1] for group in groups]

        def ask(chosen, step_count):
            qubits = [group[0] for group in chosen]
            return bench.submit("chances", qubits=qubits, steps=[step("x", each) for each in qubits] * step_count)

        for room in range(4):
            calls = [ask([group], 101) for group in groups]
            assert all(call.result()["chances"] == {"1": 1} for call in calls if has_fitted(call))
            assert [group[0].state()[1] for group in groups] == before[room:]
            assert groups[0][0].bloch() == [0, 0, 1]  # Without steps, it copies no table.
            for qubit in groups.pop(0):
                qubit.free()

        # There's no room to copy all of these at once.
        assert len(groups) >= 4
        assert ask(groups, 1).result()["chances"] == {"1" * len(groups): 1}


def floods_of_predictions_on_a_full_server_cut_nobody_off():
    with server_with_bystander("256M"), notebook() as bench:
        qubits, flooders = bench.qubits(16), [notebook() for _ in range(2)]
        fill(bench, 20)
        steps = [step("h", qubit) for qubit in qubits]
        calls = [flooder.submit("chances", qubits=qubits, steps=steps) for _ in range(20) for flooder in flooders]
        fill(bench, 16)
        assert all(len(call.result()["chances"]) == 65_536 for call in calls if has_fitted(call))


def pile_up_chances(qubits):
    """Returns two readers, each with 31 unread `chances` of these qubits, which is nearly a backlog."""
    bench = qubits[0].bench
    streaming(bench, step("measure", qubits[0]))
    readers = hold_up_looks(qubits[0], {"op": "chances", "qubits": qubits}, 31)
    qubits[0].stop_trials()
    qubits[0].state()  # This waits for all the looks.
    return readers


def slow_readers_of_chances_keep_their_connections_when_memory_fills():
    with server_with_bystander("256M"), notebook() as bench:
        qubits = [qubit.ry(1.0) for qubit in bench.qubits(16)]
        readers = pile_up_chances(qubits)

        def read(count):
            for reader in readers * count:
                assert reader.lines.readline().count(b":") == 2 + 65_536

        read(4)
        for size in (20, 18, 16):
            fill(bench, size)
        read(27)


def small_replies_that_pile_up_on_a_full_server_cut_nobody_off():
    """Looks of each kind are let in behind a run, and are answered, unread, once memory is full."""
    for op, size, fields, count in (
        ("state", 8, {}, 2200),
        ("chances", 11, {}, 650),
        ("density", 4, {}, 2200),
        ("expect", 1, {"terms": [{"pauli": "x"}] * 256}, 800),
    ):
        with server_with_bystander("256M"), notebook() as bench:
            first, *others = qubits = [qubit.ry(1.0) for qubit in bench.qubits(size)]
            run = bench.trials(ENDLESS, step("measure", first.z(*others)))
            named = {"qubit": first} if op == "state" else {"qubits": qubits}
            readers = hold_up_looks(first, {"op": op, **named, **fields}, count)
            for filler in (20, 18, 16):
                fill(bench, filler)
            assert_streams_until_stopped(first, run)
            first.z()  # This waits for all the looks.
            for reader in readers * count:
                assert reader.receive().get("error") in (None, "out_of_memory")


def a_look_that_takes_the_memory_of_a_run_does_not_end_it():
    with server_with_bystander("256M"), notebook() as bench:
        qubit, run = tightest_run(bench)
        for _ in range(3):
            look = bench.submit("chances", qubits=[qubit], steps=[step("x", qubit)] * 101)
            assert not has_fitted(look) or look.result()["chances"] == {"1": 1}
        assert_streams_until_stopped(qubit, run)


def unread_looks_that_take_the_memory_of_a_run_do_not_end_it():
    with server_with_bystander("256M"), notebook() as bench:
        watched = [qubit.ry(1.0) for qubit in bench.qubits(16)]
        qubit, run = tightest_run(bench)
        readers = pile_up_chances(watched)
        time.sleep(1)
        for reader in readers * 31:
            assert reader.lines.readline().count(b":") == 2 + 65_536
        assert_streams_until_stopped(qubit, run)


def assert_answered_or_refused(looks, fields):
    for look in looks:
        try:
            assert fields.items() <= look.result().items()
        except Refused as refused:
            assert refused.code in ("out_of_memory", "too_many_calls"), refused


def looks_that_wait_behind_a_gate_do_not_end_the_run():
    with server_with_bystander("256M"), notebook() as bench:
        [a] = bench.qubits(1)
        run = bench.trials(ENDLESS, *[step("measure", a)] * 16)
        next(iter(run))
        for size in (20, 18):
            fill(bench, size)
        bench.submit("z", qubit=a)
        looks = [bench.submit("chances", qubits=[a], steps=[step("h", a)] * 500) for _ in range(200)]
        time.sleep(2)
        assert_streams_until_stopped(a, run)
        assert_answered_or_refused(looks, {"chances": {"0": 1}})


def no_flood_of_waiting_looks_ends_a_run_that_only_just_fits():
    """The looks wait for the run itself, or for another. Each flood could fill 16 MiB."""
    rng = random.Random(0)
    with server_with_bystander("256M"), notebook() as bench:
        (other, lone), flooders = bench.qubits(2), [notebook() for _ in range(2)]
        qubit, run = tightest_run(bench)
        for step_count in (1, 3, 66, 514, 1000):
            watched, other_run = rng.choice((qubit, other)), bench.trials(ENDLESS, step("measure", other))
            bench.submit("z", qubit=watched)
            bench.qubits(1)  # The gate has been read.
            steps, count = [step("x", watched)] * step_count, (16 << 20) // (1200 + 128 * step_count)
            looks = [it.submit("chances", qubits=[lone], steps=steps) for it in flooders for _ in range(count)]
            time.sleep(1)
            assert_streams_until_stopped(other, other_run)
            assert_streams_until_stopped(qubit, run)
            assert_answered_or_refused(looks, {"chances": {"0": 1}})
            run = bench.trials(ENDLESS, step("measure", qubit))
            next(iter(run))


run_checks(
    predictions_that_copy_many_tables_cut_nobody_off,
    floods_of_predictions_on_a_full_server_cut_nobody_off,
    slow_readers_of_chances_keep_their_connections_when_memory_fills,
    small_replies_that_pile_up_on_a_full_server_cut_nobody_off,
    a_look_that_takes_the_memory_of_a_run_does_not_end_it,
    unread_looks_that_take_the_memory_of_a_run_do_not_end_it,
    looks_that_wait_behind_a_gate_do_not_end_the_run,
    no_flood_of_waiting_looks_ends_a_run_that_only_just_fits,
)
