#!/usr/bin/env python3
"""Near its memory limit the built server may refuse calls, but it answers them all and drops nobody."""
import random
import time
from concurrent.futures import ThreadPoolExecutor

from helpers.experiments import ENDLESS, assert_streams_until_stopped, streaming
from helpers.memory import fill, has_fitted, hold_up_looks, new_group, tightest_run
from helpers.server import notebook, run_checks, server_with_bystander
from workbench import Refused, step


def rejoining_steps(group, rounds):
    """Each round joins a measured qubit to its group again, so every branch needs a large table."""
    first, second = group[:2]
    return [step("h", first), step("z", first, controls=[second]), step("measure", first)] * rounds


def runs_that_need_many_tables_cut_nobody_off():
    with server_with_bystander("256M"), notebook() as bench:
        groups = [new_group(bench, 16) for _ in range(16)]
        for _ in range(9):
            new_group(bench, 20)
        runs = [bench.trials(60, *rejoining_steps(group, 16)) for group in groups]
        assert any([has_fitted(run) for run in runs])
        assert [group[0].measure() for group in groups] == [0] * 16


def floods_on_a_full_server_cut_nobody_off():
    with server_with_bystander("256M"), notebook() as bench:
        [qubit], flooders = bench.qubits(1), [notebook() for _ in range(2)]
        streaming(bench, step("measure", qubit))
        for size in (20, 16):
            fill(bench, size)
        steps = [step("measure", qubit)] * 16  # Such a run takes 512 KiB while it waits.
        runs = [flooder.trials(1, *steps) for flooder in flooders for _ in range(31)]
        for flooder in flooders:
            has_fitted(flooder.submit("new"))  # Its flood has been read.
        assert qubit.stop_trials() >= 1
        for run in runs:
            try:
                assert run.result()["status"] == "stopped"
            except Refused as refused:
                assert refused.code == "too_many_calls", refused


def predictions_that_copy_many_tables_cut_nobody_off():
    with server_with_bystander("256M"), notebook() as bench:
        groups = fill(bench, 20)
        before = [group[0].state()[1] for group in groups]

        def ask(chosen, step_count):
            qubits = [group[0] for group in chosen]
            return bench.submit("chances", qubits=qubits, steps=[step("x", each) for each in qubits] * step_count)

        for room in range(4):
            calls = [ask([group], 101) for group in groups]
            assert all(call.result()["chances"] == {"1": 1} for call in calls if has_fitted(call))
            assert [group[0].state()[1] for group in groups] == before[room:]
            assert groups[0][0].bloch() == [0, 0, 1]  # Without steps, it copies no table.
            for qubit in groups.pop(0):
                qubit.free()

        # There's no room to copy all of these at once.
        assert len(groups) >= 4
        assert ask(groups, 1).result()["chances"] == {"1" * len(groups): 1}


def floods_of_predictions_on_a_full_server_cut_nobody_off():
    with server_with_bystander("256M"), notebook() as bench:
        qubits, flooders = bench.qubits(16), [notebook() for _ in range(2)]
        fill(bench, 20)
        steps = [step("h", qubit) for qubit in qubits]
        calls = [flooder.submit("chances", qubits=qubits, steps=steps) for _ in range(20) for flooder in flooders]
        fill(bench, 16)
        assert all(len(call.result()["chances"]) == 65_536 for call in calls if has_fitted(call))


def pile_up_chances(qubits):
    """Returns two readers, each with 31 unread `chances` of these qubits, which is nearly a backlog."""
    bench = qubits[0].bench
    streaming(bench, step("measure", qubits[0]))
    readers = hold_up_looks(qubits[0], {"op": "chances", "qubits": qubits}, 31)
    qubits[0].stop_trials()
    qubits[0].state()  # This waits for all the looks.
    return readers


def slow_readers_of_chances_keep_their_connections_when_memory_fills():
    with server_with_bystander("256M"), notebook() as bench:
        qubits = [qubit.ry(1.0) for qubit in bench.qubits(16)]
        readers = pile_up_chances(qubits)

        def read(count):
            for reader in readers * count:
                assert reader.lines.readline().count(b":") == 2 + 65_536

        read(4)
        for size in (20, 18, 16):
            fill(bench, size)
        read(27)


def a_look_that_takes_the_memory_of_a_run_does_not_end_it():
    with server_with_bystander("256M"), notebook() as bench:
        qubit, run = tightest_run(bench)
        for _ in range(3):
            look = bench.submit("chances", qubits=[qubit], steps=[step("x", qubit)] * 101)
            assert not has_fitted(look) or look.result()["chances"] == {"1": 1}
        assert_streams_until_stopped(qubit, run)


def unread_looks_that_take_the_memory_of_a_run_do_not_end_it():
    with server_with_bystander("256M"), notebook() as bench:
        watched = [qubit.ry(1.0) for qubit in bench.qubits(16)]
        qubit, run = tightest_run(bench)
        readers = pile_up_chances(watched)
        time.sleep(1)
        for reader in readers * 31:
            assert reader.lines.readline().count(b":") == 2 + 65_536
        assert_streams_until_stopped(qubit, run)


def random_step(rng, group):
    target, *controls = rng.sample(group, rng.choice((1, 2)))
    return step(rng.choice("hxt"), target, controls=controls)


def random_call(rng, bench, group):
    kind = rng.choice(("gate", "gate", "measure", "state", "run", "run", "prediction"))
    if kind == "prediction":
        op, count = rng.choice((("chances", 16), ("density", 4)))
        steps = [random_step(rng, group) for _ in range(rng.choice((0, 1, 60)))]
        return bench.submit(op, qubits=group[:count], steps=steps)
    if kind == "gate":
        return bench.submit(**random_step(rng, group))
    if kind != "run":
        return bench.submit(kind, qubit=rng.choice(group))
    steps = []
    for qubit in rng.choices(group[: rng.choice((1, 20))], k=rng.randint(1, 16)):
        steps += [random_step(rng, group), *rejoining_steps([qubit, group[group[0] is qubit]], 1)]
    return bench.trials(rng.choice((1, 100, ENDLESS)), *steps)


def random_notebook(seed):
    rng = random.Random(seed)
    with notebook() as bench:
        groups = []
        for _ in range(3):
            sizes = rng.choices((2, 12, 14, 16, 17, 18, 19, 20), k=16)
            groups += filter(None, (new_group(bench, size) for size in sizes))
            calls = [random_call(rng, bench, group) for group in groups for _ in range(3)]
            time.sleep(1)
            for qubit in sum(groups, []):
                qubit.stop_trials()
            for call in calls:
                try:
                    call.result()
                except Refused as refused:
                    assert refused.code in ("out_of_memory", "too_many_calls"), (seed, refused)


def no_mix_of_heavy_calls_cuts_anybody_off():
    for seed, memory in enumerate(("256M", "384M")):
        with server_with_bystander(memory), ThreadPoolExecutor(3) as pool:
            list(pool.map(random_notebook, range(3 * seed, 3 * seed + 3)))


run_checks(
    runs_that_need_many_tables_cut_nobody_off,
    floods_on_a_full_server_cut_nobody_off,
    predictions_that_copy_many_tables_cut_nobody_off,
    floods_of_predictions_on_a_full_server_cut_nobody_off,
    slow_readers_of_chances_keep_their_connections_when_memory_fills,
    a_look_that_takes_the_memory_of_a_run_does_not_end_it,
    unread_looks_that_take_the_memory_of_a_run_do_not_end_it,
    no_mix_of_heavy_calls_cuts_anybody_off,
)
