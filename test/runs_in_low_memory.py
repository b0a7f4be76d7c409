#!/usr/bin/env python3
"""Near the built server's memory limit, runs may be refused, but they cut nobody off."""
import random
import time
from concurrent.futures import ThreadPoolExecutor

from helpers.experiments import ENDLESS, assert_streams_until_stopped, refusal, streaming
from helpers.memory import fill, has_fitted, new_group
from helpers.server import notebook, run_checks, server_with_bystander
from workbench import Refused, step


def rejoining_steps(group, rounds):
    """Each round joins a measured qubit to its group again, so every branch needs a large table."""
    first, second = group[:2]
    return [step("h", first), step("z", first, controls=[second]), step("measure", first)] * rounds


def runs_that_need_many_tables_cut_nobody_off():
    with server_with_bystander("256M"), notebook() as bench:
        groups = [new_group(bench, 16) for _ in range(16)]
        for _ in range(9):
            new_group(bench, 20)
        runs = [bench.trials(60, *rejoining_steps(group, 16)) for group in groups]
        assert any([has_fitted(run) for run in runs])
        assert [group[0].measure() for group in groups] == [0] * 16


def floods_of_runs_on_a_full_server_cut_nobody_off():
    """With memory to spare, each flood would be let in whole, and would count as 63 MiB."""
    with server_with_bystander("256M"), notebook() as bench:
        [qubit], flooders = bench.qubits(1), [notebook() for _ in range(2)]
        streaming(bench, step("measure", qubit))
        for size in (20, 16):
            fill(bench, size)
        steps = [step("measure", qubit)] * 16
        runs = [flooder.trials(1, *steps) for flooder in flooders for _ in range(20_000)]
        for flooder in flooders:
            has_fitted(flooder.submit("new"))  # Its flood has been read.
        stopped = qubit.stop_trials()
        let_in = [run for run in runs if refusal(run.result) != "too_many_calls"]
        assert 0 < len(let_in) < len(runs) and stopped == 1 + len(let_in)
        assert all(run.result()["status"] == "stopped" for run in let_in)


def begin_runs_as_memory_fills(memory, notebooks, runs_each, measurements, seconds):
    with server_with_bystander(memory), notebook() as bench:
        groups = [notebook().qubits(runs_each) for _ in range(notebooks)]
        qubits = [qubit for group in groups for qubit in group]
        runs = [qubit.bench.trials(ENDLESS, *[step("measure", qubit)] * measurements) for qubit in qubits]
        for size in (20, 18, 16):
            fill(bench, size)
        time.sleep(seconds)
        assert all(qubit.stop_trials() <= 1 for qubit in qubits)
        assert all(run.result()["status"] == "stopped" for run in runs if has_fitted(run))


def small_runs_that_begin_as_memory_fills_cut_nobody_off():
    begin_runs_as_memory_fills("256M", notebooks=2, runs_each=200, measurements=12, seconds=15)


def small_calls_work_when_merges_have_taken_all_that_they_can():
    with server_with_bystander("256M"), notebook() as bench:
        qubits = bench.qubits(10)
        run = bench.trials(ENDLESS, *[step("measure", qubit) for qubit in qubits])
        (largest, *_), *_ = [group for size in (20, 18, 16, 14, 12, 10) for group in fill(bench, size)]
        for call in [bench.submit(op, qubit=largest) for op in ("z", "measure") * 5]:
            assert qubits[0].state()[1] == {"0": 1} and bench.chances(qubits) == {"0" * 10: 1}
            has_fitted(call)
        assert_streams_until_stopped(qubits[0], run)
        assert bench.trials(5, *[step("measure", qubits[0])] * 10).result()["tally"] == {"0" * 10: 5}


def random_step(rng, group):
    target, *controls = rng.sample(group, rng.choice((1, 2)))
    return step(rng.choice("hxt"), target, controls=controls)


def random_call(rng, bench, group):
    kind = rng.choice(("gate", "gate", "measure", "state", "run", "run", "prediction"))
    if kind == "prediction":
        op, count = rng.choice((("chances", 16), ("density", 4)))
        steps = [random_step(rng, group) for _ in range(rng.choice((0, 1, 60)))]
        return bench.submit(op, qubits=group[:count], steps=steps)
    if kind == "gate":
        return bench.submit(**random_step(rng, group))
    if kind != "run":
        return bench.submit(kind, qubit=rng.choice(group))
    steps = []
    for qubit in rng.choices(group[: rng.choice((1, 20))], k=rng.randint(1, 16)):
        steps += [random_step(rng, group), *rejoining_steps([qubit, group[group[0] is qubit]], 1)]
    return bench.trials(rng.choice((1, 100, ENDLESS)), *steps)


def random_notebook(seed):
    rng = random.Random(seed)
    with notebook() as bench:
        groups = []
        for _ in range(3):
            sizes = rng.choices((2, 12, 14, 16, 17, 18, 19, 20), k=16)
            groups += filter(None, (new_group(bench, size) for size in sizes))
            calls = [random_call(rng, bench, group) for group in groups for _ in range(3)]
            time.sleep(1)
            for qubit in sum(groups, []):
                qubit.stop_trials()
            for call in calls:
                try:
                    call.result()
                except Refused as refused:
                    assert refused.code in ("out_of_memory", "too_many_calls"), (seed, refused)


def no_mix_of_heavy_calls_cuts_anybody_off():
    for seed, memory in enumerate(("256M", "384M")):
        with server_with_bystander(memory), ThreadPoolExecutor(3) as pool:
            list(pool.map(random_notebook, range(3 * seed, 3 * seed + 3)))


run_checks(
    runs_that_need_many_tables_cut_nobody_off,
    floods_of_runs_on_a_full_server_cut_nobody_off,
    small_runs_that_begin_as_memory_fills_cut_nobody_off,
    small_calls_work_when_merges_have_taken_all_that_they_can,
    no_mix_of_heavy_calls_cuts_anybody_off,
)
