#!/usr/bin/env python3
"""Drives the built server through the notebook client, at the largest sizes that it allows."""
import random
import subprocess
import sys
import time
from concurrent.futures import ThreadPoolExecutor

from helpers import PROJECT
from helpers.experiments import ENDLESS, entangled, measurements, readme_examples, refusal, superposed
from helpers.server import PORT, notebook, run_checks, server
from workbench import KeptChanging, Qubit, Refused, Workbench, step


def the_demo_teleports_and_violates_bells_inequality(_):
    printed = subprocess.check_output([sys.executable, PROJECT / "client/demo.py", str(PORT)], text=True)
    assert "teleported as ry(1.234)" in printed and "S = 2.83" in printed, printed


def the_readmes_examples_run_one_after_another(_):
    source = "\n".join(readme_examples()).replace("port=7000", f"port={PORT}")
    lines = subprocess.check_output([sys.executable, "-Bc", source], cwd=PROJECT / "client", text=True).splitlines()
    assert "'00': (0.707" in lines[0] and "'11': (0.707" in lines[0], lines
    assert lines[lines.index("2.828427125") - 1] in ("0 0 0", "1 1 1"), lines
    assert lines[-4:] == ["1", "stopped", "True", "1"], lines


def the_largest_group_works_and_grows_no_further(bench):
    qubits, [extra] = entangled(bench, 20), bench.qubits(1)
    before = qubits[0].state()[1], extra.state()[1]
    assert list(before[0]) == ["0" * 20, "1" * 20]
    assert refusal(lambda: extra.x(qubits[0])) == "too_large"
    assert (qubits[0].state()[1], extra.state()[1]) == before
    bit = qubits[0].measure()
    extra.x(qubits[1])
    assert {qubit.measure() for qubit in qubits + [extra]} == {bit}


def a_run_that_is_too_long_to_send_leaves_the_pair(bench):
    a, b = entangled(bench, 2)
    run = bench.trials(10, *[step("x", b, controls=[a])] * 600, step("measure", a))
    assert refusal(run.result) == "bad_request"
    assert {key: round(abs(value), 3) for key, value in a.state()[1].items()} == {"00": 0.707, "11": 0.707}


def among_threads_only_the_calls_that_are_too_long_are_refused(bench):
    def send_runs(sizes):
        [qubit] = bench.qubits(1)
        runs = [
            (bench.submit("x", qubit=qubit), bench.trials(1, *[step("z", qubit)] * size, step("measure", qubit)))
            for size in sizes
        ]
        for flips, (size, (flip, run)) in enumerate(zip(sizes, runs), 1):
            assert flip.result()["ok"]
            if size <= 1000:
                assert run.result()["tally"] == {str(flips % 2): 1}
            else:
                assert refusal(run.result) == "bad_request"

    rng = random.Random(0)
    with ThreadPoolExecutor(8) as pool:
        list(pool.map(send_runs, [rng.choices((0, 1000, 1100, 5000), k=10) for _ in range(8)]))


def the_client_and_the_server_agree_on_the_longest_request(_):
    def message(size):
        with notebook() as bench:
            try:
                bench.submit("x" * (size - len('{"id": 1, "op": ""}'))).result()
            except Refused as refused:
                return str(refused)

    assert "isn't a known operation" in message(65_536)
    assert message(65_537) == "bad_request: the request has 65537 bytes, and a line may have 65536"


class Interrupted(Workbench):
    """A connection that calls `interrupt` before each page but a listing's first."""

    def __init__(self, interrupt):
        super().__init__(port=PORT)
        self.interrupt = interrupt

    def submit(self, op, **fields):
        if op == "state" and fields["from"] > 0:
            self.interrupt()
        return super().submit(op, **fields)


def full_group(bench, count):
    """Makes a group in which every outcome is possible."""
    first, *rest = superposed(bench, count)
    return [first.x(*rest), *rest]


def listing(qubit):
    qubits, amplitudes = qubit.state()
    return [each.handle for each in qubits], amplitudes


def a_listing_starts_again_if_its_group_changes(bench):
    qubits = full_group(bench, 9)
    for spoiled_tries in (1, 2):
        angles = [0.3] * spoiled_tries
        with Interrupted(lambda: angles and qubits[1].ry(angles.pop())) as reader:
            assert listing(Qubit(reader, qubits[0].handle)) == listing(qubits[0])
        assert not angles


def a_listing_gives_up_after_three_spoiled_tries(bench):
    qubits, gates = full_group(bench, 9), []
    with Interrupted(lambda: gates.append(qubits[1].ry(0.3))) as reader:
        try:
            Qubit(reader, qubits[0].handle).state()
        except KeptChanging as error:
            assert "kept changing" in str(error) and len(gates) == 3
        else:
            assert False, "it returned a state"
        assert reader.qubits(1)[0].state()[1] == {"0": 1}


def a_listing_starts_again_if_its_group_shrinks_or_grows(bench):
    for change in (
        lambda qubits: [qubit.measure() for qubit in qubits[1:]],
        lambda qubits: qubits[0].measure(),
        lambda qubits: qubits[1].free(),
        lambda qubits: bench.qubits(1)[0].x(qubits[1]),
    ):
        qubits, changes = full_group(bench, 10), [change]
        with Interrupted(lambda: changes and changes.pop()(qubits)) as reader:
            assert listing(Qubit(reader, qubits[0].handle)) == listing(qubits[0])


def listings_beside_a_busy_notebook_add_up(bench):
    def turn(qubit):
        for _ in range(40):
            qubit.ry(0.3)
            time.sleep(0.05)

    for count in (8, 12):  # The first has one page, so it can't be spoiled.
        qubit = full_group(bench, count)[0]
        with notebook() as other, ThreadPoolExecutor(1) as pool:
            turning = pool.submit(turn, Qubit(other, qubit.state()[0][0].handle))
            while not turning.done():
                try:
                    assert abs(sum(abs(each) ** 2 for each in qubit.state()[1].values()) - 1) < 1e-9
                except KeptChanging:
                    assert count == 12
            turning.result()


def the_largest_tally_adds_up(bench):
    qubits = [qubit.h() for qubit in entangled(bench, 20)]
    for reply in bench.trials(2_000_000, *measurements(qubits[:16])):
        assert sum(reply["tally"].values()) == reply["completed"]
    assert reply["completed"] == 2_000_000 and len(reply["tally"]) == 65_536


def calls_overtake_more_runs_than_there_are_workers(bench):
    pairs = [entangled(bench, 2) for _ in range(20)]
    runs = [bench.trials(ENDLESS, *measurements(pair)) for pair in pairs]
    held = bench.submit("x", qubit=pairs[0][1])
    assert len({qubit.measure() for qubit in entangled(bench, 16)}) == 1
    for run in runs:
        tallies = iter(run)
        assert next(tallies)["completed"] < next(tallies)["completed"]
    with notebook() as other:
        assert [Qubit(other, pair[0].handle).stop_trials() for pair in pairs] == [1] * 20
    for reply in (run.result() for run in runs):
        assert reply["tally"]["00"] + reply["tally"]["11"] == reply["completed"]
    held.result()
    assert list(pairs[0][0].state()[1]) == ["01", "10"]


def flips_and_measurement(qubits):
    return [step("x", qubit) for qubit in qubits] + measurements(qubits[:1])


def short_runs_overtake_runs_whose_one_trial_takes_seconds(bench):
    groups, [other] = [entangled(bench, 20) for _ in range(8)], bench.qubits(1)
    separate, joined = bench.qubits(20), entangled(bench, 20)
    runs = [bench.trials(1, *[step("h", group[0])] * 900, step("measure", group[0])) for group in groups]
    assert bench.trials(10, step("measure", other)).result()["tally"] == {"0": 10}
    assert bench.trials(10, *flips_and_measurement(separate * 3)).result()["tally"] == {"1": 10}
    assert bench.trials(1, *flips_and_measurement(joined * 2)).result()["completed"] == 1
    assert [group[0].stop_trials() for group in groups] == [1] * 8
    assert [run.result()["completed"] for run in runs] == [0] * 8


def many_notebooks_share_a_qubit_and_no_flip_is_lost(bench):
    [shared] = bench.qubits(1)

    def flip(_):
        with notebook() as mine:
            one = mine.qubits(1)[0].x()
            for _ in range(21):
                Qubit(mine, shared.handle).x(one)
                assert one.measure() == 1

    # Each notebook's qubit is in the shared one's group until it's measured, and a group holds 20.
    with ThreadPoolExecutor(19) as pool:
        list(pool.map(flip, range(25)))
    assert shared.measure() == 1


def merges_are_refused_when_memory_runs_low(bench):
    groups = []
    assert refusal(lambda: [groups.append(entangled(bench, 20)) for _ in range(51)]) == "out_of_memory"
    for qubits in groups:
        assert len({qubit.measure() for qubit in qubits}) == 1
    entangled(bench, 20)


with server(time_limit=300):
    run_checks(
        the_demo_teleports_and_violates_bells_inequality,
        the_readmes_examples_run_one_after_another,
        the_largest_group_works_and_grows_no_further,
        a_run_that_is_too_long_to_send_leaves_the_pair,
        among_threads_only_the_calls_that_are_too_long_are_refused,
        the_client_and_the_server_agree_on_the_longest_request,
        a_listing_starts_again_if_its_group_changes,
        a_listing_gives_up_after_three_spoiled_tries,
        a_listing_starts_again_if_its_group_shrinks_or_grows,
        listings_beside_a_busy_notebook_add_up,
        the_largest_tally_adds_up,
        calls_overtake_more_runs_than_there_are_workers,
        short_runs_overtake_runs_whose_one_trial_takes_seconds,
        many_notebooks_share_a_qubit_and_no_flip_is_lost,
        given=notebook,
    )
with server("512M"):
    run_checks(merges_are_refused_when_memory_runs_low, given=notebook)
