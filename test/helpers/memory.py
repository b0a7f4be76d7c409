"""Fills a server's memory, with groups or with replies."""
from helpers.experiments import ENDLESS
from helpers.raw import Connection
from workbench import Qubit, Refused, step


def has_fitted(call):
    try:
        call.result()
    except Refused as refused:
        assert refused.code == "out_of_memory", refused
        return False
    return True


def new_group(bench, size):
    """Returns None if there's no room."""
    new = bench.submit("new", count=size)
    if not has_fitted(new):
        return None
    first, *others = (Qubit(bench, handle) for handle in new.result()["qubits"])
    return [first, *others] if has_fitted(bench.submit("x", qubit=first, controls=others)) else None


def fill(bench, size):
    """Makes groups until one is refused."""
    return list(iter(lambda: new_group(bench, size), None))


def tightest_run(bench):
    """Fills the server, makes just enough room for a run on 20 qubits, and returns its qubit and it."""
    (qubit, *_), *spare = fill(bench, 20)
    while True:
        for each in spare.pop():
            each.free()
        run = bench.trials(ENDLESS, step("measure", qubit))
        try:
            for _ in zip(range(5), run):
                pass
            return qubit, run
        except Refused as refused:
            assert refused.code == "out_of_memory", refused


def hold_up_looks(qubit, look, count):
    """Returns two readers whose looks wait behind a gate, and so for the run that's on this qubit."""
    qubit.bench.submit("z", qubit=qubit)
    qubit.bench.qubits(1)  # The gate has been read.
    readers = [Connection() for _ in range(2)]
    for reader in readers:
        reader.send(*[{"id": 0, **look}] * count)
        reader.wait_until_read()
    return readers
