#!/usr/bin/env python3
"""Interrupts a notebook's cells, as Ctrl-C does, while they use the built server."""
import random
import signal
import socket
import threading
import time
from math import atan2

from helpers.experiments import ENDLESS, assert_is_even
from helpers.server import notebook, run_checks, server
from workbench import step

signal.signal(signal.SIGALRM, signal.default_int_handler)


def interrupt_after(seconds, cell):
    start = time.monotonic()
    try:
        signal.setitimer(signal.ITIMER_REAL, seconds)
        while True:
            cell()
    except KeyboardInterrupt:
        assert time.monotonic() - start < seconds + 1, "the cell went on"


def an_interrupt_while_the_server_holds_a_cell_back_costs_no_qubit(bench, idle_seconds=0):
    b, *group = bench.qubits(15)
    b.x()
    group[0].z(*group[1:])
    steps, calls = [step("h", qubit) for qubit in group] * 5, []
    interrupt_after(2, lambda: calls.append(bench.submit("chances", qubits=group[:1], steps=steps)))
    time.sleep(idle_seconds)
    assert b.measure() == 1
    for call in calls:
        assert_is_even(call.result()["chances"])


def wherever_an_interrupt_lands_a_call_is_done_whole_or_not_at_all(bench):
    """Each call turns a qubit a little further, so its angle counts the calls that were done."""
    bench._socket.setsockopt(socket.SOL_SOCKET, socket.SO_SNDBUF, 4096)  # Long lines go in pieces.
    dial, one, watched = bench.qubits(3)
    one.x()
    run = bench.trials(ENDLESS, step("measure", watched))
    rng, angle, done = random.Random(0), 1e-5, 0

    def cell():
        calls.append(bench.submit("ry", qubit=dial, angle=angle, controls=controls))
        if waits:
            calls[-1].result()
            next(iter(run))

    for _ in range(3000):
        calls, controls, waits = [], [one] * rng.choices((1, 1500), (20, 1))[0], rng.random() < 0.8
        interrupt_after(rng.uniform(1e-6, 1e-6 * (500 + len(controls))), cell)
        x, _, z = dial.bloch()
        before, done = done, round(atan2(x, z) / angle)
        assert done - before in (len(calls), len(calls) + 1)
        assert all(call.result()["ok"] for call in calls)
    assert watched.stop_trials() == 1 and run.result()["status"] == "stopped"


def closing_ends_every_call_and_thread_of_an_interrupted_notebook(_):
    threads, calls = set(threading.enumerate()), []
    with notebook() as bench:
        group = bench.qubits(20)
        group[0].z(*group[1:])
        steps = [step("h", group[0])] * 1000
        interrupt_after(1, lambda: calls.append(bench.submit("chances", qubits=group[:1], steps=steps)))
    for action in (calls[-1].result, group[0].measure):
        try:
            action()
        except ConnectionError:
            continue
        assert False, "it was answered"
    for thread in set(threading.enumerate()) - threads:
        thread.join(10)
        assert not thread.is_alive()


if __name__ == "__main__":
    with server(time_limit=150):
        run_checks(
            an_interrupt_while_the_server_holds_a_cell_back_costs_no_qubit,
            wherever_an_interrupt_lands_a_call_is_done_whole_or_not_at_all,
            closing_ends_every_call_and_thread_of_an_interrupted_notebook,
            given=notebook,
        )
