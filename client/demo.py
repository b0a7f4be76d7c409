"""Teleports a qubit while a Bell test runs. Usage: python3 client/demo.py [PORT]"""
import sys
from math import acos, pi

from workbench import Workbench, step


def start_bell_test(bench, trials):
    """Starts one run for each pair of detector angles, each on an entangled pair of its own."""
    runs = []
    for left, right in [(0, pi / 4), (pi / 2, pi / 4), (pi / 2, 3 * pi / 4), (0, 3 * pi / 4)]:
        a, b = bench.qubits(2)
        b.x(a.h())
        turns = step("ry", a, angle=left), step("ry", b, angle=right)
        runs.append(bench.trials(trials, *turns, step("measure", a), step("measure", b)))
    return runs


def correlation(reply):
    signed = (count if bits[0] == bits[1] else -count for bits, count in reply["tally"].items())
    return sum(signed) / reply["completed"]


def teleport(bench, angle):
    """Returns the angle of the state that arrives."""
    message, here, there = bench.qubits(3)
    message.ry(angle)
    there.x(here.h())
    here.x(message)
    message.h()
    if here.measure():
        there.x()
    if message.measure():
        there.z()
    _, amplitudes = there.state()
    assert (amplitudes["1"] / amplitudes["0"]).real > 0
    return 2 * acos(abs(amplitudes["0"]))


with Workbench(port=int(sys.argv[1]) if len(sys.argv) > 1 else 7000) as bench:
    runs = start_bell_test(bench, 100_000_000)
    print(f"While the Bell test runs: ry(1.234) was teleported as ry({teleport(bench, 1.234):.3f})")
    for reply in runs[0]:
        print(f"{reply['completed']:>12,} trials  {reply['tally']}")
    first, second, third, fourth = (correlation(run.result()) for run in runs)
    print(f"S = {first + second + third - fourth:.2f}, and local hidden variables allow at most 2")
