#!/usr/bin/env python3
"""Asks the built server for predictions through the notebook client, up to the largest sizes."""
from math import cos, pi, sin, sqrt

from helpers.experiments import assert_close, readme_example, refusal
from helpers.server import notebook, run_checks, server
from workbench import step


def the_readme_works_out_bells_s(bench):
    names = {"bench": bench, "step": step}
    exec(readme_example("bench.expect"), names)
    assert_close([names["S"]], [2 * sqrt(2)])


def the_client_offers_every_prediction_with_steps(bench):
    a, b = bench.qubits(2)
    b.h().s()
    assert bench.chances([a], step("x", a)) == {"1": 1}
    reply = bench.expect([a, b], ["iy", ("zy", -2.5)], step("x", a))
    assert_close([*reply["values"], reply["value"]], [1, -1, 3.5])
    reply = bench.density([a, b], step("x", a))
    assert_close(sum(reply["matrix"], []), [0] * 10 + [0.5, -0.5j, 0, 0, 0.5j, 0.5])
    assert list(reply) == ["matrix", "purity"]
    assert_close(b.bloch(), [0, 1, 0])
    assert_close(a.bloch(step("ry", a, angle=pi / 3)), [sin(pi / 3), 0, cos(pi / 3)])
    assert a.bloch() == [0, 0, 1]


def the_clients_gates_turn_a_bloch_vector_as_they_should(bench):
    a, b = bench.qubits(2)
    a.h()
    b.x()
    assert_close(a.phase(pi / 2, b).bloch(), [0, 1, 0])
    assert_close(a.t().bloch(), [-sqrt(0.5), sqrt(0.5), 0])
    assert_close(a.y().bloch(), [sqrt(0.5), sqrt(0.5), 0])
    assert_close(a.rz(pi / 4).bloch(), [0, 1, 0])
    assert_close(a.rx(pi / 2).bloch(), [0, 0, 1])


def terms_in_a_dictionary_keep_their_weights_and_their_order(bench):
    a, b, c = bench.qubits(3)
    reply = bench.expect([a, b.x(a.h())], {"zz": -1, "xx": 0.5})
    assert_close([*reply["values"], reply["value"]], [1, 1, -0.5])

    reply = bench.expect([c.ry(pi / 3)], {"x": 2, "z": -1})
    assert_close([*reply["values"], reply["value"]], [0.866025, 0.5, 1.232051], within=1e-6)
    assert_close([bench.expect([c], ["x", ("z", -1)])["value"]], [0.366025], within=1e-6)
    for empty in ({}, []):
        assert refusal(lambda: bench.expect([c], empty)) == "bad_request"


def time_steps(chain):
    steps = [step("rx", qubit, angle=0.4) for qubit in chain]
    for left, right in zip(chain, chain[1:]):
        cnot = step("x", right, controls=[left])
        steps += [cnot, step("rz", right, angle=0.4), cnot]
    return steps * 3


def a_chain_of_spins_has_its_energy_by_gates_or_by_steps(bench):
    terms = [("i" * at + pauli).ljust(18, "i") for pauli in ("x", "zz") for at in range(19 - len(pauli))]
    evolved, fresh = bench.qubits(18), bench.qubits(18)
    for call in [bench.submit(**gate) for gate in time_steps(evolved)]:
        call.result()
    for chain, steps in ((evolved, []), (fresh, time_steps(fresh))):
        found = bench.expect(chain, terms, *steps)["value"], chain[0].bloch(*steps)[2]
        assert_close(found, [16.312541, 0.426772], within=1e-6)
    assert fresh[0].state()[1] == {"0": 1}


def tilted_group(bench, size, angle):
    """Makes a group in which each qubit is ry(angle) of 0. They aren't entangled."""
    first, *others = bench.qubits(size)
    first.x(*others)
    return [qubit.ry(angle) for qubit in [first, *others]]


def the_largest_predictions_are_right(bench):
    groups = [tilted_group(bench, 20, 1.0) for _ in range(4)]
    qubits = [qubit for row in zip(*groups) for qubit in row]
    amplitudes = cos(0.5), sin(0.5)

    def amplitude(digits):
        return amplitudes[0] ** digits.count("0") * amplitudes[1] ** digits.count("1")

    for chosen in (groups[0][:1:-1], qubits):
        chances = bench.chances(chosen[:16])
        assert len(chances) == 65_536
        assert_close(chances.values(), [amplitude(outcome) ** 2 for outcome in chances])
        outcomes = [f"{row:04b}" for row in range(16)]
        expected = [amplitude(row + column) for row in outcomes for column in outcomes]
        assert_close(sum(bench.density(chosen[:4])["matrix"], []), expected)

    paulis = [("x" * (at % 32) + "z" * (at // 32)).rjust(64, "i") for at in range(256)]
    expected = [sin(1) ** pauli.count("x") * cos(1) ** pauli.count("z") for pauli in paulis]
    reply = bench.expect(qubits[:64], [(pauli, -1e9) for pauli in paulis])
    assert_close(reply["values"], expected)
    assert_close([reply["value"]], [-1e9 * sum(expected)], within=256)


with server(time_limit=300):
    run_checks(
        the_readme_works_out_bells_s,
        the_client_offers_every_prediction_with_steps,
        the_clients_gates_turn_a_bloch_vector_as_they_should,
        terms_in_a_dictionary_keep_their_weights_and_their_order,
        a_chain_of_spins_has_its_energy_by_gates_or_by_steps,
        the_largest_predictions_are_right,
        given=notebook,
    )
