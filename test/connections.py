#!/usr/bin/env python3
"""How the built server treats real sockets: floods, half-closes, dropped clients and a shutdown."""
import json
import socket
import subprocess
import threading
import time
from contextlib import suppress

from helpers.experiments import ENDLESS
from helpers.raw import Connection
from helpers.server import COMMAND, PORT, PROGRAM, run_checks, server


def flips(qubit, count):
    return [{"id": id, "op": "x", "qubit": qubit} for id in range(count)]


def a_flood_is_held_back_and_none_of_it_is_lost():
    ann, bo = Connection(), Connection()
    qubit, *others = bo.new_largest_group()
    slow = flips(others[0], 200) + [{"id": 200, "op": "measure", "qubit": qubit}]
    bo.send(*slow, {"id": -1, "op": "new"})
    while bo.receive()["id"] != -1:
        pass

    count = 40_001
    flood = flips(qubit, count) + [{"id": count, "op": "new"}]
    threading.Thread(target=ann.send, args=flood, daemon=True).start()

    # If the server read the whole flood, it would answer the `new` at its end first.
    replies = [ann.receive() for _ in flood]
    assert [reply["id"] for reply in replies].index(count) > 20_000
    assert [reply["id"] for reply in replies if "ok" in reply] == list(range(count))
    assert ann.ask("measure", qubit=qubit)["bit"] == 1


def a_flood_behind_an_endless_run_holds_up_no_other_group():
    ann = Connection()
    qubit, other, count = ann.new_qubit(), ann.new_qubit(), 40_001
    ann.start_endless_run(qubit)
    ann.send({"id": -2, "op": "z", "qubit": qubit})
    flood = flips(qubit, count) + [{"id": count, "op": "h", "qubit": other}]
    threading.Thread(target=ann.send, args=flood, daemon=True).start()

    kept = 16_383  # With the z, these fill the backlog.
    for id in range(kept, count):
        reply = ann.last_reply()
        assert (reply["id"], reply["error"]) == (id, "too_many_calls")
    assert ann.last_reply() == {"id": count, "ok": True}
    assert ann.ask("stop", qubit=qubit)["status"] == "stopped"
    assert ann.receive()["stopped"] == 1
    assert ann.receive() == {"id": -2, "ok": True}
    assert [ann.receive() for _ in range(kept)] == [{"id": id, "ok": True} for id in range(kept)]
    assert ann.ask("measure", qubit=qubit)["bit"] == 1


def endless_runs_on_many_groups_hold_up_no_other_group():
    ann = Connection()
    other, *qubits = ann.ask("new", count=41)["qubits"]  # There are five runs for each worker.
    runs = [
        {"id": id, "op": "trials", "count": ENDLESS, "steps": [{"op": "measure", "qubit": qubit}] * 16}
        for id, qubit in enumerate(qubits, 1)
    ]
    ann.send(*runs)
    assert ann.ask("h", qubit=other) == {"id": 0, "ok": True}
    streaming = set()
    while len(streaming) < len(runs):
        reply = ann.receive()
        assert reply["status"] == "running"
        streaming.add(reply["id"])
    ann.send(*flips(other, 100))
    assert [ann.last_reply() for _ in range(100)] == [{"id": id, "ok": True} for id in range(100)]
    for qubit in qubits:
        assert ann.ask("stop", qubit=qubit)["status"] == "stopped"
        assert ann.last_reply()["stopped"] == 1


def a_prediction_passes_a_run_and_keeps_its_place_among_gates():
    ann = Connection()
    a, b, c = ann.ask("new", count=3)["qubits"]
    ann.start_endless_run(a)
    flip = {"op": "x", "qubit": b}
    calls = flip, {"op": "chances", "qubits": [a, b]}, flip, {"op": "h", "qubit": c}
    ann.send(*({"id": id, **call} for id, call in enumerate(calls, 1)))
    replies = [ann.last_reply() for _ in calls]
    replies.remove({"id": 4, "ok": True})
    assert replies == [{"id": 1, "ok": True}, {"id": 2, "chances": {"01": 1}}, {"id": 3, "ok": True}]
    assert [ann.receive()["status"] for _ in range(3)] == ["running"] * 3
    assert ann.ask("measure", qubit=b)["bit"] == 0
    assert ann.ask("stop", qubit=a)["status"] == "stopped"
    assert ann.receive() == {"id": 0, "stopped": 1}


def heavy_prediction(id, qubits, step_count):
    return {"id": id, "op": "chances", "qubits": qubits, "steps": [{"op": "h", "qubit": qubits[0]}] * step_count}


def a_gate_overtakes_six_heavy_predictions():
    ann = Connection()
    qubits = [ann.new_largest_group()[0] for _ in range(6)]
    target, *controls = ann.ask("new", count=14)["qubits"]
    assert ann.ask("x", qubit=target, controls=controls)["ok"]
    predictions = [heavy_prediction(id, [qubit], 200) for id, qubit in enumerate(qubits)]
    ann.send(*predictions, {"id": 6, "op": "h", "qubit": target})
    assert ann.receive() == {"id": 6, "ok": True}
    replies = sorted((ann.receive() for _ in qubits), key=lambda reply: reply["id"])
    assert replies == [{"id": id, "chances": {"0": 1}} for id in range(6)]
    ann.close()


def every_kind_of_call_overtakes_more_predictions_than_there_are_workers():
    ann, bo = Connection(), Connection()
    other, *qubits = [bo.new_largest_group()[0] for _ in range(14)]
    ann.send(*(heavy_prediction(id, [qubit], 1000) for id, qubit in enumerate(qubits, 1)))
    assert ann.ask("stop", qubit=qubits[0]) == {"id": 0, "stopped": 0}
    assert ann.ask("x", qubit=other) == {"id": 0, "ok": True}
    assert ann.ask(**heavy_prediction(0, [other], 10)) == {"id": 0, "chances": {"1": 1}}
    assert ann.ask("trials", count=5, steps=[{"op": "measure", "qubit": other}])["tally"] == {"1": 5}

    # Ann vanishes, which the server notices when a tally fails. Her predictions go with her.
    ann.start_endless_run(other)
    ann.close()
    assert [bo.ask("measure", qubit=qubit)["bit"] for qubit in qubits] == [0] * 13
    bo.close()


def predictions_that_are_not_read_are_held_back():
    ann, bo = Connection(), Connection()
    flag, *qubits = ann.ask("new", count=17)["qubits"]
    assert all(ann.ask("h", qubit=qubit)["ok"] for qubit in qubits)
    count = 100
    flood = [{"id": id, "op": "chances", "qubits": qubits} for id in range(count)] + flips(flag, 1)
    threading.Thread(target=ann.send, args=flood, daemon=True).start()
    time.sleep(2)
    assert bo.ask("measure", qubit=flag)["bit"] == 0  # The end of the flood hasn't been read.
    assert sorted(ann.lines.readline().count(b":") for _ in flood) == [2] + [2 + 65_536] * count
    assert bo.ask("measure", qubit=flag)["bit"] == 1


def assert_too_long(reply):
    assert reply == {"id": None, "error": "bad_request", "message": "a line may have 65536 bytes"}


def no_part_of_a_long_line_is_carried_out():
    ann = Connection()
    qubit = ann.new_qubit()
    flip, tail, measure = (
        json.dumps({"id": id, "op": op, "qubit": qubit}) for id, op in enumerate(("x", "x", "measure"))
    )
    ann.socket.sendall(f"{flip}\n{' ' * 10_000_000}{tail}\n{measure}\n".encode())
    ann.socket.shutdown(socket.SHUT_WR)
    replies = ann.last_replies_until_closed()
    assert len(replies) == 3
    assert [each for each in replies if each["id"] is not None] == [{"id": 0, "ok": True}, {"id": 2, "bit": 1}]
    assert_too_long(next(each for each in replies if each["id"] is None))


def a_run_goes_on_after_a_long_line():
    ann = Connection()
    qubit = ann.new_qubit()
    ann.start_endless_run(qubit)
    ann.socket.sendall(b"x" * 100_000 + b"\n")
    assert_too_long(ann.last_reply())
    assert [ann.receive()["status"] for _ in range(3)] == ["running"] * 3
    last = ann.ask("stop", qubit=qubit)
    assert last["status"] == "stopped" and last["tally"] == {"0": last["completed"]}
    assert ann.receive() == {"id": 0, "stopped": 1}


def a_line_takes_no_memory_and_holds_up_no_tally():
    ann = Connection()
    qubit = ann.new_qubit()
    ann.start_endless_run(qubit)
    for _ in range(300):  # A connection may hold 64 MiB.
        ann.socket.sendall(b" " * (1 << 20))
    assert_too_long(ann.last_reply())
    assert Connection().ask("stop", qubit=qubit)["stopped"] == 1
    assert ann.last_reply()["status"] == "stopped"  # The line still hasn't ended.
    ann.socket.sendall(b"\n")
    assert ann.ask("measure", qubit=qubit) == {"id": 0, "bit": 0}


def a_request_that_a_web_page_could_have_sent_is_not_carried_out():
    ann = Connection()
    qubit = ann.new_qubit()
    flip = json.dumps({"id": 1, "op": "x", "qubit": qubit})
    for path in ("/", "/".ljust(100_000, "a")):
        page = Connection()
        page.socket.sendall(f"POST {path} HTTP/1.1\r\nHost: localhost\r\n\r\n{flip}\n".encode())
        with suppress(ConnectionResetError):  # The server closes it without reading the rest.
            assert page.lines.readline() == b""
        assert ann.ask("measure", qubit=qubit)["bit"] == 0


def a_server_that_cannot_start_says_so_and_disturbs_no_other():
    ann = Connection()
    qubit = ann.new_qubit()
    assert ann.ask("x", qubit=qubit)["ok"]
    assert subprocess.run([PROGRAM, "--lisen", f"127.0.0.1:{PORT}"], timeout=60).returncode == 2
    assert subprocess.run(COMMAND, timeout=60).returncode == 1
    assert ann.ask("measure", qubit=qubit)["bit"] == 1


def a_client_that_has_finished_sending_gets_its_replies():
    ann = Connection()
    qubit = ann.new_qubit()
    steps = [{"op": "measure", "qubit": qubit}]
    ann.send({"id": -1, "op": "trials", "count": 10**8, "steps": steps}, *flips(qubit, 100))
    ann.socket.shutdown(socket.SHUT_WR)
    replies = ann.last_replies_until_closed()
    assert [reply["id"] for reply in replies] == list(range(-1, 100))
    assert replies[0]["tally"] == {"0": 10**8}


def a_client_that_vanishes_takes_its_run_with_it():
    ann, bo = Connection(), Connection()
    qubit = bo.new_qubit()
    ann.start_endless_run(qubit)
    ann.close()
    assert bo.ask("measure", qubit=qubit)["bit"] == 0


def a_shutdown_stops_runs_and_answers_what_has_arrived():
    ann = Connection()
    qubit = ann.new_qubit()
    ann.start_endless_run(qubit)
    ann.send(*flips(qubit, 100))
    assert len(ann.ask("new")["qubits"]) == 1

    # Each of Bo's trials takes longer than a shutdown may.
    bo = Connection()
    targets = [bo.new_largest_group()[0] for _ in range(8)]
    for id, target in enumerate(targets):
        steps = [{"op": "h", "qubit": target}] * 1000 + [{"op": "measure", "qubit": target}]
        bo.send({"id": id, "op": "trials", "count": ENDLESS, "steps": steps})
    bo.send({"id": 8, "op": "measure", "qubit": targets[0]})
    assert len(bo.ask("new")["qubits"]) == 1

    process.terminate()
    *tallies, measured = sorted(bo.last_replies_until_closed(), key=lambda reply: reply["id"])
    assert [reply["status"] for reply in tallies] == ["stopped"] * 8
    assert measured == {"id": 8, "bit": 0}
    bo.close()
    tally, *rest = ann.last_replies_until_closed()
    assert tally["status"] == "stopped" and tally["tally"] == {"0": tally["completed"]}
    assert rest == [{"id": id, "ok": True} for id in range(100)]
    ann.close()
    assert process.wait(10) == 0


def a_full_server_turns_a_connection_away_until_another_has_closed():
    four = [Connection() for _ in range(4)]
    qubits = [each.new_qubit() for each in four]
    [reply] = Connection().last_replies_until_closed()
    assert (reply["id"], reply["error"]) == (None, "server_full")
    assert [each.ask("measure", qubit=qubit)["bit"] for each, qubit in zip(four, qubits)] == [0] * 4

    four.pop().close()
    while "bit" in four[0].ask("measure", qubit=qubits[-1]):  # The server hasn't noticed yet.
        time.sleep(0.01)
    assert len(Connection().ask("new")["qubits"]) == 1


with server(memory=None, time_limit=300) as process:
    run_checks(
        a_flood_is_held_back_and_none_of_it_is_lost,
        a_flood_behind_an_endless_run_holds_up_no_other_group,
        endless_runs_on_many_groups_hold_up_no_other_group,
        a_prediction_passes_a_run_and_keeps_its_place_among_gates,
        a_gate_overtakes_six_heavy_predictions,
        every_kind_of_call_overtakes_more_predictions_than_there_are_workers,
        predictions_that_are_not_read_are_held_back,
        no_part_of_a_long_line_is_carried_out,
        a_run_goes_on_after_a_long_line,
        a_line_takes_no_memory_and_holds_up_no_tally,
        a_request_that_a_web_page_could_have_sent_is_not_carried_out,
        a_server_that_cannot_start_says_so_and_disturbs_no_other,
        a_client_that_has_finished_sending_gets_its_replies,
        a_client_that_vanishes_takes_its_run_with_it,
        a_shutdown_stops_runs_and_answers_what_has_arrived,
    )
with server("256M"):
    run_checks(a_full_server_turns_a_connection_away_until_another_has_closed)
