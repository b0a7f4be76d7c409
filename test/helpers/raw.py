"""Speaks the server's protocol directly, where the notebook client would do too much."""
import json
import socket
import time

from helpers.experiments import ENDLESS
from helpers.server import PORT


class Connection:
    """It reads nothing until it's asked to, so its replies pile up on the server."""

    def __init__(self):
        self.socket = socket.create_connection(("127.0.0.1", PORT), timeout=60)
        self.lines = self.socket.makefile("rb")

    def send(self, *requests):
        """A qubit may be given as its handle, or as a notebook's `Qubit`."""
        encoder = json.JSONEncoder(default=lambda qubit: qubit.handle)
        self.socket.sendall("".join(encoder.encode(each) + "\n" for each in requests).encode())

    def receive(self):
        return json.loads(self.lines.readline())

    def last_reply(self):
        deadline = time.monotonic() + 60
        while (reply := self.receive()).get("status") == "running":
            assert time.monotonic() < deadline, "only tallies are coming"
        return reply

    def ask(self, op, **fields):
        self.send({"id": 0, "op": op, **fields})
        return self.last_reply()

    def wait_until_read(self):
        """Waits until the server has read all that was sent, none of which may be answered yet."""
        self.send({"id": -9, "op": "new"})
        assert self.last_reply()["id"] == -9

    def new_qubit(self):
        return self.ask("new")["qubits"][0]

    def new_largest_group(self):
        first, *others = self.ask("new", count=20)["qubits"]
        assert self.ask("x", qubit=first, controls=others)["ok"]
        return [first, *others]

    def start_endless_run(self, qubit):
        steps = [{"op": "measure", "qubit": qubit}]
        self.send({"id": -1, "op": "trials", "count": ENDLESS, "steps": steps})
        assert self.receive()["status"] == "running"

    def last_replies_until_closed(self):
        return [each for each in map(json.loads, self.lines) if each.get("status") != "running"]

    def close(self):
        self.lines.close()
        self.socket.close()
