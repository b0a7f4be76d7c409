"""A client for notebooks. It needs only Python's standard library, and threads may share it.

An interrupt may end a caller's code at any point. So only the client's own threads read and write
the socket, and callers hold no lock. They wait on `SimpleQueue`s, which an interrupt can't spoil.
"""
import itertools
import json
import socket
import threading
from collections.abc import Mapping
from queue import SimpleQueue

MAX_LINE_SIZE = 65_536
MAX_LISTING_TRIES = 3


class Refused(Exception):
    """A call was refused, and changed nothing. `code` says why."""

    def __init__(self, code, message):
        super().__init__(f"{code}: {message}")
        self.code = code


class KeptChanging(RuntimeError):
    """`state()` gave up, since the group changed during each try at listing it."""


class Call:
    """A request that has been sent. Iterate over it for its replies, or wait for `result()`."""

    def __init__(self):
        self._newest = None
        self._waiters = []

    def _deliver(self, reply):
        self._newest = reply
        while self._waiters:
            self._waiters.pop().put(None)

    def _reply_after(self, seen):
        while self._newest is seen:
            waiter = SimpleQueue()
            self._waiters.append(waiter)
            if self._newest is seen:  # A reply may have come before the waiter was listed.
                waiter.get()
        return self._newest

    def __iter__(self):
        """Yields replies up to the last. A slow loop skips to the newest tally."""
        reply = None
        while reply is None or reply.get("status") == "running":
            reply = self._reply_after(reply)
            if isinstance(reply, Exception):
                raise reply
            if "error" in reply:
                raise Refused(reply["error"], reply["message"])
            yield reply

    def result(self):
        for reply in self:
            pass
        return reply


class Workbench:
    """One connection. Closing it frees the qubits that it made."""

    def __init__(self, host="127.0.0.1", port=7000):
        self._socket = socket.create_connection((host, port))
        self._socket.setsockopt(socket.IPPROTO_TCP, socket.TCP_NODELAY, 1)
        self._ids = itertools.count(1)
        self._calls = {}
        self._ended = None
        self._unsent = SimpleQueue()
        threading.Thread(target=self._write_requests, daemon=True).start()
        threading.Thread(target=self._read_replies, daemon=True).start()

    def __enter__(self):
        return self

    def __exit__(self, *_):
        self.close()

    def close(self):
        try:
            self._socket.shutdown(socket.SHUT_RDWR)
        except OSError:
            pass  # The server has closed it already.
        self._socket.close()

    def submit(self, op, **fields):
        """Sends any request without waiting for its reply. If interrupted, it sends all or none."""
        if self._ended:
            raise self._ended
        id, call = next(self._ids), Call()
        request = {"id": id, "op": op, **fields}
        line = json.dumps(request, default=lambda qubit: qubit.handle, allow_nan=False).encode()
        if len(line) > MAX_LINE_SIZE:
            # The server's refusal would have no id, so it couldn't be matched with this call.
            message = f"the request has {len(line)} bytes, and a line may have {MAX_LINE_SIZE}"
            call._deliver({"id": id, "error": "bad_request", "message": message})
            return call

        sent = SimpleQueue()
        self._unsent.put((id, call, line, sent))
        if error := self._ended or sent.get():  # Once it has ended, the writer may be gone.
            raise error
        return call

    def qubits(self, count):
        return [Qubit(self, handle) for handle in self.submit("new", count=count).result()["qubits"]]

    def trials(self, count, *steps):
        """Starts a run of `step(...)`s. The Call that it returns yields the tallies."""
        return self.submit("trials", count=count, steps=steps)

    def chances(self, qubits, *steps):
        """Returns the chance of each possible outcome, with a digit for each qubit, in order.

        Like `expect` and `density`, it does any `step(...)`s first, on a copy, and changes nothing.
        """
        return self._predict("chances", qubits, steps)["chances"]

    def expect(self, qubits, terms, *steps):
        """Returns a dict of the terms' expectation `values`, and their weighted sum as `value`.

        A term has a letter for each qubit and may have a weight, as in `["xx", ("zi", -0.5)]`.
        The terms may also be a dict of their weights, as in `{"xx": 1, "zi": -0.5}`.
        """
        if isinstance(terms, Mapping):
            terms = terms.items()
        pairs = ((term, 1) if isinstance(term, str) else term for term in terms)
        listed = [{"pauli": pauli, "weight": weight} for pauli, weight in pairs]
        return self._predict("expect", qubits, steps, terms=listed)

    def density(self, qubits, *steps):
        """Returns a dict of the reduced density `matrix`, its `purity`, and for one qubit `bloch`."""
        reply = self._predict("density", qubits, steps)
        return {**reply, "matrix": [[complex(*parts) for parts in row] for row in reply["matrix"]]}

    def _predict(self, op, qubits, steps, **fields):
        reply = self.submit(op, qubits=list(qubits), steps=steps, **fields).result()
        return {name: value for name, value in reply.items() if name != "id"}

    def _write_requests(self):
        for id, call, line, sent in iter(self._unsent.get, None):
            self._calls[id] = call
            try:
                self._socket.sendall(line + b"\n")
            except OSError as error:
                sent.put(error)
            else:
                sent.put(None)
        for call in self._calls.values():
            call._deliver(self._ended)

    def _read_replies(self):
        reason = "the connection has closed"
        try:
            with self._socket.makefile("rb") as lines:
                for reply in map(json.loads, lines):
                    if reply["id"] is None:
                        reason = reply["message"]
                    elif reply.get("status") == "running":
                        self._calls[reply["id"]]._deliver(reply)
                    else:
                        self._calls.pop(reply["id"])._deliver(reply)
        except (OSError, ValueError) as error:
            reason = str(error)
        self._ended = ConnectionError(reason)
        self._unsent.put(None)


def step(op, qubit, **fields):
    """A step of a trial or a prediction, such as `step("ry", a, angle=0.3)` or `step("measure", a)`."""
    return {"op": op, "qubit": qubit, **fields}


class Qubit:
    """A remote qubit. Another notebook can use it too, as `Qubit(its_bench, handle)`."""

    def __init__(self, bench, handle):
        self.bench, self.handle = bench, handle

    def __repr__(self):
        return f"<qubit {self.handle[:8]}>"

    def _call(self, op, **fields):
        return self.bench.submit(op, qubit=self, **fields).result()

    def gate(self, name, *controls, **fields):
        self._call(name, controls=controls, **fields)
        return self

    def x(self, *controls): return self.gate("x", *controls)
    def y(self, *controls): return self.gate("y", *controls)
    def z(self, *controls): return self.gate("z", *controls)
    def h(self, *controls): return self.gate("h", *controls)
    def s(self, *controls): return self.gate("s", *controls)
    def t(self, *controls): return self.gate("t", *controls)
    def rx(self, angle, *controls): return self.gate("rx", *controls, angle=angle)
    def ry(self, angle, *controls): return self.gate("ry", *controls, angle=angle)
    def rz(self, angle, *controls): return self.gate("rz", *controls, angle=angle)
    def phase(self, angle, *controls): return self.gate("phase", *controls, angle=angle)

    def measure(self):
        return self._call("measure")["bit"]

    def state(self):
        """Returns the qubits of this one's group, and the amplitude of each possible outcome.

        They're from one moment. If the group changes between two pages, the listing starts again.
        """
        for _ in range(MAX_LISTING_TRIES):
            amplitudes = {}
            first = page = self._call("state", **{"from": 0})
            while page["version"] == first["version"]:
                amplitudes.update((key, complex(*parts)) for key, parts in page["amplitudes"].items())
                if page["next"] is None:
                    return [Qubit(self.bench, handle) for handle in page["qubits"]], amplitudes
                page = self._call("state", **{"from": page["next"]})
        raise KeptChanging(f"the group kept changing, in {MAX_LISTING_TRIES} tries at listing it")

    def bloch(self, *steps):
        """Returns the Bloch vector [x, y, z], as it would be after any `step(...)`s."""
        return self.bench.density([self], *steps)["bloch"]

    def stop_trials(self):
        return self._call("stop")["stopped"]

    def free(self):
        self._call("free")
