"""Starts the built server, and runs checks against it."""
import os
import subprocess
import threading
import time
from contextlib import contextmanager

from workbench import Workbench

PROGRAM, PORT = os.environ["PROGRAM"], int(os.environ["PORT"])
COMMAND = [PROGRAM, "--listen", f"127.0.0.1:{PORT}"]


@contextmanager
def server(memory="4G", time_limit=120):
    """Yields the server's process. Killing it at the time limit ends the wait for a lost reply."""
    environment = {**os.environ, "STET_MEMORY": memory} if memory else None
    with subprocess.Popen(COMMAND, stdout=subprocess.PIPE, env=environment) as process:
        watchdog = threading.Timer(time_limit, process.kill)
        watchdog.start()
        try:
            assert process.stdout.readline().startswith(b"listening")
            yield process
        finally:
            watchdog.cancel()
            process.kill()


def notebook():
    return Workbench(port=PORT)


@contextmanager
def server_with_bystander(memory):
    """Runs a server. A notebook flips one qubit on it throughout, and no flip may fail."""
    with server(memory):
        [qubit], done, flips = notebook().qubits(1), threading.Event(), []

        def flip():
            while not done.wait(0.001):
                flips.append(qubit.bench.submit("x", qubit=qubit))

        bystander = threading.Thread(target=flip, daemon=True)
        bystander.start()
        yield
        done.set()
        bystander.join()
        assert all(call.result()["ok"] for call in flips)
        assert qubit.measure() == len(flips) % 2


def run_checks(*checks, given=None):
    """Runs and times each check. `given()` opens what to pass it, such as a `notebook`."""
    for check in checks:
        start = time.monotonic()
        if given:
            with given() as argument:
                check(argument)
        else:
            check()
        print(f"{check.__name__}: {time.monotonic() - start:.2f} s")
