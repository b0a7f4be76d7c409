#!/usr/bin/env python3
"""Leaves an interrupted notebook idle for longer than the server waits in the middle of a line.

    stet build && PROGRAM=tmp/main PORT=7001 slow/idle_after_interrupt.py
"""
import sys
from pathlib import Path

sys.path.insert(0, str(Path(__file__).resolve().parent.parent / "test"))
import interrupts
from helpers.server import notebook, run_checks, server


def a_notebook_can_sit_idle_after_an_interrupt(bench):
    interrupts.an_interrupt_while_the_server_holds_a_cell_back_costs_no_qubit(bench, idle_seconds=70)


with server(time_limit=150):
    run_checks(a_notebook_can_sit_idle_after_an_interrupt, given=notebook)
