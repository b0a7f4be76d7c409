# Notes

## Open questions about the spec
- **Can two notebooks work on the same qubits?** Taken as yes. A handle works on any connection that knows it, and can't be guessed. A qubit lasts until it's freed, or the connection that made it closes.
- **What does a trial repeat, and does it disturb the qubits?** Taken as a list of gates and measurements, run on a fresh copy of the qubits' state each time. The qubits stay as they were.
- **How large is "oversized"?** Taken as more than 20 qubits in one group, which is a table of 16 MiB.

## Rules that must always hold
1. My calls on one group take effect in the order that I sent them.
2. A long call never holds up my calls on unrelated groups.
3. If I measure a qubit twice in a row, I get the same result.
4. Every tally adds up to exactly the number of trials that have been completed.
5. A merge that would be too large is refused, and both groups stay as they were.
6. Keeping groups apart never changes the physics: I get what one big table of amplitudes would give.
