# Notes

## Open questions about the spec
- Should a sweep of short runs be held back, or refused, when the gates and looks between its runs overflow the backlog? Holding it back would make `stop` wait for the runs, against rule 15. So after a second in all, the gates and looks that don't fit get `too_many_calls`, though the runs are still let in. That takes over 16,000 gates, or 32 `chances` of 16 qubits behind gates.

## Rules that must always hold
1. My calls on one group take effect in the order that I sent them.
2. My calls on unrelated groups never have to wait for a long run to end.
3. If I measure a qubit twice in a row, I get the same result.
4. Every tally adds up to exactly the number of trials that have been completed.
5. A merge that would be too large is refused, and both groups stay as they were.
6. Keeping groups apart never changes the physics: I get what one big table of amplitudes would give.
7. If memory runs low, some of my calls may be refused, but I keep my connection and my qubits.
8. A request that is too long is refused, and costs me nothing else.
9. The state that I'm shown is one that my qubits really had.
10. Asking for a prediction never disturbs my qubits, even if it has steps or is refused.
11. A prediction is what one big table of amplitudes would give at its turn, however my qubits are grouped.
12. I can look at my qubits while a run on them streams, unless rule 1 puts the look behind a call that waits for the run.
13. A look never ends a run, or changes the chances that its trials are drawn from.
14. Neither an interrupt, nor a `stop`, nor low memory costs me my connection or my qubits.
15. However many runs are waiting, they hold up no look, no `stop`, and no call on an unrelated group.

## Other rules
The owner has settled the first eight.
- Notebooks may share qubits. A handle works on any connection that knows it, and can't be guessed. A qubit lasts until it's freed, or the connection that made it closes.
- A trial works on a fresh copy of the qubits' state, and the qubits stay as they were.
- A group has 20 qubits at most, which is a table of 16 MiB.
- When more calls wait for a long run than the server will hold, it refuses them with `too_many_calls`, since stalling would hold up unrelated groups. So a client that sends over 16,000 gates behind a long run has to read their replies, as later gates still run.
- `stop` goes by the groups as they are when it arrives. So after an unfinished CNOT of `a` and `b`, a stop on `b` misses a run on `a`. And after an unfinished measurement of `b`, it ends a run on its old partner. A stop on a qubit that the run names always ends it.
- A run may touch 20 qubits at most, even if it never merges that many. So measuring one qubit from each of two groups of 11 in a trial is `too_large`.
- A backlog that's full of gates or predictions that wait for no run holds its connection back, calls on unrelated groups included, and none is refused.
- A look waits for an earlier gate, `measure` or `free` on its groups, even one that waits for a run. So after a run and then `x` on `a`, a look at `a` waits until the run ends, and so do later looks on any of that look's groups. If my backlog is full too, it gets `too_many_calls`. The same goes for another connection's gate, and for the freeing of a closed connection's qubit.
- Between connections, "the order sent" is the order in which the server reads the requests.
- `new`, `stop` and a `bad_request` are answered at once, without waiting for earlier calls. Other calls go on during a `stop` of hundreds of runs, so one of those may finish first, and isn't counted.
- A call that waits holds up later calls on all of its groups, even if it's then refused. The one exception is that a run holds up no look. So a look may be answered before an earlier run's last tally, but a run still waits for an earlier look, and so does another look.
- Only the measured qubit splits off. The rest stay one group even if they're no longer entangled, and may differ by an overall phase from a textbook's answer.
- Anyone who has a handle may free its qubit, or stop the runs on its group.
- Freeing an entangled qubit measures it unseen, which collapses its partners.
- A measurement never gives a result whose chance is under 1e-24.
- `state` leaves out amplitudes under 1e-12.
- Every gate, measurement or free on a group changes its `version`, even one that leaves the amplitudes as they were. Unrelated groups may have the same `version`.
- A client that closes only its sending side still gets its replies. One that closes both looks the same until a reply to it fails, so its calls go on until then. Once a connection is gone, its unfinished calls are dropped, and its qubits are freed after other clients' calls on them, as soon as there's memory to do it.
- A connection may be idle forever, but is closed if it stalls for 60 s in the middle of a line, or in reading replies.
- A line that's too long is refused as soon as it passes the limit, and other replies keep coming while the rest of it arrives. In the Python client, the refusal is raised when the call's reply is read, like any other.
- A connection whose first line looks like HTTP or TLS is closed, however long that line is, since a web page could have sent it.
- While a connection's backlog is full, its further calls go through one at a time. The second before such a call gets `too_many_calls` adds up every pause for a run, however short, and starts again once a second has passed with no run in the way.
- Runs take turns at eight workers, and heavy predictions at four others, for about 0.1 s at a time. So among many of its kind, a new one can be slow to start. A prediction on groups of over 20 qubits in all counts as heavy.
- A prediction is `too_large` even if the group that its steps would make has none of its `qubits`.
- Only a prediction's `qubits` have to be different. A step may repeat a control, as any gate may.
- Trials are done in batches, and a tally only counts whole batches. So a run whose trials are slow sends its tallies seldom.
- A client that is behind with its reading skips some `running` tallies, but never the last.
- Near the memory limit, large calls wait for each other's working memory, in order. A merge, a run or a prediction whose worst case doesn't fit even alone gets `out_of_memory`. A run or a prediction may get that after it has begun, in place of its last reply. Small runs and looks still work once merges have filled memory, and only get it if they fill a little more themselves. But while looks are under way or their replies are unsent, a run that's short of memory pauses instead. Calls that are still waiting leave room for the largest run that has begun: once they'd need that room, backlogs and runs have their limits for low memory.
- SIGTERM stops every run with its last tally, and leaves up to 4 s to answer the other calls that have arrived. A prediction that needs longer gets no reply.
