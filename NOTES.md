# Notes

## Rules that must always hold
1. My calls on one group take effect in the order that I sent them.
2. However long runs take, and however many are waiting, they hold up no `stop` and no call on an unrelated group. Nor do they hold up a look, unless rule 1 puts it behind a call that waits for a run.
3. If I measure a qubit twice in a row, I get the same result.
4. Every tally adds up to exactly the number of trials that have been completed.
5. A merge that would be too large is refused, and both groups stay as they were.
6. Keeping groups apart never changes the physics. Every call, a prediction included, gives what one big table of amplitudes would give at its turn.
7. Neither an interrupt, nor a `stop`, nor low memory costs me my connection or my qubits, though in low memory some of my calls may be refused.
8. A request that is too long is refused, and costs me nothing else.
9. The state that I'm shown is one that my qubits really had.
10. A look disturbs nothing, even if it has steps or is refused. It never changes my qubits, ends a run, or changes the chances that a run's trials are drawn from.

## Other rules
SPEC.md and README.md give the rest. The owner has settled the first three of these.

- Notebooks may share qubits. A handle works on any connection that knows it, and can't be guessed.
- `stop` goes by the groups as they are when it arrives. So after an unfinished CNOT of `a` and `b`, a stop on `b` misses a run on `a`. And after an unfinished measurement of `b`, it ends a run on its old partner. A stop on a qubit that the run names always ends it.
- A look that waits behind a gate, `measure` or `free` holds up later looks on any of its groups. It waits in the same way for another connection's gate, and for the freeing of a closed connection's qubit.

**The order of calls**
- Between connections, "the order sent" is the order in which the server reads the requests.
- A `bad_request` is answered at once, as `new` and `stop` are. Other calls go on during a `stop` of hundreds of runs, so one of those may finish first, and isn't counted.
- A call that waits holds up later calls on all of its groups, even if it's then refused. The one exception is that a run holds up no look. So a look may be answered before an earlier run's last tally, but a run still waits for an earlier look.
- While a connection's backlog is full, its further calls go through one at a time. The second before such a call gets `too_many_calls` adds up every pause for a run, however short, and starts again once a second has passed with no run in the way.
- Runs take turns at eight workers, and heavy predictions at four others, for about 0.1 s at a time. So among many of its kind, a new one can be slow to start. A prediction on groups of over 20 qubits in all counts as heavy.

**Qubits and their numbers**
- Anyone who has a handle may free its qubit, or stop the runs on its group.
- Only the measured qubit splits off. The rest stay one group even if they're no longer entangled, and may differ by an overall phase from a textbook's answer.
- Freeing an entangled qubit measures it unseen, which collapses its partners.
- A measurement never gives a result whose chance is under 1e-24.
- `state` leaves out amplitudes under 1e-12. Its `from` may be 0 to 1,048,576, and one that's past the end of the table lists nothing.
- Every gate, measurement or free on a group changes its `version`, even one that leaves the amplitudes as they were. Unrelated groups may have the same `version`.
- A gate may repeat a control, and so may a step.
- A prediction is `too_large` even if the group that its steps would make has none of its `qubits`.

**Tallies**
- Trials are done in batches, and a tally only counts whole batches. So a run whose trials are slow sends its tallies seldom.
- A client that is behind with its reading skips some `running` tallies, but never the last.

**Low memory**
- Near the memory limit, large calls wait for each other's working memory, in order. A merge, a run or a prediction whose worst case doesn't fit even alone gets `out_of_memory`. A run or a prediction may get that after it has begun, in place of its last reply.
- Small runs and looks still work once merges have filled memory, and only get `out_of_memory` if they fill a little more themselves.
- While looks are under way or their replies are unsent, a run that's short of memory pauses instead of being refused.
- Calls that are still waiting leave enough memory for the largest run that has begun. Once they'd need that memory, backlogs and runs have their limits for low memory.

**Connections**
- A client that closes only its sending side still gets its replies. One that closes both looks the same until a reply to it fails, so its calls go on until then. Once a connection is gone, its unfinished calls are dropped, and its qubits are freed after other clients' calls on them, as soon as there's memory to do it.
- A connection may be idle forever, but is closed if it stalls for 60 s in the middle of a line, or in reading replies.
- A line that's too long is refused as soon as it passes the limit, and other replies keep coming while the rest of it arrives. The Python client raises the refusal when the call's reply is read.
- A connection whose first line looks like HTTP or TLS is closed with no reply, however long that line is, since a web page could have sent it.
- A connection that the server has no place for gets `server_full` with a null `id`, and is closed.
- The server exits with 2 for a bad option, and with 1 if it can't listen.
- SIGTERM stops every run with its last tally, and leaves up to 4 s to answer the other calls that have arrived. A prediction that needs longer gets no reply.
