# Reviews

## 2027-01-08, at 787dde4
I tried the built server on four cores, through raw sockets and the Python client. These were right:
- 300 random circuits of 150 calls, sent without waiting by eight notebooks at once. Their measurements, tallies and predictions agreed with a separate simulator, with angles up to 1e300.
- About 60 odd requests: extreme numbers, deep nesting, repeated handles, and lines around the limit.
- Waits of 70 s, a stall in the middle of a line, leaving with a full backlog in low memory, slow readers of the largest tallies, tallies beside a flood of looks, and SIGTERM while busy.

Below, a *wide run* is `bench.trials(10**15, *[step("measure", a)] * 16)`. To *fill memory*, make groups of 20 qubits (`q[0].z(*q[1:])`) until one is refused, and then groups of 18.

### Bugs, worst first
1. **`stop` can cost me my connection and all my qubits.**
   - Input: with `STET_MEMORY=256M` or `512M`, send 32 wide runs, as in the ticket's case 7, fill memory, and send `stop` on `a`. Or, with 23 GB free and no limit set, have five connections send 31 wide runs each on one qubit, and a sixth send `stop`.
   - Right: `stopped` is 32, or 155, and each run gets its last tally. Rule 7 says that I keep my connection and my qubits even in low memory.
   - Seen: the connection that sent `stop` is reset with no reply, and its qubits are gone. In the second input the runs carry on, too. With 16 runs, or four connections of 31, it works.
2. **Interrupting a notebook's cell while it sends costs me all my qubits.**
   - Input: with a group `g` of 14, loop on `bench.submit("chances", qubits=g[:1], steps=[step("h", q) for q in g] * 5)`. After 2 s, when the server is holding the loop back, interrupt it (I raised `KeyboardInterrupt` from a signal). Then measure an unrelated qubit.
   - Right: its bit. An interrupt is the usual way out of a slow cell, and should lose at most the call that was being sent.
   - Seen, four times in four: `ConnectionError: must be JSON, but has a syntax error at byte …`, and the connection is closed, which frees its qubits.
3. **Many queued runs hold up looks, `stop` and unrelated groups for minutes.**
   - Input: do `h` on 16 qubits, and send 300 runs of 10^7 trials that measure all 16 (about 0.5 s each). Then send `chances` of one of them, `h` on an unrelated qubit, and `stop`.
   - Right: prompt answers, by rules 2 and 12. The ticket says that runs hold up no look, "however many there are". NOTES.md mentions this wait for a look, but the owner has only accepted it behind gates and predictions.
   - Seen: all three were answered after 138 s. By then 268 runs had finished, and `stopped` was 32.
4. **Looks that are waiting can end a run.**
   - Input: with `STET_MEMORY=256M` or `512M`, start a wide run, fill memory, and send `z` on `a`. Then send 200 `chances` of `[a]`, each with 500 `h` steps.
   - Right: the run goes on, by rule 13 and the ticket's "A look never ends a run". NOTES.md mentions that waiting looks take memory, but the rule has no exception.
   - Seen: within 2 s the run ends with `out_of_memory`, and no last tally. All the looks are answered. With none or 32 of them, at `256M`, it keeps streaming.
5. **A run takes minutes if each qubit is measured right after its gates.**
   - Input: a GHZ state of 20 qubits, and 4,000,000 trials. For each of 16 qubits in turn, the steps are `rz`, `ry` and `rz` by 1.2, and `measure`.
   - Right: seconds. With all the gates before the measurements, the same experiment takes 4.4 s.
   - Seen: 259 s.

### For the owner to decide
- **A look that waits passes its wait on to other groups.** After a long run on `a`, send `x` on `a`, `chances` of `[a,c]` and `h` on `c`. Neither of the last two is answered until `stop`, though `c` never interacts with `a`. This is the open question in NOTES.md.
- **Closing one notebook can hang another's looks.** If my run streams on a group that has one of its qubits, my `state` then waits until the run ends.
- **A closed notebook's gate can still take effect.** One sent `x` on my qubit behind my run, and closed. Its own qubit still worked 3 s later, and mine flipped when I stopped the run. NOTES.md allows this.
- **Another notebook's merges can end my run.** With `STET_MEMORY=256M`, it made ever smaller groups until each size was refused, and my wide run got `out_of_memory`. NOTES.md allows this.
- **A small slip in a raw request costs all the connection's qubits.** A blank line, a repeated field or `"angle":NaN` closes it, even where the line has a good `id`. Python's `json.dumps` writes `NaN` by default.
- **Unrelated runs make large listings 40 to 70 times slower.** The client's `state()` of 20 qubits took 1.1 s alone, and 46 s beside six runs on Bell pairs. For 18 qubits beside eight runs, it went from 0.24 s to 18 s.
- **An almost empty server says `server_full`.** It takes 4 connections with `STET_MEMORY=256M`, and 32 with `2G`. README.md gives that error only for a server that's near its memory limit.

## 2027-01-08, second review, at 40026bc
The code hasn't changed since the review above, so I tried other things, again on the built server with four cores. *Fill memory* means what it does there. These were right:
- Tallies with all 65,536 outcomes while memory fills, read promptly or late. Memory comes back when a notebook closes, and 9,000 short connections leak none.
- `stop`, and leaving, with up to 16,000 small runs. SIGTERM with 120 runs of the largest tallies, 1,000 streaming runs or 5,000 queued ones. An old handle after a restart.
- Silences of 75 s after a long line, after a bad request, with a full backlog, when half closed, and before the first request.
- Heavy looks, and notebooks that leave during one, beside a run that only just fits in memory.
- The spread of 4,000 runs' tallies, which is that of independent trials.

### Bugs, worst first
1. **Other notebooks' runs can cost me my connection and all my qubits.**
   - Input: with `STET_MEMORY=512M`, five notebooks each make 200 qubits, and send `bench.trials(10**15, *[step("measure", q)] * 13)` for each of them. No backlog is full. A sixth then fills memory at once, and goes on doing `x` on one qubit of its own, ten times a second.
   - Right: some calls get `out_of_memory`, and everyone keeps their connection and qubits, by rule 7.
   - Seen, four times in four: the sixth notebook's connection is reset, after about 17 s, and up to two of the other five are too. Their qubits are lost. Some runs end with `internal_error`, and the log has a panic: "the shared state can't grow". Nobody sent `stop`, so this isn't bug 1 above.
   - A smaller input: with `256M` and two such notebooks, nobody is cut off, but 32 of the 400 runs end with `internal_error`, also four times in four.
2. **Looks can end a run on an unrelated qubit, with memory to spare.**
   - Input: with no memory limit set, make a group `g` of 20 and a lone qubit `a`. Send `bench.submit("chances", qubits=g[:16], steps=[step("h", q) for q in g] * 35)` 30 times, as in a sweep. Each takes about 2 s. Then start `bench.trials(10**15, step("measure", a))`, the only run on the server.
   - Right: the run may start late, and then streams until it's stopped. Rule 13 says that a look never ends a run. The owner has settled that a backlog full of predictions that wait for no run holds back calls on unrelated groups, "and none is refused". README.md does say that a stuck backlog refuses runs, but not that it ends one that has begun.
   - Seen, four times in four, with 30 or 40 looks: the run streams for a second, to some 700,000,000 trials, and ends with `too_many_calls` and no last tally. The message says that calls "are waiting for runs", and none is. With 20 looks, or from a second connection, the run finishes.
3. **The Python client's `expect` drops the weights without warning if the terms are a dict.**
   - Input: on a Bell pair, `bench.expect([a, b], {"zz": -1, "xx": 0.5})`.
   - Right: the `value` -0.5, as with `[("zz", -1), ("xx", 0.5)]`, or else an error. README.md only shows lists, but a dict is a usual way to write a Hamiltonian.
   - Seen: the `value` 2.

Bug 5 of the review above needs only two early measurements. Take a GHZ state of 18 qubits, and two lone qubits after `h`. In 10,000 trials, measure the two, do `ry(0.3)` four times over on each of the 18, and measure one of those. That took 55 s, and 0.6 s with the gates first.

### For the owner to decide
- **Sending everything before reading anything costs a raw client its qubits.** README.md says "Send as many as you like without waiting". One write of 50,000 gates was fine. One of 100,000 hung for 62 s, and then the qubit was gone. NOTES.md allows this, as a stall in reading replies.
- **A run that's alone on the server can begin, and then end with `out_of_memory`.** With `256M` and one group of 20, repeat the steps `h` on a qubit, `z` on it controlled by a partner, and `measure` it, 12 times. It sent five tallies first, and no last one. NOTES.md allows this.
- **Running the cell `bench = Workbench()` again never closes the old connection,** even when nothing refers to it, so its qubits stay. With `2G`, a cell that makes ten groups of 20 got `out_of_memory` the ninth time. One that makes two qubits was turned away the 33rd time.
- **One unexpected reply hangs a `Workbench` for good.** Using it in a `multiprocessing.Pool` does that, and so does passing an `id` to `submit`. A thread prints a `KeyError`, and later calls neither return nor raise. The client only promises that threads may share it.
- **A qubit isn't found in its own listing.** `a in a.state()[0]` is `False`, and `.index(a)` raises `ValueError`. That list is the only key to the digits' order, so she has to know to compare `handle`s.
- **A last request with no line ending is dropped in silence** when the client closes its sending side, as `printf` piped to `nc` may.
