# Remote Qubit Workbench

This is a quantum simulator for someone who is teaching herself quantum mechanics. You leave one server running, and do experiments on it from as many Python notebooks as you like. You can make qubits, rotate and entangle them, measure them, and repeat an experiment millions of times while you watch its tally grow. A long experiment doesn't hold up your work on other qubits.

Qubits that have interacted form a *group*, which may have up to 20. The server keeps each group's amplitudes apart from the others', and a qubit leaves its group when it's measured.

It's proved that calls on a group take their turns in the order sent, that measuring a qubit twice in a row gives the same result, that tallies add up, and that a refused merge changes nothing. The physics and the networking are only tested. [The details](#whats-proved-and-whats-only-tested) are below.

## Running it
Build the server and start it, from the top of this project:

    stet build
    tmp/main --listen 127.0.0.1:7000

Once it says that it's listening, try the demo in a second terminal. It teleports a qubit while a Bell test runs.

    python3 client/demo.py

The server keeps everything in memory, so your qubits are gone when it stops. It has no sign-in or encryption, so listen only where you trust everyone who can connect.

## From a notebook
The client, client/workbench.py, needs only Python's standard library. Start your notebook in client/, or copy that file. The examples below can be run one after another. The first entangles two qubits, and starts a *run*, which repeats a trial on fresh copies of them.

```python
from workbench import Workbench, step

bench = Workbench(port=7000)
a, b = bench.qubits(2)
a.h()
b.x(a)                  # X on b, controlled by a: a CNOT
print(a.state())        # the group's qubits, and amplitudes of 0.707 for '00' and '11'

run = bench.trials(100_000_000, step("ry", a, angle=0.5), step("measure", a), step("measure", b))
for reply in run:
    print(reply["completed"], reply["tally"])

print(a.measure(), a.measure(), b.measure())    # 0 0 0 or 1 1 1
```

A *prediction* gives the exact numbers that trials only estimate, and leaves the qubits as they are. This works out the Bell test's S, which local hidden variables would keep to 2 at most:

```python
from math import pi

a, b = bench.qubits(2)
b.x(a.h())              # a Bell pair

def correlation(left, right):
    turns = step("ry", a, angle=left), step("ry", b, angle=right)   # These are done on a copy.
    return bench.expect([a, b], ["zz"], *turns)["value"]

S = correlation(0, pi/4) + correlation(pi/2, pi/4) + correlation(pi/2, 3*pi/4) - correlation(0, 3*pi/4)
print(round(S, 9))      # 2.828427125, which is 2√2
```

A term with a weight is a pair, such as `("zz", -0.5)`, or the terms can be a dictionary, such as `{"zz": -1, "xx": 0.5}`. `bench.chances([a, b])`, `bench.density([a, b])` and `a.bloch()` take steps too.

`state` and the predictions are *looks*, which don't wait for runs. So you can watch a tally close in on the exact chances:

```python
a = bench.qubits(1)[0].ry(1.0)
for reply in bench.trials(1_000_000_000, step("measure", a)):
    print(reply["tally"], a.bloch(), bench.chances([a]))
```

A gate in that loop would wait for the run to end.

A qubit's methods wait for their replies, but `bench.submit` sends any request of [the protocol](#the-protocol) and returns at once, and its `result()` waits for the reply. `stop_trials` ends every run on a qubit's group, and returns how many there were.

```python
[a] = bench.qubits(1)
run = bench.trials(10**15, step("measure", a))  # This would take weeks.
flip = bench.submit("x", qubit=a)               # The gate waits for the run, but you don't.

print(a.stop_trials())          # 1
print(run.result()["status"])   # stopped
print(flip.result()["ok"])      # True
print(a.measure())              # 1
```

If the server refuses a call, reading its reply raises `Refused`, whose `code` says why.

You can interrupt a cell at any point, and keep your connection and your qubits. The call that was being sent is done whole or not at all. Earlier calls still get their replies, and runs go on until you stop them.

When you're done, close the connection, which frees the qubits that it made. A `with Workbench() as bench:` block does that for you.

```python
bench.close()
```

## Known limits
- **A sweep that's sent without waiting can lose gates, and its runs still finish.** If the gates and looks between its runs overflow the connection's backlog, the server waits for a second in all, and then refuses those that don't fit with `too_many_calls`. It does that so that a `stop` can always get through. The later runs then work on a state that lacks those gates, and their tallies show no sign of it. On 16 qubits, 100 rounds of a gate, 100,000 trials and `chances` of all 16 lost 54 gates in this way. To avoid it, wait for the reply to each round's gate, as a method such as `a.ry(0.01)` does. If you do send gates without waiting, read every one's reply.
- **A run on a large group is very slow if many gates follow its first measurements.** Teleporting into 16 qubits before a Fourier transform did about 5,000 of 100,000 trials in 30 s. With the measurements last, it did all of them in a second.
- **Making a new `Workbench` doesn't close the old one,** which keeps its connection and its qubits until you call its `close()`. `server_full` counts connections, however little they hold. The server takes 4 with `STET_MEMORY=256M`, and 32 with `2G`.
- **A raw client has to read while it sends.** If it sends a great many requests before it reads any reply, both sides stall, and after 60 s the server closes the connection and frees its qubits. The Python client reads for you.
- **Runs on other groups slow a large listing down.** Listing 18 qubits with `state()` took 14 s beside eight runs, and 0.3 s alone.

## The protocol
Each request and each reply is a JSON object on one line. A request has an `op`, and an integer `id` that its replies repeat. You can send many without waiting, so long as you read the replies meanwhile, and match them by `id`.

    → {"id":1,"op":"new"}
    ← {"id":1,"qubits":["90bf5f27-6c1e-4d0a-9b53-2f8e7a41c6d9"]}
    → {"id":2,"op":"measure","qubit":"90bf5f27-6c1e-4d0a-9b53-2f8e7a41c6d9"}
    ← {"id":2,"bit":0}

| `op` | Fields (`?` is optional) | Reply |
|-|-|-|
| `new` | `count`? | `qubits`: handles of new qubits, each in the state 0 |
| `x` `y` `z` `h` `s` `t` | `qubit`, `controls`? | `ok` |
| `rx` `ry` `rz` `phase` | `qubit`, any finite `angle` in radians, `controls`? | `ok` |
| `measure` | `qubit` | `bit` |
| `state` | `qubit`, `from`? | the `qubits` of its group, its `version`, and up to 256 nonzero `amplitudes`, as in `{"01":[re,im]}` with a digit for each qubit. Unless `next` is null, send it as `from` for the rest |
| `trials` | `count`, `steps` | `status`, `completed`, and a `tally` such as `{"00":489,"11":511}`, with a digit for each measurement |
| `chances` | 1 to 16 `qubits`, `steps`? | `chances` of the outcomes of measuring them, such as `{"01":0.75,"11":0.25}`. Those under 1e-24 are left out |
| `expect` | 1 to 64 `qubits`, 1 to 256 `terms` such as `{"pauli":"xzi","weight":-0.5}`, `steps`? | `values`, each term's unweighted expectation value, and `value`, their weighted sum. A `pauli` has `i`, `x`, `y` or `z` for each qubit. A `weight` is from -1e9 to 1e9, and is 1 if left out |
| `density` | 1 to 4 `qubits`, `steps`? | their reduced density `matrix`, as rows of `[re,im]` in binary order, its `purity`, and for one qubit `bloch`, as `[x,y,z]` |
| `stop` | `qubit` | `stopped`: how many runs on that qubit's group it ended, including any that hadn't begun |
| `free` | `qubit` | `ok` |

- **Joint operations** are gates with `controls`, a list of handles. The gate acts where they're all 1, so `x` with one control is a CNOT, and with two a Toffoli. Their groups are merged.
- **A trial** does its `steps`, which are gates and measurements written as requests are, on a fresh copy of the qubits' state. The qubits themselves don't change, and later gates, measurements, frees and runs on their groups wait for the run. Cumulative tallies come up to ten times a second with the status `running`, and the last is `finished` or `stopped`.
- **A prediction** is `chances`, `expect` or `density`. Its `qubits` are different handles from any groups, of any size in all, and digits and letters follow their order. Its `steps` are gates as in a trial, which may name other qubits too, and are done first, on a copy. It takes its turn on the groups of all the qubits that it names, and merges and changes nothing. It isn't a run, so `stop` leaves it alone. Numbers are right to within 1e-9, and `value` to within that times the sum of the weights' sizes.
- **A look** is `state` or a prediction. It doesn't wait for runs, whether they're streaming or haven't begun, and whoever sent them. It does wait for every other earlier call on its groups. So if you send a gate behind a run, a look that follows it waits too, and shows what the gate did.
- **A `version`** is only for comparing. Two replies to `state` about one qubit that have the same `version` list the same qubits in the same order, and are pages of one table. It stays the same across `state`, runs, predictions, `stop`, refused calls and calls on other groups. Each page is a call of its own, so a slow reader holds nobody up. The Python client's `state()` returns the group as it was at one moment: it starts again if the version changes between pages, and raises `KeptChanging` after three spoiled tries.
- **A connection's unfinished runs** may take 64 MiB. A run counts as 512 bytes, 512 more for each qubit that it names, and 144 for each step, with 16 for each control. So there's room for 57,000 runs of one measurement, 6,000 that measure 16 qubits, or at least 300 of any length on 20 qubits. Near the memory limit, they may take 64 KiB. A run that finds no room is refused at once with `too_many_calls`, before it begins. So however many runs are waiting, the server goes on reading.
- **A connection's backlog** of unfinished calls, apart from runs, is full at 16 MiB, which is about 16,000 gates, or 32 `chances` of 16 qubits. Near the memory limit, it's full at 64 KiB. The server then reads only as fast as the calls finish.
  - If it's full of gates or predictions that wait for no run, none is refused, and that connection's calls on unrelated groups are late too. A second connection avoids that.
  - Once runs have held it back for a second in all, the server refuses each further call that waits for a run, so that `stop`, looks and calls on unrelated groups still get through.
- **A line** may have 65,536 bytes, not counting its ending, which is a run of about 550 CNOTs. A longer one gets one `bad_request` with `"id":null`. None of it is carried out, and the connection goes on with the next line. The Python client doesn't send such a request, and that call alone raises `Refused`.
- **A refusal** has an `error` and a `message`, and changes nothing. Calls that were sent after it still run.

| `error` | When |
|-|-|
| `too_large` | A gate or a run touches groups that have more than 20 qubits in all, even if the run never merges that many. Or a prediction's steps would make a group of more than 20. A table of 20 qubits takes 16 MiB |
| `unknown_qubit` | The qubit was freed, or the connection that made it has closed |
| `too_many_qubits` | The connection would have more than 1,024 qubits |
| `too_many_calls` | This is a run, and the connection has no room for more. Or its backlog is full, and this call waits for a run. A look only gets this behind a gate, measurement or free that waits for a run |
| `bad_request` | A field is missing, unknown or out of range. A prediction repeats one of its `qubits`, or has a measurement as a step. A run has 1 to 10^15 trials, of 1 to 16 measurements. A line is over 65,536 bytes. A line within that limit that has no usable `id` also closes the connection |
| `out_of_memory` | The server is near its memory limit, which `STET_MEMORY=2G` sets |
| `server_full` | The server already has as many connections as it takes, which is one for each 64 MiB of its memory limit |
| `internal_error` | There's a bug in the server, and its log says where |

## What's proved, and what's only tested
The proofs cover the *lab*, which holds the qubits and gives each call its *turn* to begin, and the *jobs* that do a call's arithmetic. They hold for every input on which the code returns. They don't say how soon a request is read or answered, or what happens when memory runs out. Reading requests, queuing and writing replies, and handing jobs to workers are only tested.

**Calls on a group take effect in the order sent.**
- It's proved that a call joins the order behind all unfinished ones, and never has its turn while an earlier one names a qubit in its groups, except that a look may pass runs. It's also proved that a job makes no table for a qubit that it wasn't given. `new` and `stop` aren't in this order, and take effect as they arrive.
- That proof relies on checks at run time. They make sure that a call only changes qubits while it has its turn, and none that another call with its turn names, and that a run or a look is still one after a pause.
- It's only tested that a group's qubits all agree on their group, and that `state`, runs and predictions wait for their turn. The tests generate calls of every kind that names a qubit, finish their work in any order, and expect the same answers, tallies and state as from doing them one at a time. They include refused merges, large groups and looks that pass runs.

**Calls on unrelated groups overtake each other.**
- It's proved that only a run can be refused with `too_many_calls` before it joins the order. A call that's let in gets its turn at once, unless an earlier, unfinished one names a qubit in its groups. Every run and prediction pauses for others after a bounded amount of work, by its own estimate of that work.
- It's only tested that a waiting call gets its turn as soon as those have finished, and that other groups and a shutdown don't wait for long runs to end. The tests also have looks, `stop` and other groups get past any number of waiting runs, and past a backlog that's full of calls behind runs, however fast those end. They have gates, runs and light predictions overtake heavy predictions on other groups.
- There's one exception. While a connection's backlog is full of calls that wait for no run, further ones are read only as fast as those finish.

**Measuring a qubit twice in a row gives the same result.**
- This is proved for two calls that measure a qubit one after the other, for any amplitudes and random draws, despite rounding. The proof covers the first one's job, the groups that the lab then stores, the answer that it passes on, and the second one's job.
- Inside a trial, it's only tested.

**Tallies add up.**
- It's proved that the counts listed for a tally add up to its completed trials, that a run never exceeds its count, and that a finished one has reached it. Each batch of trials adds exactly as many as it ran.
- It's only tested that the counts follow the Born rule, and that a `running` or `stopped` reply has a tally that its run really reached.

**An oversized merge is refused, and changes nothing.**
- It's proved that the groups of any call but a prediction are refused as `too_large` exactly when they have more than 20 qubits in all. Starting or refusing a call changes no qubit, and nor does a run or `state`.
- Finding the groups of a call that names several qubits is only tested. So is the rule that a prediction is `too_large` just when its steps would make too large a group.

**A listing shows one state.**
- It's proved that if a job changes a qubit's table, the new one has a higher version. A page's version, qubits and amplitudes all come from the one table that its qubit had when its job began.
- The lab checks at run time that it only stores a table with a higher version than its qubits have, and never makes a qubit with a handle that's in use. It's proved that none of the lab's methods gets around those checks, so a qubit never has two tables with one version.
- It's only tested that the version stays the same while nothing changes the group, that the pages cover the table, and that the Python client starts again when it should.

**A prediction disturbs nothing.**
- It's proved that a prediction changes no qubit, table or version, whether it's answered, paused or refused. It's in the order of calls under every qubit that it or its steps name.
- It's checked at run time that a listed chance or a purity is from 0 to 1, and that an entry of `values` or `bloch` is from -1 to 1.
- The numbers themselves are only tested. For generated states, groupings, steps and pauses, they're compared with one big table of five qubits, and at the largest sizes with known answers.

**You can look at qubits during a run.**
- It's proved that a look gets its turn as soon as it's read, if the only unfinished calls on its groups are runs. When the lab accepts or finishes a look, it changes no qubit, and no other call's steps or tally. Dealing with a backlog that overflows never ends or changes a call whose turn has come.
- It's only tested that the look is then answered or refused while the runs stream, however many are waiting, and that they go on with the tallies that they would have had without it. The tests also show that a run that's short of memory pauses while looks are under way or unread, and then goes on. Looks that are still waiting leave it its memory, and a backlog that's full of looks doesn't end it.

**The physics isn't proved.**
- It's checked at run time that every table has 20 qubits at most, and one amplitude for each of their outcomes, and that every gate's matrix is unitary. A table is scaled so that its chances add up to 1 after each measurement, and after a gate if rounding has moved their total by over 1e-10. If a gate leaves them off by over 1e-6, or with a NaN or an infinity, its call fails with `internal_error` and changes nothing.
- The tests compare gates by angles of any size, merges and splits with one big table.

**These are only tested.**
- A line of any size, split anywhere, is done whole or refused once, and the calls, runs and qubits around it carry on.
- An interrupt costs you nothing. The tests interrupt the Python client at thousands of random moments while it sends a call or waits for a reply.
- In low memory every call is answered, and no connection is cut off, even by hundreds of small runs or thousands of unread looks. The qubits of a notebook that has left are freed. A `stop` of many runs, or of the largest tallies, gives each its last tally there too, and so does one of 200,000 runs with memory to spare.

`stet prove` checks the proofs, and `stet test --scripts` runs the tests. The protocol is tested on a simulated network. The scripts in test/ run the built server with the largest groups, tallies and predictions, floods, full backlogs, many clients, sweeps, little memory, interrupts and a shutdown. They also run this page's Python examples. Those in slow/ take over a minute each, and are run by hand. What the scripts share is in test/helpers/.

## The source
| In src/ | |
|-|-|
| complex, gate, group, register | Amplitudes, and how groups merge and split |
| trials, tally | Runs of trials |
| prediction, question, cluster, readout | Predictions: their steps, what they ask, the groups that their steps join, and the sums over one table |
| job, workers | One call's arithmetic, and the tasks that do it |
| memory, estimates | The rules for low memory, and the figures for what a call takes |
| lab | The shared state, and what always holds of it |
| lab/qubits, lab/turns, lab/runs, lines | The store of qubits, whose turn it is, and streaming and stopping runs |
| lab/clients, lab/admission, backlog, outbox, patience | Each client's replies, which of its calls are let in, and how long it's held back |
| lab/memory_use | What the lab knows that the rules for low memory need |
| request, reply, talk, limits, main | The protocol and the server |
