# Remote Qubit Workbench

A small quantum simulator that hands out qubits as remote handles, over TCP. It keeps a table of amplitudes for each independent group of qubits, merges tables when their qubits interact, and splits off a qubit once it's measured. Calls on one group take effect in the order sent, calls on unrelated groups overtake each other, and long runs of trials stream their tallies.

    stet build
    tmp/main --listen 127.0.0.1:7000 &
    python3 client/demo.py      # teleports a qubit while a Bell test streams

Everything is in memory. There's no sign-in or encryption, so listen only where you trust everyone who can connect.

## From a notebook
client/workbench.py needs only Python's standard library. Start the notebook in client/, or copy that file.

```python
from workbench import Workbench, step

bench = Workbench(port=7000)
a, b = bench.qubits(2)
a.h()
b.x(a)                  # X on b, controlled by a: a CNOT
print(a.state())        # the group's qubits, and amplitudes of 0.707 for '00' and '11'

run = bench.trials(100_000_000, step("ry", a, angle=0.5), step("measure", a), step("measure", b))
for reply in run:
    print(reply["completed"], reply["tally"])

print(a.measure(), a.measure(), b.measure())    # 0 0 0 or 1 1 1
```

## The protocol
Each request and each reply is a JSON object on one line. A request has an `op`, and an integer `id` that its replies repeat. Send as many as you like without waiting, and match the replies by `id`.

    → {"id":1,"op":"new"}
    ← {"id":1,"qubits":["90bf5f27-6c1e-4d0a-9b53-2f8e7a41c6d9"]}
    → {"id":2,"op":"measure","qubit":"90bf5f27-6c1e-4d0a-9b53-2f8e7a41c6d9"}
    ← {"id":2,"bit":0}

| `op` | Fields (`?` is optional) | Reply |
|-|-|-|
| `new` | `count`? | `qubits`: handles of new qubits, each in the state 0 |
| `x` `y` `z` `h` `s` `t` | `qubit`, `controls`? | `ok` |
| `rx` `ry` `rz` `phase` | `qubit`, `angle` in radians, `controls`? | `ok` |
| `measure` | `qubit` | `bit` |
| `state` | `qubit`, `from`? | the `qubits` of its group, and up to 256 nonzero `amplitudes`, as in `{"01":[re,im]}` with a digit for each qubit. Unless `next` is null, send it as `from` for the rest |
| `trials` | `count`, `steps` | `status`, `completed`, and a `tally` such as `{"00":489,"11":511}`, with a digit for each measurement |
| `stop` | `qubit` | `stopped`: how many runs on that qubit's group it ended, including any that hadn't begun |
| `free` | `qubit` | `ok` |

- **Joint operations** are gates with `controls`, a list of handles. The gate acts where they're all 1, so `x` with one control is a CNOT, and with two a Toffoli. Their groups are merged.
- **A trial** does its `steps`, which are gates and measurements written as requests are, on a fresh copy of the qubits' state. The qubits themselves don't change, and later calls on their groups wait for the run. Cumulative tallies come up to ten times a second with the status `running`, and the last is `finished` or `stopped`.
- **A connection's backlog** of unfinished calls is full at 16 MiB, which is about 16,000 gates, or 32 runs of 16 measurements. The server then reads only as fast as the calls finish. But if none has finished for a second, it refuses each further call that is a run or waits for one, so that `stop` and calls on unrelated groups still get through.
- **A refusal** has an `error` and a `message`, and changes nothing. Calls that were sent after it still run.

| `error` | When |
|-|-|
| `too_large` | A gate or a run touches groups that have more than 20 qubits in all |
| `unknown_qubit` | The qubit was freed, or the connection that made it has closed |
| `too_many_qubits` | The connection would have more than 1,024 qubits |
| `too_many_calls` | The connection's backlog is full and stuck, and this call is a run or waits for one |
| `bad_request` | A field is missing, unknown or out of range. A run has 1 to 10^15 trials, of 1 to 16 measurements. A line that has no `id` or is over 64 KiB also closes the connection |
| `out_of_memory`, `server_full` | The server is near its memory limit, which `STET_MEMORY=2G` sets |
| `internal_error` | There's a bug in the server, and its log says where |

## What's proved, and what's tested
Proved, for every input on which the code returns:
- Measuring a qubit twice in a row gives the same result, for any amplitudes and random draws, despite rounding. That the server keeps the state between the two calls is only tested.
- The counts listed for a tally add up to its completed trials. A batch adds exactly as many trials as it ran, a run never exceeds its count, and a finished one has reached it. Writing the counts as JSON is only tested.
- Groups are refused for a merge exactly when they have more than 20 qubits in all. Starting or refusing a call changes no qubit, and nor does a run of trials or `state`. Finding a call's groups is only tested.

Tested:
- Order and overtaking. Generated calls, with their work finishing in any order, give the same answers and state as doing them one at a time. A call is held back only by an earlier one on its groups.
- The physics. Gates, merges and splits are compared with one big table, and tallies with the Born rule.
- The protocol, on a simulated network. The scripts in test/ run the built server with the largest groups and tallies, floods, many clients, little memory and a shutdown.

Checked at run time: every table has 20 qubits at most, and one amplitude for each of their outcomes.

## The source
| In src/ | |
|-|-|
| complex, gate, group, register | Amplitudes, and how groups merge and split |
| trials, tally | Runs of trials |
| job, workers | One call's arithmetic, and the tasks that do it |
| lab, lines | The shared state, and whose turn it is |
| request, reply, talk, limits, main | The protocol and the server |
