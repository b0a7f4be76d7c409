// The state that all connections share: the qubits, the calls on them, and the replies to send.
// This file has its rows and what always holds of them. Its methods are in lab/.
//
// A change runs on a draft, so if it fails or panics, the state stays as it was. The draft takes
// its connection's memory, so work on any number of calls or replies is done a part at a time.
part lab/qubits, lab/turns, lab/runs, lab/clients, lab/admission, lab/memory_use

import shared_state { KeyQueue, SharedState, Table, Tx, Visitor }
import tasks
import uuid { Uuid }
import ./backlog { Backlog }
import ./group { Group }
import ./job { Job, Lane, Outcome }
import ./limits {
  max_backlog, max_backlog_in_low_memory, max_qubits_per_client, max_run_bytes,
  max_run_bytes_in_low_memory,
}
import ./lines { Lines, Ticket }
import ./outbox { Outbox }
import ./patience { Patience }
import ./reply { Answer, Refusal, Reply }
import ./request { Operation, RequestId }
import ./trials { Run }

// How many calls or replies one change may deal with. As many pages of `state` take under 1 MB.
pub const part_size = 128

pub shared port Shared = SharedState<Lab>

pub type ClientId = distinct Int
pub data Caller { client: ClientId, id: RequestId }

// All the qubits of a group point to the same table.
type Qubit { owner: ClientId, group: Frozen<Group> }

// There's no caller when the lab itself frees the qubits of a client that has left.
type Call {
  caller: Caller?,
  operation: Frozen<Operation>,
  named: List<Uuid>,  // the operation's qubits
  seed: u64,
  has_turn: Bool = false,
  next_tally_at: MonotonicTime,
}

pub type Lab {
  clients: Table<ClientId, Client> = Table(),
  qubits: Table<Uuid, Qubit> = Table(),
  calls: Table<Ticket, Call> = Table(),
  last_issued: Ticket = Ticket(0),
  // Runs stand in `run_lines`, which looks ignore, and all other calls in `lines`.
  lines: Lines = Lines(),
  run_lines: Lines = Lines(),
  // For each Lane, the calls whose turn has come and that no worker has.
  ready: List<KeyQueue<Ticket>> = Lane.all.map(_ => KeyQueue<Ticket>()),
  kept_memory: Table<Ticket, Int> = Table(),  // the working memory of large runs that have begun
  clients_seen: Int = 0,
}
  // No call has its turn while one that came earlier is unfinished on any of its groups, except
  // that a look may pass runs.
  claim every ticket: Ticket {
    if @calls.get(ticket) is some(call) and call.has_turn {
      not is_held_up(@calls, @qubits, ticket)
    }
  }
  // The lines hold just the unfinished calls, each under the qubits that it names.
  claim every ticket: Ticket {
    every qubit: Uuid {
      @lines.has(qubit, ticket) == (names(@calls, ticket, qubit) and not is_run(@calls, ticket))
    }
  }
  claim every ticket: Ticket {
    every qubit: Uuid {
      @run_lines.has(qubit, ticket) == (names(@calls, ticket, qubit) and is_run(@calls, ticket))
    }
  }
  claim every ticket: Ticket {
    if @calls.has(ticket) { ticket <= @last_issued }
  }
  // A qubit never has two different tables with the same version.
  claim every method { keeps_versions(old @qubits, @qubits) }

spec fn keeps_versions(before: Table<Uuid, Qubit>, after: Table<Uuid, Qubit>) -> Bool {
  every handle: Uuid {
    if before.get(handle) is some(was) and after.get(handle) is some(now) {
      now.group.is_same_or_newer(was.group)
    }
  }
}

spec fn names(calls: Table<Ticket, Call>, ticket: Ticket, qubit: Uuid) -> Bool {
  calls.get(ticket) is some(call) and call.named.has(qubit)
}

spec fn is_run(calls: Table<Ticket, Call>, ticket: Ticket) -> Bool {
  calls.get(ticket) is some(call) and call.operation is :trials(_)
}

spec fn is_look(calls: Table<Ticket, Call>, ticket: Ticket) -> Bool {
  calls.get(ticket) is some(call) and call.operation is :state(_, _) | :predict(_)
}

spec fn is_grouped_with(qubits: Table<Uuid, Qubit>, mine: Uuid, other: Uuid) -> Bool {
  mine == other or (qubits.get(mine) is some(qubit) and qubit.group.qubits.has(other))
}

// Whether an earlier call that's unfinished names a qubit in one of this call's groups. A run
// doesn't count if this call is a look.
spec fn is_held_up(calls: Table<Ticket, Call>, qubits: Table<Uuid, Qubit>, ticket: Ticket) -> Bool {
  any earlier: Ticket {
    any mine: Uuid {
      any theirs: Uuid {
        earlier < ticket
          and names(calls, ticket, mine)
          and names(calls, earlier, theirs)
          and is_grouped_with(qubits, mine, theirs)
          and not (is_look(calls, ticket) and is_run(calls, earlier))
      }
    }
  }
}

fn Lab.visit_tables(edit self, edit visitor: Visitor) {
  @clients.visit_with_rows(edit visitor, Client.visit_tables)
  @qubits.visit(edit visitor)
  @calls.visit(edit visitor)
  @kept_memory.visit(edit visitor)
  @lines.visit_tables(edit visitor)
  @run_lines.visit_tables(edit visitor)
  for edit queue in @ready { queue.visit(edit visitor) }
}

pub fn new() -> SharedState<Lab> { shared_state.new(Lab {}, Lab.visit_tables) }
