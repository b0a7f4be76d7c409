// Who is connected, and the replies that each client has yet to be sent.
part of lab

type Client {
  qubit_count: Size = 0,
  run_bytes: Size = 0,  // the total footprint of its unfinished runs
  backlog: Backlog = Backlog(),
  patience: Patience,
  outbox: Outbox = Outbox(),
}

fn Client.visit_tables(edit self, edit visitor: Visitor) { @outbox.visit_tables(edit visitor) }

const replied = tasks.Notify.new()

pub fn reply_added(client: ClientId) -> tasks.Notify { replied.derive(Int(client)) }

pub fn Lab.join(edit self) -> ClientId {
  @clients_seen += 1
  @clients.put(ClientId(@clients_seen), Client { patience: Patience() })
  ClientId(@clients_seen)
}

pub fn Lab.calls_of(self, client: ClientId) -> List<Ticket> {
  @calls.keys_where((_, call) => call.caller?.client == client)
}

// Drops calls of a client that's leaving.
pub fn Lab.drop_calls(edit self, edit tx: Tx, tickets: [Ticket]) {
  for ticket in tickets { @give_turns(edit tx, @withdraw(ticket)) }
}

// Frees the client's qubits, after other clients' calls on them.
pub fn Lab.leave(edit self, edit tx: Tx, client: ClientId) {
  require @calls_of(client).is_empty()

  @clients.remove(client)
  for handle in @qubits.keys_where((_, qubit) => qubit.owner == client) {
    @submit(edit tx, none, :free(handle), job.new_seed())
  }
}

pub fn Lab.tell(edit self, edit tx: Tx, caller: Caller, take answer: Answer) {
  @clients.at_to_edit(caller.client).outbox.add(Reply { id: caller.id, answer })
  tx.wake_all(reply_added(caller.client))
}

pub fn Lab.has_replies(self, client: ClientId) -> Bool { not @clients.at(client).outbox.is_empty() }

// Returns the earliest replies, up to `part_size` of them.
pub fn Lab.take_replies(edit self, client: ClientId) -> List<Reply> {
  @clients.at_to_edit(client).outbox.take_earliest(part_size)
}

pub fn Lab.mark_looks_sent(edit self, client: ClientId, count: Size) {
  @clients.at_to_edit(client).outbox.mark_looks_sent(count)
}
