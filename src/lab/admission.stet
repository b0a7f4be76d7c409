// Which of a client's calls are let in, and when the server stops reading more of them.
part of lab

fn Client.add_call(edit self, ticket: Ticket, operation: Operation) {
  if operation.is_run() {
    @run_bytes += operation.footprint()
  } else {
    @backlog.add(ticket, operation.footprint())
  }
}

fn Client.remove_call(edit self, ticket: Ticket, operation: Operation) {
  if operation.is_run() {
    @run_bytes -= operation.footprint()
  } else {
    @backlog.remove(ticket, operation.footprint())
  }
}

// Returns the total footprint of the client's unfinished calls, runs included.
pub fn Lab.unfinished_bytes(self, client: ClientId) -> Size {
  @clients.at(client).backlog.bytes + @clients.at(client).run_bytes
}

// Submits a client's call, unless it's one run too many. Holding that back would hold up all that
// was sent after it. Waiting calls take memory too, so few may wait while there's none to spare.
pub fn Lab.receive(
  edit self,
  edit tx: Tx,
  caller: Caller,
  take operation: Operation,
  seed: u64,
  has_memory: Bool,
) {
  // However many runs there are, every other call is let in.
  claim if operation is not :trials(_) {
    any Lab.submit(_, _, from, submitted, _) returned _ {
      from == caller and identical(submitted, operation)
    }
  }

  edit client = @clients.at_to_edit(caller.client)
  if operation.is_run() {
    limit = if has_memory { max_run_bytes } else { max_backlog_in_low_memory }
    if client.run_bytes >= limit { return @tell(edit tx, caller, :refused(:too_many_calls)) }
  } else {
    client.backlog.limit = if has_memory { max_backlog } else { max_backlog_in_low_memory }
  }

  @submit(edit tx, caller, operation, seed)
}

// Returns whether the client may send another request. A full backlog lets in one excess call,
// since it may be on an unrelated group. Reading then pauses until that call is answered or fits.
// If the call waits for a run, and runs have used up the client's patience, it's refused instead.
// `waited` is how long reading has paused since this last returned false.
pub fn Lab.make_room(edit self, edit tx: Tx, client: ClientId, waited: Duration) -> Bool {
  // Whatever fills a backlog, it never ends a call that has begun.
  claim every ticket: Ticket {
    if (old @calls).get(ticket) is some(was) and was.has_turn {
      @calls.get(ticket) is some(now) and identical(now.operation, was.operation)
    }
  }

  @clients.at_to_edit(client).patience.end_pause(waited)
  excess = @clients.at(client).backlog.excess_call() else return true
  if not @waits_for_a_run(excess) { return false }
  if @clients.at_to_edit(client).patience.begin_pause() { return false }
  @finish(edit tx, excess, :unchanged(:refused(:too_many_calls)))
  true
}

// Whether the earliest call that holds this one up is a run, or waits for one in turn.
fn Lab.waits_for_a_run(self, ticket: Ticket) -> Bool {
  claim if result { not @calls.at(ticket).has_turn }

  var at = ticket
  while not @calls.at(at).has_turn {
    invariant at == ticket or not @calls.at(ticket).has_turn

    call = @calls.at(at)
    heads = @heads(@reach(call.named), with_runs: not call.operation.is_look())
    at = heads.min() else panic("a waiting call isn't in line")
    if @calls.at(at).operation.is_run() { return true }
  }

  false
}
