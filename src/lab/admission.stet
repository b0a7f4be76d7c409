// Which of a client's calls are let in, and when the server stops reading more of them.
part of lab

fn Client.add_call(edit self, ticket: Ticket, operation: Operation) {
  if operation.is_run() {
    @run_bytes += operation.footprint()
  } else {
    @backlog.add(ticket, operation.footprint())
  }
}

fn Client.remove_call(edit self, ticket: Ticket, operation: Operation) {
  if operation.is_run() {
    @run_bytes -= operation.footprint()
  } else {
    @backlog.remove(ticket, operation.footprint())
  }
}

// A client is busy while it has unfinished calls, runs included. Only its own next request can
// make its backlog overflow, so one that's idle or busy can be read from.
pub type Load = idle | busy | overflowing

pub fn Lab.load(self, client: ClientId) -> Load {
  Client { backlog, run_bytes, .. } = @clients.at(client)
  if backlog.excess_call() is not none { return :overflowing }
  if backlog.bytes + run_bytes > 0 { :busy } else { :idle }
}

// Submits a client's call, unless it's one run too many. Holding that back would hold up all that
// was sent after it. Waiting calls take memory too, so few may wait while there's none to spare.
pub fn Lab.receive(
  edit self,
  edit tx: Tx,
  caller: Caller,
  take operation: Operation,
  seed: u64,
  has_memory: Bool,
) {
  // However many runs there are, every other call is let in.
  claim if operation is not :trials(_) {
    any Lab.submit(_, _, from, submitted, _) returned _ {
      from == caller and identical(submitted, operation)
    }
  }

  edit client = @clients.at_to_edit(caller.client)
  if operation.is_run() {
    limit = if has_memory { max_run_bytes } else { max_run_bytes_in_low_memory }
    if client.run_bytes >= limit { return @tell(edit tx, caller, :refused(:too_many_calls)) }
  } else {
    client.backlog.limit = if has_memory { max_backlog } else { max_backlog_in_low_memory }
  }

  @submit(edit tx, caller, operation, seed)
}

pub type Reading = goes_on | paused

// Deals with the excess call of a backlog that overflows. Reading pauses for it, until `end_pause`.
// But if it waits for a run, and runs have used up the client's patience, it's refused instead.
pub fn Lab.pause_or_refuse(edit self, edit tx: Tx, client: ClientId) -> Reading {
  // Whatever fills a backlog, it never ends a call that has begun.
  claim every ticket: Ticket {
    if (old @calls).get(ticket) is some(was) and was.has_turn {
      @calls.get(ticket) is some(now) and identical(now.operation, was.operation)
    }
  }

  excess = @clients.at(client).backlog.excess_call() else return :goes_on
  if not @waits_for_a_run(excess) { return :paused }
  if @clients.at_to_edit(client).patience.begin_pause() { return :paused }
  @finish(edit tx, excess, :unchanged(:refused(:too_many_calls)))
  :goes_on
}

// Takes the pause's length out of the client's patience, if it was for a run.
pub fn Lab.end_pause(edit self, client: ClientId, length: Duration) {
  claim identical(@calls, old @calls)

  @clients.at_to_edit(client).patience.end_pause(length)
}

// Whether the earliest call that holds this one up is a run, or waits for one in turn.
fn Lab.waits_for_a_run(self, ticket: Ticket) -> Bool {
  claim if result { not @calls.at(ticket).has_turn }

  var at = ticket
  while not @calls.at(at).has_turn {
    invariant at == ticket or not @calls.at(ticket).has_turn

    call = @calls.at(at)
    heads = @heads(@reach(call.named), with_runs: not call.operation.is_look())
    at = heads.min() else panic("a waiting call isn't in line")
    if @calls.at(at).operation.is_run() { return true }
  }

  false
}
